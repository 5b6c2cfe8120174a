#!/usr/bin/env python3
# Runs the built program on a dictionary the size of CMUdict, or of the size given as an argument,
# and compares its searches with Python's regular expressions. It starts in an empty folder.
import os, random, re, subprocess, sys, time
from concurrent.futures import ThreadPoolExecutor

size = int(sys.argv[1]) if len(sys.argv) > 1 else 135_000
rng = random.Random(1)
classes = {
    "vowel": "a e i o u aɪ aʊ iː".split(),
    "consonant": "p t k b d g m n ŋ s z ʃ tʃ dʒ l r".split(),
}
letters = {"aɪ": "y", "aʊ": "ow", "iː": "é", "ŋ": "ng", "ʃ": "sh", "tʃ": "ch", "dʒ": "j"}


def run(*arguments, input=None):
    command = [os.environ["PROGRAM"], "words", *arguments]
    return subprocess.run(command, input=input, stdout=subprocess.PIPE, encoding="utf-8", check=True).stdout


def timed(*arguments, input=None):
    start = time.monotonic()
    output = run(*arguments, input=input)
    print(f"{time.monotonic() - start:7.3f} s  {' '.join(arguments)}")
    return output


def new_entry():
    shape = "".join(rng.choices(["cv", "cvc", "ccv", "vc"], k=rng.randint(1, 4)))
    sounds = [rng.choice(classes["vowel" if kind == "v" else "consonant"]) for kind in shape]
    sounds += rng.choice([[], [], ["i", "ŋ"], ["z"]])
    return "".join(letters.get(sound, sound) for sound in sounds), " ".join(sounds)


def sounds_regex(pattern):
    parts = {"*": r"(\S+ )*", "?": r"\S+ "}
    parts.update({f"[{name}]": f"({'|'.join(members)}) " for name, members in classes.items()})
    return re.compile("".join(parts.get(token, token + " ") for token in pattern.split()))


def check_search(spelling, sounds, *options):
    lines = timed("search", "-w", spelling, "-s", sounds, *options).splitlines()
    by_spelling = re.compile(spelling.replace("?", ".").replace("*", ".*"))
    by_sounds = sounds_regex(sounds)
    expected = sorted(e for e in entries if by_spelling.fullmatch(e[0]) and by_sounds.fullmatch(e[1] + " "))
    assert [tuple(line.split("\t")) for line in lines if "\t" in line] == expected, (spelling, sounds)
    return int(re.search(r"# checked ([\d,]+)", "\n".join(lines))[1].replace(",", ""))


def check_searches():
    assert check_search("*ing", "* k [vowel] t *") < size / 100
    assert check_search("*ing", "* k [vowel] t *", "--scan") == len(entries)
    assert check_search("ch?n*", "*") < size / 10
    assert check_search("*", "t ʃ * [vowel] z") < size / 100
    check_search("*", "* [consonant] [vowel] tʃ *")
    check_search("*", "* [consonant] [vowel] [consonant] *", "--expand", "4096")
    check_search("*", "[consonant] [vowel] [consonant] [vowel] [consonant]", "--expand", "100000")
    check_search("*", "*")


def load(some):
    timed("load", "-", input="".join(f"{spelling}\t{sounds}\n" for spelling, sounds in some))


entries = set()
while len(entries) < size:
    entries.add(new_entry())
run("init")
for name, members in classes.items():
    run("class", name, *members)
load(entries)
check_searches()

# Several people edit at once, and the log comes close to its limit.
removed = rng.sample(sorted(entries), 40)
added = sorted({new_entry() for _ in range(900)} - entries)
edits = [("remove", *entry) for entry in removed] + [("add", *entry) for entry in added[:40]]
rng.shuffle(edits)
with ThreadPoolExecutor(8) as pool:
    list(pool.map(lambda edit: run(*edit), edits))
load(added[40:])
timed("add", "kating", "k a t i ŋ ŋ")
entries = entries - set(removed) | set(added) | {("kating", "k a t i ŋ ŋ")}
check_searches()
assert timed("check") == f"ok: {len(entries):,} entries, {len(added) + 41} logged edits\n"

timed("compact")
check_search("*ing", "* k [vowel] t *")
