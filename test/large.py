#!/usr/bin/env python3
# Runs the built program on a dictionary the size of CMUdict, or of the size given as an argument,
# and compares its searches with Python's regular expressions. It starts in an empty folder.
import functools, os, random, re, subprocess, sys, time
from concurrent.futures import ThreadPoolExecutor

size = int(sys.argv[1]) if len(sys.argv) > 1 else 135_000
rng = random.Random(1)
classes = {
    "vowel": "a e i o u aɪ aʊ iː".split(),
    "consonant": "p t k b d g m n ŋ s z ʃ tʃ dʒ l r".split(),
}
letters = {"aɪ": "y", "aʊ": "ow", "iː": "é", "ŋ": "ng", "ʃ": "sh", "tʃ": "ch", "dʒ": "j"}


def run(*arguments, input=None):
    command = [os.environ["PROGRAM"], "words", *arguments]
    return subprocess.run(command, input=input, stdout=subprocess.PIPE, encoding="utf-8", check=True).stdout


def timed(*arguments, input=None):
    start = time.monotonic()
    output = run(*arguments, input=input)
    print(f"{time.monotonic() - start:7.3f} s  {' '.join(arguments)}")
    return output


def new_entry():
    shape = "".join(rng.choices(["cv", "cvc", "ccv", "vc"], k=rng.randint(1, 4)))
    sounds = [rng.choice(classes["vowel" if kind == "v" else "consonant"]) for kind in shape]
    sounds += rng.choice([[], [], ["i", "ŋ"], ["z"]])
    return "".join(letters.get(sound, sound) for sound in sounds), " ".join(sounds)


def sounds_regex(pattern):
    parts = {"*": r"(\S+ )*", "?": r"\S+ "}
    parts.update({f"[{name}]": f"({'|'.join(members)}) " for name, members in classes.items()})
    return re.compile("".join(parts.get(token, token + " ") for token in pattern.split()))


def check_search(spelling, sounds, *options):
    lines = timed("search", "-w", spelling, "-s", sounds, *options).splitlines()
    by_spelling = re.compile(spelling.replace("?", ".").replace("*", ".*"))
    by_sounds = sounds_regex(sounds)
    expected = sorted(e for e in entries if by_spelling.fullmatch(e[0]) and by_sounds.fullmatch(e[1] + " "))
    assert [tuple(line.split("\t")) for line in lines if "\t" in line] == expected, (spelling, sounds)
    return int(re.search(r"# checked ([\d,]+)", "\n".join(lines))[1].replace(",", ""))


def check_searches():
    assert check_search("*ing", "* k [vowel] t *") < size / 100
    assert check_search("*ing", "* k [vowel] t *", "--scan") == len(entries)
    assert check_search("ch?n*", "*") < size / 10
    assert check_search("*", "t ʃ * [vowel] z") < size / 100
    check_search("*", "* [consonant] [vowel] tʃ *")
    check_search("*", "* [consonant] [vowel] [consonant] *", "--expand", "4096")
    check_search("*", "[consonant] [vowel] [consonant] [vowel] [consonant]", "--expand", "100000")
    check_search("*", "*")


def check_rewrite(pairs, left=None, right=None, keep=False):
    @functools.cache
    def fits(pattern, sounds):
        return pattern is None or regexes[pattern].fullmatch("".join(sound + " " for sound in sounds))

    def rewritten(sounds):
        written, at = [], 0
        while at < len(sounds):
            for old, new in pairs:
                end = at + len(old.split())
                if fits(old, sounds[at:end]) and fits(left, sounds[:at]) and fits(right, sounds[end:]):
                    break
            else:
                new, end = sounds[at], at + 1
            written += new.split()
            at = end
        return " ".join(written)

    sides = {name: side for name, side in [("--left", left), ("--right", right)] if side is not None}
    regexes = {pattern: sounds_regex(pattern) for pattern in [*dict(pairs), *sides.values()]}
    results = [(word, sounds, rewritten(tuple(sounds.split()))) for word, sounds in sorted(entries)]
    lines = ["\t".join(result) for result in results if result[1] != result[2]]
    after = {(word, new) for word, _, new in results} | (entries if keep else set())
    more = len(after) - len(entries)
    total = f"added {more:,} entries" if keep else f"rewrote {len(lines):,} entries"
    noted = len(lines) - more if keep else -more
    if noted:
        total += f" ({noted:,} {'already there' if keep else 'merged'})"

    arguments = [text for pair in [*pairs, *sides.items()] for text in pair] + ["--keep"] * keep
    assert timed("rewrite", *arguments).splitlines() == lines + [total], arguments
    entries.clear()
    entries.update(after)
    assert set(run("search").splitlines()[2:]) == {f"{word}\t{sounds}" for word, sounds in after}
    check_search("*ing", "* k [vowel] t *")


# Variant numbers make no difference to any of the answers below.
def numbered(spelling):
    return spelling + ["", "", "(2)", " (12)", "(2)(1)"][len(spelling) % 5]


def load(some):
    timed("load", "-", input="".join(f"{numbered(spelling)}\t{sounds}\n" for spelling, sounds in some))


entries = set()
while len(entries) < size:
    entries.add(new_entry())
run("init")
for name, members in classes.items():
    run("class", name, *members)
load(entries)
check_searches()

# Several people edit at once, and the log comes close to its limit.
removed = rng.sample(sorted(entries), 40)
added = sorted({new_entry() for _ in range(900)} - entries)
edits = [("remove", numbered(word), sounds) for word, sounds in removed]
edits += [("add", numbered(word), sounds) for word, sounds in added[:40]]
rng.shuffle(edits)
with ThreadPoolExecutor(8) as pool:
    list(pool.map(lambda edit: run(*edit), edits))
load(added[40:])
timed("add", "kating", "k a t i ŋ ŋ")
entries = entries - set(removed) | set(added) | {("kating", "k a t i ŋ ŋ")}
check_searches()
assert timed("check") == f"ok: {len(entries):,} entries, {len(added) + 41} logged edits\n"

timed("compact")
check_search("*ing", "* k [vowel] t *")

# The last of these changes every entry.
check_rewrite([("n", "ŋ")], right="k *")
check_rewrite([("t ʃ", "tʃ"), ("t", "d"), ("d", "t")], left="* [vowel]", keep=True)
check_rewrite([("a", "e"), ("[vowel]", "a"), ("d", "t")])
timed("check")

# Matching each side afresh at each of these sounds would take minutes.
run("load", "-", input="long\t" + "a " * 200_000 + "\n")
start = time.monotonic()
output = run("rewrite", "a", "e", "--left", "* a *", "--right", "* a *", "-w", "long", "-s", "a a *")
assert output.endswith("\ta " + "e " * 199_998 + "a\nrewrote 1 entry\n")
assert time.monotonic() - start < 30

# So would copying or reading the whole spelling again for each of these numbers.
start = time.monotonic()
listing = "many" + " (1)" * 1_000_000 + "\tm\nmany" + " " * 1_000_000 + "(" + "9" * 1_000_000 + ")\tm\n"
assert timed("load", "-", input=listing) == "added 1 entry (1 already there)\n"
assert timed("remove", "many", "m") == "removed 1 entry\n"
assert time.monotonic() - start < 30
