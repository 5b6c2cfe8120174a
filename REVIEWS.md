# Reviews

## 2027-01-07, at 381b663
Two bugs. `lexicon` is the built program, and each example starts from `lexicon words init`.

### Bugs
**1. An edit in a hard-linked copy makes the original unreadable.** Such copies come from `cp -al`,
and from backup tools that link unchanged files.

    lexicon words add cat K AE T
    cp -al words trial
    lexicon words add dog D AO G
    lexicon trial add emu IY M Y UW
    lexicon words search

- Right: `cat` and `dog`, or else the edit of `trial` is refused. A confirmed edit is never lost
  (rule 5), and the folder was copied whole while nobody edited, as README.md asks.
- Got: all three additions exit with 0, and the search exits with 3: `words/log is damaged, at or
  after byte 0`. `dog` is gone. With 50,000 entries loaded in place of `cat`, none of them can be
  read either, since `search`, `check`, `compact` and `add` all fail in that way.

**2. A search misses a word where a zero-width non-joiner follows the letters asked for.** Persian
writes U+200C after a stem or a prefix, as in the plural of "book" and in "I go".

    printf 'کتاب\u200cها\tk e t A b h A\nمی\u200cروم\tm i r a v a m\n' | lexicon words load -
    lexicon words search -w 'کتاب*'
    lexicon words search -w 'می*'

- Right: each search finds its word, which begins with just those letters. README.md allows the
  joiners for Persian's sake, and says that a symbol is a letter with its accents, or with its Hindi
  or Thai vowel signs. U+200C is neither.
- Got: `found 0` and exit code 0. `--scan` misses the word too, and `rewrite -w` passes over it. In
  Latin letters, `Auf*` misses `$'Auf\u200clage'`. Asking for the joiner after a gap doesn't help:
  `$'*\u200cها'` is refused, and `$'*\\\u200cها'` finds nothing.

### For the owner to decide
Each of these was seen, and may be deliberate.
- **Options after `--` become pairs of a rewrite.** `rewrite -- K G -w cat` also rewrites `kit`, and
  `rewrite -- K G --keep --dry-run` really replaces K, and keeps nothing. That's the usual meaning
  of `--`, but README.md advises `--` before the pairs, and shows the options after them.
- **`add` and `class` store an option as text.** `add cow K AW --dry-run` adds an entry with three
  sounds, and `add --dry-run pig P IH G` adds the word `--dry-run`.
- **Repeating a numbered removal takes a second entry,** as NOTES.md's open question says. In an
  older lexicon with `read` and `read(2)` both as `R IY D`, each run of `remove 'read(2)' R IY D`
  prints `removed 1 entry`, and neither says which.
- **An older `head` put back by itself loses confirmed edits,** and `check` says ok. The owner has
  accepted this.
- **The limit on Hindi is wider than README.md says.** Joined consonants are one symbol too, so
  `*या` misses `विद्या`. README.md's class of syllables misses `क्या` and `किं`.
- **A sign or an accent after a wildcard can quietly find nothing.** With `class k क`, `[k]ि*` misses
  `कि`. `*ि` is refused, but the `\*ि` that the message advises finds nothing.
- **A class's members aren't written as in a pattern.** `class q '\?'` doesn't match the sound `?`,
  and `class all '[v]' k` doesn't include the members of `v`. Both are accepted.
- **A `#` can become data.** The line `# word<TAB>sounds` loads as an entry, and a comment after an
  entry's sounds, as in `# place, danish`, loads as three more sounds.

### Tried, with nothing wrong
- 4,800 random loads, additions, removals, classes, rewrites and searches against a model in Python,
  with variant numbers, wildcards as symbols, decomposed accents and CR LF. Each final listing
  loaded back the same.
- Nearly every code point as a sound, by `add` and by `load`. Odd listings and command lines.
- A million entries, a word with 200,000 pronunciations, an entry of a million symbols, and
  `--expand 100000`. The slowest, a rewrite that doubled the million, took 12 s.
- Each file of a small lexicon cut at every length, changed at every byte, and deleted. No search
  gave a wrong answer, and `check` reported each.
- Four writers beside rewrites and compactions, 60 rewrites with a timed kill, and a write that ran
  out of room.
- `search` piped into `load` of the same lexicon, one lexicon inside another, and a folder or a
  listing reached by a symbolic link. A snapshot that's a link out of the folder is refused with 3.

## 2027-01-07, at 291a28e
A second look at the same code, where the review above didn't look. Three more bugs.

### Bugs
**1. If the folder is replaced during an edit, the edit wipes out the lexicon that took its place.**
Here a link to the current version is switched while a colleague's rewrite runs.

    lexicon old init; seq -f $'w%g\tK AE T' 100000 299999 | lexicon old load -
    lexicon new init; lexicon new add dog D AO G
    ln -s old words
    lexicon words rewrite K G > /dev/null & sleep 0.3; ln -sfn new words; wait
    lexicon new search -w dog

- Right: `new` still has `dog`. The rewrite is made in one of the two lexicons, from that one's own
  entries, or it fails. A confirmed edit is never lost (rule 5), and a rewrite leaves all other
  entries untouched (rule 10). README.md warns against copying during an edit, but not against this.
- Got, in 5 runs of 5: the rewrite exits with 0, and `dog` is gone. `new` has lost all of its own
  entries and classes, and holds the 200,000 rewritten entries of `old`. `old` isn't rewritten.
  `check` says ok to both.
- A backup that's moved into place is destroyed in the same way. With `mv words broken; mv backup
  words` during a `compact`, both folders end up with the entries of `broken`. The window is as long
  as the edit, which is up to 12 s with a million entries.

**2. A snapshot with a block from an older snapshot gives wrong answers, and no error.** That's what
a copy in place leaves if it's cut short, as `dd` does here, or a disk that returns a stale block.

    lexicon words init
    { printf 'act\tAE K T\nzinc\tZ IH NG K\n'; seq -f $'m%g\tM' 1000 2999; } | lexicon words load -
    cp -a words backup
    lexicon words rewrite K G; lexicon words compact
    dd if=backup/snapshot of=words/snapshot bs=4096 count=1 conv=notrunc
    lexicon words search -s 'AE K T'
    lexicon words search -s 'AE K T' --scan

- Right: exit code 3 from a search that reads that block. A damaged file never turns into a wrong
  answer, and the one exception is an older `head` (rule 6).
- Got: both searches exit with 0. The first finds nothing and the second finds `act`, so an index
  drops a word that a scan matches. `-s 'AE G T'` reads the stale page, and finds nothing either.
- `check` does report damage. But `compact`, which README.md offers for a damaged index, then exits
  with 0 and saves half of the rewrite for good: `act` is `AE K T`, `zinc` is `Z IH NG G`, and
  `check` says ok. README.md says that damage is never saved under new checksums.
- It needs little luck if the edit between the two snapshots changed no entry's length. With 135,000
  entries and a rewrite of 71, each of 30 cuts in the first 4 MB gave such a disagreement.

**3. A small one: new entries of a private lexicon from the first build can be read by anyone.**
`first` is the program built at 63a7d71, and the umask is 022.

    first words init; first words add a A; first words compact
    chmod 600 words/*
    lexicon words add secret S; ls -l words

- Right: no file is readable by others. NOTES.md says that one `chmod` makes a lexicon private.
- Got: there's a new `log` with mode 644, which holds `secret`, and it keeps that mode.

### For the owner to decide
Each of these was seen, and may be deliberate.
- **A listing that's cut short loads a wrong pronunciation.** `catch<TAB>K AE C`, with no newline
  after it, is added with no warning.
- **An option can be swallowed as a pattern.** With an empty, unquoted `$EDGE`,
  `rewrite t d --right $EDGE --dry-run` prints `rewrote 0 entries` and exits with 0. Nothing is
  changed, but it reads as if the rule applied to no word.
- **The limit on Hindi and Thai holds for other scripts too.** `ك*` misses `كَتَبَ`, and `ש*` misses
  `שָׁלוֹם`. A variation selector, which can't be seen, hides a word as well: `葛*` misses `葛`, U+E0100,
  `城`, and Mongolian's U+180B does the same.
- **A wait for a colleague's edit gives risky advice.** After 10 s it prints `end the run that has
  it`, and something about WASI. That run may just be a large rewrite, which isn't safe to repeat.

### Tried, with nothing wrong
- Lexicons written by two earlier builds, 63a7d71 and a75a2df, with invisible characters, variant
  numbers and signs that join. Each of 876 entries was found by its sounds, and removed by itself.
- Some 25 odd folder names, `.` and `..`. Words such as `help`, `-hood` and `--`, and joined,
  shortened and misplaced options. A file's owner and group are kept.
- Listings from a named pipe, `/dev/stdin` and `<(…)`, and closed or non-blocking input and output.
  INT, TERM and HUP in the middle of a `load` add nothing, and the next snapshot clears away the
  file that a killed one left.
- A writer beside eight loops of searches waited 0.7 s at most.
- On 135,000 entries: a rewrite of 1,521 pairs (2.5 s), 200 gaps, and a class of 21,000 members that
  was defined 300 times. Words of 200,000 accents, flags or variant numbers.
