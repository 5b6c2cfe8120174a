# Reviews

## 2027-01-07, at 381b663
Two bugs. `lexicon` is the built program, and each example starts from `lexicon words init`.

### Bugs
**1. An edit in a hard-linked copy makes the original unreadable.** Such copies come from `cp -al`,
and from backup tools that link unchanged files.

    lexicon words add cat K AE T
    cp -al words trial
    lexicon words add dog D AO G
    lexicon trial add emu IY M Y UW
    lexicon words search

- Right: `cat` and `dog`, or else the edit of `trial` is refused. A confirmed edit is never lost
  (rule 5), and the folder was copied whole while nobody edited, as README.md asks.
- Got: all three additions exit with 0, and the search exits with 3: `words/log is damaged, at or
  after byte 0`. `dog` is gone. With 50,000 entries loaded in place of `cat`, none of them can be
  read either, since `search`, `check`, `compact` and `add` all fail in that way.

**2. A search misses a word where a zero-width non-joiner follows the letters asked for.** Persian
writes U+200C after a stem or a prefix, as in the plural of "book" and in "I go".

    printf 'کتاب\u200cها\tk e t A b h A\nمی\u200cروم\tm i r a v a m\n' | lexicon words load -
    lexicon words search -w 'کتاب*'
    lexicon words search -w 'می*'

- Right: each search finds its word, which begins with just those letters. README.md allows the
  joiners for Persian's sake, and says that a symbol is a letter with its accents, or with its Hindi
  or Thai vowel signs. U+200C is neither.
- Got: `found 0` and exit code 0. `--scan` misses the word too, and `rewrite -w` passes over it. In
  Latin letters, `Auf*` misses `$'Auf\u200clage'`. Asking for the joiner after a gap doesn't help:
  `$'*\u200cها'` is refused, and `$'*\\\u200cها'` finds nothing.

### For the owner to decide
Each of these was seen, and may be deliberate.
- **Options after `--` become pairs of a rewrite.** `rewrite -- K G -w cat` also rewrites `kit`, and
  `rewrite -- K G --keep --dry-run` really replaces K, and keeps nothing. That's the usual meaning
  of `--`, but README.md advises `--` before the pairs, and shows the options after them.
- **`add` and `class` store an option as text.** `add cow K AW --dry-run` adds an entry with three
  sounds, and `add --dry-run pig P IH G` adds the word `--dry-run`.
- **Repeating a numbered removal takes a second entry,** as NOTES.md's open question says. In an
  older lexicon with `read` and `read(2)` both as `R IY D`, each run of `remove 'read(2)' R IY D`
  prints `removed 1 entry`, and neither says which.
- **An older `head` put back by itself loses confirmed edits,** and `check` says ok. The owner has
  accepted this.
- **The limit on Hindi is wider than README.md says.** Joined consonants are one symbol too, so
  `*या` misses `विद्या`. README.md's class of syllables misses `क्या` and `किं`.
- **A sign or an accent after a wildcard can quietly find nothing.** With `class k क`, `[k]ि*` misses
  `कि`. `*ि` is refused, but the `\*ि` that the message advises finds nothing.
- **A class's members aren't written as in a pattern.** `class q '\?'` doesn't match the sound `?`,
  and `class all '[v]' k` doesn't include the members of `v`. Both are accepted.
- **A `#` can become data.** The line `# word<TAB>sounds` loads as an entry, and a comment after an
  entry's sounds, as in `# place, danish`, loads as three more sounds.

### Tried, with nothing wrong
- 4,800 random loads, additions, removals, classes, rewrites and searches against a model in Python,
  with variant numbers, wildcards as symbols, decomposed accents and CR LF. Each final listing
  loaded back the same.
- Nearly every code point as a sound, by `add` and by `load`. Odd listings and command lines.
- A million entries, a word with 200,000 pronunciations, an entry of a million symbols, and
  `--expand 100000`. The slowest, a rewrite that doubled the million, took 12 s.
- Each file of a small lexicon cut at every length, changed at every byte, and deleted. No search
  gave a wrong answer, and `check` reported each.
- Four writers beside rewrites and compactions, 60 rewrites with a timed kill, and a write that ran
  out of room.
- `search` piped into `load` of the same lexicon, one lexicon inside another, and a folder or a
  listing reached by a symbolic link. A snapshot that's a link out of the folder is refused with 3.
