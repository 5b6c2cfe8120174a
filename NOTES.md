# Notes

## Open questions about the spec
None.

## Rules that must always hold
1. A search finds exactly the words that reading the whole dictionary would: an index never drops
   one, and never adds one. Once an edit is confirmed, every index and every count shows it.
2. A sound written with several letters is one symbol. `t` never matches half of `tʃ`, and `t ʃ`
   never matches all of it.
3. A class is expanded whole or left for the final check. It's never shortened to fit.
4. A confirmed edit is never lost, and no edit is half made, whether the program is killed, the
   power fails or a colleague edits at the same time. A rewrite is one such edit, from reading its
   classes and entries to writing.
5. An edit never changes any lexicon but the one that it read, and a dry run changes no file.
6. A damaged file is reported, and never turns into a wrong answer. Parts of different snapshots are
   damage too, so they're never mixed in an answer, or saved as one. The one exception is an earlier
   `head` put back by itself, which reads as the earlier state. The owner has accepted that.
7. Joining listings that each end with a newline loads the same entries as loading them one by one.
8. A listing with variant numbers loads the same entries as that listing without them. No other part
   of a spelling changes, and no sound.
9. No command puts a new invisible character into a lexicon, by whatever way the text came in.
10. Every entry can be found and removed, whenever it was stored. A word with U+200C is found by the
    letters on either side of it.
11. After a rewrite, the lexicon holds exactly what rewriting each chosen entry by itself gives,
    with all other entries untouched. No word is lost.

## Other rules
README.md says where older lexicons differ from these.

- Text is stored and searched in Unicode's composed form (NFC). Case matters, and so do stress
  marks: `AE1` and `AE0` are different sounds, which a class can join.
- Text with a control character is refused. A spelling may have spaces inside it, but not at its
  ends, and every entry has at least one sound.
- The spaces that go with a variant number are all of Unicode's, such as the no-break one. A word is
  checked before its numbers are dropped, so `read(2) ` and ` (2)` are refused for their spaces.
- Any sound may be used without being declared. One that no word has finds nothing.
- A symbol in a pattern that holds `*`, `?`, `[` or `]`, such as `K*`, is refused unless it's
  written after a `\`. So is a class that isn't defined.
- A class can be used in a spelling pattern only if each of its members is one letter.
- A class's name has only letters with their accents, digits, `-` and `_`. A class has at least one
  member.
- Matches are sorted by spelling and then by sounds, a symbol at a time, and symbols by their code
  points. A search that finds nothing exits with 0.
- A lookup's count is the number of index items under its keys, so a word with two of its fragments
  counts twice. If no count is below the number of entries, the planner scans.
- Adding an entry that's already there succeeds and changes nothing. Removing an entry or a class
  that isn't there is refused.
- An edit is confirmed when its command exits with 0, unless it was asked for help. After a kill or
  exit code 3 or 141, it may have been made, though never in part. It's safe to run it again,
  unless it's a rewrite.
- In a rewrite, a TO, `--left` or `--right` that has only spaces is empty. A pair that fits is
  applied even if it changes nothing, so it shields those sounds from later pairs.
- Whether an argument looks like an option is judged as it was typed, and by its start alone, so
  `add cow 'K AW --dry-run'` stores three sounds.
- Writers take turns. A search waits for a writer that's at work, and then sees one fixed state. A
  command opens its folder before it waits, and if that's removed meanwhile, an edit exits with 3.
- The folder may be reached by a symbolic link. A `snapshot`, `head` or `log` that is one is refused
  with exit code 3, wherever it leads.
- A search notices damage only in the pages that it reads, and `check` notices it anywhere. Damaged
  entries or a damaged log can't be mended.
- Every command refuses a head and a snapshot that don't belong together, with exit code 3.
