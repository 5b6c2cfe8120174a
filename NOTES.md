# Notes

## Open questions about the spec
- **Is a digraph in a spelling one symbol?** "A sound written with several letters" is taken to be
  about sound sequences, where spaces part the sounds, so `tʃ` and `AE1` are one symbol each. In a
  spelling, `sh` is two symbols, since nothing says which letters of a word spell which sound.
- **What is a small class?** The spec gives no size. A class is expanded while the lookup that it's
  in needs at most 64 keys, and a search can choose another limit.

## Rules that must always hold
1. A search finds exactly the words that reading the whole dictionary would: an index never drops
   one, and never adds one.
2. A sound written with several letters is one symbol. `t` never matches half of `tʃ`, and `t ʃ`
   never matches all of it.
3. A class is expanded whole or left for the final check. It's never shortened to fit.
4. Once an edit is confirmed, every index and every count shows it.
5. A confirmed edit is never lost, and no edit is half made, whether the program is killed, the
   power fails or a colleague edits at the same time.
6. A damaged file is reported. It never turns into a wrong answer.
