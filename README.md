# lexicon

`lexicon` is a command for linguists who maintain a pronunciation dictionary. It keeps the
dictionary in a folder, and answers wildcard searches over spellings and sounds, such as "which
words end in -ing, and have a vowel between K and T?" It uses indexes to answer quickly, and finds
the same words that reading the whole dictionary would. It can also add, remove and rewrite entries.

An *entry* is a spelling with one pronunciation, which is a list of sounds. A *class* is a named set
of sounds or letters, such as the vowels.

## Try it
Run these lines in this project's folder. They build the program, make a lexicon of five entries in
the folder `words`, and ask the question above.

    stet build -o lexicon
    ./lexicon words init
    ./lexicon words class vowel AE AH EY IH OW
    ./lexicon words add cat K AE T
    printf 'coating\tK OW T IH NG\nskating\tS K EY T IH NG\nacting\tAE K T IH NG\nsing\tS IH NG\n' |
      ./lexicon words load -
    ./lexicon words search --spelling '*ing' --sounds '* K [vowel] T *'

The search prints:

    # use  fragment index of sounds: K [vowel] T (5 keys, count 3)
    # use  reversed index of spelling: ing (1 key, count 4)
    # skip fragment index of spelling: ing (1 key, count 4)
    # checked 2 of 5 entries, found 2
    coating	K OW T IH NG
    skating	S K EY T IH NG

The lines that begin with `#` are the plan, and the rest are the matches. The program works out what
any match must contain, and chooses among its indexes of beginnings, endings and three-symbol
fragments by their stored counts. An entry that's found by each lookup marked `use` is then checked
against the whole pattern. A class that none of those lookups expands into its members gets a
`leave` line, and is tested only in that final check.

## Commands
Each command is written `lexicon FOLDER COMMAND`.

| Command | What it does |
|-|-|
| `init` | Makes an empty lexicon, in a new or empty folder |
| `add WORD SOUNDS...` | Adds a pronunciation. A word may have several |
| `load FILE` | Adds every entry of a listing, or none if a line is wrong. `-` is standard input |
| `remove WORD [SOUNDS...]` | Removes one pronunciation, or with no sounds all of them |
| `rewrite FROM TO [FROM TO]...` | Rewrites sounds by rule, as one change. See below |
| `class NAME MEMBERS...` | Defines or replaces a class. `drop-class NAME` removes one, and `classes` lists them |
| `search [-w SPELLING] [-s SOUNDS]` | Prints the plan and the matches. With no pattern it prints everything, as a listing for `load` |
| `search … --expand N` | Expands classes to at most N keys for each lookup, in place of 64. N is 1 to 100,000 |
| `search … --scan` | Uses no index |
| `check` | Reads all the data, and compares each stored index and logged edit with the entries |
| `compact` | Folds the log into the snapshot and rebuilds the indexes, which also mends a damaged one |

`-h` and `--help` print help wherever they stand, so a script should put `--` before its words and
sounds, as in `add -- -h HH`. `add` and `class` have no other options, and refuse an argument that
begins with two hyphens and a letter from A to Z in either case, unless it follows `--`.
`remove` and `drop-class` accept such an argument. An option's value may look like an option, so
`--right --dry-run` gives a pattern, and is no dry run.

The program exits with 1 if it refuses what it was given, with 2 for a wrong command line, such as
one that gives an option twice, and with 3 if a file is damaged or can't be read or written. That
includes standard output.

## Patterns
A pattern has to match the whole spelling, or all of the sounds. In a spelling, each letter with its
accents is a symbol. Sounds are parted by spaces, so `tʃ` is one symbol and `t ʃ` is two.

In a spelling, the non-joiner U+200C, which Persian writes after a stem or a prefix, is a symbol by
itself. The text on each side of it is split as if it stood alone, so `کتاب*` finds the plural too.
`?` matches it, and it needs no `\`. In sounds, it's part of the sound that it's written in.

| Write | For |
|-|-|
| `*` | A gap of any number of symbols, or none |
| `?` | Any one symbol |
| `[name]` | Any one member of the class |
| `\` and a symbol | That symbol itself, as in `\?` for X-SAMPA's glottal stop |

A class's members are plain symbols, never patterns, so `\?` and `[v]` are stored as written.

## Listings
A listing, which `load` reads, has an entry on each line: a spelling, a tab, and the sounds with
spaces between them.

- Byte-order marks (U+FEFF) at the start of any line are dropped first, so exports can be joined.
- Blank lines and comments are skipped. A comment begins with `#`, has no tab, and may hold anything
  else. So a `#` line with a tab is an entry, and a `#` after the sounds is a sound.
- A last line with no newline loads as it stands, even if it was cut short.

## Variant numbers
CMUdict numbers a word's further pronunciations, as in `coating(2)`. A variant number is `(`, one or
more of the digits 0 to 9, and `)`, at the very end of a spelling, with something before it.

- `load`, `add` and `remove` drop it, with any spaces just before it, and do so again while there's
  another. So `read(2)`, `read (12)` and `read(2)(1)` all mean `read`. Other brackets are part of
  the spelling, as in `friend(s)`, `b(2)b`, `a()` and `(2)` by itself.
- The number isn't kept, and its value doesn't matter. Lines that are alike without their numbers
  make one entry, and the rest count as `already there`.
- `remove 'read(2)' R IY1 D` removes that pronunciation of `read`. With a number and no sounds,
  `remove` is refused.
- Patterns, sounds and classes keep their brackets, so `search -w 'read(2)'` doesn't find `read`.

## Rewriting
`rewrite` replaces sounds by a rule, in all the entries that you choose, as one change.

    lexicon FOLDER rewrite FROM TO [FROM TO]... [--left PATTERN] [--right PATTERN]
                           [-w SPELLING] [-s SOUNDS] [--keep] [--dry-run]

    ./lexicon words rewrite N NG --right 'K *'   # N K becomes NG K
    ./lexicon words rewrite D T --right ''       # a final D becomes T
    ./lexicon words rewrite AA AO AO AA -w 'c*'  # two sounds swap, in the words that begin with c

**Unlike most edits, a rewrite isn't always safe to repeat.** A second swap undoes the first. After
a kill, or exit code 3 or 141 (as with `| head`), the change may have been made, so look with
`search` before you run it again.

- FROM is a pattern of sounds with no gap. TO has only sounds, written as in a pattern, and an empty
  one deletes. If either begins with one or two hyphens and a letter from A to Z in either case, put
  `\` before it. It's refused otherwise, even after `--`, so options go before any `--`.
- `--left` has to match all of the sounds before FROM, and `--right` all of those after it. Both are
  `*` if not given, and an empty one means the word's edge.
- `-w` and `-s` choose entries, as in `search`. With neither, all are chosen.
- Each entry is read from left to right. At each place the first pair that fits is applied, and
  reading goes on after the sounds that it replaced. Everything is judged on the entry as it was, so
  `rewrite A B --left '* A'` turns `A A A` into `A B B`.
- Each new pronunciation replaces its old one, and those of a word that end up alike merge. With
  `--keep`, the old ones stay too.
- If a changed entry would have no sounds, nothing is changed, and the message gives the first such
  entry's spelling.

It prints the spelling, the old sounds and the new sounds of each entry that came out different,
with tabs between. Then comes `rewrote 3 entries (1 merged)`, or with `--keep`,
`added 2 entries (1 already there)`. `--dry-run` prints or refuses just the same, changes no file,
and ends with `dry run: nothing was changed`.

Rewriting all of 135,000 entries takes about a second. A million take 9 s and 1.2 GB of memory.

## Invisible characters
These characters make a word look right and keep it from being found: U+00AD, U+061C, U+200B,
U+200E, U+200F, U+202A to U+202E, U+2060, U+2066 to U+2069 and U+FEFF. No others count as invisible,
so the joiners U+200C and U+200D, which Persian and Hindi need, are allowed.

- `add`, `load` and `class` refuse a spelling, a sound or a member that holds one, and change
  nothing. The message names the first, as in `U+200B`, and `load` gives the line's number.
- A pattern that holds one is refused too, unless that symbol is written after a `\`, which is how
  the plan shows it. `rewrite` refuses one in TO, even after a `\`.

## The files
A lexicon's folder has three files.

- `snapshot` has the sorted entries, six indexes and their counts, in pages with checksums. A search
  reads only the pages that it needs. A page from another snapshot fails its checksum.
- `log` has the edits since then, which each search indexes in memory and adds to the stored counts.
  A change that would take it past 1,000 edits writes a new snapshot instead.
- `head` says how much of the log is committed, and which snapshot it follows.

An edit replaces files and never changes one in place, so a copy made by `cp -al` is a lexicon of
its own. Each file keeps its permissions, so one `chmod` makes a lexicon private or shares it.

With 135,000 entries, the search in "Try it" takes about 10 ms, a full scan 50 ms and a new snapshot
under a second. With a million, they take about 40 ms, 0.4 s and 5 s, and the last needs 0.5 GB of
memory.

## Limits
- **In a spelling, `sh` is two symbols.** Only a sound can be written with several letters.
- **A letter with its vowel signs or points is one symbol,** in Hindi, Thai, Arabic, Hebrew and
  other scripts. So `क*` doesn't find `कि`, `ك*` doesn't find `كَتَبَ`, and `ש*` doesn't find `שָׁלוֹם`.
  A letter with U+200D or a variation selector after it is one symbol too, though neither can be
  seen. So are joined consonants, and `*या` doesn't find `विद्या`. A class finds the symbols that it
  lists, and no others:

      ./lexicon words class k-syllable क का कि की कु कू के कै को कौ
      ./lexicon words search -w '[k-syllable]*'

- **A vowel sign after a wildcard or a class doesn't join it,** so `[k]ि*` doesn't find `कि`.
- **A class is small enough to expand** while its lookup needs at most 64 keys. `--expand` changes
  that for one search, which may change its speed but never its matches. It bounds each lookup, and
  a pattern has about one for each symbol, so at 100,000 a long run of large classes takes some 10
  MB for each.
- **One machine edits a folder.** Several, over a network, aren't supported.
- **Let a colleague's edit finish.** After a wait of 10 s, a message advises ending the run that has
  the lock. That may be a large rewrite, which isn't always safe to repeat.
- **A folder can be renamed, or a link to it switched, during an edit.** The edit is made in the
  lexicon that it began with, so the one that took its place doesn't have it.
- **Restore a backup as a whole folder,** and copy it while nobody edits. An earlier `head` put
  back by itself reads as the earlier state, unless it's too old to fit the snapshot. The edits
  since then are lost, and `check` says ok.

## What's proved, and what's tested
For what's proved, the compiler has checked every possible case. What's only tested has been tried
on chosen and generated examples. The proofs have three limits:
- They don't cover how text is split into symbols. If a word isn't split as you expect, a search can
  miss it.
- They cover what one command finds and changes in memory. That a change is saved, and that the next
  command sees it, is only tested, apart from the steps listed here.
- They don't rule out a crash, or running out of memory.

A lexicon is *intact* (`is_intact` in the code) if its snapshot reads just as it was written, its
entries are sorted with none repeated, and its log adds only entries that were missing and removes
only ones that were there.

These are proved for every intact lexicon and every pattern:
- A search returns exactly the entries that match, sorted and each once, whichever lookups it makes.
  That covers reading pages, the stored indexes, combining lookups and the logged edits. It can fail
  only if a file can't be read.
- Each lookup's `count` in the plan, and the number of entries, is what a full scan would count.
- Adding or removing an entry does so, changes no other entry, and leaves the lexicon intact. An
  addition or a removal that would change nothing isn't recorded.
- Looking up a word, as `remove` does, finds all of its pronunciations and no other word's.
- After a rewrite that isn't refused, the lexicon holds exactly what rewriting each chosen entry by
  itself gives, and the other entries as they were. No word is lost, and no entry loses all its
  sounds.
- A new snapshot is made from exactly the lexicon's entries, sorted and each once.

These are proved for every input:
- An undamaged snapshot reads back as the entries that it was made from, with a right index of every
  kind. An undamaged log's bytes read back as its edits, in order.
- If the snapshot is undamaged and `check` passes, the lexicon is intact.
- The final check accepts exactly the sequences that a pattern describes, comparing whole symbols. A
  search returns only entries that pass it, even if the lexicon isn't intact.
- Once text has been split into sounds, none is split again or joined to another, and an index
  compares only whole ones.
- Looking up a class by its name gives all of its members, and nothing else.
- A class is expanded whole or not at all. No lookup has more keys than `--expand` allows, and never
  more than 100,000.
- No edit that a command makes adds a spelling, a sound or a member with an invisible character.
  Telling which characters those are is only tested, on every code point.
- Dropping variant numbers leaves none, and takes nothing from a spelling but whole numbers at its
  end and spaces before them. A spelling that has none stays as it is.
- A rewrite applies the first pair that fits at each place, judged on the old sounds alone.
- A dry run writes no file.
- The planner chooses only among the lookups that it's offered, starting from the lowest count.
- No file is changed in place. Each is only ever replaced as a whole.
- A longer log has the committed edits and then the new ones, and is durably saved before the head
  commits it. The log is started again only after the new snapshot is saved.

These are only tested:
- Reading patterns and listings, splitting text, and printing.
- What each command asks of the lexicon, such as which pronunciation `remove` takes.
- That joined listings load as they would one by one, and that a class's name has no invisible
  character.
- That all the spaces before a variant number go with it, and that a listing loads the same entries
  and sounds with its numbers as without.
- That a class stays as you defined it, through the log and new snapshots, until it's replaced or
  dropped.
- Reading the command line, which includes noticing `--dry-run` and refusing a wrong one.
- Reading a rewrite's rule, which rewrites are refused, and the lines and numbers that one prints.
  Rewrites are compared with a plain model on generated dictionaries, and with one in Python on
  135,000 entries.
- That the planner offers every prefix, suffix and fragment that it could, and lists them all.
- That a lexicon stays intact from one command to the next. Whole searches are compared with a plain
  model on generated dictionaries, and with regular expressions on 135,000 entries.
- That a change is made wholly or not at all, and lasts once it's confirmed, through kills, power
  cuts, failing disks and other commands that run at the same time. For a rewrite, that includes
  reading its classes and entries.
- That an edit changes no other lexicon, if one takes its folder's place or shares its files by
  hard links.
- That damage is reported, and never saved under new checksums, and that a snapshot from another
  copy is refused if it would lose an edit or doesn't fit the log.
- That parts of two snapshots are never mixed in an answer, or saved as one.

As it runs, the program checks the checksums of the head, the log and each page that it reads, and
that no typed symbol holds a tab as it's packed.

## Older lexicons
An older lexicon is one that an earlier build of this program wrote. If you made yours with this
build, you can skip this section.

An older lexicon can be searched and edited as it is. Run `check` and then `compact` on it, which
saves it in today's form. **Earlier builds call that form damaged,** so upgrade everyone who shares
a lexicon together.

Until it has a new snapshot:
- It's slower, since each command reads all of its entries to look for words with U+200C, and splits
  those again in memory. If there are none, that adds 2 ms for 135,000 entries, and 12 ms for a
  million. With 27,000 such words a search takes 0.2 s, and with a million it takes 9 s and 1.5 GB.
  Damage in any of those entries stops every command.
- It may answer from parts of two snapshots, as after a restore in place that's cut short. `check`
  notices, and `compact` refuses to save mixed entries.
- If it's from the first build, which didn't tie a head to its snapshot, files from different copies
  may be taken to belong together, and `compact` can't tell that entries are mixed.

A lexicon from the first build may also have no log, and its new one can be readable by all. To keep
it private, `chmod` the folder.

Even after a `compact`, an older lexicon keeps text that today's commands don't let in:
- **Variant numbers.** `search -w '*(*)'` finds them, and `remove read` takes none of the
  pronunciations of `read(2)`. `remove` needs the sounds even for such a spelling. **If the lexicon
  holds the very entry that you give, number and all, only that one is removed.** The same command
  then means the word without its number, so look with `search` before you run it again. To be rid
  of all the numbers, load the output of `search` into a new lexicon, and define its classes again.
- **Invisible characters.** `search` prints them as they are, and `remove` accepts them, but `load`
  won't copy them into another lexicon. To ask for one in a spelling, write `\` before it, so in
  bash `-w $'*\\\u00ad*'` finds the words with a soft hyphen. In sounds, the `\` goes before the
  whole sound. `rewrite $'\\K\u200b' K` rewrites one away. A rewrite is refused, even with `--keep`,
  if a changed entry would still hold one in its spelling or its sounds, and the message names the
  first. An entry that comes out the same is never refused.
- **A class's member that's a letter with U+200C after it** now counts as two letters, so that class
  can't be used in a spelling.

The proofs count the edits that split words again as part of the log. It's only tested that those
words then act as a new lexicon's do, and that entries with variant numbers or invisible characters
can be found and removed.

## Finding your way in the code
`stet prove --thorough` proves the claims, and `stet test --thorough --scripts` runs every test.
NOTES.md has the rules that a change has to keep.

| In src/ | What it has |
|-|-|
| main | The claims that cover every command, and the exit codes |
| command_line, raw_arguments | The options, and which command lines are wrong |
| commands, rewrite_command, report | What each command does and prints |
| symbols, variants, invisible, entries, listing, notation | How text is read |
| patterns, lookups, planner, indexes, search | How a search is planned and answered |
| rules, rewrite | How sounds are rewritten |
| lexicon, recent, edit_log, snapshot, pages | How a lexicon is stored and edited |
| older | The forms that older files have, and the code for each |
| proofs/ | The longer steps of the proofs |
| end_to_end/ | Tests that run the whole program on a simulated machine, with a file for each topic |

A module's own tests are beside it, and the scripts in test/ try the built program on real files.
