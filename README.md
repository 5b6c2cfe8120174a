# lexicon

Keeps a pronunciation dictionary in a folder, and answers wildcard searches over its spellings and
sounds. A planner works out what any match must contain, chooses among forward, reversed and
three-symbol fragment indexes by their stored counts, checks the candidates, and prints them with
the plan.

## Try it
`stet build -o lexicon` builds it. Which words end in -ing, and have a vowel between K and T?

    ./lexicon words init
    ./lexicon words class vowel AE AH EY IH OW
    ./lexicon words add cat K AE T
    printf 'coating\tK OW T IH NG\nskating\tS K EY T IH NG\nacting\tAE K T IH NG\nsing\tS IH NG\n' |
      ./lexicon words load -
    ./lexicon words search --spelling '*ing' --sounds '* K [vowel] T *'

The search prints:

    # use  fragment index of sounds: K [vowel] T (5 keys, count 3)
    # use  reversed index of spelling: ing (1 key, count 4)
    # skip fragment index of spelling: ing (1 key, count 4)
    # checked 2 of 5 entries, found 2
    coating	K OW T IH NG
    skating	S K EY T IH NG

A candidate has to be found by each lookup marked `use`. A class that none of them expands gets a
`leave` line, and is tested in the final check.

## Commands
Each is written `lexicon FOLDER COMMAND`.

| Command | What it does |
|-|-|
| `init` | Makes an empty lexicon, in a new or empty folder |
| `add WORD SOUNDS...` | Adds a pronunciation. A word may have several |
| `load FILE` | Adds every line of a spelling, a tab and sounds, or none if a line is wrong. `-` is standard input |
| `remove WORD [SOUNDS...]` | Removes one pronunciation, or with no sounds all of them |
| `class NAME MEMBERS...` | Defines or replaces a class. `drop-class NAME` removes one, and `classes` lists them |
| `search [-w SPELLING] [-s SOUNDS]` | Prints the plan and the matches. With no pattern it prints everything, in a form that `load` reads |
| `search … --expand N` | Expands classes to at most N keys for each lookup, in place of 64 |
| `search … --scan` | Uses no index |
| `check` | Reads all the data, and compares each stored index with the entries |
| `compact` | Folds the log into the snapshot and rebuilds the indexes, which also mends a damaged one |

It exits with 1 if it refuses what it was given, with 2 for a wrong command line, and with 3 if a
file is damaged or can't be read or written.

## Patterns
A pattern has to match the whole spelling, or all of the sounds. In a spelling, each letter with its
accents is a symbol. Sounds are parted by spaces, so `tʃ` is one symbol and `t ʃ` is two.

| Write | For |
|-|-|
| `*` | A gap of any number of symbols, or none |
| `?` | Any one symbol |
| `[name]` | Any one member of the class |
| `\` and a symbol | That symbol itself, as in `\?` for X-SAMPA's glottal stop |

## The files
- `snapshot` has the sorted entries, six indexes and their counts, in pages with checksums. A search
  reads only the pages that it needs.
- `log` has the edits since then, which each search indexes in memory and adds to the stored counts.
  A change that would take it past 1,000 edits writes a new snapshot instead.
- `head` says how much of the log is committed.

With 135,000 entries, the search above takes about 10 ms, a full scan 50 ms and a new snapshot under
a second. With a million, they take about 40 ms, 0.4 s and 5 s, and the last needs 0.5 GB of memory.

## What's proved, and what's tested
Proved, for every input:
- The final check accepts exactly the sequences that a pattern describes, comparing whole symbols,
  and a search returns only entries that pass it.
- If an entry matches, every lookup taken from the pattern finds it in an index that's built in
  memory. The planner chooses only among the lookups that it's offered, starting from the lowest
  count.
- A class that's expanded is there with every member, and no lookup has more keys than the limit.
- In the record of recent edits, adding a missing entry or removing a present one has just that
  effect, and touches no other entry.
- The log is synced before the head commits an addition to it.

Only tested:
- Splitting text into symbols, unpacking stored symbols, reading patterns, and printing.
- That the planner offers every prefix, suffix and fragment that it could.
- Saving an index and reading it back, combining lookups, and keeping counts in step with the log.
  Whole searches are compared with a plain model on generated dictionaries, and with regular
  expressions on 135,000 entries.
- That a change is made wholly or not at all, and lasts once it's confirmed, through kills, power
  cuts, failing disks and other commands that run at the same time.

Checked at run time: the checksums of the head, the log and each page that's read.
