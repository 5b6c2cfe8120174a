// Rewrites the chosen entries of a lexicon by a rule.
import system
import ./entries { Entry }
import ./invisible
import ./lexicon { Lexicon, Query }
import ./lookups
import ./rules { Rule }
import ./symbols

// An entry whose sounds came out different.
pub data Change { before: Entry, after: Entry }

// `added` is how many of the changes led to an entry that wasn't there otherwise.
pub data Outcome { changes: List<Change> = [], added: Size = 0 }

// What's wrong with a changed entry, and that entry's spelling.
pub type Refused = no_sounds(Text) | invisible(Text, invisible.Found)

pub Refused is Shown {
  fn text(self) -> LogLine {
    system.unquoted_line(match self {
      :no_sounds(spelling) => "{spelling} would have no sounds"
      :invisible(spelling, found) =>
        "{spelling} would still have the invisible character {found.code()}"
    })
  }
}

pub fn run(edit words: Lexicon, query: Query, rule: Rule, keep: Bool) -> Outcome {
  changes = changes_to(words.search(query, :indexes(lookups.usual_limit)).matches, rule)

  // All of the old entries go first, since one change's old entry may be another's new one.
  if not keep {
    for change in changes { words.apply(:remove(change.before)) }
  }

  var added = 0
  for change in changes {
    if words.apply(:add(change.after)) { added += 1 }
  }

  Outcome { changes, added }
}

fn changes_to(chosen: [Entry], rule: Rule) -> List<Change> {
  var changes = List<Change>()
  for before in chosen {
    if rewritten(before, rule) is some(after) { changes.push(Change { before, after }) }
  }

  changes
}

// Returns none if the sounds come out the same.
fn rewritten(entry: Entry, rule: Rule) -> Entry? {
  old_sounds = entry.symbols(:sounds)
  sounds = rule.apply(old_sounds)
  if sounds == old_sounds { return none }

  changed = entries.new_entry(entry.spelling, symbols.pack(sounds)) catch found {
    fail Refused.invisible(entry.written(:spelling), found)
  }

  if sounds.is_empty() { fail Refused.no_sounds(entry.written(:spelling)) }
  changed
}
