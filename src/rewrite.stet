// Rewrites the chosen entries of a lexicon by a rule.
import system
import ./edit_log { has_after }
import ./entries { Entry }
import ./invisible
import ./lexicon { Lexicon, Query, is_wanted }
import ./lookups
import ./rules { Rule }
import ./symbols

// An entry whose sounds came out different.
pub data Change { before: Entry, after: Entry }

// `added` is how many of the changes led to an entry that wasn't there otherwise.
pub data Outcome { changes: List<Change> = [], added: Size = 0 }

// What's wrong with a changed entry, and that entry's spelling.
pub type Refused = no_sounds(Text) | invisible(Text, invisible.Found)

pub Refused is Shown {
  fn text(self) -> LogLine {
    system.unquoted_line(match self {
      :no_sounds(spelling) => "{spelling} would have no sounds"
      :invisible(spelling, found) =>
        "{spelling} would still have the invisible character {found.code()}"
    })
  }
}

spec fn is_altered(entry: Entry, rule: Rule) -> Bool {
  rule.output(entry.sequence(:sounds), 0) != entry.sequence(:sounds)
}

spec fn is_output(before: Entry, after: Entry, rule: Rule) -> Bool {
  after.spelling == before.spelling
    and after.sounds.bytes == symbols.packed(rule.output(before.sequence(:sounds), 0))
}

// Whether rewriting `source` by itself leaves `entry`.
spec fn gives(source: Entry, entry: Entry, query: Query, rule: Rule, keep: Bool) -> Bool {
  if is_wanted(query, source) and is_altered(source, rule) {
    is_output(source, entry, rule) or (keep and entry == source)
  } else {
    entry == source
  }
}

pub fn run(edit words: Lexicon, query: Query, rule: Rule, keep: Bool) -> Outcome {
  // **The lexicon holds exactly what rewriting each of its entries by itself gives.**
  claim every image: List<u8> {
    every stored: List<Entry> {
      if succeeds and (old words).is_intact(image, stored) {
        every entry: Entry {
          has_after(stored, words.edits(), entry) == any source: Entry {
            has_after(stored, (old words).edits(), source)
              and gives(source, entry, query, rule, keep)
          }
        }
      }
    }
  }

  // **No word is lost,** and no entry is left without sounds.
  claim every image: List<u8> {
    every stored: List<Entry> {
      if succeeds and (old words).is_intact(image, stored) {
        every source: Entry {
          if has_after(stored, (old words).edits(), source) {
            any entry: Entry {
              has_after(stored, words.edits(), entry)
                and entry.spelling == source.spelling
                and (entry == source or not entry.sounds.is_empty())
            }
          }
        }
      }
    }
  }

  changes = changes_to(words.search(query, :indexes(lookups.usual_limit)).matches, rule)

  // All of the old entries go first, since one change's old entry may be another's new one.
  if not keep {
    for done, change in changes {
      invariant every image: List<u8> {
        every stored: List<Entry> {
          if (old words).is_intact(image, stored) {
            words.is_intact(image, stored) and every entry: Entry {
              has_after(stored, words.edits(), entry)
                == (has_after(stored, (old words).edits(), entry)
                  and not any each in changes[..done] { each.before == entry })
            }
          }
        }
      }

      words.apply(:remove(change.before))
    }
  }

  spec thinned = words.edits()
  var added = 0
  for done, change in changes {
    invariant every image: List<u8> {
      every stored: List<Entry> {
        if (old words).is_intact(image, stored) {
          words.is_intact(image, stored) and every entry: Entry {
            has_after(stored, words.edits(), entry)
              == (has_after(stored, thinned, entry)
                or any each in changes[..done] { each.after == entry })
          }
        }
      }
    }

    if words.apply(:add(change.after)) { added += 1 }
  }

  Outcome { changes, added }
}

fn changes_to(chosen: [Entry], rule: Rule) -> List<Change> {
  claim if succeeds {
    result.map(change => change.before) == chosen.filter(entry => is_altered(entry, rule))
  }

  claim if succeeds {
    every change in result {
      is_output(change.before, change.after, rule)
        and change.after.is_visible()
        and not change.after.sounds.is_empty()
    }
  }

  var changes = List<Change>()
  for before in chosen {
    if rewritten(before, rule) is some(after) { changes.push(Change { before, after }) }
  }

  changes
}

// Returns none if the sounds come out the same.
fn rewritten(entry: Entry, rule: Rule) -> Entry? {
  claim if succeeds { (result is not none) == is_altered(entry, rule) }
  claim if succeeds and result is some(after) {
    is_output(entry, after, rule) and after.is_visible() and not after.sounds.is_empty()
  }

  old_sounds = entry.symbols(:sounds)
  sounds = rule.apply(old_sounds)
  if sounds == old_sounds { return none }

  changed = entries.new_entry(entry.spelling, symbols.pack(sounds)) catch found {
    fail Refused.invisible(entry.written(:spelling), found)
  }

  if sounds.is_empty() { fail Refused.no_sounds(entry.written(:spelling)) }
  changed
}
