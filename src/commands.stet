// What each command asks of the lexicon, and what it prints.
import cli { AnyText }
import io
import ./command_line { Search, typed }
import ./entries { Entry, Field }
import ./invisible
import ./lexicon { Lexicon, Query, Tuning }
import ./notation { Classes }
import ./report
import ./symbols { Packed }

part rewrite_command

pub table Refusal       | message: LogLine {
  no_such_entry         | "there's no such entry"
  number_without_sounds | "a variant number doesn't say which pronunciation to remove: give the sounds"
}

pub fn add_entries(folder: Path, take new_entries: List<Entry>) {
  proved require every entry in new_entries { entry.is_visible() }

  var added = 0
  lexicon.change(
    folder,
    Tuning {},
    (edit words) => for entry in new_entries {
      if words.apply(:add(entry)) { added += 1 }
    },
  )

  print_line(summary("added", added, new_entries.size - added, "already there"))
}

// What `remove` was asked to take.
type Removal =
  | word(spelling: Packed)
  | pronunciation(Entry)
  // An older lexicon may hold this very entry, number and all, and nothing else could remove it.
  | numbered(as_typed: Entry, without_numbers: Entry)

fn read_removal(word: [u8], sounds: Packed?) -> Removal {
  as_typed = symbols.read_spelling_with_numbers(word)
  spelling = symbols.read_spelling_without_numbers(word)
  match (as_typed != spelling, sounds) {
    (false, none) => :word(spelling)
    (false, some(given)) => :pronunciation(Entry { spelling, sounds: given })
    (true, none) => fail Refusal.number_without_sounds
    (true, some(given)) =>
      :numbered(Entry { spelling: as_typed, sounds: given }, Entry { spelling, sounds: given })
  }
}

// Returns how many entries went.
fn Removal.make(self, edit words: Lexicon) -> Size {
  match self {
    :word(spelling) => remove_spelled(edit words, spelling, none)
    :pronunciation(entry) => remove_spelled(edit words, entry.spelling, entry.sounds)
    :numbered(as_typed, entry) => {
      if words.apply(:remove(as_typed)) { return 1 }
      remove_spelled(edit words, entry.spelling, entry.sounds)
    }
  }
}

fn remove_spelled(edit words: Lexicon, spelling: Str, sounds: Str?) -> Size {
  var removed = 0
  for entry in words.spelled(spelling) {
    if (sounds is none or entry.sounds == sounds) and words.apply(:remove(entry)) { removed += 1 }
  }

  removed
}

// With no sounds, it removes every pronunciation.
pub fn remove_entries(folder: Path, word: [u8], sounds: Packed?) {
  removal = read_removal(word, sounds)
  var removed = 0
  lexicon.change(folder, Tuning {}, (edit words) => { removed = removal.make(edit words) })
  if removed == 0 { fail Refusal.no_such_entry }
  print_line("removed {removed.with_noun("entry", "entries")}")
}

pub fn define_class(folder: Path, name: Str, sounds: Packed) {
  members = Set.of(symbols.unpack(sounds).map(member => "{member}")).keys()
  for member in members { invisible.refuse(member) }
  lexicon.change(folder, Tuning {}, (edit words) => { words.apply(:define_class(name, members)) })
  print_line("[{name}] has {members.size.with_noun("member", "members")}")
}

pub fn drop_class(folder: Path, name: Str) {
  lexicon.change(folder, Tuning {}, (edit words) => {
    if not words.apply(:drop_class(name)) { fail notation.Mistake.unknown_class(name) }
  })
}

pub fn list_classes(folder: Path) {
  words = lexicon.open(folder)
  for name in words.classes.keys().sorted() {
    print_line("{name}\t{words.classes[name].join(" ")}")
  }
}

pub fn search(folder: Path, options: Search) {
  var words = lexicon.open(folder)
  query = read_query(options.spelling, options.sounds, words.classes)
  answer = words.search(query, if options.scan { :full_scan } else { :indexes(options.expand) })
  io.with_stdout(print => {
    print(report.plan_text(query, answer, words.entry_count()))
    for entry in answer.matches { print("{entry.line()}\n") }
  })
}

pub fn check(folder: Path) {
  words = lexicon.open(folder)
  words.check()
  entry_count = words.entry_count().with_noun("entry", "entries")
  print_line("ok: {entry_count}, {words.logged_count.with_noun("logged edit", "logged edits")}")
}

fn read_query(spelling: AnyText?, sounds: AnyText?, classes: Classes) -> Query {
  var query: Query = Map()
  for (field, given) in [(Field.spelling, spelling), (Field.sounds, sounds)] {
    if given is some(text) {
      query[field] = notation.read_pattern(field, typed(text), classes)
    }
  }

  query
}

fn summary(verb: Str, entry_count: Int, noted_count: Int, note: Str) -> Text {
  brackets = if noted_count > 0 { " ({noted_count.with_commas()} {note})" } else { "" }
  "{verb} {entry_count.with_noun("entry", "entries")}{brackets}"
}

fn print_line(line: Str) { io.with_stdout(print => print("{line}\n")) }
