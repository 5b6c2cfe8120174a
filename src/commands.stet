// What each command asks of the lexicon, and what it prints.
import cli { AnyText }
import io
import ./command_line { Search, typed }
import ./entries { Entry, Field }
import ./invisible
import ./lexicon { Lexicon, Query, Tuning }
import ./notation { Classes }
import ./report
import ./symbols

part rewrite_command

pub data Refusal { message: Text }

pub fn add_entries(folder: Path, take new_entries: List<Entry>) {
  proved require every entry in new_entries { entry.is_visible() }

  var added = 0
  lexicon.change(
    folder,
    Tuning {},
    (edit words) => for entry in new_entries {
      if words.apply(:add(entry)) { added += 1 }
    },
  )

  print_line(summary("added", added, new_entries.size - added, "already there"))
}

// With no sounds, it removes every pronunciation.
pub fn remove_entries(folder: Path, word: [u8], sounds: symbols.Packed?) {
  (as_typed, spelling) =
    (symbols.read_spelling_with_numbers(word), symbols.read_spelling_without_numbers(word))

  // An older lexicon may hold this very entry, number and all, and nothing else could remove it.
  numbered: Entry? = if as_typed == spelling {
    none
  } else {
    given = sounds else fail Refusal {
      message: "a variant number doesn't say which pronunciation to remove: give the sounds",
    }

    Entry { spelling: as_typed, sounds: given }
  }

  var removed = 0
  lexicon.change(folder, Tuning {}, (edit words) => {
    if numbered is some(older) and words.apply(:remove(older)) {
      removed = 1
      return
    }

    for entry in words.spelled(spelling) {
      if (sounds is none or entry.sounds == sounds) and words.apply(:remove(entry)) { removed += 1 }
    }
  })

  if removed == 0 { fail Refusal { message: "there's no such entry" } }
  print_line("removed {removed.with_noun("entry", "entries")}")
}

pub fn define_class(folder: Path, name: Str, sounds: symbols.Packed) {
  members = Set.of(symbols.unpack(sounds).map(member => "{member}")).keys()
  for member in members { invisible.refuse(member) }
  lexicon.change(folder, Tuning {}, (edit words) => { words.apply(:define_class(name, members)) })
  print_line("[{name}] has {members.size.with_noun("member", "members")}")
}

pub fn drop_class(folder: Path, name: Str) {
  lexicon.change(folder, Tuning {}, (edit words) => {
    if not words.apply(:drop_class(name)) { fail notation.Mistake.unknown_class(name) }
  })
}

pub fn list_classes(folder: Path) {
  words = lexicon.open(folder)
  for name in words.classes.keys().sorted() {
    print_line("{name}\t{words.classes[name].join(" ")}")
  }
}

pub fn search(folder: Path, options: Search) {
  var words = lexicon.open(folder)
  query = read_query(options.spelling, options.sounds, words.classes)
  answer = words.search(query, if options.scan { :full_scan } else { :indexes(options.expand) })
  io.with_stdout(print => {
    print(report.plan_text(query, answer, words.entry_count()))
    for entry in answer.matches { print("{entry.line()}\n") }
  })
}

pub fn check(folder: Path) {
  words = lexicon.open(folder)
  words.check(folder)
  entry_count = words.entry_count().with_noun("entry", "entries")
  print_line("ok: {entry_count}, {words.logged_count.with_noun("logged edit", "logged edits")}")
}

fn read_query(spelling: AnyText?, sounds: AnyText?, classes: Classes) -> Query {
  var query: Query = Map()
  for (field, given) in [(Field.spelling, spelling), (Field.sounds, sounds)] {
    if given is some(text) {
      query[field] = notation.read_pattern(field, typed(text), classes)
    }
  }

  query
}

fn summary(verb: Str, entry_count: Int, noted_count: Int, note: Str) -> Text {
  brackets = if noted_count > 0 { " ({noted_count.with_commas()} {note})" } else { "" }
  "{verb} {entry_count.with_noun("entry", "entries")}{brackets}"
}

fn print_line(line: Str) { io.with_stdout(print => print("{line}\n")) }
