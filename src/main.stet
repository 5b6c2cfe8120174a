// lexicon FOLDER COMMAND
//
// Exits with 1 if it refuses what it was given, with 2 for a wrong command line, and with 3 if a
// file is damaged or can't be read or written.
import cli { AnyText }
import io
import system
import ./command_line { Command, Pairs, Rewrite, Search, typed, typed_sounds }
import ./edit_log { Edit }
import ./entries { Entry, Field }
import ./invisible
import ./lexicon { Lexicon, Query, Tuning }
import ./listing
import ./notation { Classes }
import ./pages
import ./report
import ./rewrite
import ./rules { Rule }
import ./symbols

// **No command stores a new invisible character,** however the text came in.
claim before lexicon.Lexicon.apply(_, change) { adds_nothing_invisible(change) }

spec fn adds_nothing_invisible(change: Edit) -> Bool {
  match change {
    :add(entry) => entry.is_visible()
    :define_class(_, members) => every member in members { not invisible.is_in(member) }
    :remove(_) | :drop_class(_) => true
  }
}

// **No file is changed in place,** since a copy that's made of hard links shares it. A file is only
// ever replaced, in a folder that's held open.
claim never uses files except [
  files.read,
  io.Folder.open_or_create,
  io.Folder.open_to_edit,
  io.Folder.lock,
  io.Folder.sync,
  io.Folder.save,
]

data Refusal { message: Text }

fn print_line(line: Str) { io.with_stdout(print => print("{line}\n")) }

fn add_entries(folder: Path, take new_entries: List<Entry>) {
  proved require every entry in new_entries { entry.is_visible() }

  var added = 0
  lexicon.change(
    folder,
    Tuning {},
    (edit words) => for entry in new_entries {
      if words.apply(:add(entry)) { added += 1 }
    },
  )

  print_line(summary("added", added, new_entries.size - added, "already there"))
}

fn summary(verb: Str, entry_count: Int, noted_count: Int, note: Str) -> Text {
  brackets = if noted_count > 0 { " ({noted_count.with_commas()} {note})" } else { "" }
  "{verb} {entry_count.with_noun("entry", "entries")}{brackets}"
}

// With no sounds, it removes every pronunciation.
fn remove_entries(folder: Path, word: [u8], sounds: symbols.Packed?) {
  (as_typed, spelling) = (symbols.read_spelling(word), symbols.read_word(word))

  // An older lexicon may hold this very entry, number and all, and nothing else could remove it.
  numbered: Entry? = if as_typed == spelling {
    none
  } else {
    given = sounds else fail Refusal {
      message: "a variant number doesn't say which pronunciation to remove: give the sounds",
    }

    Entry { spelling: as_typed, sounds: given }
  }

  var removed = 0
  lexicon.change(folder, Tuning {}, (edit words) => {
    if numbered is some(older) and words.apply(:remove(older)) {
      removed = 1
      return
    }

    for entry in words.spelled(spelling) {
      if (sounds is none or entry.sounds == sounds) and words.apply(:remove(entry)) { removed += 1 }
    }
  })

  if removed == 0 { fail Refusal { message: "there's no such entry" } }
  print_line("removed {removed.with_noun("entry", "entries")}")
}

fn define_class(folder: Path, name: Str, sounds: symbols.Packed) {
  members = Set.of(symbols.unpack(sounds).map(member => "{member}")).keys()
  for member in members { invisible.refuse(member) }
  lexicon.change(folder, Tuning {}, (edit words) => { words.apply(:define_class(name, members)) })
  print_line("[{name}] has {members.size.with_noun("member", "members")}")
}

fn drop_class(folder: Path, name: Str) {
  lexicon.change(folder, Tuning {}, (edit words) => {
    if not words.apply(:drop_class(name)) { fail notation.Mistake.unknown_class(name) }
  })
}

fn list_classes(folder: Path) {
  words = lexicon.open(folder)
  for name in words.classes.keys().sorted() {
    print_line("{name}\t{words.classes[name].join(" ")}")
  }
}

fn read_query(spelling: AnyText?, sounds: AnyText?, classes: Classes) -> Query {
  var query: Query = Map()
  for (field, given) in [(Field.spelling, spelling), (Field.sounds, sounds)] {
    if given is some(text) {
      query[field] = notation.read_pattern(field, typed(text), classes)
    }
  }

  query
}

fn search(folder: Path, options: Search) {
  var words = lexicon.open(folder)
  query = read_query(options.spelling, options.sounds, words.classes)
  answer = words.search(query, if options.scan { :full_scan } else { :indexes(options.expand) })
  io.with_stdout(print => {
    print(report.plan_text(query, answer, words.entry_count()))
    for entry in answer.matches { print("{entry.line()}\n") }
  })
}

fn read_rule(pairs: Pairs, options: Rewrite, classes: Classes) -> Rule {
  typed_pairs = pairs.map(text => system.raw_name_bytes(text))
  Rule {
    pairs: typed_pairs.chunks(2).map(pair => notation.read_pair(pair[0], pair[1], classes)),
    left: notation.read_context(options.left.map(text => typed(text)) else ['*'], classes),
    right: notation.read_context(options.right.map(text => typed(text)) else ['*'], classes),
  }
}

// The patterns are read here, so that their classes are of the same moment as the entries.
fn rewrite_in(edit words: Lexicon, pairs: Pairs, options: Rewrite) -> rewrite.Outcome {
  rule = read_rule(pairs, options, words.classes)
  query = read_query(options.spelling, options.sounds, words.classes)
  rewrite.run(edit words, query, rule, options.keep)
}

fn commit_rewrite(folder: Path, pairs: Pairs, options: Rewrite) -> rewrite.Outcome {
  var outcome = rewrite.Outcome {}
  lexicon.change(folder, Tuning {}, (edit words) => {
    outcome = rewrite_in(edit words, pairs, options)
  })

  outcome
}

// Makes the same edits in memory, and drops them.
fn try_rewrite(folder: Path, pairs: Pairs, options: Rewrite) -> rewrite.Outcome {
  var words = lexicon.open(folder)
  rewrite_in(edit words, pairs, options)
}

fn rewrite_entries(folder: Path, pairs: Pairs, options: Rewrite) {
  // **A dry run changes no file.** It only locks the folder, as a search does.
  claim never uses files except [files.read, io.Folder.lock, commit_rewrite]
  claim if options.dry_run { commit_rewrite never called }

  outcome = if options.dry_run {
    try_rewrite(folder, pairs, options)
  } else {
    commit_rewrite(folder, pairs, options)
  }

  not_added = outcome.changes.size - outcome.added
  total = if options.keep {
    summary("added", outcome.added, not_added, "already there")
  } else {
    summary("rewrote", outcome.changes.size, not_added, "merged")
  }

  io.with_stdout(print => {
    for change in outcome.changes {
      print("{change.before.line()}\t{change.after.written(:sounds)}\n")
    }

    print("{total}\n")
    if options.dry_run { print("dry run: nothing was changed\n") }
  })
}

fn check(folder: Path) {
  words = lexicon.open(folder)
  words.check(folder)
  entry_count = words.entry_count().with_noun("entry", "entries")
  print_line("ok: {entry_count}, {words.logged_count.with_noun("logged edit", "logged edits")}")
}

fn run(folder: Path, command: Command) {
  match command {
    :init => lexicon.create(folder)
    :add(word, sounds) => {
      add_entries(folder, [entries.new_entry(symbols.read_word(typed(word)), typed_sounds(sounds))])
    }
    :load(file) => add_entries(folder, listing.read(file.path()))
    :remove(word, sounds) => {
      only = if sounds.is_empty() { none } else { some(typed_sounds(sounds)) }
      remove_entries(folder, typed(word), only)
    }
    :rewrite(pairs, options) => rewrite_entries(folder, pairs, options)
    :class(name, members) =>
      define_class(folder, notation.read_class_name(typed(name)), typed_sounds(members))
    :drop_class(name) => drop_class(folder, notation.read_class_name(typed(name)))
    :classes => list_classes(folder)
    :search(options) => search(folder, options)
    :check => check(folder)
    :compact => lexicon.compact(folder, Tuning {})
  }
}

pub fn main() -> u8 {
  options = command_line.read() catch e { return cli.report(e) }
  run(options.folder.path(), options.command) catch e {
    return match e {
      Refusal(refusal) => io.report(1, "lexicon: {system.unquoted_line(refusal.message)}")
      listing.BadLine(line) => io.report(1, "lexicon: {line}")
      symbols.Problem(problem) => io.report(1, "lexicon: {problem.message}")
      invisible.Found(found) => io.report(1, "lexicon: {found}")
      notation.Mistake(mistake) => io.report(1, "lexicon: {mistake}")
      rewrite.Refused(refused) => io.report(1, "lexicon: {refused}")
      lexicon.FolderProblem(problem) => io.report(1, "lexicon: {options.folder}: {problem.message}")
      pages.Damaged(damage) =>
        io.report(3, "lexicon: {damage.file} is damaged, at or after byte {damage.offset}")
      edit_log.Mixed(_) =>
        io.report(3, "lexicon: {options.folder}: the head and the snapshot don't belong together")
      io.Error(error) => io.report(3, "lexicon: {error}")
    }
  }

  0
}
