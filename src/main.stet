// lexicon FOLDER COMMAND
//
// Exits with 1 if it refuses what it was given, with 2 for a wrong command line, and with 3 if a
// file is damaged or can't be read or written.
import cli
import io
import ./command_line { Command, typed, typed_sounds }
import ./commands
import ./edit_log { Edit }
import ./entries
import ./invisible
import ./lexicon { Tuning }
import ./listing
import ./notation
import ./pages
import ./rewrite
import ./symbols

// These two claims cover all that `main` calls, in whichever module. So they have to stay in this
// file.

// **No command stores a new invisible character,** however the text came in.
claim before lexicon.Lexicon.apply(_, change) { adds_nothing_invisible(change) }

spec fn adds_nothing_invisible(change: Edit) -> Bool {
  match change {
    :add(entry) => entry.is_visible()
    :define_class(_, members) => every member in members { not invisible.is_in(member) }
    :remove(_) | :drop_class(_) => true
  }
}

// **No file is changed in place,** since a copy that's made of hard links shares it. A file is only
// ever replaced, in a folder that's held open.
claim never uses files except [
  files.read,
  io.Folder.open_or_create,
  io.Folder.open_to_edit,
  io.Folder.lock,
  io.Folder.sync,
  io.Folder.save,
]

fn run(folder: Path, command: Command) {
  match command {
    :init => lexicon.create(folder)
    :add(word, sounds) => {
      entry =
        entries.new_entry(symbols.read_spelling_without_numbers(typed(word)), typed_sounds(sounds))
      commands.add_entries(folder, [entry])
    }
    :load(file) => commands.add_entries(folder, listing.read(file.path()))
    :remove(word, sounds) => {
      only = if sounds.is_empty() { none } else { some(typed_sounds(sounds)) }
      commands.remove_entries(folder, typed(word), only)
    }
    :rewrite(pairs, options) => commands.rewrite_entries(folder, pairs, options)
    :class(name, members) =>
      commands.define_class(folder, notation.read_class_name(typed(name)), typed_sounds(members))
    :drop_class(name) => commands.drop_class(folder, notation.read_class_name(typed(name)))
    :classes => commands.list_classes(folder)
    :search(options) => commands.search(folder, options)
    :check => commands.check(folder)
    :compact => lexicon.compact(folder, Tuning {})
  }
}

fn report_damage(file: Str, offset: Int) -> u8 {
  io.report(3, "lexicon: {file} is damaged, at or after byte {offset}")
}

pub fn main() -> u8 {
  options = command_line.read() catch e { return cli.report(e) }
  run(options.folder.path(), options.command) catch e {
    return match e {
      commands.Refusal(refusal) => io.report(1, "lexicon: {refusal.message}")
      listing.BadLine(line) => io.report(1, "lexicon: {line}")
      symbols.Problem(problem) => io.report(1, "lexicon: {problem.message}")
      invisible.Found(found) => io.report(1, "lexicon: {found}")
      notation.Mistake(mistake) => io.report(1, "lexicon: {mistake}")
      rewrite.Refused(refused) => io.report(1, "lexicon: {refused}")
      lexicon.FolderProblem(problem) => io.report(1, "lexicon: {options.folder}: {problem.message}")
      pages.Damaged(damage) => report_damage(damage.file, damage.offset)
      edit_log.Mismatch(_) => report_damage(edit_log.log_path(options.folder.path()).display(), 0)
      edit_log.Mixed(_) =>
        io.report(3, "lexicon: {options.folder}: the head and the snapshot don't belong together")
      io.Error(error) => io.report(3, "lexicon: {error}")
    }
  }

  0
}
