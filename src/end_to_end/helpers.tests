// The tests in this folder run the real main on a simulated machine, with a lexicon in the folder
// d. This file has what several of them use.
import server/scenarios { read_file_bytes, run_command, write_file }
import ../main

// Runs a command that has to succeed, and returns what it printed.
pub fn output(command: Str, input: Str = "") -> Text { output_in("d", command, input) }

pub fn output_in(folder: Str, command: Str, input: Str = "") -> Text {
  result = run_command("{folder} {command}", input: input)
  expect result.exit_code == 0 and result.stderr == ""
  result.stdout
}

// Returns the spellings that a search finds.
pub fn found(options: Str) -> List<Text> {
  output("search {options}")
    .lines()
    .filter(line => line.has('\t'))
    .map(line => "{line.cut('\t').0}")
}

pub const file_names: List<Text> = ["snapshot", "head", "log"]

pub fn stored_files(folder: Str = "d") -> List<List<u8>?> {
  file_names.map(name => read_file_bytes("{folder}/{name}"))
}

// Runs a command that has to exit with this code, print nothing on standard output and change none
// of the lexicon's files. Returns its message, without the program's name or the line's end.
fn failure(exit_code: u8, command: Str, input: Str = "") -> Text {
  before = stored_files()
  result = run_command("d {command}", input: input)
  expect result.exit_code == exit_code and result.stdout == "" and stored_files() == before
  expect result.stderr.starts_with("lexicon: ") and result.stderr.ends_with("\n")
  result.stderr.trim_prefix("lexicon: ").trim_suffix("\n")
}

// These are the three kinds of `failure`.
pub fn refusal(command: Str, input: Str = "") -> Text { failure(1, command, input) }

pub fn usage_error(command: Str) -> Text {
  message = failure(2, command)
  expect message.ends_with(" (see --help)")
  message.trim_suffix(" (see --help)")
}

pub fn file_error(command: Str) -> Text { failure(3, command) }

pub fn has_invisible(code: Str) -> Text { "the text has the invisible character U+{code}" }

pub const needs_sounds =
  "a variant number doesn't say which pronunciation to remove: give the sounds"

pub fn copy_file(name: Str, from: Str, to: Str) {
  write_file("{to}/{name}", read_file_bytes("{from}/{name}") else panic("the file is there"))
}

pub fn copy_lexicon(from: Str, to: Str) {
  for name in file_names { copy_file(name, from: from, to: to) }
}

// Runs a scene on a machine with no files.
pub fn with_no_lexicon(scene: fn()) { scenarios.run(main.main, autostart: false, scene: scene) }

pub fn with_empty_lexicon(scene: fn()) {
  with_no_lexicon(() => {
    expect output("init") == ""
    scene()
  })
}

const listing = """
  # A few words
  acting\tAE K T IH NG
  cat\tK AE T
  catching\tK AE CH IH NG
  coating\tK OW T IH NG
  cutting\tK AH T IH NG
  read\tR EH D
  read\tR IY D
  sing\tS IH NG
  skating\tS K EY T IH NG
  """

// Leaves the listing's entries and the class [vowel] in the log.
pub fn with_words(scene: fn()) {
  with_empty_lexicon(() => {
    write_file("words", listing)
    expect output("load words") == "added 9 entries\n"
    expect output("class vowel AE AH EH EY IH IY OW AE") == "[vowel] has 7 members\n"
    scene()
  })
}

// Leaves some entries in the snapshot, and an edit in the log.
pub fn with_snapshot_and_log(scene: fn()) {
  with_words(() => {
    _ = output("compact")
    _ = output("add cut K AH T")
    write_file("more", "cog\tK AA G\ncutlog\tK AH T L AO G\n")
    scene()
  })
}

// A command of each kind that changes the lexicon which `with_snapshot_and_log` leaves.
pub table Change | command: Str {
  add            | "add cuttg K AH T G"
  load           | "load more"
  remove         | "remove cutting"
  class          | "class vowel AH"
  drop_class     | "drop-class vowel"
  compact        | "compact"
  rewrite        | "rewrite [vowel] AE --left K"
}

pub fn Change.in_folder(self, folder: Str) -> Text { "{folder} {@command}" }

// Between them, these show what a Change did to the entries, the class and the indexes.
pub const reads: List<Text> = ["d search", "d search -w 'c*g' -s '* K [vowel] T *'"]

// A listing of this many words, which all have these sounds.
pub fn many_words(count: Size, sounds: Str) -> Text {
  List.filled_by(count, n => "w{n}\t{sounds}\n").join("")
}
