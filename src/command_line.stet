// The commands and their options. The comments on `Options`, and on the cases and fields below it,
// are what `--help` prints.
import cli { AnyText }
import system
import ./lookups
import ./raw_arguments
import ./symbols

// Keeps a pronunciation dictionary in FOLDER, and answers wildcard searches over it.
pub data Options { folder: cli.File, command: Command }

pub type Command =
  | init  // make an empty lexicon
  | add(word: AnyText, sounds: Sounds)  // add a pronunciation of a word
  | load(file: cli.FileOrDash)  // add the entries of a listing
  | remove(word: AnyText, sounds: List<AnyText>)  // remove one pronunciation of a word, or all
  | rewrite(pairs: Pairs, Rewrite)  // replace sounds, where PAIRS is FROM TO [FROM TO]...
  | class(name: AnyText, members: Sounds)  // define or replace a class
  | drop_class(name: AnyText)  // remove a class
  | classes  // list the classes
  | search(Search)  // print the plan and the entries that match
  | check  // read every file, and compare indexes with entries
  | compact  // fold in the log, and rebuild the indexes

type Sounds = List<AnyText> where it.size > 0

pub data Search {
  spelling: AnyText?,  // a pattern of letters, * ? and [class], such as '*ing'
  sounds: AnyText?,  // the same with spaces between, such as '* K [vowel] T *'
  expand: lookups.Limit = lookups.usual_limit,  // expand classes to at most N keys for each lookup
  scan: Bool,  // use no index, and check every entry
}

// These aren't AnyText, or a mistyped option and its value would be taken for a pair.
type Operands = List<Text> where it.size > 0
pub type Pairs = Operands where it.size % 2 == 0, "each FROM needs a TO"

pub data Rewrite {
  left: AnyText?,      // a pattern for all the sounds before FROM, or '' for none (* by default)
  right: AnyText?,     // the same for those after it
  spelling: AnyText?,  // rewrite only the entries whose spelling matches
  sounds: AnyText?,    // rewrite only the entries whose sounds match
  keep: Bool,          // keep the old pronunciations too
  dry_run: Bool,       // print what would happen, and change nothing
}

pub Options is cli.Cli { folder as "FOLDER", command as "COMMAND" }

// An option that takes a PATTERN, here or in Rewrite, has to be in `pattern_options` too.
pub Search is cli.Cli {
  spelling as "-w --spelling PATTERN", sounds as "-s --sounds PATTERN", expand as "--expand N"
}

pub Rewrite is cli.Cli {
  left as "--left PATTERN",
  right as "--right PATTERN",
  spelling as "-w --spelling PATTERN",
  sounds as "-s --sounds PATTERN"
}

// raw_arguments can't see the declarations above, and would take these options' values for options.
const pattern_options: List<Text> = ["-w", "--spelling", "-s", "--sounds", "--left", "--right"]

type Reading = parsed(Options) | refused(cli.Error)

// Fails with a cli.Error for a wrong command line. If help is asked for, it ends the program.
pub fn read() -> Options {
  reading = Reading.parsed(cli.read<Options>("lexicon", reject_repeats: true)) catch e {
    :refused(with_range(e))
  }

  // This comes before cli's own error, since such an option may be the very reason for that.
  arguments = Env.args().map(argument => "{argument}")
  if raw_arguments.misplaced_option(arguments, pattern_options) is some(misplaced) {
    fail invalid("{misplaced.option} looks like an option: {misplaced.advice}")
  }

  options = match take reading {
    :parsed(parsed) => parsed
    :refused(error) => fail error
  }

  if options.command is :search(_) | :rewrite(_, _)
      and raw_arguments.repeated_flag(arguments, pattern_options) is some(flag) {
    fail invalid("{flag} was given twice")
  }

  options
}

fn invalid(message: Str) -> cli.Error { cli.invalid("lexicon", system.unquoted_line(message)) }

// For a number that's too long for an Int, cli would only say that it's out of range.
fn with_range(take e: cli.Error) -> cli.Error {
  if e.reason is :invalid and e.name == "--expand" {
    return invalid("--expand must be 1 to {lookups.max_limit}")
  }

  e
}

// Returns an argument's bytes, which may not be UTF-8.
pub fn typed(argument: AnyText) -> List<u8> { system.raw_name_bytes(argument.text()) }

// Sounds may come as one argument each, or together in quotes.
pub fn typed_sounds(arguments: [AnyText]) -> symbols.Packed {
  symbols.read_sounds(system.raw_name_bytes(arguments.map(each => "{each.text()}").join(" ")))
}
