// A second pass over the arguments as they were typed, for two mistakes that cli lets through. In
// each function, `arguments` begins with the folder and the command, and `pattern_options` are the
// options whose value may look like anything.

// What follows the command on each side of `--`, without the patterns that are options' values.
data Sides { before: List<Text>, after: List<Text> = [] }

fn split(arguments: [Text], pattern_options: [Text]) -> Sides {
  var before = List<Text>(), is_pattern = false
  for at in 2..arguments.size {
    argument = arguments[at]
    if is_pattern {
      is_pattern = false
      continue
    }

    if argument == "--" { return Sides { before, after: arguments[at + 1..] } }
    before.push(argument)
    is_pattern = pattern_options.has(argument)
  }

  Sides { before }
}

// `reject_repeats` lets a flag through, and the help would say that a List of them can be repeated.
pub fn repeated_flag(arguments: [Text], pattern_options: [Text]) -> Text? {
  var flags = Set<Text>()
  for argument in split(arguments, pattern_options).before {
    if argument.starts_with("--") and not flags.add(argument) { return argument }
  }

  none
}

pub data Misplaced { option: Text, advice: Text }

// Returns the first option that cli would take for data.
pub fn misplaced_option(arguments: [Text], pattern_options: [Text]) -> Misplaced? {
  match arguments {
    [_, "add" | "class", ..] => Misplaced {
      option: try split(arguments, []).before.first_where(each => has_letter_after("--", each)),
      advice: "to store it, put -- before it",
    }
    [_, "rewrite", ..] => Misplaced {
      option: try split(arguments, pattern_options).after
        .first_where(each => has_letter_after("-", each) or has_letter_after("--", each)),
      advice: "put options before --, and a \\ before such a FROM or TO",
    }
    else => none
  }
}

fn has_letter_after(hyphens: Str, argument: Str) -> Bool {
  argument.strip_prefix(hyphens)?.get(0) is some('a'..='z' | 'A'..='Z')
}
