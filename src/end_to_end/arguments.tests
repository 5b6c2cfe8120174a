// Which command lines are wrong, and when an argument that looks like an option is data.
import server/scenarios
import ./helpers { found, output, stored_files, usage_error, with_words }

test "--expand takes 1 to 100,000, and says so" with scenarios {
  with_words(() => {
    expect found("-s 'K [vowel] T' --expand {each(1, 100_000)}") == ["cat"]
    for number in ["100001", "30000000", "99999999999999999999999", "0", "-1"] {
      expect usage_error("search -w 'c*' --expand {number}") == "--expand must be 1 to 100000"
    }

    expect output("search --help").contains("for each lookup (1 to 100000)")
  })
}

test "a second pattern is refused, and doesn't take the first one's place" with scenarios {
  with_words(() => {
    expect usage_error("search -w 'c*' {each("-w", "--spelling")} '*t'")
      == "--spelling was given twice"
  })
}

// The options come from the help, so one that's added to these commands later is tried too.
test "no option can be given twice, in any of its forms" with scenarios {
  with_words(() => {
    (command, option_count) = each(("search", 4), ("rewrite ZH SH", 6))
    var tried = 0
    for line in output("{command} --help").lines() {
      if not line.starts_with("  -") or line.contains("--help") { continue }
      words = line.trim().cut_text("  ").0.replace(",", "").words().map(word => "{word}")
      names = words.filter(word => word.starts_with("-"))
      long = names[names.size - 1]
      forms: List<Text> = if names == words {
        names
      } else {
        names.map(name => "{name} 1") + ["{long}=2"]
      }

      for first in forms {
        _ = output("{command} {first}")
        for second in forms {
          expect usage_error("{command} {first} {second}") == "{long} was given twice"
        }
      }

      tried += 1
    }

    expect tried >= option_count
  })
}

test "a word, a sound or a pattern that's written like an option doesn't repeat it" with scenarios {
  with_words(() => {
    expect output("add -- --scan --scan") == "added 1 entry\n"
    expect found("{each("-w", "--spelling")} --scan --scan {each("-s", "--sounds")} --scan")
      == ["--scan"]
    expect usage_error("search {each("-w -s", "--spelling=--scan")} --scan --scan")
      == "--scan was given twice"
    expect not output("search --help").contains("repeated")

    pattern = each("--left", "--right")
    expect output("rewrite K G {pattern} --keep --keep") == "added 0 entries\n"
    expect output("rewrite --keep -- '\\--keep' '\\--keep'") == "added 0 entries\n"
    expect output("rewrite K G {pattern} -- --keep") == "added 0 entries\n"
    expect usage_error("rewrite --keep K G {pattern} -- --keep") == "--keep was given twice"
  })
}

test "a word or a sound that's written -h has to come after --" with scenarios {
  with_words(() => {
    expect output("add -h HH").starts_with("usage: ") and found("-w -h") == []
    expect output("add -- -h -h") == "added 1 entry\n" and found("-s -h") == ["-h"]
    expect output("remove -- -h") == "removed 1 entry\n"
  })
}

test "a rewrite needs whole pairs, and never takes a mistyped option for one" with scenarios {
  with_words(() => {
    for rest in ["", "--keep", "K", "K G T", "D T --rigth ''", "D T -W cat", "D T --expand 5"] {
      _ = usage_error("rewrite {rest}")
    }

    expect output("rewrite -w cat -- T '\\-h'") == "cat\tK AE T\tK AE -h\nrewrote 1 entry\n"
    expect output("rewrite '\\-h' T") == "cat\tK AE -h\tK AE T\nrewrote 1 entry\n"
  })
}

test "an option isn't taken for a pair, a word or a sound" with scenarios {
  with_words(() => {
    (command, option) = each(
      ("rewrite -- K G --keep --dry-run", "--keep"),
      ("rewrite -- K G -w cat", "-w"),
      ("rewrite -- K G --dry-run", "--dry-run"),
      ("add cow K AW --dry-run", "--dry-run"),
      ("add --dry-run pig P IH G", "--dry-run"),
      ("class vowel AE --dry-run", "--dry-run"),
    )

    expect usage_error(command).starts_with("{option} looks like an option")
  })
}

// `hyphens` is how many come before a letter from A to Z, if they're one or two.
table Argument | text: Str   | hyphens: Int {
  sound        | "K"         | 0
  long         | "--dry-run" | 2
  with_value   | "--left=K"  | 2
  capital      | "--Z"       | 2
  short        | "-w"        | 1
  suffix       | "-Ing"      | 1
  hyphen       | "-"         | 0
  three        | "---a"      | 0
  number       | "--1"       | 0
  accented     | "--é"       | 0
  inside       | "a--b"      | 0
  escaped      | "\\--keep"  | 0
}

type Arguments = List<Argument> where it.size <= 3

fn written(arguments: [Argument]) -> Text { arguments.map(each => "'{each.text}'").join(" ") }

// The command has to name the first mistaken argument and change nothing, or else succeed.
fn expect_refusal_of(mistaken: [Argument], command: Str) {
  if mistaken.first() is some(first) {
    expect usage_error(command).starts_with("{first.text} looks like an option")
  } else {
    before = stored_files()
    _ = output(command)
    expect stored_files() != before
  }
}

test "add and class take what's written like a long option only after --" (
  early: Arguments,
  late: Arguments,
) with scenarios {
  with_words(() => {
    command = "{each("add", "class")} x K {written(early)}"
    expect output("{command} {each("-h", "--help")}").starts_with("usage: ")
    expect_refusal_of(early.filter(each => each.hyphens == 2), "{command} -- {written(late)}")
  })
}

test "no FROM or TO is written like an option" (from: Arguments, to: Argument) with scenarios {
  with_words(() => {
    operands = from.flat_map(each => [each, to])
    expect_refusal_of(
      operands.filter(each => each.hyphens > 0),
      "rewrite {each("", "-w cat", "--left '' --keep")} -- K G {written(operands)}",
    )
  })
}
