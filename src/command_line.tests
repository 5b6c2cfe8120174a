// Returns each name of each option that the help shows with a PATTERN.
fn declared_pattern_options<T: cli.Cli + Owned>() -> List<Text> {
  _ = cli.parse<T>("lexicon", ["--help"]) catch e {
    return e.help.flat_map(line => {
      (names, rest) = "{line}".cut_text(" PATTERN")
      if rest is none { [] } else { names.replace(",", "").words().map(name => "{name}") }
    })
  }

  panic("--help stops the parsing")
}

test "pattern_options has just the options that are declared to take a pattern" {
  declared = declared_pattern_options<Search>() + declared_pattern_options<Rewrite>()
  expect Set.of(pattern_options) == Set.of(declared)
}
