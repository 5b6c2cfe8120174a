fn classes() -> Classes {
  Map.of_pairs([("vowel", ["a", "e"]), ("affricate", ["c", "tʃ"])])
}

fn vowel() -> Token { :class(Class { name: "vowel", members: Set.of(["a", "e"]) }) }

test "a spelling pattern has a token for each letter" {
  expect read_pattern(:spelling, "*e\u{301}[vowel]? \\*", classes())
    == [:gap, :literal("é"), vowel(), :unknown, :literal(" "), :literal("*")]
}

test "a sound pattern has a token for each word" {
  expect read_pattern(:sounds, ` * tʃ [vowel] ?  \? r\ `, classes())
    == [:gap, :literal("tʃ"), vowel(), :unknown, :literal("?"), :literal("r\\")]
}

test "a non-joiner is a token of its own, whatever comes before it, and needs no backslash" {
  before = each("a", "*", "?", "[vowel]", "\\*", "\\\\", "\u{200c}")
  expect read_pattern(:spelling, "{before}{each("", "\\")}\u{200c}\u{301}*", classes())
    == read_pattern(:spelling, before, classes())
      + [:literal("\u{200c}"), :literal("\u{301}"), :gap]
  expect show(:spelling, [:gap, :literal("\u{200c}")]) == "*\u{200c}"

  // This sign joins whatever else follows it, even a backslash.
  sign = each("\u{d4e}", "\u{d4e}\\")
  expect read_pattern(:spelling, "{sign}\u{200c}", classes())
    == [:literal(sign), :literal("\u{200c}")]
}

test "mistakes are refused" {
  expect read_pattern(each(Field.all), "", classes()) fails Mistake.empty
  expect read_pattern(each(Field.all), "a \\", classes()) fails Mistake.lone_backslash
  expect read_pattern(each(Field.all), "[nasal]", classes()) fails Mistake.unknown_class("nasal")
  expect read_pattern(:spelling, "a[vowel", classes()) fails Mistake.unclosed_class
  expect read_pattern(:spelling, "a]", classes()) fails Mistake.stray_mark("]")
  expect read_pattern(:sounds, "K* T", classes()) fails Mistake.stray_mark("K*")
  expect read_pattern(:sounds, "K[vowel]T", classes()) fails Mistake.stray_mark("K[vowel]T")
}

test "a pair has a pattern with no gap, and plain sounds" {
  expect read_pair(`[vowel] ? \*`, ` tʃ  \? \[vowel] r\ `, classes()) == Pair {
    from: [vowel(), :unknown, :literal("*")],
    to: symbols.pack(["tʃ", "?", "[vowel]", "r\\"]),
  }

  expect read_pair("a", "e\u{301}", classes()).to == symbols.pack(["\u{e9}"])
  expect read_pair(each("", " "), "a", classes()) fails Mistake.empty
  expect read_pair(each("*", "a * e"), "a", classes()) fails Mistake.gap_in_from
  expect read_pair("a", each("*", "a ?", "[vowel] a"), classes()) fails Mistake.wildcard_in_to
  expect read_pair("a", "K*", classes()) fails Mistake.stray_mark("K*")
  expect read_pair("a", "a \\", classes()) fails Mistake.lone_backslash
  expect read_pair("a", "a\te", classes()) fails symbols.Problem.control
}

test "TO and a context may be empty" {
  expect read_pair("a", each("", " "), classes()).to == symbols.pack([])
  expect read_context(each("", " "), classes()) == []
}

test "a backslash lets an invisible character into FROM, and never into TO" {
  expect read_pair("\\K\u{200b}", "K", classes()).from == [:literal("K\u{200b}")]
  expect read_pair("K\u{200b}", "K", classes()) fails invisible.Found { first: '\u{200b}' }
  expect read_pair("K", each("K\u{200b}", "\\K\u{200b}"), classes()) fails invisible.Found {
    first: '\u{200b}',
  }
}

test "a class with a sound of several letters is refused in a spelling, and not shortened" {
  expect read_pattern(:spelling, "[affricate]", classes()) fails Mistake.not_a_letter(
    "affricate",
    "tʃ",
  )
}

test "a class's name can be written in any pattern" {
  expect read_class_name("voyelle-fermée_2") == "voyelle-fermée_2"
  expect read_class_name(each("", "a b", "a]", "*")) fails Mistake.bad_class_name(_)
}

test "no invisible character gets into a lexicon by a class's name" {
  for code in 0..0x10000 {
    if Char.of(u32(code)) is some(c) and invisible.is_in("{c}") {
      expect read_class_name("a{c}b") fails Mistake.bad_class_name(_)
    }
  }
}

// These say "vowel" in Hindi and Yoruba, and "final consonant" in Thai.
test "a class can be named in a language that's written with marks" {
  name = each("स्वर", "fáwẹ̀lì", "ตัวสะกด")
  expect read_class_name(name) == name
}

test "any mark may follow a letter in a class's name, and none may begin one" {
  for code in 0..0x20000 {
    mark = Char.of(u32(code)) else continue
    if not unicode.category(mark).label.starts_with("M") { continue }
    name = read_class_name("a{mark}")
    for field in Field.all {
      expect read_pattern(field, "[a{mark}]", Map.of_pairs([(name, ["a"])]))
        == [:class(Class { name, members: Set.of(["a"]) })]
    }

    expect read_class_name("{mark}a") fails Mistake.bad_class_name(_)
  }
}

test "a pattern is shown as it was written" {
  for (field, text) in [
    (Field.spelling, `*é[vowel]? \*\\`),
    (Field.sounds, `* [vowel] \? r\ \\a`),
  ] {
    expect show(field, read_pattern(field, text, classes())) == text
  }
}

table Hidden      | character: Char | code: Str {
  soft_hyphen     | '\u{ad}'        | "00AD"
  zero_width      | '\u{200b}'      | "200B"
  isolate         | '\u{2066}'      | "2066"
  byte_order_mark | '\u{feff}'      | "FEFF"
}

test "wherever an invisible character is pasted into a pattern, it's named" (
  first: Hidden,
  later: Hidden,
) {
  for (field, text) in [(Field.spelling, "*ab[vowel]? c"), (Field.sounds, "* tʃ [vowel] ? a")] {
    characters = text.char_list().map(c => "{c}")
    for at in 0..=characters.size {
      (start, end) = (characters[..at].join(""), characters[at..].join(""))
      typed = "{start}{first.character}{end}{later.character}"
      outcome = show(field, read_pattern(field, typed, classes())) catch e { "{e}" }
      expect outcome.ends_with("invisible character U+{first.code}")
    }
  }
}

test "a backslash covers just the symbol after it" {
  expect read_pattern(
    :spelling,
    each("\\a\u{ad}", "\\\\\u{ad}", "\\\u{200b}\u{ad}"),
    classes(),
  ) fails invisible.Found { first: '\u{ad}' }
  expect read_pattern(:sounds, each("\\K \u{ad}", "K\\\u{ad}"), classes()) fails invisible.Found {
    first: '\u{ad}',
  }
}

test "a sign that joins what follows it leaves an invisible character its backslash" {
  expect read_pattern(:spelling, each("\u{d4e}\\\u{ad}", "\\\u{d4e}\\\u{ad}"), classes())
    == [:literal("\u{d4e}"), :literal("\u{ad}")]
  expect read_pattern(:spelling, "\u{d4e}\\a", classes()) == [:literal("\u{d4e}\\"), :literal("a")]
}

// Each of these joins its neighbor, parts from it, or means something in a pattern.
table Piece   | text: Str {
  letter      | "a"
  accent      | "\u{301}"
  joiner      | "\u{200d}"
  non_joiner  | "\u{200c}"
  joins_next  | "\u{d4e}"
  space       | " "
  backslash   | "\\"
  star        | "*"
  bracket     | "["
  soft_hyphen | "\u{ad}"
  zero_width  | "\u{200b}"
}

test "whatever an older lexicon holds can be asked for, as the plan would show it" (
  pieces: List<Piece>,
) {
  text = symbols.normalize(pieces.map(piece => piece.text).join(""))
  for (field, stored) in [
    (Field.spelling, symbols.letters(text)),
    (Field.sounds, symbols.sounds(text)),
  ] {
    if stored.is_empty() { continue }
    pattern = stored.map(symbol => Token.literal(symbol))
    expect read_pattern(field, show(field, pattern), classes()) == pattern
    for symbol in stored.filter(
      symbol => symbol.contains("\u{ad}") or symbol.contains("\u{200b}")
    ) {
      expect show(field, [:literal(symbol)]) == "\\{symbol}"
    }
  }
}
