fn classes() -> Classes {
  Map.of_pairs([("vowel", ["a", "e"]), ("affricate", ["c", "tʃ"])])
}

fn vowel() -> Token { :class(Class { name: "vowel", members: Set.of(["a", "e"]) }) }

test "a spelling pattern has a token for each letter" {
  expect read_pattern(:spelling, "*e\u{301}[vowel]? \\*", classes())
    == [:gap, :literal("é"), vowel(), :unknown, :literal(" "), :literal("*")]
}

test "a sound pattern has a token for each word" {
  expect read_pattern(:sounds, ` * tʃ [vowel] ?  \? r\ `, classes())
    == [:gap, :literal("tʃ"), vowel(), :unknown, :literal("?"), :literal("r\\")]
}

test "mistakes are refused" {
  expect read_pattern(each(Field.all), "", classes()) fails Mistake.empty
  expect read_pattern(each(Field.all), "a \\", classes()) fails Mistake.lone_backslash
  expect read_pattern(each(Field.all), "[nasal]", classes()) fails Mistake.unknown_class("nasal")
  expect read_pattern(:spelling, "a[vowel", classes()) fails Mistake.unclosed_class
  expect read_pattern(:spelling, "a]", classes()) fails Mistake.stray_mark("]")
  expect read_pattern(:sounds, "K* T", classes()) fails Mistake.stray_mark("K*")
  expect read_pattern(:sounds, "K[vowel]T", classes()) fails Mistake.stray_mark("K[vowel]T")
}

test "a class with a sound of several letters is refused in a spelling, and not shortened" {
  expect read_pattern(:spelling, "[affricate]", classes()) fails Mistake.not_a_letter(
    "affricate",
    "tʃ",
  )
}

test "a class's name can be written in any pattern" {
  expect read_class_name("voyelle-fermée_2") == "voyelle-fermée_2"
  expect read_class_name(each("", "a b", "a]", "*")) fails Mistake.bad_class_name(_)
}

// These say "vowel" in Hindi and Yoruba, and "final consonant" in Thai.
test "a class can be named in a language that's written with marks" {
  name = each("स्वर", "fáwẹ̀lì", "ตัวสะกด")
  expect read_class_name(name) == name
}

test "any mark may follow a letter in a class's name, and none may begin one" {
  for code in 0..0x20000 {
    mark = Char.of(u32(code)) else continue
    if not unicode.category(mark).label.starts_with("M") { continue }
    name = read_class_name("a{mark}")
    for field in Field.all {
      expect read_pattern(field, "[a{mark}]", Map.of_pairs([(name, ["a"])]))
        == [:class(Class { name, members: Set.of(["a"]) })]
    }

    expect read_class_name("{mark}a") fails Mistake.bad_class_name(_)
  }
}

test "a pattern is shown as it was written" {
  for (field, text) in [
    (Field.spelling, `*é[vowel]? \*\\`),
    (Field.sounds, `* [vowel] \? r\ \\a`),
  ] {
    expect show(field, read_pattern(field, text, classes())) == text
  }
}
