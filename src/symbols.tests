test "a sound of several letters is one symbol" {
  expect unpack(read_sounds("tʃ  ɜː\u{a0}tʃ ")) == ["tʃ", "ɜː", "tʃ"]
  expect not read_sounds("tʃ").starts_with(read_sounds("t"))
  expect read_sounds("tʃ") != read_sounds("t ʃ")
}

test "a letter keeps its accents, however they were typed" {
  expect read_spelling("cafe\u{301}") == read_spelling("caf\u{e9}")
  expect unpack(read_spelling("q\u{303}a b")) == ["q\u{303}", "a", " ", "b"]
}

test "text that couldn't be printed and read back is refused" {
  expect read_spelling([0xff]) fails :not_utf8
  expect read_spelling(each("a\tb", "a\nb", "a\u{1b}")) fails :control
  expect read_spelling("") fails :no_spelling
  expect read_spelling(each(" a", "a ")) fails :padded_spelling
  expect read_sounds(each("", "  ")) fails :no_sounds
  expect read_sounds("K\tT") fails :control
}

test "unpacking undoes packing" (typed: Text) {
  text = normalize(typed) catch _ { return }
  expect unpack(pack(letters(text))) == letters(text)
  expect unpack(pack(sounds(text))) == sounds(text)
}

// Each of these has several letters, an accent or a mark that could be taken for a symbol's end.
table Sound | text: Str {
  plain     | "t"
  affricate | "tʃ"
  tied      | "t\u{361}ʃ"
  stressed  | "AE1"
  accent    | "\u{303}"
  long      | "ɜː"
}

test "only spaces part sounds" (first: Sound, others: List<Sound>) {
  typed = [first.text] + others.map(sound => sound.text)
  expect unpack(read_sounds(typed.join(each(" ", "  ", "\u{a0}")))) == typed
}
