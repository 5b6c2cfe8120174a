test "a sound of several letters is one symbol" {
  expect unpack(read_sounds("tʃ  ɜː\u{a0}tʃ ")) == ["tʃ", "ɜː", "tʃ"]
  expect not read_sounds("tʃ").starts_with(read_sounds("t"))
  expect read_sounds("tʃ") != read_sounds("t ʃ")
}

test "a letter keeps its accents, however they were typed" {
  expect read_spelling_with_numbers("cafe\u{301}") == read_spelling_with_numbers("caf\u{e9}")
  expect unpack(read_spelling_with_numbers("q\u{303}a b")) == ["q\u{303}", "a", " ", "b"]
}

test "text that couldn't be printed and read back is refused" {
  expect read_spelling_with_numbers([0xff]) fails :not_utf8
  expect read_spelling_with_numbers(each("a\tb", "a\nb", "a\u{1b}")) fails :control
  expect read_spelling_with_numbers("") fails :no_spelling
  expect read_spelling_with_numbers(each(" a", "a ")) fails :padded_spelling
  expect read_sounds(each("", "  ")) fails :no_sounds
  expect read_sounds("K\tT") fails :control
}

test "unpacking undoes packing" (typed: Text) {
  text = normalize(typed) catch _ { return }
  expect unpack(pack(letters(text))) == letters(text)
  expect unpack(pack(sounds(text))) == sounds(text)
}

// Each of these has several letters, an accent or a mark that could be taken for a symbol's end.
table Sound | text: Str {
  plain     | "t"
  affricate | "tʃ"
  tied      | "t\u{361}ʃ"
  stressed  | "AE1"
  accent    | "\u{303}"
  long      | "ɜː"
}

test "only spaces part sounds" (first: Sound, others: List<Sound>) {
  typed = [first.text] + others.map(sound => sound.text)
  expect unpack(read_sounds(typed.join(each(" ", "  ", "\u{a0}")))) == typed
}

// Each of these joins what's before it, what's after it, or both.
table Joining | text: Str {
  letter      | "q"
  accent      | "\u{303}"
  joiner      | "\u{200d}"
  non_joiner  | "\u{200c}"
  joins_next  | "\u{d4e}"
  half_letter | "क्"
  consonant   | "ष"
  selector    | "\u{fe0f}"
  picture     | "\u{1f469}"
  half_flag   | "\u{1f1ee}"
}

fn joined(pieces: [Joining]) -> Text { pieces.map(piece => piece.text).join("") }

test "a non-joiner is a letter, and each side is split as if it stood alone" (
  before: List<Joining>,
  after: List<Joining>,
) {
  (left, right) = (joined(before), joined(after))
  word = "{left}\u{200c}{right}"
  expect unpack(read_spelling_without_numbers(word))
    == letters(left) + letters("\u{200c}") + letters(right)
  expect letters("\u{200c}") == ["\u{200c}"] and unpack(read_sounds(word)) == [word]
}

test "taking one letter at a time, as a pattern does, gives a word's letters" (
  pieces: List<Joining>,
) {
  text = joined(pieces)
  var taken = List<Str>(), rest = text[..]
  while first_letter(rest) is some((letter, after)) {
    taken.push(letter)
    rest = after
  }

  expect taken == letters(text)
}

test "other joiners, vowel points and joined consonants stay with their letter" {
  letter = each("ب\u{200d}", "葛\u{e0100}", "ك\u{64e}", "ש\u{5b8}\u{5c1}", "द्या", "क्\u{200d}ष")
  expect letters("{letter}\u{200c}{letter}").first() == letter
}
