fn vowel() -> Token {
  :class(Class { name: "vowel", members: Set.of(["a", "aɪ"]) })
}

test "a pattern has to account for the whole sequence" {
  pattern: List<Token> = [:literal("k"), vowel(), :unknown]
  expect matches(pattern, ["k", each("a", "aɪ"), "tʃ"])
  expect not matches(pattern, ["k", "a"])
  expect not matches(pattern, ["k", "a", "t", "ʃ"])
  expect not matches(pattern, ["k", "i", "t"])
}

test "a gap is any number of symbols" {
  pattern: List<Token> = [:gap, :literal("t"), :gap, :literal("t")]
  expect matches(pattern, ["t", "t"])
  expect matches(pattern, ["a", "t", "t", "a", "t"])
  expect not matches(pattern, ["t"])
  expect not matches(pattern, ["t", "tʃ"])
  expect matches([:gap], []) and not matches([], ["t"])
}

test "many gaps don't make a search slow" {
  pattern = List.filled_by(101, at => if at % 2 == 0 { Token.literal("a") } else { Token.gap })
  expect not matches(pattern, ("a ".repeat(200) + "b").words().list())
}

test "a pattern is matched against all that's before each position, or all that's after it" {
  symbols: [Str] = ["t", "a", "tʃ", "aɪ"]
  expect matches_before([:gap, vowel()], symbols) == [false, false, true, false, true]
  expect matches_before([:unknown], symbols) == [false, true, false, false, false]
  expect matches_after([vowel(), :gap], symbols) == [false, true, false, true, false]
}

test "an empty pattern matches only at the edge" {
  expect matches_before([], ["t", "a"]) == [true, false, false]
  expect matches_after([], ["t", "a"]) == [false, false, true]
}
