import ./model
import ./notation
import ./samples { Sequence }

fn rewrite(sounds: Str, pairs: [(Text, Text)], left: Str = "*", right: Str = "*") -> Text {
  classes = model.classes()
  rule = Rule {
    pairs: pairs.map(((from, to)) => notation.read_pair(from, to, classes)),
    left: notation.read_context(left, classes),
    right: notation.read_context(right, classes),
  }

  rule.apply(sounds.words().list()).join(" ")
}

test "a pair applies only where both sides match" {
  expect rewrite("N AE N K N", [("N", "NG")], right: "K *") == "N AE NG K N"
  expect rewrite("D IH D", [("D", "T")], right: "") == "D IH T"
  expect rewrite("D IH D", [("D", "T")], left: "") == "T IH D"
  expect rewrite("A B A B", [("B", "")], left: "A") == "A A B"
  expect rewrite("A B C", [("A B", "X")], right: "C") == "X C"
}

test "everything is judged on the sounds as they were" {
  expect rewrite("AA AO", [("AA", "AO"), ("AO", "AA")]) == "AO AA"
  expect rewrite("A A A", [("A", "B")], left: "* A") == "A B B"
  expect rewrite("A A", [("A", "A A")]) == "A A A A"
  expect rewrite("A D D", [("D", "")], right: "") == "A D"
}

test "the first pair that fits is applied, and reading goes on after it" {
  expect rewrite("A A A", [("A A", "B")]) == "B A"
  expect rewrite("A B", [("A", "X"), ("A B", "Y")]) == "X B"
  expect rewrite("A B", [("B", "X"), ("A B", "Y")]) == "Y"
  expect rewrite("A B", [("A", "X"), ("A B", "Y")], right: "") == "Y"
  expect rewrite("A B B", [("A B", "A B"), ("B", "X")]) == "A B X"
}

test "a sound of several letters is rewritten whole or not at all" {
  expect rewrite("tʃ t ʃ", [("t", "d")]) == "tʃ d ʃ"
  expect rewrite("tʃ t ʃ", [("t ʃ", "tʃ"), ("tʃ", "t ʃ")]) == "t ʃ tʃ"
}

test "a rule gives what the model does" (rule: model.Rule, sequences: List<Sequence>) {
  pairs = rule.pairs.map(pair => pair.typed())
  (left, right) = (model.typed_context(rule.left), model.typed_context(rule.right))
  for sounds in sequences {
    expect rewrite(sounds.map(symbol => symbol.sound).join(" "), pairs, left, right)
      == rule.rewritten(sounds).map(symbol => symbol.sound).join(" ")
  }
}
