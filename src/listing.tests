test "a line holds a spelling, a tab and the sounds" {
  entry = read_line("ice cream\tAY S  K R IY M") else panic("it's an entry")
  expect entry.symbols(:spelling).size == 9
  expect entry.symbols(:sounds) == ["AY", "S", "K", "R", "IY", "M"]
  expect entry.line() == "ice cream\tAY S K R IY M"
}

test "blank lines and comments hold no entry" {
  expect read_line(each("", " ", "# a comment")) is none
  expect read_line("#tag\tT AE G") is not none
}

test "a line that isn't an entry is refused" {
  expect read_line("cat K AE T") fails MissingTab {}
  expect read_line("cat\t") fails symbols.Problem.no_sounds
  expect read_line("cat\tK AE T\tnoun") fails symbols.Problem.control
}

test "an entry's line reads back as that entry" (spelling: Text, sounds: Text) {
  entry = (read_line("{spelling}\t{sounds}") catch _ { none }) else return
  expect read_line(entry.line()) == entry
}

test "a variant number is dropped from the spelling, and never from a sound" {
  entry = read_line("b(2)b (3)\tB(2) (3)") else panic("it's an entry")
  expect entry.line() == "b(2)b\tB(2) (3)"
}

// Each of these could be taken for a part of a number, or joins its neighbor.
table Piece  | text: Str {
  letter     | "e"
  accent     | "\u{301}"
  joins_next | "\u{d4e}"
  hash       | "#"
  space      | " "
  wide_space | "\u{2003}"
  opening    | "("
  digit      | "7"
  closing    | ")"
  number     | "(10)"
}

// README.md's rule, a character at a time. It calls nothing of the program's.
fn plainly_unnumbered(spelling: [Char]) -> List<Char> {
  for at in 1..spelling.size - 2 {
    if spelling[at] == '('
        and spelling[at + 1..spelling.size - 1].all(c => c is '0'..='9')
        and spelling[spelling.size - 1] == ')' {
      var end = at
      while end > 0 and spelling[end - 1].is_space() { end -= 1 }
      return plainly_unnumbered(spelling[..end])
    }
  }

  copy spelling
}

test "a line is read as if its numbers had been stripped by hand" (
  pieces: List<Piece>,
  numbers: List<u8>,
) {
  numbered =
    pieces.map(piece => piece.text).join("") + numbers.map(n => "{" ".repeat(n % 3)}({n})").join("")
  _ = symbols.read_spelling_with_numbers(numbered) catch _ {
    expect read_line("{numbered}\tK") fails symbols.Problem(_)
    return
  }

  stripped = plainly_unnumbered(numbered.char_list()).map(c => "{c}").join("")
  expect read_line("{numbered}\tK (2)") == Entry {
    spelling: symbols.read_spelling_with_numbers(stripped),
    sounds: symbols.pack(["K", "(2)"]),
  }

  expect read_line("{numbered}\tK") == read_line("{stripped}\tK")
}
