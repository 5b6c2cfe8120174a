test "a line holds a spelling, a tab and the sounds" {
  entry = read_line("ice cream\tAY S  K R IY M") else panic("it's an entry")
  expect entry.symbols(:spelling).size == 9
  expect entry.symbols(:sounds) == ["AY", "S", "K", "R", "IY", "M"]
  expect entry.line() == "ice cream\tAY S K R IY M"
}

test "blank lines and comments hold no entry" {
  expect read_line(each("", " ", "# a comment")) is none
  expect read_line("#tag\tT AE G") is not none
}

test "a line that isn't an entry is refused" {
  expect read_line("cat K AE T") fails MissingTab {}
  expect read_line("cat\t") fails symbols.Problem.no_sounds
  expect read_line("cat\tK AE T\tnoun") fails symbols.Problem.control
}

test "an entry's line reads back as that entry" (spelling: Text, sounds: Text) {
  entry = (read_line("{spelling}\t{sounds}") catch _ { none }) else return
  expect read_line(entry.line()) == entry
}
