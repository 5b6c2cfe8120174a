test "just these sixteen characters, and no others, are invisible" {
  var codes = List<Text>()
  for code in 0..=0x10ffff {
    if Char.of(u32(code)) is some(c) and is_in("a{c}b") { codes.push(code.hex(4)) }
  }

  expect codes.join(" ")
    == "00ad 061c 200b 200e 200f 202a 202b 202c 202d 202e 2060 2066 2067 2068 2069 feff"
}
