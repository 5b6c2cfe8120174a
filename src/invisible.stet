// Characters that make a word look like another, so that nobody can find it. Older lexicons may
// hold them, but no more are let in.
import system

// The joiners U+200C and U+200D aren't among them, since Persian and Hindi need those.
fn is_invisible(c: Char) -> Bool {
  Int(c) is 0xad | 0x61c | 0x200b | 0x200e | 0x200f | 0x202a..=0x202e | 0x2060 | 0x2066..=0x2069
    | 0xfeff
}

fn first_in(text: Str) -> Char? { text.chars.first_where(c => is_invisible(c)) }

pub fn is_in(text: Str) -> Bool { first_in(text) is not none }

pub data Found { first: Char }

pub fn Found.code(self) -> Text { "U+{Int(@first).hex(4).upper_ascii()}" }

pub Found is Shown {
  fn text(self) -> LogLine {
    system.unquoted_line("the text has the invisible character {@code()}")
  }
}

pub fn refuse(text: Str) {
  claim fails == is_in(text)

  if first_in(text) is some(first) { fail Found { first } }
}
