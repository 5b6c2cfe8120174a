// Characters that make a word look like another, so that nobody can find it. Older lexicons may
// hold them, but no more are let in.

// The joiners U+200C and U+200D aren't among them, since Persian and Hindi need those.
fn is_invisible(c: Char) -> Bool {
  Int(c) is 0xad | 0x61c | 0x200b | 0x200e | 0x200f | 0x202a..=0x202e | 0x2060 | 0x2066..=0x2069
    | 0xfeff
}

pub fn is_in(text: Str) -> Bool { text.chars.any(c => is_invisible(c)) }
