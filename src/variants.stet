// CMUdict numbers a word's further pronunciations, as in `coating(2)`. Such a variant number is
// `(`, digits and `)`, at the very end of a spelling, with something before it.
import unicode

// Whether everything from `at` on is a variant number.
spec fn is_number_at(spelling: [u8], at: Int) -> Bool {
  0 < at < spelling.size - 2
    and spelling[at] == '('
    and spelling[spelling.size - 1] == ')'
    and every i in at + 1..spelling.size - 1 { '0' <= spelling[i] <= '9' }
}

spec fn is_numbered(spelling: [u8]) -> Bool {
  any at in 0..spelling.size { is_number_at(spelling, at) }
}

// Whether all that's left from `start` on is whole variant numbers, and spaces before them.
spec fn has_only_numbers_from(spelling: [u8], start: Int) -> Bool {
  decreases spelling.size - start

  if not (0 <= start < spelling.size) { return start == spelling.size }
  any at in start..spelling.size {
    any end in at + 1..=spelling.size {
      are_spaces(spelling[start..at])
        and is_number_at(spelling[..end], at)
        and has_only_numbers_from(spelling, end)
    }
  }
}

// These are Unicode's White_Space characters.
spec fn are_spaces(text: [u8]) -> Bool {
  is_utf8(text) and every code in utf8_chars(text) {
    code is 0x9..=0xd | 0x20 | 0x85 | 0xa0 | 0x1680 | 0x2000..=0x200a | 0x2028 | 0x2029 | 0x202f
      | 0x205f | 0x3000
  }
}

// Drops the variant numbers, and the spaces just before each.
pub fn without_numbers(spelling: Str) -> Str {
  claim not is_numbered(result)
  claim (result == spelling) == not is_numbered(spelling)

  // **No other part of the spelling changes.**
  claim result.size <= spelling.size and result.bytes == spelling.bytes[..result.size]
  claim has_only_numbers_from(spelling, result.size)

  var word = spelling
  while before_number(word) is some(before) { word = without_end_spaces(before) }

  word
}

fn without_end_spaces(text: Str) -> Str {
  claim result.size <= text.size and result.bytes == text.bytes[..result.size]
  claim are_spaces(text.bytes[result.size..])

  unicode.split_suffix_where(text, c => c.is_space()).0
}

// Returns none unless the spelling ends with a variant number.
fn before_number(spelling: Str) -> Str? {
  claim (result is not none) == is_numbered(spelling)
  claim if result is some(before) {
    is_number_at(spelling, before.size) and before.bytes == spelling.bytes[..before.size]
  }

  unclosed = try spelling.strip_suffix(")")
  unnumbered = unclosed.trim_end_chars(digits)
  before = try unnumbered.strip_suffix("(")
  if unnumbered.size == unclosed.size or before.is_empty() { return none }
  before
}

const digits = ascii_set("0123456789")
