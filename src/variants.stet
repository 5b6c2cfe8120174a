// CMUdict numbers a word's further pronunciations, as in `coating(2)`. Such a variant number is
// `(`, digits and `)`, at the very end of a spelling, with something before it.
import unicode

// Drops the variant numbers, and the spaces just before each.
pub fn without_numbers(spelling: Str) -> Str {
  var word = spelling
  while before_number(word) is some(before) {
    word = unicode.split_suffix_where(before, c => c.is_space()).0
  }

  word
}

// Returns none unless the spelling ends with a variant number.
fn before_number(spelling: Str) -> Str? {
  unclosed = try spelling.strip_suffix(")")
  unnumbered = unclosed.trim_end_chars(digits)
  before = try unnumbered.strip_suffix("(")
  if unnumbered.size == unclosed.size or before.is_empty() { return none }
  before
}

const digits = ascii_set("0123456789")
