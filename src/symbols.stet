// A spelling and a pronunciation are both sequences of symbols. This module splits what people type
// into symbols, and packs a sequence into one text for storing and comparing.
import unicode
import ./variants

part proofs/symbols

// A sequence of symbols, each followed by a tab, which no symbol may hold. The tab is what keeps a
// symbol whole: packed, the sound `t` isn't a prefix of the sound `tʃ`.
pub type Packed = Text

pub table Problem | message: LogLine {
  not_utf8        | "the text isn't UTF-8"
  control         | "the text has a control character"
  no_spelling     | "the spelling is empty"
  padded_spelling | "the spelling begins or ends with a space"
  no_sounds       | "there are no sounds"
}

pub spec fn packed(symbols: [[u8]]) -> [u8] { symbols.flat_map(symbol => symbol + ['\t']) }

// Whatever a tab follows.
pub spec fn unpacked(sequence: [u8]) -> [[u8]] {
  opaque

  claim have_no_tab(result)

  parts = sequence.parts('\t')
  parts[..parts.size - 1]
}

pub spec fn have_no_tab(symbols: [[u8]]) -> Bool {
  every symbol in symbols { not symbol.has('\t') }
}

pub fn pack(symbols: [Str]) -> Packed {
  proved require have_no_tab(symbols)
  claim result.bytes == packed(symbols)

  // **Unpacking undoes packing,** so a sound is never split, or joined to its neighbor.
  claim unpacked(result) == symbols by { reads_back(symbols, result) }

  var text = ""
  for symbol in symbols {
    text.add(symbol)
    text.push('\t')
  }

  text
}

pub fn unpack(sequence: Str) -> List<Str> {
  claim result == unpacked(sequence)

  var symbols = sequence.split('\t').list()
  _ = symbols.pop()  // Nothing follows the last tab.
  symbols
}

// All text comes in through here, so that é is the same symbol however it was typed.
pub fn normalize(typed: [u8]) -> Text {
  text = typed.utf8() else fail Problem.not_utf8
  if text.chars.any(c => unicode.category(c) is :control) { fail Problem.control }
  unicode.nfc(text)
}

// Persian writes this after a stem or a prefix, and Unicode would join it to the letter before.
pub const non_joiner = "\u{200c}"

// A non-joiner is a symbol by itself, and the text on each side of one is split as if it stood
// alone. So text is split a run at a time, and this returns the first run.
fn first_run(text: Str) -> Str {
  if text.starts_with(non_joiner) { non_joiner } else { text.cut_text(non_joiner).0 }
}

// A letter and the accents on it are one symbol.
pub fn letters(text: Str) -> List<Str> {
  var found = List<Str>(), rest = text
  while not rest.is_empty() {
    run = first_run(rest)
    for letter in unicode.graphemes(run) { found.push(letter) }
    rest = rest[run.size..]
  }

  found
}

// Returns the first of the text's `letters`, and the text after it.
pub fn first_letter(text: Str) -> (Str, Str)? {
  letter = try unicode.graphemes(first_run(text)).next()
  (letter, text[letter.size..])
}

// Whatever stands between spaces is one symbol, however many letters it has.
pub fn sounds(text: Str) -> List<Str> { unicode.words(text) }

// `normalize` has refused every tab, but a proof can't see that unicode's functions make none.
pub fn pack_typed(symbols: [Str]) -> Packed {
  require symbols.all(symbol => not symbol.has('\t'))

  pack(symbols)
}

pub fn read_spelling_with_numbers(typed: [u8]) -> Packed {
  claim if succeeds { unpacked(result) == letters(normalize(typed)) }

  pack_typed(letters(checked_spelling(typed)))
}

// The variant numbers go before the spelling is split into letters, since a few signs would join
// the `(` after them.
pub fn read_spelling_without_numbers(typed: [u8]) -> Packed {
  claim if succeeds {
    unpacked(result) == letters(variants.without_numbers(normalize(typed)))
  }

  pack_typed(letters(variants.without_numbers(checked_spelling(typed))))
}

fn checked_spelling(typed: [u8]) -> Text {
  text = normalize(typed)
  if text.is_empty() { fail Problem.no_spelling }
  if unicode.trim(text) != text { fail Problem.padded_spelling }
  text
}

pub fn read_sounds(typed: [u8]) -> Packed {
  // **A sound is one symbol,** however many letters it has.
  claim if succeeds { unpacked(result) == sounds(normalize(typed)) }

  text = normalize(typed)
  if unicode.trim(text).is_empty() { fail Problem.no_sounds }
  pack_typed(sounds(text))
}

// An index compares packed text, and that compares whole symbols: `t` never finds half of `tʃ`, and
// `t ʃ` never finds all of it.
pub proof fn prefixes_are_whole(start: [[u8]], symbols: [[u8]]) {
  require have_no_tab(start), have_no_tab(symbols)
  claim packed(start).is_prefix_of(packed(symbols)) == start.is_prefix_of(symbols)

  if packed(start).is_prefix_of(packed(symbols)) {
    rest = packed(symbols)[packed(start).size..]
    parts_of_packed(start, rest)
    parts_of_packed(symbols, [])
  }
}
