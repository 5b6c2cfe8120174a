// A spelling and a pronunciation are both sequences of symbols. This module splits what people type
// into symbols, and packs a sequence into one text for storing and comparing.
import unicode

// A sequence of symbols, each followed by a tab, which no symbol may hold. The tab is what keeps a
// symbol whole: packed, the sound `t` isn't a prefix of the sound `tʃ`.
pub type Packed = Text

pub table Problem | message: LogLine {
  not_utf8        | "the text isn't UTF-8"
  control         | "the text has a control character"
  no_spelling     | "the spelling is empty"
  padded_spelling | "the spelling begins or ends with a space"
  no_sounds       | "there are no sounds"
}

pub spec fn packed(symbols: [Str]) -> [u8] { symbols.flat_map(symbol => symbol.bytes + ['\t']) }

pub fn pack(symbols: [Str]) -> Packed {
  claim result.bytes == packed(symbols)

  var text = ""
  for symbol in symbols {
    text.add(symbol)
    text.push('\t')
  }

  text
}

pub fn unpack(sequence: Str) -> List<Str> {
  var symbols = sequence.split('\t').list()
  _ = symbols.pop()  // Nothing follows the last tab.
  symbols
}

// All text comes in through here, so that é is the same symbol however it was typed.
pub fn normalize(typed: [u8]) -> Text {
  text = typed.utf8() else fail Problem.not_utf8
  if text.chars.any(c => unicode.category(c) is :control) { fail Problem.control }
  unicode.nfc(text)
}

// A letter and the accents on it are one symbol.
pub fn letters(text: Str) -> List<Str> { unicode.graphemes(text).list() }

// Whatever stands between spaces is one symbol, however many letters it has.
pub fn sounds(text: Str) -> List<Str> { unicode.words(text) }

pub fn read_spelling(typed: [u8]) -> Packed {
  text = normalize(typed)
  if text.is_empty() { fail Problem.no_spelling }
  if unicode.trim(text) != text { fail Problem.padded_spelling }
  pack(letters(text))
}

pub fn read_sounds(typed: [u8]) -> Packed {
  text = normalize(typed)
  if unicode.trim(text).is_empty() { fail Problem.no_sounds }
  pack(sounds(text))
}
