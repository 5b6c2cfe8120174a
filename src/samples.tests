// Generated test data. It has only a few symbols, so that sequences often overlap, and they're
// chosen to be confused: `t`, `ʃ` and `tʃ` are three different sounds.
import ./entries { Entry }
import ./listing
import ./symbols

pub table Symbol | letter: Str | sound: Str {
  a              | "a"         | "a"
  t              | "q"         | "t"
  sh             | "é"         | "ʃ"
  ch             | "q\u{303}"  | "tʃ"
}

pub type Sequence = List<Symbol> where 1 <= it.size <= 6
pub data Word { spelling: Sequence, sounds: Sequence }

pub fn Word.entry(self) -> Entry {
  Entry {
    spelling: symbols.pack(@spelling.map(symbol => symbol.letter)),
    sounds: symbols.pack(@sounds.map(symbol => symbol.sound)),
  }
}

// Makes entries from lines such as "cat\tK AE T".
pub fn listed(lines: [Str]) -> List<Entry> {
  lines.map(line => listing.read_line(line) else panic("a test's line holds an entry"))
}
