// Why the tabs in packed text fall exactly between its symbols.
part of symbols

proof fn parts_of_packed(symbols: [[u8]], rest: [u8]) {
  require have_no_tab(symbols)
  claim (packed(symbols) + rest).parts('\t').size == symbols.size + rest.parts('\t').size
  claim every i in 0..symbols.size { (packed(symbols) + rest).parts('\t')[i] == symbols[i] }
  decreases symbols.size

  if symbols.size > 0 {
    parts_of_packed(symbols[1..], rest)
    prove packed(symbols) == symbols[0] + ['\t'] + packed(symbols[1..])
  }
}

proof fn reads_back(symbols: [[u8]], sequence: [u8]) {
  require have_no_tab(symbols), sequence == packed(symbols)
  claim unpacked(sequence) == symbols

  parts_of_packed(symbols, [])
}
