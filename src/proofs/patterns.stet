// Why one pass tells whether a pattern matches before or after each position.
part of patterns

proof fn skipping(pattern: [Token], from: Int, symbols: [[u8]], skipped: Int, at: Int) {
  require 0 <= from <= pattern.size, 0 <= skipped, 0 <= at, skipped + at <= symbols.size
  claim matches_from(pattern, from, symbols[skipped..], at)
    == matches_from(pattern, from, symbols, skipped + at)
  decreases pattern.size - from + symbols.size - at

  if from < pattern.size {
    skipping(pattern, from + 1, symbols, skipped, at)
    if skipped + at < symbols.size {
      skipping(pattern, from, symbols, skipped, at + 1)
      skipping(pattern, from + 1, symbols, skipped, at + 1)
    }
  }
}

// `matches_from` takes off the first token. This says the same by taking off the last one, of the
// tokens up to `last` and the symbols before `end`.
spec fn follows_from_end(
  pattern: [Token],
  last: Int,
  symbols: [[u8]],
  end: Int,
  from: Int,
  at: Int,
) -> Bool {
  if not (0 <= last < pattern.size and 0 <= end <= symbols.size) { return false }
  matches_from(pattern[..last + 1], from, symbols[..end], at)
    == if pattern[last] is :gap {
      matches_from(pattern[..last], from, symbols[..end], at)
        or (end > 0 and matches_from(pattern[..last + 1], from, symbols[..end - 1], at))
    } else {
      end > 0
        and stands_for(pattern[last], symbols[end - 1])
        and matches_from(pattern[..last], from, symbols[..end - 1], at)
    }
}

proof fn one_more_token(
  pattern: [Token],
  last: Int,
  symbols: [[u8]],
  end: Int,
  from: Int,
  at: Int,
) {
  require 0 <= from <= last < pattern.size, 0 <= at <= end <= symbols.size
  claim follows_from_end(pattern, last, symbols, end, from, at)
  decreases last - from + end - at

  if from < last { one_more_token(pattern, last, symbols, end, from + 1, at) }
  if at < end { one_more_token(pattern, last, symbols, end, from, at + 1) }
  if from < last and at < end {
    one_more_token(pattern, last, symbols, end, from + 1, at + 1)
  }
}
