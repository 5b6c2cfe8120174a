// Why a match has to contain what the lookups ask for.
part of lookups

// Tokens with no gap among them match one symbol each.
proof fn run_is_matched(pattern: [Token], from: Int, symbols: [[u8]], at: Int, size: Int) {
  require matches_from(pattern, from, symbols, at)
  require 0 <= from, 0 <= at, 0 <= size, from + size <= pattern.size
  require every i in from..from + size { pattern[i] is not :gap }
  claim at + size <= symbols.size and matches_from(pattern, from + size, symbols, at + size)
  claim every i in 0..size { stands_for(pattern[from + i], symbols[at + i]) }
  decreases size

  if size > 0 { run_is_matched(pattern, from, symbols, at, size - 1) }
}

// Follows a match, and returns the position in the symbols at which it reaches the token `goal`.
spec fn position_of(pattern: [Token], from: Int, symbols: [[u8]], at: Int, goal: Int) -> Int {
  claim if matches_from(pattern, from, symbols, at) and from <= goal <= pattern.size {
    0 <= result <= symbols.size and matches_from(pattern, goal, symbols, result)
  }

  decreases pattern.size - from + symbols.size - at

  if not (0 <= from < goal <= pattern.size and 0 <= at <= symbols.size) { return at }
  if pattern[from] is not :gap { return position_of(pattern, from + 1, symbols, at + 1, goal) }
  if matches_from(pattern, from + 1, symbols, at) {
    position_of(pattern, from + 1, symbols, at, goal)
  } else {
    position_of(pattern, from, symbols, at + 1, goal)
  }
}

// Extending every probe by every symbol of the next token leaves no sequence out.
proof fn covers_one_more(
  probes: [Packed],
  tokens: [Token],
  size: Int,
  next: [Text],
  longer: [Packed],
) {
  require 0 <= size < tokens.size, covers(probes, tokens[..size]), tokens[size] is not :gap
  require every symbol: [u8] {
    if stands_for(tokens[size], symbol) {
      any member in next { member == symbol }
    }
  }

  require every probe in probes {
    every symbol in next {
      any long in longer { long.bytes == probe.bytes + symbol.bytes + ['\t'] }
    }
  }

  claim covers(longer, tokens[..size + 1])
}

// In each of these, the match's own symbols fit the tokens, so they're among the probes.
proof fn prefix_is_found(pattern: [Token], size: Int, probes: [Packed]) {
  require 0 <= size <= pattern.size, covers(probes, pattern[..size])
  claim finds_every_match(:forward, probes, pattern)

  prove every symbols: [[u8]] {
    if is_match(pattern, symbols) {
      any probe in probes { finds(:forward, probe, symbols) }
    }
  } by {
    run_is_matched(pattern, 0, symbols, 0, size)
    prove fits(pattern[..size], symbols[..size])
  }
}

proof fn suffix_is_found(pattern: [Token], size: Int, probes: [Packed]) {
  require 0 <= size <= pattern.size, covers(probes, pattern.reversed()[..size])
  claim finds_every_match(:reversed, probes, pattern)

  from = pattern.size - size

  prove every symbols: [[u8]] {
    if is_match(pattern, symbols) {
      any probe in probes { finds(:reversed, probe, symbols) }
    }
  } by {
    at = position_of(pattern, 0, symbols, 0, from)
    run_is_matched(pattern, from, symbols, at, size)

    prove fits(pattern.reversed()[..size], symbols.reversed()[..size])
  }
}

proof fn fragment_is_found(pattern: [Token], from: Int, probes: [Packed]) {
  require 0 <= from <= pattern.size - 3, covers(probes, pattern[from..from + 3])
  claim finds_every_match(:fragment, probes, pattern)

  prove every symbols: [[u8]] {
    if is_match(pattern, symbols) {
      any probe in probes { finds(:fragment, probe, symbols) }
    }
  } by {
    at = position_of(pattern, 0, symbols, 0, from)
    run_is_matched(pattern, from, symbols, at, 3)  // The three symbols stand side by side.
    prove fits(pattern[from..from + 3], symbols[at..at + 3])
  }
}
