// What a pattern means, and the final check of a candidate against one.

part proofs/patterns

pub data Class { name: Text, members: Set<Text> }

pub type Token =
  | literal(Text)  // this symbol
  | class(Class)   // any one of the members
  | unknown        // any one symbol
  | gap            // any number of symbols, or none

pub spec fn stands_for(token: Token, symbol: [u8]) -> Bool {
  match token {
    :literal(wanted) => symbol == wanted
    :class(class) => any member in class.members { symbol == member }
    :unknown | :gap => true
  }
}

// Whether the tokens from `from` on account for exactly the symbols from `at` on.
pub spec fn matches_from(pattern: [Token], from: Int, symbols: [[u8]], at: Int) -> Bool {
  decreases pattern.size - from + symbols.size - at

  if not (0 <= from <= pattern.size and 0 <= at <= symbols.size) { return false }
  if from == pattern.size { return at == symbols.size }
  if pattern[from] is :gap {
    matches_from(pattern, from + 1, symbols, at)
      or (at < symbols.size and matches_from(pattern, from, symbols, at + 1))
  } else {
    at < symbols.size
      and stands_for(pattern[from], symbols[at])
      and matches_from(pattern, from + 1, symbols, at + 1)
  }
}

pub spec fn is_match(pattern: [Token], symbols: [[u8]]) -> Bool {
  matches_from(pattern, 0, symbols, 0)
}

// A pattern of literals matches just the sequence that it spells.
pub proof fn literals_match_themselves(
  pattern: [Token],
  spelled: [[u8]],
  symbols: [[u8]],
  from: Int,
) {
  require pattern.size == spelled.size, 0 <= from <= pattern.size, from <= symbols.size
  require every at, token in pattern { token is :literal(symbol) and symbol == spelled[at] }
  claim matches_from(pattern, from, symbols, from) == (symbols[from..] == spelled[from..])
  decreases pattern.size - from

  if from < pattern.size and from < symbols.size {
    literals_match_themselves(pattern, spelled, symbols, from + 1)
  }
}

pub fn Token.accepts(self, symbol: Str) -> Bool {
  claim result == stands_for(self, symbol)

  match self {
    :literal(wanted) => symbol == wanted
    :class(class) => class.members.has(symbol)
    :unknown | :gap => true
  }
}

pub fn matches(pattern: [Token], symbols: [Str]) -> Bool {
  claim result == is_match(pattern, symbols)

  matches_after(pattern, symbols)[0]
}

// For each position, the end included, whether the pattern matches all of the symbols from there
// on. Takes a step for each pair of a token and a symbol, so no number of gaps makes it blow up.
pub fn matches_after(pattern: [Token], symbols: [Str]) -> List<Bool> {
  claim result.size == symbols.size + 1
  claim every at in 0..=symbols.size { result[at] == is_match(pattern, symbols[at..]) } by {
    skipping(pattern, 0, symbols, at, 0)
  }

  // For each position, whether the tokens that are done match the symbols from there on.
  var rest_matches = List.filled(symbols.size + 1, false)
  rest_matches[symbols.size] = true
  for from in reverse 0..pattern.size {
    invariant every at in 0..=symbols.size {
      rest_matches[at] == matches_from(pattern, from, symbols, at)
    }

    if pattern[from] is :gap {
      for at in reverse 0..symbols.size {
        rest_matches[at] = rest_matches[at] or rest_matches[at + 1]
      }
    } else {
      for at, symbol in symbols {
        invariant every i in 0..at { rest_matches[i] == matches_from(pattern, from, symbols, i) }

        rest_matches[at] = rest_matches[at + 1] and pattern[from].accepts(symbol)
      }

      rest_matches[symbols.size] = false
    }
  }

  rest_matches
}

// For each position, the end included, whether the pattern matches all of the symbols before it.
pub fn matches_before(pattern: [Token], symbols: [Str]) -> List<Bool> {
  claim result.size == symbols.size + 1
  claim every at in 0..=symbols.size { result[at] == is_match(pattern, symbols[..at]) }

  // For each position, whether the tokens that are done match the symbols before it.
  var start_matches = List.filled(symbols.size + 1, false)
  start_matches[0] = true
  for done, token in pattern {
    invariant every at in 0..=symbols.size {
      start_matches[at] == is_match(pattern[..done], symbols[..at])
    }

    prove every at in 0..=symbols.size { follows_from_end(pattern, done, symbols, at, 0, 0) } by {
      one_more_token(pattern, done, symbols, at, 0, 0)
    }

    if token is :gap {
      for at in 0..symbols.size {
        start_matches[at + 1] = start_matches[at + 1] or start_matches[at]
      }
    } else {
      for at in reverse 0..symbols.size {
        invariant every i in at + 1..=symbols.size {
          start_matches[i] == is_match(pattern[..done + 1], symbols[..i])
        }

        start_matches[at + 1] = start_matches[at] and token.accepts(symbols[at])
      }

      start_matches[0] = false
    }
  }

  start_matches
}
