// Works out what any match of a pattern must contain, as lookups that an index can answer.
import ./entries { Field }
import ./indexes { Kind, finds, fragment_size, is_whole }
import ./patterns { Token, is_match, matches_from, stands_for }
import ./symbols { Packed, packed }

part proofs/lookups

// The most probes that the classes of one lookup may be expanded to.
pub type Limit = Int where 1 <= it <= max_limit
pub const usual_limit: Limit = 64

pub const max_limit = 100_000

// Every match is found by at least one of the probes. They stand for the tokens `from..to`.
pub data Lookup { field: Field, kind: Kind, from: Size, to: Size, probes: List<Packed> }

pub spec fn Lookup.has_whole_probes(self) -> Bool {
  every probe in @probes { is_whole(@kind, probe) }
}

// The probes for the first `size` of some tokens.
data Expansion { size: Size, probes: List<Packed> }

pub spec fn finds_every_match(kind: Kind, probes: [Packed], pattern: [Token]) -> Bool {
  opaque
  every symbols: [[u8]] {
    if is_match(pattern, symbols) {
      any probe in probes { finds(kind, probe, symbols) }
    }
  }
}

spec fn fits(tokens: [Token], symbols: [[u8]]) -> Bool {
  tokens.size == symbols.size and every i in 0..tokens.size { stands_for(tokens[i], symbols[i]) }
}

// Whether the probes include every sequence that the tokens can stand for.
spec fn covers(probes: [Packed], tokens: [Token]) -> Bool {
  (every token in tokens { token is not :gap }) and every symbols: [[u8]] {
    if fits(tokens, symbols) {
      any probe in probes { probe.bytes == packed(symbols) }
    }
  }
}

// Returns all the symbols that a token stands for, or none if they can't be listed.
fn choices(token: Token) -> List<Text>? {
  match token {
    :literal(symbol) => [symbol]
    :class(class) => class.members.keys()
    :unknown | :gap => none
  }
}

fn each_extended(probes: [Packed], symbols: [Text]) -> List<Packed> {
  claim result.size == probes.size * symbols.size
  claim every probe in probes {
    every symbol in symbols {
      any longer in result { longer.bytes == probe.bytes + symbol.bytes + ['\t'] }
    }
  }

  claim every longer in result {
    any probe in probes { longer.bytes.count_of('\t') > probe.bytes.count_of('\t') }
  }

  probes.flat_map(probe => symbols.map(symbol => "{probe}{symbol}\t"))
}

// Expands tokens from the first on, and stops before one that doesn't fit whole.
fn expand(tokens: [Token], limit: Limit) -> Expansion {
  claim result.size <= tokens.size and result.probes.size <= limit

  claim every probe in result.probes { probe.bytes.count_of('\t') >= result.size }

  // **No class is shortened.** Each token that was taken is there with all of its members.
  claim covers(result.probes, tokens[..result.size])

  // It stops only when it has to.
  claim if result.size < tokens.size and choices(tokens[result.size]) is some(next) {
    result.probes.size * next.size > limit
  }

  var probes: List<Packed> = [""]
  for size, token in tokens {
    invariant probes.size <= limit and covers(probes, tokens[..size])
    invariant every probe in probes { probe.bytes.count_of('\t') >= size }

    symbols = choices(token) else return Expansion { size, probes }
    if probes.size * symbols.size > limit { return Expansion { size, probes } }
    proof covers_one_more(probes, tokens, size, symbols, each_extended(probes, symbols))
    probes = each_extended(probes, symbols)
  }

  Expansion { size: tokens.size, probes }
}

// Returns the pattern's prefix, its suffix and its fragments, as far as they can be expanded.
pub fn of_pattern(field: Field, pattern: [Token], limit: Limit) -> List<Lookup> {
  claim every lookup in result { lookup.field == field and lookup.probes.size <= limit }
  claim every lookup in result { lookup.has_whole_probes() }

  // A lookup's probes are all held in memory, so no limit that's asked for allows more than this.
  claim every lookup in result { lookup.probes.size <= 100_000 }

  // **An index never drops a match.**
  claim every lookup in result { finds_every_match(lookup.kind, lookup.probes, pattern) }

  var lookups = List<Lookup>()
  prefix = expand(pattern, limit)
  if prefix.size > 0 {
    proof prefix_is_found(pattern, prefix.size, prefix.probes)
    lookups.push(Lookup { field, kind: :forward, from: 0, to: prefix.size, probes: prefix.probes })
  }

  suffix = expand(pattern.reversed(), limit)
  if suffix.size > 0 {
    proof suffix_is_found(pattern, suffix.size, suffix.probes)
    from = pattern.size - suffix.size
    lookups.push(Lookup { field, kind: :reversed, from, to: pattern.size, probes: suffix.probes })
  }

  for to in fragment_size..=pattern.size {
    from = to - fragment_size
    fragment = expand(pattern[from..to], limit)
    if fragment.size == fragment_size {
      proof fragment_is_found(pattern, from, fragment.probes)
      lookups.push(Lookup { field, kind: :fragment, from, to, probes: fragment.probes })
    }
  }

  lookups
}
