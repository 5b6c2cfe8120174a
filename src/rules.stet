// What a rule makes of one pronunciation.
import ./patterns { Token }
import ./symbols { Packed }

// Each token of `from` stands for one sound, so none is a gap.
pub data Pair { from: List<Token>, to: Packed } where from.size > 0

// `left` has to match all of the sounds before a pair's `from`, and `right` all of those after it.
pub data Rule { pairs: List<Pair>, left: List<Token>, right: List<Token> }

spec fn Rule.fits(self, pair: Pair, sounds: [[u8]], at: Int) -> Bool {
  end = at + pair.from.size
  0 <= at
    and end <= sounds.size
    and (every i, token in pair.from { patterns.stands_for(token, sounds[at + i]) })
    and patterns.is_match(@left, sounds[..at])
    and patterns.is_match(@right, sounds[end..])
}

// What the sounds from `at` on become. Only the old sounds are ever looked at.
pub spec fn Rule.output(self, sounds: [[u8]], at: Int) -> [[u8]] {
  claim if symbols.have_no_tab(sounds) { symbols.have_no_tab(result) }
  decreases sounds.size - at

  if not (0 <= at < sounds.size) { return [] }
  if @pairs.first_where(pair => @fits(pair, sounds, at)) is some(pair) {
    symbols.unpacked(pair.to) + @output(sounds, at + pair.from.size)
  } else {
    [sounds[at]] + @output(sounds, at + 1)
  }
}

pub fn Rule.apply(self, sounds: [Str]) -> List<Str> {
  claim result == @output(sounds, 0)

  // Matching these afresh at each place would make a long entry slow.
  fits_left = patterns.matches_before(@left, sounds)
  fits_right = patterns.matches_after(@right, sounds)

  var written = List<Str>(), at = 0
  while at < sounds.size {
    invariant written + @output(sounds, at) == @output(sounds, 0)

    if fits_left[at]
        and @pairs.first_where(pair => pair.is_at(sounds, at) and fits_right[at + pair.from.size])
          is some(pair) {
      written.append(symbols.unpack(pair.to))
      at += pair.from.size
    } else {
      written.push(sounds[at])
      at += 1
    }
  }

  written
}

fn Pair.is_at(self, sounds: [Str], at: Size) -> Bool {
  at + @from.size <= sounds.size and every i, token in @from { token.accepts(sounds[at + i]) }
}
