// What a search means, worked out from the spec's words on generated words and patterns. It calls
// nothing of the program's.
import ./samples { Symbol, Word }

// The symbols of the class [some]. [all] has every symbol.
const some_symbols: [Symbol] = [:a, :ch]

pub type Piece = symbol(Symbol) | in_some | in_all | one | gap
pub type Pattern = List<Piece> where 1 <= it.size <= 6

pub fn fits(pattern: [Piece], sequence: [Symbol]) -> Bool {
  piece = pattern.first() else return sequence.is_empty()
  if piece is :gap {
    for skipped in 0..=sequence.size {
      if fits(pattern[1..], sequence[skipped..]) { return true }
    }

    return false
  }

  first = sequence.first() else return false
  is_allowed = match piece {
    :symbol(wanted) => first == wanted
    :in_some => some_symbols.has(first)
    :in_all | :one | :gap => true
  }

  is_allowed and fits(pattern[1..], sequence[1..])
}

// Random patterns seldom match anything, so this one is made from a sequence, by blurring it.
pub type Blur = keep | keep_too | to_class | to_one | to_gap

pub fn blurred(sequence: [Symbol], blurs: [Blur]) -> List<Piece> {
  List.filled_by(sequence.size, at => match blurs.get(at) else Blur.keep {
    :keep | :keep_too => Piece.symbol(sequence[at])
    :to_class => if some_symbols.has(sequence[at]) { Piece.in_some } else { Piece.in_all }
    :to_one => Piece.one
    :to_gap => Piece.gap
  })
}

pub fn classes() -> Map<Text, List<Text>> {
  Map.of_pairs([
    ("some-letters", some_symbols.map(symbol => "{symbol.letter}")),
    ("some-sounds", some_symbols.map(symbol => "{symbol.sound}")),
    ("all-letters", Symbol.all.map(symbol => "{symbol.letter}")),
    ("all-sounds", Symbol.all.map(symbol => "{symbol.sound}")),
  ])
}

pub fn typed(pattern: [Piece], is_spelling: Bool) -> Text {
  of = if is_spelling { "letters" } else { "sounds" }
  pattern
    .map(piece => match piece {
      :symbol(symbol) => "{if is_spelling { symbol.letter } else { symbol.sound }}"
      :in_some => "[some-{of}]"
      :in_all => "[all-{of}]"
      :one => "?"
      :gap => "*"
    })
    .join(if is_spelling { "" } else { " " })
}

pub fn line(word: Word) -> Text {
  "{word.spelling.map(symbol => symbol.letter).join("")}\t{word.sounds.map(symbol => symbol.sound).join(" ")}"
}

type Single = symbol(Symbol) | in_some | one
type From = List<Single> where 1 <= it.size <= 2
type To = List<Symbol> where it.size <= 2
pub data Pair { from: From, to: To }
type Pairs = List<Pair> where 1 <= it.size <= 3
type Context = List<Piece> where it.size <= 3

// A side that's none isn't given.
pub data Rule { pairs: Pairs, left: Context?, right: Context? }

pub fn Pair.pattern(self) -> List<Piece> {
  @from.map(single => match single {
    :symbol(symbol) => Piece.symbol(symbol)
    :in_some => Piece.in_some
    :one => Piece.one
  })
}

pub fn Pair.typed(self) -> (Text, Text) {
  (typed(@pattern(), false), @to.map(symbol => symbol.sound).join(" "))
}

pub fn typed_context(side: Context?) -> Text { side.map(pattern => typed(pattern, false)) else "*" }

// What the rule makes of the sounds from `at` on.
pub fn Rule.rewritten(self, sounds: [Symbol], at: Size = 0) -> List<Symbol> {
  if at == sounds.size { return [] }
  for pair in @pairs {
    for end in at..=sounds.size {
      if fits(pair.pattern(), sounds[at..end])
          and (if @left is some(left) { fits(left, sounds[..at]) } else { true })
          and (if @right is some(right) { fits(right, sounds[end..]) } else { true }) {
        return pair.to + @rewritten(sounds, end)
      }
    }
  }

  [sounds[at]] + @rewritten(sounds, at + 1)
}
