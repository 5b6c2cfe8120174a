import system { FakeDisk }
import ./entries { Field }
import ./lexicon { Tuning }
import ./model { Piece }
import ./notation
import ./samples { Symbol, Word }

with Fs, Disk, FileInfo, FileControl = FakeDisk.new()

// There are few enough of these that they often merge, or take each other's place.
type FewSounds = List<Symbol> where 1 <= it.size <= 3
data ShortWord { is_first: Bool, sounds: FewSounds }
type Words = List<ShortWord> where it.size <= 12

fn ShortWord.word(self) -> Word {
  Word { spelling: [if @is_first { Symbol.a } else { Symbol.t }], sounds: @sounds }
}

fn add_all(words: [ShortWord], max_logged_edits: Size) {
  lexicon.change("d", Tuning { page_size: 2, max_logged_edits }, (edit opened) => {
    for short in words { opened.apply(:add(short.word().entry())) }
  })
}

fn listing() -> List<Text> {
  var opened = lexicon.open("d")
  opened.check()
  opened.search(Map(), :full_scan).matches.map(entry => entry.line())
}

fn run_typed(rule: model.Rule, chosen: [Piece], keep: Bool) -> Outcome {
  classes = model.classes()
  read = Rule {
    pairs: rule.pairs.map(pair => notation.read_pair(pair.typed().0, pair.typed().1, classes)),
    left: notation.read_context(model.typed_context(rule.left), classes),
    right: notation.read_context(model.typed_context(rule.right), classes),
  }

  pattern = notation.read_pattern(:sounds, model.typed(chosen, false), classes)
  var outcome = Outcome {}
  lexicon.change("d", Tuning { page_size: 2, max_logged_edits: 16 }, (edit opened) => {
    outcome = run(edit opened, Map.of_pairs([(Field.sounds, pattern)]), read, keep)
  })

  outcome
}

test "a rewrite leaves and counts what the model does, or changes nothing" (
  stored: Words,
  logged: Words,
  rule: model.Rule,
  first_sound: Piece,
  keep: Bool,
) {
  lexicon.create("d")
  add_all(stored, max_logged_edits: 0)
  add_all(logged, max_logged_edits: 16)
  before = listing()

  chosen: List<Piece> = [first_sound, :gap]
  words = Set.of((stored + logged).map(short => short.word())).keys()
  var after = Set<Text>(), changes = List<(Text, Text)>()
  for word in words.sorted_by(word => word.entry()) {
    sounds = if model.fits(chosen, word.sounds) { rule.rewritten(word.sounds) } else { word.sounds }
    if sounds.is_empty() {
      refused: Refused? = {
        _ = run_typed(rule, chosen, keep)
        none
      } catch Refused(reason) {
        some(reason)
      }

      expect refused == Refused.no_sounds(word.spelling[0].letter)
      expect listing() == before
      return
    }

    (old_line, new_line) = (model.line(word), model.line(Word { ..word, sounds }))
    after.add(new_line)
    if keep { after.add(old_line) }
    if new_line != old_line { changes.push((old_line, new_line)) }
  }

  outcome = run_typed(rule, chosen, keep)
  expect listing().sorted() == after.keys().sorted()
  expect outcome.changes.map(change => (change.before.line(), change.after.line())) == changes
  if keep {
    expect outcome.added == after.size - before.size
  } else {
    expect changes.size - outcome.added == before.size - after.size
  }
}
