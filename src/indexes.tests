import ./samples { Sequence, Word }

fn found(index: Index, probe: [Str]) -> List<Id> {
  index.find(pack(probe)).flat_map(group => copy group.ids).sorted()
}

test "each kind of index finds its own part of a word" {
  entries = samples.listed(["chat\ttʃ a t", "tat\tt a t", "itch\tɪ tʃ", "tatat\tt a t a t"])
  expect found(Index(entries, :sounds, :forward), ["t"]) == [1, 3]
  expect found(Index(entries, :sounds, :reversed), ["t", "a"]) == [0, 1, 3]
  expect found(Index(entries, :sounds, :reversed), ["ʃ"]) == []
  expect found(Index(entries, :sounds, :fragment), ["t", "a", "t"]) == [1, 3]
  expect found(Index(entries, :spelling, :fragment), ["t", "c", "h"]) == [2]
}

test "a probe finds the words that begin or end with it" (words: List<Word>, part: Sequence) {
  entries = words.map(word => word.entry())
  probe = part.first_items(each(1, 2, 6)).map(symbol => symbol.sound)
  var beginning = List<Id>(), ending = List<Id>()
  for id, word in words {
    sounds = word.sounds.map(symbol => symbol.sound)
    if sounds.starts_with(probe) { beginning.push(id) }
    if sounds.ends_with(probe) { ending.push(id) }
  }

  expect found(Index(entries, :sounds, :forward), probe) == beginning
  expect found(Index(entries, :sounds, :reversed), probe.reversed()) == ending
  expect Index(entries, :sounds, :forward).count(pack(probe)) == beginning.size
}
