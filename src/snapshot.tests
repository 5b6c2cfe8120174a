import system { FakeDisk }
import ./samples { Sequence, Word }
import ./symbols

with Fs, Disk, FileInfo, FileControl = FakeDisk.new()

fn here() -> io.Folder { io.Folder.open_to_read(".") }

fn stamp() -> Stamp {
  Stamp {
    generation: 7,
    origin: Origin { fingerprint: 9, replaced: edit_log.Head { generation: 6 } },
  }
}

fn save(entries: [Entry], page_size: PageSize) {
  io.save("snapshot", encode(entries, Map.of_pairs([("vowel", ["a", "i"])]), stamp(), page_size))
}

fn sorted_entries(words: [Word]) -> List<Entry> {
  Set.of(words.map(word => word.entry())).keys().sorted()
}

test "a snapshot holds its entries and classes" (words: List<Word>, other: Word) {
  entries = sorted_entries(words)
  save(entries, each(2, usual_page_size))
  var snapshot = open(here())
  expect snapshot.all_entries() == entries and entries.all(entry => snapshot.has(entry))
  expect snapshot.has(other.entry()) == entries.has(other.entry())
  expect snapshot.stamp == stamp() and snapshot.classes["vowel"] == ["a", "i"]
}

test "a stored index finds and counts what one in memory does" (words: List<Word>, part: Sequence) {
  entries = sorted_entries(words)
  save(entries, 2)
  var snapshot = open(here())
  for field in Field.all {
    for kind in Kind.all {
      for size in 1..=part.size {
        probe = symbols.pack(Word { spelling: part, sounds: part }.entry().symbols(field)[..size])
        index = Index(entries, field, kind)
        found = snapshot.find(field, kind, probe)
        expect found == index.find(probe).flat_map(group => copy group.ids)
        expect snapshot.count(field, kind, probe) == found.size
      }
    }
  }
}

test "a snapshot that's cut short doesn't open" {
  save(samples.listed(["cat\tk a t"]), 2)
  whole = io.read("snapshot")
  for size in 0..whole.size {
    Fs.files["snapshot"] = whole[..size]
    expect open(here()) fails pages.Damaged { .. }
  }
}

test "check notices an index that's whole but belongs to other entries" {
  ours = encode(samples.listed(["cat\tk a t"]), Map(), stamp(), 2)
  theirs = encode(samples.listed(["cot\tk o t"]), Map(), stamp(), 2)
  io.save("snapshot", ours)
  open(here()).check()

  first_index = read_contents(io.open("snapshot")).indexes[0].rows.bounds[0]
  io.save("snapshot", ours[..first_index] + theirs[first_index..])
  expect open(here()).check() fails pages.Damaged { .. }
}

test "check notices entries that are out of order or repeated" {
  save(samples.listed(["a\ta", "b\tb", each("b\tb", "b\ta", "a\tb")]), 2)
  expect open(here()).check() fails pages.Damaged { .. }
}
