// The three kinds of index differ only in the keys that they file a sequence under. Each is read in
// the same way: a probe finds every key that begins with it.
import ./entries { Entry, Field }
import ./symbols { Packed, have_no_tab, pack, packed }

part proofs/indexes

pub type Kind = forward | reversed | fragment

pub const fragment_size = 3

// An entry's position in the list that was indexed.
pub type Id = Size

// Whether a probe ought to find this sequence in an index of this kind.
pub spec fn finds(kind: Kind, probe: Str, symbols: [[u8]]) -> Bool {
  match kind {
    :forward => probe.bytes.is_prefix_of(packed(symbols))
    :reversed => probe.bytes.is_prefix_of(packed(symbols.reversed()))
    :fragment => any at in 0..=symbols.size - 3 { probe.bytes == packed(symbols[at..at + 3]) }
  }
}

// A fragment index is asked only for whole fragments.
pub spec fn is_whole(kind: Kind, probe: Str) -> Bool {
  kind is not :fragment or probe.bytes.count_of('\t') >= fragment_size
}

// How many of the entries a probe ought to find.
pub spec fn hits(entries: [Entry], field: Field, kind: Kind, probe: Str) -> Int {
  entries.count(entry => finds(kind, probe, entry.sequence(field)))
}

pub fn keys_of(kind: Kind, symbols: [Str]) -> List<Packed> {
  proved require have_no_tab(symbols)

  // A sequence has a key for every probe that ought to find it.
  claim every probe: Text {
    if finds(kind, probe, symbols) {
      any key in result { key.starts_with(probe) }
    }
  }

  // It has none for any other probe, and never two different ones for the same probe.
  claim every probe: Text {
    if is_whole(kind, probe) {
      finds_one_at_most(probe, result) and every key in result {
        if key.starts_with(probe) { finds(kind, probe, symbols) }
      }
    }
  }

  match kind {
    :forward => [pack(symbols)]
    :reversed => [pack(symbols.reversed())]
    :fragment => {
      count = max(symbols.size - fragment_size + 1, 0)
      keys = List.filled_by(count, at => pack(symbols[at..at + fragment_size]))
      prove every probe: Text {
        every at, key in keys {
          if is_whole(kind, probe) and key.starts_with(probe) { key == probe }
        }
      } by {
        whole_probe_is_key(symbols[at..at + fragment_size], probe)
      }

      keys
    }
  }
}

// Sorted keys come in three runs: those before a probe, those that it finds and those after it.
pub fn is_before(key: Str, probe: Str) -> Bool { key < probe }
pub fn is_after(key: Str, probe: Str) -> Bool { key > probe and not key.starts_with(probe) }

// The entries that are filed under one key, in ascending order and each only once.
pub data Group { key: Packed, ids: List<Id> }

pub type Index { pub readonly groups: List<Group> }
  claim every j in 0..@groups.size {
    every i in 0..j { @groups[i].key <= @groups[j].key }
  }

pub spec fn ids_in(groups: [Group]) -> [Id] { groups.flat_map(group => group.ids) }

pub spec fn Index.ids_under(self, probe: Str) -> [Id] {
  opaque
  ids_in(@groups.filter(group => group.key.starts_with(probe)))
}

// Whether these ids are a right answer to a probe, from an index of these entries.
pub spec fn is_answer(ids: [Id], entries: [Entry], field: Field, kind: Kind, probe: Str) -> Bool {
  (not is_whole(kind, probe) or ids.size == hits(entries, field, kind, probe))
    and (every id in ids { id < entries.size })
    and every id, entry in entries {
      if finds(kind, probe, entry.sequence(field)) { ids.has(id) }
    }
}

pub spec fn Index.is_of(self, entries: [Entry], field: Field, kind: Kind) -> Bool {
  opaque
  every probe: Text { is_answer(@ids_under(probe), entries, field, kind, probe) }
}

pub fn Index.new(entries: [Entry], field: Field, kind: Kind) -> Index {
  claim result.is_of(entries, field, kind) by { answers_every_probe(result, entries, field, kind) }

  // Every entry is filed under a key for each probe that ought to find it.
  claim every id, entry in entries {
    every probe: Text {
      if finds(kind, probe, entry.sequence(field)) {
        any group in result.groups { group.key.starts_with(probe) and group.ids.has(id) }
      }
    }
  }

  var filed: Filed = Map()
  for id, entry in entries {
    invariant every done in 0..id {
      every probe: Text {
        if finds(kind, probe, entries[done].sequence(field)) {
          any key: Text { key.starts_with(probe) and is_filed(filed, key, done) }
        }
      }
    }

    invariant every probe: Text {
      if is_whole(kind, probe) {
        filed_count(filed, probe) == hits(entries[..id], field, kind, probe)
      }
    }

    file_under(edit filed, keys_of(kind, entry.symbols(field)), id)
  }

  Index { groups: sorted_groups(filed) }
}

type Filed = Map<Packed, List<Id>>

spec fn is_filed(filed: Filed, key: Str, id: Int) -> Bool {
  filed.get(key) is some(ids) and any each in ids { each == id }
}

spec fn has_only_ids_below(filed: Filed, end: Int) -> Bool {
  every _, ids in filed {
    every id in ids { id < end }
  }
}

fn file_under(edit filed: Filed, keys: [Packed], id: Id) {
  proved require has_only_ids_below(filed, id)
  claim has_only_ids_below(filed, id + 1)
  claim every probe: Text {
    if finds_one_at_most(probe, keys) {
      filed_count(filed, probe)
        == filed_count(old filed, probe) + Int(keys.any(key => key.starts_with(probe)))
    }
  }

  claim every key in keys { is_filed(filed, key, id) }
  claim every key: Text {
    every other: Id {
      if is_filed(old filed, key, other) { is_filed(filed, key, other) }
    }
  }

  for at, key in keys {
    invariant every known, ids in filed { (ids.last() == id) == keys[..at].has(known) }
    invariant every probe: Text {
      if finds_one_at_most(probe, keys) {
        filed_count(filed, probe)
          == filed_count(old filed, probe) + Int(keys[..at].any(done => done.starts_with(probe)))
      }
    }

    invariant has_only_ids_below(filed, id + 1)
    invariant every done in keys[..at] { is_filed(filed, done, id) }
    invariant every known: Text {
      every other: Id {
        if is_filed(old filed, known, other) { is_filed(filed, known, other) }
      }
    }

    edit ids = filed.get_or_insert(key, [])
    if ids.last() != id { ids.push(id) }
  }
}

fn sorted_groups(filed: Filed) -> List<Group> {
  claim every j in 0..result.size {
    every i in 0..j { result[i].key <= result[j].key }
  }

  claim every key, ids in filed {
    any group in result { group.key == key and group.ids == ids }
  }

  claim every group in result { filed.get(group.key) == group.ids }
  claim every probe: Text { grouped_count(result, probe) == filed_count(filed, probe) }

  var groups = filed.map((key, ids) => Group { key, ids })
  groups.sort_by(group => group.key[..])
  groups
}

pub fn Index.find(self, probe: Str) -> [Group] {
  // It finds every key that begins with the probe.
  claim every group in @groups {
    if group.key.starts_with(probe) { result.has(group) }
  }

  claim ids_in(result) == @ids_under(probe)

  first = @groups.partition_point(group => is_before(group.key, probe))
  end = @groups.partition_point(group => not is_after(group.key, probe))
  proof run_is_found(self, probe, first, end)
  @groups[first..end]
}

// Two binary searches find the ends of the run of keys that begin with a probe, whether the keys
// are in memory or in a file.
pub proof fn run_is_found(index: Index, probe: Str, first: Int, end: Int) {
  spec groups = index.groups

  require 0 <= first <= groups.size, 0 <= end <= groups.size
  require first == 0 or is_before(groups[first - 1].key, probe)
  require first == groups.size or not is_before(groups[first].key, probe)
  require end == 0 or not is_after(groups[end - 1].key, probe)
  require end == groups.size or is_after(groups[end].key, probe)

  claim first <= end and ids_in(groups[first..end]) == index.ids_under(probe)
  claim every at, group in groups { group.key.starts_with(probe) == (first <= at < end) }

  prove groups[..first].filter(group => group.key.starts_with(probe)).is_empty()
  prove groups[end..].filter(group => group.key.starts_with(probe)).is_empty()
  prove groups[first..end].filter(group => group.key.starts_with(probe)) == groups[first..end]
}

pub fn Index.ids(self, probe: Str) -> List<Id> {
  claim result == @ids_under(probe)

  @find(probe).flat_map(group => copy group.ids)
}

// An entry counts once for each key of it that the probe finds, which is once if the probe is
// whole.
pub fn Index.count(self, probe: Str) -> Int {
  claim result == @ids_under(probe).size

  groups = @find(probe)
  proof sizes_add_up(groups)
  groups.sum(group => group.ids.size)
}

pub type Indexes = Map<(Field, Kind), Index>

pub spec fn are_of(all: Indexes, entries: [Entry]) -> Bool {
  every field: Field {
    every kind: Kind {
      all.get((field, kind)) is some(index) and index.is_of(entries, field, kind)
    }
  }
}

pub fn of_every_kind(entries: [Entry]) -> Indexes {
  claim are_of(result, entries)

  var all: Indexes = Map()
  for field in Field.all {
    for kind in Kind.all { all[(field, kind)] = Index(entries, field, kind) }
  }

  all
}
