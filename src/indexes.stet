// The three kinds of index differ only in the keys that they file a sequence under. Each is read in
// the same way: a probe finds every key that begins with it.
import ./entries { Entry, Field }
import ./symbols { Packed, have_no_tab, pack, packed }

pub type Kind = forward | reversed | fragment

pub const fragment_size = 3

// An entry's position in the list that was indexed.
pub type Id = Size

// Whether a probe ought to find this sequence in an index of this kind.
pub spec fn finds(kind: Kind, probe: Str, symbols: [[u8]]) -> Bool {
  match kind {
    :forward => probe.bytes.is_prefix_of(packed(symbols))
    :reversed => probe.bytes.is_prefix_of(packed(symbols.reversed()))
    :fragment => any at in 0..=symbols.size - 3 { probe.bytes == packed(symbols[at..at + 3]) }
  }
}

pub fn keys_of(kind: Kind, symbols: [Str]) -> List<Packed> {
  proved require have_no_tab(symbols)

  // A sequence has a key for every probe that ought to find it.
  claim every probe: Text {
    if finds(kind, probe, symbols) {
      any key in result { key.starts_with(probe) }
    }
  }

  match kind {
    :forward => [pack(symbols)]
    :reversed => [pack(symbols.reversed())]
    :fragment => {
      count = max(symbols.size - fragment_size + 1, 0)
      List.filled_by(count, at => pack(symbols[at..at + fragment_size]))
    }
  }
}

// Sorted keys come in three runs: those before a probe, those that it finds and those after it.
pub fn is_before(key: Str, probe: Str) -> Bool { key < probe }
pub fn is_after(key: Str, probe: Str) -> Bool { key > probe and not key.starts_with(probe) }

// The entries that are filed under one key, in ascending order and each only once.
pub data Group { key: Packed, ids: List<Id> }

pub type Index { pub readonly groups: List<Group> }
  claim every j in 0..@groups.size {
    every i in 0..j { @groups[i].key <= @groups[j].key }
  }

pub fn Index.new(entries: [Entry], field: Field, kind: Kind) -> Index {
  // Every entry is filed under a key for each probe that ought to find it.
  claim every id, entry in entries {
    every probe: Text {
      if finds(kind, probe, entry.sequence(field)) {
        any group in result.groups { group.key.starts_with(probe) and group.ids.has(id) }
      }
    }
  }

  var filed: Filed = Map()
  for id, entry in entries {
    invariant every done in 0..id {
      every probe: Text {
        if finds(kind, probe, entries[done].sequence(field)) {
          any key: Text { key.starts_with(probe) and is_filed(filed, key, done) }
        }
      }
    }

    file_under(edit filed, keys_of(kind, entry.symbols(field)), id)
  }

  Index { groups: sorted_groups(filed) }
}

type Filed = Map<Packed, List<Id>>

spec fn is_filed(filed: Filed, key: Str, id: Int) -> Bool {
  filed.get(key) is some(ids) and any each in ids { each == id }
}

fn file_under(edit filed: Filed, keys: [Packed], id: Id) {
  claim every key in keys { is_filed(filed, key, id) }
  claim every key: Text {
    every other: Id {
      if is_filed(old filed, key, other) { is_filed(filed, key, other) }
    }
  }

  for at, key in keys {
    invariant every done in keys[..at] { is_filed(filed, done, id) }
    invariant every known: Text {
      every other: Id {
        if is_filed(old filed, known, other) { is_filed(filed, known, other) }
      }
    }

    edit ids = filed.get_or_insert(key, [])
    if ids.last() != id { ids.push(id) }
  }
}

fn sorted_groups(filed: Filed) -> List<Group> {
  claim every j in 0..result.size {
    every i in 0..j { result[i].key <= result[j].key }
  }

  claim every key, ids in filed {
    any group in result { group.key == key and group.ids == ids }
  }

  var groups = filed.map((key, ids) => Group { key, ids })
  groups.sort_by(group => group.key[..])
  groups
}

pub fn Index.find(self, probe: Str) -> [Group] {
  // It finds every key that begins with the probe.
  claim every group in @groups {
    if group.key.starts_with(probe) { result.has(group) }
  }

  rest = @groups[@groups.partition_point(group => is_before(group.key, probe))..]
  rest[..rest.partition_point(group => not is_after(group.key, probe))]
}

// An entry counts once for each key of it that the probe finds.
pub fn Index.count(self, probe: Str) -> Int { @find(probe).sum(group => group.ids.size) }

pub type Indexes = Map<(Field, Kind), Index>

pub fn of_every_kind(entries: [Entry]) -> Indexes {
  var all: Indexes = Map()
  for field in Field.all {
    for kind in Kind.all { all[(field, kind)] = Index(entries, field, kind) }
  }

  all
}
