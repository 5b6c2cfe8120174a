// Why the groups under a probe hold a right answer to it.
part of indexes

proof fn answers_every_probe(index: Index, entries: [Entry], field: Field, kind: Kind) {
  require every group in index.groups {
    every id in group.ids { id < entries.size }
  }

  require every id, entry in entries {
    every probe: Text {
      if finds(kind, probe, entry.sequence(field)) {
        any group in index.groups { group.key.starts_with(probe) and group.ids.has(id) }
      }
    }
  }

  claim index.is_of(entries, field, kind)
}
