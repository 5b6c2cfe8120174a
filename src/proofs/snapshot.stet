// Why a snapshot's lists stay in place as it's written, and why two rows bound a probe's ids.
part of snapshot

spec fn has_lists(image: [u8], contents: Contents, entries: [Entry]) -> Bool {
  has_list(image, contents.entries, entries)
    and every each in contents.indexes { has_index(image, each, entries) }
}

proof fn index_stays(image: [u8], longer: [u8], extents: IndexExtents, entries: [Entry]) {
  require image.is_prefix_of(longer), has_index(image, extents, entries)
  claim has_index(longer, extents, entries)
}

proof fn lists_stay(image: [u8], longer: [u8], contents: Contents, entries: [Entry]) {
  require image.is_prefix_of(longer), has_lists(image, contents, entries)
  claim has_lists(longer, contents, entries)

  prove every each in contents.indexes { has_index(longer, each, entries) } by {
    index_stays(image, longer, each, entries)
  }
}

// Where a row's ids begin, or for the position after the last row, where they all end.
spec fn start_of(rows: [Row], ids: [Id], at: Int) -> Int {
  if 0 <= at < rows.size { rows[at].ids_before } else { ids.size }
}

// Whether the two binary searches for a probe can end at `first` and `end`.
spec fn is_run(rows: [Row], probe: Str, first: Int, end: Int) -> Bool {
  0 <= first <= rows.size
    and 0 <= end <= rows.size
    and (first == 0 or indexes.is_before(rows[first - 1].key, probe))
    and (first == rows.size or not indexes.is_before(rows[first].key, probe))
    and (end == 0 or not indexes.is_after(rows[end - 1].key, probe))
    and (end == rows.size or indexes.is_after(rows[end].key, probe))
}

// Whether `ids[from..to]` is a right answer to the probe, for any entries that the lists index.
spec fn is_span(rows: [Row], ids: [Id], probe: Str, from: Int, to: Int) -> Bool {
  opaque
  every index: Index {
    if lay_out(rows, ids, index) {
      0 <= from <= to <= ids.size and ids[from..to] == index.ids_under(probe)
    }
  }
}

proof fn span_is_answer(
  rows: [Row],
  ids: [Id],
  entries: [Entry],
  field: Field,
  kind: Kind,
  probe: Str,
  from: Int,
  to: Int,
) {
  about are_index_of(rows, ids, entries, field, kind), is_span(rows, ids, probe, from, to)

  require are_index_of(rows, ids, entries, field, kind), is_span(rows, ids, probe, from, to)

  claim 0 <= from <= to <= ids.size and is_answer(ids[from..to], entries, field, kind, probe)
}

proof fn run_is_span(rows: [Row], ids: [Id], probe: Str, first: Int, end: Int) {
  require is_run(rows, probe, first, end)
  claim is_span(rows, ids, probe, start_of(rows, ids, first), start_of(rows, ids, end))

  from = start_of(rows, ids, first)
  to = start_of(rows, ids, end)
  prove every index: Index {
    if lay_out(rows, ids, index) {
      0 <= from <= to <= ids.size and ids[from..to] == index.ids_under(probe)
    }
  } by {
    indexes.run_is_found(index, probe, first, end)
  }
}
