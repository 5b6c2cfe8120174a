// Why no match is lost between the indexes and the answer.
part of lexicon

// The entries by their ids. Those that were removed are still among them.
spec fn Lexicon.numbered(self, stored: [Entry]) -> [Entry] { stored + @recent.added.keys() }

// Whether a lookup finds whatever matches the query.
spec fn serves(lookup: Lookup, query: Query) -> Bool {
  query.get(lookup.field) is some(pattern)
    and finds_every_match(lookup.kind, lookup.probes, pattern)
}

spec fn are_found(ids: [Id], entries: [Entry], lookup: Lookup, probes: [Text]) -> Bool {
  (every id in ids { id < entries.size }) and every id, entry in entries {
    every probe in probes {
      if finds(lookup.kind, probe, entry.sequence(lookup.field)) { ids.has(id) }
    }
  }
}

proof fn one_more_probe(
  before: [Id],
  in_snapshot: [Id],
  in_log: [Id],
  after: [Id],
  stored: [Entry],
  added: [Entry],
  lookup: Lookup,
  done: Int,
) {
  require 0 <= done < lookup.probes.size
  require are_found(before, stored + added, lookup, lookup.probes[..done])
  require indexes.is_answer(in_snapshot, stored, lookup.field, lookup.kind, lookup.probes[done])
  require indexes.is_answer(in_log, added, lookup.field, lookup.kind, lookup.probes[done])
  require after == before + in_snapshot + in_log.map(id => stored.size + id)
  claim are_found(after, stored + added, lookup, lookup.probes[..done + 1])
}

spec fn has_every_match(ids: [Id], entries: [Entry], query: Query) -> Bool {
  (every id in ids { id < entries.size }) and every id, entry in entries {
    if is_wanted(query, entry) { ids.has(id) }
  }
}

proof fn lookup_has_every_match(ids: [Id], entries: [Entry], lookup: Lookup, query: Query) {
  require are_found(ids, entries, lookup, lookup.probes), serves(lookup, query)
  claim has_every_match(ids, entries, query)
}

spec fn are_rising(ids: [Id]) -> Bool {
  every j in 0..ids.size {
    every i in 0..j { ids[i] < ids[j] }
  }
}

// The entries with these ids that ought to pass the final check.
spec fn passing(entries: [Entry], recent: Recent, query: Query, ids: [Id]) -> [Entry] {
  id = ids.last() else return []
  earlier = passing(entries, recent, query, ids[..ids.size - 1])
  if entries.get(id) is some(entry) and not recent.removed.has(entry) and is_wanted(query, entry) {
    earlier + [entry]
  } else {
    earlier
  }
}

proof fn passing_has(entries: [Entry], recent: Recent, query: Query, ids: [Id]) {
  spec passed = passing(entries, recent, query, ids)

  require entries.all_distinct(entry => entry), are_rising(ids)

  claim passed.all_distinct(entry => entry)
  claim every entry in passed {
    not recent.removed.has(entry)
      and is_wanted(query, entry)
      and any id in ids { entries.get(id) == entry }
  }

  claim every id in ids {
    if entries.get(id) is some(entry)
        and not recent.removed.has(entry)
        and is_wanted(query, entry) {
      passed.has(entry)
    }
  }

  decreases ids.size

  if ids.size > 0 { passing_has(entries, recent, query, ids[..ids.size - 1]) }
}

spec fn are_the_matches(found: [Entry], stored: [Entry], edits: [Edit], query: Query) -> Bool {
  found.all_distinct(entry => entry) and every entry: Entry {
    found.has(entry) == (has_after(stored, edits, entry) and is_wanted(query, entry))
  }
}

proof fn passing_is_exact(lexicon: Lexicon, stored: [Entry], query: Query, ids: [Id]) {
  require are_ascending(stored), lexicon.recent.follows(stored, lexicon.edits())
  require are_rising(ids), has_every_match(ids, lexicon.numbered(stored), query)
  claim are_the_matches(
    passing(lexicon.numbered(stored), lexicon.recent, query, ids),
    stored,
    lexicon.edits(),
    query,
  )

  entries = lexicon.numbered(stored)
  unfold lexicon.recent.follows(stored, lexicon.edits())
  passing_has(entries, lexicon.recent, query, ids)
}
