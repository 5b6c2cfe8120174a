// Why a stored count, plus the added entries and less the removed ones, is the true count.
part of lexicon

spec fn net_count(stored: [Entry], recent: Recent, lookup: Lookup, probes: [Text]) -> Int {
  probes.sum(
    probe => indexes.hits(stored, lookup.field, lookup.kind, probe)
      + indexes.hits(recent.added.keys(), lookup.field, lookup.kind, probe)
      - indexes.hits(recent.removed.keys(), lookup.field, lookup.kind, probe)
  )
}

spec fn are_counted(offers: [Offer], stored: [Entry], recent: Recent) -> Bool {
  every offer in offers {
    offer.count == net_count(stored, recent, offer.lookup, offer.lookup.probes)
  }
}

proof fn once_each(entries: [Entry], entry: Entry) {
  require entries.all_distinct(each => each)
  claim entries.count_of(entry) == Int(entries.has(entry))
}

proof fn nothing_is_miscounted(recent: Recent, all: [Entry], stored: [Entry], edits: [Edit]) {
  require are_ascending(stored), recent.follows(stored, edits), is_dictionary(all, stored, edits)
  claim is_permutation(all + recent.removed.keys(), stored + recent.added.keys())
  claim all.size + recent.removed.size == stored.size + recent.added.size

  unfold recent.follows(stored, edits)
  prove every entry: Entry {
    all.count_of(entry) + recent.removed.keys().count_of(entry)
      == stored.count_of(entry) + recent.added.keys().count_of(entry)
  } by {
    once_each(all, entry)
    once_each(stored, entry)
  }
}

proof fn count_is_true(recent: Recent, all: [Entry], stored: [Entry], lookup: Lookup) {
  require is_permutation(all + recent.removed.keys(), stored + recent.added.keys())
  claim net_count(stored, recent, lookup, lookup.probes) == true_count(all, lookup)
}

proof fn counts_are_true(
  offers: [Offer],
  recent: Recent,
  all: [Entry],
  stored: [Entry],
  edits: [Edit],
) {
  require are_ascending(stored), recent.follows(stored, edits), is_dictionary(all, stored, edits)
  require are_counted(offers, stored, recent)
  claim every offer in offers { offer.count == true_count(all, offer.lookup) }

  nothing_is_miscounted(recent, all, stored, edits)
  prove every offer in offers { offer.count == true_count(all, offer.lookup) } by {
    count_is_true(recent, all, stored, offer.lookup)
  }
}
