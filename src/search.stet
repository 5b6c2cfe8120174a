// Answers a query: counts its lookups, makes the ones that the planner chooses, and checks what's
// left.
part of lexicon

import ./entries { Field }
import ./indexes { Id, Indexes, finds }
import ./lookups { Limit, Lookup, finds_every_match }
import ./pages { Page }
import ./patterns { Token }
import ./planner { Offer, Plan }
import ./symbols

// An entry matches if each of these fields matches its pattern.
pub type Query = Map<Field, List<Token>>

pub type Method = indexes(Limit) | full_scan

// `checked` is how many entries reached the final check.
pub data Answer { plan: Plan, checked: Size, matches: List<Entry> }

// The logged edits, indexed just as the snapshot is. An added entry's id follows the stored ones.
data LoggedIndexes { added: Indexes, removed: Indexes }

spec fn LoggedIndexes.are_of(self, recent: Recent) -> Bool {
  indexes.are_of(@added, recent.added.keys()) and indexes.are_of(@removed, recent.removed.keys())
}

pub spec fn is_wanted(query: Query, entry: Entry) -> Bool {
  opaque
  every field, pattern in query { patterns.is_match(pattern, entry.sequence(field)) }
}

// An entry counts once for each of the lookup's probes that finds it.
pub spec fn true_count(all: [Entry], lookup: Lookup) -> Int {
  lookup.probes.sum(probe => indexes.hits(all, lookup.field, lookup.kind, probe))
}

fn is_match(query: Query, entry: Entry) -> Bool {
  claim result == is_wanted(query, entry)

  query.all((field, pattern) => patterns.matches(pattern, entry.symbols(field)))
}

pub fn Lexicon.search(edit self, query: Query, method: Method) -> Answer {
  // Whatever an index says, only entries that pass the final check are returned.
  claim if succeeds {
    every entry in result.matches { is_wanted(query, entry) }
  }

  // **A search finds exactly the entries that match,** in order and each only once, whichever
  // lookups it makes.
  claim never uses files except [files.read]
  claim every image: List<u8> {
    every stored: List<Entry> {
      if succeeds and (old self).is_intact(image, stored) {
        are_ascending(result.matches) and every entry: Entry {
          result.matches.has(entry)
            == (has_after(stored, @edits(), entry) and is_wanted(query, entry))
        }
      }
    }
  }

  // **Every count shows every edit.** The plan has the counts that a full scan would give.
  claim every image: List<u8> {
    every stored: List<Entry> {
      every all: List<Entry> {
        if succeeds
            and (old self).is_intact(image, stored)
            and is_dictionary(all, stored, @edits()) {
          every offer in result.plan.chosen + result.plan.passed_over {
            offer.count == true_count(all, offer.lookup)
          }
        }
      }
    }
  } by {
    counts_are_true(result.plan.chosen + result.plan.passed_over, @recent, all, stored, @edits())
  }

  logged = LoggedIndexes {
    added: indexes.of_every_kind(@recent.added.keys()),
    removed: indexes.of_every_kind(@recent.removed.keys()),
  }

  offers = match method {
    :indexes(limit) => @offers(logged, query, limit)
    :full_scan => []
  }

  plan = planner.choose(offers, @entry_count())
  ids = @candidates(logged, proof_only(query), plan)
  var found = @final_check(query, ids)
  prove every stored: List<Entry> {
    if are_ascending(stored)
        and all_take_effect(stored, @edits())
        and has_every_match(ids, @numbered(stored), query) {
      are_the_matches(passing(@numbered(stored), @recent, query, ids), stored, @edits(), query)
    }
  } by {
    passing_is_exact(self, stored, query, ids)
  }

  found.matches.sort()
  Answer { plan, checked: found.checked, matches: found.matches }
}

// Returns every pronunciation of a word.
pub fn Lexicon.spelled(edit self, spelling: Str) -> List<Entry> {
  // `remove` takes what this finds, so it mustn't find any other word.
  claim every image: List<u8> {
    every stored: List<Entry> {
      if succeeds and (old self).is_intact(image, stored) {
        every entry: Entry {
          result.has(entry)
            == (has_after(stored, @edits(), entry)
              and entry.sequence(:spelling) == symbols.unpacked(spelling))
        }
      }
    }
  }

  letters = symbols.unpack(spelling)
  pattern = letters.map(letter => Token.literal(letter))
  query: Query = Map.of_pairs([(Field.spelling, pattern)])
  prove every entry: Entry {
    is_wanted(query, entry) == (entry.sequence(:spelling) == letters)
  } by {
    patterns.literals_match_themselves(query[Field.spelling], letters, entry.sequence(:spelling), 0)
  }

  @search(query, :indexes(1)).matches
}

fn Lexicon.offers(edit self, logged: LoggedIndexes, query: Query, limit: Limit) -> List<Offer> {
  proved require logged.are_of(@recent)
  claim if succeeds {
    every offer in result { serves(offer.lookup, query) }
  }

  claim every image: List<u8> {
    every stored: List<Entry> {
      if (old self).is_intact(image, stored) {
        fails io.Error
          or (succeeds and @is_intact(image, stored) and are_counted(result, stored, @recent))
      }
    }
  }

  var offers = List<Offer>()
  for field, pattern in query {
    for lookup in lookups.of_pattern(field, pattern, limit) {
      offers.push(Offer { count: @count(logged, lookup), lookup })
    }
  }

  offers
}

fn Lexicon.count(edit self, logged: LoggedIndexes, lookup: Lookup) -> Size {
  proved require lookup.has_whole_probes() and logged.are_of(@recent)
  claim every image: List<u8> {
    every stored: List<Entry> {
      if (old self).is_intact(image, stored) {
        fails io.Error
          or (succeeds
            and @is_intact(image, stored)
            and result == net_count(stored, @recent, lookup, lookup.probes))
      }
    }
  }

  index = (lookup.field, lookup.kind)
  var count = 0
  for done, probe in lookup.probes {
    invariant every image: List<u8> {
      every stored: List<Entry> {
        if (old self).is_intact(image, stored) {
          @is_intact(image, stored)
            and count == net_count(stored, @recent, lookup, lookup.probes[..done])
        }
      }
    }

    added = logged.added[index].count(probe)
    removed = logged.removed[index].count(probe)
    prove added == indexes.hits(@recent.added.keys(), lookup.field, lookup.kind, probe)
    prove removed == indexes.hits(@recent.removed.keys(), lookup.field, lookup.kind, probe)
    count += @snapshot.count(lookup.field, lookup.kind, probe) + added - removed
  }

  count
}

// The ids come in no order, may repeat, and include those of removed entries.
fn Lexicon.find(
  edit self,
  logged: LoggedIndexes,
  lookup: Lookup,
  query: ProofOnly<Query>,
) -> List<Id> {
  proved require logged.are_of(@recent) and serves(lookup, query)
  claim every image: List<u8> {
    every stored: List<Entry> {
      if (old self).is_intact(image, stored) {
        fails io.Error
          or (succeeds
            and @is_intact(image, stored)
            and has_every_match(result, @numbered(stored), query))
      }
    }
  }

  var found = List<Id>()
  for done, probe in lookup.probes {
    invariant every image: List<u8> {
      every stored: List<Entry> {
        if (old self).is_intact(image, stored) {
          @is_intact(image, stored)
            and are_found(found, @numbered(stored), lookup, lookup.probes[..done])
        }
      }
    }

    in_snapshot = @snapshot.find(lookup.field, lookup.kind, probe)
    in_log = logged.added[(lookup.field, lookup.kind)].ids(probe)
    first_added = @snapshot.entry_count()
    spec before = found
    found.extend(in_snapshot)
    found.append(in_log.map(id => first_added + id))
    prove every stored: List<Entry> {
      if stored.size == first_added
          and are_found(before, @numbered(stored), lookup, lookup.probes[..done])
          and indexes.is_answer(in_snapshot, stored, lookup.field, lookup.kind, probe) {
        are_found(found, @numbered(stored), lookup, lookup.probes[..done + 1])
      }
    } by {
      one_more_probe(before, in_snapshot, in_log, found, stored, @recent.added.keys(), lookup, done)
    }
  }

  prove every stored: List<Entry> {
    if are_found(found, @numbered(stored), lookup, lookup.probes) {
      has_every_match(found, @numbered(stored), query)
    }
  } by {
    lookup_has_every_match(found, @numbered(stored), lookup, query)
  }

  found
}

// Returns the ids that every chosen lookup finds, in order and each only once.
fn Lexicon.candidates(
  edit self,
  logged: LoggedIndexes,
  query: ProofOnly<Query>,
  plan: Plan,
) -> List<Id> {
  proved require logged.are_of(@recent)
  proved require every offer in plan.chosen { serves(offer.lookup, query) }
  claim if succeeds { are_rising(result) }
  claim every image: List<u8> {
    every stored: List<Entry> {
      if (old self).is_intact(image, stored) {
        fails io.Error
          or (succeeds
            and @is_intact(image, stored)
            and has_every_match(result, @numbered(stored), query))
      }
    }
  }

  if plan.chosen.is_empty() {
    return List.filled_by(@snapshot.entry_count() + @recent.added.size, id => id)
  }

  var ids = @find(logged, plan.chosen[0].lookup, query)
  for offer in plan.chosen[1..] {
    invariant every image: List<u8> {
      every stored: List<Entry> {
        if (old self).is_intact(image, stored) {
          @is_intact(image, stored) and has_every_match(ids, @numbered(stored), query)
        }
      }
    }

    survivors = Set.of(ids)
    ids = @find(logged, offer.lookup, query).filter(id => survivors.has(id))
  }

  ids.sort_by_int(id => id)
  ids.dedup()
  ids
}

data Findings { checked: Size = 0, matches: List<Entry> = [] }

fn Findings.check(edit self, query: Query, entry: Entry) {
  @checked += 1
  if is_match(query, entry) { @matches.push(entry) }
}

// The ids are in order, so each page is read only once, and only one is held at a time.
fn Lexicon.final_check(self, query: Query, ids: [Id]) -> Findings {
  claim if succeeds {
    every entry in result.matches { is_wanted(query, entry) }
  }

  claim every image: List<u8> {
    every stored: List<Entry> {
      if @is_intact(image, stored) and has_every_match(ids, @numbered(stored), query) {
        fails io.Error
          or (succeeds and result.matches == passing(@numbered(stored), @recent, query, ids))
      }
    }
  }

  var found = Findings {}, page = Page<Entry> {}
  for done, id in ids {
    invariant every entry in found.matches { is_wanted(query, entry) }
    invariant every image: List<u8> {
      every stored: List<Entry> {
        if @is_intact(image, stored) and has_every_match(ids, @numbered(stored), query) {
          page.is_part_of(stored)
            and found.matches == passing(@numbered(stored), @recent, query, ids[..done])
        }
      }
    }

    if id < @snapshot.entry_count() {
      if not page.has(id) { page = @snapshot.page_with(id) }
      entry = page.items[id - page.first]
      if not @recent.removed.has(entry) { found.check(query, entry) }
    } else {
      found.check(query, @recent.added.key_at(id - @snapshot.entry_count()))
    }
  }

  found
}
