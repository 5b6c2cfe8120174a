// Answers a query: counts its lookups, makes the ones that the planner chooses, and checks what's
// left.
part of lexicon

import ./entries { Field }
import ./indexes { Id, Indexes }
import ./lookups { Limit, Lookup }
import ./pages { Page }
import ./patterns { Token }
import ./planner { Offer, Plan }
import ./symbols

// An entry matches if each of these fields matches its pattern.
pub type Query = Map<Field, List<Token>>

pub type Method = indexes(Limit) | full_scan

// `checked` is how many entries reached the final check.
pub data Answer { plan: Plan, checked: Size, matches: List<Entry> }

// The logged edits, indexed just as the snapshot is. An added entry's id follows the stored ones.
data LoggedIndexes { added: Indexes, removed: Indexes }

fn is_match(query: Query, entry: Entry) -> Bool {
  query.all((field, pattern) => patterns.matches(pattern, entry.symbols(field)))
}

pub fn Lexicon.search(edit self, query: Query, method: Method) -> Answer {
  // Whatever an index says, only entries that pass the final check are returned.
  claim if succeeds {
    every entry in result.matches { is_match(query, entry) }
  }

  logged = LoggedIndexes {
    added: indexes.of_every_kind(@recent.added.keys()),
    removed: indexes.of_every_kind(@recent.removed.keys()),
  }

  offers = match method {
    :indexes(limit) => @offers(logged, query, limit)
    :full_scan => []
  }

  plan = planner.choose(offers, @entry_count())
  var found = @final_check(query, @candidates(logged, plan))
  found.matches.sort()
  Answer { plan, checked: found.checked, matches: found.matches }
}

// Returns every pronunciation of a word.
pub fn Lexicon.spelled(edit self, spelling: Str) -> List<Entry> {
  pattern = symbols.unpack(spelling).map(letter => Token.literal(letter))
  @search(Map.of_pairs([(Field.spelling, pattern)]), :indexes(1)).matches
}

fn Lexicon.offers(edit self, logged: LoggedIndexes, query: Query, limit: Limit) -> List<Offer> {
  var offers = List<Offer>()
  for field, pattern in query {
    for lookup in lookups.of_pattern(field, pattern, limit) {
      offers.push(Offer { count: @count(logged, lookup), lookup })
    }
  }

  offers
}

fn Lexicon.count(edit self, logged: LoggedIndexes, lookup: Lookup) -> Size {
  index = (lookup.field, lookup.kind)
  var count = 0
  for probe in lookup.probes {
    count += @snapshot.count(lookup.field, lookup.kind, probe)
    count += logged.added[index].count(probe) - logged.removed[index].count(probe)
  }

  count
}

// The ids come in no order, may repeat, and include those of removed entries.
fn Lexicon.find(edit self, logged: LoggedIndexes, lookup: Lookup) -> List<Id> {
  var found = List<Id>()
  for probe in lookup.probes {
    found.append(@snapshot.find(lookup.field, lookup.kind, probe))
    for group in logged.added[(lookup.field, lookup.kind)].find(probe) {
      for id in group.ids { found.push(@snapshot.entry_count() + id) }
    }
  }

  found
}

// Returns the ids that every chosen lookup finds, in order and each only once.
fn Lexicon.candidates(edit self, logged: LoggedIndexes, plan: Plan) -> List<Id> {
  if plan.chosen.is_empty() {
    return List.filled_by(@snapshot.entry_count() + @recent.added.size, id => id)
  }

  var ids = @find(logged, plan.chosen[0].lookup)
  for offer in plan.chosen[1..] {
    survivors = Set.of(ids)
    ids = @find(logged, offer.lookup).filter(id => survivors.has(id))
  }

  ids.sort_by_int(id => id)
  ids.dedup()
  ids
}

data Findings { checked: Size = 0, matches: List<Entry> = [] }

fn Findings.check(edit self, query: Query, entry: Entry) {
  @checked += 1
  if is_match(query, entry) { @matches.push(entry) }
}

// The ids are in order, so each page is read only once, and only one is held at a time.
fn Lexicon.final_check(self, query: Query, ids: [Id]) -> Findings {
  var found = Findings {}, page = Page<Entry> {}
  for id in ids {
    if id < @snapshot.entry_count() {
      if not page.has(id) { page = @snapshot.page_with(id) }
      entry = page.items[id - page.first]
      if not @recent.removed.has(entry) { found.check(query, entry) }
    } else {
      found.check(query, @recent.added.key_at(id - @snapshot.entry_count()))
    }
  }

  found
}
