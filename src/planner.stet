// Chooses which lookups to make, from how many ids each would read.
import ./lookups { Lookup }

// Fetching and checking one candidate takes about as long as reading this many ids from an index.
const ids_per_check = 64

// `count` is how many ids the index has under the lookup's probes.
pub data Offer { lookup: Lookup, count: Size }

// The chosen lookups are made in order, and a candidate has to be found by them all. If none is
// chosen, every entry is a candidate.
pub data Plan { chosen: List<Offer>, passed_over: List<Offer> }

// Starts from the lookup with the lowest count, and narrows its candidates by any other that's
// cheaper to read than they would be to check.
pub fn choose(offers: [Offer], entry_count: Size) -> Plan {
  // The planner makes up no lookup, so whatever it chooses finds every match.
  claim every offer in result.chosen { offers.has(offer) }
  claim every offer in result.passed_over { offers.has(offer) }

  // It scans only if no index has fewer ids to read than there are entries.
  claim result.chosen.is_empty() == every offer in offers { offer.count >= entry_count }
  claim if result.chosen.first() is some(first) {
    every offer in offers { first.count <= offer.count }
  }

  sorted = offers.sorted_by(offer => offer.count)
  if sorted.is_empty() or sorted[0].count >= entry_count {
    return Plan { chosen: [], passed_over: sorted }
  }

  var plan = Plan { chosen: [sorted[0]], passed_over: [] }
  for offer in sorted[1..] {
    is_cheap = offer.count < entry_count and offer.count / ids_per_check < sorted[0].count
    if is_cheap and not plan.chosen.any(made => implies(made.lookup, offer.lookup)) {
      plan.chosen.push(offer)
    } else {
      plan.passed_over.push(offer)
    }
  }

  plan
}

// Whether `other` only asks again for tokens that `made` asks for, as a prefix's fragments do.
fn implies(made: Lookup, other: Lookup) -> Bool {
  other.kind is :fragment
    and made.field == other.field
    and made.from <= other.from
    and other.to <= made.to
}
