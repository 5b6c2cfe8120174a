import ./indexes { Kind }

fn offer(kind: Kind, from: Size, to: Size, count: Size) -> Offer {
  Offer { lookup: Lookup { field: :sounds, kind, from, to, probes: [] }, count }
}

fn chosen_counts(offers: List<Offer>, entry_count: Size) -> List<Size> {
  plan = choose(offers, entry_count)
  expect plan.chosen.size + plan.passed_over.size == offers.size
  plan.chosen.map(each => each.count)
}

test "the lowest count comes first, and others are used while they're cheap" {
  offers = [offer(:forward, 0, 1, 640), offer(:reversed, 6, 7, 639), offer(:fragment, 2, 5, 10)]
  expect chosen_counts(offers, 5000) == [10, 639]
}

test "a lookup that finds nothing settles the search" {
  expect chosen_counts([offer(:forward, 0, 1, 1), offer(:reversed, 2, 3, 0)], 9) == [0]
}

test "a fragment of a chosen prefix isn't read" {
  offers = [offer(:forward, 0, 4, 5), offer(:fragment, 1, 4, 6), offer(:fragment, 2, 5, 7)]
  expect chosen_counts(offers, 99) == [5, 7]
}

test "it scans when no index would narrow the search" {
  expect chosen_counts([], 9) == []
  expect chosen_counts([offer(:forward, 0, 1, 9)], 9) == []
}
