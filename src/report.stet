// Words the plan of a search. Each line is a comment, so a search's whole output is a listing that
// can be loaded again.
import ./entries { Field }
import ./lexicon { Answer, Query }
import ./notation
import ./planner { Offer, Plan }

pub fn plan_text(query: Query, answer: Answer, entry_count: Size) -> Text {
  var text = ""
  if answer.plan.chosen.is_empty() { text.add("# scan every entry\n") }
  for offer in answer.plan.chosen { text.add("# use  {describe(offer, query)}\n") }
  for offer in answer.plan.passed_over { text.add("# skip {describe(offer, query)}\n") }
  for field, pattern in query {
    var named = Set<Text>()
    for at, token in pattern {
      if token is :class(class)
          and not is_looked_up(answer.plan, field, at)
          and named.add(class.name) {
        size = class.members.size.with_noun("member", "members")
        text.add("# leave [{class.name}] in {field.name} ({size}) for the final check\n")
      }
    }
  }

  entries = entry_count.with_noun("entry", "entries")
  text
    + "# checked {answer.checked.with_commas()} of {entries}, found {answer.matches.size.with_commas()}\n"
}

fn describe(offer: Offer, query: Query) -> Text {
  lookup = offer.lookup
  tokens = notation.show(lookup.field, query[lookup.field][lookup.from..lookup.to])
  keys = lookup.probes.size.with_noun("key", "keys")
  "{lookup.kind.name} index of {lookup.field.name}: {tokens} ({keys}, count {offer.count.with_commas()})"
}

fn is_looked_up(plan: Plan, field: Field, at: Size) -> Bool {
  plan.chosen.any(
    offer => offer.lookup.field == field and offer.lookup.from <= at < offer.lookup.to
  )
}
