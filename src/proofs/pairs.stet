// Why the table in pairs.stet has the best one or two offers, for every sum and every reach.
part of combination

spec fn is_by_reach(known: [Pair]) -> Bool {
  every j in 0..known.size {
    every i in 0..j { known[i].reach <= known[j].reach }
  }
}

spec fn Pairs.is_within(self, reach: Int) -> Bool {
  every _, known in @by_sum {
    every pair in known { pair.reach <= reach }
  }
}

// The table's answer for a sum, among the last `reach` offers.
spec fn Pairs.at(self, sum: Int, reach: Int) -> List<Offer>? {
  known = try @by_sum.get(sum)
  last_within(known, reach)
}

spec fn last_within(known: [Pair], reach: Int) -> List<Offer>? {
  claim every i in 0..known.size {
    if known[i].reach <= reach and every j in i + 1..known.size { known[j].reach > reach } {
      result == known[i].chosen
    }
  }

  claim if every pair in known { pair.reach > reach } { result is none }

  last = try known.last()
  if last.reach <= reach { last.chosen } else { last_within(known[..known.size - 1], reach) }
}

spec fn Pairs.matches(self, picked: [Offer], sum: Int, reach: Int) -> Bool {
  sum > @up_to or is_matched_by(picked, @at(sum, reach))
}

spec fn is_sound(best: List<Offer>?, offers: [Offer], sum: Int) -> Bool {
  if best is some(chosen) { pays(chosen, sum, 2) and is_among(chosen, offers) }
}

// It has the best answer for each sum, among these offers.
spec fn Pairs.solves(self, offers: [Offer]) -> Bool {
  every sum in 1..=@up_to {
    is_sound(@at(sum, offers.size), offers, sum) and is_best(@at(sum, offers.size), offers, sum, 2)
  }
}

spec fn Pairs.covers(self, offers: [Offer]) -> Bool {
  every at in 0..=offers.size { @solves(offers[at..]) }
}

// Partway through `add_first`, the shorter reaches are as they were, and the new one is no worse.
spec fn is_adding(before: Pairs, after: Pairs, offers: [Offer]) -> Bool {
  after.up_to == before.up_to and every sum in 1..=after.up_to {
    is_sound(after.at(sum, offers.size), offers, sum)
      and is_best(after.at(sum, offers.size), offers[1..], sum, 2)
      and every reach in 0..offers.size { after.at(sum, reach) == before.at(sum, reach) }
  }
}

proof fn begins_adding(pairs: Pairs, offers: [Offer]) {
  require not offers.is_empty(), pairs.covers(offers[1..]), pairs.is_within(offers.size - 1)
  claim is_adding(pairs, pairs, offers)
}

proof fn same_value_is_matched(
  pairs: Pairs,
  first: Offer,
  next: Offer,
  largest: Offer,
  reach: Int,
) {
  require first.value == next.value, first.expires <= next.expires
  require pairs.matches([first, largest], first.value + largest.value, reach)
  claim pairs.matches([next, largest], next.value + largest.value, reach)

  prove first.expires == next.expires or leads_on([first, largest], [next, largest], first.expires)

  if first.value + largest.value <= pairs.up_to
      and pairs.at(first.value + largest.value, reach) is some(best) {
    as_good_is_transitive(best, [first, largest], [next, largest])
  }
}

// One or two offers are all after the first, or else they're it alone or with one other.
proof fn small_pick_is_matched(pairs: Pairs, offers: [Offer], picked: [Offer], sum: Int) {
  require not offers.is_empty(),
    1 <= sum <= pairs.up_to,
    is_among(picked, offers),
    pays(picked, sum, 2)
  require is_best(pairs.at(sum, offers.size), offers[1..], sum, 2)
  require pairs.matches([offers[0]], offers[0].value, offers.size)
  require every i in 1..offers.size {
    pairs.matches([offers[i], offers[0]], offers[i].value + offers[0].value, offers.size)
  }

  claim is_matched_by(picked, pairs.at(sum, offers.size))

  if picked.find(offers[0]) is some(at) {
    rest = picked.without(at)
    prove is_among(rest, offers[1..])
    members_are_offers(rest, offers[1..])
    if rest.first() is some(other) and offers[1..].find(other) is some(i) {
      prove picked == [other, offers[0]] or picked == [offers[0], other]
      prove pairs.matches(
        [offers[i + 1], offers[0]],
        offers[i + 1].value + offers[0].value,
        offers.size,
      )
      prove every day: Int { due_on(picked, day) == due_on([other, offers[0]], day) }
      as_good_is_transitive(pairs.at(sum, offers.size) else [], [other, offers[0]], picked)
    } else {
      prove picked == [offers[0]]
    }
  } else {
    prove is_among(picked, offers[1..])
  }
}

proof fn ends_adding(before: Pairs, pairs: Pairs, offers: [Offer]) {
  require not offers.is_empty(), before.covers(offers[1..]), is_adding(before, pairs, offers)
  require pairs.matches([offers[0]], offers[0].value, offers.size)
  require every i in 1..offers.size {
    pairs.matches([offers[i], offers[0]], offers[i].value + offers[0].value, offers.size)
  }

  claim pairs.covers(offers)

  prove every sum in 1..=pairs.up_to {
    every picked: List<Offer> {
      if is_among(picked, offers) and pays(picked, sum, 2) {
        is_matched_by(picked, pairs.at(sum, offers.size))
      }
    }
  } by {
    small_pick_is_matched(pairs, offers, picked, sum)
  }
}
