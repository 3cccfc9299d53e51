// Why the search finds the best combination, though it skips most of them.
part of combination

// The largest values come first, and the soonest first among those of one value.
spec fn is_in_order(offers: [Offer]) -> Bool {
  every j in 0..offers.size {
    every i in 0..j {
      offers[i].value > offers[j].value
        or (offers[i].value == offers[j].value and offers[i].expires <= offers[j].expires)
    }
  }
}

spec fn is_matched_by(picked: [Offer], best: List<Offer>?) -> Bool {
  best is some(chosen) and is_as_good(chosen, picked)
}

proof fn as_good_is_transitive(a: [Offer], b: [Offer], c: [Offer]) {
  require is_as_good(a, b), is_as_good(b, c)
  claim is_as_good(a, c)
}

// Adding a voucher to each keeps the first as good, if its voucher expires no later.
proof fn adding_keeps_as_good(rest: [Offer], largest: Offer, picked: [Offer], at: Int) {
  require 0 <= at < picked.size, is_as_good(rest, picked.without(at))
  require largest.value == picked[at].value, largest.expires <= picked[at].expires
  claim is_as_good(rest + [largest], picked)

  middle = picked.without(at) + [largest]
  prove every day: Int {
    due_on(rest + [largest], day) == due_on(rest, day) + due_on([largest], day)
  }

  prove every day: Int {
    due_on(middle, day) == due_on(picked.without(at), day) + due_on([largest], day)
  }

  prove is_as_good(rest + [largest], middle)
  prove largest.expires == picked[at].expires or leads_on(middle, picked, largest.expires)
  prove is_as_good(middle, picked)
}

proof fn members_are_offers(picked: [Offer], offers: [Offer]) {
  require is_among(picked, offers)
  claim every offer in picked { offers.has(offer) }
}

// A few small offers can't reach a large amount.
proof fn is_too_small(picked: [Offer], offers: [Offer], amount: Int, most: Int) {
  require is_in_order(offers), is_among(picked, offers), amount > 0
  require offers.is_empty() or offers[0].value * most < amount
  claim not pays(picked, amount, most)

  if not offers.is_empty() {
    prove picked.sum(offer => offer.value) <= offers[0].value * picked.size
  }
}

// The first `count` offers have one value. A combination that has any of them is no better than
// the first one with the best way to make up the rest.
proof fn first_is_best_start(
  picked: [Offer],
  offers: [Offer],
  count: Int,
  rest: List<Offer>?,
  amount: Int,
  most: Int,
) {
  require is_in_order(offers), 1 <= count <= offers.size
  require every i in 0..count { offers[i].value == offers[0].value }
  require is_among(picked, offers), pays(picked, amount, most)
  require is_best(rest, offers[1..], amount - offers[0].value, most - 1)
  claim is_among(picked, offers[count..])
    or (rest is some(found) and is_as_good(found + [offers[0]], picked))

  if (picked.find(offers[0]) else picked.find_where(offer => offers[..count].has(offer)))
      is some(at) {
    prove is_among(picked.without(at), offers[1..])
    if rest is some(found) { adding_keeps_as_good(found, offers[0], picked, at) }
  }
}
