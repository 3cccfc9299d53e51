// Chooses the vouchers that pay a prize.
//
// A combination is at most five vouchers that are worth exactly the prize. The best one takes as
// much of its value as it can from the soonest expiry date, then from the next date, and so on. Of
// those that tie, the one with the fewest vouchers is best.
//
// This file has the search, and pairs.stet the table that speeds it up. The terms of their claims
// are defined in proofs/best.stet.
part pairs, proofs/best, proofs/combination, proofs/pairs

import time
import ./terms { Amount }

pub const max_vouchers = 5

// The search's time grows with the cube of the number of different values, and other writes wait
// for it. With this many, and every one of them usable, it takes about 3 ms.
pub const max_values = 100

// A voucher that the winner could be given. `place` tells it from the others, and `expires` is the
// number of its day. The search copies and compares these many times, so they're just numbers.
pub data Offer { place: Size, value: Amount, expires: time.DayNumber }

// How many vouchers a prize already has.
pub type Kept = Int where 0 <= it < max_vouchers

// Returns the best combination that's worth the amount and fits beside the vouchers that are kept,
// or none if there isn't one.
pub fn choose(offers: [Offer], amount: Amount, kept: Kept = 0) -> List<Offer>? {
  claim if result is some(chosen) { pays(chosen, amount, 5 - kept) and is_among(chosen, offers) }
  claim is_best(result, offers, amount, 5 - kept)

  in_order = offers.sorted_by(offer => (-offer.value, offer.expires))
  most = max_vouchers - kept

  // The table is only asked for the two smallest vouchers, which have at most their share of the
  // amount. With three places or fewer, the search is quick without it.
  pairs = pairs_of(in_order, up_to: if most > 3 { 2 * amount / most } else { 0 })
  best_of(in_order, amount, most, pairs)
}

// Tries each value as the largest in the combination, and finds the rest among the offers after it.
// `offers` has the largest values first, and the soonest first among those of one value.
fn best_of(offers: [Offer], amount: Size, most: Size, pairs: Pairs) -> List<Offer>? {
  proved require is_in_order(offers) and pairs.covers(offers)
  claim if result is some(chosen) { pays(chosen, amount, most) and is_among(chosen, offers) }
  claim is_best(result, offers, amount, most)
  claim terminates

  if amount == 0 { return [] }

  // The table has what the loop below would find, and pairs.stet says why.
  if most == 2 and amount <= pairs.up_to { return pairs.best(amount, offers.size) }

  var best: List<Offer>? = none, at = offers.partition_point(offer => offer.value > amount)
  while at < offers.size and offers[at].value * most >= amount {
    invariant if best is some(chosen) { pays(chosen, amount, most) and is_among(chosen, offers) }

    // Every combination is either still to be tried, or no better than the best so far.
    invariant every picked: List<Offer> {
      if is_among(picked, offers) and pays(picked, amount, most) {
        is_among(picked, offers[at..]) or is_matched_by(picked, best)
      }
    }

    largest = offers[at]
    others = offers[at + 1..]

    // allow(deep-input): `most` goes down from five.
    best_rest = best_of(others, amount - largest.value, most - 1, pairs)
    spec tried_rest = best_rest
    if take best_rest is some(rest) {
      var found = rest
      found.push(largest)
      spec tried = found
      if best is not some(earlier) or is_better(found, earlier) { best = found }
      prove every picked: List<Offer> {
        if is_as_good(tried, picked) { is_matched_by(picked, best) }
      } by {
        as_good_is_transitive(best else [], tried, picked)
      }
    }

    // Another voucher of this value expires no sooner, so it can't be a better start.
    count = 1 + (others.find_where(offer => offer.value != largest.value) else others.size)
    prove every picked: List<Offer> {
      if is_among(picked, offers[at..]) and pays(picked, amount, most) {
        is_among(picked, offers[at + count..]) or is_matched_by(picked, best)
      }
    } by {
      first_is_best_start(picked, offers[at..], count, tried_rest, amount, most)
    }

    at += count
  }

  prove every picked: List<Offer> {
    if is_among(picked, offers[at..]) { not pays(picked, amount, most) }
  } by {
    is_too_small(picked, offers[at..], amount, most)
  }

  best
}

// ## Comparing combinations

// Compares two combinations of the same total. Adding one voucher to both doesn't change the
// answer, which is why `best_of` only needs the best way to make up the rest.
fn is_better(first: [Offer], second: [Offer]) -> Bool {
  claim if result { is_as_good(first, second) } else { is_as_good(second, first) }

  var day = Int.min_value()
  loop {
    invariant every other: Int {
      if other <= day { due_on(first, other) == due_on(second, other) }
    }

    decreases no_day - day

    day = min(next_expiry(first, day), next_expiry(second, day))
    if day == no_day { return first.size < second.size }

    lead = value_expiring(first, day) - value_expiring(second, day)
    if lead != 0 { return lead > 0 }
  }
}

const no_day = Int.max_value()

fn next_expiry(offers: [Offer], after: Int) -> Int {
  claim result > after or result == no_day
  claim every other: Int {
    if after < other and (other < result or result == no_day) { due_on(offers, other) == 0 }
  }

  var day = no_day
  for offer in offers {
    day = min(day, if offer.expires > after { offer.expires } else { no_day })
  }

  day
}

fn value_expiring(offers: [Offer], day: Int) -> Int {
  claim result == due_on(offers, day)

  offers.sum(offer => if offer.expires == day { offer.value } else { 0 })
}
