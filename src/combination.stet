// Chooses the vouchers that pay a prize.
//
// A combination is at most five vouchers that are worth exactly the prize. The best one takes as
// much of its value as it can from the soonest expiry date, then from the next date, and so on. Of
// those that tie, the one with the fewest vouchers is best.
part proofs/combination

import time
import ./terms { Amount }

pub const max_vouchers = 5

// The search's time grows with the cube of the number of different values, and other writes wait
// for it. With this many, and every one of them usable, it takes about 3 ms.
pub const max_values = 100

// A voucher that the winner could be given. `place` tells it from the others, and `expires` is the
// number of its day. The search copies and compares these many times, so they're just numbers.
pub data Offer { place: Size, value: Amount, expires: time.DayNumber }

// How many vouchers a prize already has.
pub type Kept = Int where 0 <= it < max_vouchers

// Returns the best combination that's worth the amount and fits beside the vouchers that are kept,
// or none if there isn't one.
pub fn choose(offers: [Offer], amount: Amount, kept: Kept = 0) -> List<Offer>? {
  claim if result is some(chosen) { pays(chosen, amount, 5 - kept) and is_among(chosen, offers) }
  claim is_best(result, offers, amount, 5 - kept)

  in_order = offers.sorted_by(offer => (-offer.value, offer.expires))
  most = max_vouchers - kept

  // The smallest two have at most their share of the amount. A short search is quick without them.
  pairs = pairs_of(in_order, up_to: if most > 3 { 2 * amount / most } else { 0 })
  best_of(in_order, amount, most, pairs)
}

// All that a search depends on.
data Question { offers: List<Offer>, amount: Amount, kept: Kept }

// Remembers the latest searches, since one withdrawal may ask the same of 1,000 prizes. Offers have
// no ids, so an answer still holds when other vouchers like them have moved up.
pub type Memo { answers: Map<Question, List<Offer>?> = Map() }

// A question can take 12 KB, and a withdrawal has to work when memory is short.
const max_answers = 32

pub fn Memo.new() -> Memo { Memo {} }

// Gives the same answer as `choose`.
pub fn Memo.choose(edit self, offers: [Offer], amount: Amount, kept: Kept) -> List<Offer>? {
  if @answers.size > max_answers { @answers = Map() }
  @answers.get_or_insert_by(Question { offers, amount, kept }, () => choose(offers, amount, kept))
}

spec fn pays(chosen: [Offer], amount: Int, most: Int) -> Bool {
  chosen.sum(offer => offer.value) == amount and chosen.size <= most
}

// Whether these can all be taken from the offers, without using one twice.
spec fn is_among(picked: [Offer], offers: [Offer]) -> Bool {
  every offer: Offer { picked.count_of(offer) <= offers.count_of(offer) }
}

// If any of the offers would pay the amount, there's a `best`, and it's at least as good.
spec fn is_best(best: List<Offer>?, offers: [Offer], amount: Int, most: Int) -> Bool {
  every picked: List<Offer> {
    if is_among(picked, offers) and pays(picked, amount, most) {
      best is some(chosen) and is_as_good(chosen, picked)
    }
  }
}

// The first has more of its value expiring sooner, or else the same value on every day and no more
// vouchers.
spec fn is_as_good(first: [Offer], second: [Offer]) -> Bool {
  is_sooner = any day: Int { leads_on(first, second, day) }
  is_level = every day: Int { due_on(first, day) == due_on(second, day) }
  is_sooner or (is_level and first.size <= second.size)
}

// Whether the two are level before this day, and the first has more value that expires on it.
spec fn leads_on(first: [Offer], second: [Offer], day: Int) -> Bool {
  due_on(first, day) > due_on(second, day) and every earlier: Int {
    if earlier < day { due_on(first, earlier) == due_on(second, earlier) }
  }
}

spec fn due_on(offers: [Offer], day: Int) -> Int {
  offers.sum(offer => if offer.expires == day { offer.value } else { 0 })
}

// Tries each value as the largest in the combination, and finds the rest among the offers after it.
// `offers` has the largest values first, and the soonest first among those of one value.
fn best_of(offers: [Offer], amount: Size, most: Size, pairs: Pairs) -> List<Offer>? {
  proved require is_in_order(offers) and pairs.covers(offers)
  claim if result is some(chosen) { pays(chosen, amount, most) and is_among(chosen, offers) }
  claim is_best(result, offers, amount, most)
  claim terminates

  if amount == 0 { return [] }
  if most == 2 and amount <= pairs.up_to { return pairs.best(amount, offers.size) }

  var best: List<Offer>? = none, at = offers.partition_point(offer => offer.value > amount)
  while at < offers.size and offers[at].value * most >= amount {
    invariant if best is some(chosen) { pays(chosen, amount, most) and is_among(chosen, offers) }

    // Every combination is either still to be tried, or no better than the best so far.
    invariant every picked: List<Offer> {
      if is_among(picked, offers) and pays(picked, amount, most) {
        is_among(picked, offers[at..]) or is_matched_by(picked, best)
      }
    }

    largest = offers[at]
    others = offers[at + 1..]

    // allow(deep-input): `most` goes down from five.
    best_rest = best_of(others, amount - largest.value, most - 1, pairs)
    spec tried_rest = best_rest
    if take best_rest is some(rest) {
      var found = rest
      found.push(largest)
      spec tried = found
      if best is not some(earlier) or is_better(found, earlier) { best = found }
      prove every picked: List<Offer> {
        if is_as_good(tried, picked) { is_matched_by(picked, best) }
      } by {
        as_good_is_transitive(best else [], tried, picked)
      }
    }

    // Another voucher of this value expires no sooner, so it can't be a better start.
    count = 1 + (others.find_where(offer => offer.value != largest.value) else others.size)
    prove every picked: List<Offer> {
      if is_among(picked, offers[at..]) and pays(picked, amount, most) {
        is_among(picked, offers[at + count..]) or is_matched_by(picked, best)
      }
    } by {
      first_is_best_start(picked, offers[at..], count, tried_rest, amount, most)
    }

    at += count
  }

  prove every picked: List<Offer> {
    if is_among(picked, offers[at..]) { not pays(picked, amount, most) }
  } by {
    is_too_small(picked, offers[at..], amount, most)
  }

  best
}

// The best one or two offers for a sum, among the last `reach` offers.
data Pair { reach: Size, chosen: List<Offer> }

// Spares the search its two innermost loops. Each sum has a pair for every reach at which the best
// one changes, with the shortest reach first.
type Pairs { up_to: Size, by_sum: Map<Int, List<Pair>> = Map() }
  claim every _, known in @by_sum { is_by_reach(known) }

fn pairs_of(offers: [Offer], up_to: Size) -> Pairs {
  proved require is_in_order(offers)
  claim result.covers(offers)

  var pairs = Pairs { up_to }
  for at in reverse 0..offers.size {
    // The table grows from the smallest offers, and answers for every reach so far.
    invariant pairs.covers(offers[at..]) and pairs.is_within(offers.size - at)

    pairs.add_first(offers[at..])
  }

  pairs
}

// Adds the pairs that have the first offer, to those of the offers after it.
fn Pairs.add_first(edit self, offers: [Offer]) {
  proved require not offers.is_empty() and is_in_order(offers)
  proved require @covers(offers[1..]) and @is_within(offers.size - 1)
  claim @covers(offers) and @is_within(offers.size)

  (largest, reach) = (offers[0], offers.size)
  proof begins_adding(self, offers)
  @consider([largest], largest.value, reach)
  for at in 1..offers.size {
    invariant is_adding(old self, self, offers) and @is_within(reach)
    invariant @matches([largest], largest.value, reach)
    invariant every i in 1..at {
      @matches([offers[i], largest], offers[i].value + largest.value, reach)
    }

    // Another voucher of the same value expires no sooner.
    other = offers[at]
    if at == 1 or offers[at - 1].value != other.value {
      @consider([other, largest], other.value + largest.value, reach)
    } else {
      proof same_value_is_matched(self, offers[at - 1], other, largest, reach)
    }
  }

  proof ends_adding(old self, self, offers)
}

// A tie goes to the longer reach, which has the larger voucher, as it does in `best_of`.
fn Pairs.consider(edit self, found: [Offer], sum: Int, reach: Size) {
  proved require @is_within(reach)
  claim @is_within(reach) and @up_to == old @up_to
  claim @matches(found, sum, reach)
  claim every other: Int {
    every shorter: Int {
      if shorter < reach or other != sum { @at(other, shorter) == (old self).at(other, shorter) }
    }
  }

  claim @at(sum, reach) == found or @at(sum, reach) == (old self).at(sum, reach)
  claim every picked: List<Offer> {
    every other: Int {
      if (old self).matches(picked, other, reach) { @matches(picked, other, reach) }
    }
  }

  if sum > @up_to { return }

  edit known = @by_sum.get_or_insert(sum, [])
  if known.last() is some(last) and is_better(last.chosen, found) { return }
  known.push(Pair { reach, chosen: found })
}

fn Pairs.best(self, sum: Int, reach: Size) -> List<Offer>? {
  claim result == @at(sum, reach)

  known = try @by_sum.get(sum)
  pair = try known.get(known.partition_point(pair => pair.reach <= reach) - 1)
  var chosen = List<Offer>()
  chosen.reserve(max_vouchers)  // The search adds the larger ones.
  chosen.extend(pair.chosen)
  chosen
}

// Compares two combinations of the same total. Adding one voucher to both doesn't change the
// answer, which is why `best_of` only needs the best way to make up the rest.
fn is_better(first: [Offer], second: [Offer]) -> Bool {
  claim if result { is_as_good(first, second) } else { is_as_good(second, first) }

  var day = Int.min_value()
  loop {
    invariant every other: Int {
      if other <= day { due_on(first, other) == due_on(second, other) }
    }

    decreases no_day - day

    day = min(next_expiry(first, day), next_expiry(second, day))
    if day == no_day { return first.size < second.size }

    lead = value_expiring(first, day) - value_expiring(second, day)
    if lead != 0 { return lead > 0 }
  }
}

const no_day = Int.max_value()

fn next_expiry(offers: [Offer], after: Int) -> Int {
  claim result > after or result == no_day
  claim every other: Int {
    if after < other and (other < result or result == no_day) { due_on(offers, other) == 0 }
  }

  var day = no_day
  for offer in offers {
    day = min(day, if offer.expires > after { offer.expires } else { no_day })
  }

  day
}

fn value_expiring(offers: [Offer], day: Int) -> Int {
  claim result == due_on(offers, day)

  offers.sum(offer => if offer.expires == day { offer.value } else { 0 })
}
