// Chooses the vouchers that pay a prize.
//
// A combination is at most five vouchers that are worth exactly the prize. The best one takes as
// much of its value as it can from the soonest expiry date, then from the next date, and so on. Of
// those that tie, the one with the fewest vouchers is best.
part proofs/combination

import time
import ./terms { Amount }

pub const max_vouchers = 5

// The search's time grows with the fourth power of the number of different values, and other writes
// wait for it. With this many, and every one of them usable, it takes about 0.2 s.
pub const max_values = 100

// A voucher that the winner could be given.
pub data Offer { id: Text, value: Amount, expires: time.Date }

// How many vouchers a prize already has.
pub type Kept = Int where 0 <= it < max_vouchers

// Returns the best combination that's worth the amount and fits beside the vouchers that are kept,
// or none if there isn't one.
pub fn choose(offers: [Offer], amount: Amount, kept: Kept = 0) -> List<Offer>? {
  claim if result is some(chosen) { pays(chosen, amount, 5 - kept) and is_among(chosen, offers) }
  claim is_best(result, offers, amount, 5 - kept)

  best_of(offers.sorted_by(offer => (-offer.value, offer.expires)), amount, max_vouchers - kept)
}

// Offers' values and dates, an amount, and a number kept. That's all that a search depends on.
data Question { offers: List<(Amount, time.Date)>, amount: Amount, kept: Kept }

// Remembers searches, since one withdrawal may ask the same of 1,000 prizes. An answer has
// positions among the offers, so it still holds when other vouchers like them have moved up.
pub type Memo { answers: Map<Question, List<Size>?> = Map() }

pub fn Memo.new() -> Memo { Memo {} }

// Gives the same answer as `choose`.
pub fn Memo.choose(edit self, offers: [Offer], amount: Amount, kept: Kept) -> List<Offer>? {
  question = Question { offers: offers.map(offer => (offer.value, offer.expires)), amount, kept }
  positions = try @answers.get_or_insert_by(question, () => {
    chosen = try choose(offers, amount, kept)
    chosen.map(offer => offers.find(offer) else panic("a choice is among the offers"))
  })

  positions.map(at => offers[at])
}

spec fn pays(chosen: [Offer], amount: Int, most: Int) -> Bool {
  chosen.sum(offer => offer.value) == amount and chosen.size <= most
}

// Whether these can all be taken from the offers, without using one twice.
spec fn is_among(picked: [Offer], offers: [Offer]) -> Bool {
  every offer: Offer { picked.count_of(offer) <= offers.count_of(offer) }
}

// If any of the offers would pay the amount, there's a `best`, and it's at least as good.
spec fn is_best(best: List<Offer>?, offers: [Offer], amount: Int, most: Int) -> Bool {
  every picked: List<Offer> {
    if is_among(picked, offers) and pays(picked, amount, most) {
      best is some(chosen) and is_as_good(chosen, picked)
    }
  }
}

// The first has more of its value expiring sooner, or else the same value on every day and no more
// vouchers.
spec fn is_as_good(first: [Offer], second: [Offer]) -> Bool {
  is_sooner = any day: time.Date { leads_on(first, second, day) }
  is_level = every day: time.Date { due_on(first, day) == due_on(second, day) }
  is_sooner or (is_level and first.size <= second.size)
}

// Whether the two are level before this day, and the first has more value that expires on it.
spec fn leads_on(first: [Offer], second: [Offer], day: time.Date) -> Bool {
  due_on(first, day) > due_on(second, day) and every earlier: time.Date {
    if earlier < day { due_on(first, earlier) == due_on(second, earlier) }
  }
}

spec fn due_on(offers: [Offer], day: time.Date) -> Int {
  offers.sum(offer => if offer.expires == day { offer.value } else { 0 })
}

// Tries each value as the largest in the combination, and finds the rest among the offers after it.
// `offers` has the largest values first, and the soonest first among those of one value.
fn best_of(offers: [Offer], amount: Size, most: Size) -> List<Offer>? {
  proved require is_in_order(offers)
  claim if result is some(chosen) { pays(chosen, amount, most) and is_among(chosen, offers) }
  claim is_best(result, offers, amount, most)
  claim terminates

  if amount == 0 { return [] }

  var best: List<Offer>? = none, at = offers.partition_point(offer => offer.value > amount)
  while at < offers.size and offers[at].value * most >= amount {
    invariant if best is some(chosen) { pays(chosen, amount, most) and is_among(chosen, offers) }

    // Every combination is either still to be tried, or no better than the best so far.
    invariant every picked: List<Offer> {
      if is_among(picked, offers) and pays(picked, amount, most) {
        is_among(picked, offers[at..]) or is_matched_by(picked, best)
      }
    }

    largest = offers[at]
    others = offers[at + 1..]

    // allow(deep-input): `most` goes down from five.
    best_rest = best_of(others, amount - largest.value, most - 1)
    if best_rest is some(rest) {
      found = rest + [largest]
      spec tried = found
      if best is not some(earlier) or is_better(found, earlier) { best = found }
      prove every picked: List<Offer> {
        if is_as_good(tried, picked) { is_matched_by(picked, best) }
      } by {
        as_good_is_transitive(best else [], tried, picked)
      }
    }

    // Another voucher of this value expires no sooner, so it can't be a better start.
    count = 1 + others.partition_point(offer => offer.value == largest.value)
    prove every picked: List<Offer> {
      if is_among(picked, offers[at..]) and pays(picked, amount, most) {
        is_among(picked, offers[at + count..]) or is_matched_by(picked, best)
      }
    } by {
      first_is_best_start(picked, offers[at..], count, best_rest, amount, most)
    }

    at += count
  }

  prove every picked: List<Offer> {
    if is_among(picked, offers[at..]) { not pays(picked, amount, most) }
  } by {
    is_too_small(picked, offers[at..], amount, most)
  }

  best
}

// Compares two combinations of the same total. Adding one voucher to both doesn't change the
// answer, which is why `best_of` only needs the best way to make up the rest.
fn is_better(first: [Offer], second: [Offer]) -> Bool {
  claim if result { is_as_good(first, second) } else { is_as_good(second, first) }

  differences = (first.map(offer => offer.expires) + second.map(offer => offer.expires)).filter(
    day => value_expiring(first, day) != value_expiring(second, day)
  )
  prove every other: time.Date {
    differences.has(other) == (due_on(first, other) != due_on(second, other))
  }

  day = differences.min() else return first.size < second.size
  prove leads_on(first, second, day) or leads_on(second, first, day)
  value_expiring(first, day) > value_expiring(second, day)
}

fn value_expiring(offers: [Offer], day: time.Date) -> Int {
  claim result == due_on(offers, day)

  offers.sum(offer => if offer.expires == day { offer.value } else { 0 })
}
