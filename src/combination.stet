// Chooses the vouchers that pay a prize.
//
// A combination is at most five vouchers that are worth exactly the prize. The best one takes as
// much of its value as it can from the soonest expiry date, then from the next date, and so on. Of
// those that tie, the one with the fewest vouchers is best.
import time
import ./terms { Amount }

pub const max_vouchers = 5

// The search's time grows with the fourth power of the number of different values, and other writes
// wait for it. With this many, and every one of them usable, it takes about 0.2 s.
pub const max_values = 100

// A voucher that the winner could be given.
pub data Offer { id: Text, value: Amount, expires: time.Date }

// Returns the best combination, or none if there isn't one.
pub fn choose(offers: [Offer], prize: Amount) -> List<Offer>? {
  claim if result is some(chosen) { pays(chosen, prize, max_vouchers) }

  best_of(offers.sorted_by(offer => (-offer.value, offer.expires)), prize, max_vouchers)
}

spec fn pays(chosen: [Offer], amount: Int, most: Int) -> Bool {
  chosen.sum(offer => offer.value) == amount and chosen.size <= most
}

// Tries each value as the largest in the combination, and finds the rest among the offers after it.
// `offers` has the largest values first, and the soonest first among those of one value.
fn best_of(offers: [Offer], amount: Size, most: Size) -> List<Offer>? {
  claim if result is some(chosen) { pays(chosen, amount, most) }
  claim terminates

  if amount == 0 { return [] }

  var best: List<Offer>? = none, at = offers.partition_point(offer => offer.value > amount)
  while at < offers.size and offers[at].value * most >= amount {
    largest = offers[at]
    others = offers[at + 1..]

    // allow(deep-input): `most` goes down from five.
    if best_of(others, amount - largest.value, most - 1) is some(rest) {
      found = rest + [largest]
      if best is not some(earlier) or is_better(found, earlier) { best = found }
    }

    // Another voucher of this value expires no sooner, so it can't be a better start.
    at += 1 + others.partition_point(offer => offer.value == largest.value)
  }

  best
}

// Compares two combinations of the same total. Adding one voucher to both doesn't change the
// answer, which is why `best_of` only needs the best way to make up the rest.
fn is_better(first: [Offer], second: [Offer]) -> Bool {
  differences = (first.map(offer => offer.expires) + second.map(offer => offer.expires)).filter(
    day => value_expiring(first, day) != value_expiring(second, day)
  )
  day = differences.min() else return first.size < second.size
  value_expiring(first, day) > value_expiring(second, day)
}

fn value_expiring(offers: [Offer], day: time.Date) -> Int {
  offers.sum(offer => if offer.expires == day { offer.value } else { 0 })
}
