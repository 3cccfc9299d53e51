// What it means for a combination to be the best. The search's claims are in these terms, which
// share no code with it, so that a slip in the search can't change them too.
part of combination

// Whether these are worth exactly the amount, and are no more than `most`.
spec fn pays(chosen: [Offer], amount: Int, most: Int) -> Bool {
  chosen.sum(offer => offer.value) == amount and chosen.size <= most
}

// Whether these can all be taken from the offers, without using one twice.
spec fn is_among(picked: [Offer], offers: [Offer]) -> Bool {
  every offer: Offer { picked.count_of(offer) <= offers.count_of(offer) }
}

// If any of the offers would pay the amount, there's a `best`, and it's at least as good.
spec fn is_best(best: List<Offer>?, offers: [Offer], amount: Int, most: Int) -> Bool {
  every picked: List<Offer> {
    if is_among(picked, offers) and pays(picked, amount, most) {
      best is some(chosen) and is_as_good(chosen, picked)
    }
  }
}

// The first has more of its value expiring sooner, or else the same value on every day and no more
// vouchers.
spec fn is_as_good(first: [Offer], second: [Offer]) -> Bool {
  is_sooner = any day: Int { leads_on(first, second, day) }
  is_level = every day: Int { due_on(first, day) == due_on(second, day) }
  is_sooner or (is_level and first.size <= second.size)
}

// Whether the two are level before this day, and the first has more value that expires on it.
spec fn leads_on(first: [Offer], second: [Offer], day: Int) -> Bool {
  due_on(first, day) > due_on(second, day) and every earlier: Int {
    if earlier < day { due_on(first, earlier) == due_on(second, earlier) }
  }
}

// The value that expires on this day.
spec fn due_on(offers: [Offer], day: Int) -> Int {
  offers.sum(offer => if offer.expires == day { offer.value } else { 0 })
}
