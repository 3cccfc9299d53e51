// A table of the best one or two offers for each sum, which saves the search its two innermost
// loops.
//
// It gives the same answer as those loops, for these reasons:
// - The search only moves forward through one sorted list. So with two places left, it always asks
//   about the offers at the end of that list. Their number is the *reach*, and the answer depends
//   on nothing but the reach and the sum.
// - Making the reach one longer adds one offer, at the front. The best answer then either leaves
//   that offer out and stays as it was, or is that offer alone or with one other.
// - So the table is built from the shortest reach to the longest. It tries just those new
//   candidates at each, and compares them by `is_better`, as the search does.
//
// That the answer is a best one is proved. That it's the same one of those that tie is only tested.
part of combination

// The best one or two offers for a sum, among the last `reach` offers.
data Pair { reach: Size, chosen: List<Offer> }

// Each sum from 1 to `up_to` has a pair for every reach at which its best one changes, with the
// shortest reach first.
type Pairs { up_to: Size, by_sum: Map<Int, List<Pair>> = Map() }
  claim every _, known in @by_sum { is_by_reach(known) }

fn pairs_of(offers: [Offer], up_to: Size) -> Pairs {
  proved require is_in_order(offers)
  claim result.covers(offers)

  var pairs = Pairs { up_to }
  for at in reverse 0..offers.size {
    // The table grows from the smallest offers, and answers for every reach so far.
    invariant pairs.covers(offers[at..]) and pairs.is_within(offers.size - at)

    pairs.add_first(offers[at..])
  }

  pairs
}

// Adds the pairs that have the first offer, to those of the offers after it.
fn Pairs.add_first(edit self, offers: [Offer]) {
  proved require not offers.is_empty() and is_in_order(offers)
  proved require @covers(offers[1..]) and @is_within(offers.size - 1)
  claim @covers(offers) and @is_within(offers.size)

  (largest, reach) = (offers[0], offers.size)
  proof begins_adding(self, offers)
  @consider([largest], largest.value, reach)
  for at in 1..offers.size {
    invariant is_adding(old self, self, offers) and @is_within(reach)
    invariant @matches([largest], largest.value, reach)
    invariant every i in 1..at {
      @matches([offers[i], largest], offers[i].value + largest.value, reach)
    }

    // Another voucher of the same value expires no sooner.
    other = offers[at]
    if at == 1 or offers[at - 1].value != other.value {
      @consider([other, largest], other.value + largest.value, reach)
    } else {
      proof same_value_is_matched(self, offers[at - 1], other, largest, reach)
    }
  }

  proof ends_adding(old self, self, offers)
}

// Records the candidate, unless the sum already has a better one. So a tie goes to the longer
// reach, which has the larger voucher, as it does in `best_of`.
fn Pairs.consider(edit self, found: [Offer], sum: Int, reach: Size) {
  proved require @is_within(reach)
  claim @is_within(reach) and @up_to == old @up_to
  claim @matches(found, sum, reach)
  claim every other: Int {
    every shorter: Int {
      if shorter < reach or other != sum { @at(other, shorter) == (old self).at(other, shorter) }
    }
  }

  claim @at(sum, reach) == found or @at(sum, reach) == (old self).at(sum, reach)
  claim every picked: List<Offer> {
    every other: Int {
      if (old self).matches(picked, other, reach) { @matches(picked, other, reach) }
    }
  }

  if sum > @up_to { return }

  edit known = @by_sum.get_or_insert(sum, [])
  if known.last() is some(last) and is_better(last.chosen, found) { return }
  known.push(Pair { reach, chosen: found })
}

// Returns the last pair that was recorded for the sum, at this reach or a shorter one.
fn Pairs.best(self, sum: Int, reach: Size) -> List<Offer>? {
  claim result == @at(sum, reach)

  known = try @by_sum.get(sum)
  pair = try known.get(known.partition_point(pair => pair.reach <= reach) - 1)
  var chosen = List<Offer>()
  chosen.reserve(max_vouchers)  // The search adds the larger ones.
  chosen.extend(pair.chosen)
  chosen
}
