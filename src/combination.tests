import random
import tasks
import ./search_memo { Memo }

// Each voucher is its value and the day on which it expires.
fn offers_of(vouchers: [(Int, Int)]) -> List<Offer> {
  var offers = List<Offer>()
  for i, (value, day) in vouchers { offers.push(Offer { place: i, value, expires: day }) }

  offers
}

fn paid(prize: Amount, vouchers: [(Int, Int)]) -> List<(Int, Int)>? {
  chosen = try choose(offers_of(vouchers), prize)
  chosen.map(offer => (Int(offer.value), Int(offer.expires))).sorted()
}

test "a prize is paid exactly or not at all" {
  expect paid(10, []) is none
  expect paid(10, [(20, 1)]) is none
  expect paid(10, [(5, 1)]) is none
  expect paid(60, [(50, 1), (20, 2), (20, 2), (20, 2)]) == [(20, 2), (20, 2), (20, 2)]
}

test "a prize is at most five vouchers" {
  expect paid(50, List.filled(6, (10, 1))) == List.filled(5, (10, 1))
  expect paid(60, List.filled(6, (10, 1))) is none
}

test "the vouchers that expire soonest go first" {
  expect paid(10, [(10, 3), (10, 1), (10, 2)]) == [(10, 1)]
  expect paid(20, [(20, 2), (10, 1), (10, 3)]) == [(10, 1), (10, 3)]
  expect paid(30, [(10, 1), (20, 2), (25, 1), (5, 9)]) == [(5, 9), (25, 1)]
}

test "where expiry doesn't decide, fewer vouchers are better" {
  expect paid(20, [(10, 1), (10, 1), (20, 1)]) == [(20, 1)]
  expect paid(30, [(10, 1), (10, 2), (10, 2), (20, 2)]) == [(10, 1), (20, 2)]
}

type Value = Int where 1 <= it <= 7
type Day = Int where 0 <= it <= 3
type Prize = Int where 1 <= it <= 24
type Stock = List<(Value, Day)> where it.size <= 10

// The value that expires on each day, and then fewness. A higher score is better.
fn score(offers: [Offer]) -> List<Int> {
  var by_day = List.filled(4, 0)
  for offer in offers { by_day[offer.expires] += offer.value }
  by_day + [-offers.size]
}

test "the choice is as good as the best of all subsets" (stock: Stock, prize: Prize) {
  offers = offers_of(stock.map(((value, day)) => (Int(value), Int(day))))
  var subsets: List<List<Offer>> = [[]]
  for offer in offers { subsets += subsets.map(subset => subset + [offer]) }
  subsets.retain(subset => subset.size <= 5 and subset.sum(offer => offer.value) == prize)

  chosen = choose(offers, prize)
  expect chosen.map(some_offers => score(some_offers)) == subsets.map(subset => score(subset)).max()
  if chosen is some(some_offers) {
    expect subsets.has(some_offers.sorted_by(offer => offer.place))
  }
}

// Small ranges make it likely that two questions differ in just one part.
type Small = Int where 1 <= it <= 2
type SmallStock = List<(Small, Small)> where it.size <= 3

test "a remembered search gives the same answer" (stocks: List<SmallStock>) {
  var memo = Memo()
  for stock in stocks.first_items(20) {
    offers = offers_of(stock.map(((value, day)) => (Int(value), Int(day))))
    for amount in 1..=4 {
      for kept in 2..=4 {
        expect memo.choose(offers, amount, kept) == choose(offers, amount, kept)
      }
    }
  }
}

type Places = Int where 1 <= it <= 5
type TiedStock = List<(Value, Small)> where it.size <= 10

// Which of the equally good combinations is chosen decides whose vouchers are given.
test "of combinations that tie, the one with the largest and first offers is chosen" (
  stock: TiedStock,
  places: Places,
) {
  offers = offers_of(stock.map(((value, day)) => (Int(value), Int(day))))
  in_order = offers.sorted_by(offer => (-offer.value, offer.expires))
  var subsets: List<List<Int>> = [[]]
  for at in 0..in_order.size { subsets += subsets.map(subset => subset + [at]) }
  candidates = subsets.sorted().map(subset => subset.map(at => in_order[at]))
  for prize in 1..=24 {
    paying = candidates.filter(it => it.size <= places and it.sum(offer => offer.value) == prize)
    best = paying.map(it => score(it)).max()
    chosen = choose(offers, prize, kept: 5 - places)
    expect chosen.map(it => it.reversed()) == paying.first_where(it => score(it) == best)
  }
}

// ## Speed

// Close values have many combinations to compare, and scattered ones have many that miss.
table Spacing | step: Int | jitter: Int {
  even        | 100       | 1
  close       | 30        | 30
  scattered   | 10_000    | 10_000
}

type Steps = Int where 100 <= it <= 400  // The most combinations add up to 250.

// A withdrawal may search 1,000 times in its ten seconds. A test's CPU time is counted in calls and
// loop passes, so this limit is the same on any machine. It's about 5 ms of real time.
test "a search of 100 values is quick, whatever they are" (seed: u32, steps: Steps) {
  set_time_limit(120s)
  var rng = random.new(seed)
  for spacing in Spacing.all {
    (floor, days) = ([0, 200][rng.below(2)], [1, 2, 340][rng.below(3)])
    values =
      List.filled_by(max_values, i => (floor + i + 1) * spacing.step + rng.below(spacing.jitter))
    offers = offers_of(values.flat_map(value => List.filled_by(5, _ => (value, rng.below(days)))))
    prize = (5 * floor + steps) * spacing.step
    tasks.isolated(limits: tasks.Limits { cpu: :total(40ms) }, () => { _ = choose(offers, prize) })
  }
}
