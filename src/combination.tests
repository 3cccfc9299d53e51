// Each voucher is its value and the day on which it expires.
fn offers_of(vouchers: [(Int, Int)]) -> List<Offer> {
  var offers = List<Offer>()
  for i, (value, day) in vouchers {
    offers.push(Offer { id: "{i}", value, expires: time.Date.from_day_number(day) })
  }

  offers
}

fn paid(prize: Amount, vouchers: [(Int, Int)]) -> List<(Int, Int)>? {
  chosen = try choose(offers_of(vouchers), prize)
  chosen.map(offer => (Int(offer.value), Int(offer.expires.day_number()))).sorted()
}

test "a prize is paid exactly or not at all" {
  expect paid(10, []) is none
  expect paid(10, [(20, 1)]) is none
  expect paid(10, [(5, 1)]) is none
  expect paid(60, [(50, 1), (20, 2), (20, 2), (20, 2)]) == [(20, 2), (20, 2), (20, 2)]
}

test "a prize is at most five vouchers" {
  expect paid(50, List.filled(6, (10, 1))) == List.filled(5, (10, 1))
  expect paid(60, List.filled(6, (10, 1))) is none
}

test "the vouchers that expire soonest go first" {
  expect paid(10, [(10, 3), (10, 1), (10, 2)]) == [(10, 1)]
  expect paid(20, [(20, 2), (10, 1), (10, 3)]) == [(10, 1), (10, 3)]
  expect paid(30, [(10, 1), (20, 2), (25, 1), (5, 9)]) == [(5, 9), (25, 1)]
}

test "where expiry doesn't decide, fewer vouchers are better" {
  expect paid(20, [(10, 1), (10, 1), (20, 1)]) == [(20, 1)]
  expect paid(30, [(10, 1), (10, 2), (10, 2), (20, 2)]) == [(10, 1), (20, 2)]
}

type Value = Int where 1 <= it <= 7
type Day = Int where 0 <= it <= 3
type Prize = Int where 1 <= it <= 24
type Stock = List<(Value, Day)> where it.size <= 10

// The value that expires on each day, and then fewness. A higher score is better.
fn score(offers: [Offer]) -> List<Int> {
  var by_day = List.filled(4, 0)
  for offer in offers { by_day[offer.expires.day_number()] += offer.value }
  by_day + [-offers.size]
}

test "the choice is as good as the best of all subsets" (stock: Stock, prize: Prize) {
  offers = offers_of(stock.map(((value, day)) => (Int(value), Int(day))))
  var subsets: List<List<Offer>> = [[]]
  for offer in offers { subsets += subsets.map(subset => subset + [offer]) }
  subsets.retain(subset => subset.size <= 5 and subset.sum(offer => offer.value) == prize)

  chosen = choose(offers, prize)
  expect chosen.map(some_offers => score(some_offers)) == subsets.map(subset => score(subset)).max()
  if chosen is some(some_offers) { expect subsets.has(some_offers.sorted_by(offer => offer.id)) }
}

// Small ranges make it likely that two questions differ in just one part.
type Small = Int where 1 <= it <= 2
type SmallStock = List<(Small, Small)> where it.size <= 3

test "a remembered search gives the same answer, whatever the ids" (stocks: List<SmallStock>) {
  var memo = Memo()
  for i, stock in stocks.first_items(20) {
    plain = offers_of(stock.map(((value, day)) => (Int(value), Int(day))))
    offers = plain.map(offer => Offer { ..offer, id: "{i}.{offer.id}" })
    for amount in 1..=4 {
      for kept in 2..=4 {
        expect memo.choose(offers, amount, kept) == choose(offers, amount, kept)
      }
    }
  }
}
