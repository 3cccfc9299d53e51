// Compares `reserve` with a search of every voucher in the tables, so that a slip in narrowing the
// stock to a few offers can't refuse a payable prize, or pass over a sooner voucher.
import ./plain_choice { Piece, best_rank, rank }
import ./tables { award_of, one_day_each, put_batch, terms_of }

// Prizes are in euros, for DE. The others sort next to that in an index.
table Market   | currency: Str | regions: Str {
  home         | "EUR"         | "DE"
  listed_first | "EUR"         | "DE FR"
  listed_last  | "EUR"         | "AT D DE"
  nearby       | "EUR"         | "D DE-BY"
  dollars      | "USD"         | "DE"
}

type Value = Int where 1 <= it <= 4
type Day = Int where 1 <= it <= 5
type Count = Int where 1 <= it <= 7
data Lot { market: Market, value: Value, day: Day, count: Count }

fn stock_of(lots: [Lot]) -> State {
  var state = State {}
  for i, lot in lots {
    regions = lot.market.regions.words().map(region => "{region}")
    terms = terms_of(lot.value, lot.day, lot.market.currency, regions)
    put_batch(edit state, "{i}", terms, lot.count, sponsor: "{i % 2}")
  }

  state
}

fn lot_of(lots: [Lot], voucher: Voucher) -> Lot {
  lots[voucher.batch.to_int() else panic("a batch's id is its position")]
}

// Registers a prize, and expects it to get the best combination, or be refused if there's none.
fn check_prize(edit state: State, lots: [Lot], id: Str, value: Amount, hour: Int) {
  var usable = Map<Text, Piece>()
  for (voucher_id, voucher) in state.vouchers.all().to_list() {
    lot = lot_of(lots, voucher)
    is_suitable = lot.market is :home | :listed_first | :listed_last and lot.day * 24 >= hour + 48
    if is_suitable and voucher.custody is :in_stock {
      usable[voucher_id] = Piece { value: lot.value, day: lot.day }
    }
  }

  award = award_of(value)
  now = Moment.epoch() + 1h * hour
  best = best_rank(usable.values(), value) else {
    expect reserve(edit state, id, award, one_day_each, now) fails error.Error { status: 409, .. }
    expect not state.prizes.has(id)
    return
  }

  reserve(edit state, id, award, one_day_each, now)
  given = state.vouchers.all().to_list().filter(((_, voucher)) => voucher.custody == :held(id))
  expect given.all(((voucher_id, _)) => usable.has(voucher_id))
  expect rank(given.map(((voucher_id, _)) => usable[voucher_id])) == best
}

type Lots = List<Lot> where it.size <= 10
type PrizeValue = Int where 1 <= it <= 21
type Hour = Int where 0 <= it <= 25
type Prizes = List<(PrizeValue, Hour)> where 1 <= it.size <= 6

// Each prize meets the batches that the earlier ones have emptied or broken into.
test "each prize gets the best combination in the whole stock" (lots: Lots, prizes: Prizes) {
  var state = stock_of(lots)
  for i, (value, hour) in prizes { check_prize(edit state, lots, "p{i}", value, hour) }
}

// Takes every voucher into a prize, and then frees it as if memory were full.
fn return_all(edit state: State, batch: Str, lot: Lot) {
  award = award_of(lot.value)
  (id, at) = ("cheat {batch}", Moment.epoch())
  state.prizes.insert(id, Prize { award, registered_at: at, claim_by: at + 1h, good_until: at })
  for voucher_id in state.vouchers.all_with_key(it => it.batch, batch).keys() {
    expect state.vouchers.update(voucher_id, voucher => { voucher.custody = :held(id) })
  }

  update_supplies(edit state, [batch])
  cancel(edit state, id, at, :without_regions)
  expect state.batches.get(batch)?.supply == :returned
}

type MixedLots = List<(Lot, Bool)> where it.size <= 10

test "stock that was freed when memory was full is chosen like any other" (
  mixed: MixedLots,
  prizes: Prizes,
) {
  lots = mixed.map(((lot, _)) => lot)
  var state = stock_of(lots)
  for i, (lot, is_returned) in mixed {
    if is_returned { return_all(edit state, "{i}", lot) }
  }

  for i, (value, hour) in prizes { check_prize(edit state, lots, "p{i}", value, hour) }
}

test "an overdue prize that's cancelled when memory is full lapses, and takes no more of it" {
  lots = [Lot { market: :listed_first, value: 2, day: 5, count: 2 }]
  var state = stock_of(lots)
  check_prize(edit state, lots, "p", 4, hour: 0)
  cancel(edit state, "p", Moment.epoch() + 24h, :without_regions)
  expect state.prizes.get("p")?.status == :lapsed

  check_prize(edit state, lots, "q", 2, hour: 24)
  expect state.prizes.has("q") and state.batches.get("0")?.supply == :returned
}

test "vouchers that a prize can't have don't crowd out those that it can" {
  // The first batches are too near their expiry, or for other markets. The soonest comes last.
  lots = [
    Lot { market: :home, value: 2, day: 2, count: 7 },
    Lot { market: :nearby, value: 2, day: 3, count: 7 },
    Lot { market: :dollars, value: 2, day: 3, count: 7 },
    Lot { market: :home, value: 2, day: 5, count: 7 },
    Lot { market: :listed_first, value: 2, day: 4, count: 2 },
    Lot { market: :listed_last, value: 2, day: 3, count: 6 },
  ]

  var state = stock_of(lots)
  for i in 0..4 { check_prize(edit state, lots, "p{i}", 10, hour: 1) }
  expect state.prizes.size() == 3
}

test "a long run of batches doesn't hide the last one" {
  lots = List.filled(1_500, Lot { market: :home, value: 2, day: 3, count: 1 })
    + [Lot { market: :home, value: 1, day: 5, count: 1 }]
  var state = stock_of(lots)
  check_prize(edit state, lots, "p", 9, hour: 0)
  expect state.prizes.has("p")
}

test "a batch that was emptied before supplies were saved is passed over" {
  lots = [
    Lot { market: :home, value: 2, day: 3, count: 1 },
    Lot { market: :home, value: 2, day: 4, count: 1 },
  ]

  var state = stock_of(lots)
  check_prize(edit state, lots, "p", 2, hour: 0)
  expect state.batches.update("0", batch => { batch.supply = :in_stock })
  check_prize(edit state, lots, "q", 2, hour: 0)
  expect state.prizes.has("q")
}
