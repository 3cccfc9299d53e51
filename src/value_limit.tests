import server/scenarios { TestClient, day, move_clock, wait }
import ./rules
import ./scenes {
  added_ids, cancel, count, lists, refusal, register, replace_voucher, sponsor, terms, upload,
  voucher_ids, winner, with_server, withdraw, withdraw_all,
}
import ./search_memo { Memo }
import ./shop { Shop }
import ./state { Voucher }
import ./stock

with scenarios

test "a currency has at most 100 values" {
  with_server(() => {
    acme = sponsor("acme")
    _ = upload(acme, terms(1, "2027-03-19"), ["code 1"])
    for value in 2..=100 {
      expect upload(acme, terms(value), ["code {value}"]).status() == 201
    }

    expect upload(acme, terms(101), ["A"]).text_at("error") == "too_many_values"
    expect upload(acme, terms(100), ["B"]).status() == 201
    expect upload(acme, terms(101, region: "US", currency: "USD"), ["C"]).status() == 201

    // A value stops counting once its vouchers have expired, or have been served.
    move_clock(day * 17)
    expect upload(acme, terms(101), ["A"]).status() == 409
    move_clock(day)
    expect upload(acme, terms(101), ["A"]).status() == 201
    expect upload(acme, terms(102), ["D"]).status() == 409
    id = voucher_ids(register("p", 2))[0]
    expect upload(acme, terms(102), ["D"]).status() == 409
    expect winner("p").get("/my/vouchers/{id}").status() == 200
    expect upload(acme, terms(102), ["D"]).status() == 201
  })
}

test "a reservation that lapses can't bring back a 101st value" {
  with_server(() => {
    acme = sponsor("acme")
    for value in 1..=100 { _ = upload(acme, terms(value), ["code {value}"]) }
    expect register("p", 1).status() == 201
    _ = upload(acme, terms(101), ["code 101"])

    move_clock(72h)
    wait(5s)
    expect count(acme, "available") == 100
  })
}

// Prize p has a 1 that's served and a 1000 that isn't, and 99 other values are in stock. Returns
// p's winner and its two vouchers.
fn claim_the_100th_value(acme: TestClient) -> (TestClient, Text, Text) {
  served = added_ids(upload(acme, terms(1), ["served"]))[0]
  owed = added_ids(upload(acme, terms(1_000), ["owed"]))[0]
  expect voucher_ids(register("p", 1_001)) == [served, owed]
  ann = winner("p")
  expect ann.get("/my/vouchers/{served}").status() == 200
  for value in 2_001..=2_099 {
    expect upload(acme, terms(value), ["code {value}"]).status() == 201
  }

  expect refusal(upload(acme, terms(3_000), ["new"])) == "409 too_many_values"
  (ann, served, owed)
}

test "a claimed prize's voucher counts toward the 100 values until it's served" {
  with_server(() => {
    acme = sponsor("acme")
    (ann, _, owed) = claim_the_100th_value(acme)
    expect upload(acme, terms(2_001), ["another"]).status() == 201
    expect upload(acme, terms(3_000, currency: "USD"), ["dollars"]).status() == 201
    expect ann.get("/my/vouchers/{owed}").status() == 200
    expect upload(acme, terms(3_000), ["new"]).status() == 201
  })
}

test "a cancellation can't bring back a 101st value" {
  with_server(() => {
    acme = sponsor("acme")
    (_, served, owed) = claim_the_100th_value(acme)
    expect cancel("p").status() == 200
    expect refusal(upload(acme, terms(3_000), ["new"])) == "409 too_many_values"
    expect refusal(replace_voucher("p", served)) == "409 cancelled"
    next = register("q", 1_000)
    expect next.status() == 201 and voucher_ids(next) == [owed]
  })
}

test "a cancellation frees the 100th value, which is paid out, and no new one is let in" {
  with_server(() => {
    acme = sponsor("acme")
    ids = added_ids(upload(acme, terms(1_000), ["served", "owed"]))
    _ = register("p", 2_000)
    _ = winner("p").get("/my/vouchers/{ids[0]}")
    for value in 1..=99 {
      expect upload(acme, terms(value), ["code {value}"]).status() == 201
    }

    expect refusal(upload(acme, terms(100), ["the 101st"])) == "409 too_many_values"
    expect cancel("p").status() == 200
    expect count(acme, "available") == 100
    expect voucher_ids(register("q", 1_001)).has(ids[1])
    _ = winner("q").get("/my/vouchers/{ids[1]}")
    expect upload(acme, terms(101), ["the 100th"]).status() == 201
    _ = cancel("q")
    expect refusal(upload(acme, terms(102), ["the 101st"])) == "409 too_many_values"
  })
}

test "a withdrawn voucher's value makes room for another" {
  with_server(() => {
    acme = sponsor("acme")
    for value in 1..=99 {
      _ = upload(acme, terms(value, currency: "GBP"), ["code {value}"])
    }

    batch = upload(acme, terms(100, currency: "GBP"), ["the 100th"]).text_at("batch")
    expect refusal(upload(acme, terms(101, currency: "GBP"), ["new"])) == "409 too_many_values"
    expect withdraw_all(acme, batch).status() == 200
    expect upload(acme, terms(101, currency: "GBP"), ["new"]).status() == 201
  })
}

test "a pending voucher's value doesn't count toward the 100" {
  with_server(() => {
    acme = sponsor("acme")
    for value in 1..=99 { _ = upload(acme, terms(value), ["code {value}"]) }
    batch = upload(acme, terms(1_000), ["reserved"]).text_at("batch")
    ids = voucher_ids(register("p", 1_000))
    expect upload(acme, terms(100), ["new"]).text_at("error") == "too_many_values"
    expect withdraw_all(acme, batch).body == lists(pending: ids)
    expect upload(acme, terms(100), ["new"]).status() == 201
  })
}

// ## Any history

// The stock begins with 98 larger values, so there's room for two of these.
type Value = Int where 1 <= it <= 4
type PrizeValue = Int where 1 <= it <= 6
type Days = Int where 1 <= it <= 4
type Pick = Int where 0 <= it <= 5

// A pick is of the vouchers that are in prizes.
type Step =
  | add(Value, days_to_spare: Days)
  | win(PrizeValue, is_claimed: Bool)
  | download(Pick)
  | cancel(Pick)
  | withdraw(Pick)
  | replace(Pick)
  | pass(Days)
  | set_days_to_spend(Days)
  | open_earlier_data

// The values of the vouchers that last until then, and that the filter keeps.
fn Shop.values(self, until: Moment, keeps: fn(Voucher) -> Bool) -> Set<Amount> {
  vouchers = @state.vouchers.all().values().filter(voucher => {
    keeps(voucher) and @state.batch_of(voucher).terms.expires.start_of_day() >= until
  })

  Set.of(vouchers.map(voucher => voucher.value))
}

// Returns a voucher that's in a prize that isn't cancelled, and that prize.
fn Shop.pick(self, pick: Pick) -> (Text, Text)? {
  given = @state.vouchers.all().to_list().filter_map(((id, voucher)) => {
    prize = try voucher.prize()
    if rules.is_cancelled(@state, prize) { none } else { (id, prize) }
  })

  if given.is_empty() { none } else { given[pick % given.size] }
}

fn Shop.swap_out(edit self, id: Text, prize: Str) {
  var memo = Memo()
  _ = stock.swap(edit @state, prize, [id], @timing, @now, edit memo)
}

// Marks the batches as the build did that left out claimed prizes, and starts on that data.
fn Shop.open_earlier_data(edit self) {
  for id in @state.batches.all().keys() {
    is_left = @state.vouchers.all_with_key(it => it.batch, id).values().any(voucher => {
      voucher.custody is :in_stock
        or (voucher.custody is :held(prize) and @state.prizes.get(prize)?.status == :reserved)
    })

    if not is_left {
      expect @state.batches.update(id, batch => { batch.supply = :used_up })
    }
  }

  @overlooked = Overlooked(@state, @now)
}

// The values that are in stock or could come back, in the words of NOTES.md.
fn Shop.counted(self) -> Set<Amount> {
  @values(@now, voucher => {
    voucher.custody is not :pending(_) | :withdrawn | :served(_, _) | :replaced(_, _)
  })
}

fn check_value_limit(steps: [Step], larger_values: Int = 98) {
  var shop = Shop {}
  for i in 0..larger_values { shop.add(1_001 + i, 100_000) }

  for step in steps {
    before = shop.counted()
    match step {
      :add(value, days_to_spare) => {
        expect shop.try_add(value, days_to_spare) == (before.size < 100 or before.has(value))
      }
      :win(value, is_claimed) => shop.win(value, is_claimed)
      :download(pick) => if shop.pick(pick) is some((id, prize)) {
        stock.mark_served(edit shop.state, prize, id, shop.now)
      }
      :cancel(pick) => if shop.pick(pick) is some((_, prize)) {
        stock.cancel(edit shop.state, prize, shop.now)
      }
      :withdraw(pick) => if shop.pick(pick) is some((id, prize)) {
        stock.withdraw(edit shop.state, shop.state.voucher(id).batch, [id])
        if shop.state.voucher(id).custody is :pending(_) { shop.swap_out(id, prize) }
      }
      :replace(pick) => if shop.pick(pick) is some((id, prize)) {
        stock.mark_served(edit shop.state, prize, id, shop.now)
        shop.swap_out(id, prize)
      }
      :pass(days) => shop.pass(days)
      :set_days_to_spend(days) => shop.timing.to_spend = day * days
      :open_earlier_data => shop.open_earlier_data()
    }

    with settings.Given = settings.give(shop.overlooked) {
      expect counted_values(shop.state, "EUR", shop.now) == shop.counted()
    }

    if step is not :add(_, _) { expect before.has_all(shop.counted()) }
    good_until = shop.timing.good_until(shop.now)
    expect shop.values(good_until, voucher => voucher.custody is :in_stock).size <= 100
  }
}

test "a prize never meets over 100 values, and none is refused needlessly" (steps: List<Step>) {
  check_value_limit(steps)
}

// This leaves out the larger values, so it has time for many more histories.
test "a value counts while it could come back, and only an upload adds one" (steps: List<Step>) {
  check_value_limit(steps, larger_values: 0)
}

test "a shorter SPEND_DAYS can't bring back a 101st value" {
  check_value_limit([
    :add(1, 1),
    :set_days_to_spend(4),
    :add(2, 1),
    :add(3, 1),
    :set_days_to_spend(1),
  ])
}

test "a batch that was used up before supplies were saved doesn't count toward the limit" {
  var shop = Shop {}
  for value in 1..=100 { shop.add(value, 100) }
  shop.win(1, is_claimed: true)
  for id in shop.state.batches.all().keys() {
    expect shop.state.batches.update(id, batch => { batch.supply = :in_stock })
  }

  expect shop.try_add(101, 100) and not shop.try_add(102, 100)
}

test "earlier data with over 100 values takes no new one until there are under 100" {
  var shop = Shop {}
  shop.add(1, 100)
  for value in [1_000, 2_000] {
    shop.add(1, 100)
    shop.add(value, 100)
    shop.win(value + 1, is_claimed: true)
  }

  // The earlier build didn't count those two, so it took 99 more.
  shop.open_earlier_data()
  shop.overlooked = Overlooked {}
  for value in 2..=100 { shop.add(value, 100) }

  shop.open_earlier_data()
  expect shop.counted().size == 102 and not shop.try_add(101, 100) and shop.try_add(2, 100)
  stock.cancel(edit shop.state, "p0", shop.now)
  for value in [100, 99] {
    expect not shop.try_add(101, 100)
    batch = shop.state.batches.all_by(it => it.not_used_up).under(("EUR", value)).keys()[0]
    ids = shop.state.vouchers.all_with_key(it => it.batch, batch).keys()
    stock.withdraw(edit shop.state, batch, ids)
  }

  expect shop.counted().size == 100 and not shop.try_add(101, 100)
  owed = shop.state.vouchers.all_with_key(it => it.prize, "p1").keys()[1]
  stock.mark_served(edit shop.state, "p1", owed, shop.now)
  expect shop.try_add(101, 100)
}
