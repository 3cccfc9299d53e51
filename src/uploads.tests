import tasks
import server/saved_state
import server/scenarios { TestClient, day, kill, move_clock, start, stored_rows, wait }
import ./combination { Memo }
import ./scenes {
  added_ids, cancel, count, operator, refusal, register, replace_voucher, sponsor, terms, upload,
  upload_parts, voucher_ids, winner, with_server, withdraw,
}
import ./stock
import ./terms as values { Award }

with scenarios

test "identical bytes are stocked once, whatever their name, terms or sponsor" {
  with_server(() => {
    acme = sponsor("acme")
    first = upload(acme, terms(10), ["A", "B", "A"])
    expect first.status() == 201 and first.int_at("added.size") == 2
    id = first.text_at("added.0.voucher")
    expect first.text_at("duplicates.0.voucher") == id

    kill()
    start([])
    renamed = upload_parts(acme, terms(50, region: "FR"), [:file("f", "new.pdf", "", "A")])
    expect renamed.status() == 200 and renamed.json_at("batch") == "null"
    expect renamed.text_at("duplicates.0.voucher") == id

    other = upload(sponsor("bolt"), terms(10), ["A", "C"])
    expect other.json_at("duplicates") == `[{"name":"A.txt","voucher":null}]`
    expect stored_rows("vouchers").size == 3 and stored_rows("batches").size == 2
  })
}

test "of sponsors who upload the same bytes at once, only one adds them" {
  with_server(() => {
    sponsors = [sponsor("acme"), sponsor("bolt"), sponsor("core")]
    replies =
      simulate(only: [], () => tasks.map_index(3, i => upload(sponsors[i], terms(10), ["A", "B"])))
    expect replies.map(reply => reply.int_at("added.size")).sorted() == [0, 0, 2]
  })
}

test "a bad upload adds nothing" {
  with_server(() => {
    acme = sponsor("acme")
    bad_terms = [
      terms(0),
      terms(1_000_000_000_001),
      terms(10, expires: "2028-02-30"),
      terms(10, region: "de"),
      "value=10&currency=EUR&expires=2028-01-01",
      "value=10&currency=eur&region=DE&expires=2028-01-01",
    ]

    for query in bad_terms { expect upload(acme, query, ["A"]).status() == 400 }

    expect upload(acme, terms(10), []).status() == 400
    expect upload(acme, terms(10), ["A", ""]).text_at("error") == "empty_file"
    expect upload(acme, terms(10), ["A", "B".repeat(252)]).text_at("error") == "long_name"
    expect upload_parts(acme, terms(10), [:field("f", "A")]).text_at("error") == "not_a_file"
    expect upload(operator(), terms(10), ["A"]).status() == 403
    expect stored_rows("vouchers").is_empty()
  })
}

test "an upload's regions, files and names, and a page of batches, end at their limits" {
  with_server(() => {
    acme = sponsor("acme")
    usual = terms(1_000, "2099-01-01")
    more_regions = List.filled_by(250, i => "&region=R{i}").join("")
    expect upload(acme, usual + more_regions, ["A"]).status() == 400
    expect upload(acme, terms(1_000, "2099-01-01", "ABCDEFGHI"), ["A"]).status() == 400
    codes = List.filled_by(1_001, i => "code {i}")
    expect refusal(upload(acme, usual, codes.map(code => code[..]))) == "413 too_large"

    expect upload(acme, terms(1_000, "2099-01-01", "ABCDEFGH"), ["A"]).status() == 201
    expect upload_parts(acme, usual, [:file("f", "n".repeat(255), "", "B")]).status() == 201
    repeated = upload(acme, "{usual}&region=AT&region=DE", ["C"])
    expect repeated.status() == 201
    report = acme.get("/batches/{repeated.text_at("batch")}")
    expect report.json_at("batch.terms.regions") == `["DE","AT"]`
    expect count(acme, "uploaded") == 3

    for (limit, status) in [(200, 200), (0, 400), (201, 400)] {
      expect acme.get("/batches?limit={limit}").status() == status
    }
  })
}

test "a batch that expires too soon is refused, and can be sent again with the right date" {
  with_server(() => {
    acme = sponsor("acme")
    expect upload(acme, terms(10, "2027-03-18"), ["A"]).text_at("error") == "expires_too_soon"
    expect upload(acme, terms(10, "2027-03-19"), ["A"]).status() == 201
    move_clock(day)
    expect upload(acme, terms(10, "2027-03-19"), ["A"]).status() == 200
  })
}

test "a currency has at most 100 values" {
  with_server(() => {
    acme = sponsor("acme")
    _ = upload(acme, terms(1, "2027-03-19"), ["code 1"])
    for value in 2..=100 {
      expect upload(acme, terms(value), ["code {value}"]).status() == 201
    }

    expect upload(acme, terms(101), ["A"]).text_at("error") == "too_many_values"
    expect upload(acme, terms(100), ["B"]).status() == 201
    expect upload(acme, terms(101, region: "US", currency: "USD"), ["C"]).status() == 201

    // A value stops counting once its vouchers have expired, or have been served.
    move_clock(day * 17)
    expect upload(acme, terms(101), ["A"]).status() == 409
    move_clock(day)
    expect upload(acme, terms(101), ["A"]).status() == 201
    expect upload(acme, terms(102), ["D"]).status() == 409
    id = voucher_ids(register("p", 2))[0]
    expect upload(acme, terms(102), ["D"]).status() == 409
    expect winner("p").get("/my/vouchers/{id}").status() == 200
    expect upload(acme, terms(102), ["D"]).status() == 201
  })
}

test "a reservation that lapses can't bring back a 101st value" {
  with_server(() => {
    acme = sponsor("acme")
    for value in 1..=100 { _ = upload(acme, terms(value), ["code {value}"]) }
    expect register("p", 1).status() == 201
    _ = upload(acme, terms(101), ["code 101"])

    move_clock(72h)
    wait(5s)
    expect count(acme, "available") == 100
  })
}

// Prize p has a 1 that's served and a 1000 that isn't, and 99 other values are in stock. Returns
// p's winner and its two vouchers.
fn claim_the_100th_value(acme: TestClient) -> (TestClient, Text, Text) {
  served = added_ids(upload(acme, terms(1), ["served"]))[0]
  owed = added_ids(upload(acme, terms(1_000), ["owed"]))[0]
  expect voucher_ids(register("p", 1_001)) == [served, owed]
  ann = winner("p")
  expect ann.get("/my/vouchers/{served}").status() == 200
  for value in 2_001..=2_099 {
    expect upload(acme, terms(value), ["code {value}"]).status() == 201
  }

  expect refusal(upload(acme, terms(3_000), ["new"])) == "409 too_many_values"
  (ann, served, owed)
}

test "a claimed prize's voucher counts toward the 100 values until it's served" {
  with_server(() => {
    acme = sponsor("acme")
    (ann, _, owed) = claim_the_100th_value(acme)
    expect upload(acme, terms(2_001), ["another"]).status() == 201
    expect upload(acme, terms(3_000, currency: "USD"), ["dollars"]).status() == 201
    expect ann.get("/my/vouchers/{owed}").status() == 200
    expect upload(acme, terms(3_000), ["new"]).status() == 201
  })
}

test "a cancellation can't bring back a 101st value" {
  with_server(() => {
    acme = sponsor("acme")
    (_, served, owed) = claim_the_100th_value(acme)
    expect cancel("p").status() == 200
    expect refusal(upload(acme, terms(3_000), ["new"])) == "409 too_many_values"
    expect refusal(replace_voucher("p", served)) == "409 cancelled"
    next = register("q", 1_000)
    expect next.status() == 201 and voucher_ids(next) == [owed]
  })
}

// ## The limit on values, through any history

// The stock begins with 98 larger values, so there's room for two of these.
type Value = Int where 1 <= it <= 4
type PrizeValue = Int where 1 <= it <= 6
type Days = Int where 1 <= it <= 4
type Pick = Int where 0 <= it <= 5

// A pick is of the vouchers that are in prizes.
type Step =
  | add(Value, days_to_spare: Days)
  | win(PrizeValue, is_claimed: Bool)
  | download(Pick)
  | cancel(Pick)
  | withdraw(Pick)
  | replace(Pick)
  | pass(Days)
  | set_days_to_spend(Days)
  | open_earlier_data

type Shop {
  state: State = State {},
  now: Moment = Moment.epoch(),
  timing: Timing = Timing { to_claim: 24h, to_spend: 24h },
  overlooked: Overlooked = Overlooked {},
  quotas: quotas.Quotas = quotas.Quotas(quotas.usual_limits, State {}),
}

// The values of the vouchers that last until then, and that the filter keeps.
fn Shop.values(self, until: Moment, keeps: fn(Voucher) -> Bool) -> Set<Amount> {
  vouchers = @state.vouchers.all().values().filter(voucher => {
    keeps(voucher) and @state.batch_of(voucher).terms.expires.start_of_day() >= until
  })

  Set.of(vouchers.map(voucher => voucher.value))
}

fn Shop.add(edit self, value: Amount, days_to_spare: Int) {
  @now += 1s  // A fake change takes its ids from its time.
  expires = time.date(@timing.good_until(@now) + day * days_to_spare)
  sent = Terms { value, currency: "EUR", regions: ["DE"], expires }
  file = attachments.fake_file("{@state.vouchers.size()}")
  var tx = saved_state.fake_tx("sponsor:acme", @now)
  with settings.Given = settings.give(@timing),
      settings.Given = settings.give(@overlooked),
      settings.Given = settings.give(@quotas) {
    _ = add_batch(edit @state, edit tx, sent, [""], [file], Allowance {})
  }
}

// Returns false, and undoes the upload as the store would, if it's refused for its value.
fn Shop.try_add(edit self, value: Amount, days_to_spare: Int) -> Bool {
  before = copy @state
  @add(value, days_to_spare) catch error.Error { code: "too_many_values", .. } {
    @state = before
    return false
  }

  true
}

fn Shop.win(edit self, value: Amount, is_claimed: Bool) {
  id = "p{@state.prizes.size()}"
  award = Award { winner: "ann", value, currency: "EUR", region: "DE" }
  stock.reserve(
    edit @state,
    id,
    award,
    @timing,
    @now,
  ) catch error.Error { code: "out_of_stock", .. } {
    return
  }

  first = @state.vouchers.all_with_key(it => it.prize, id).keys()[0]
  if is_claimed { stock.mark_served(edit @state, id, first, @now) }
}

fn Shop.pass(edit self, days: Int) {
  @now += day * days
  for id in @state.prizes.all().keys() { stock.lapse(edit @state, id, @now) }
}

// Returns a voucher that's in a prize that isn't cancelled, and that prize.
fn Shop.pick(self, pick: Pick) -> (Text, Text)? {
  given = @state.vouchers.all().to_list().filter_map(((id, voucher)) => {
    prize = try voucher.prize()
    if rules.is_cancelled(@state, prize) { none } else { (id, prize) }
  })

  if given.is_empty() { none } else { given[pick % given.size] }
}

fn Shop.swap_out(edit self, id: Text, prize: Str) {
  var memo = Memo()
  _ = stock.swap(edit @state, prize, [id], @timing, @now, edit memo)
}

// Marks the batches as the build did that left out claimed prizes, and starts on that data.
fn Shop.open_earlier_data(edit self) {
  for id in @state.batches.all().keys() {
    is_left = @state.vouchers.all_with_key(it => it.batch, id).values().any(voucher => {
      voucher.custody is :in_stock
        or (voucher.custody is :held(prize) and @state.prizes.get(prize)?.status == :reserved)
    })

    if not is_left {
      expect @state.batches.update(id, batch => { batch.supply = :used_up })
    }
  }

  @overlooked = Overlooked(@state, @now)
}

// The values that are in stock or could come back, in the words of NOTES.md.
fn Shop.counted(self) -> Set<Amount> {
  @values(@now, voucher => {
    voucher.custody is not :pending(_) | :withdrawn | :served(_, _) | :replaced(_, _)
  })
}

fn check_value_limit(steps: [Step], larger_values: Int = 98) {
  var shop = Shop {}
  for i in 0..larger_values { shop.add(1_001 + i, 100_000) }

  for step in steps {
    before = shop.counted()
    match step {
      :add(value, days_to_spare) => {
        expect shop.try_add(value, days_to_spare) == (before.size < 100 or before.has(value))
      }
      :win(value, is_claimed) => shop.win(value, is_claimed)
      :download(pick) => if shop.pick(pick) is some((id, prize)) {
        stock.mark_served(edit shop.state, prize, id, shop.now)
      }
      :cancel(pick) => if shop.pick(pick) is some((_, prize)) {
        stock.cancel(edit shop.state, prize, shop.now)
      }
      :withdraw(pick) => if shop.pick(pick) is some((id, prize)) {
        stock.withdraw(edit shop.state, shop.state.voucher(id).batch, [id])
        if shop.state.voucher(id).custody is :pending(_) { shop.swap_out(id, prize) }
      }
      :replace(pick) => if shop.pick(pick) is some((id, prize)) {
        stock.mark_served(edit shop.state, prize, id, shop.now)
        shop.swap_out(id, prize)
      }
      :pass(days) => shop.pass(days)
      :set_days_to_spend(days) => shop.timing.to_spend = day * days
      :open_earlier_data => shop.open_earlier_data()
    }

    with settings.Given = settings.give(shop.overlooked) {
      expect count_values_on_offer(shop.state, "EUR", shop.now) == shop.counted().size
    }

    if step is not :add(_, _) { expect before.has_all(shop.counted()) }
    good_until = shop.timing.good_until(shop.now)
    expect shop.values(good_until, voucher => voucher.custody is :in_stock).size <= 100
  }
}

test "a prize never meets over 100 values, and none is refused needlessly" (steps: List<Step>) {
  check_value_limit(steps)
}

// This leaves out the larger values, so it has time for many more histories.
test "a value counts while it could come back, and only an upload adds one" (steps: List<Step>) {
  check_value_limit(steps, larger_values: 0)
}

test "a shorter SPEND_DAYS can't bring back a 101st value" {
  check_value_limit([
    :add(1, 1),
    :set_days_to_spend(4),
    :add(2, 1),
    :add(3, 1),
    :set_days_to_spend(1),
  ])
}

test "a batch that was used up before supplies were saved doesn't count toward the limit" {
  var shop = Shop {}
  for value in 1..=100 { shop.add(value, 100) }
  shop.win(1, is_claimed: true)
  for id in shop.state.batches.all().keys() {
    expect shop.state.batches.update(id, batch => { batch.supply = :in_stock })
  }

  expect shop.try_add(101, 100) and not shop.try_add(102, 100)
}

test "earlier data with over 100 values takes no new one until there are under 100" {
  var shop = Shop {}
  shop.add(1, 100)
  for value in [1_000, 2_000] {
    shop.add(1, 100)
    shop.add(value, 100)
    shop.win(value + 1, is_claimed: true)
  }

  // The earlier build didn't count those two, so it took 99 more.
  shop.open_earlier_data()
  shop.overlooked = Overlooked {}
  for value in 2..=100 { shop.add(value, 100) }

  shop.open_earlier_data()
  expect shop.counted().size == 102 and not shop.try_add(101, 100) and shop.try_add(2, 100)
  stock.cancel(edit shop.state, "p0", shop.now)
  for value in [100, 99] {
    expect not shop.try_add(101, 100)
    batch = shop.state.batches.all_by(it => it.on_offer).under(("EUR", value)).keys()[0]
    ids = shop.state.vouchers.all_with_key(it => it.batch, batch).keys()
    stock.withdraw(edit shop.state, batch, ids)
  }

  expect shop.counted().size == 100 and not shop.try_add(101, 100)
  owed = shop.state.vouchers.all_with_key(it => it.prize, "p1").keys()[1]
  stock.mark_served(edit shop.state, "p1", owed, shop.now)
  expect shop.try_add(101, 100)
}

// ## Many batches

// Other writers wait for a change, so its work mustn't grow with the number of batches. A test's
// CPU time is counted in calls and loop passes, so this limit is the same on any machine.
fn expect_quick(changes: Int, work: concurrent fn(edit Shop)) {
  tasks.isolated(limits: tasks.Limits { cpu: :total(100us * changes) }, () => {
    var shop = Shop {}
    work(edit shop)
  })
}

test "a sponsor who uploads one voucher at a time doesn't slow each upload and prize" {
  expect_quick(2_000, shop => {
    for _ in 0..1_000 { shop.add(1, 100) }
    for _ in 0..1_000 { shop.win(1, is_claimed: true) }
    expect shop.state.prizes.size() == 1_000
  })
}

// What became of each earlier batch.
type Fate = in_stock | reserved | claimed | lapsed | just_too_old | expired

test "whatever became of the earlier batches, they don't slow an upload or a prize" {
  set_time_limit(120s)
  fate = each(Fate.all)
  value = each(1, 2)  // the earlier batches' value, or a new one
  expect_quick(4_000, shop => {
    for _ in 0..1_000 {
      shop.add(1, 1)
      if fate is :reserved | :claimed | :lapsed { shop.win(1, is_claimed: fate is :claimed) }
    }

    if fate is :lapsed | :just_too_old { shop.pass(1) }
    if fate is :expired { shop.pass(3) }
    for _ in 0..1_000 {
      shop.add(value, 100)
      shop.win(value, is_claimed: true)
    }

    expect shop.state.prizes.size() >= 1_000
  })
}
