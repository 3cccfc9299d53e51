// Runs generated steps against the server, and against a plain model of what its callers were
// promised. The model knows vouchers by their bytes, and accepts any of the combinations that tie.
import json
import time
import server/scenarios { TestClient, move_clock, power_loss, start, wait }
import ./plain_choice { Piece, best_rank, rank }
import ./scenes {
  cancel, lists, register, replace_voucher, shown, sponsor, upload, voucher_ids, winner,
  with_server, withdraw, withdraw_all,
}

type Code = Int where 0 <= it <= 19
type Value = Int where 1 <= it <= 3
type PrizeValue = Int where 1 <= it <= 8
type Pick = Int where 0 <= it <= 3
type Supplier = acme | bolt

// Where a batch can be spent, and where a winner lives.
table Market | currency: Str | regions: Str {
  germany    | "EUR"         | "DE"
  both       | "EUR"         | "AT DE"
  dollars    | "USD"         | "DE"
}

table Home | currency: Str | region: Str {
  germany  | "EUR"         | "DE"
  austria  | "EUR"         | "AT"
  dollars  | "USD"         | "DE"
}

// Days count from the scene's first. Each step is taken a little after 09:00, so a voucher has 3
// days to be claimed and 14 to be spent if it expires at least 18 days from today.
const days_needed = 18

table Expiry | day: Int {
  barely     | 18
  soon       | 21
  later      | 24
  distant    | 300
}

table Pause     | days: Int {
  one_day       | 1
  two_days      | 2
  eighteen_days | 18
}

data Lot { supplier: Supplier, market: Market, value: Value, expiry: Expiry }

type Step =
  | stock(Lot, Code, Code, Code)
  | win(PrizeValue, Home)
  | download(prize: Pick, voucher: Pick)
  | try_another_voucher(prize: Pick, voucher: Code)
  | withdraw(prize: Pick, voucher: Pick, with_batch: Bool)
  | withdraw_some(voucher: Code, Pick, Pick)
  | replace(prize: Pick, voucher: Pick)
  | replace_another(prize: Pick, voucher: Code)
  | replace_key(prize: Pick)
  | cancel(prize: Pick)
  | pass(Pause)
  | lose_power

type Steps = List<Step> where it.size <= 30

// `is_named` means that a withdrawal has named it.
data Item {
  code: Text,
  batch: Text,
  lot: Lot,
  is_seen: Bool = false,
  is_named: Bool = false,
  replaced_in: Int? = none,
}

fn Item.piece(self) -> Piece { Piece { value: @lot.value, day: @lot.expiry.day } }

data Win {
  winner: TestClient,
  home: Home,
  vouchers: List<Text>,
  days: Int = 0,
  seen: List<Text> = [],
  is_cancelled: Bool = false,
}

fn Win.has_lapsed(self) -> Bool { @days >= 3 and @seen.is_empty() and not @is_cancelled }
fn Win.has_ended(self) -> Bool { @has_lapsed() or @is_cancelled }

// A prize that has ended only keeps the vouchers that its winner has seen.
fn Win.still_has(self) -> List<Text> { @vouchers.filter(id => not @has_ended() or @seen.has(id)) }

// `items` is by voucher id.
type Model {
  sponsors: List<TestClient>,
  first_day: time.Date,
  today: Int = 0,
  items: Map<Text, Item> = Map(),
  wins: List<Win> = [],
}

fn Model.standing(self, id: Str) -> Str {
  item = @items[id]
  if item.replaced_in is not none { return "replaced" }
  if item.is_seen { return "served" }
  if @wins.first_where(win => not win.has_ended() and win.vouchers.has(id)) is some(win) {
    return if win.seen.is_empty() { "reserved" } else { "owed" }
  }

  if item.is_named { return "withdrawn" }
  days_left = item.lot.expiry.day - @today
  if days_left >= days_needed {
    "available"
  } else if days_left > 0 {
    "short_dated"
  } else {
    "expired"
  }
}

fn Model.stock(edit self, lot: Lot, codes: [Int]) {
  names = codes.map(code => "{code}")
  fresh = Set.of(names).keys().filter(code => @items.all((_, item) => item.code != code))
  expires = time.Date.from_day_number(@first_day.day_number() + lot.expiry.day)
  regions = lot.market.regions.words().map(region => "&region={region}").join("")
  query = "value={lot.value}&currency={lot.market.currency}&expires={expires}{regions}"
  reply = upload(@sponsors[Int(lot.supplier)], query, names.map(name => name[..]))
  is_repeat = names.all(code => {
    @items.any((_, item) => item.code == code and item.lot.supplier == lot.supplier)
  })

  if not is_repeat and lot.expiry.day - @today < days_needed {
    expect reply.text_at("error") == "expires_too_soon"
    return
  }

  expect reply.int_at("added.size") == fresh.size
  for i, code in fresh {
    @items[reply.text_at("added.{i}.voucher")] = Item { code, batch: reply.text_at("batch"), lot }
  }
}

fn Model.usable_in(self, home: Home) -> List<Text> {
  @items.keys().filter(id => {
    market = @items[id].lot.market
    @standing(id) == "available"
      and market.currency == home.currency
      and market.regions.words().has(home.region)
  })
}

fn Model.win(edit self, value: Int, home: Home) {
  usable = @usable_in(home)
  best = best_rank(usable.map(id => @items[id].piece()), value)
  prize = "p{@wins.size}"
  reply = register(prize, value, home.region, home.currency)
  expect reply.status() == if best is none { 409 } else { 201 }
  if best is none { return }

  vouchers = voucher_ids(reply)
  expect vouchers.all(id => usable.has(id) and not @items[id].is_seen)
  expect vouchers.sum(id => @items[id].lot.value) == value
  expect rank(vouchers.map(id => @items[id].piece())) == best
  @wins.push(Win { winner: winner(prize), home, vouchers })
}

// The winner asks for a voucher, which may not be theirs.
fn Model.download(edit self, prize: Size, id: Str) {
  edit win = @wins[prize]
  reply = win.winner.get("/my/vouchers/{id}")
  if win.has_ended() or not win.vouchers.has(id) {
    expect reply.status() == if win.has_ended() { 410 } else { 404 }
    expect (reply.text_at("error") == "cancelled") == win.is_cancelled
    return
  }

  expect reply.body == @items[id].code
  win.seen.push(id)
  @items[id].is_seen = true
}

// Expects the server to have swapped these out of the prize if it could, and says whether it could.
fn Model.swap(edit self, prize: Size, leaving: [Text]) -> Bool {
  kept = @wins[prize].vouchers.filter(id => not leaving.has(id))
  missing = leaving.sum(id => Int(@items[id].lot.value))
  usable = @usable_in(@wins[prize].home)
  best =
    best_rank(usable.map(id => @items[id].piece()), missing, most: 5 - kept.size) else return false

  vouchers = voucher_ids(shown("p{prize}"))
  substitutes = vouchers.filter(id => not kept.has(id))
  expect kept.all(id => vouchers.has(id)) and substitutes.all(id => usable.has(id))
  expect rank(substitutes.map(id => @items[id].piece())) == best
  @wins[prize].vouchers = vouchers
  true
}

fn Model.batch_mates(self, id: Str) -> List<Text> {
  @items.keys().filter(other => @items[other].batch == @items[id].batch)
}

// `ids` are of one batch, and may repeat.
fn Model.withdraw(edit self, ids: [Text], as_all: Bool) {
  (owner, batch) = (@sponsors[Int(@items[ids[0]].lot.supplier)], @items[ids[0]].batch)
  reply = if as_all { withdraw_all(owner, batch) } else { withdraw(owner, batch, ids) }
  named = Set.of(ids).keys()
  for id in named { @items[id].is_named = true }
  for prize in 0..@wins.size {
    leaving = @wins[prize].vouchers.filter(id => named.has(id) and not @items[id].is_seen)
    if not @wins[prize].has_ended() and not leaving.is_empty() { _ = @swap(prize, leaving) }
  }

  expect reply.body == lists(
    withdrawn: named.filter(id => @standing(id) == "withdrawn"),
    pending: named.filter(id => @standing(id) is "reserved" | "owed"),
    served: named.filter(id => @items[id].is_seen),
  )
}

// The operator asks to replace a voucher, which may not be this prize's.
fn Model.replace(edit self, prize: Size, id: Str) {
  reply = replace_voucher("p{prize}", id)
  if @items[id].replaced_in == prize {
    expect reply.status() == 200
  } else if not @wins[prize].still_has().has(id) {
    expect reply.status() == 404
  } else if @wins[prize].is_cancelled {
    expect reply.text_at("error") == "cancelled"
  } else if not @items[id].is_seen {
    expect reply.text_at("error") == "not_served"
  } else if @swap(prize, [id]) {
    expect voucher_ids(reply) == @wins[prize].vouchers
    @items[id].replaced_in = prize
  } else {
    expect reply.text_at("error") == "out_of_stock"
  }
}

fn Model.cancel(edit self, prize: Size) {
  reply = cancel("p{prize}")
  if @wins[prize].has_lapsed() {
    expect reply.status() == 409 and reply.text_at("error") == "lapsed"
    return
  }

  expect reply.status() == 200 and reply.body == shown("p{prize}").body
  @wins[prize].is_cancelled = true
}

fn Model.voucher_in(self, prize: Size, pick: Pick) -> Text {
  vouchers = @wins[prize].vouchers
  vouchers[pick % vouchers.size]
}

fn Model.replace_key(edit self, prize: Size) {
  ended = replace(edit @wins[prize].winner, winner("p{prize}"))
  expect ended.get("/my/vouchers/{@wins[prize].vouchers[0]}").status() == 401
}

fn Model.take_step(edit self, step: Step) {
  prizes = @wins.size
  match step {
    :stock(lot, first, second, third) => @stock(lot, [first, second, third])
    :win(value, home) => @win(value, home)
    :download(prize, voucher) => if prizes > 0 {
      @download(prize % prizes, @voucher_in(prize % prizes, voucher))
    }
    :try_another_voucher(prize, voucher) => if prizes > 0 {
      @download(prize % prizes, @items.keys()[voucher % @items.size])
    }
    :withdraw(prize, voucher, with_batch) => if prizes > 0 {
      id = @voucher_in(prize % prizes, voucher)
      @withdraw(if with_batch { @batch_mates(id) } else { [id] }, as_all: with_batch)
    }
    :withdraw_some(voucher, first, second) => {
      mates = @batch_mates(@items.keys()[voucher % @items.size])
      @withdraw([mates[first % mates.size], mates[second % mates.size]], as_all: false)
    }
    :replace(prize, voucher) => if prizes > 0 {
      id = @voucher_in(prize % prizes, voucher)
      @download(prize % prizes, id)
      @replace(prize % prizes, id)
    }
    :replace_another(prize, voucher) => if prizes > 0 {
      @replace(prize % prizes, @items.keys()[voucher % @items.size])
    }
    :replace_key(prize) => if prizes > 0 { @replace_key(prize % prizes) }
    :cancel(prize) => if prizes > 0 { @cancel(prize % prizes) }
    :pass(pause) => {
      move_clock(24h * pause.days)
      wait(5s)
      @today += pause.days
      for edit win in @wins { win.days += pause.days }
    }
    :lose_power => {
      power_loss()
      start([])
    }
  }
}

const totals = [
  "uploaded", "available", "short_dated", "expired", "reserved", "owed", "served", "withdrawn",
  "replaced",
]

fn Model.check_reconciliation(self, supplier: Supplier) {
  report = @sponsors[Int(supplier)].get("/reconciliation")
  own = @items.keys().filter(id => @items[id].lot.supplier == supplier)
  for currency in ["EUR", "USD"] {
    in_currency = own.filter(id => @items[id].lot.market.currency == currency)
    expect report.contains(currency) == not in_currency.is_empty()
    if in_currency.is_empty() { continue }

    for total in totals {
      ids = in_currency.filter(id => total == "uploaded" or @standing(id) == total)
      expected =
        json.object().put("count", ids.size).put("value", ids.sum(id => Int(@items[id].lot.value)))
      expect report.json_at("currencies.{currency}.{total}") == expected.finish()
    }
  }
}

fn Model.check_prizes(self) {
  for i, win in @wins {
    prize = shown("p{i}")
    expect voucher_ids(prize) == win.still_has()
    expect (prize.text_at("status") == "cancelled") == win.is_cancelled
    if win.has_ended() { continue }

    expect win.vouchers.sum(id => Int(@items[id].lot.value)) == prize.int_at("value")
  }
}

test "the server keeps its promises through any steps" (steps: Steps) with scenarios {
  set_time_limit(120s)
  with_server(() => {
    var model = Model {
      sponsors: Supplier.all.map(supplier => sponsor(supplier.name)),
      first_day: time.date(Clock.now()),
    }

    // Even a short run then has a prize to download, more of one value than a prize can take, and a
    // batch that's about to be too old. Most of these codes are ones that no step uploads.
    model.stock(Lot { supplier: :acme, market: :both, value: 1, expiry: :distant }, [
      0, 20, 21, 22, 23,
    ])
    model.stock(Lot { supplier: :bolt, market: :both, value: 1, expiry: :later }, [1, 24])
    model.stock(Lot { supplier: :bolt, market: :germany, value: 2, expiry: :barely }, [25, 26, 27])
    model.win(3, :germany)
    for step in steps {
      model.take_step(step)
      model.check_prizes()
      for supplier in Supplier.all { model.check_reconciliation(supplier) }
    }
  })
}
