// Fills the memory in drawn ways, until nothing new is taken, and then calls in every promise at
// once: each prize's key, and a withdrawal, a download, a cancellation or a lapse. None may fail.
import client as connections
import error
import random
import tasks
import web
import ./helpers/built {
  Receipt, cancel, client, count, game_token, issue_sponsor_key, long_regions, numbered_files,
  register, shown, stop, unless_full, upload, winner, withdraw_all,
}
import ./helpers/filling { callers }
import ./helpers/movable

// Each of these has the most to grow in one way. Prizes that are cancelled at once leave their
// stock for more, and can still be given keys. Each repeat of a prize has a new Idempotency-Key.
// The last two columns are the chances in ten that a batch is withdrawn, and that a prize is left
// to lapse.
table Stock | files: Size | regions: Size | is_reused: Bool | repeats: Size | leaks: Int
    | lapses: Int {
  large  | 1_000 | 1   | false | 20_000 | 10 | 3
  wide   | 1     | 250 | false | 0      | 1  | 9
  reused | 20    | 2   | true  | 0      | 5  | 0
}

type Fate = downloaded | cancelled | lapsed

// `dear` has the batches that prizes take, and each of their vouchers needs five of the spares.
type Run {
  stock: Stock,
  id_size: Size,
  sponsor: web.Client,
  sent: Int = 0,
  dear: List<Receipt> = [],
  prizes: List<Text> = [],
}

fn Run.next_id(self, i: Int) -> Text { "{@sent + i}-".pad_end(@id_size, 'x') }

// Sends a batch that prizes will take, and at first some of spares too, all at once. Returns false
// if any is refused.
fn Run.add_stock(edit self) -> Bool {
  regions = ["DE"] + long_regions(@stock.regions - 1)
  values: List<Int> = if @dear.size < 2 { [1_000, 200, 200, 200] } else { [1_000] }
  receipts = tasks.map_index(values.size, i => {
    files = numbered_files(@next_id(i), @stock.files, 80)
    unless_full(() => upload(@sponsor, values[i], regions, i, files))
  })

  @sent += values.size
  if receipts[0] is some(receipt) { @dear.push(receipt) }
  receipts.all(receipt => receipt is not none)
}

// Returns false if the memory is full or the stock has run out.
fn try_to_register(id: Str) -> Bool {
  prize = unless_full(() => register(id, 1_000, "DE")) catch error.Error { code: "409", .. } {
    none
  }

  prize is not none
}

// Returns false if any is refused.
fn Run.add_prizes(edit self, how_many: Int) -> Bool {
  ids = tasks.map_index(how_many, callers, i => {
    id = @next_id(i)
    if not try_to_register(id) { return none }
    if @stock.is_reused { cancel(id) }
    id
  })

  @sent += how_many
  @prizes += ids.filter_map(id => id)
  ids.all(id => id is not none)
}

// Returns false if any is refused.
fn Run.add_sponsors(edit self) -> Bool {
  keys = tasks.map_index(100, callers, i => unless_full(() => issue_sponsor_key(@next_id(i))))
  @sent += keys.size
  keys.all(key => key is not none)
}

// The store keeps a reply for each Idempotency-Key.
fn repeat(prize: Str, attempt: Int) {
  body = `{"winner": "ann", "value": 1000, "currency": "EUR", "region": "DE"}`
  game = web.Client { ..client(game_token), headers: [("idempotency-key", "attempt {attempt}")] }
  _ = game.request("/prizes/{prize}", web.Request { method: "PUT", body: :json(body) })
}

fn Run.fill(edit self) {
  if @stock.is_reused {
    _ = @add_stock()
    while @add_prizes(100) {}
  }

  // A batch that's all in prizes leaves the index by region, which makes room for more.
  while @add_stock() { _ = @add_prizes(@stock.files) }
  while @add_sponsors() {}
  _ = tasks.map_index(@stock.repeats, callers, i => repeat(@prizes[0], i))
}

fn Run.settle(self, prize: Str, fate: Fate) {
  player = winner(prize)
  if @stock.is_reused or fate is :lapsed { return }
  if fate is :cancelled {
    cancel(prize)
    return
  }

  for line in shown(prize).vouchers { _ = player.get("/my/vouchers/{line.id}") }
}

fn check(stock: Stock, edit rng: random.Rng) {
  // A small limit has the least to spare, but it takes a larger one for regions to outgrow that.
  memory = if stock is :wide { "80M" } else { "48M" }
  server = movable.start(memory, data: "data-{stock.name}")
  sponsor = client(issue_sponsor_key("acme"))
  var run = Run { stock, id_size: 8 + rng.below(57), sponsor }
  run.fill()

  leaked = run.dear.filter(_ => rng.below(10) < stock.leaks)
  _ = tasks.map(leaked, callers, batch => {
    if not withdraw_all(run.sponsor, batch).served.is_empty() { panic("nothing has been served") }
  })

  fates = run.prizes.map(prize => {
    (prize, if rng.below(10) < stock.lapses { Fate.lapsed } else { Fate.all[rng.below(2)] })
  })

  _ = tasks.map(fates, callers, ((prize, fate)) => run.settle(prize, fate))
  movable.lapse_all(server, () => count(run.sponsor, "EUR", "reserved") == 0)
  stop(server)
}

fn main() {
  if not Env.args().is_empty() { return movable.serve() }

  var rng = random.new(1)
  for stock in Stock.all {
    Console.print("{stock.name} stock")
    with Http = connections.new_pool(quiet: true) { check(stock, edit rng) }
  }
}
