// Runs generated steps against the server, and against a plain model of what its callers were
// promised. The model knows vouchers by their bytes, and doesn't say which combination is chosen.
import server/scenarios { TestClient, move_clock, power_loss, start, wait }
import ./scenes { register, sponsor, terms, upload, voucher_ids, winner, with_server }

type Code = Int where 0 <= it <= 7
type Value = Int where 1 <= it <= 3
type Pick = Int where 0 <= it <= 3

type Step =
  | stock(Value, Code, Code)
  | win(Value)
  | download(prize: Pick, voucher: Pick)
  | pass_two_days
  | lose_power

type Steps = List<Step> where it.size <= 30

data Item { code: Text, value: Int, is_seen: Bool = false }
data Win { winner: TestClient, vouchers: List<Text>, days: Int = 0, is_touched: Bool = false }

fn Win.has_lapsed(self) -> Bool { @days >= 3 and not @is_touched }

// `items` is by voucher id.
type Model { sponsor: TestClient, items: Map<Text, Item> = Map(), wins: List<Win> = [] }

fn Model.free(self) -> List<Text> {
  @items.keys().filter(id => @wins.all(win => win.has_lapsed() or not win.vouchers.has(id)))
}

fn Model.stock(edit self, value: Int, codes: [Str]) {
  fresh = Set.of(codes.map(code => "{code}"))
    .keys()
    .filter(code => @items.all((_, item) => item.code != code))
  reply = upload(@sponsor, terms(value), codes)
  expect reply.int_at("added.size") == fresh.size
  for i, code in fresh {
    @items[reply.text_at("added.{i}.voucher")] = Item { code, value }
  }
}

fn Model.win(edit self, value: Int) {
  (id, free) = ("p{@wins.size}", @free())
  var sums: List<Int> = [0]
  for voucher in free { sums += sums.map(sum => sum + @items[voucher].value) }

  reply = register(id, value)
  expect reply.status() == if sums.has(value) { 201 } else { 409 }
  if reply.status() == 409 { return }

  vouchers = voucher_ids(reply)
  expect vouchers.all(voucher => free.has(voucher) and not @items[voucher].is_seen)
  expect vouchers.sum(voucher => @items[voucher].value) == value
  @wins.push(Win { winner: winner(id), vouchers })
}

fn Model.download(edit self, prize: Pick, voucher: Pick) {
  if @wins.is_empty() { return }
  edit win = @wins[prize % @wins.size]
  id = win.vouchers[voucher % win.vouchers.size]
  reply = win.winner.get("/my/vouchers/{id}")
  if win.has_lapsed() {
    expect reply.status() == 410
    return
  }

  expect reply.body == @items[id].code
  win.is_touched = true
  @items[id].is_seen = true
}

fn Model.check_reconciliation(self) {
  if @items.is_empty() { return }
  report = @sponsor.get("/reconciliation")
  touched = @wins.filter(win => win.is_touched).flat_map(win => win.vouchers)
  expected = [
    ("uploaded", @items.keys()),
    ("available", @free()),
    ("served", touched.filter(id => @items[id].is_seen)),
    ("owed", touched.filter(id => not @items[id].is_seen)),
    ("reserved", @items.keys().filter(id => not touched.has(id) and not @free().has(id))),
  ]

  for (standing, ids) in expected {
    expect report.int_at("currencies.EUR.{standing}.value") == ids.sum(id => @items[id].value)
  }
}

test "the server keeps its promises through any steps" (steps: Steps) with scenarios {
  with_server(() => {
    var model = Model { sponsor: sponsor("acme") }
    model.stock(1, ["0", "1"])
    for step in steps {
      match step {
        :stock(value, first, second) => model.stock(value, ["{first}", "{second}"])
        :win(value) => model.win(value)
        :download(prize, voucher) => model.download(prize, voucher)
        :pass_two_days => {
          move_clock(48h)
          wait(5s)
          for edit win in model.wins { win.days += 2 }
        }
        :lose_power => {
          power_loss()
          start([])
        }
      }

      model.check_reconciliation()
    }
  })
}
