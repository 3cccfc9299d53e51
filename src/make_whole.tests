// The eight cases of the ticket "Withdraw vouchers, and make the winner whole", in order on one
// server.
import server/scenarios { Reply, TestClient, kill, start, wait }
import ./scenes {
  added_ids, count, game, lists, register, replace_voucher, shown, skip, sponsor, standings, terms,
  upload, voucher_ids, winner, with_server, withdraw, withdraw_all,
}

with scenarios

// The two sponsors, and the ids of each file's voucher and batch.
type Agency {
  acme: TestClient,
  bolt: TestClient,
  vouchers: Map<Text, Text> = Map(),
  batches: Map<Text, Text> = Map(),
}

fn query(value: Int, currency: Str = "EUR", expires: Str = "2099-01-01") -> Text {
  terms(value, expires, currency: currency)
}

// `names` are separated by spaces, here and below.
fn Agency.add(edit self, client: TestClient, names: Str, sent: Str) {
  codes = names.words().list()
  receipt = upload(client, sent, codes)
  for i, id in added_ids(receipt) {
    @vouchers[codes[i]] = id
    @batches[codes[i]] = receipt.text_at("batch")
  }
}

fn Agency.ids(self, names: Str) -> List<Text> { names.words().map(name => @vouchers[name]) }

fn Agency.withdraw_one(self, client: TestClient, name: Str) -> Text {
  reply = withdraw(client, @batches[name], @ids(name))
  expect reply.status() == 200
  reply.body
}

fn Agency.path(self, name: Str) -> Text { "/my/vouchers/{@vouchers[name]}" }

// Cases 1 and 2.
fn Agency.withdraw_from_stock(edit self) {
  @add(@acme, "a1 a2 a3", query(1_000))
  for _ in 0..2 {
    expect @withdraw_one(@acme, "a1") == lists(withdrawn: @ids("a1"))
  }

  again = upload(@acme, query(1_000), ["a1"])
  expect again.status() == 200 and again.json_at("batch") == "null"
  expect again.int_at("duplicates.size") == 1
  refused = register("p0", 3_000)
  expect refused.status() == 409 and refused.text_at("error") == "out_of_stock"
  expect ["uploaded", "available", "withdrawn"].map(it => count(@acme, it)) == [3, 2, 1]
  expect @acme.get("/reconciliation").int_at("currencies.EUR.withdrawn.value") == 1_000

  batch = @batches["a1"]
  not_theirs = withdraw_all(@bolt, batch)
  expect not_theirs.status() == 404 and not_theirs.body == withdraw_all(@bolt, "unknown").body
  expect withdraw_all(game(), batch).status() == 403
  expect withdraw(@acme, batch, @ids("a2") + ["unknown"]).status() == 404
  for body in [`{}`, `{"all": false}`, `{"vouchers": []}`] {
    expect @acme.post("/batches/{batch}/withdraw", body).status() == 400
  }

  expect standings(@acme, batch) == ["withdrawn", "available", "available"]
}

// Cases 3 and 4. Returns p1's winner.
fn Agency.withdraw_from_prize(edit self) -> TestClient {
  prize = register("p1", 2_000)
  expect voucher_ids(prize) == @ids("a2 a3")
  ann = winner("p1")
  @add(@bolt, "b1 b2", query(500))
  expect @withdraw_one(@acme, "a2") == lists(withdrawn: @ids("a2"))
  expect voucher_ids(shown("p1")) == @ids("a3 b1 b2")
  expect shown("p1").text_at("claim_by") == prize.text_at("claim_by")
  expect ann.get(@path("a2")).status() == 404
  expect shown("p1").text_at("status") == "reserved"
  expect ann.get(@path("b1")).body == "b1"

  batch = @batches["a1"]
  expect withdraw_all(@acme, batch).body == lists(withdrawn: @ids("a1 a2"), pending: @ids("a3"))
  expect standings(@acme, batch)[2] == "owed, pending"
  @add(@acme, "a4", query(1_000))
  expect voucher_ids(shown("p1")) == @ids("a3 b1 b2")
  expect withdraw_all(@acme, batch).body == lists(withdrawn: @ids("a1 a2 a3"))
  expect shown("p1").text_at("status") == "claimed"
  expect voucher_ids(shown("p1")) == @ids("b1 b2 a4")
  ann
}

// Case 5.
fn Agency.replace_served(edit self, ann: TestClient) {
  (b1, report_path) = (@vouchers["b1"], "/batches/{@batches["b1"]}")
  served_at = @bolt.get(report_path).text_at("vouchers.0.served_at")
  expect @withdraw_one(@bolt, "b1") == lists(served: [b1])
  for (name, code) in [("b1", "out_of_stock"), ("b2", "not_served")] {
    refused = replace_voucher("p1", @vouchers[name])
    expect refused.status() == 409 and refused.text_at("error") == code
  }

  expect replace_voucher("p1", @vouchers["a2"]).status() == 404
  @add(@bolt, "b3", query(500))
  @add(@bolt, "b4", query(500, expires: "2098-01-01"))
  for client in [@bolt, game()] {
    expect client.post("/prizes/p1/vouchers/{b1}/replace", "").status() == 403
  }

  prize = replace_voucher("p1", b1)
  expect prize.status() == 200 and voucher_ids(prize) == @ids("b2 a4 b4")
  kill()
  start([])
  repeat = replace_voucher("p1", b1)
  expect repeat.status() == 200 and repeat.body == prize.body

  expect ann.get(@path("b1")).status() == 404
  resuming = ann.with_header("if-range", ann.get(@path("b4")).header("etag"))
  expect resuming.with_header("range", "bytes=1-").get(@path("b4")).body == "4"
  report = @bolt.get(report_path)
  expect report.text_at("vouchers.0.standing") == "replaced"
  expect report.text_at("vouchers.0.prize") == "p1"
  expect report.text_at("vouchers.0.served_at") == served_at
  expect ["uploaded", "available", "owed", "served", "replaced"].map(it => count(@bolt, it))
    == [4, 1, 1, 1, 1]
}

// Case 6.
fn Agency.withdraw_from_full_prize(edit self) {
  @add(@acme, "d1 d2 d3 d4 d5", query(100, "USD"))
  expect voucher_ids(register("p2", 500, currency: "USD")) == @ids("d1 d2 d3 d4 d5")
  @add(@acme, "e1 e2", query(50, "USD"))
  expect @withdraw_one(@acme, "d1") == lists(pending: @ids("d1"))
  skip(72h)
  expect standings(@acme, @batches["d1"])[0] == "withdrawn"
  expect ["uploaded", "available", "withdrawn"].map(it => count(@acme, it, "USD")) == [7, 6, 1]
}

// Case 7.
fn Agency.withdraw_from_two_prizes(edit self) {
  @add(@acme, "c1 c2 c3", query(700, "CHF"))
  _ = register("p4", 700, currency: "CHF")
  wait(1m)
  expect voucher_ids(register("p3", 700, currency: "CHF")) == @ids("c2")
  @add(@bolt, "c4", query(700, "CHF"))
  reply = withdraw_all(@acme, @batches["c1"])
  expect reply.body == lists(withdrawn: @ids("c1 c3"), pending: @ids("c2"))
  expect voucher_ids(shown("p4")) == @ids("c4")
  expect winner("p3").get(@path("c2")).body == "c2"
  expect standings(@acme, @batches["c1"]) == ["withdrawn", "served", "withdrawn"]
}

// Case 8.
fn Agency.withdraw_a_value(edit self) {
  for value in 1..=100 { @add(@acme, "g{value}", query(value, "GBP")) }
  refused = upload(@acme, query(101, "GBP"), ["g101"])
  expect refused.status() == 409 and refused.text_at("error") == "too_many_values"
  expect withdraw_all(@acme, @batches["g100"]).status() == 200
  expect upload(@acme, query(101, "GBP"), ["g101"]).status() == 201
}

test "vouchers are withdrawn and replaced, and their winners are made whole" {
  with_server(() => {
    var agency = Agency { acme: sponsor("acme"), bolt: sponsor("bolt") }
    agency.withdraw_from_stock()
    ann = agency.withdraw_from_prize()
    agency.replace_served(ann)
    agency.withdraw_from_full_prize()
    agency.withdraw_from_two_prizes()
    agency.withdraw_a_value()
  })
}
