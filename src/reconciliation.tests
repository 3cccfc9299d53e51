import codec
import sha256
import server/scenarios { day, move_clock }
import ./scenes { register, sponsor, terms, upload, voucher_ids, winner, with_server }

with scenarios

test "every voucher is counted once, under where it stands" {
  with_server(() => {
    acme = sponsor("acme")
    _ = upload(acme, terms(1, "2027-03-31"), ["old"])
    _ = upload(acme, terms(2, "2027-04-01"), ["aging"])
    _ = upload(acme, terms(100), ["A", "B", "C", "D", "E", "F", "G", "H", "A"])
    _ = upload(acme, terms(7, region: "US", currency: "USD"), ["dollars"])
    _ = upload(sponsor("bolt"), terms(5), ["theirs"])
    move_clock(day * 30)
    _ = winner_downloads_one("p", 300)
    _ = register("q", 100)

    report = acme.get("/reconciliation")
    expected = [
      ("uploaded", 10, 803),
      ("available", 4, 400),
      ("short_dated", 1, 2),
      ("expired", 1, 1),
      ("reserved", 1, 100),
      ("owed", 2, 200),
      ("served", 1, 100),
    ]

    for (standing, count, value) in expected {
      expect report.int_at("currencies.EUR.{standing}.count") == count
      expect report.int_at("currencies.EUR.{standing}.value") == value
    }

    expect report.json_at("currencies.USD.uploaded") == `{"count":1,"value":7}`
    expect sponsor("core").get("/reconciliation").json_at("currencies") == "\{}"
  })
}

// Returns the id of the voucher that was downloaded.
fn winner_downloads_one(prize: Str, value: Int) -> Text {
  id = voucher_ids(register(prize, value))[0]
  expect winner(prize).get("/my/vouchers/{id}").status() == 200
  id
}

test "a batch's report lists each voucher, for its sponsor alone" {
  with_server(() => {
    acme = sponsor("acme")
    path = "/batches/{upload(acme, terms(10), ["A", "B", "C"]).text_at("batch")}"
    served = winner_downloads_one("p", 20)

    report = acme.get(path)
    expect report.text_at("vouchers.0.id") == served
    expect report.text_at("vouchers.0.name") == "A.txt"
    expect report.text_at("vouchers.0.sha256") == codec.hex(sha256.sha256("A"))
    expect report.is_time_near("vouchers.0.served_at", 0s)
    expect report.text_at("vouchers.1.prize") == "p" and not report.contains("player")
    standings = List.filled_by(3, i => report.text_at("vouchers.{i}.standing"))
    expect standings == ["served", "owed", "available"]
    expect report.int_at("batch.totals.uploaded.value") == 30
    expect sponsor("bolt").get(path).status() == 404
  })
}

test "batches are listed in pages, oldest first" {
  with_server(() => {
    acme = sponsor("acme")
    _ = upload(sponsor("bolt"), terms(9), ["theirs"])
    for value in 1..=3 { _ = upload(acme, terms(value), ["code {value}"]) }

    first = acme.get("/batches?limit=2")
    expect first.int_at("batches.size") == 2 and first.int_at("batches.0.terms.value") == 1
    second = acme.get("/batches?limit=2&from={first.text_at("next")}")
    expect second.int_at("batches.0.totals.available.value") == 3
    expect second.json_at("next") == "null"
  })
}
