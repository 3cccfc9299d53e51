import tasks
import server/scenarios { day, kill, move_clock, start, stored_rows, wait }
import ./scenes { operator, register, sponsor, terms, upload, upload_parts, with_server }

with scenarios

test "identical bytes are stocked once, whatever their name, terms or sponsor" {
  with_server(() => {
    acme = sponsor("acme")
    first = upload(acme, terms(10), ["A", "B", "A"])
    expect first.status() == 201 and first.int_at("added.size") == 2
    id = first.text_at("added.0.voucher")
    expect first.text_at("duplicates.0.voucher") == id

    kill()
    start([])
    renamed = upload_parts(acme, terms(50, region: "FR"), [:file("f", "new.pdf", "", "A")])
    expect renamed.status() == 200 and renamed.json_at("batch") == "null"
    expect renamed.text_at("duplicates.0.voucher") == id

    other = upload(sponsor("bolt"), terms(10), ["A", "C"])
    expect other.json_at("duplicates") == `[{"name":"A.txt","voucher":null}]`
    expect stored_rows("vouchers").size == 3 and stored_rows("batches").size == 2
  })
}

test "of sponsors who upload the same bytes at once, only one adds them" {
  with_server(() => {
    sponsors = [sponsor("acme"), sponsor("bolt"), sponsor("core")]
    replies =
      simulate(only: [], () => tasks.map_index(3, i => upload(sponsors[i], terms(10), ["A", "B"])))
    expect replies.map(reply => reply.int_at("added.size")).sorted() == [0, 0, 2]
  })
}

test "a bad upload adds nothing" {
  with_server(() => {
    acme = sponsor("acme")
    bad_terms = [
      terms(0),
      terms(1_000_000_000_001),
      terms(10, expires: "2028-02-30"),
      terms(10, region: "de"),
      "value=10&currency=EUR&expires=2028-01-01",
      "value=10&currency=eur&region=DE&expires=2028-01-01",
    ]

    for query in bad_terms { expect upload(acme, query, ["A"]).status() == 400 }

    expect upload(acme, terms(10), []).status() == 400
    expect upload(acme, terms(10), ["A", ""]).text_at("error") == "empty_file"
    expect upload(acme, terms(10), ["A", "B".repeat(252)]).text_at("error") == "long_name"
    expect upload_parts(acme, terms(10), [:field("f", "A")]).text_at("error") == "not_a_file"
    expect upload(operator(), terms(10), ["A"]).status() == 403
    expect stored_rows("vouchers").is_empty()
  })
}

test "a batch that expires too soon is refused, and can be sent again with the right date" {
  with_server(() => {
    acme = sponsor("acme")
    expect upload(acme, terms(10, "2027-03-18"), ["A"]).text_at("error") == "expires_too_soon"
    expect upload(acme, terms(10, "2027-03-19"), ["A"]).status() == 201
    move_clock(day)
    expect upload(acme, terms(10, "2027-03-19"), ["A"]).status() == 200
  })
}

test "a currency has at most 100 values available" {
  with_server(() => {
    acme = sponsor("acme")
    _ = upload(acme, terms(1, "2027-03-19"), ["code 1"])
    for value in 2..=100 {
      expect upload(acme, terms(value), ["code {value}"]).status() == 201
    }

    expect upload(acme, terms(101), ["A"]).text_at("error") == "too_many_values"
    expect upload(acme, terms(100), ["B"]).status() == 201
    expect upload(acme, "value=101&currency=USD&region=US&expires=2028-01-01", ["C"]).status()
      == 201

    // A value stops counting once it's too near its expiry, or all given out.
    move_clock(day)
    expect upload(acme, terms(101), ["A"]).status() == 201
    expect upload(acme, terms(102), ["D"]).status() == 409
    expect register("p", 2).status() == 201
    expect upload(acme, terms(102), ["D"]).status() == 201
  })
}

test "a reservation that lapses can't bring back a 101st value" {
  with_server(() => {
    acme = sponsor("acme")
    for value in 1..=100 { _ = upload(acme, terms(value), ["code {value}"]) }
    expect register("p", 1).status() == 201
    _ = upload(acme, terms(101), ["code 101"])

    move_clock(72h)
    wait(5s)
    expect acme.get("/reconciliation").int_at("currencies.EUR.available.count") == 100
  })
}
