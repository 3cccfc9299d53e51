import tasks
import server/scenarios { day, kill, move_clock, start, stored_rows }
import ./scenes { count, operator, refusal, sponsor, terms, upload, upload_parts, with_server }

with scenarios

test "identical bytes are stocked once, whatever their name, terms or sponsor" {
  with_server(() => {
    acme = sponsor("acme")
    first = upload(acme, terms(10), ["A", "B", "A"])
    expect first.status() == 201 and first.int_at("added.size") == 2
    id = first.text_at("added.0.voucher")
    expect first.text_at("duplicates.0.voucher") == id

    kill()
    start([])
    renamed = upload_parts(acme, terms(50, region: "FR"), [:file("f", "new.pdf", "", "A")])
    expect renamed.status() == 200 and renamed.json_at("batch") == "null"
    expect renamed.text_at("duplicates.0.voucher") == id

    other = upload(sponsor("bolt"), terms(10), ["A", "C"])
    expect other.json_at("duplicates") == `[{"name":"A.txt","voucher":null}]`
    expect stored_rows("vouchers").size == 3 and stored_rows("batches").size == 2
  })
}

test "of sponsors who upload the same bytes at once, only one adds them" {
  with_server(() => {
    sponsors = [sponsor("acme"), sponsor("bolt"), sponsor("core")]
    replies =
      simulate(only: [], () => tasks.map_index(3, i => upload(sponsors[i], terms(10), ["A", "B"])))
    expect replies.map(reply => reply.int_at("added.size")).sorted() == [0, 0, 2]
  })
}

test "a bad upload adds nothing" {
  with_server(() => {
    acme = sponsor("acme")
    bad_terms = [
      terms(0),
      terms(1_000_000_000_001),
      terms(10, expires: "2028-02-30"),
      terms(10, region: "de"),
      "value=10&currency=EUR&expires=2028-01-01",
      "value=10&currency=eur&region=DE&expires=2028-01-01",
    ]

    for query in bad_terms { expect upload(acme, query, ["A"]).status() == 400 }

    expect upload(acme, terms(10), []).status() == 400
    expect upload(acme, terms(10), ["A", ""]).text_at("error") == "empty_file"
    expect upload(acme, terms(10), ["A", "B".repeat(252)]).text_at("error") == "long_name"
    expect upload_parts(acme, terms(10), [:field("f", "A")]).text_at("error") == "not_a_file"
    expect upload(operator(), terms(10), ["A"]).status() == 403
    expect stored_rows("vouchers").is_empty()
  })
}

test "an upload's regions, files and names, and a page of batches, end at their limits" {
  with_server(() => {
    acme = sponsor("acme")
    usual = terms(1_000, "2099-01-01")
    more_regions = List.filled_by(250, i => "&region=R{i}").join("")
    expect upload(acme, usual + more_regions, ["A"]).status() == 400
    expect upload(acme, terms(1_000, "2099-01-01", "ABCDEFGHI"), ["A"]).status() == 400
    codes = List.filled_by(1_001, i => "code {i}")
    expect refusal(upload(acme, usual, codes.map(code => code[..]))) == "413 too_large"

    expect upload(acme, terms(1_000, "2099-01-01", "ABCDEFGH"), ["A"]).status() == 201
    expect upload_parts(acme, usual, [:file("f", "n".repeat(255), "", "B")]).status() == 201
    repeated = upload(acme, "{usual}&region=AT&region=DE", ["C"])
    expect repeated.status() == 201
    report = acme.get("/batches/{repeated.text_at("batch")}")
    expect report.json_at("batch.terms.regions") == `["DE","AT"]`
    expect count(acme, "uploaded") == 3

    for (limit, status) in [(200, 200), (0, 400), (201, 400)] {
      expect acme.get("/batches?limit={limit}").status() == status
    }
  })
}

test "a batch that expires too soon is refused, and can be sent again with the right date" {
  with_server(() => {
    acme = sponsor("acme")
    expect upload(acme, terms(10, "2027-03-18"), ["A"]).text_at("error") == "expires_too_soon"
    expect upload(acme, terms(10, "2027-03-19"), ["A"]).status() == 201
    move_clock(day)
    expect upload(acme, terms(10, "2027-03-19"), ["A"]).status() == 200
  })
}
