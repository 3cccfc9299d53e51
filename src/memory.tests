// A scene has no memory limit, so the scripts in test/ check how much is kept back.
import server/scenarios { stored_rows }
import ./scenes {
  added_ids, cancel, game, lists, operator, refusal, register, replace_voucher, sponsor, terms,
  upload, winner, with_server, withdraw_all,
}
import ./state { Key }
import ./stock
import ./tables { award_of, one_day_each, put_batch, terms_of }

// This is how data from an earlier build or a higher limit may be.
test "with memory full, what's new is refused, and what takes no room still works" with scenarios {
  with_server(() => {
    acme = sponsor("acme")
    id = added_ids(upload(acme, terms(10), ["A", "B"]))[0]
    leaked = upload(acme, terms(5), ["C"])
    _ = upload(acme, "{terms(7)}&region=AT", ["D"])
    _ = (register("p", 10), register("cheat", 7))
    ann = winner("p")  // The store itself would refuse a first key, at the 79% that's simulated.
    runtime.simulate_memory_shortage(true)

    expect refusal(upload(acme, terms(10), ["E"])) == "507 memory"
    expect refusal(register("q", 10)) == "507 memory"
    expect refusal(operator().post("/sponsors/bolt/key", "")) == "507 memory"
    expect refusal(register("q", 11)) == "409 out_of_stock"
    expect register("p", 10).status() == 200
    expect upload(acme, terms(10), ["A"]).status() == 200

    expect ann.get("/my/vouchers/{id}").body == "A"
    expect replace_voucher("p", id).status() == 200
    expect withdraw_all(sponsor("acme"), leaked.text_at("batch")).body
      == lists(withdrawn: added_ids(leaked))
    expect cancel("cheat").status() == 200
    expect stored_rows("batches").count(row => row.value.contains("returned")) == 1
  })
}

test "an Idempotency-Key is only ignored when there's no room for its reply" with scenarios {
  with_server(() => {
    _ = upload(sponsor("acme"), terms(10), ["A"])
    _ = register("p", 10)
    client = game().with_header("idempotency-key", "one")
    expect client.post("/prizes/p/key", "").status() == 201
    expect refusal(client.post("/prizes/p/key", "")) == "409 already_done"

    runtime.simulate_memory_shortage(true)
    later = game().with_header("idempotency-key", "two")
    for _ in 0..2 { expect later.post("/prizes/p/key", "").status() == 201 }
  })
}

test "uploads that measured the same room stop once they've used it between them" {
  var state = State {}
  allowance = Allowance { weight: 3 * batch_bytes / 2 }
  for id in ["first", "second"] {
    allowance.check(state)
    put_batch(edit state, id, terms_of(10, day: 9), vouchers: 1)
  }

  expect allowance.check(state) fails error.Error { status: 507, .. }
}

test "room is kept for a key, a voucher or a batch's regions until it can't be needed" {
  var state = State {}
  now = Moment.epoch()
  wide = terms_of(10, day: 9, regions: List.filled_by(250, i => "R{i}"))
  put_batch(edit state, "wide", wide, vouchers: 2)
  state.keys.insert("sponsor's", Key { holder: access.sponsor_id("acme") })
  expect promised(state) == 2 * joining_bytes

  award = award_of(20, region: "R0")
  stock.reserve(edit state, "p", award, one_day_each, now)
  expect promised(state) == key_bytes + 2 * joining_bytes + 250 * region_bytes

  state.keys.insert("winner's", Key { holder: access.winner_id("p") })
  stock.mark_served(edit state, "p", "wide 0", now)
  expect promised(state) == joining_bytes + 250 * region_bytes

  stock.mark_served(edit state, "p", "wide 1", now)
  expect promised(state) == 0
}
