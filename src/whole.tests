// Tests of every route together: who may call them, generated requests, and failures.
import tasks
import server/access_test { Customer }
import server/request_search
import server/scenarios { power_loss, start }
import ./scenes {
  added_ids, cancel, count, game, operator, register, replace_voucher, sponsor, terms, upload,
  voucher_ids, winner, with_server, withdraw, withdraw_all,
}

with scenarios

// A customer is a sponsor, and a winner of that sponsor's vouchers. Each has its own region, so
// that the two customers don't share any stock.
fn set_up_customer(name: Str) -> Customer {
  (supplier, region) = (sponsor(name), name.upper_ascii().first_bytes(8))
  codes = List.filled_by(5, i => "{name} code {i}")
  batch = upload(supplier, "{terms(10, region: region)}&region=SPARE", codes).text_at("batch")
  _ = supplier.get("/batches/{batch}")
  ids = voucher_ids(register(name, 20, region))
  leaked = upload(supplier, terms(7, region: region), ["{name} leak"])
  _ = withdraw(supplier, leaked.text_at("batch"), added_ids(leaked))
  _ = withdraw_all(supplier, leaked.text_at("batch"))
  player = winner(name)
  _ = register("{name}-cancelled", 10, region)
  _ = cancel("{name}-cancelled")
  _ = register("{name}-untouched", 10, region)
  _ = player.get("/my/vouchers/{ids[1]}")
  _ = replace_voucher(name, ids[1])
  _ = player.get("/my/prize")
  _ = player.get("/my/vouchers/{ids[0]}")
  Customer {
    people: [supplier, player],
    staff: [operator(), game()],
    staff_only: ["/sponsors/*", "/prizes/*"],
    refused: [(supplier, "/my/*"), (player, "/* except /my/* /healthz")],
  }
}

test "each route keeps sponsors and winners apart" {
  set_time_limit(5m)
  access_test.run(with_server, set_up_customer)
}

test "no sequence of requests breaks a rule" (seed: request_search.Seed) {
  request_search.run(with_server, seed, set_up_customer)
}

test "whatever fails, an upload is stocked whole or not at all, and a retry adds nothing twice" {
  set_time_limit(120s)
  with_server(() => {
    acme = sponsor("acme")
    first = simulate(() => upload(acme, terms(10), ["A", "B"]))
    added = upload(acme, terms(10), ["A", "B"]).int_at("added.size")
    expect added == 0 or (added == 2 and first.end is not :status(201))

    power_loss()
    start([])
    expect count(acme, "uploaded") == 2
    ids = voucher_ids(register("p", 20))
    ann = winner("p")
    expect ids.map(id => ann.get("/my/vouchers/{id}").body) == ["A", "B"]
  })
}

test "whatever fails, an acknowledged prize is kept, and a retry doesn't pay it twice" {
  set_time_limit(120s)
  with_server(() => {
    acme = sponsor("acme")
    _ = upload(acme, terms(10), ["A", "B", "C", "D", "E", "F"])
    replies = simulate(() => tasks.map_index(2, i => register("p{i}", 20)))
    for i, reply in replies {
      retry = register("p{i}", 20)
      expect voucher_ids(retry).size == 2
      if reply.end is :status(201) { expect retry.status() == 200 and retry.body == reply.body }
    }

    expect count(acme, "reserved") == 4
  })
}
