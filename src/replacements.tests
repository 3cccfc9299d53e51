// The operator's replacement of a served voucher.
import tasks
import server/scenarios { kill, main_host, start }
import ./scenes {
  added_ids, count, damage_file, game, lists, refusal, register, replace_voucher, skip, sponsor,
  standings, terms, upload, voucher_ids, winner, with_server, withdraw, withdraw_all,
}

with scenarios

test "a damaged file is replaced, and never goes to another winner" {
  with_server(() => {
    acme = sponsor("acme")
    receipt = upload(acme, terms(10), ["ABCDEFGHIJ", "B"])
    (batch, ids) = (receipt.text_at("batch"), added_ids(receipt))
    _ = register("p", 10)
    ann = winner("p")
    damage_file("ABCDEFGHIJ")
    expect ann.get("/my/vouchers/{ids[0]}").status() == 503
    served_at = acme.get("/batches/{batch}").text_at("vouchers.0.served_at")
    skip(100h)
    expect voucher_ids(replace_voucher("p", ids[0])) == [ids[1]]
    expect ann.get("/my/vouchers/{ids[0]}").status() == 404
    expect ann.get("/my/vouchers/{ids[1]}").body == "B"

    expect withdraw_all(acme, batch).body == lists(served: ids)
    expect standings(acme, batch) == ["replaced", "served"]
    report = acme.get("/batches/{batch}")
    expect report.text_at("vouchers.0.prize") == "p"
    expect report.text_at("vouchers.0.served_at") == served_at
    expect upload(acme, terms(10), ["ABCDEFGHIJ"]).int_at("duplicates.size") == 1
    expect register("q", 10).status() == 409
  })
}

test "a served voucher can't be withdrawn, but is replaced once, by the soonest substitute" {
  with_server(() => {
    (acme, bolt) = (sponsor("acme"), sponsor("bolt"))
    receipt = upload(bolt, terms(500), ["served", "owed"])
    (batch, ids) = (receipt.text_at("batch"), added_ids(receipt))
    kept = [ids[1]] + added_ids(upload(acme, terms(1_000), ["acme's"]))
    _ = register("p", 2_000)
    (ann, served) = (winner("p"), ids[0])
    _ = ann.get("/my/vouchers/{served}")
    served_at = bolt.get("/batches/{batch}").text_at("vouchers.0.served_at")
    reply = withdraw(bolt, batch, [served])
    expect reply.status() == 200 and reply.body == lists(served: [served])
    expect refusal(replace_voucher("p", served)) == "409 out_of_stock"
    expect refusal(replace_voucher("p", ids[1])) == "409 not_served"

    _ = upload(bolt, terms(500), ["later"])
    sooner = added_ids(upload(bolt, terms(500, "2027-12-01"), ["sooner"]))[0]
    for client in [bolt, game()] {
      expect client.post("/prizes/p/vouchers/{served}/replace", "").status() == 403
    }

    prize = replace_voucher("p", served)
    expect prize.status() == 200 and voucher_ids(prize) == kept + [sooner]
    kill()
    start([])
    repeat = replace_voucher("p", served)
    expect repeat.status() == 200 and repeat.body == prize.body

    expect ann.get("/my/vouchers/{served}").status() == 404
    path = "/my/vouchers/{sooner}"
    resuming = ann.with_header("if-range", ann.get(path).header("etag"))
    expect resuming.with_header("range", "bytes=1-").get(path).body == "ooner"
    report = bolt.get("/batches/{batch}")
    expect report.text_at("vouchers.0.standing") == "replaced"
    expect report.text_at("vouchers.0.prize") == "p"
    expect report.text_at("vouchers.0.served_at") == served_at
    totals = ["uploaded", "available", "owed", "served", "replaced"]
    expect totals.map(total => count(bolt, total)) == [4, 1, 1, 1, 1]
  })
}

test "a replacement that's refused changes nothing" {
  with_server(() => {
    acme = sponsor("acme")
    batch = upload(acme, terms(10), [
      "served", "owed", "pending", "other's", "replaced", "substitute",
    ]).text_at("batch")
    ids = voucher_ids(register("p", 30))
    others = voucher_ids(register("q", 20))
    for id in others { _ = winner("q").get("/my/vouchers/{id}") }
    _ = replace_voucher("q", others[1])
    _ = winner("p").get("/my/vouchers/{ids[0]}")
    _ = withdraw(acme, batch, [ids[2]])
    spare = added_ids(upload(acme, terms(7), ["too small"]))
    before = acme.get("/batches/{batch}").body

    expect replace_voucher("p", ids[0]).text_at("error") == "out_of_stock"
    for id in ids[1..] {
      expect replace_voucher("p", id).text_at("error") == "not_served"
    }

    for id in others + spare + ["unknown"] { expect replace_voucher("p", id).status() == 404 }
    expect replace_voucher("unknown", ids[0]).status() == 404
    for client in [acme, game(), winner("p")] {
      expect client.post("/prizes/p/vouchers/{ids[0]}/replace", "").status() == 403
    }

    expect acme.get("/batches/{batch}").body == before
  })
}

test "a replaced voucher doesn't count toward the prize's five" {
  with_server(() => {
    acme = sponsor("acme")
    _ = upload(acme, terms(10), ["A", "B", "C", "D", "E"])
    first = voucher_ids(register("p", 50))[0]
    _ = winner("p").get("/my/vouchers/{first}")
    _ = upload(acme, terms(5), ["half", "other half"])
    expect replace_voucher("p", first).text_at("error") == "out_of_stock"

    _ = upload(acme, terms(10), ["F", "G"])
    second = voucher_ids(replace_voucher("p", first))[4]
    expect winner("p").get("/my/vouchers/{second}").body == "F"
    ids = voucher_ids(replace_voucher("p", second))
    expect ids.size == 5 and not ids.has(first) and not ids.has(second)
  })
}

test "replacements that race each other and a first download take one substitute" {
  with_server(() => {
    acme = sponsor("acme")
    receipt = upload(acme, terms(10), ["A", "B", "C"])
    id = added_ids(receipt)[0]
    _ = register("p", 10)
    ann = winner("p")
    replies = simulate(only: [], () => tasks.map_index(4, i => {
      if i % 2 == 0 { ann.get("/my/vouchers/{id}") } else { replace_voucher("p", id) }
    }))

    for i in [0, 2] { expect replies[i].body == "A" or replies[i].status() == 404 }
    last = replace_voucher("p", id)
    for i in [1, 3] {
      expect replies[i].body == last.body or replies[i].text_at("error") == "not_served"
    }

    expect standings(acme, receipt.text_at("batch")) == ["replaced", "owed", "available"]
  })
}
