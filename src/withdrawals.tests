import server/scenarios { move_clock, power_loss, start }
import ./scenes {
  added_ids, game, lists, operator, register, skip, sponsor, standings, terms, upload, voucher_ids,
  winner, with_server, withdraw, withdraw_all,
}

with scenarios

test "a voucher in stock is withdrawn for good, whatever its date" {
  with_server(() => {
    acme = sponsor("acme")
    receipt = upload(acme, terms(10, "2027-04-01"), ["A", "B"])
    (batch, ids) = (receipt.text_at("batch"), added_ids(receipt))
    move_clock(24h * each(0, 20, 40))
    expect withdraw(acme, batch, [ids[0], ids[0]]).body == lists(withdrawn: [ids[0]])

    power_loss()
    start([])
    expect standings(acme, batch)[0] == "withdrawn" and standings(acme, batch)[1] != "withdrawn"
    expect register("p", 20).status() == 409
    expect withdraw_all(acme, batch).body == lists(withdrawn: ids)
  })
}

test "a withdrawal that's refused changes nothing" {
  with_server(() => {
    (acme, bolt) = (sponsor("acme"), sponsor("bolt"))
    receipt = upload(acme, terms(10), ["A"])
    (batch, id) = (receipt.text_at("batch"), added_ids(receipt)[0])
    others = added_ids(upload(acme, terms(10), ["B"])) + added_ids(upload(bolt, terms(10), ["C"]))
    missing = withdraw_all(acme, "unknown")
    expect missing.status() == 404
    expect withdraw_all(bolt, batch).body == missing.body
    expect withdraw(bolt, batch, [id]).body == missing.body
    for other in others + ["unknown", "", "x".repeat(10_000)] {
      expect withdraw(acme, batch, [id, other]).body == missing.body
    }

    for client in [game(), operator()] { expect withdraw_all(client, batch).status() == 403 }
    expect withdraw(acme, batch, List.filled(1_001, id)).status() == 400
    bodies = [
      "",
      "all",
      "[]",
      "null",
      `{}`,
      `{"all":false}`,
      `{"all":null}`,
      `{"all":"true"}`,
      `{"all":1}`,
      `{"vouchers":[]}`,
      `{"vouchers":null}`,
      `{"vouchers":"ID"}`,
      `{"vouchers":[1]}`,
      `{"all":true,"vouchers":["ID"]}`,
      `{"all":false,"vouchers":["ID"]}`,
      `{"all":true,"vouchers":null}`,
      `{"all":null,"vouchers":["ID"]}`,
      `{"all":true,"except":["ID"]}`,
      `{"all":false,"all":true}`,
    ]

    for body in bodies {
      expect acme.post("/batches/{batch}/withdraw", body.replace("ID", id)).status() == 400
    }

    expect acme.get("/reconciliation").int_at("currencies.EUR.available.count") == 2
    expect withdraw(acme, batch, List.filled(1_000, id)).body == lists(withdrawn: [id])
  })
}

test "a pending voucher keeps its standing, and its winner may still download it" {
  with_server(() => {
    acme = sponsor("acme")
    batch = upload(acme, terms(10), ["A", "B"]).text_at("batch")
    ids = voucher_ids(register("p", 20))
    ann = winner("p")
    before = ann.get("/my/prize").body
    expect withdraw_all(acme, batch).body == lists(pending: ids)
    expect standings(acme, batch) == ["reserved, pending", "reserved, pending"]
    expect ann.get("/my/prize").body == before

    expect ann.get("/my/vouchers/{ids[0]}").body == "A"
    skip(100h)
    expect standings(acme, batch) == ["served", "owed, pending"]
    expect withdraw_all(acme, batch).body == lists(pending: [ids[1]], served: [ids[0]])
    expect ann.get("/my/vouchers/{ids[1]}").body == "B"
  })
}

test "a pending voucher is withdrawn when its prize lapses" {
  with_server(() => {
    acme = sponsor("acme")
    batch = upload(acme, terms(10), ["A", "B"]).text_at("batch")
    ids = voucher_ids(register("p", 20))
    expect withdraw(acme, batch, [ids[0]]).body == lists(pending: [ids[0]])

    skip(72h)
    expect standings(acme, batch) == ["withdrawn", "available"]
    expect register("q", 20).status() == 409
    expect voucher_ids(register("q", 10)) == [ids[1]]
    expect winner("q").get("/my/vouchers/{ids[0]}").status() == 404
  })
}

test "a pending voucher's value doesn't count toward the 100" {
  with_server(() => {
    acme = sponsor("acme")
    for value in 1..=99 { _ = upload(acme, terms(value), ["code {value}"]) }
    batch = upload(acme, terms(1_000), ["reserved"]).text_at("batch")
    ids = voucher_ids(register("p", 1_000))
    expect upload(acme, terms(100), ["new"]).text_at("error") == "too_many_values"
    expect withdraw_all(acme, batch).body == lists(pending: ids)
    expect upload(acme, terms(100), ["new"]).status() == 201
  })
}
