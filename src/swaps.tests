// The substitutes that a prize gets when its vouchers are withdrawn.
import server/scenarios { kill, start, wait }
import ./scenes {
  added_ids, count, lists, register, replace_voucher, shown, skip, sponsor, standings, terms,
  upload, voucher_ids, winner, with_server, withdraw, withdraw_all,
}

with scenarios

test "a swap keeps the prize's other vouchers, status, deadline and key" {
  with_server(() => {
    (acme, bolt) = (sponsor("acme"), sponsor("bolt"))
    batch = upload(acme, terms(10), ["A", "B"]).text_at("batch")
    before = register("p", 20)
    ids = voucher_ids(before)
    ann = winner("p")
    spare = upload(bolt, terms(5), ["C", "D"])
    skip(1h)
    expect withdraw(acme, batch, [ids[0]]).body == lists(withdrawn: [ids[0]])
    expect ann.get("/my/vouchers/{ids[0]}").status() == 404

    after = ann.get("/my/prize")
    expect voucher_ids(after) == [ids[1]] + added_ids(spare)
    for field in ["status", "claim_by", "value"] {
      expect after.json_at(field) == before.json_at(field)
    }

    skip(71h)
    expect standings(acme, batch) == ["withdrawn", "available"]
    expect voucher_ids(register("q", 20)) == voucher_ids(after)
  })
}

test "a winner is made whole at once if the stock allows, and else when it's asked for again" {
  with_server(() => {
    (acme, bolt) = (sponsor("acme"), sponsor("bolt"))
    receipt = upload(acme, terms(1_000), ["in stock", "first", "second"])
    (batch, ids) = (receipt.text_at("batch"), added_ids(receipt))
    _ = withdraw(acme, batch, [ids[0]])
    prize = register("p", 2_000)
    expect voucher_ids(prize) == ids[1..]
    ann = winner("p")

    halves = added_ids(upload(bolt, terms(500), ["half", "other half"]))
    reply = withdraw(acme, batch, [ids[1]])
    expect reply.status() == 200 and reply.body == lists(withdrawn: [ids[1]])
    expect voucher_ids(shown("p")) == [ids[2]] + halves
    expect shown("p").text_at("claim_by") == prize.text_at("claim_by")
    expect ann.get("/my/vouchers/{ids[1]}").status() == 404
    expect shown("p").text_at("status") == "reserved"
    expect ann.get("/my/vouchers/{halves[0]}").body == "half"

    // There's no substitute for the last one, and new stock doesn't swap it by itself.
    expect withdraw_all(acme, batch).body == lists(withdrawn: ids[..2], pending: [ids[2]])
    expect standings(acme, batch)[2] == "owed, pending"
    late = added_ids(upload(acme, terms(1_000), ["late"]))
    expect voucher_ids(shown("p")) == [ids[2]] + halves

    expect withdraw_all(acme, batch).body == lists(withdrawn: ids)
    expect shown("p").text_at("status") == "claimed"
    expect voucher_ids(shown("p")) == halves + late
    expect replace_voucher("p", ids[1]).status() == 404
  })
}

test "a swap can't take a prize past five vouchers" {
  with_server(() => {
    acme = sponsor("acme")
    receipt = upload(acme, terms(100, currency: "USD"), ["A", "B", "C", "D", "E"])
    (batch, ids) = (receipt.text_at("batch"), added_ids(receipt))
    expect voucher_ids(register("p", 500, currency: "USD")) == ids
    _ = upload(acme, terms(50, currency: "USD"), ["half", "other half"])
    reply = withdraw(acme, batch, [ids[0]])
    expect reply.status() == 200 and reply.body == lists(pending: [ids[0]])

    skip(72h)
    expect standings(acme, batch)[0] == "withdrawn"
    totals = ["uploaded", "available", "withdrawn"].map(total => count(acme, total, "USD"))
    expect totals == [7, 6, 1]
  })
}

test "the older prize gets the only substitute, which is never a voucher that was named" {
  with_server(() => {
    acme = sponsor("acme")
    receipt = upload(acme, terms(700), ["A", "B", "in stock"])
    (batch, ids) = (receipt.text_at("batch"), added_ids(receipt))
    _ = register("older", 700)
    wait(1m)
    expect voucher_ids(register("newer", 700)) == [ids[1]]
    spare = added_ids(upload(sponsor("bolt"), terms(700), ["spare"]))

    expect withdraw_all(acme, batch).body == lists(withdrawn: [ids[0], ids[2]], pending: [ids[1]])
    expect voucher_ids(shown("older")) == spare
    expect winner("newer").get("/my/vouchers/{ids[1]}").body == "B"
    expect standings(acme, batch) == ["withdrawn", "served", "withdrawn"]
  })
}

test "a prize's named vouchers are swapped together or not at all" {
  with_server(() => {
    acme = sponsor("acme")
    batch = upload(acme, terms(10), ["A", "B", "C"]).text_at("batch")
    ids = voucher_ids(register("p", 30))
    single = added_ids(upload(acme, terms(10), ["D"]))
    expect withdraw_all(acme, batch).body == lists(pending: ids)

    // One that's pending but isn't named again stays, and one substitute may stand for two.
    expect withdraw(acme, batch, [ids[0]]).body == lists(withdrawn: [ids[0]])
    double = added_ids(upload(acme, terms(20), ["E"]))
    expect withdraw_all(acme, batch).body == lists(withdrawn: ids)
    expect voucher_ids(shown("p")) == single + double
  })
}

test "a substitute has the prize's currency and region, and the time that a new prize needs" {
  with_server(() => {
    acme = sponsor("acme")
    batch = upload(acme, terms(10), ["A"]).text_at("batch")
    ids = voucher_ids(register("p", 10))
    _ = upload(acme, terms(10, region: "FR"), ["French"])
    _ = upload(acme, terms(10, currency: "USD"), ["dollars"])
    _ = upload(acme, terms(10, "2027-03-19"), ["good enough yesterday"])
    skip(24h)
    expect withdraw_all(acme, batch).body == lists(pending: ids)

    _ = upload(acme, terms(10), ["later"])
    soonest = added_ids(upload(acme, terms(10, "2027-03-20"), ["just enough"]))
    expect withdraw_all(acme, batch).body == lists(withdrawn: ids)
    expect voucher_ids(shown("p")) == soonest
  })
}

test "shorter settings can't give a prize a substitute that expires before its deadline" {
  with_server(() => {
    acme = sponsor("acme")
    batch = upload(acme, terms(10), ["A"]).text_at("batch")
    ids = voucher_ids(register("p", 10))
    kill()
    start(["CLAIM_HOURS=1", "SPEND_DAYS=1"])
    expect upload(acme, terms(10, "2027-03-03"), ["B"]).status() == 201
    expect withdraw_all(acme, batch).body == lists(pending: ids)
  })
}
