// The six cases of the ticket "Let the game cancel a prize", in order on one server.
import server/scenarios { Reply, TestClient, kill, start }
import ./scenes {
  added_ids, cancel, count, lists, operator, refusal, register, shown, skip, sponsor, standings,
  terms, upload, voucher_ids, winner, with_server, withdraw_all,
}

with scenarios

fn add(client: TestClient, names: [Str], value: Int, currency: Str = "EUR") -> Reply {
  upload(client, terms(value, "2099-01-01", currency: currency), names)
}

fn expect_cancelled(reply: Reply) {
  expect reply.status() == 200 and reply.text_at("status") == "cancelled"
  expect voucher_ids(reply).is_empty()
}

test "a prize is cancelled, and its stock goes to other winners" {
  with_server(() => {
    // Case 1.
    acme = sponsor("acme")
    receipt = add(acme, ["a1", "a2"], 1_000)
    ids = added_ids(receipt)
    expect voucher_ids(register("p1", 2_000)) == ids
    cheat = winner("p1")
    expect refusal(register("p2", 2_000)) == "409 out_of_stock"
    expect_cancelled(cancel("p1"))
    expect count(acme, "uploaded") == 2 and count(acme, "available") == 2
    report = acme.get("/batches/{receipt.text_at("batch")}")
    expect report.int_at("vouchers.size") == 2 and not report.body.contains(`"prize"`)

    // Case 2.
    second = register("p2", 2_000)
    expect second.status() == 201 and voucher_ids(second) == ids
    expect_cancelled(cheat.get("/my/prize"))
    expect refusal(cheat.get("/my/vouchers/{ids[0]}")) == "410 cancelled"
    expect shown("p2").text_at("status") == "reserved"

    // Case 3.
    kill()
    start([])
    expect_cancelled(cancel("p1"))
    expect voucher_ids(shown("p2")) == ids
    later = add(acme, ["a3", "a4"], 1_000).text_at("batch")
    expect_cancelled(register("p1", 2_000))
    expect refusal(register("p1", 1_000)) == "409 id_taken"
    expect standings(acme, later) == ["available", "available"]

    // Case 4.
    for client in [acme, operator(), winner("p2")] {
      expect client.post("/prizes/p2/cancel", "").status() == 403
    }

    expect cancel("p9").status() == 404
    expect shown("p2").text_at("status") == "reserved"

    // Case 5.
    skip(72h)
    expect refusal(cancel("p2")) == "409 lapsed"
    expect shown("p2").text_at("status") == "lapsed"
    expect_cancelled(shown("p1"))
    expect count(acme, "available") == 4

    // Case 6.
    d1 = add(acme, ["d1"], 500, "USD")
    expect voucher_ids(register("p3", 500, currency: "USD")) == added_ids(d1)
    bolt = sponsor("bolt")
    substitutes = added_ids(add(bolt, ["d2", "d3"], 250, "USD"))
    expect withdraw_all(acme, d1.text_at("batch")).body == lists(withdrawn: added_ids(d1))
    expect voucher_ids(shown("p3")) == substitutes
    expect_cancelled(cancel("p3"))
    expect count(bolt, "available", "USD") == 2
    expect voucher_ids(register("p4", 500, currency: "USD")) == substitutes
  })
}
