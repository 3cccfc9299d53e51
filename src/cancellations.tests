// The game's cancellation of a prize.
import tasks
import server/scenarios { Reply, kill, move_clock, power_loss, start }
import ./scenes {
  added_ids, cancel, count, game, lists, operator, refusal, register, replace_voucher, shown, skip,
  sponsor, standings, terms, upload, voucher_ids, winner, with_server, withdraw, withdraw_all,
}

with scenarios

fn expect_cancelled_and_empty(prize: Reply) {
  expect prize.status() == 200 and prize.text_at("status") == "cancelled"
  expect voucher_ids(prize).is_empty()
}

test "a cancelled prize's vouchers go to another winner, and a repeat doesn't disturb them" {
  with_server(() => {
    acme = sponsor("acme")
    receipt = upload(acme, terms(1_000), ["A", "B"])
    ids = added_ids(receipt)
    expect voucher_ids(register("p", 2_000)) == ids
    cheat = winner("p")
    expect refusal(register("q", 2_000)) == "409 out_of_stock"

    expect_cancelled_and_empty(cancel("p"))
    expect count(acme, "uploaded") == 2 and count(acme, "available") == 2
    report = acme.get("/batches/{receipt.text_at("batch")}")
    expect report.int_at("vouchers.size") == 2 and not report.body.contains(`"prize"`)

    second = register("q", 2_000)
    expect second.status() == 201 and voucher_ids(second) == ids
    expect_cancelled_and_empty(cheat.get("/my/prize"))
    expect refusal(cheat.get("/my/vouchers/{ids[0]}")) == "410 cancelled"
    expect shown("q").text_at("status") == "reserved"

    kill()
    start([])
    expect_cancelled_and_empty(cancel("p"))
    expect voucher_ids(shown("q")) == ids
  })
}

test "a cancelled prize's id stays used, and takes no more stock" {
  with_server(() => {
    acme = sponsor("acme")
    _ = upload(acme, terms(1_000), ["A", "B"])
    _ = (register("p", 2_000), cancel("p"), register("q", 2_000))
    kill()
    start([])

    later = upload(acme, terms(1_000), ["C", "D"]).text_at("batch")
    expect_cancelled_and_empty(register("p", 2_000))
    expect refusal(register("p", 1_000)) == "409 id_taken"
    expect standings(acme, later) == ["available", "available"]
  })
}

test "only the game cancels a prize, and only one that's registered" {
  with_server(() => {
    acme = sponsor("acme")
    _ = upload(acme, terms(1_000), ["A"])
    _ = register("p", 1_000)
    for client in [acme, operator(), winner("p")] {
      expect client.post("/prizes/p/cancel", "").status() == 403
    }

    expect cancel("unknown").status() == 404
    expect shown("p").text_at("status") == "reserved"
  })
}

test "a lapsed prize can't be cancelled, and a cancelled one doesn't lapse" {
  with_server(() => {
    acme = sponsor("acme")
    _ = upload(acme, terms(1_000), ["A", "B", "C", "D"])
    _ = (register("p", 2_000), cancel("p"), register("q", 2_000))
    skip(72h)
    expect refusal(cancel("q")) == "409 lapsed"
    expect shown("q").text_at("status") == "lapsed"
    expect_cancelled_and_empty(shown("p"))
    expect count(acme, "available") == 4
  })
}

test "a cancellation frees a prize's substitutes" {
  with_server(() => {
    (acme, bolt) = (sponsor("acme"), sponsor("bolt"))
    leaked = upload(acme, terms(500, currency: "USD"), ["leaked"])
    expect voucher_ids(register("p", 500, currency: "USD")) == added_ids(leaked)
    substitutes = added_ids(upload(bolt, terms(250, currency: "USD"), ["A", "B"]))
    expect withdraw_all(acme, leaked.text_at("batch")).body == lists(withdrawn: added_ids(leaked))
    expect voucher_ids(shown("p")) == substitutes

    expect_cancelled_and_empty(cancel("p"))
    expect count(bolt, "available", "USD") == 2
    expect voucher_ids(register("q", 500, currency: "USD")) == substitutes
  })
}

test "a claimed prize keeps what was served, and only frees what's safe to give again" {
  with_server(() => {
    acme = sponsor("acme")
    batch = upload(acme, terms(10), ["served", "owed", "pending"]).text_at("batch")
    ids = voucher_ids(register("p", 30))
    _ = winner("p").get("/my/vouchers/{ids[0]}")
    expect withdraw(acme, batch, [ids[2]]).body == lists(pending: [ids[2]])
    served = acme.get("/batches/{batch}").json_at("vouchers.0")
    skip(each(1h, 1_000h))

    prize = cancel("p")
    expect prize.status() == 200 and prize.text_at("status") == "cancelled"
    expect voucher_ids(prize) == [ids[0]] and prize.json_at("vouchers.0.served") == "true"
    expect standings(acme, batch) == ["served", "available", "withdrawn"]
    expect acme.get("/batches/{batch}").json_at("vouchers.0") == served

    expect refusal(register("q", 20)) == "409 out_of_stock"
    expect voucher_ids(register("q", 10)) == [ids[1]]
    expect winner("q").get("/my/vouchers/{ids[1]}").body == "owed"
    expect cancel("p").body == prize.body
  })
}

test "no download works after a cancellation, even of a voucher that was served" {
  with_server(() => {
    _ = upload(sponsor("acme"), terms(10), ["SEEN", "UNSEEN"])
    ids = voucher_ids(register("p", 20))
    ann = winner("p")
    etag = ann.get("/my/vouchers/{ids[0]}").header("etag")
    _ = cancel("p")
    power_loss()
    start([])

    resuming = ann.with_header("range", "bytes=1-").with_header("if-range", etag)
    for client in [ann, resuming, ann.with_header("if-none-match", etag)] {
      for id in ids + ["unknown"] {
        reply = client.get("/my/vouchers/{id}")
        expect refusal(reply) == "410 cancelled"
        expect not reply.contains("EEN") and not reply.contains("etag")
      }
    }

    expect refusal(winner("p").get("/my/vouchers/{ids[0]}")) == "410 cancelled"
  })
}

test "neither a replacement nor a withdrawal gives a cancelled prize a substitute" {
  with_server(() => {
    acme = sponsor("acme")
    receipt = upload(acme, terms(10), ["replaced", "served", "substitute", "spare"])
    (batch, ids) = (receipt.text_at("batch"), added_ids(receipt))
    _ = register("p", 20)
    for id in ids[..2] { _ = winner("p").get("/my/vouchers/{id}") }
    _ = replace_voucher("p", ids[0])
    prize = cancel("p")

    expect replace_voucher("p", ids[0]).body == prize.body  // This one is a repeat.
    expect refusal(replace_voucher("p", ids[1])) == "409 cancelled"
    expect replace_voucher("p", ids[2]).status() == 404
    expect withdraw(acme, batch, ids[..3]).body == lists(withdrawn: [ids[2]], served: ids[..2])
    expect shown("p").body == prize.body
    expect standings(acme, batch) == ["replaced", "served", "withdrawn", "available"]
  })
}

test "a registration that repeats an Idempotency-Key gets its first reply, even once cancelled" {
  with_server(() => {
    acme = sponsor("acme")
    _ = upload(acme, terms(1_000, "2099-01-01"), ["A"])
    award = `{"winner":"ann","value":1000,"currency":"EUR","region":"DE"}`
    keyed = game().with_header("idempotency-key", "one")
    first = keyed.put("/prizes/p", award)
    expect first.status() == 201 and cancel("p").status() == 200

    repeat = keyed.put("/prizes/p", award)
    expect repeat.status() == 201 and repeat.body == first.body
    plain = game().put("/prizes/p", award)
    expect plain.status() == 200 and plain.text_at("status") == "cancelled"
    expect voucher_ids(plain).is_empty() and count(acme, "available") == 1
  })
}

test "a prize that's too late to cancel has lapsed for good, even if the clock goes back" {
  with_server(() => {
    _ = upload(sponsor("acme"), terms(10), ["A"])
    id = voucher_ids(register("p", 10))[0]
    ann = winner("p")
    move_clock(72h)
    expect refusal(cancel("p")) == "409 lapsed"

    move_clock(-24h)
    expect refusal(ann.get("/my/vouchers/{id}")) == "410 lapsed"
    expect refusal(cancel("p")) == "409 lapsed"
  })
}

// ## Races and failures

test "a download that races a cancellation gets the voucher or frees it, and never both" {
  with_server(() => {
    _ = upload(sponsor("acme"), terms(10), ["A"])
    ids = voucher_ids(register("p", 10))
    (ann, path) = (winner("p"), "/my/vouchers/{ids[0]}")
    (download, prize) = simulate(
      only: [],
      () => tasks.all(
        () => ann.get(path),
        () => {
          answered = cancel("p")
          expect refusal(ann.get(path)) == "410 cancelled"
          answered
        },
      ),
    )

    // A download may be saved as served, and then be stopped before it's sent.
    was_served = voucher_ids(prize) == ids
    expect (was_served and download.body == "A") or refusal(download) == "410 cancelled"
    expect register("q", 10).status() == if was_served { 409 } else { 201 }
  })
}

test "a withdrawal and a replacement that race two cancellations leave the prize nothing" {
  with_server(() => {
    (acme, bolt) = (sponsor("acme"), sponsor("bolt"))
    batch = upload(acme, terms(10), ["served", "leaked"]).text_at("batch")
    ids = voucher_ids(register("p", 20))
    _ = winner("p").get("/my/vouchers/{ids[0]}")
    spares = upload(bolt, terms(10), ["A", "B"]).text_at("batch")
    replies = simulate(only: [], () => tasks.map_index(4, i => match i {
      0 => withdraw_all(acme, batch)
      1 => replace_voucher("p", ids[0])
      else => cancel("p")
    }))

    expect replies[0].body == lists(withdrawn: [ids[1]], served: [ids[0]])
    is_replaced = replies[1].status() == 200
    expect is_replaced or refusal(replies[1]) == "409 cancelled"
    for reply in replies[2..] { expect reply.body == shown("p").body }
    expect standings(acme, batch) == [if is_replaced { "replaced" } else { "served" }, "withdrawn"]
    expect standings(bolt, spares) == ["available", "available"]
  })
}

test "whatever fails, a cancellation is whole or not at all, and one that was answered is kept" {
  set_time_limit(120s)
  with_server(() => {
    acme = sponsor("acme")
    batch = upload(acme, terms(10), ["A", "B"]).text_at("batch")
    path = "/my/vouchers/{voucher_ids(register("p", 20))[0]}"
    ann = winner("p")
    _ = ann.get(path)
    first = simulate(() => cancel("p"))
    power_loss()
    start([])

    outcome = (ann.get(path).status(), standings(acme, batch)[1])
    expect outcome == (410, "available")
      or (outcome == (200, "owed") and first.end is not :status(200))
    expect cancel("p").status() == 200 and standings(acme, batch) == ["served", "available"]
  })
}
