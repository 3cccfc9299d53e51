// What happens at a prize's deadline.
import tasks
import server/scenarios { as_user, kill, move_clock, power_loss, start, wait }
import ./scenes {
  count, game, refusal, register, replace_voucher, shown, skip, sponsor, terms, upload, voucher_ids,
  winner, with_server,
}

with scenarios

test "an untouched reservation returns to stock, and its first winner can't have it back" {
  with_server(() => {
    _ = upload(sponsor("acme"), terms(10), ["A", "B"])
    ids = voucher_ids(register("p", 20))
    ann = winner("p")
    skip(71h + 59m)
    expect ann.get("/my/prize").text_at("status") == "reserved"
    expect register("q", 20).status() == 409

    skip(1m)
    repeat = register("p", 20)
    expect repeat.text_at("status") == "lapsed" and voucher_ids(repeat).is_empty()
    expect voucher_ids(register("q", 20)) == ids

    move_clock(-24h)
    expect ann.get("/my/vouchers/{ids[0]}").status() == 410
    expect winner("q").get("/my/vouchers/{ids[0]}").body == "A"
  })
}

test "a lapsed prize still gets a key, which shows the prize and opens nothing" {
  with_server(() => {
    acme = sponsor("acme")
    _ = upload(acme, terms(1_000, "2099-01-01"), ["A"])
    id = voucher_ids(register("p", 1_000))[0]
    skip(72h)
    issued = game().post("/prizes/p/key", "")
    expect issued.status() == 201

    ann = as_user("ann").with_login(issued, token_at: "key")
    prize = ann.get("/my/prize")
    expect prize.text_at("status") == "lapsed" and voucher_ids(prize).is_empty()
    expect refusal(ann.get("/my/vouchers/{id}")) == "410 lapsed"
    expect replace_voucher("p", id).status() == 404
    expect count(acme, "available") == 1
  })
}

test "one byte of one voucher keeps the whole prize with its winner" {
  with_server(() => {
    _ = upload(sponsor("acme"), terms(10), ["AAAA", "BBBB"])
    ids = voucher_ids(register("p", 20))
    ann = winner("p")
    expect ann.with_header("range", "bytes=0-0").get("/my/vouchers/{ids[0]}").body.starts_with("A")
    power_loss()
    start([])

    skip(1_000h)
    expect shown("p").text_at("status") == "claimed"
    expect register("q", 10).status() == 409
    expect ann.get("/my/vouchers/{ids[1]}").body == "BBBB"
  })
}

test "a deadline that passes while the server is down still takes effect" {
  with_server(() => {
    _ = upload(sponsor("acme"), terms(10), ["A"])
    _ = register("p", 10)
    kill()
    move_clock(73h)
    start([])
    wait(5s)
    expect shown("p").text_at("status") == "lapsed"
  })
}

test "a voucher that comes back with too little time left isn't given again" {
  with_server(() => {
    _ = upload(sponsor("acme"), terms(10, "2027-03-19"), ["A"])
    _ = register("p", 10)
    skip(72h)
    expect shown("p").text_at("status") == "lapsed" and register("q", 10).status() == 409
  })
}

test "a download that races its deadline gets the voucher or frees it, and never both" {
  with_server(() => {
    _ = upload(sponsor("acme"), terms(10), ["A"])
    id = voucher_ids(register("p", 10))[0]
    ann = winner("p")
    move_clock(72h - 1s)
    (reply, _) = simulate(only: [], () => {
      tasks.all(() => ann.get("/my/vouchers/{id}"), () => move_clock(1s))
    })

    wait(5s)
    outcome = (reply.status(), shown("p").text_at("status"), register("q", 10).status())
    expect outcome == (200, "claimed", 409) or outcome == (410, "lapsed", 201)
  })
}

test "whatever fails during a download, a voucher that was seen goes to nobody else" {
  set_time_limit(120s)
  with_server(() => {
    _ = upload(sponsor("acme"), terms(10), ["SECRET"])
    path = "/my/vouchers/{voucher_ids(register("p", 10))[0]}"
    ann = winner("p")
    reply = simulate(() => ann.get(path))
    power_loss()
    start([])

    skip(73h)
    if register("q", 10).status() == 201 {
      // The reply may be cut short anywhere. Its headers would have the file's name.
      expect not reply.body.starts_with("S") and not reply.header_text.contains("SECRET")
      expect reply.end is not :status(200)
      expect ann.get(path).status() == 410
    } else {
      expect ann.get(path).body == "SECRET"
    }
  })
}
