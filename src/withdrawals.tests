import tasks
import server/scenarios { kill, move_clock, power_loss, start }
import ./scenes {
  added_ids, count, game, lists, operator, refusal, register, shown, skip, sponsor, standings,
  terms, upload, voucher_ids, winner, with_server, withdraw, withdraw_all,
}
import ./tables { award_of, one_day_each, put_batch, terms_of }
import ./terms as values { Regions }

with scenarios

test "a voucher in stock is withdrawn for good, whatever its date" {
  with_server(() => {
    acme = sponsor("acme")
    receipt = upload(acme, terms(10, "2027-04-01"), ["A", "B"])
    (batch, ids) = (receipt.text_at("batch"), added_ids(receipt))
    move_clock(24h * each(0, 20, 40))
    expect withdraw(acme, batch, [ids[0], ids[0]]).body == lists(withdrawn: [ids[0]])

    power_loss()
    start([])
    expect standings(acme, batch)[0] == "withdrawn" and standings(acme, batch)[1] != "withdrawn"
    expect register("p", 20).status() == 409
    expect withdraw_all(acme, batch).body == lists(withdrawn: ids)
  })
}

test "a withdrawn voucher is counted once, and its bytes can't be stocked again" {
  with_server(() => {
    acme = sponsor("acme")
    receipt = upload(acme, terms(1_000), ["A", "B", "C"])
    (batch, id) = (receipt.text_at("batch"), added_ids(receipt)[0])
    for _ in 0..2 {
      reply = withdraw(acme, batch, [id])
      expect reply.status() == 200 and reply.body == lists(withdrawn: [id])
    }

    again = upload(acme, terms(1_000), ["A"])
    expect again.status() == 200 and again.json_at("batch") == "null"
    expect again.int_at("duplicates.size") == 1
    expect refusal(register("p", 3_000)) == "409 out_of_stock"
    expect ["uploaded", "available", "withdrawn"].map(total => count(acme, total)) == [3, 2, 1]
    expect acme.get("/reconciliation").int_at("currencies.EUR.withdrawn.value") == 1_000
    expect standings(acme, batch) == ["withdrawn", "available", "available"]
  })
}

test "a withdrawal that's refused changes nothing" {
  with_server(() => {
    (acme, bolt) = (sponsor("acme"), sponsor("bolt"))
    receipt = upload(acme, terms(10), ["A"])
    (batch, id) = (receipt.text_at("batch"), added_ids(receipt)[0])
    others = added_ids(upload(acme, terms(10), ["B"])) + added_ids(upload(bolt, terms(10), ["C"]))
    missing = withdraw_all(acme, "unknown")
    expect missing.status() == 404
    by_another = [
      withdraw_all(bolt, "unknown"),
      withdraw_all(bolt, batch),
      withdraw(bolt, batch, [id]),
    ]
    strays = others + ["unknown", "", "x".repeat(10_000)]
    for reply in by_another + strays.map(stray => withdraw(acme, batch, [id, stray])) {
      expect reply.status() == 404 and reply.body == missing.body
    }

    for client in [game(), operator()] { expect withdraw_all(client, batch).status() == 403 }
    expect withdraw(acme, batch, List.filled(1_001, id)).status() == 400
    bodies = [
      "",
      "all",
      "[]",
      "null",
      `{}`,
      `{"all":false}`,
      `{"all":null}`,
      `{"all":"true"}`,
      `{"all":1}`,
      `{"vouchers":[]}`,
      `{"vouchers":null}`,
      `{"vouchers":"ID"}`,
      `{"vouchers":[1]}`,
      `{"all":true,"vouchers":["ID"]}`,
      `{"all":false,"vouchers":["ID"]}`,
      `{"all":true,"vouchers":null}`,
      `{"all":null,"vouchers":["ID"]}`,
      `{"all":true,"except":["ID"]}`,
      `{"all":false,"all":true}`,
    ]

    for body in bodies {
      expect acme.post("/batches/{batch}/withdraw", body.replace("ID", id)).status() == 400
    }

    expect count(acme, "available") == 2 and standings(acme, batch) == ["available"]
    expect withdraw(acme, batch, List.filled(1_000, id)).body == lists(withdrawn: [id])
  })
}

test "a withdrawal's body can be 1 MiB, and the prize moves to the substitute's record" {
  with_server(() => {
    (acme, bolt) = (sponsor("acme"), sponsor("bolt"))
    batch = upload(acme, terms(1_000, "2099-01-01"), ["a"]).text_at("batch")
    ids = voucher_ids(register("p", 1_000))
    spare = upload(bolt, terms(1_000, "2099-01-01"), ["b"])
    (path, body) = ("/batches/{batch}/withdraw", `{"all": true}`.pad_end(1 << 20))
    expect acme.post(path, "{body} ").status() == 413
    expect voucher_ids(shown("p")) == ids

    reply = acme.post(path, body)
    expect reply.status() == 200 and reply.body == lists(withdrawn: ids)
    expect voucher_ids(shown("p")) == added_ids(spare)
    expect not acme.get("/batches/{batch}").json_at("vouchers.0").contains(`"prize"`)
    expect bolt.get("/batches/{spare.text_at("batch")}").text_at("vouchers.0.prize") == "p"
  })
}

test "a pending voucher keeps its standing, and its winner may still download it" {
  with_server(() => {
    acme = sponsor("acme")
    batch = upload(acme, terms(10), ["A", "B"]).text_at("batch")
    ids = voucher_ids(register("p", 20))
    ann = winner("p")
    before = ann.get("/my/prize").body
    expect withdraw_all(acme, batch).body == lists(pending: ids)
    expect standings(acme, batch) == ["reserved, pending", "reserved, pending"]
    expect ann.get("/my/prize").body == before

    expect ann.get("/my/vouchers/{ids[0]}").body == "A"
    skip(100h)
    expect standings(acme, batch) == ["served", "owed, pending"]
    expect withdraw_all(acme, batch).body == lists(pending: [ids[1]], served: [ids[0]])
    expect ann.get("/my/vouchers/{ids[1]}").body == "B"
  })
}

test "a pending voucher is withdrawn when its prize lapses" {
  with_server(() => {
    acme = sponsor("acme")
    batch = upload(acme, terms(10), ["A", "B"]).text_at("batch")
    ids = voucher_ids(register("p", 20))
    expect withdraw(acme, batch, [ids[0]]).body == lists(pending: [ids[0]])

    skip(72h)
    expect standings(acme, batch) == ["withdrawn", "available"]
    expect register("q", 20).status() == 409
    expect voucher_ids(register("q", 10)) == [ids[1]]
    expect winner("q").get("/my/vouchers/{ids[0]}").status() == 404
  })
}

// ## Turns

const leaked: List<Text> = ["leaked 0", "leaked 1", "leaked 2", "leaked 3"]

// Each of four prizes has a leaked voucher, which is pending. There are two spares in stock.
fn four_prizes() -> State {
  var state = State {}
  put_batch(edit state, "leaked", terms_of(10, day: 8), vouchers: 4)
  put_batch(edit state, "spare", terms_of(10, day: 9), vouchers: 2)
  for (id, hour) in [("oldest", 0), ("c", 1), ("b", 1), ("a", 2)] {
    stock.reserve(edit state, id, award_of(10), one_day_each, Moment.epoch() + 1h * hour)
  }

  stock.withdraw(edit state, "leaked", leaked)
  state
}

// Takes the shortest turns, of one swap each. Returns the prizes that the spares end up in.
fn take_turns(edit state: State, take swaps: List<Swap>, hour: Int) -> List<Text?> {
  var queue = Queue { swaps }
  for _ in 0..4 {
    expect not queue.swaps.is_empty()
    queue.take_turn(
      edit state,
      one_day_each,
      Moment.epoch() + 1h * hour,
      size: :unlimited,
      time_limit: 0s,
    )
  }

  expect queue.swaps.is_empty()
  [state.voucher("spare 0").prize(), state.voucher("spare 1").prize()]
}

test "prizes are swapped oldest first, and then by id" {
  var state = four_prizes()
  expect take_turns(edit state, swaps_for(state, leaked.reversed()), hour: 3) == ["oldest", "b"]
}

test "a prize that's overdue takes no substitute" {
  var state = four_prizes()
  expect take_turns(edit state, swaps_for(state, leaked), hour: 24) == ["b", "c"]
  expect outcome_of(state, leaked) == Outcome { withdrawn: copy leaked[..3], pending: [leaked[3]] }
}

test "a voucher that's downloaded before its turn stays with its winner" {
  var state = four_prizes()
  swaps = swaps_for(state, leaked)
  stock.mark_served(edit state, "b", leaked[2], Moment.epoch() + 3h)
  expect take_turns(edit state, swaps, hour: 3) == ["oldest", "c"]
  expect outcome_of(state, leaked).served == [leaked[2]]
}

test "a prize that's cancelled before its turn takes no substitute" {
  var state = four_prizes()
  swaps = swaps_for(state, leaked)
  stock.cancel(edit state, "b", Moment.epoch() + 3h)
  expect take_turns(edit state, swaps, hour: 3) == ["oldest", "c"]
  expect outcome_of(state, leaked) == Outcome { withdrawn: copy leaked[..3], pending: [leaked[3]] }
}

test "a withdrawal of more swaps than one change takes still does them all, in order" {
  set_time_limit(120s)
  with_server(() => {
    acme = sponsor("acme")
    codes = List.filled_by(swaps_per_turn + 20, i => "leak {i}")
    receipt = upload(acme, terms(10), codes.map(code => code[..]))
    for i in 0..codes.size { _ = register("p{i.zero_pad(3)}", 10) }
    spare_codes = List.filled_by(codes.size - 1, i => "spare {i}")
    spares = added_ids(upload(acme, terms(10), spare_codes.map(code => code[..])))

    ids = added_ids(receipt)
    expect withdraw_all(acme, receipt.text_at("batch")).body
      == lists(withdrawn: ids[..spares.size], pending: ids[spares.size..])
    for i, spare in spares { expect voucher_ids(shown("p{i.zero_pad(3)}")) == [spare] }
  })
}

test "a turn ends sooner if its swaps use up batches of many regions" {
  var state = four_prizes()
  regions: Regions = List.filled_by(250, i => if i == 0 { "DE" } else { "R{i}" })
  expect state.batches.update("spare", batch => { batch.terms.regions = regions })
  var queue = Queue { swaps: swaps_for(state, leaked) }
  queue.take_turn(edit state, one_day_each, Moment.epoch() + 3h, size: :up_to(10))
  expect queue.swaps.size == 2
}

test "a change that there's no room for is made again with one swap, and so are the later ones" {
  (usual, done) = (Progress { size: :up_to(swaps_per_turn) }, Queue { swaps: [] })
  expect usual.after_turn(_ => done).size == usual.size

  shrunk = usual.after_turn(size => if size == :up_to(1) { done } else { fail error.new(507) })
  expect shrunk.is_done() and shrunk.size == :up_to(1)
  expect shrunk.after_turn(_ => if true { fail error.new(507) } else { done }) fails error.Error {
    status: 507,
    ..,
  }
}

// ## Races and failures

test "a download that races a withdrawal gets the voucher or its substitute, and never both" {
  with_server(() => {
    acme = sponsor("acme")
    batch = upload(acme, terms(10), ["A"]).text_at("batch")
    ids = voucher_ids(register("p", 10))
    ann = winner("p")
    spare = added_ids(upload(acme, terms(10), ["B"]))
    (download, reply) = simulate(only: [], () => {
      tasks.all(() => ann.get("/my/vouchers/{ids[0]}"), () => withdraw_all(acme, batch))
    })

    outcome = (download.status(), reply.body, voucher_ids(shown("p")))
    expect outcome == (200, lists(served: ids), ids)
      or outcome == (404, lists(withdrawn: ids), spare)
  })
}

test "the same withdrawal, sent twice at once, takes one substitute" {
  with_server(() => {
    acme = sponsor("acme")
    batch = upload(acme, terms(10), ["A"]).text_at("batch")
    ids = voucher_ids(register("p", 10))
    spares = added_ids(upload(acme, terms(10), ["B", "C"]))
    replies = simulate(only: [], () => tasks.map_index(2, _ => withdraw_all(acme, batch)))
    for reply in replies { expect reply.body == lists(withdrawn: ids) }
    expect voucher_ids(shown("p")) == spares[..1]
  })
}

test "two withdrawals and a new prize that race for one voucher don't share it" {
  with_server(() => {
    sponsors = [sponsor("acme"), sponsor("bolt")]
    batches = List.filled_by(2, i => upload(sponsors[i], terms(10), ["{i}"]).text_at("batch"))
    ids = List.filled_by(2, i => voucher_ids(register("p{i}", 10)))
    spare = added_ids(upload(sponsors[0], terms(10), ["spare"]))
    replies = simulate(only: [], () => tasks.map_index(3, i => {
      if i < 2 { withdraw_all(sponsors[i], batches[i]) } else { register("p2", 10) }
    }))

    for i in 0..2 {
      outcome = (replies[i].body, voucher_ids(shown("p{i}")))
      expect outcome == (lists(withdrawn: ids[i]), spare)
        or outcome == (lists(pending: ids[i]), ids[i])
    }

    swaps = replies[..2].sum(reply => reply.int_at("withdrawn.size"))
    expect (swaps, replies[2].status()) is (1, 409) | (0, 201)
  })
}

test "whatever fails, a prize stays whole, and a withdrawal that was answered is kept" {
  set_time_limit(120s)
  with_server(() => {
    acme = sponsor("acme")
    batch = upload(acme, terms(10), ["A", "B"]).text_at("batch")
    ids = voucher_ids(register("p", 20))
    spares = added_ids(upload(acme, terms(10), ["C", "D", "E", "F"]))
    first = simulate(() => withdraw_all(acme, batch))
    power_loss()
    start([])

    kept = voucher_ids(shown("p"))
    expect kept == spares[..2] or (kept == ids and first.end is not :status(200))
    expect withdraw_all(acme, batch).body == lists(withdrawn: ids)
    expect voucher_ids(shown("p")) == spares[..2]
  })
}
