// These break each rule on purpose. The routes never do, so nothing else would notice if one were
// weakened or left out of `State.rules`.
import settings
import server/attachments
import server/saved_state
import ./state { Custody, Key, Status, Supply }
import ./tables { award_of, put_batch, terms_of }

const acme = "sponsor:acme"
const deadline = Moment.epoch() + 72h

// These just last long enough for a prize that's registered at the start.
const usual = terms_of(10, day: 17)

with settings.Given = settings.give(Timing { to_claim: 72h, to_spend: 24h * 14 })

fn add_voucher(edit state: State, id: Str, bytes: Str, batch: Str = "batch", value: Int = 10) {
  state.vouchers.put(id, Voucher(batch, value, "", attachments.fake_file(bytes)))
  if state.batches.get(batch)?.sponsor is some(sponsor) { count(edit state, sponsor, 1) }
}

fn count(edit state: State, sponsor: Str, more: Int) {
  state.added.put(sponsor, state.added_by(sponsor) + more)
}

fn set_custody(edit state: State, id: Str, custody: Custody) {
  expect state.vouchers.update(id, voucher => { voucher.custody = custody })
}

fn set_status(edit state: State, id: Str, status: Status) {
  expect state.prizes.update(id, prize => { prize.status = status })
}

fn add_prize(edit state: State, id: Str, value: Int, vouchers: [Str]) {
  state.prizes.put(id, Prize {
    award: award_of(value),
    registered_at: Moment.epoch(),
    claim_by: deadline,
    good_until: Moment.epoch() + 24h * 17,
  })

  for voucher in vouchers { set_custody(edit state, voucher, :held(prize: id)) }
}

fn put_key(edit state: State, hash: Str, holder: Str) { state.keys.put(hash, Key { holder }) }

// Returns the name of the first rule that the edit breaks, or "". It starts from two vouchers in
// stock, one withdrawn, one in the prize "reserved", one pending in the prize "leaked", and two in
// the prize "claimed", where a third was replaced. That prize's winner has a key, and so has acme.
// The prize "cancelled" has one that was served.
fn broken_by(make_edit: fn(edit State), now: Moment = Moment.epoch(), caller: Str = acme) -> Text {
  var before = State {}
  put_batch(edit before, "batch", usual, vouchers: 0)
  for id in ["free", "spare", "held", "owed", "seen", "pending", "gone", "faulty", "kept"] {
    add_voucher(edit before, id, id)
  }

  set_custody(edit before, "gone", :withdrawn)
  add_prize(edit before, "leaked", 10, ["pending"])
  set_custody(edit before, "pending", :pending(prize: "leaked"))
  add_prize(edit before, "reserved", 10, ["held"])
  add_prize(edit before, "claimed", 20, ["owed", "seen"])
  set_custody(edit before, "seen", :served(prize: "claimed", at: Moment.epoch()))
  set_custody(edit before, "faulty", :replaced(prize: "claimed", at: Moment.epoch()))
  set_status(edit before, "claimed", :claimed)
  add_prize(edit before, "cancelled", 20, [])
  set_custody(edit before, "kept", :served(prize: "cancelled", at: Moment.epoch()))
  set_status(edit before, "cancelled", :cancelled)
  put_key(edit before, "acme's", acme)
  put_key(edit before, "ann's", "winner:claimed")

  var after = copy before, tx = saved_state.fake_tx(caller, now)
  make_edit(edit after)
  saved_state.run_rules(before, after, edit tx)
  tx.broken_rule?.text() else ""
}

test "no record is removed or rewritten" {
  rule = "no record is removed or rewritten"
  expect broken_by(state => state.vouchers.remove("free")) == rule
  expect broken_by(state => add_voucher(edit state, "free", "other bytes")) == rule
  french = terms_of(10, day: 17, regions: ["FR"])
  expect broken_by(state => put_batch(edit state, "batch", french, vouchers: 0)) == rule
  expect broken_by(state => state.batches.remove("batch")) == rule
  expect broken_by(state => state.prizes.remove("reserved")) == rule
  expect broken_by(state => add_prize(edit state, "reserved", 20, ["free"])) == rule
}

fn serve_owed(edit state: State) {
  set_custody(edit state, "owed", :served("claimed", deadline))
}

test "a voucher that may have been seen stays put" {
  rule = "a voucher that may have been seen stays put"
  expect broken_by(state => set_custody(edit state, "seen", :in_stock)) == rule
  expect broken_by(state => set_custody(edit state, "seen", :held(prize: "claimed"))) == rule
  expect broken_by(state => set_custody(edit state, "held", :served("reserved", deadline))) == rule
  expect broken_by(serve_owed, caller: "winner:claimed") == ""
}

// Gives the prize "claimed" a substitute for one of its vouchers.
fn replace_as(edit state: State, id: Str, custody: Custody) {
  set_custody(edit state, id, custody)
  set_custody(edit state, "free", :held(prize: "claimed"))
}

test "a replaced voucher keeps its prize and its time, for good" {
  rule = "a voucher that may have been seen stays put"
  at = Moment.epoch()
  expect broken_by(state => replace_as(edit state, "seen", :replaced("reserved", at))) == rule
  expect broken_by(state => replace_as(edit state, "seen", :replaced("claimed", at + 1ms))) == rule
  expect broken_by(state => replace_as(edit state, "owed", :replaced("claimed", at))) == rule
  for custody in [
    Custody.in_stock,
    :withdrawn,
    :held("reserved"),
    :served("claimed", at),
    :replaced("reserved", at),
  ] {
    expect broken_by(state => set_custody(edit state, "faulty", custody)) == rule
  }
}

test "a withdrawal is never undone" {
  rule = "a withdrawal is never undone"
  id = each("gone", "pending")
  custody = each(
    Custody.in_stock,
    :held("leaked"),
    :held("reserved"),
    :pending("reserved"),
    :served("claimed", deadline),
  )

  expect broken_by(state => set_custody(edit state, id, custody)) == rule
  expect broken_by(state => set_custody(edit state, "seen", :withdrawn))
    == "a voucher that may have been seen stays put"
}

test "a prize's vouchers add up to its value" {
  rule = "a prize's vouchers add up to its value"
  expect broken_by(state => add_prize(edit state, "new", 10, ["free"]), caller: "game") == ""
  for value in [9, 11] {
    expect broken_by(state => add_prize(edit state, "new", value, ["free"])) == rule
  }

  expect broken_by(state => add_prize(edit state, "new", 10, ["held"])) == rule
  expect broken_by(state => set_custody(edit state, "free", :held(prize: "unknown"))) == rule
  expect broken_by(state => set_status(edit state, "reserved", :lapsed)) == rule
  expect broken_by(state => set_custody(edit state, "pending", :withdrawn)) == rule
}

test "a voucher is worth what its batch says" {
  rule = "a voucher is worth what its batch says"
  expect broken_by(state => add_voucher(edit state, "new", "new", value: 10)) == ""
  expect broken_by(state => add_voucher(edit state, "new", "new", value: each(9, 11))) == rule
  expect broken_by(state => add_voucher(edit state, "new", "new", batch: "unknown")) == rule
}

test "a prize's dates follow the settings" {
  slip = each(-1ms, 1ms)
  field = each("registered_at", "claim_by", "good_until", "status")
  broken = broken_by(state => {
    add_prize(edit state, "new", 10, ["free"])
    _ = state.prizes.update("new", prize => match field {
      "registered_at" => prize.registered_at += slip
      "claim_by" => prize.claim_by += slip
      "good_until" => prize.good_until += slip
      else => prize.status = :claimed
    })
  })

  expect broken == "a prize's dates follow the settings"
}

test "a winner can spend their vouchers" {
  (currency, region, day) = each(("USD", "DE", 17), ("EUR", "FR", 17), ("EUR", "DE", 16))
  broken = broken_by(state => {
    put_batch(edit state, "other", terms_of(10, day, currency, [region]), vouchers: 0)
    add_voucher(edit state, "new", "new", batch: "other")
    add_prize(edit state, "new", 10, ["new"])
  })

  expect broken == "a winner can spend their vouchers"
}

test "a voucher needs its full time left, even for a prize whose own dates it meets" {
  swap_in_later = broken_by(state => {
    set_custody(edit state, "held", :in_stock)
    set_custody(edit state, "free", :held(prize: "reserved"))
  }, now: Moment.epoch() + 1ms)

  expect swap_in_later == "a winner can spend their vouchers"
}

fn claim_prize(edit state: State) {
  set_status(edit state, "reserved", :claimed)
  set_custody(edit state, "held", :served(prize: "reserved", at: Moment.epoch()))
}

fn lapse(edit state: State) {
  set_status(edit state, "reserved", :lapsed)
  set_custody(edit state, "held", :in_stock)
}

test "a winner keeps what was reserved" {
  rule = "a winner keeps what was reserved"
  expect broken_by(lapse, now: deadline, caller: "") == ""
  expect broken_by(lapse, now: deadline - 1ms) == rule
  expect broken_by(claim_prize, now: deadline - 1ms, caller: "winner:reserved") == ""
  expect broken_by(claim_prize, now: deadline) == rule
  expect broken_by(state => set_status(edit state, "claimed", :reserved)) == rule
  swapped = broken_by(state => {
    set_custody(edit state, "owed", :in_stock)
    set_custody(edit state, "free", :held(prize: "claimed"))
  })

  expect swapped == rule
  withdrawn_for_substitute = broken_by(state => {
    set_custody(edit state, "owed", :withdrawn)
    set_custody(edit state, "free", :held(prize: "claimed"))
  })

  expect withdrawn_for_substitute == ""
}

test "a prize has at most five vouchers" {
  for count in [5, 6] {
    values = List.filled(count - 1, 1) + [11 - count]
    split = broken_by(state => {
      set_custody(edit state, "held", :withdrawn)
      for i, value in values {
        put_batch(edit state, "{i}", terms_of(value, day: 17), vouchers: 0)
        add_voucher(edit state, "{i}", "{i}", batch: "{i}", value: value)
        set_custody(edit state, "{i}", :held(prize: "reserved"))
        expect state.batches.update("{i}", batch => { batch.supply = :reserved })
      }
    })

    expect split == if count == 5 { "" } else { "a prize has at most five vouchers" }
  }
}

test "no two vouchers have the same bytes" {
  expect broken_by(state => add_voucher(edit state, "new", "new")) == ""
  expect broken_by(state => add_voucher(edit state, "new", "seen"))
    == "no two vouchers have the same bytes"
}

fn set_supply(edit state: State, supply: Supply) {
  expect state.batches.update("batch", batch => { batch.supply = supply })
}

test "a batch's supply matches its vouchers" {
  rule = "a batch's supply matches its vouchers"
  for supply in Supply.all {
    untouched = broken_by(state => set_supply(edit state, supply))
    expect untouched == if supply is :in_stock | :returned { "" } else { rule }

    emptied = broken_by(state => {
      add_prize(edit state, "new", 20, ["free", "spare"])
      set_supply(edit state, supply)
    }, caller: "game")

    expect emptied == if supply is :reserved { "" } else { rule }
  }
}

test "a batch belongs to its uploader" {
  broken = broken_by(state => put_batch(edit state, "new", usual, 0, sponsor: "sponsor:bolt"))
  rule = "a batch belongs to its uploader"
  expect broken == rule
  expect broken_by(state => add_voucher(edit state, "new", "new"), caller: "sponsor:bolt") == rule
}

test "a sponsor's vouchers are counted" {
  broken = broken_by(state => {
    add_voucher(edit state, "new", "new")
    count(edit state, acme, each(-1, 1))
  })

  expect broken == "a sponsor's vouchers are counted"
}

test "a key is for one sponsor or winner" {
  rule = "a key is for one sponsor or winner"
  for holder in ["operator", "game", "", "acme", "winner:unknown"] {
    expect broken_by(state => put_key(edit state, "new", holder), caller: "operator") == rule
  }

  expect broken_by(state => put_key(edit state, "ann's", "winner:reserved"), caller: "game") == rule
}

test "a key only ends when it's replaced" {
  expect broken_by(state => state.keys.remove("ann's"), caller: "game")
    == "a key only ends when it's replaced"
}

// Every kind of caller. A job's id is blank.
const callers = ["operator", "game", acme, "sponsor:bolt", "winner:reserved", "winner:claimed", ""]

// Expects that one caller may make the edit, and that it breaks the rule for all the others.
fn expect_only(allowed: Str, rule: Str, make_edit: fn(edit State)) {
  for caller in callers {
    expect broken_by(make_edit, caller: caller) == if caller == allowed { "" } else { rule }
  }
}

test "only its issuer changes a key" {
  rule = "only its issuer changes a key"
  expect_only("operator", rule, state => put_key(edit state, "new", "sponsor:bolt"))
  expect_only("game", rule, state => put_key(edit state, "new", "winner:reserved"))
  expect_only("game", rule, state => {
    state.keys.remove("ann's")
    put_key(edit state, "new", "winner:claimed")
  })
}

test "each caller keeps to their role" {
  rule = "each caller keeps to their role"
  expect_only("game", rule, state => add_prize(edit state, "new", 10, ["free"]))
  expect_only("winner:claimed", rule, serve_owed)
  expect_only("winner:reserved", rule, state => set_status(edit state, "reserved", :claimed))
  for caller in callers {
    broken = broken_by(state => {
      put_batch(edit state, "new", usual, vouchers: 0, sponsor: caller)
      add_voucher(edit state, "new", "new", batch: "new")
    }, caller: caller)

    expect broken == if caller.starts_with("sponsor:") { "" } else { rule }
  }
}

test "only its sponsor withdraws a voucher" {
  rule = "only its sponsor withdraws a voucher"
  expect_only(acme, rule, state => set_custody(edit state, "free", :withdrawn))
  expect_only(acme, rule, state => set_custody(edit state, "held", :pending("reserved")))
  for (prize, id, broken) in [("leaked", "pending", ""), ("reserved", "held", rule)] {
    by_lapse = broken_by(state => {
      set_status(edit state, prize, :lapsed)
      set_custody(edit state, id, :withdrawn)
    }, now: deadline, caller: "")

    expect by_lapse == broken
  }
}

test "only the operator replaces a voucher" {
  expect_only("operator", "only the operator replaces a voucher", state => {
    replace_as(edit state, "seen", :replaced("claimed", Moment.epoch()))
  })
}

// ## Cancellations

fn cancel(edit state: State, prize: Str, unserved: Str, custody: Custody = :in_stock) {
  set_status(edit state, prize, :cancelled)
  set_custody(edit state, unserved, custody)
}

fn cancel_reserved(edit state: State) { cancel(edit state, "reserved", "held") }
fn cancel_claimed(edit state: State) { cancel(edit state, "claimed", "owed") }

test "only the game cancels a prize" {
  rule = "each caller keeps to their role"
  expect_only("game", rule, cancel_reserved)
  expect_only("game", rule, cancel_claimed)
  expect_only("game", rule, state => cancel(edit state, "leaked", "pending", :withdrawn))
}

test "an unclaimed prize is only cancelled before its deadline, and none comes back" {
  rule = "a winner keeps what was reserved"
  expect broken_by(cancel_reserved, now: deadline - 1ms, caller: "game") == ""
  expect broken_by(cancel_reserved, now: deadline, caller: "game") == rule
  expect broken_by(cancel_claimed, now: deadline, caller: "game") == ""
  for status in [Status.reserved, :claimed] {
    expect broken_by(state => set_status(edit state, "cancelled", status)) == rule
  }

  expect broken_by(state => set_status(edit state, "cancelled", :lapsed), now: deadline)
    == "a prize's vouchers add up to its value"
}

test "a cancellation frees the held vouchers, and no others" {
  cases = [
    ("claimed", "seen", Custody.in_stock, "a voucher that may have been seen stays put"),
    ("leaked", "pending", :in_stock, "a withdrawal is never undone"),
    ("reserved", "held", :withdrawn, "only its sponsor withdraws a voucher"),
    ("reserved", "held", :held("reserved"), "a cancelled prize ties up no stock"),
    ("leaked", "pending", :pending("leaked"), "a cancelled prize ties up no stock"),
  ]

  for (prize, id, custody, rule) in cases {
    expect broken_by(state => cancel(edit state, prize, id, custody), caller: "game") == rule
  }
}

test "a cancelled prize never gains a voucher" {
  rule = "a cancelled prize stays as it is"
  replaced = Custody.replaced("cancelled", Moment.epoch())
  expect broken_by(state => set_custody(edit state, "kept", replaced), caller: "operator") == rule
  swapped = broken_by(state => {
    set_custody(edit state, "kept", replaced)
    set_custody(edit state, "free", :held("cancelled"))
  }, caller: "operator")

  expect swapped == rule
  expect broken_by(state => set_custody(edit state, "free", :held("cancelled")))
    == "a prize's vouchers add up to its value"
}

test "a cancellation changes no other prize" {
  two_at_once = broken_by(state => {
    cancel_reserved(edit state)
    cancel_claimed(edit state)
  }, caller: "game")

  expect two_at_once == "a cancellation changes no other prize"
  takes_from_another = broken_by(state => {
    cancel_reserved(edit state)
    set_custody(edit state, "owed", :in_stock)
  }, caller: "game")

  expect takes_from_another == "a prize's vouchers add up to its value"
}
