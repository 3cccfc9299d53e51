// The changes that move vouchers between the stock and prizes.
part proofs/stock

import error
import time
import ./combination { Offer, max_vouchers }
import ./memory { Restocking }
import ./rules
import ./search_memo { Memo }
import ./state { Batch, Custody, Prize, State, Voucher, returned_batches }
import ./terms { Amount, Award }
import ./timing { Timing, first_lasting_until, lasts_until }

// Adds the prize, and reserves its vouchers. Fails if the stock can't pay it exactly.
pub fn reserve(edit state: State, id: Str, award: Award, timing: Timing, now: Moment) {
  prize = Prize {
    award,
    registered_at: now,
    claim_by: timing.claim_by(now),
    good_until: timing.good_until(now),
  }

  offers = offers_for(state, prize)
  chosen = combination.choose(offers.all, award.value) else fail out_of_stock()
  state.prizes.insert(id, prize)
  hold(edit state, id, prize, offers.ids_of(chosen), award.value)
  update_supplies(edit state, batches_in(state, id))
}

fn out_of_stock() -> error.Error {
  error.conflict("no suitable vouchers add up to that value", code: "out_of_stock")
}

// Moves the chosen vouchers from the stock to the prize. The choice is checked against the rows, so
// the rules' proofs needn't trust the search.
fn hold(edit state: State, id: Str, prize: Prize, chosen: [Text], amount: Int) {
  claim only_holds(old state, state, id, prize)
  claim every other: Text {
    value_gained(old state, state, other) == if other == id { amount } else { 0 }
  }

  var total = 0
  for voucher_id in chosen {
    invariant every other: Text {
      value_gained(old state, state, other) == if other == id { total } else { 0 }
    }

    var voucher = state.voucher(voucher_id)
    if voucher.custody is not :in_stock { panic("an offer is in stock") }
    if not state.batch_of(voucher).suits(prize) { panic("an offer suits its prize") }
    total += voucher.value
    voucher.custody = :held(prize: id)
    state.vouchers.put(voucher_id, voucher)
  }

  if total != amount { panic("a combination is worth what was asked for") }
}

// An offer's place is its position in both lists.
type Offers { all: List<Offer> = [], ids: List<Text> = [] }

fn Offers.ids_of(self, chosen: [Offer]) -> List<Text> { chosen.map(offer => @ids[offer.place]) }

// Returns the vouchers in stock that suit the prize.
fn offers_for(state: State, prize: Prize) -> Offers {
  var offers = Offers {}
  offers.add_under(state, prize, prize.award.region)
  offers.add_under(state, prize, returned_batches)
  offers
}

// Adds those that the index has under this region, skipping from each value to the next.
fn Offers.add_under(edit self, state: State, prize: Prize, region: Str) {
  currency = prize.award.currency
  first_date = first_lasting_until(prize.good_until)
  var previous = 0
  loop {
    market = state.batches.all_by(it => it.in_stock).under((currency, region))
    next = market.after((currency, region, previous)).first() else return
    (_, _, value, _) = next.walk_key()
    @add_soonest(state, prize, region, value, first_date)
    previous = value
  }
}

// Of one value, only the few that expire soonest could be chosen. This adds those, from the first
// date that's late enough, and doesn't read the rest.
fn Offers.add_soonest(
  edit self,
  state: State,
  prize: Prize,
  region: Str,
  value: Amount,
  first_date: time.Date,
) {
  currency = prize.award.currency
  var wanted = max_vouchers
  batches = state.batches.all_by(it => it.in_stock).under((currency, region, value))
  for row in batches.from((currency, region, value, first_date)) {
    if region == returned_batches and not row.read(batch => batch.suits(prize)) { continue }

    (_, _, _, expires) = row.walk_key()  // A row may have 250 regions, so it isn't copied.
    for id in state.vouchers.all_with_key(it => it.in_stock, row.key()).limit(wanted).keys() {
      @all.push(Offer { place: @ids.size, value, expires: expires.day_number() })
      @ids.push(id)
      wanted -= 1
    }

    if wanted == 0 { return }
  }
}

// Records that the prize's winner is about to be sent this voucher, which claims the whole prize.
pub fn mark_served(edit state: State, prize_id: Str, voucher_id: Str, now: Moment) {
  var prize = error.found(state.prizes.get(prize_id))
  refuse_if_cancelled(state, prize_id, status: 410)

  // `lapse` may run late, so the deadline is checked here too.
  if prize.status is :lapsed or prize.is_overdue(now) {
    fail error.new(410, "the prize wasn't claimed in time", code: "lapsed")
  }

  var voucher = error.found(state.vouchers.get(voucher_id))
  if voucher.prize() != prize_id { fail error.not_found() }
  if voucher.custody is :served(_, _) { return }  // Another download got here first.

  voucher.custody = :served(prize: prize_id, at: now)
  state.vouchers.put(voucher_id, voucher)
  prize.status = :claimed
  state.prizes.put(prize_id, prize)
  update_supplies(edit state, batches_in(state, prize_id))
}

// Returns an untouched prize's vouchers to stock, once its deadline has passed. Any that are
// pending are withdrawn instead.
pub fn lapse(edit state: State, id: Str, now: Moment, restocking: Restocking = :by_region) {
  claim every timing: Timing { is_rearranged(old state, state, timing, now) }

  var prize = state.prize(id)
  if not prize.is_overdue(now) { return }

  batches = batches_in(state, id)
  if release(edit state, id) != prize.award.value {
    panic("a reserved prize's vouchers are unserved, and add up to its value")
  }

  prize.status = :lapsed
  state.prizes.put(id, prize)
  update_supplies(edit state, batches, restocking)
}

// Cancels the prize, unless it has ended already. One that's overdue lapses instead.
pub fn cancel(edit state: State, id: Str, now: Moment, restocking: Restocking = :by_region) {
  var prize = error.found(state.prizes.get(id))
  if prize.status is :lapsed | :cancelled { return }
  if prize.is_overdue(now) { return lapse(edit state, id, now, restocking) }

  batches = batches_in(state, id)
  _ = release(edit state, id)
  prize.status = :cancelled
  state.prizes.put(id, prize)
  update_supplies(edit state, batches, restocking)
}

pub fn refuse_if_cancelled(state: State, id: Str, status: u16) {
  if state.prizes.get(id)?.status == :cancelled {
    fail error.new(status, "the prize was cancelled", code: "cancelled")
  }
}

// Returns a prize's held vouchers to stock, and withdraws its pending ones. Those that are served
// may have been seen, so they stay. Returns the value that has left the prize.
fn release(edit state: State, id: Str) -> Int {
  claim only_releases(old state, state, id) and has_only_served(state, id)
  claim every other: Text {
    value_gained(old state, state, other) == if other == id { -result } else { 0 }
  }

  var total = 0
  ids = state.vouchers.all_with_key(it => it.prize, id).keys()
  for done, voucher_id in ids {
    invariant every other: Text {
      if state.vouchers.row(other) is some(left) and left.prize() == id {
        left.custody is :served(_, _) or ids[done..].has(other)
      }
    }

    invariant only_releases(old state, state, id)
    invariant every other: Text {
      value_gained(old state, state, other) == if other == id { -total } else { 0 }
    }

    var voucher = state.voucher(voucher_id)
    voucher.custody = match voucher.custody {
      :held(holder) if holder == id => :in_stock
      :pending(holder) if holder == id => :withdrawn
      :served(_, _) => continue
      else => panic("the index only has this prize's vouchers")
    }

    total += voucher.value
    state.vouchers.put(voucher_id, voucher)
  }

  total
}

// Withdraws those of a batch's vouchers that are in stock, and makes those that are held pending.
pub fn withdraw(edit state: State, batch: Str, ids: [Text]) {
  claim every timing: Timing {
    every now: Moment { is_rearranged(old state, state, timing, now) }
  }

  for id in ids {
    var voucher = state.voucher(id)
    voucher.custody = match voucher.custody {
      :in_stock => :withdrawn
      :held(prize) if rules.is_cancelled(state, prize) => panic("a cancelled prize holds no stock")
      :held(prize) => :pending(prize)
      :served(_, _) | :pending(_) | :withdrawn | :replaced(_, _) => continue
    }

    state.vouchers.put(id, voucher)
  }

  update_supplies(edit state, [batch])
}

// Swaps a served voucher out of its prize, unless that's been done already.
pub fn replace_served(edit state: State, id: Str, voucher_id: Str, timing: Timing, now: Moment) {
  voucher = error.found(state.vouchers.get(voucher_id))
  if voucher.custody is :replaced(prize, _) and prize == id { return }
  if voucher.prize() != id { fail error.not_found() }
  if voucher.custody is not :served(_, _) {
    fail error.conflict("that voucher hasn't been served", code: "not_served")
  }

  refuse_if_cancelled(state, id, status: 409)
  var memo = Memo()
  if not swap(edit state, id, [voucher_id], timing, now, edit memo) { fail out_of_stock() }
}

// Takes these pending or served vouchers out of the prize, and makes up their value from the stock.
// Returns false, and changes nothing, if the stock can't do that exactly.
pub fn swap(
  edit state: State,
  id: Str,
  leaving: [Text],
  timing: Timing,
  now: Moment,
  edit memo: Memo,
) -> Bool {
  claim result or identical(state, old state)
  claim if every left in leaving { (old state).vouchers.row(left)?.custody is some(:pending(_)) } {
    is_rearranged(old state, state, timing, now)
  }

  var prize = state.prize(id)
  if prize.status is :cancelled { panic("nothing is swapped in a cancelled prize") }

  // A substitute lasts as long as a new prize needs, and no less than this one was promised.
  prize.good_until = max(prize.good_until, timing.good_until(now))
  missing = leaving.sum(voucher_id => state.voucher(voucher_id).value)
  kept = state.vouchers.count_by(it => it.prize, id) - leaving.size
  offers = offers_for(state, prize)
  chosen = memo.choose(offers.all, missing, kept) else return false

  batches = batches_in(state, id)
  var total = 0
  for voucher_id in leaving {
    invariant every other: Text {
      value_gained(old state, state, other) == if other == id { -total } else { 0 }
    }

    var voucher = state.voucher(voucher_id)
    total += voucher.value
    voucher.custody = match voucher.custody {
      :pending(holder) if holder == id => :withdrawn
      :served(holder, at) if holder == id => :replaced(holder, at)
      else => panic("only a prize's pending or served vouchers are swapped out")
    }

    state.vouchers.put(voucher_id, voucher)
  }

  hold(edit state, id, prize, offers.ids_of(chosen), total)
  update_supplies(edit state, batches + batches_in(state, id))
  true
}

// The batches that a prize's vouchers come from.
fn batches_in(state: State, prize: Str) -> List<Text> {
  state.vouchers.all_with_key(it => it.prize, prize).map(row => row.value().batch)
}

// Marks each batch with what's left of it. One that's `:returned` stays so until it runs out, so
// that no later change has to find room for its regions.
fn update_supplies(edit state: State, batches: [Text], restocking: Restocking = :by_region) {
  claim keeps_batches(old state, state)

  for id in batches {
    invariant keeps_batches(old state, state)

    var batch = state.batch(id)
    supply = state.supply_of(id)
    if supply == batch.supply or (supply is :in_stock and batch.supply is :returned) { continue }

    batch.supply = if supply is :in_stock and restocking is :without_regions {
      :returned
    } else {
      supply
    }

    state.batches.put(id, batch)
  }
}
