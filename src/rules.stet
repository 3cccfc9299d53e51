// What every change to the stored data has to keep true. Each function is given the state before
// and after a change, and says whether the change is allowed.
import ./state { Batch, Prize, State, Voucher }
import ./timing { Timing }

// Nothing is removed, and all that changes is a batch's supply, a voucher's custody or a prize's
// status.
pub inline fn keep_history(before: State, after: State) -> Bool {
  batches_are_kept = after.batches.all_changes(before.batches, (_, was, batch) => {
    was is not some(earlier)
      or (batch is some(later) and later == Batch { ..earlier, supply: later.supply })
  })

  vouchers_are_kept = after.vouchers.all_changes(before.vouchers, (_, was, voucher) => {
    var earlier = was else return true
    later = voucher else return false
    earlier.custody = later.custody
    later == earlier
  })

  prizes_are_kept = after.prizes.all_changes(before.prizes, (_, was, prize) => {
    was is not some(earlier)
      or (prize is some(later) and later == Prize { ..earlier, status: later.status })
  })

  batches_are_kept and vouchers_are_kept and prizes_are_kept
}

// A served voucher can only be replaced, which keeps its prize and its time, and is final. Serving
// a voucher claims its prize.
pub inline fn keep_served(before: State, after: State) -> Bool {
  is_final = after.vouchers.all_changes(before.vouchers, (_, was, voucher) => {
    match (was?.custody, voucher?.custody) {
      (some(:served(id, at)), some(:replaced(same_id, same_at))) => same_id == id and same_at == at
      (some(:served(_, _) | :replaced(_, _)), _) | (_, some(:replaced(_, _))) => false
      else => true
    }
  })

  claims_prize = after.vouchers.all_changes(before.vouchers, (_, _, voucher) => {
    voucher?.custody is not some(:served(id, _)) or after.prizes.get(id)?.status == :claimed
  })

  is_final and claims_prize
}

// A withdrawn voucher never changes again, so it's never served. A pending one can only be
// withdrawn, or served to the winner who has it. So neither is put in a prize again.
pub inline fn keep_withdrawn(before: State, after: State) -> Bool {
  after.vouchers.all_changes(before.vouchers, (_, was, voucher) => {
    match (was?.custody, voucher?.custody) {
      (some(:withdrawn), _) => false
      (some(:pending(id)), some(:served(to, _))) => to == id
      (some(:pending(_)), later) => later is some(:withdrawn)
      else => true
    }
  })
}

// The vouchers in a prize are worth just its value, and a lapsed prize has none. A cancelled one
// needn't add up.
pub inline fn keep_totals(before: State, after: State) -> Bool {
  touches_only_cancelled(before, after)
    or after.vouchers.totals_match(
      before.vouchers,
      key: prize_or_blank,
      amount: value_given,
      totals: after.prizes,
      totals_before: before.prizes,
      total: prize => if prize.status is :lapsed { 0 } else { prize.award.value },
    )
}

// Whether the change only edits prizes that end up cancelled, and only takes vouchers out of those.
inline fn touches_only_cancelled(before: State, after: State) -> Bool {
  prizes = after.prizes.all_changes(before.prizes, (_, _, prize) => prize?.status == :cancelled)
  prizes and after.vouchers.all_changes(before.vouchers, (_, was, voucher) => {
    is_cancelled(after, was?.prize()) and voucher?.prize() is none
  })
}

pub inline fn keep_prizes_small(before: State, after: State) -> Bool {
  after.vouchers.all_changes(before.vouchers, (_, _, voucher) => {
    voucher?.prize() is not some(id) or after.vouchers.count_by(it => it.prize, id) <= 5
  })
}

// The proofs in stock.stet have to name the same two functions that `keep_totals` uses.
pub fn prize_or_blank(voucher: Voucher) -> Text { voucher.prize() else "" }

pub fn value_given(voucher: Voucher) -> Int {
  if voucher.prize() is none { 0 } else { voucher.value }
}

// `keep_totals` adds up the vouchers' own values, so each has to be the one that its sponsor gave.
pub inline fn keep_values(before: State, after: State) -> Bool {
  after.vouchers.all_changes(before.vouchers, (_, was, voucher) => {
    added = voucher else return true
    was is not none
      or (after.batches.get(added.batch) is some(batch) and added.value == batch.terms.value)
  })
}

// A voucher is only added if no other has the same bytes.
pub inline fn keep_bytes_unique(before: State, after: State) -> Bool {
  after.vouchers.all_changes(before.vouchers, (_, was, voucher) => {
    added = voucher else return true
    was is not none or after.count_copies(added) == 1
  })
}

// No two vouchers have the same SHA-256, wherever they are and whoever uploaded them.
pub spec fn has_unique_bytes(state: State) -> Bool {
  every id: Text {
    every other_id: Text {
      if state.vouchers.row(id) is some(voucher) and state.vouchers.row(other_id) is some(other) {
        id == other_id or voucher.stored_file().sha256 != other.stored_file().sha256
      }
    }
  }
}

pub proof fn new_state_has_unique_bytes() { claim has_unique_bytes(State {}) }

// A prize starts out reserved, with the times that the settings promise. This doesn't call Timing's
// methods, so that a slip there is caught here.
pub inline fn keep_deadlines(before: State, after: State, now: Moment, timing: Timing) -> Bool {
  after.prizes.all_changes(before.prizes, (_, was, prize) => {
    added = prize else return true
    if was is not none { return true }
    added.status is :reserved
      and added.registered_at == now
      and added.claim_by == now + timing.to_claim
      and added.good_until == added.claim_by + timing.to_spend
  })
}

// A voucher only joins a prize that it suits. This doesn't call `Batch.suits`, so that a slip there
// is caught here. Its last test asks how long the winner really has, whatever the prize's dates
// say.
pub inline fn keep_spendable(before: State, after: State, now: Moment, timing: Timing) -> Bool {
  after.vouchers.all_changes(before.vouchers, (_, was, voucher) => {
    later = voucher else return true
    id = later.prize() else return true
    if was?.prize() == id { return true }
    prize = after.prizes.get(id) else return false
    batch = after.batches.get(later.batch) else return false
    batch.terms.currency == prize.award.currency
      and batch.terms.regions.has(prize.award.region)
      and batch.terms.expires.start_of_day() >= prize.good_until
      and batch.terms.expires.start_of_day() >= now + timing.to_claim + timing.to_spend
  })
}

// A voucher only leaves a prize that has lapsed or is cancelled, unless it's withdrawn or replaced,
// and then `keep_totals` asks for substitutes. A prize only lapses if it's unclaimed at its
// deadline. From then on it can't be cancelled, or claimed, since that would leave too little time
// to spend it. A claimed prize can only be cancelled, and the other two outcomes are final.
pub inline fn keep_reservations(before: State, after: State, now: Moment) -> Bool {
  vouchers_stay = after.vouchers.all_changes(before.vouchers, (_, was, voucher) => {
    id = was?.prize() else return true
    voucher?.prize() == id
      or after.prizes.get(id)?.status is some(:lapsed | :cancelled)
      or voucher?.custody is some(:withdrawn | :replaced(_, _))
  })

  outcome_is_final = after.prizes.all_changes(before.prizes, (_, was, prize) => {
    (was?.status, prize?.status) is (none | some(:reserved), _) | (some(:claimed), some(:cancelled))
  })

  outcome_is_on_time = after.prizes.all_changes(before.prizes, (_, was, prize) => {
    later = prize else return true
    match later.status {
      :reserved => true
      :claimed => now < later.claim_by
      :lapsed => now >= later.claim_by
      :cancelled => now < later.claim_by or was?.status == :claimed
    }
  })

  vouchers_stay and outcome_is_final and outcome_is_on_time
}

// A cancelled prize never gains a voucher, and once it's cancelled, those that it has stay as they
// are.
pub inline fn keep_cancelled(before: State, after: State) -> Bool {
  after.vouchers.all_changes(before.vouchers, (_, was, voucher) => {
    not is_cancelled(before, was?.prize()) and not is_cancelled(after, voucher?.prize())
  })
}

pub fn is_cancelled(state: State, prize: Text?) -> Bool {
  prize is some(id) and state.prizes.get(id)?.status == :cancelled
}

// A change that cancels a prize edits no other prize, and no voucher that wasn't in it.
pub inline fn keep_others_on_cancel(before: State, after: State) -> Bool {
  after.prizes.all_changes(before.prizes, (id, _, prize) => {
    if prize?.status != :cancelled { return true }
    after.prizes.all_changes(before.prizes, (other, _, _) => other == id)
      and after.vouchers.all_changes(before.vouchers, (_, was, voucher) => {
        was?.prize() == id and voucher?.prize() is none
      })
  })
}

// A cancelled prize ties up no stock.
pub inline fn keep_stock_freed(before: State, after: State) -> Bool {
  after.prizes.all_changes(before.prizes, (id, _, prize) => {
    prize?.status != :cancelled
      or after.vouchers
        .all_with_key(it => it.prize, id)
        .all(row => row.value().custody is :served(_, _))
  })
}

// A wrong supply would hide a batch from prizes, or from the limit on values.
pub inline fn keep_supplies(before: State, after: State) -> Bool {
  batches = after.batches.all_changes(before.batches, (id, _, _) => has_right_supply(after, id))
  vouchers = after.vouchers.all_changes(before.vouchers, (_, _, voucher) => {
    voucher is not some(later) or has_right_supply(after, later.batch)
  })

  prizes = after.prizes.all_changes(before.prizes, (id, _, _) => {
    after.vouchers
      .all_with_key(it => it.prize, id)
      .all(row => has_right_supply(after, row.value().batch))
  })

  batches and vouchers and prizes
}

fn has_right_supply(state: State, batch: Str) -> Bool {
  marked = state.batches.get(batch)?.supply else return false
  state.supply_of(batch) == if marked is :returned { :in_stock } else { marked }
}

// A sponsor only adds batches in their own name, and only adds vouchers to those.
pub inline fn keep_sponsors(before: State, after: State, caller: Str) -> Bool {
  own_batches =
    after.batches.all_new_values(before.batches, batch => batch.sponsor, id => id == caller)
  own_vouchers = after.vouchers.all_new_values(
    before.vouchers,
    voucher => voucher.batch,
    id => {
      after.batches.get(id) is some(batch) and batch.sponsor == caller
    },
  )

  own_batches and own_vouchers
}

// If a sponsor's count fell behind, the end of their quota would give them free guesses.
pub inline fn keep_counts(before: State, after: State, caller: Str) -> Bool {
  after.added_by(caller) - before.added_by(caller) == after.vouchers.size() - before.vouchers.size()
}

// ## Keys and callers
//
// These spell out the callers' ids, so that a slip in access.stet is caught here.

// A key is for a sponsor or a registered prize, so none can sign in as the operator or the game, or
// wait for a prize that's registered later. It never passes to another holder.
pub inline fn keep_key_holders(before: State, after: State) -> Bool {
  after.keys.all_changes(before.keys, (_, was, key) => {
    holder = key?.holder else return true
    if was is some(earlier) and earlier.holder != holder { return false }
    holder.starts_with("sponsor:")
      or (holder.strip_prefix("winner:") is some(prize) and after.prizes.has(prize))
  })
}

// Nobody has two keys, so issuing one ends the last.
pub spec fn has_one_key_each(state: State) -> Bool {
  every hash: Text {
    every other_hash: Text {
      if state.keys.row(hash) is some(key) and state.keys.row(other_hash) is some(other) {
        hash == other_hash or key.holder != other.holder
      }
    }
  }
}

pub proof fn new_state_has_one_key_each() { claim has_one_key_each(State {}) }

// Nobody loses their key without being given another.
pub inline fn keep_keys_replaced(before: State, after: State) -> Bool {
  after.keys.all_old_rows(before.keys, was => after.keys.count_by(it => it.holder, was.holder) == 1)
}

// Only the operator issues or ends a sponsor's key, and only the game a winner's.
pub inline fn keep_issuers(before: State, after: State, caller: Str) -> Bool {
  after.keys.all_changes(before.keys, (_, was, key) => {
    holder = key?.holder else was?.holder else return true
    caller == if holder.starts_with("winner:") { "game" } else { "operator" }
  })
}

// Only a sponsor adds a batch, only the game adds or cancels a prize, and only its winner claims it
// or is served its vouchers.
pub inline fn keep_roles(before: State, after: State, caller: Str) -> Bool {
  uploads = after.batches.all_changes(before.batches, (_, was, _) => {
    was is not none or caller.starts_with("sponsor:")
  })

  prizes = after.prizes.all_changes(before.prizes, (id, was, prize) => {
    if was is none or prize?.status == :cancelled { return caller == "game" }
    prize?.status != :claimed or caller == "winner:{id}"
  })

  downloads = after.vouchers.all_changes(before.vouchers, (_, _, voucher) => {
    voucher?.custody is not some(:served(id, _)) or caller == "winner:{id}"
  })

  uploads and prizes and downloads
}

// Only its sponsor withdraws a voucher or makes it pending, though a lapse or a cancellation may
// finish the job.
pub inline fn keep_withdrawers(before: State, after: State, caller: Str) -> Bool {
  after.vouchers.all_changes(before.vouchers, (_, was, voucher) => {
    later = voucher else return true
    later.custody is not :pending(_) | :withdrawn
      or after.batches.get(later.batch)?.sponsor == caller
      or (was?.custody is some(:pending(id))
        and after.prizes.get(id)?.status is some(:lapsed | :cancelled))
  })
}

pub inline fn keep_replacers(before: State, after: State, caller: Str) -> Bool {
  after.vouchers.all_changes(before.vouchers, (_, _, voucher) => {
    voucher?.custody is not some(:replaced(_, _)) or caller == "operator"
  })
}
