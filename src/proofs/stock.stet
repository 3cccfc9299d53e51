// What any run of withdrawals, lapses and swaps can do. One change may take a voucher through
// several of those, and the rules only compare its start with its end.
part of stock

pub spec fn is_rearranged(before: State, after: State, timing: Timing, now: Moment) -> Bool {
  identical(after.keys, before.keys)
    and keeps_batches(before, after)
    and only_lapses(before, after, now)
    and moves_unserved(before, after, timing, now)
    and keeps_prizes_whole(before, after)
}

spec fn keeps_batches(before: State, after: State) -> Bool {
  every id: Text {
    match (before.batches.row(id), after.batches.row(id)) {
      (some(earlier), some(later)) => identical(later, Batch { ..earlier, supply: later.supply })
      (none, none) => true
      else => false
    }
  }
}

spec fn only_lapses(before: State, after: State, now: Moment) -> Bool {
  every id: Text {
    match (before.prizes.row(id), after.prizes.row(id)) {
      (some(earlier), some(later)) => later == earlier
        or (earlier.status is :reserved
          and now >= earlier.claim_by
          and later == Prize { ..earlier, status: :lapsed })
      (none, none) => true
      else => false
    }
  }
}

spec fn moves_unserved(before: State, after: State, timing: Timing, now: Moment) -> Bool {
  every id: Text {
    match (before.vouchers.row(id), after.vouchers.row(id)) {
      (some(earlier), some(later)) =>
        later.is_same_as(earlier) and may_move(after, earlier, later.custody, timing, now)
      (none, none) => true
      else => false
    }
  }
}

spec fn may_move(state: State, voucher: Voucher, to: Custody, timing: Timing, now: Moment) -> Bool {
  is_free = match voucher.custody {
    :in_stock => true
    :held(id) => state.prizes.row(id)?.status == :lapsed
    else => false
  }

  to == voucher.custody
    or not rules.is_cancelled(state, voucher.prize()) and match to {
      :in_stock => is_free
      :held(id) => is_free and may_join(state, voucher, id, timing, now)
      :pending(id) =>
        voucher.custody == :held(id) or (is_free and may_join(state, voucher, id, timing, now))
      :withdrawn => voucher.custody is :in_stock | :held(_) | :pending(_)
      :served(_, _) | :replaced(_, _) => false
    }
}

spec fn may_join(state: State, voucher: Voucher, id: Text, timing: Timing, now: Moment) -> Bool {
  state.prizes.row(id) is some(prize)
    and prize.status is not :cancelled
    and state.batches.row(voucher.batch) is some(batch)
    and batch.suits(prize)
    and lasts_until(batch.terms.expires, timing.good_until(now))
}

// All that happens to the vouchers is that some which suit this prize go from the stock to it.
spec fn only_holds(before: State, after: State, prize_id: Text, prize: Prize) -> Bool {
  every id: Text {
    match (before.vouchers.row(id), after.vouchers.row(id)) {
      (some(earlier), some(later)) => identical(later, earlier)
        or (later.is_same_as(earlier)
          and earlier.custody is :in_stock
          and later.custody == :held(prize_id)
          and before.batches.row(earlier.batch) is some(batch)
          and batch.suits(prize))
      (none, none) => true
      else => false
    }
  }
}

// All that happens to the vouchers is that some leave this prize, as they do when it lapses.
spec fn only_releases(before: State, after: State, prize_id: Text) -> Bool {
  every id: Text {
    match (before.vouchers.row(id), after.vouchers.row(id)) {
      (some(earlier), some(later)) => later.is_same_as(earlier)
        and (later.custody == earlier.custody
          or (earlier.custody == :held(prize_id) and later.custody is :in_stock)
          or (earlier.custody == :pending(prize_id) and later.custody is :withdrawn))
      (none, none) => true
      else => false
    }
  }
}

spec fn has_only_served(state: State, prize_id: Text) -> Bool {
  every id: Text {
    if state.vouchers.row(id) is some(voucher) and voucher.prize() == prize_id {
      voucher.custody is :served(_, _)
    }
  }
}

spec fn keeps_prizes_whole(before: State, after: State) -> Bool {
  every id: Text {
    value_gained(before, after, id) == value_due(after, id) - value_due(before, id)
  }
}

spec fn value_due(state: State, id: Text) -> Int {
  if state.prizes.row(id) is some(prize) and prize.status is not :lapsed {
    prize.award.value
  } else {
    0
  }
}

// How much the value of the vouchers in a prize has gone up.
spec fn value_gained(before: State, after: State, prize: Text) -> Int? {
  after.vouchers.sum_change(before.vouchers, voucher => if rules.prize_or_blank(voucher) == prize {
    rules.value_given(voucher)
  } else {
    0
  })
}
