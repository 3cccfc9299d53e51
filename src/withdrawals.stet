// A sponsor's withdrawal of vouchers that have leaked or were mispriced.
import error
import json { Json }
import settings
import server/http
import server/verbs { Verbs }
import ./access { Sponsor }
import ./combination { Memo }
import ./memory
import ./state { database, State }
import ./stock
import ./timing { Timing }

pub fn add_routes(edit router: http.Router<Text>) {
  limits = http.Options { max_body: 1 << 20, cpu: 5s, time_limit: 10m }
  router.with(limits, group => group.write("POST /batches/:id/withdraw", receive))
}

type VoucherIds = List<Text> where 1 <= it.size <= 1_000, "must have 1 to 1,000 ids"

data Selection { all: Bool? = none, vouchers: VoucherIds? = none }
Selection is Json { null_is_none = false }

// This only has the sponsor's own ids, and nothing of any substitute.
data Outcome is Json {
  withdrawn: List<Text> = [],
  pending: List<Text> = [],
  served: List<Text> = [],
}

fn receive(sponsor: Sponsor, id: Str, selection: Selection) -> Outcome {
  if (selection.all, selection.vouchers) is not (some(true), none) | (none, some(_)) {
    fail error.bad_request("send either `all` as true, or a list of `vouchers`")
  }

  // If the data was stored under a higher limit, a change may only fit if it frees as much as it
  // adds. It's the first that frees, so that one then takes all the swaps that it has time for.
  var most = if memory.is_store_nearly_full() { Int.max_value() } else { swaps_per_turn }

  // The first change withdraws every named voucher or makes it pending. A small withdrawal needs no
  // other.
  (named, unfinished) = shrinking(
    edit most,
    limit => database.change(sponsor.caller, (state, tx) => {
      tx.allow_when_full()  // A leak doesn't wait for room, and this adds no rows.
      ids = selected(state, sponsor, id, selection)
      stock.withdraw(edit state, id, ids)
      var queue = Queue { swaps: swaps_for(state, ids) }
      queue.take_turn(edit state, settings.Given<Timing>.get(), tx.now, limit)
      (ids, queue)
    }),
  )

  var waiting = unfinished
  while not waiting.swaps.is_empty() {
    waiting = shrinking(edit most, limit => database.change(sponsor.caller, (state, tx) => {
      tx.allow_when_full()
      var queue = copy waiting
      queue.take_turn(edit state, settings.Given<Timing>.get(), tx.now, limit)
      queue
    }))
  }

  outcome_of(database.state(), named)
}

// Until it's saved, a change takes about 8 KB for each swap, and as much again for indexing this
// many regions.
const swaps_per_turn = 100
const regions_per_swap = 25

// Makes a change of at most this many swaps. A store that's full may still take a small one, so if
// it's refused, the withdrawal goes on one swap at a time.
inline fn shrinking<T: Owned>(edit most: Int, change: fn(Int) -> T fails error.Error) -> T {
  change(most) catch error.Error { status: 507, .. } {
    most = 1
    change(most)
  }
}

// Returns each selected voucher's id once. Fails unless they're all in this batch of the sponsor's.
fn selected(state: State, sponsor: Sponsor, batch: Str, selection: Selection) -> List<Text> {
  _ = error.found(sponsor.own_batch(state, batch))
  ids = selection.vouchers else return state.vouchers.all_with_key(it => it.batch, batch).keys()
  if ids.any(id => state.vouchers.get(id)?.batch != batch) { fail error.not_found() }
  Set.of(ids).keys()
}

// The named vouchers that are pending in one prize, which leave it together or not at all.
data Swap { prize: Text, vouchers: List<Text> }

// Returns the swaps with the oldest prize first, and then by id.
fn swaps_for(state: State, named: [Text]) -> List<Swap> {
  var by_prize = Map<Text, List<Text>>()
  for id in named {
    if state.voucher(id).custody is :pending(prize) { by_prize.get_or_insert(prize, []).push(id) }
  }

  by_prize.map((prize, vouchers) => Swap { prize, vouchers }).sorted_by(swap => {
    prize = state.prizes.get(swap.prize) else panic("a prize is never removed")
    (prize.registered_at, swap.prize[..])
  })
}

// The swaps that a withdrawal has still to try.
type Queue { swaps: List<Swap>, memo: Memo = Memo() }

// Other writers wait for a change, and each of 1,000 prizes may need a long search. So this stops
// once its time is up or it has done `most` swaps' work, and leaves the rest for another change.
fn Queue.take_turn(
  edit self,
  edit state: State,
  timing: Timing,
  now: Moment,
  most: Int = swaps_per_turn,
  turn: Duration = 100ms,
) {
  claim stock.is_rearranged(old state, state, timing, now)

  ends = Clock.monotonic() + turn
  var done = 0
  while not @swaps.is_empty() {
    invariant stock.is_rearranged(old state, state, timing, now)

    unindexed = state.count_unindexed()
    try_swap(edit state, @swaps.remove(0), timing, now, edit @memo)
    done += 1 + (state.count_unindexed() - unindexed).abs() / regions_per_swap
    if done >= most or Clock.monotonic() >= ends { return }
  }
}

fn try_swap(edit state: State, swap: Swap, timing: Timing, now: Moment, edit memo: Memo) {
  claim stock.is_rearranged(old state, state, timing, now)

  // The job may run late, and a prize that's overdue mustn't take another's substitutes.
  stock.lapse(edit state, swap.prize, now)
  leaving = swap.vouchers.filter(id => state.vouchers.get(id)?.custody is some(:pending(_)))
  if leaving.is_empty() { return }

  _ = stock.swap(edit state, swap.prize, leaving, timing, now, edit memo)
}

fn outcome_of(state: State, named: [Text]) -> Outcome {
  var outcome = Outcome {}
  for id in named {
    match state.voucher(id).custody {
      :withdrawn => outcome.withdrawn.push(id)
      :pending(_) => outcome.pending.push(id)
      :served(_, _) | :replaced(_, _) => outcome.served.push(id)
      :in_stock | :held(_) => panic("a withdrawal is never undone")
    }
  }

  outcome
}
