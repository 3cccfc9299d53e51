// A sponsor's withdrawal of vouchers that have leaked or were mispriced.
//
// Other writers wait for a change, so a withdrawal is saved in turns of one change each. The first
// withdraws every named voucher or makes it pending. Each turn, including the first, then swaps
// some of the pending ones out of their prizes. A small withdrawal only takes one turn.
import error
import json { Json }
import settings
import server/http
import server/verbs { Verbs }
import ./access { Sponsor }
import ./memory
import ./search_memo { Memo }
import ./state { database, State }
import ./stock
import ./timing { Timing }

pub fn add_routes(edit router: http.Router<Text>) {
  limits = http.Options { max_body: 1 << 20, cpu: 5s, time_limit: 10m }
  router.with(limits, group => group.write("POST /batches/:id/withdraw", receive))
}

type VoucherIds = List<Text> where 1 <= it.size <= 1_000, "must have 1 to 1,000 ids"

data Selection { all: Bool? = none, vouchers: VoucherIds? = none }
Selection is Json { null_is_none = false }

fn Selection.check(self) {
  if (@all, @vouchers) is not (some(true), none) | (none, some(_)) {
    fail error.bad_request("send either `all` as true, or a list of `vouchers`")
  }
}

// This only has the sponsor's own ids, and nothing of any substitute.
data Outcome is Json {
  withdrawn: List<Text> = [],
  pending: List<Text> = [],
  served: List<Text> = [],
}

fn receive(sponsor: Sponsor, id: Str, selection: Selection) -> Outcome {
  selection.check()
  var progress = Progress { size: first_turn_size() }
  while not progress.is_done() {
    progress = progress.after_turn(size => save_turn(sponsor, id, selection, progress.queue, size))
  }

  state = database.state()
  outcome_of(state, selected(state, sponsor, id, selection))
}

// Takes up the swaps that the last turn left, or else begins the withdrawal. Returns those that are
// still left. The change works on a copy of them, since it may be refused.
fn save_turn(
  sponsor: Sponsor,
  batch: Str,
  selection: Selection,
  left: Queue?,
  size: TurnSize,
) -> Queue {
  database.change(sponsor.caller, (state, tx) => {
    tx.allow_when_full()  // A leak doesn't wait for room, and this adds no rows.
    var queue = copy left else begin(edit state, sponsor, batch, selection)
    queue.take_turn(edit state, settings.Given<Timing>.get(), tx.now, size)
    queue
  })
}

// Withdraws every selected voucher or makes it pending, and returns the swaps that this calls for.
fn begin(edit state: State, sponsor: Sponsor, batch: Str, selection: Selection) -> Queue {
  ids = selected(state, sponsor, batch, selection)
  stock.withdraw(edit state, batch, ids)
  Queue { swaps: swaps_for(state, ids) }
}

// Returns each selected voucher's id once. Fails unless they're all in this batch of the sponsor's.
fn selected(state: State, sponsor: Sponsor, batch: Str, selection: Selection) -> List<Text> {
  _ = error.found(sponsor.own_batch(state, batch))
  ids = selection.vouchers else return state.vouchers.all_with_key(it => it.batch, batch).keys()
  if ids.any(id => state.vouchers.get(id)?.batch != batch) { fail error.not_found() }
  Set.of(ids).keys()
}

fn outcome_of(state: State, named: [Text]) -> Outcome {
  var outcome = Outcome {}
  for id in named {
    match state.voucher(id).custody {
      :withdrawn => outcome.withdrawn.push(id)
      :pending(_) => outcome.pending.push(id)
      :served(_, _) | :replaced(_, _) => outcome.served.push(id)
      :in_stock | :held(_) => panic("a withdrawal is never undone")
    }
  }

  outcome
}

// ## The size of a turn

// How much a turn may do, if its time doesn't run out first.
type TurnSize = up_to(swaps: Int) | unlimited

// Until it's saved, a change takes about 8 KB for each swap, and as much again for this many
// regions that enter or leave the index.
const swaps_per_turn = 100
const regions_per_swap = 25

// A full store only takes a change that frees about as much as it adds. Swaps add, and only the
// marking of the named vouchers frees. So if the store is full, as many swaps as possible have to
// be in the first turn, where the marking pays for them.
fn first_turn_size() -> TurnSize {
  if memory.is_store_nearly_full() { :unlimited } else { :up_to(swaps_per_turn) }
}

// The size for the next turn, and the swaps that are left. There's no queue before the first turn.
type Progress { size: TurnSize, queue: Queue? = none }

fn Progress.is_done(self) -> Bool { @queue is some(queue) and queue.swaps.is_empty() }

// Saves one more turn. A store that has no room for it may still take a small change, so the turn
// is then tried again with one swap, which is also the size of the later ones.
inline fn Progress.after_turn(self, save: fn(TurnSize) -> Queue fails error.Error) -> Progress {
  queue = save(@size) catch error.Error { status: 507, .. } {
    return Progress { size: :up_to(1), queue: save(:up_to(1)) }
  }

  Progress { size: @size, queue }
}

// ## Swaps

// The named vouchers that are pending in one prize, which leave it together or not at all.
data Swap { prize: Text, vouchers: List<Text> }

// Returns the swaps with the oldest prize first, and then by id.
fn swaps_for(state: State, named: [Text]) -> List<Swap> {
  var by_prize = Map<Text, List<Text>>()
  for id in named {
    if state.voucher(id).custody is :pending(prize) { by_prize.get_or_insert(prize, []).push(id) }
  }

  by_prize
    .map((prize, vouchers) => Swap { prize, vouchers })
    .sorted_by(swap => { (state.prize(swap.prize).registered_at, swap.prize[..]) })
}

// The swaps that a withdrawal has still to try.
type Queue { swaps: List<Swap>, memo: Memo = Memo() }

// Tries swaps until the turn has reached its size. Each may need a long search, so it also stops
// once its time is up.
fn Queue.take_turn(
  edit self,
  edit state: State,
  timing: Timing,
  now: Moment,
  size: TurnSize,
  time_limit: Duration = 100ms,
) {
  claim stock.is_rearranged(old state, state, timing, now)

  ends = Clock.monotonic() + time_limit
  var work = 0  // in swaps, with the regions that they moved counted as further swaps
  while not @swaps.is_empty() {
    invariant stock.is_rearranged(old state, state, timing, now)

    // When a swap empties a batch or brings one back, this count changes by the batch's regions.
    unindexed_before = state.count_unindexed_regions()
    try_swap(edit state, @swaps.remove(0), timing, now, edit @memo)
    regions_moved = (state.count_unindexed_regions() - unindexed_before).abs()

    work += 1 + regions_moved / regions_per_swap
    if (size is :up_to(swaps) and work >= swaps) or Clock.monotonic() >= ends { return }
  }
}

fn try_swap(edit state: State, swap: Swap, timing: Timing, now: Moment, edit memo: Memo) {
  claim stock.is_rearranged(old state, state, timing, now)

  // The job may run late, and a prize that's overdue mustn't take another's substitutes.
  stock.lapse(edit state, swap.prize, now)
  leaving = swap.vouchers.filter(id => state.vouchers.get(id)?.custody is some(:pending(_)))
  if leaving.is_empty() { return }

  _ = stock.swap(edit state, swap.prize, leaving, timing, now, edit memo)
}
