// Every decision about whether memory is full.
//
// The store refuses changes from 75% of the memory limit, whoever they're owed to. So anything new
// is refused well before that, and as if every promise had already been called in. The last section
// is for data that's past that point already.
import error
import runtime
import server/config
import server/http { SignedIn }
import server/rules { Actor }
import ./access
import ./state { database, State }

// ## Keeping room back

// How much of the limit each kind of new data may fill. The rest is for requests that are running,
// and for the old rows that the store holds while it compacts.
pub table Growth | percent: Int {
  stock          | 56
  prize_or_key   | 66
  stored_reply   | 69
}

// Each of those stops this much sooner, so that even a small limit has room for a large change.
const spare = 3 << 20

// The most that each of these takes, in bytes, with the longest names. They were measured, so
// measure again if a row or an index changes.
const key_bytes = 400
const region_bytes = 100
const joining_bytes = 256  // what a voucher gains by joining a prize and being served
const voucher_bytes = 1_150 + joining_bytes
const batch_bytes = 2_000 + 250 * region_bytes
const prize_bytes = 800 + key_bytes

// How much the rows may yet grow by changes that mustn't be refused: a prize gets its key, a
// voucher is swapped into a prize, or a batch comes back to stock and is indexed by region.
fn promised(state: State) -> Int {
  keys = state.keys.all_by(it => it.holder).with_prefix(access.winner_id("")).count()
  vouchers =
    state.vouchers.all_by(it => it.in_stock).count() + state.vouchers.all_by(it => it.held).count()
  (state.prizes.size() - keys) * key_bytes
    + vouchers * joining_bytes
    + state.count_unindexed_regions() * region_bytes
}

// Rows are never removed, so this goes up by at least what a change adds and promises.
fn weight(state: State) -> Int {
  state.vouchers.size() * voucher_bytes
    + state.batches.size() * batch_bytes
    + state.prizes.size() * prize_bytes
    + state.keys.size() * key_bytes
}

// A change can't measure the memory, and others may come between it and its request's measurement.
// So this is the `weight` that the rows may reach, or none if memory has no limit.
pub data Allowance { weight: Int? = none }

pub fn allowance_for(growth: Growth) -> Allowance {
  state = database.state()
  Allowance { weight: left_for(growth, state).map(left => weight(state) + left) }
}

fn left_for(growth: Growth, state: State) -> Int? {
  limit = try runtime.read(:memory_limit)

  // Under a small limit, the program's own code takes up some of it.
  used = (try runtime.read(:memory_long_lived)) + (runtime.read(:code_memory) else 0)
  limit / 100 * growth.percent - spare - used - promised(state)
}

pub fn Allowance.check(self, state: State) {
  if @weight is some(most) and weight(state) > most {
    fail error.with_client_message(error.new(507, code: "memory"), "there's no room to save it")
  }
}

fn has_room_for_reply() -> Bool {
  left = left_for(:stored_reply, database.state()) else return true
  left >= 0
}

// Pass this to `database.write`, which stores a reply for each Idempotency-Key. Those would use up
// what's kept back, so the header is ignored once there's no other room.
pub fn author(caller: SignedIn<Text>) -> Actor<Text> {
  actor = rules.caller(caller)
  if has_room_for_reply() { actor } else { actor.ignore_idempotency_key() }
}

// ## When no room was kept back
//
// Data from an earlier build, or that was stored under a higher limit, may fill the store itself.
// The store then only takes a change that adds about 1 KB, and cancellations and withdrawals still
// have to work. A limit can always be lowered, so these are needed for good.

// Whether the stored data has reached 70% of the limit, which is past every share of `Growth`.
pub fn is_store_nearly_full() -> Bool { not config.has_memory_for_growth() }

// How a batch that comes back to stock is indexed.
pub type Restocking =
  | by_region        // as usual, with an entry for each of its regions
  | without_regions  // with just one entry, by marking it as `:returned`

// Enough to index five batches of 250 regions, with the copies that are made meanwhile.
const room_to_restock = 6 << 20

// How a cancellation should restock. This errs toward `:without_regions`, which is always correct,
// so it may also choose that when a small limit is close to its shares.
pub fn restocking() -> Restocking {
  if config.has_memory_for_growth(room_to_restock) { :by_region } else { :without_regions }
}
