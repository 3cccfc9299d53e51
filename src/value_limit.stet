// Keeps each currency within 100 different values, so that the search for a prize stays quick.
//
// Only an upload can add a value, because one counts for as long as any voucher of it is in stock
// or could come back.
import error
import settings
import time
import ./combination { max_values }
import ./state { Batch, State }
import ./terms { Amount }

// Fails if this would be one value too many for its currency.
pub fn check(state: State, currency: Str, value: Amount, now: Moment) {
  // Most uploads are of a value that's there already, and needn't count the others.
  if is_counted_by_index(state, currency, value, now) { return }

  counted = counted_values(state, currency, now)
  if counted.size >= max_values and not counted.has(value) {
    fail error.conflict("that currency has {max_values} values in stock", code: "too_many_values")
  }
}

// Returns the values that count toward the currency's limit.
fn counted_values(state: State, currency: Str, now: Moment) -> Set<Amount> {
  var values = Set<Amount>(), previous = 0

  // This skips from one value to the next, without reading the batches in between.
  loop {
    batches = state.batches.all_by(it => it.not_used_up).under(currency)
    next = batches.after((currency, previous)).first() else break
    (_, value, _) = next.walk_key()
    if is_counted_by_index(state, currency, value, now) { values.add(value) }
    previous = value
  }

  settings.Given<Overlooked>.get().add_values(edit values, state, currency, now)
  values
}

fn is_counted_by_index(state: State, currency: Str, value: Amount, now: Moment) -> Bool {
  batches = state.batches.all_by(it => it.not_used_up).under((currency, value))
  batches.after((currency, value, time.date(now))).any(row => has_some_left(state, row.key(), now))
}

// Whether a prize may yet be offered one of the batch's vouchers. That includes one that's held,
// since its prize may lapse or be cancelled, and a short-dated one, since the settings may change.
fn has_some_left(state: State, id: Str, now: Moment) -> Bool {
  state.supply_of(id) is not :used_up and time.date(now) < state.batch(id).terms.expires
}

// ## Data from an earlier build

// The batches that an earlier build marked as used up, though a claimed prize held some of their
// vouchers. The index leaves them out, so they're found at the start, which writes nothing.
pub type Overlooked { batches: Map<(Text, Amount), List<Text>> = Map() }  // by currency and value

pub fn Overlooked.new(state: State, now: Moment) -> Overlooked {
  var found = Overlooked {}
  for row in state.batches.all() {
    Batch { terms, supply, .. } = row.value()
    if supply is :used_up and has_some_left(state, row.key(), now) {
      found.batches.get_or_insert((terms.currency, terms.value), []).push(row.key())
    }
  }

  found
}

// Adds the values that only count because of these batches.
fn Overlooked.add_values(self, edit values: Set<Amount>, state: State, currency: Str, now: Moment) {
  for (other, value), ids in @batches {
    if other != currency or values.has(value) { continue }
    if ids.any(id => has_some_left(state, id, now)) { values.add(value) }
  }
}
