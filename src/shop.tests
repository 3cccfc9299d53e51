// Runs the real uploads and prizes straight on the tables, for tests that need more of them than a
// server has time for. Everything is in EUR, for DE.
import error
import settings
import time
import server/attachments
import server/saved_state
import server/scenarios { day }
import ./memory { Allowance }
import ./quotas { Quotas }
import ./state { State }
import ./stock
import ./tables { award_of, one_day_each, terms_of }
import ./terms { Amount }
import ./timing { Timing }
import ./uploads
import ./value_limit { Overlooked }

pub data Shop {
  state: State = State {},
  now: Moment = Moment.epoch(),
  timing: Timing = one_day_each,
  overlooked: Overlooked = Overlooked(State {}, Moment.epoch()),
  quotas: Quotas = Quotas(quotas.usual_limits, State {}),
}

pub fn Shop.add(edit self, value: Amount, days_to_spare: Int) {
  @now += 1s  // A fake change takes its ids from its time.
  expires = time.date(@timing.good_until(@now) + day * days_to_spare)
  sent = terms_of(value, day: expires.day_number())
  file = attachments.fake_file("{@state.vouchers.size()}")
  var tx = saved_state.fake_tx("sponsor:acme", @now)
  with settings.Given = settings.give(@timing),
      settings.Given = settings.give(@overlooked),
      settings.Given = settings.give(@quotas) {
    _ = uploads.add_batch(edit @state, edit tx, sent, [""], [file], Allowance {})
  }
}

// Returns false, and undoes the upload as the store would, if it's refused for its value.
pub fn Shop.try_add(edit self, value: Amount, days_to_spare: Int) -> Bool {
  before = copy @state
  @add(value, days_to_spare) catch error.Error { code: "too_many_values", .. } {
    @state = before
    return false
  }

  true
}

pub fn Shop.win(edit self, value: Amount, is_claimed: Bool) {
  id = "p{@state.prizes.size()}"
  award = award_of(value)
  stock.reserve(
    edit @state,
    id,
    award,
    @timing,
    @now,
  ) catch error.Error { code: "out_of_stock", .. } {
    return
  }

  first = @state.vouchers.all_with_key(it => it.prize, id).keys()[0]
  if is_claimed { stock.mark_served(edit @state, id, first, @now) }
}

pub fn Shop.pass(edit self, days: Int) {
  @now += day * days
  for id in @state.prizes.all().keys() { stock.lapse(edit @state, id, @now) }
}
