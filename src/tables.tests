// Helpers for the tests that write rows straight into a State, without a server or an upload.
import time
import server/attachments
import ./state { Batch, State, Voucher }
import ./terms { Amount, Award, Terms }
import ./timing { Timing }

// A prize that's registered at the start of day 0 needs vouchers that expire on day 2 or later.
pub const one_day_each = Timing { to_claim: 24h, to_spend: 24h }

// Vouchers that expire at the start of this day, counting from `Moment.epoch()`.
pub fn terms_of(value: Amount, day: Int, currency: Str = "EUR", regions: [Text] = ["DE"]) -> Terms {
  Terms {
    value,
    currency,
    regions: regions.map(it => "{it}"),
    expires: time.Date.from_day_number(day),
  }
}

// Saves a batch that has this many vouchers in stock. Those of batch "a" are "a 0", "a 1" and so
// on.
pub fn put_batch(
  edit state: State,
  id: Str,
  terms: Terms,
  vouchers: Int,
  sponsor: Str = "sponsor:acme",
) {
  state.batches.put(id, Batch { sponsor, terms, uploaded_at: Moment.epoch() })
  for i in 0..vouchers {
    voucher = "{id} {i}"
    state.vouchers.insert(voucher, Voucher(id, terms.value, "", attachments.fake_file(voucher)))
  }
}

pub fn award_of(value: Amount, region: Str = "DE") -> Award {
  Award { winner: "ann", value, currency: "EUR", region }
}
