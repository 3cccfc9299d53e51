// How long a winner has to claim their vouchers, and then to spend them.
import settings
import time

pub data Timing { to_claim: Duration, to_spend: Duration } where to_claim >= 1h and to_spend >= 24h

pub fn Timing.from_settings() -> Timing {
  hours = settings.int("CLAIM_HOURS", min: 1, max: 87_600) else 72
  days = settings.int("SPEND_DAYS", min: 1, max: 3_650) else 14
  Timing { to_claim: 1h * hours, to_spend: 24h * days }
}

// When a reservation that's made now lapses, if it's untouched.
pub fn Timing.claim_by(self, now: Moment) -> Moment { now + @to_claim }

// How long its vouchers have to last, so that even a winner who claims at the last moment has time
// to spend them.
pub fn Timing.good_until(self, now: Moment) -> Moment { @claim_by(now) + @to_spend }

// Issuers differ on whether a voucher works on its expiry date, so that day isn't counted on.
pub fn lasts_until(expires: time.Date, moment: Moment) -> Bool { expires.start_of_day() >= moment }

// The soonest expiry date that lasts until then.
pub fn first_lasting_until(moment: Moment) -> time.Date {
  date = time.date(moment)
  if lasts_until(date, moment) { date } else { time.date(moment + 24h) }
}
