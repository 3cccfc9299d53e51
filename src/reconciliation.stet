// A sponsor's account of every voucher that they've added. It's worked out from the vouchers
// themselves at each request, so there are no stored totals to drift.
import error
import json { Json }
import settings
import time
import server/http { Request }
import server/verbs { Verbs }
import ./access { Sponsor }
import ./state { Batch, Contents, database, State, Voucher }
import ./terms { Amount, Terms }
import ./timing { Timing, lasts_until }

pub fn add_routes(edit router: http.Router<Text>) {
  router.read("GET /reconciliation", show_totals)
  router.read("GET /batches", list_batches)
  router.read("GET /batches/:id", show_batch)
}

// ## Where a voucher stands

type Standing =
  | available
  | short_dated  // in stock, but it expires too soon to be given
  | expired      // in stock on or after its expiry date
  | reserved     // in a prize that's untouched, so it may come back
  | owed         // in a claimed prize, but not downloaded yet
  | served
  | withdrawn
  | replaced  // served, and then swapped out of its prize

// The time of a report, and how long a voucher would have to last to be given then.
data AsOf { now: Moment, good_until: Moment }

fn AsOf.present() -> AsOf {
  now = Clock.now()
  AsOf { now, good_until: settings.Given<Timing>.get().good_until(now) }
}

fn standing_of(state: State, batch: Batch, voucher: Voucher, as_of: AsOf) -> Standing {
  expires = batch.terms.expires
  match voucher.custody {
    :in_stock if lasts_until(expires, as_of.good_until) => :available
    :in_stock if time.date(as_of.now) < expires => :short_dated
    :in_stock => :expired
    :held(id) | :pending(id) => if state.prize(id).status is :claimed { :owed } else { :reserved }
    :served(_, _) => :served
    :withdrawn => :withdrawn
    :replaced(_, _) => :replaced
  }
}

// ## Totals

data Tally { count: Int = 0, value: Int = 0 }

// `uploaded` is the sum of the others.
data Totals {
  uploaded: Tally = Tally {},
  available: Tally = Tally {},
  short_dated: Tally = Tally {},
  expired: Tally = Tally {},
  reserved: Tally = Tally {},
  owed: Tally = Tally {},
  served: Tally = Tally {},
  withdrawn: Tally = Tally {},
  replaced: Tally = Tally {},
}

fn Tally.add(edit self, value: Amount) {
  @count += 1
  @value += value
}

fn Totals.add(edit self, standing: Standing, value: Amount) {
  @uploaded.add(value)
  match standing {
    :available => @available.add(value)
    :short_dated => @short_dated.add(value)
    :expired => @expired.add(value)
    :reserved => @reserved.add(value)
    :owed => @owed.add(value)
    :served => @served.add(value)
    :withdrawn => @withdrawn.add(value)
    :replaced => @replaced.add(value)
  }
}

fn Totals.add_batch(edit self, state: State, id: Str, batch: Batch, as_of: AsOf) {
  for row in state.vouchers.all_with_key(it => it.batch, id) {
    voucher = row.value()
    @add(standing_of(state, batch, voucher, as_of), voucher.value)
  }
}

data Reconciliation is Json { as_of: Moment, currencies: Map<Text, Totals> }

fn show_totals(sponsor: Sponsor, request: Request) -> Reconciliation {
  as_of = AsOf.present()
  database.read(request, state => totals_for(state, sponsor, as_of))
}

fn totals_for(state: State, sponsor: Sponsor, as_of: AsOf) -> Reconciliation {
  // Only the caller's own vouchers are counted.
  claim before standing_of(_, _, counted, _) { is_theirs(state, sponsor, counted.batch) }

  var currencies = Map<Text, Totals>()
  for row in state.batches.all_with_key(it => it.sponsor, sponsor.caller.id) {
    batch = row.value()
    edit totals = currencies.get_or_insert(batch.terms.currency, Totals {})
    totals.add_batch(state, row.key(), batch, as_of)
  }

  Reconciliation { as_of: as_of.now, currencies }
}

// ## Batches

data BatchSummary { id: Text, uploaded_at: Moment, terms: Terms, totals: Totals }

fn summary_of(state: State, id: Str, batch: Batch, as_of: AsOf) -> BatchSummary {
  var totals = Totals {}
  totals.add_batch(state, id, batch, as_of)
  BatchSummary { id, uploaded_at: batch.uploaded_at, terms: batch.terms, totals }
}

type PageSize = Int where 1 <= it <= 200
data Wanted is http.Query { from: Text = "", limit: PageSize = 50 }

data BatchList { batches: List<BatchSummary>, next: Text? }
BatchList is Json { writes_null = true }

fn list_batches(sponsor: Sponsor, request: Request, wanted: Wanted) -> BatchList {
  as_of = AsOf.present()
  database.read(request, state => list_for(state, sponsor, wanted, as_of))
}

fn list_for(state: State, sponsor: Sponsor, wanted: Wanted, as_of: AsOf) -> BatchList {
  // Only the caller's own batches are summarized, and only their own vouchers are counted.
  claim before summary_of(_, id, listed, _) {
    is_theirs(state, sponsor, id) and listed.sponsor == sponsor.caller.id
  }

  claim before standing_of(_, _, counted, _) { is_theirs(state, sponsor, counted.batch) }

  own = state.batches.all_with_key(it => it.sponsor, sponsor.caller.id)
  page = own.page(wanted.from, wanted.limit, (id, batch) => summary_of(state, id, batch, as_of))
  BatchList { batches: page.items, next: page.next }
}

// A sponsor learns which prize has a voucher, but not who won it.
data VoucherRecord {
  id: Text,
  name: Text,
  sha256: Text,
  standing: Standing,
  pending: Bool?,  // This is left out unless it's true.
  prize: Text?,
  served_at: Moment?,
}

data BatchReport is Json { batch: BatchSummary, vouchers: List<VoucherRecord> }

fn show_batch(sponsor: Sponsor, request: Request, id: Str) -> BatchReport {
  as_of = AsOf.present()
  database.read(request, state => report_for(state, sponsor, id, as_of))
}

fn report_for(state: State, sponsor: Sponsor, id: Str, as_of: AsOf) -> BatchReport {
  // A sponsor gets a report on each of their own batches, and on no other.
  claim succeeds == is_theirs(state, sponsor, id)

  // Only their own vouchers are counted, or have their names and hashes read.
  claim before standing_of(_, _, counted, _) { is_theirs(state, sponsor, counted.batch) }
  claim before Voucher.open(opened) { is_theirs(state, sponsor, opened.batch) }

  batch = error.found(sponsor.own_batch(state, id))
  vouchers = state.vouchers.all_with_key(it => it.batch, id).map(row => {
    voucher = row.value()
    Contents { name, file } = voucher.open()
    VoucherRecord {
      id: row.key(),
      name,
      sha256: file.sha256,
      standing: standing_of(state, batch, voucher, as_of),
      pending: if voucher.custody is :pending(_) { true } else { none },
      prize: if voucher.custody is :replaced(prize, _) { prize } else { voucher.prize() },
      served_at: if voucher.custody is :served(_, at) | :replaced(_, at) { at } else { none },
    }
  })

  BatchReport { batch: summary_of(state, id, batch, as_of), vouchers }
}

// Whether there's such a batch, and this sponsor uploaded it.
spec fn is_theirs(state: State, sponsor: Sponsor, batch_id: Str) -> Bool {
  state.batches.row(batch_id) is some(batch) and batch.sponsor == sponsor.caller.id
}
