// A sponsor's upload of a batch of vouchers.
import error
import json { Json }
import multipart
import settings
import time
import server/attachments
import server/http { Response }
import server/saved_state { Tx }
import server/verbs { Verbs }
import ./access { Sponsor }
import ./combination { max_values }
import ./memory { Allowance }
import ./quotas
import ./rules
import ./state { Batch, database, FileName, State, Voucher }
import ./terms { Amount, Currency, Regions, Terms }
import ./timing { Timing, lasts_until }

pub fn add_routes(edit router: http.Router<Text>) {
  limits = http.Options { max_body: 64 << 20, memory: 512 << 20, cpu: 5s, time_limit: 10m }
  router.with(limits, group => group.write("POST /batches", receive))
}

data SentTerms is http.Query {
  value: Amount,
  currency: Currency,
  region: Regions,
  expires: time.Date,
}

// Where one of the files ended up. A duplicate has the id of the voucher with the same bytes,
// unless that's another sponsor's.
data FileOutcome { name: Text, voucher: Text? }
FileOutcome is Json { writes_null = true }

// There's no batch if every file was a duplicate, as when an upload is sent again.
data Receipt { batch: Text?, added: List<FileOutcome>, duplicates: List<FileOutcome> }
Receipt is Json { writes_null = true }

fn receive(sponsor: Sponsor, sent: SentTerms, form: multipart.Form) -> Response {
  SentTerms { value, currency, region, expires } = sent
  terms = Terms { value, currency, regions: Set.of(region).keys(), expires }
  names = file_names(form)
  allowance = memory.allowance_for(:stock)
  receipt = attachments.create_many(
    sponsor.caller,
    sponsor.caller.id,
    database.upload_folder(),
    form.files.map(file => file.content[..]),
    database,
    (state, tx, files) => add_batch(edit state, edit tx, terms, names, files, allowance),
  )

  http.json_of(if receipt.batch is none { 200 } else { 201 }, receipt)
}

// Fails unless the form is one or more vouchers, and nothing else.
fn file_names(form: multipart.Form) -> List<FileName> {
  error.check(form.fields.all.is_empty(), "every part has to be a file", code: "not_a_file")
  error.check(not form.files.is_empty(), "send at least one file", code: "no_files")
  form.files.map(file => {
    error.check(not file.content.is_empty(), "a voucher can't be empty", code: "empty_file")
    FileName.of(copy file.header.client_file_name)
      else fail error.bad_request("a file's name can be at most 255 bytes", code: "long_name")
  })
}

fn add_batch(
  edit state: State,
  edit tx: Tx,
  terms: Terms,
  names: [FileName],
  files: [attachments.File],
  allowance: Allowance,
) -> Receipt {
  // A refusal costs nothing, so it's decided before anyone's files are searched for these.
  claim if fails { State.original_of never called }

  // Another sponsor's files are checked as if they were new. The sponsor's own aren't checked, so
  // that sending them again is never refused.
  unowned = files.filter(file => not state.has_own_copy(tx.user_id, file))
  if not unowned.is_empty() {
    check_usable(state, terms, tx.now)
    quotas.check(state, tx, unowned)
    allowance.check(state)
  }

  batch = tx.new_id()
  var added = List<FileOutcome>(), duplicates = List<FileOutcome>()
  for i, file in files {
    invariant if rules.has_unique_bytes(old state) { rules.has_unique_bytes(state) }
    invariant if added.is_empty() { identical(state.vouchers, (old state).vouchers) }

    name = names[i]
    if state.original_of(file) is some((id, original)) {
      is_own = original.batch == batch or state.batch_of(original).sponsor == tx.user_id
      duplicates.push(FileOutcome { name, voucher: if is_own { id } else { none } })
      continue
    }

    id = tx.new_id()
    state.vouchers.insert(id, Voucher(batch, terms.value, name, file))
    added.push(FileOutcome { name, voucher: id })
  }

  if added.is_empty() { return Receipt { batch: none, added, duplicates } }

  quotas.count_added(edit state, tx.user_id, added.size)
  state.batches.insert(batch, Batch { sponsor: tx.user_id, terms, uploaded_at: tx.now })
  Receipt { batch, added, duplicates }
}

// Fails if no winner could be given the batch, or if it would slow the search for all of them.
// Bytes that are accepted can't be uploaded again, so a mistaken date is better refused.
fn check_usable(state: State, terms: Terms, now: Moment) {
  if not lasts_until(terms.expires, settings.Given<Timing>.get().good_until(now)) {
    fail error.bad_request("a winner wouldn't have time to spend these", code: "expires_too_soon")
  }

  if not is_on_offer(state, terms.currency, terms.value, now)
      and count_values_on_offer(state, terms.currency, now) >= max_values {
    fail error.conflict("that currency has {max_values} values in stock", code: "too_many_values")
  }
}

// The batches that an earlier build marked as used up, though a claimed prize held some of their
// vouchers. The index leaves them out, so they're found at the start, which writes nothing.
pub type Overlooked { batches: Map<(Text, Amount), List<Text>> = Map() }  // by currency and value

pub fn Overlooked.new(state: State, now: Moment) -> Overlooked {
  var found = Overlooked {}
  for row in state.batches.all() {
    Batch { terms, supply, .. } = row.value()
    if supply is :used_up and has_some_left(state, row.key(), now) {
      found.batches.get_or_insert((terms.currency, terms.value), []).push(row.key())
    }
  }

  found
}

// Whether a prize may yet be offered one of the batch's vouchers. That includes one that's held,
// since its prize may lapse or be cancelled, and a short-dated one, since the settings may change.
fn has_some_left(state: State, id: Str, now: Moment) -> Bool {
  if state.supply_of(id) is :used_up { return false }
  batch = state.batches.get(id) else panic("a batch is never removed")
  time.date(now) < batch.terms.expires
}

fn is_on_offer(state: State, currency: Str, value: Amount, now: Moment) -> Bool {
  indexed = state.batches.all_by(it => it.on_offer).under((currency, value))
  overlooked = settings.Given<Overlooked>.get()
  indexed.after((currency, value, time.date(now))).any(row => has_some_left(state, row.key(), now))
    or (overlooked.batches.get((currency, value)) is some(ids)
      and ids.any(id => has_some_left(state, id, now)))
}

// This skips from one value to the next, without reading the batches in between.
fn count_values_on_offer(state: State, currency: Str, now: Moment) -> Int {
  var values = Set<Amount>(), previous = 0
  for (other, value), _ in settings.Given<Overlooked>.get().batches {
    if other == currency { values.add(value) }
  }

  loop {
    batches = state.batches.all_by(it => it.on_offer).under(currency)
    next = batches.after((currency, previous)).first() else break
    value = next.value().terms.value
    values.add(value)
    previous = value
  }

  values.count(value => is_on_offer(state, currency, value, now))
}
