// A sponsor's upload of a batch of vouchers.
import error
import json { Json }
import multipart
import settings
import time
import server/attachments
import server/http { Response }
import server/saved_state { Tx }
import server/verbs { Verbs }
import ./access { Sponsor }
import ./memory { Allowance }
import ./quotas
import ./rules
import ./state { Batch, database, FileName, State, Voucher }
import ./terms { Amount, Currency, Regions, Terms }
import ./timing { Timing, lasts_until }
import ./value_limit

pub fn add_routes(edit router: http.Router<Text>) {
  limits = http.Options { max_body: 64 << 20, memory: 512 << 20, cpu: 5s, time_limit: 10m }
  router.with(limits, group => group.write("POST /batches", receive))
}

data SentTerms is http.Query {
  value: Amount,
  currency: Currency,
  region: Regions,
  expires: time.Date,
}

// Where one of the files ended up. A duplicate has the id of the voucher with the same bytes,
// unless that's another sponsor's.
pub data FileOutcome { name: Text, voucher: Text? }
FileOutcome is Json { writes_null = true }

// There's no batch if every file was a duplicate, as when an upload is sent again.
pub data Receipt { batch: Text?, added: List<FileOutcome>, duplicates: List<FileOutcome> }
Receipt is Json { writes_null = true }

fn receive(sponsor: Sponsor, sent: SentTerms, form: multipart.Form) -> Response {
  SentTerms { value, currency, region, expires } = sent
  terms = Terms { value, currency, regions: Set.of(region).keys(), expires }
  names = file_names(form)
  allowance = memory.allowance_for(:stock)
  receipt = attachments.create_many(
    sponsor.caller,
    sponsor.caller.id,
    database.upload_folder(),
    form.files.map(file => file.content[..]),
    database,
    (state, tx, files) => add_batch(edit state, edit tx, terms, names, files, allowance),
  )

  http.json_of(if receipt.batch is none { 200 } else { 201 }, receipt)
}

// Fails unless the form is one or more vouchers, and nothing else.
fn file_names(form: multipart.Form) -> List<FileName> {
  error.check(form.fields.all.is_empty(), "every part has to be a file", code: "not_a_file")
  error.check(not form.files.is_empty(), "send at least one file", code: "no_files")
  form.files.map(file => {
    error.check(not file.content.is_empty(), "a voucher can't be empty", code: "empty_file")
    FileName.of(copy file.header.client_file_name)
      else fail error.bad_request("a file's name can be at most 255 bytes", code: "long_name")
  })
}

// Saves the files that are new as one batch. This is only public for shop.tests.
pub fn add_batch(
  edit state: State,
  edit tx: Tx,
  terms: Terms,
  names: [FileName],
  files: [attachments.File],
  allowance: Allowance,
) -> Receipt {
  // A refusal costs nothing, so it's decided before anyone's files are searched for these.
  claim if fails { State.original_of never called }

  // Another sponsor's files are checked as if they were new. The sponsor's own aren't checked, so
  // that sending them again is never refused.
  unowned = files.filter(file => not state.has_own_copy(tx.user_id, file))
  if not unowned.is_empty() {
    check_expiry(terms.expires, tx.now)
    value_limit.check(state, terms.currency, terms.value, tx.now)
    quotas.check(state, tx, unowned)
    allowance.check(state)
  }

  batch = tx.new_id()
  var added = List<FileOutcome>(), duplicates = List<FileOutcome>()
  for i, file in files {
    invariant if rules.has_unique_bytes(old state) { rules.has_unique_bytes(state) }
    invariant if added.is_empty() { identical(state.vouchers, (old state).vouchers) }

    name = names[i]
    if state.original_of(file) is some((id, original)) {
      is_own = original.batch == batch or state.batch_of(original).sponsor == tx.user_id
      duplicates.push(FileOutcome { name, voucher: if is_own { id } else { none } })
      continue
    }

    id = tx.new_id()
    state.vouchers.insert(id, Voucher(batch, terms.value, name, file))
    added.push(FileOutcome { name, voucher: id })
  }

  if added.is_empty() { return Receipt { batch: none, added, duplicates } }

  quotas.count_added(edit state, tx.user_id, added.size)
  state.batches.insert(batch, Batch { sponsor: tx.user_id, terms, uploaded_at: tx.now })
  Receipt { batch, added, duplicates }
}

// Fails if no winner could be given the batch. Bytes that are accepted can't be uploaded again, so
// a mistaken date is better refused.
fn check_expiry(expires: time.Date, now: Moment) {
  if not lasts_until(expires, settings.Given<Timing>.get().good_until(now)) {
    fail error.bad_request("a winner wouldn't have time to spend these", code: "expires_too_soon")
  }
}
