// How many files and bytes each sponsor may store.
//
// The store enforces these too, but only on what's really added. By itself it would refuse a wrong
// guess at another sponsor's file and let a right one through, so an upload is checked here first.
import error
import settings
import server/attachments
import server/saved_state { Tx }
import ./state { State }

// Files are kept for good, so these are each sponsor's quotas for all time.
pub const usual_limits = attachments.Options {
  max_bytes_per_owner: 100 << 30,
  max_files_per_owner: 1_000_000,
}

// The store says how many bytes a sponsor has, but not how many files. So those are counted at the
// start, and in `State.added` from then on. That writes nothing, so a full store still starts.
pub type Quotas { limits: attachments.Options, files_at_start: Map<Text, Int> }

pub fn Quotas.new(limits: attachments.Options, state: State) -> Quotas {
  var files_at_start = Map<Text, Int>()
  for row in state.batches.all() {
    count = state.vouchers.count_by(it => it.batch, row.key())
    files_at_start.get_or_insert(row.value().sponsor, 0) += count
  }

  Quotas { limits, files_at_start }
}

pub fn count_added(edit state: State, sponsor: Str, files: Int) {
  state.added.put(sponsor, state.added_by(sponsor) + files)
}

fn Quotas.files_used_by(self, state: State, sponsor: Str) -> Int {
  (@files_at_start.get(sponsor) else 0) + state.added_by(sponsor)
}

// Fails as the store would if the caller added these files, and they were all new.
pub fn check(state: State, tx: Tx, files: [attachments.File]) {
  quotas = settings.Given<Quotas>.get()
  sizes = Map.of(files, file => (file.sha256, file.blob.size)).values()  // A repeat is stored once.
  if tx.files.bytes_used_by(tx.user_id) + sizes.sum() > quotas.limits.max_bytes_per_owner {
    fail error.forbidden(code: "over_quota")
  }

  if quotas.files_used_by(state, tx.user_id) + sizes.size > quotas.limits.max_files_per_owner {
    fail error.with_client_message(error.new(507, code: "too_many_files"), "too_many_files")
  }
}
