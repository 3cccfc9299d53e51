// Checks the built server on real sockets and files, with the largest inputs that it allows.
// It then opens that data under a small memory limit, and fills the rest.
import exec
import web
import ./helpers/built {
  Prize, cancel, client, count, crash_and_restart, issue_sponsor_key, long_regions, numbered_files,
  operator_token, register, start, stop, upload, winner, withdraw, withdraw_all,
}
import ./helpers/filling { fill_with_wide_batches, has_room_for }

// The most files and regions in one batch, and then the most values that the search can meet.
fn check_largest_stock(sponsor: web.Client) {
  regions = long_regions(250)
  upload(sponsor, 2, regions, 90, numbered_files("wide", 1_000, 66_000))
  _ = register("wide", 10, regions[249])

  for value in 1..=100 {
    upload(sponsor, value, ["DE"], 60 + value * 7 % 29, numbered_files("worth {value}", 5, 20))
  }

  _ = register("hard", 250, "DE")
  if count(sponsor, "EUR", "uploaded") != 1_501 { panic("the reconciliation is wrong") }
}

// The most prizes that one withdrawal can touch, each with about the most values to search. It's
// tried with no way to swap them, and then with one.
fn check_largest_withdrawal() {
  sponsor = client(issue_sponsor_key("core"))
  leaked = upload(sponsor, 201, ["US"], 90, numbered_files("leaked", 1_000, 20), "USD")
  ids = List.filled_by(1_000, i => register("leaked-{i}", 201, "US", "USD").vouchers[0].id)
  for half in 1..=98 {
    upload(sponsor, half * 2, ["US"], 100, numbered_files("even {half}", 5, 20), "USD")
  }

  if withdraw_all(sponsor, leaked).pending.size != 1_000 { panic("even values made up an odd one") }

  upload(sponsor, 201, ["US"], 90, numbered_files("substitute", 1_000, 20), "USD")
  if withdraw(sponsor, leaked, ids).withdrawn != ids { panic("a prize wasn't swapped") }
}

// A winner hangs up early on the file that's stocked for FR, and resumes after a crash.
fn check_resuming(edit server: exec.Child, file: [u8]) {
  id = register("large", 1, "FR").vouchers[0].id
  ann = winner("large")
  start_only = web.Request { max_body: 1_000, truncate_body: true }
  first = ann.request("/my/vouchers/{id}", start_only)
  etag = first.header("etag") else panic("a download has no etag")

  crash_and_restart(edit server)
  range = "bytes={first.body.size}-"
  resume = web.Request { headers: [("range", range), ("if-range", etag)], max_body: 64 << 20 }
  rest = ann.request("/my/vouchers/{id}", resume)
  if rest.status != 206 or first.body + rest.body != file { panic("the download differs") }
}

// The prize that takes the most memory to cancel: five batches, with the most regions, come back.
fn register_widest(sponsor: web.Client, id: Str) {
  regions = long_regions(250)
  for file in numbered_files(id, 5, 20) { upload(sponsor, 1, regions, 90, [file], "CHF") }
  _ = register(id, 5, regions[0], "CHF")
}

const cheats = 20

fn check_cancellations(sponsor: web.Client) {
  for i in 0..cheats {
    if cancel("cheat-{i}").status != "cancelled" { panic("a prize wasn't cancelled") }
  }

  freed = count(sponsor, "CHF", "available")
  if freed != 5 * cheats { panic("a cancellation didn't free its stock") }
}

// A winner's deadline doesn't wait for room, so they need no more of it once they're registered.
// Nor does a full memory let one sponsor guess at another's codes, or stop a withdrawal, a
// replacement or a cancellation.
fn check_full_memory(sponsor: web.Client) {
  for i in 0..cheats { register_widest(sponsor, "cheat-{i}") }
  upload(sponsor, 1, ["IT"], 90, [copy "the last code".bytes])
  id = register("last", 1, "IT").vouchers[0].id
  rival = client(issue_sponsor_key("bolt"))
  spares = upload(rival, 1, ["IT"], 90, numbered_files("spare", 3, 20))
  fill_with_wide_batches(sponsor)
  if has_room_for(rival, "the last code") { panic("a right guess isn't refused") }
  if not has_room_for(sponsor, "the last code") { panic("a sponsor's own file is refused") }
  if winner("last").get("/my/vouchers/{id}").body != "the last code".bytes {
    panic("the download differs")
  }

  _ = client(operator_token).post_json<Prize>("/prizes/last/vouchers/{id}/replace", "\{}")
  outcome = withdraw_all(rival, spares)
  if (outcome.withdrawn.size, outcome.pending.size) != (2, 1) { panic("the withdrawal is wrong") }
  check_cancellations(sponsor)
}

fn main() {
  var server = start()
  sponsor = client(issue_sponsor_key("acme"))
  largest = List.filled_by((64 << 20) - 300, i => u8(i % 251))
  upload(sponsor, 1, ["FR"], 90, [copy largest])
  check_largest_stock(sponsor)
  check_largest_withdrawal()
  check_resuming(edit server, largest)

  crash_and_restart(edit server, memory: "48M")
  check_full_memory(sponsor)
  stop(server)
}
