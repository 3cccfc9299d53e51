// Checks the built server on real sockets and files, with the largest inputs that it allows.
import error
import exec
import json
import tasks
import web
import ./helpers/built {
  Prize, Withdrawal, client, game_token, issue_sponsor_key, numbered_files, operator_token,
  register, start, stop, upload, winner,
}

// The most files and regions in one batch, and then the most values that the search can meet.
fn check_largest_stock(sponsor: web.Client) {
  regions = List.filled_by(250, i => "REGIO{i.zero_pad(3)}")
  upload(sponsor, 2, regions, 90, numbered_files("wide", 1_000, 66_000))
  _ = register("wide", 10, regions[249])

  for value in 1..=100 {
    upload(sponsor, value, ["DE"], 60 + value * 7 % 29, numbered_files("worth {value}", 5, 20))
  }

  _ = register("hard", 250, "DE")
  report = sponsor.get("/reconciliation").json()
  count = report.at("currencies").at("EUR").at("uploaded").at("count").int()
  if count != 1_501 { panic("the reconciliation is wrong") }
}

// The most prizes that one withdrawal can touch, each with about the most values to search. It's
// tried with no way to swap them, and then with one.
fn check_largest_withdrawal() {
  sponsor = client(issue_sponsor_key("core"))
  upload(sponsor, 201, ["US"], 90, numbered_files("leaked", 1_000, 20), "USD")
  batch = sponsor.get("/batches").json().at("batches").item(0).at("id").text()
  ids = List.filled_by(1_000, i => register("leaked-{i}", 201, "US", "USD").vouchers[0].id)
  for half in 1..=98 {
    upload(sponsor, half * 2, ["US"], 100, numbered_files("even {half}", 5, 20), "USD")
  }

  path: Url = "/batches/{batch}/withdraw"
  if sponsor.post_json<Withdrawal>(path, `{"all": true}`).pending.size != 1_000 {
    panic("even values made up an odd one")
  }

  upload(sponsor, 201, ["US"], 90, numbered_files("substitute", 1_000, 20), "USD")
  body = json.object().put("vouchers", ids).finish()
  if sponsor.post_json<Withdrawal>(path, body).withdrawn != ids { panic("a prize wasn't swapped") }
}

// Sends the batch that takes the most memory for one file, and returns false if there's no room.
fn has_room_for(sponsor: web.Client, code: Str) -> Bool {
  regions = List.filled_by(250, i => "REGIO{i.zero_pad(3)}")
  upload(sponsor, 2, regions, 90, [copy code.bytes]) catch error.Error { code: "507", .. } {
    return false
  }

  true
}

// The store's own upkeep can fill the memory for a moment, so this goes on until it stays full.
fn fill_memory(sponsor: web.Client) {
  for round in 0..20 {
    fill_until_refused(sponsor, round)
    _ = tasks.sleep(1s)
    if not has_room_for(sponsor, "probe {round}") { return }
  }

  panic("the memory never stayed full")
}

// Uploads are refused first, so sponsors' keys take up the rest of what's allowed.
fn fill_until_refused(sponsor: web.Client, round: Int) {
  for i in 0..10_000 {
    if not has_room_for(sponsor, "filler {round} {i}") { break }
  }

  for i in 0..100_000 {
    _ = issue_sponsor_key("{round}-{i}".pad_end(64, '-')) catch error.Error { code: "507", .. } {
      return
    }
  }

  panic("the memory never filled")
}

// The prize that takes the most memory to cancel: five batches, with the most regions, come back.
fn register_widest(sponsor: web.Client, id: Str) {
  regions = List.filled_by(250, i => "REGIO{i.zero_pad(3)}")
  for file in numbered_files(id, 5, 20) { upload(sponsor, 1, regions, 90, [file], "CHF") }
  _ = register(id, 5, regions[0], "CHF")
}

const cheats = 20

fn check_cancellations(sponsor: web.Client) {
  for i in 0..cheats {
    prize = client(game_token).post_json<Prize>("/prizes/cheat-{i}/cancel", "\{}")
    if prize.status != "cancelled" { panic("a prize wasn't cancelled") }
  }

  totals = sponsor.get("/reconciliation").json()
  freed = totals.at("currencies").at("CHF").at("available").at("count").int()
  if freed != 5 * cheats { panic("a cancellation didn't free its stock") }
}

// A winner's deadline doesn't wait for room, so they need no more of it once they're registered.
// Nor does a full memory let one sponsor guess at another's codes, or stop a withdrawal, a
// replacement or a cancellation.
fn check_full_memory(sponsor: web.Client) {
  for i in 0..cheats { register_widest(sponsor, "cheat-{i}") }
  upload(sponsor, 1, ["IT"], 90, [copy "the last code".bytes])
  id = register("last", 1, "IT").vouchers[0].id
  rival = client(issue_sponsor_key("bolt"))
  upload(rival, 1, ["IT"], 90, numbered_files("spare", 3, 20))
  spares = rival.get("/batches").json().at("batches").item(0).at("id").text()
  fill_memory(sponsor)
  if has_room_for(rival, "the last code") { panic("a right guess isn't refused") }
  if not has_room_for(sponsor, "the last code") { panic("a sponsor's own file is refused") }
  if winner("last").get("/my/vouchers/{id}").body != "the last code".bytes {
    panic("the download differs")
  }

  _ = client(operator_token).post_json<Prize>("/prizes/last/vouchers/{id}/replace", "\{}")
  outcome = rival.post_json<Withdrawal>("/batches/{spares}/withdraw", `{"all": true}`)
  if (outcome.withdrawn.size, outcome.pending.size) != (2, 1) { panic("the withdrawal is wrong") }
  check_cancellations(sponsor)
}

fn main() {
  var server = start()
  sponsor = client(issue_sponsor_key("acme"))
  largest = List.filled_by((64 << 20) - 300, i => u8(i % 251))
  upload(sponsor, 1, ["FR"], 90, [copy largest])
  check_largest_stock(sponsor)
  check_largest_withdrawal()

  id = register("large", 1, "FR").vouchers[0].id
  ann = winner("large")
  start_only = web.Request { max_body: 1_000, truncate_body: true }
  first = ann.request("/my/vouchers/{id}", start_only)
  etag = first.header("etag") else panic("a download has no etag")

  // The winner hung up early, and resumes after a crash.
  _ = exec.stop(server, :kill, 0s)
  server = start()
  range = "bytes={first.body.size}-"
  resume = web.Request { headers: [("range", range), ("if-range", etag)], max_body: 64 << 20 }
  rest = ann.request("/my/vouchers/{id}", resume)
  if rest.status != 206 or first.body + rest.body != largest { panic("the download differs") }

  _ = exec.stop(server, :kill, 0s)
  server = start(memory: "48M")
  check_full_memory(sponsor)
  stop(server)
}
