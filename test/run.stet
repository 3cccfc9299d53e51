// Checks the built server on real sockets and files, with the largest inputs that it allows.
//
// It runs in an empty folder, with the program's path in PROGRAM, and its address in PORT and URL.
import error
import exec
import json { Json }
import multipart
import settings
import time
import web

const operator_token = "the-operator's-token"
const game_token = "the-game-server's-token"

data Issued is Json { key: Text }
data Line is Json { id: Text, value: Int }
data Prize is Json { vouchers: List<Line> }

// Starts the server, and waits until it says that it's ready.
fn start(memory: Str = "4G") -> exec.Child {
  program = settings.program("PROGRAM") else panic("PROGRAM isn't set")
  options = exec.Start {
    output: :pipe,
    error: :inherit,
    env: [
      exec.Variable { name: "OPERATOR_TOKEN", value: operator_token },
      exec.Variable { name: "GAME_TOKEN", value: game_token },
      exec.Variable { name: "STET_MEMORY", value: memory },
    ],
    overrides: exec.any_environment(),
  }

  :started(server) = exec.start(program, options) else panic("the server didn't start")
  if Exec.stream(server, :output)?.next() is none { panic("the server didn't start") }
  server
}

fn client(token: Str) -> web.Client {
  url = settings.url("URL") else panic("URL isn't set")
  web.Client { site: web.site(url), auth: web.bearer_from_secret(copy token, url), timeout: 5m }
}

fn upload(sponsor: web.Client, value: Int, regions: [Text], days_left: Int, files: [List<u8>]) {
  var parts = List<multipart.Part>()
  for file in files { parts.push(:file("voucher", "voucher.bin", "", file)) }
  form = multipart.encode(parts)
  expires = time.date(Clock.now() + 24h * days_left)
  var path: Url = "/batches?value={value}&currency=EUR&expires={expires}"
  for region in regions { path = "{path}&region={region}" }
  _ = sponsor.post(path, :bytes(form.content_type, form.body))
}

fn register(id: Str, value: Int, region: Str) -> Prize {
  award = json.object().put("winner", "ann").put("value", value).put("currency", "EUR")
  body = award.put("region", region).finish()
  reply =
    client(game_token).request("/prizes/{id}", web.Request { method: "PUT", body: :json(body) })
  prize = reply.parse_json<Prize>()
  if prize.vouchers.sum(line => line.value) != value { panic("the prize doesn't add up") }
  prize
}

fn numbered_files(label: Str, count: Size, size: Size) -> List<List<u8>> {
  List.filled_by(count, i => "{label} {i}".pad_end(size).into_bytes())
}

// The most files and regions in one batch, and then the most values that the search can meet.
fn check_largest_stock(sponsor: web.Client) {
  regions = List.filled_by(250, i => "REGIO{i.zero_pad(3)}")
  upload(sponsor, 2, regions, 90, numbered_files("wide", 1_000, 66_000))
  _ = register("wide", 10, regions[249])

  for value in 1..=100 {
    upload(sponsor, value, ["DE"], 60 + value * 7 % 29, numbered_files("worth {value}", 5, 20))
  }

  _ = register("hard", 250, "DE")
  report = sponsor.get("/reconciliation").json()
  count = report.at("currencies").at("EUR").at("uploaded").at("count").int()
  if count != 1_501 { panic("the reconciliation is wrong") }
}

fn winner(prize: Str) -> web.Client {
  client(client(game_token).post_json<Issued>("/prizes/{prize}/key", "\{}").key)
}

// Uploads the batches that take the most memory, until one is refused for lack of it.
fn fill_memory(sponsor: web.Client) {
  regions = List.filled_by(250, i => "REGIO{i.zero_pad(3)}")
  for i in 0..10_000 {
    files = numbered_files("filler {i}", 1, 20)
    upload(sponsor, 2, regions, 90, files) catch error.Error { code: "507", .. } { return }
  }

  panic("the memory never filled")
}

// A winner's deadline doesn't wait for room, so they need no more of it once they're registered.
fn check_claim_when_full(sponsor: web.Client) {
  upload(sponsor, 1, ["IT"], 90, [copy "the last code".bytes])
  id = register("last", 1, "IT").vouchers[0].id
  fill_memory(sponsor)
  if winner("last").get("/my/vouchers/{id}").body != "the last code".bytes {
    panic("the download differs")
  }
}

fn main() {
  var server = start()
  sponsor = client(client(operator_token).post_json<Issued>("/sponsors/acme/key", "\{}").key)
  largest = List.filled_by((64 << 20) - 300, i => u8(i % 251))
  upload(sponsor, 1, ["FR"], 90, [copy largest])
  check_largest_stock(sponsor)

  id = register("large", 1, "FR").vouchers[0].id
  ann = winner("large")
  start_only = web.Request { max_body: 1_000, truncate_body: true }
  first = ann.request("/my/vouchers/{id}", start_only)
  etag = first.header("etag") else panic("a download has no etag")

  // The winner hung up early, and resumes after a crash.
  _ = exec.stop(server, :kill, 0s)
  server = start()
  range = "bytes={first.body.size}-"
  resume = web.Request { headers: [("range", range), ("if-range", etag)], max_body: 64 << 20 }
  rest = ann.request("/my/vouchers/{id}", resume)
  if rest.status != 206 or first.body + rest.body != largest { panic("the download differs") }

  _ = exec.stop(server, :kill, 0s)
  server = start(memory: "32M")
  check_claim_when_full(sponsor)

  if exec.stop(server, :term, 10s) is not :exited(0) { panic("the server didn't stop cleanly") }
}
