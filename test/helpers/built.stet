// Helpers for the scripts that check the built server.
//
// A script runs in an empty folder, with the program's path in PROGRAM, and its address in PORT and
// URL.
import error
import exec
import json { Json }
import multipart
import settings
import time
import web

pub const operator_token = "the-operator's-token"
pub const game_token = "the-game-server's-token"

data Issued is Json { key: Text }
pub data Added { voucher: Text }
pub data Receipt is Json { batch: Text?, added: List<Added> }
pub data Line is Json { id: Text, value: Int }
pub data Withdrawal is Json { withdrawn: List<Text>, pending: List<Text>, served: List<Text> }
pub data Prize is Json { status: Text, vouchers: List<Line> }

// Starts the server, and waits until it says that it's ready.
pub fn start(memory: Str = "4G") -> exec.Child {
  start_as(settings.program("PROGRAM") else panic("PROGRAM isn't set"), memory)
}

pub fn start_as(program: Command, memory: Str, data: Str = "data") -> exec.Child {
  options = exec.Start {
    input: :pipe,
    input_permit: exec.any_input(),
    output: :pipe,
    error: :inherit,
    env: [
      exec.Variable { name: "OPERATOR_TOKEN", value: operator_token },
      exec.Variable { name: "GAME_TOKEN", value: game_token },
      exec.Variable { name: "STET_MEMORY", value: memory },
      exec.Variable { name: "DATA", value: data },
    ],
    overrides: exec.any_environment(),
  }

  :started(server) = exec.start(program, options) else panic("the server didn't start")
  if Exec.stream(server, :output)?.next() is none { panic("the server didn't start") }
  server
}

pub fn crash_and_restart(edit server: exec.Child, memory: Str = "4G") {
  _ = exec.stop(server, :kill, 0s)
  server = start(memory)
}

pub fn stop(server: exec.Child) {
  if exec.stop(server, :term, 10s) is not :exited(0) { panic("the server didn't stop cleanly") }
}

pub fn client(token: Str) -> web.Client {
  url = settings.url("URL") else panic("URL isn't set")
  web.Client { site: web.site(url), auth: web.bearer_from_secret(copy token, url), timeout: 5m }
}

// Returns none if the server refuses the call because its memory is full.
pub fn unless_full<T: Owned, E>(call: fn() -> T fails E | error.Error) -> T? {
  some(call()) catch error.Error { code: "507", .. } { none }
}

// Regions with the longest names. A batch can have 250.
pub fn long_regions(count: Size) -> List<Text> {
  List.filled_by(count, i => "REGIO{i.zero_pad(3)}")
}

// The batch expires `day` days after 2099-01-01, so that a run is the same on any date.
pub fn upload(
  sponsor: web.Client,
  value: Int,
  regions: [Text],
  day: Int,
  files: [List<u8>],
  currency: Str = "EUR",
) -> ignorable Receipt {
  var parts = List<multipart.Part>()
  for file in files { parts.push(:file("voucher", "voucher.bin", "", file)) }
  form = multipart.encode(parts)
  expires = time.Date.from_day_number(47_117 + day)
  var path: Url = "/batches?value={value}&currency={currency}&expires={expires}"
  for region in regions { path = "{path}&region={region}" }
  sponsor.post(path, :bytes(form.content_type, form.body)).parse_json<Receipt>()
}

pub fn register(id: Str, value: Int, region: Str, currency: Str = "EUR") -> Prize {
  award = json.object().put("winner", "ann").put("value", value).put("currency", currency)
  body = award.put("region", region).finish()
  reply =
    client(game_token).request("/prizes/{id}", web.Request { method: "PUT", body: :json(body) })
  prize = reply.parse_json<Prize>()
  if prize.vouchers.sum(line => line.value) != value { panic("the prize doesn't add up") }
  prize
}

pub fn shown(prize: Str) -> Prize { client(game_token).get_json<Prize>("/prizes/{prize}") }

pub fn cancel(prize: Str) -> ignorable Prize {
  client(game_token).post_json<Prize>("/prizes/{prize}/cancel", "\{}")
}

pub fn withdraw_all(sponsor: web.Client, upload: Receipt) -> Withdrawal {
  send_withdrawal(sponsor, upload, `{"all": true}`)
}

pub fn withdraw(sponsor: web.Client, upload: Receipt, ids: [Text]) -> Withdrawal {
  send_withdrawal(sponsor, upload, json.object().put("vouchers", ids).finish())
}

fn send_withdrawal(sponsor: web.Client, upload: Receipt, body: Str) -> Withdrawal {
  batch = upload.batch else panic("the upload added nothing")
  sponsor.post_json<Withdrawal>("/batches/{batch}/withdraw", body)
}

pub fn numbered_files(label: Str, count: Size, size: Size) -> List<List<u8>> {
  List.filled_by(count, i => "{label} {i}".pad_end(size).into_bytes())
}

pub fn winner(prize: Str) -> web.Client {
  client(client(game_token).post_json<Issued>("/prizes/{prize}/key", "\{}").key)
}

pub fn issue_sponsor_key(name: Str) -> Text {
  client(operator_token).post_json<Issued>("/sponsors/{name}/key", "\{}").key
}

// How many of the sponsor's vouchers have this standing.
pub fn count(sponsor: web.Client, currency: Str, standing: Str) -> Int {
  sponsor.get("/reconciliation").json().at("currencies").at(currency).at(standing).at("count").int()
}
