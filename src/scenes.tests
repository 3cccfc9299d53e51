// Helpers for the tests that run the real server on a simulated network, disk and clock.
import json
import multipart
import server/scenarios { Reply, TestClient, as_user, kill, main_host, move_clock, start, wait }
import ./main

pub const operator_token = "the-operator's-token"
pub const game_token = "the-game-server's-token"

pub const tokens: [Str] = ["OPERATOR_TOKEN={operator_token}", "GAME_TOKEN={game_token}"]

pub fn with_server(scene: fn()) { scenarios.run(main.main, settings: tokens, scene) }

// Moves the clock, and gives the server time to notice.
pub fn skip(duration: Duration) {
  move_clock(duration)
  wait(5s)
}

// The path of the file in which the server keeps this voucher's code.
pub fn stored_file(code: Str) -> Text {
  paths = main_host()
    .edit_disk(disk => disk.files.keys().filter(path => disk.files[path].starts_with(code)))
  expect paths.size == 1
  paths[0]
}

// Kills the server, changes the sixth byte of the voucher that has this code, and starts it again.
pub fn damage_file(code: Str) {
  kill()
  path = stored_file(code)
  main_host().edit_disk(disk => { disk.files[path][5] = 'X' })
  start([])
}

pub fn operator() -> TestClient {
  as_user("operator").with_header("authorization", "Bearer {operator_token}")
}

pub fn game() -> TestClient {
  as_user("game").with_header("authorization", "Bearer {game_token}")
}

// Issues a new key, which ends any that the sponsor had.
pub fn sponsor(name: Str) -> TestClient {
  as_user(name).with_login(operator().post("/sponsors/{name}/key", ""), token_at: "key")
}

// A scene begins on 2027-03-01, just after 09:00 UTC.
pub fn terms(
  value: Int,
  expires: Str = "2028-01-01",
  region: Str = "DE",
  currency: Str = "EUR",
) -> Text {
  "value={value}&currency={currency}&region={region}&expires={expires}"
}

// Uploads a file for each code. The file's name is the code too, as a careless sponsor's might be.
pub fn upload(client: TestClient, query: Str, codes: [Str]) -> Reply {
  names = codes.map(code => "{code}.txt")
  var parts = List<multipart.Part>()
  for i, code in codes { parts.push(:file("voucher", names[i], "text/plain", code)) }
  upload_parts(client, query, parts)
}

pub fn upload_parts(client: TestClient, query: Str, parts: [multipart.Part]) -> Reply {
  form = multipart.encode(parts) catch _ { panic("a test sends a valid form") }
  client.with_header("content-type", form.content_type)
    .call_with_bytes("POST", "/batches?{query}", form.body)
}

// The ids of the vouchers that an upload added.
pub fn added_ids(receipt: Reply) -> List<Text> {
  List.filled_by(receipt.int_at("added.size"), i => receipt.text_at("added.{i}.voucher"))
}

pub fn withdraw(client: TestClient, batch: Str, ids: [Text]) -> Reply {
  client.post("/batches/{batch}/withdraw", json.object().put("vouchers", ids).finish())
}

pub fn withdraw_all(client: TestClient, batch: Str) -> Reply {
  client.post("/batches/{batch}/withdraw", `{"all":true}`)
}

// The whole body of a withdrawal's reply.
pub fn lists(withdrawn: [Text] = [], pending: [Text] = [], served: [Text] = []) -> Text {
  json.object().put("withdrawn", withdrawn).put("pending", pending).put("served", served).finish()
}

// Each voucher's standing in a batch's report, as in "served" or "owed, pending".
pub fn standings(client: TestClient, batch: Str) -> List<Text> {
  report = client.get("/batches/{batch}")
  List.filled_by(report.int_at("vouchers.size"), i => {
    is_pending = report.json_at("vouchers.{i}").contains(`"pending":true`)
    "{report.text_at("vouchers.{i}.standing")}{if is_pending { ", pending" } else { "" }}"
  })
}

// How many of the sponsor's vouchers their reconciliation has under this total.
pub fn count(client: TestClient, total: Str, currency: Str = "EUR") -> Int {
  client.get("/reconciliation").int_at("currencies.{currency}.{total}.count")
}

pub fn register(id: Str, value: Int, region: Str = "DE", currency: Str = "EUR") -> Reply {
  award = json.object().put("winner", "player {id}").put("value", value)
  game().put("/prizes/{id}", award.put("currency", currency).put("region", region).finish())
}

// The prize, as the game is shown it now.
pub fn shown(prize: Str) -> Reply { game().get("/prizes/{prize}") }

// The ids of the vouchers in a reply that shows a prize.
pub fn voucher_ids(prize: Reply) -> List<Text> {
  List.filled_by(prize.int_at("vouchers.size"), i => prize.text_at("vouchers.{i}.id"))
}

// Issues a new key, which ends any that the prize's winner had.
pub fn winner(prize: Str) -> TestClient {
  as_user("winner {prize}").with_login(game().post("/prizes/{prize}/key", ""), token_at: "key")
}

pub fn replace_voucher(prize: Str, voucher: Str) -> Reply {
  operator().post("/prizes/{prize}/vouchers/{voucher}/replace", "")
}

pub fn cancel(prize: Str) -> Reply { game().post("/prizes/{prize}/cancel", "") }

// A refusal's status and code, as in "409 lapsed".
pub fn refusal(reply: Reply) -> Text { "{reply.status()} {reply.text_at("error")}" }
