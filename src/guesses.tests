// One sponsor guesses at another's codes, with uploads that can't be accepted. Those cost nothing,
// so a right guess has to get the same answer as a wrong one.
import runtime
import server/attachments
import server/scenarios { TestClient, stored_rows }
import ./main as service
import ./scenes { sponsor, terms, upload, with_server }

with scenarios

const past = "2020-01-01"
const small_quota = attachments.Options { max_files_per_owner: 4, max_bytes_per_owner: 24 }

fn main() { service.serve(small_quota) }

fn with_small_quota(scene: fn()) { scenarios.run(main, settings: scenes.tokens, scene) }

// Returns a sponsor who doesn't know that acme has uploaded 4711.
fn guesser() -> TestClient {
  expect upload(sponsor("acme"), terms(500), ["4711"]).status() == 201
  sponsor("bolt")
}

// Sends a wrong guess and the right one, each along with these other files.
fn expect_both_refused(client: TestClient, query: Str, others: [Str], status: Int, code: Str) {
  before = stored_rows()
  wrong = upload(client, query, others + ["4710"])
  right = upload(client, query, others + ["4711"])
  expect wrong.status() == status and wrong.text_at("error") == code
  expect right.status() == status and right.body == wrong.body
  expect stored_rows() == before
}

// Stocks GBP with every value from 1 to 100. Each has its own sponsor, to fit in any quota.
fn use_up_values() {
  for value in 1..=100 {
    expect upload(sponsor("s{value}"), in_pounds(value), ["GBP {value}"]).status() == 201
  }
}

fn in_pounds(value: Int, expires: Str = "2099-01-01") -> Text {
  terms(value, expires).replace("EUR", "GBP")
}

test "a guess with a past expiry date is refused, even if it's right" {
  with_server(() => {
    bolt = guesser()
    expect_both_refused(bolt, terms(500, past), [], 400, "expires_too_soon")
    expect bolt.get("/batches").int_at("batches.size") == 0

    expect upload(bolt, terms(500), ["bolt-1"]).status() == 201
    expect_both_refused(bolt, terms(500, past), ["bolt-1"], 400, "expires_too_soon")
    expect bolt.get("/reconciliation").int_at("currencies.EUR.uploaded.count") == 1
  })
}

test "a guess with a 101st value is refused, even if it's right" {
  with_server(() => {
    bolt = guesser()
    use_up_values()
    expect_both_refused(bolt, in_pounds(101), [], 409, "too_many_values")
  })
}

test "a guess is refused when memory is full, even if it's right" {
  with_server(() => {
    bolt = guesser()
    runtime.simulate_memory_shortage(true)
    expect_both_refused(bolt, terms(500), [], 507, "memory")
  })
}

test "a guess that's one file too many is refused, even if it's right" {
  with_small_quota(() => {
    bolt = guesser()
    expect upload(bolt, terms(500), ["A", "B", "C"]).status() == 201
    expect_both_refused(bolt, terms(500), ["D"], 507, "too_many_files")
  })
}

test "a guess that's one byte too many is refused, even if it's right" {
  with_small_quota(() => {
    bolt = guesser()
    expect upload(bolt, terms(500), ["A".repeat(20)]).status() == 201
    expect_both_refused(bolt, terms(500), ["B"], 403, "over_quota")
  })
}

test "a duplicate still gets 200 if it's the sponsor's own, or if its terms are acceptable" {
  with_server(() => {
    acme = sponsor("acme")
    id = upload(acme, terms(500), ["4711"]).text_at("added.0.voucher")

    own = upload(acme, terms(500, past), ["4711"])
    expect own.status() == 200 and own.json_at("batch") == "null"
    expect own.text_at("duplicates.0.voucher") == id

    other = upload(sponsor("bolt"), terms(500, "2099-01-01"), ["4711"])
    expect other.status() == 200 and other.json_at("batch") == "null"
    expect other.json_at("duplicates.0.voucher") == "null"
  })
}
