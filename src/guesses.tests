// One sponsor guesses at another's codes, with uploads that can't be accepted. Those cost nothing,
// so a right guess has to get the same answer as a wrong one.
import runtime
import tasks
import server/attachments
import server/scenarios { TestClient, kill, start, stored_rows }
import ./main as service
import ./scenes { count, sponsor, terms, upload, with_server }

with scenarios

const past = "2020-01-01"
const small_quota = attachments.Options { max_files_per_owner: 4, max_bytes_per_owner: 33 }

fn main() { service.serve(small_quota) }

fn with_small_quota(scene: fn()) { scenarios.run(main, settings: scenes.tokens, scene) }

// Returns a sponsor who doesn't know that acme has uploaded 4711.
fn guesser() -> TestClient {
  expect upload(sponsor("acme"), terms(500), ["4711"]).status() == 201
  sponsor("bolt")
}

// Sends a wrong guess and the right one, each along with these other files.
fn expect_both_refused(client: TestClient, query: Str, others: [Str], status: Int, code: Str) {
  before = stored_rows()
  wrong = upload(client, query, others + ["4710"])
  right = upload(client, query, others + ["4711"])
  expect wrong.status() == status and wrong.text_at("error") == code
  expect right.status() == status and right.body == wrong.body
  expect stored_rows() == before
}

// Stocks GBP with every value from 1 to 100. Each has its own sponsor, to fit in any quota.
fn use_up_values() {
  for value in 1..=100 {
    expect upload(sponsor("s{value}"), in_pounds(value), ["GBP {value}"]).status() == 201
  }
}

fn in_pounds(value: Int, expires: Str = "2099-01-01") -> Text {
  terms(value, expires, currency: "GBP")
}

test "a guess with a past expiry date is refused, even if it's right" {
  with_server(() => {
    bolt = guesser()
    expect_both_refused(bolt, terms(500, past), [], 400, "expires_too_soon")
    expect bolt.get("/batches").int_at("batches.size") == 0

    expect upload(bolt, terms(500), ["bolt-1"]).status() == 201
    expect_both_refused(bolt, terms(500, past), ["bolt-1"], 400, "expires_too_soon")
    expect count(bolt, "uploaded") == 1
  })
}

test "a guess with a 101st value is refused, even if it's right" {
  with_server(() => {
    bolt = guesser()
    use_up_values()
    expect_both_refused(bolt, in_pounds(101), [], 409, "too_many_values")
  })
}

test "a guess is refused when memory is full, even if it's right" {
  with_server(() => {
    bolt = guesser()
    runtime.simulate_memory_shortage(true)
    expect_both_refused(bolt, terms(500), [], 507, "memory")
  })
}

test "a guess that's one file too many is refused, even if it's right" {
  with_small_quota(() => {
    bolt = guesser()
    expect upload(bolt, terms(500), ["A", "B", "C"]).status() == 201
    expect_both_refused(bolt, terms(500), ["D"], 507, "too_many_files")
  })
}

test "a guess that's one byte too many is refused, even if it's right" {
  with_small_quota(() => {
    bolt = guesser()
    expect upload(bolt, terms(500), ["A".repeat(29)]).status() == 201
    expect_both_refused(bolt, terms(500), ["B"], 403, "over_quota")
  })
}

test "of uploads at the same time, only those that fit in the quota find a duplicate" {
  with_small_quota(() => {
    bolt = guesser()
    codes = ["A", "B", "C", "D", "E"]
    replies = simulate(only: [], () => {
      tasks.map_index(codes.size, i => upload(bolt, terms(500), [codes[i], "4711"]))
    })

    // Each needs room for two files, and stores one.
    expect replies.map(reply => reply.status()).sorted() == [201, 201, 201, 507, 507]
  })
}

test "whatever fails during an upload, the quota still ends at the same file" {
  set_time_limit(120s)
  with_small_quota(() => {
    bolt = guesser()
    expect upload(bolt, terms(500), ["A"]).status() == 201
    _ = simulate(() => upload(bolt, terms(500), ["B", "C"]))
    expect upload(bolt, terms(500), ["B", "C", "D"]).status() == 201
    expect_both_refused(bolt, terms(500), [], 507, "too_many_files")
  })
}

test "a duplicate still gets 200 if it's the sponsor's own, or if its terms are acceptable" {
  with_server(() => {
    acme = sponsor("acme")
    id = upload(acme, terms(500), ["4711"]).text_at("added.0.voucher")

    own = upload(acme, terms(500, past), ["4711"])
    expect own.status() == 200 and own.json_at("batch") == "null"
    expect own.text_at("duplicates.0.voucher") == id

    other = upload(sponsor("bolt"), terms(500, "2099-01-01"), ["4711"])
    expect other.status() == 200 and other.json_at("batch") == "null"
    expect other.json_at("duplicates.0.voucher") == "null"
  })
}

// ## Any upload

type Source = own | other_sponsor | new
type Number = Int where 0 <= it <= 2

// The same pick twice is the same bytes twice.
data Pick { source: Source, number: Number }

type Picks = List<Pick> where 1 <= it.size <= 3
type Stored = Int where 0 <= it <= 3

data Attempt {
  stored: Stored,  // how many files the sponsor has already
  picks: Picks,
  is_expired: Bool,
  is_101st_value: Bool,
  is_memory_full: Bool,
  is_after_restart: Bool,
}

// With these sizes, either quota can be the first to run out. As with the real quota, no upload is
// larger than all of it.
fn code(letter: Str, number: Int) -> Text { "{letter}{number}".pad_end([11, 2, 11][number], '-') }

// Each sponsor's files begin with its initial, and its new ones with that in capitals.
fn Pick.code(self, name: Str, other_initial: Str) -> Text {
  match @source {
    :own => code(name[..1], @number)
    :other_sponsor => code(other_initial, @number)
    :new => code(name[..1].upper_ascii(), @number)
  }
}

fn sponsor_with(name: Str, files: Int) -> TestClient {
  client = sponsor(name)
  for i in 0..files {
    expect upload(client, terms(1), [code(name[..1], i)]).status() == 201
  }

  client
}

// Goes by README.md, and takes every file that the sponsor doesn't have to be new.
fn Attempt.is_acceptable(self) -> Bool {
  stored = Set.of(List.filled_by(@stored, i => code("b", i)))
  all = stored.union(Set.of(@picks.map(pick => pick.code("bolt", "a"))))
  if all.size == stored.size { return true }
  if @is_expired or @is_101st_value or @is_memory_full { return false }
  all.size <= small_quota.max_files_per_owner
    and all.keys().sum(file => file.size) <= small_quota.max_bytes_per_owner
}

// bolt and core have the same history and send the same upload, except that where bolt has one of
// acme's files, core has one that nobody has sent.
test "whether and how an upload is refused doesn't depend on others' files" (attempt: Attempt) {
  set_time_limit(120s)
  with_small_quota(() => {
    _ = sponsor_with("acme", 3)
    (bolt, core) = (sponsor_with("bolt", attempt.stored), sponsor_with("core", attempt.stored))
    if attempt.is_101st_value { use_up_values() }
    if attempt.is_after_restart {
      kill()
      start([])
    }

    runtime.simulate_memory_shortage(attempt.is_memory_full)
    query = in_pounds(101, if attempt.is_expired { past } else { "2099-01-01" })
    right_codes = attempt.picks.map(pick => pick.code("bolt", "a"))
    wrong_codes = attempt.picks.map(pick => pick.code("core", "z"))
    before = stored_rows()
    right = upload(bolt, query, right_codes.map(it => it[..]))
    wrong = upload(core, query, wrong_codes.map(it => it[..]))
    if attempt.is_acceptable() {
      expect right.status() < 300 and wrong.status() < 300
    } else {
      expect wrong.status() >= 400
      expect right.status() == wrong.status() and right.body == wrong.body
      expect stored_rows() == before
    }
  })
}
