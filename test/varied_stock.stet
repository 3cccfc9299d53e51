// Withdraws a batch from 1,000 prizes, each of which needs a search of its own among 99 values.
import codec
import random
import sha256
import ./helpers/built {
  client, issue_sponsor_key, numbered_files, register, shown, start, stop, upload, withdraw_all,
}

// The SHA-256 of the substitutes that were chosen before the search was made faster.
const expected_choices = "89a5c85762276bdf579e37bf595ac1d4abf9f47f1b2a2f28df2439e074bcfd10"

fn main() {
  server = start()
  (acme, bolt) = (client(issue_sponsor_key("acme")), client(issue_sponsor_key("bolt")))
  leaked = upload(acme, 25_000, ["DE"], 500, numbered_files("leaked", 1_000, 20))
  prizes = List.filled_by(1_000, i => "p{i.zero_pad(3)}")
  for id in prizes { _ = register(id, 25_000, "DE") }

  // Ids are random, so each spare is known by its place in the order of uploading.
  var rng = random.new(1), places = Map<Text, Int>()
  for value in 100..=9_900 by 100 {
    for batch in 0..6 {
      files = numbered_files("{value} {batch}", 10, 20)
      for added in upload(bolt, value, ["DE"], 60 + rng.below(341), files).added {
        places[added.voucher] = places.size
      }
    }
  }

  began = Clock.monotonic()
  if withdraw_all(acme, leaked).withdrawn.size != 1_000 { panic("a prize wasn't swapped") }
  took = Clock.monotonic() - began

  choices = prizes.map(id => shown(id).vouchers.map(line => places[line.id]))
  digest = codec.hex(sha256.sha256("{choices}"))
  if digest != expected_choices { panic("the substitutes differ: {digest}") }

  // The promise is about ten seconds. A script gets a development build, which is three times
  // slower, and shares the machine with the other scripts.
  if took > 40s { panic("the withdrawal took {took}") }
  stop(server)
}
