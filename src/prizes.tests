import tasks
import server/scenarios { Reply, kill, move_clock, start }
import ./scenes { game, refusal, register, shown, sponsor, terms, upload, voucher_ids, with_server }

with scenarios

test "a prize gets the vouchers that expire soonest, from any sponsor" {
  with_server(() => {
    _ = upload(sponsor("acme"), terms(10, "2027-12-01"), ["A", "B", "C", "D", "E", "F"])
    _ = upload(sponsor("bolt"), terms(10, "2027-06-01"), ["G"])
    _ = upload(sponsor("core"), terms(20, "2027-09-01"), ["H"])
    prize = register("p", 30)
    expect prize.status() == 201 and prize.int_at("vouchers.size") == 2
    expect prize.text_at("vouchers.0.expires") == "2027-06-01"
    expect prize.text_at("vouchers.1.expires") == "2027-09-01"
    expect prize.is_time_near("claim_by", 72h)
    expect shown("p").body == prize.body
  })
}

test "a prize that can't be paid exactly isn't registered, and can be tried again" {
  with_server(() => {
    acme = sponsor("acme")
    _ = upload(acme, terms(10), ["A", "B"])
    expect register("p", 15).text_at("error") == "out_of_stock"
    expect shown("p").status() == 404
    _ = upload(acme, terms(5), ["C"])
    expect register("p", 15).status() == 201
  })
}

test "a voucher has to be in the winner's currency and region" {
  with_server(() => {
    _ = upload(sponsor("acme"), "{terms(10)}&region=AT&region=DE", ["A", "B"])
    expect register("p", 10, region: "FR").status() == 409
    expect register("p", 10, currency: "USD").status() == 409
    expect register("p", 10, region: "AT").status() == 201
    expect register("q", 10, region: "DE").status() == 201
  })
}

fn register_in_us(id: Str, player: Str) -> Reply {
  award = json.object().put("winner", player).put("value", 1_000).put("currency", "EUR")
  game().put("/prizes/{id}", award.put("region", "US").finish())
}

test "a prize's id and its winner's name end at their limits, and its region is exact" {
  with_server(() => {
    _ = upload(sponsor("acme"), terms(1_000, "2099-01-01", "US"), ["A", "B"])
    expect register_in_us("p".repeat(65), "ann").status() == 404
    expect register_in_us("p", "a".repeat(201)).status() == 400
    expect register("p", 1_000, region: "us").status() == 400
    expect refusal(register("p", 1_000, region: "US-CA")) == "409 out_of_stock"

    longest = "p".repeat(64)
    expect register_in_us(longest, "a".repeat(200)).status() == 201
    expect refusal(register_in_us(longest, "b".repeat(200))) == "409 id_taken"
  })
}

test "a voucher has to outlast the time to claim it and the time to spend it" {
  with_server(() => {
    _ = upload(sponsor("acme"), terms(10, "2027-03-19"), ["A", "B"])
    move_clock(14h + 59m)  // It's a minute before March 2, which is 3 + 14 days before they expire.
    expect register("p", 10).status() == 201
    move_clock(2m)
    expect register("q", 10).status() == 409

    kill()
    start(["CLAIM_HOURS=1", "SPEND_DAYS=17"])
    expect register("q", 10).status() == 409

    kill()
    start(["CLAIM_HOURS=1", "SPEND_DAYS=16"])
    expect register("q", 10).is_time_near("claim_by", 1h)
  })
}

test "a prize that's registered twice is paid once" {
  with_server(() => {
    _ = upload(sponsor("acme"), terms(10), ["A", "B", "C"])
    replies = simulate(only: [], () => tasks.map_index(3, _ => register("p", 10)))
    expect replies.map(reply => reply.status()).sorted() == [200, 200, 201]
    expect replies.all(reply => reply.body == replies[0].body)
    expect register("p", 20).text_at("error") == "id_taken"
    expect register("q", 20).status() == 201
  })
}

test "winners who are registered at once never share a voucher" {
  with_server(() => {
    _ = upload(sponsor("acme"), terms(10), ["A", "B", "C", "D", "E"])
    replies = simulate(only: [], () => tasks.map_index(3, i => register("p{i}", 20)))
    expect replies.map(reply => reply.status()).sorted() == [201, 201, 409]
    given = replies.filter(reply => reply.status() == 201).flat_map(reply => voucher_ids(reply))
    expect Set.of(given).size == 4
  })
}
