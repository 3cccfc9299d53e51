import shlex
import tasks
import server/scenarios { anonymous, kill, run_command, set_disk_fault, start, wait }
import ./scenes {
  operator, operator_token, register, sponsor, terms, upload, voucher_ids, winner, with_server,
}

with scenarios

test "only the operator issues a sponsor's key" {
  with_server(() => {
    expect anonymous().post("/sponsors/acme/key", "").status() == 401
    expect sponsor("acme").post("/sponsors/bolt/key", "").status() == 403
    expect sponsor("operator").post("/sponsors/bolt/key", "").status() == 403
    expect operator().post("/sponsors/a:b/key", "").status() == 404
  })
}

test "a new key ends the old one, and outlasts a crash" {
  with_server(() => {
    (first, second) = (sponsor("acme"), sponsor("acme"))
    kill()
    start([])
    expect first.post("/sponsors/acme/key", "").status() == 401
    expect second.post("/sponsors/acme/key", "").status() == 403
  })
}

test "of keys that are issued at once, just one works, and nobody else's ends" {
  with_server(() => {
    acme = sponsor("p")
    _ = upload(acme, terms(10), ["A", "B"])
    _ = (register("p", 10), register("p2", 10))
    other = winner("p2")
    keys = simulate(only: [], () => tasks.map_index(3, _ => winner("p")))
    expect keys.map(key => key.get("/my/prize").status()).sorted() == [200, 401, 401]
    expect other.get("/my/prize").text_at("id") == "p2"
    expect acme.get("/reconciliation").status() == 200
  })
}

test "a key that ends after its download has signed in gets no voucher" {
  with_server(() => {
    _ = upload(sponsor("acme"), terms(10), ["A"])
    path = "/my/vouchers/{voucher_ids(register("p", 10))[0]}"
    old_key = winner("p")

    // The old key still signs in while the new one is being saved.
    set_disk_fault(:slow(2s))
    (new_key, reply) = tasks.all(
      () => winner("p"),
      () => {
        wait(1s)
        old_key.get(path)
      },
    )

    set_disk_fault(:ok)
    expect reply.text_at("error") == "key_revoked"
    expect new_key.get("/my/prize").text_at("status") == "reserved"
  })
}

test "the server won't start if the game's token is also the operator's" {
  with_server(() => {
    kill()
    refused = run_command("GAME_TOKEN={shlex.join([operator_token])}")
    expect refused.exit_code == 2 and refused.stderr.contains("is the same as OPERATOR_TOKEN")
  })
}
