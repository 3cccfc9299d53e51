// Each test plays a scene in two worlds that differ only in a secret. The outsiders then call every
// route, including any that's added later, and have to be sent the same bytes in both.
import json
import server/scenarios { Reply, TestClient, anonymous, move_clock, set_disk_fault, wait }
import server/two_worlds { Worlds }
import ./scenes {
  cancel, game, operator, register, replace_voucher, sponsor, terms, upload, upload_parts,
  voucher_ids, winner, with_server, withdraw, withdraw_all,
}

with scenarios

// A sponsor who sends exactly the same bytes is told that they're a duplicate (see NOTES.md). So
// the scenes make their own uploads, which come close without matching.
const uploads = "POST /batches"

// This is meant to tell the operator whether a voucher is in a prize, and has been served.
const replacements = "POST /prizes/:id/vouchers/:voucher/replace"

// Returns a sponsor of other vouchers, and the winner of one of them.
fn bystanders() -> (TestClient, TestClient) {
  bolt = sponsor("bolt")
  _ = upload(bolt, terms(7), ["bolt's first", "bolt's second", "bolt's third"])
  id = voucher_ids(register("bystander", 7))[0]
  bystander = winner("bystander")

  // `two_worlds` learns from these how to call the three routes.
  _ = withdraw_all(bolt, upload(bolt, terms(3), ["bolt's leak"]).text_at("batch"))
  _ = bystander.get("/my/vouchers/{id}")
  _ = replace_voucher("bystander", id)
  _ = register("mistake", 7)
  _ = cancel("mistake")
  (bolt, bystander)
}

// The two worlds' files differ in their bytes, sizes, names and order.
fn upload_secret_files(edit worlds: Worlds, outsiders: [TestClient]) -> Reply {
  acme = sponsor("acme")
  worlds.secretly_either(
    owner: acme,
    outsiders: outsiders,
    () => upload(acme, terms(10), ["AAA", "ZZZZZZ"]),
    () => upload(acme, terms(10), ["YYYYY", "CC"]),
  )
}

fn upload_near_miss(client: TestClient) {
  expect upload_parts(client, terms(10), [:file("voucher", "AAA.txt", "text/plain", "AAB")])
      .status()
    == 201
}

test "only its sponsor can tell anything about the file of a voucher that's in stock" {
  two_worlds.run(
    with_server,
    worlds => {
      (bolt, bystander) = bystanders()
      receipt = upload_secret_files(edit worlds, [bolt, bystander, game(), operator(), anonymous()])
      expect bystander.get("/my/vouchers/{receipt.text_at("added.0.voucher")}").status() == 404
      expect withdraw_all(bolt, receipt.text_at("batch")).status() == 404
      upload_near_miss(bolt)
    },
    except: [uploads],
  )
}

// Registers a prize of the secret files. Its winner only gets a key now, so this makes them an
// outsider by a second step, which is the same in both worlds.
fn win_secret_files(edit worlds: Worlds, outsiders: [TestClient]) -> (TestClient, Text) {
  _ = upload_secret_files(edit worlds, outsiders)
  id = voucher_ids(register("p", 20))[0]
  (ann, acme) = (winner("p"), sponsor("acme"))
  _ = worlds.secretly_either(
    owner: acme,
    outsiders: outsiders + [ann],
    () => acme.get("/batches"),
    () => acme.get("/batches"),
  )
  (ann, "/my/vouchers/{id}")
}

test "a winner can't tell anything about a reserved voucher's file, short of downloading it" {
  set_time_limit(120s)
  two_worlds.run(
    with_server,
    worlds => {
      (bolt, bystander) = bystanders()
      (ann, path) = win_secret_files(edit worlds, [bolt, bystander, game(), operator()])
      _ = ann.call("HEAD", path, "")
      expect bystander.get(path).status() == 404

      // Her download can't be saved now, so she can try every route without claiming the prize.
      set_disk_fault(:error)
      expect ann.get(path).status() == 503
      expect ann.get("/my/prize").text_at("status") == "reserved"
    },
    except: [uploads],
  )
}

test "a winner whose prize has lapsed can't tell anything about its files" {
  two_worlds.run(with_server, worlds => {
    (ann, path) = win_secret_files(edit worlds, [game()])
    move_clock(72h)
    wait(5s)
    _ = register("q", 10)
    expect ann.with_header("if-none-match", "*").get(path).status() == 410
  })
}

test "a winner whose prize was cancelled can't tell anything about its unserved files" {
  two_worlds.run(with_server, worlds => {
    (ann, path) = win_secret_files(edit worlds, [game()])
    expect cancel("p").status() == 200
    _ = register("q", 10)
    expect ann.with_header("if-none-match", "*").get(path).status() == 410
  })
}

test "a sponsor can't tell that another has vouchers, or what became of them" {
  two_worlds.run(
    with_server,
    worlds => {
      (bolt, bystander) = bystanders()
      acme = sponsor("acme")
      _ = worlds.secretly(
        owner: acme,
        outsiders: [bolt, bystander, operator(), anonymous()],
        () => {
          _ = upload(acme, terms(7, region: "US", currency: "USD"), ["dollars"])
          receipt = upload(acme, terms(10), ["AAA", "B", "C"])
          id = voucher_ids(register("p", 20))[0]
          expect winner("p").get("/my/vouchers/{id}").body == "AAA"
          receipt
        },
      )

      upload_near_miss(bolt)
      worlds.also_get(["/batches?limit=1", "/batches?limit=2"])
    },
    except: [uploads, replacements],
  )
}

test "a sponsor who sends another's bytes can't tell whose they are, or on what terms" {
  two_worlds.run(with_server, worlds => {
    (acme, bolt, core) = (sponsor("acme"), sponsor("bolt"), sponsor("core"))
    _ = worlds.secretly_either(
      owner: acme,
      outsiders: [bolt],
      () => upload(acme, terms(10), ["A"]),
      () => upload_parts(core, terms(20, "2029-01-01", "FR"), [:file("f", "gift.pdf", "", "A")]),
    )

    receipt = upload(bolt, terms(10), ["A", "B"])
    expect receipt.int_at("duplicates.size") == 1
    expect withdraw_all(bolt, receipt.text_at("batch")).int_at("withdrawn.size") == 1
  })
}

fn register_for(player: Str) -> Reply {
  award = json.object().put("winner", player).put("value", 7).put("currency", "EUR")
  game().put("/prizes/p", award.put("region", "DE").finish())
}

test "a sponsor can't tell who won their voucher" {
  two_worlds.run(with_server, worlds => {
    (bolt, bystander) = bystanders()
    _ = worlds.secretly_either(
      owner: game(),
      outsiders: [bolt, bystander, operator()],
      () => register_for("ann"),
      () => register_for("bernard"),
    )
  })
}

test "a sponsor can't tell anything about a substitute for their voucher" {
  two_worlds.run(
    with_server,
    worlds => {
      (acme, bolt, core) = (sponsor("acme"), sponsor("bolt"), sponsor("core"))
      batch = upload(bolt, terms(10), ["leaked"]).text_at("batch")
      ids = voucher_ids(register("p", 10))
      _ = worlds.secretly_either(
        owner: acme,
        outsiders: [bolt],
        () => upload(acme, terms(10), ["A"]),
        () => upload(core, terms(5, "2029-01-01"), ["B", "C"]),
      )

      expect withdraw(bolt, batch, ids).int_at("withdrawn.size") == 1
    },
    except: [uploads],
  )
}
