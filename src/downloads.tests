import codec
import sha256
import tasks
import server/scenarios {
  anonymous, checkpoint, kill, main_host, move_clock, power_loss, read_file_bytes, remove_file,
  send_sigterm, set_disk_fault, start, write_file,
}
import ./scenes {
  count, damage_file, game, operator, register, shown, sponsor, stored_file, terms, upload,
  upload_parts, voucher_ids, winner, with_server,
}

with scenarios

// Registers a prize that's made of these codes, and returns the path of each one's download.
fn prize_of(id: Str, codes: [Str]) -> List<Text> {
  _ = upload(sponsor("acme"), terms(10), codes)
  voucher_ids(register(id, 10 * codes.size)).map(voucher => "/my/vouchers/{voucher}")
}

test "a download has the sponsor's bytes, and claims the prize" {
  with_server(() => {
    bytes = List.filled_by(3_000, i => u8(i % 256))
    _ = upload_parts(sponsor("acme"), terms(10), [:file("f", "gift.pdf", "text/html", bytes)])
    id = voucher_ids(register("p", 10))[0]
    ann = winner("p")
    expect ann.get("/my/prize").text_at("status") == "reserved"

    reply = ann.get("/my/vouchers/{id}")
    expect reply.bytes() == bytes
    expect reply.header("content-disposition").contains("gift.pdf")
    expect reply.header("content-type") == "application/octet-stream"
    expect reply.header("cache-control").contains("no-store")
    prize = ann.get("/my/prize")
    expect prize.text_at("status") == "claimed" and prize.json_at("vouchers.0.served") == "true"
  })
}

test "a download resumes after a power loss, with a new key, past the deadline, on a full disk" {
  with_server(() => {
    path = prize_of("p", ["0123456789"])[0]
    old_key = winner("p")
    etag = old_key.get(path).header("etag")
    power_loss()
    start([])
    move_clock(100h)
    ann = winner("p").with_header("if-range", etag)
    set_disk_fault(:full, optional: true)  // Resuming should never write, and so never meet this.

    rest = ann.with_header("range", "bytes=4-").get(path)
    expect rest.status() == 206 and rest.body == "456789"
    expect rest.header("content-range") == "bytes 4-9/10"
    expect ann.with_header("range", "bytes=10-").get(path).status() == 416
    expect old_key.get(path).status() == 401
  })
}

test "a plain range gets the whole file, and is a download like any other" {
  with_server(() => {
    acme = sponsor("acme")
    batch = upload(acme, terms(1_000), ["ABCDEFGHIJ"]).text_at("batch")
    path = "/my/vouchers/{voucher_ids(register("p1", 1_000))[0]}"
    ann = winner("p1")

    reply = ann.with_header("range", "bytes=4-").get(path)
    expect reply.status() == 200 and reply.body == "ABCDEFGHIJ"
    expect not reply.contains("content-range")
    expect shown("p1").text_at("status") == "claimed"
    expect acme.get("/batches/{batch}").text_at("vouchers.0.standing") == "served"

    whole = ann.get(path)
    for name in ["etag", "content-disposition", "cache-control", "content-type"] {
      expect reply.header(name) == whole.header(name)
    }
  })
}

test "one range with the ETag gets its bytes, and any other gets the whole file" {
  with_server(() => {
    path = prize_of("p", ["ABCDEFGHIJ"])[0]
    ann = winner("p")
    cases = [
      ("bytes=2-4", 206, "CDE"),
      ("bytes=-3", 206, "HIJ"),
      ("bytes=8-99", 206, "IJ"),
      ("bytes=0-1,5-6", 200, "ABCDEFGHIJ"),
      ("bytes=four-", 200, "ABCDEFGHIJ"),
    ]

    for name in ["if-range", "if-match"] {
      client = ann.with_header(name, ann.get(path).header("etag"))
      for (range, status, body) in cases {
        reply = client.with_header("range", range).get(path)
        expect reply.status() == status and reply.body == body
      }

      past_end = client.with_header("range", "bytes=10-").get(path)
      expect past_end.status() == 416 and past_end.header("content-range") == "bytes */10"
    }

    for range in cases.map(((range, _, _)) => range) + ["bytes=10-"] {
      plain = ann.with_header("range", range).get(path)
      expect plain.status() == 200 and plain.body == "ABCDEFGHIJ"
    }

    stale = ann.with_header("range", "bytes=4-").with_header("if-range", `"other"`).get(path)
    expect stale.status() == 200 and stale.body == "ABCDEFGHIJ"
  })
}

type FileSize = Int where 1 <= it <= 200_000

test "a download that's resumed from any byte gives exactly the rest" (size: FileSize, at: Size) {
  with_server(() => {
    bytes = List.filled_by(size, i => u8(i % 251))
    _ = upload_parts(sponsor("acme"), terms(10), [:file("f", "gift.pdf", "", bytes)])
    path = "/my/vouchers/{voucher_ids(register("p", 10))[0]}"
    ann = winner("p")
    etag = ann.get(path).header("etag")
    for from in [0, at % size, size - 1] {
      client = ann.with_header("range", "bytes={from}-")
      rest = client.with_header("if-range", etag).get(path)
      expect rest.status() == 206 and rest.bytes() == bytes[from..]
      without_etag = client.get(path)
      expect without_etag.status() == 200 and without_etag.bytes() == bytes
    }
  })
}

test "a range says nothing about another winner's voucher" {
  with_server(() => {
    (path, _) = (prize_of("p1", ["ABCDEFGHIJ"])[0], prize_of("p2", ["B"]))
    expect winner("p1").get(path).status() == 200

    bob = winner("p2").with_header("range", "bytes=10-")
    reply = bob.get(path)
    expect reply.status() == 404 and reply.body == bob.get("/my/vouchers/unknown").body
    expect not reply.contains("content-range") and not reply.contains("etag")
  })
}

test "no range of a damaged file is sent" {
  with_server(() => {
    path = prize_of("p", ["ABCDEFGHIJ"])[0]
    ann = winner("p")
    etag = ann.get(path).header("etag")
    damage_file("ABCDEFGHIJ")
    expect ann.get(path).status() == 503
    for client in [ann, ann.with_header("if-range", etag)] {
      expect client.with_header("range", "bytes=4-").get(path).status() == 503
    }
  })
}

test "the server starts without a voucher's file, and the download that fails counts as served" {
  with_server(() => {
    acme = sponsor("acme")
    _ = upload(acme, terms(1_000, "2099-01-01"), ["ABCDEFGHIJ"])
    path = "/my/vouchers/{voucher_ids(register("p", 1_000))[0]}"
    ann = winner("p")
    send_sigterm()
    file = stored_file("ABCDEFGHIJ")
    contents = read_file_bytes(file) else panic("the file was just found")
    remove_file(file)
    start([])
    expect anonymous().get("/healthz").status() == 200
    expect ann.get(path).status() == 503
    expect shown("p").text_at("status") == "claimed" and count(acme, "served") == 1

    send_sigterm()
    write_file(file, contents)
    start([])
    reply = ann.get(path)
    expect reply.status() == 200 and reply.body == "ABCDEFGHIJ"
  })
}

test "only its winner can download a voucher, before or after it's served" {
  with_server(() => {
    (path, _) = (prize_of("p", ["A"])[0], prize_of("q", ["B"]))
    for _ in 0..2 {
      expect anonymous().get(path).status() == 401
      expect winner("q").get(path).status() == 404
      for other in [game(), operator(), sponsor("acme")] { expect other.get(path).status() == 403 }
      expect winner("p").get(path).body == "A"
    }

    expect shown("q").text_at("status") == "reserved"
    expect game().post("/prizes/unknown/key", "").status() == 404
  })
}

test "nothing about a voucher's file is shown or logged while it could still return to stock" {
  with_server(() => {
    since = checkpoint()
    code = "SECRET-CODE"
    path = prize_of("p", [code])[0]
    ann = winner("p")
    hash = codec.hex(sha256.sha256(code))
    for reply in [ann.get("/my/prize"), shown("p"), ann.call("HEAD", path, "")] {
      expect not reply.contains(code) and not reply.contains(hash[..16])
    }

    expect ann.get("/my/prize").text_at("status") == "reserved"
    expect ann.get(path).contains(code)
    expect since.places_reached(code).is_empty() and since.places_reached(hash[..16]).is_empty()
  })
}

test "a request that only confirms a guess counts as serving the voucher" {
  with_server(() => {
    path = prize_of("p", ["A"])[0]
    ann = winner("p")
    expect ann.with_header("if-none-match", "*").get(path).status() == 304
    expect ann.get("/my/prize").text_at("status") == "claimed"
  })
}

test "a first download is refused after the deadline" {
  with_server(() => {
    path = prize_of("p", ["A"])[0]
    ann = winner("p")
    move_clock(72h)
    expect ann.get(path).status() == 410
  })
}

test "downloads at the same time all succeed" {
  with_server(() => {
    paths = prize_of("p", ["A", "B"])
    ann = winner("p")
    bodies = simulate(only: [], () => tasks.map_index(4, i => ann.get(paths[i % 2]).body))
    expect bodies == ["A", "B", "A", "B"]
  })
}
