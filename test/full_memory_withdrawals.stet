// With memory full, a sponsor can still withdraw a whole batch, and its prizes get substitutes.
import client as connections
import error
import web
import ./helpers/built {
  Receipt, client, count, issue_sponsor_key, numbered_files, register, shown, start, stop, upload,
  winner, withdraw_all,
}
import ./helpers/filling { fill_with_prizes }

fn expect_all_withdrawn(sponsor: web.Client, batch: Receipt) {
  outcome = withdraw_all(sponsor, batch)
  if outcome.withdrawn != batch.added.map(added => added.voucher) {
    panic("some weren't withdrawn")
  }
}

fn can_download(player: web.Client, voucher: Str) -> Bool {
  _ = player.get("/my/vouchers/{voucher}") catch error.Error { code: "404", .. } { return false }
  true
}

fn main() {
  with Http = connections.new_pool(quiet: true) {
    server = start(memory: "128M")
    (acme, bolt) = (client(issue_sponsor_key("acme")), client(issue_sponsor_key("bolt")))

    // Each voucher of A needs five substitutes. Prizes of the same millisecond are swapped by id.
    a = upload(acme, 1_000, ["DE"], 0, numbered_files("A", 50, 20))
    leaked = List.filled_by(50, i => register("a{i.zero_pad(2)}", 1_000, "DE").vouchers[0].id)
    first = winner("a00")
    fifths = upload(bolt, 200, ["DE"], 0, numbered_files("fifth", 250, 20)).added

    // B is just in stock, and each voucher of C has one substitute.
    b = upload(acme, 1_000, ["DE"], 0, numbered_files("B", 1_000, 20), "USD")
    c = upload(acme, 1_000, ["DE"], 0, numbered_files("C", 1_000, 20), "CHF")
    for i in 0..1_000 { _ = register("c{i}", 1_000, "DE", "CHF") }
    upload(bolt, 1_000, ["DE"], 0, numbered_files("spare", 1_000, 20), "CHF")

    full = fill_with_prizes()
    expect_all_withdrawn(acme, a)
    for i in 0..50 {
      if shown("a{i.zero_pad(2)}").vouchers.map(line => line.id)
          != fifths[5 * i..][..5].map(it => it.voucher) {
        panic("a prize has the wrong substitutes")
      }
    }

    if can_download(first, leaked[0]) { panic("a withdrawn voucher was sent") }

    full.collect(full.prizes)
    expect_all_withdrawn(acme, b)
    expect_all_withdrawn(acme, c)
    if count(bolt, "CHF", "reserved") != 1_000 { panic("a prize has no substitute") }
    stop(server)
  }
}
