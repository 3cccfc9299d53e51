// With memory full, untouched prizes still lapse, even if their batches have the most regions.
import client as connections
import ./helpers/built {
  client, count, issue_sponsor_key, long_regions, register, shown, stop, upload,
}
import ./helpers/filling { fill_with_prizes }
import ./helpers/movable

fn main() {
  if not Env.args().is_empty() { return movable.serve() }

  with Http = connections.new_pool(quiet: true) {
    server = movable.start(memory: "128M")
    bolt = client(issue_sponsor_key("bolt"))
    regions = ["DE"] + long_regions(249)
    for i in 0..100 {
      upload(bolt, 7, regions, 0, ["wide {i}".into_bytes()], "CHF")
    }

    ids = List.filled_by(100, i => "wide-{i}")
    for id in ids { _ = register(id, 7, "DE", "CHF") }

    full = fill_with_prizes()
    full.collect(full.prizes)
    movable.lapse_all(server, () => count(bolt, "CHF", "available") == 100)
    if ids.any(id => shown(id).status != "lapsed") { panic("a prize didn't lapse") }
    stop(server)
  }
}
