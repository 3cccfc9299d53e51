// With memory full, every registered winner still gets a key and their voucher.
import client
import ./helpers/built { crash_and_restart, start, stop }
import ./helpers/filling { fill_with_prizes }

fn main() {
  with Http = client.new_pool(quiet: true) {
    var server = start(memory: "128M")
    full = fill_with_prizes()
    if full.batches < 50 or full.prizes.size < 10_000 { panic("too little fits") }

    half = full.prizes.size / 2
    full.collect(full.prizes[..half])
    crash_and_restart(edit server, memory: "128M")
    full.collect(full.prizes[half..])
    stop(server)
  }
}
