// With memory full, every registered winner still gets a key and their voucher.
import client
import exec
import ./helpers/built { start, stop }
import ./helpers/filling { fill_memory }

fn main() {
  with Http = client.new_pool(quiet: true) {
    var server = start(memory: "128M")
    full = fill_memory()
    if full.batches < 50 or full.prizes.size < 10_000 { panic("too little fits") }

    half = full.prizes.size / 2
    full.collect(full.prizes[..half])
    _ = exec.stop(server, :kill, 0s)
    server = start(memory: "128M")
    full.collect(full.prizes[half..])
    stop(server)
  }
}
