// Fills the built server's memory, and collects the prizes that it took.
import error
import tasks
import ./built { Line, client, issue_sponsor_key, numbered_files, register, upload, winner }

// How many requests are sent at once.
pub const callers = 16

pub data Won { id: Text, vouchers: List<Line> }

// `files` has each voucher's bytes, by its id.
pub data Filling { batches: Int = 0, files: Map<Text, List<u8>> = Map(), prizes: List<Won> = [] }

// Uploads batches of 1,000 until one gets 507. It then registers prizes, without keys, until those
// get 507 or the stock runs out.
pub fn fill_memory() -> Filling {
  cora = client(issue_sponsor_key("cora"))
  var filling = Filling {}
  loop {
    files = numbered_files("filler {filling.batches}", 1_000, 20)
    receipt = upload(cora, 1_000, ["DE"], 0, files, "GBP") catch error.Error { code: "507", .. } {
      break
    }

    filling.batches += 1
    for i, added in receipt.added { filling.files[added.voucher] = files[i] }
  }

  loop {
    first = filling.prizes.size
    won = tasks.map_index(
      min(64, filling.files.size - first),
      callers,
      i => try_to_win("g{first + i}"),
    )
    filling.prizes += won.filter_map(it => it)
    if won.is_empty() or won.any(it => it is none) { return filling }
  }
}

fn try_to_win(id: Str) -> Won? {
  prize = register(id, 1_000, "DE", "GBP") catch error.Error { code: "507", .. } { return none }
  Won { id, vouchers: prize.vouchers }
}

// The game gets each prize's key, and its winner downloads their vouchers.
pub fn Filling.collect(self, prizes: [Won]) {
  _ = tasks.map(prizes, callers, prize => {
    player = winner(prize.id)
    for line in prize.vouchers {
      if player.get("/my/vouchers/{line.id}").body != @files[line.id] {
        panic("a download differs")
      }
    }
  })
}
