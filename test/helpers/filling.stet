// The ways to fill the built server's memory.
import tasks
import web
import ./built {
  Line, client, issue_sponsor_key, long_regions, numbered_files, register, unless_full, upload,
  winner,
}

// How many requests are sent at once.
pub const callers = 16

// ## With prizes, as a game would

pub data Won { id: Text, vouchers: List<Line> }

// `files` has each voucher's bytes, by its id.
pub data Filling { batches: Int = 0, files: Map<Text, List<u8>> = Map(), prizes: List<Won> = [] }

// Uploads batches of 1,000 until one gets 507. It then registers prizes, without keys, until those
// get 507 or the stock runs out.
pub fn fill_with_prizes() -> Filling {
  cora = client(issue_sponsor_key("cora"))
  var filling = Filling {}
  loop {
    files = numbered_files("filler {filling.batches}", 1_000, 20)
    receipt = unless_full(() => upload(cora, 1_000, ["DE"], 0, files, "GBP")) else break
    filling.batches += 1
    for i, added in receipt.added { filling.files[added.voucher] = files[i] }
  }

  loop {
    first = filling.prizes.size
    won = tasks.map_index(
      min(64, filling.files.size - first),
      callers,
      i => try_to_win("g{first + i}"),
    )
    filling.prizes += won.filter_map(it => it)
    if won.is_empty() or won.any(it => it is none) { return filling }
  }
}

fn try_to_win(id: Str) -> Won? {
  prize = try unless_full(() => register(id, 1_000, "DE", "GBP"))
  Won { id, vouchers: prize.vouchers }
}

// The game gets each prize's key, and its winner downloads their vouchers.
pub fn Filling.collect(self, prizes: [Won]) {
  _ = tasks.map(prizes, callers, prize => {
    player = winner(prize.id)
    for line in prize.vouchers {
      if player.get("/my/vouchers/{line.id}").body != @files[line.id] {
        panic("a download differs")
      }
    }
  })
}

// ## With batches of the most regions, and then sponsors

// Sends the batch that takes the most memory for one file, and returns false if there's no room.
pub fn has_room_for(sponsor: web.Client, code: Str) -> Bool {
  unless_full(() => upload(sponsor, 2, long_regions(250), 90, [copy code.bytes])) is not none
}

// The store's own upkeep can fill the memory for a moment, so this goes on until it stays full.
pub fn fill_with_wide_batches(sponsor: web.Client) {
  for round in 0..20 {
    fill_until_refused(sponsor, round)
    _ = tasks.sleep(1s)
    if not has_room_for(sponsor, "probe {round}") { return }
  }

  panic("the memory never stayed full")
}

// Uploads are refused first, so sponsors' keys take up the rest of what's allowed.
fn fill_until_refused(sponsor: web.Client, round: Int) {
  for i in 0..10_000 {
    if not has_room_for(sponsor, "filler {round} {i}") { break }
  }

  for i in 0..100_000 {
    if unless_full(() => issue_sponsor_key("{round}-{i}".pad_end(64, '-'))) is none { return }
  }

  panic("the memory never filled")
}
