// A winner's download, which is the only way that a voucher's bytes leave the service.
import error
import server/attachments
import server/http { Request }
import server/saved_state
import server/verbs { Verbs }
import ./access { Winner }
import ./state { Contents, database, State, Voucher }
import ./stock

pub fn add_routes(edit router: http.Router<Text>) {
  // This GET writes, so the library won't run it for a HEAD, which would claim the prize unasked.
  router.write_stream("GET /my/vouchers/:id", download)
}

// The voucher is saved as served before anything is sent, even a header or a 304. So a crash in
// between leaves it with a winner who hasn't seen it yet, and never in stock once they have.
fn download(winner: Winner, edit out: http.Stream, request: Request, id: Str) {
  // `database.state()` only has what's been synced to disk.
  claim before attachments.send(_, _, file, _, _, _) {
    any saved_state.Database<State>.state(_) returned saved {
      saved.vouchers.row(id) is some(sent)
        and sent.stored_file() == file
        and sent.custody is :served(to, _)
        and to == winner.prize
        and saved.prizes.row(winner.prize)?.status != :cancelled
    }
  }

  // Nor can a header or a refusal come from the name or file of any other voucher.
  claim before Voucher.open(opened) { opened.custody is :served(to, _) and to == winner.prize }

  // A download that's resumed or repeated saves nothing.
  if served_voucher(database.state(), winner.prize, id) is none {
    database.change(winner.caller, (state, tx) => {
      tx.allow_when_full()  // The winner's deadline doesn't wait for room on the disk.
      stock.mark_served(edit state, winner.prize, id, tx.now)
    })
  }

  // A served voucher stays in a cancelled prize, and may have been replaced in the meantime.
  latest = database.state()
  stock.refuse_if_cancelled(latest, winner.prize, status: 410)
  voucher = error.found(served_voucher(latest, winner.prize, id))
  Contents { name, file } = voucher.open()
  attachments.send(
    request,
    database.upload_folder(),
    file,
    "application/octet-stream",
    name,
    edit out,
  )
}

fn served_voucher(state: State, prize: Str, id: Str) -> Voucher? {
  voucher = try state.vouchers.get(id)
  if voucher.custody is :served(to, _) and to == prize { voucher } else { none }
}
