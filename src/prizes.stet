// The game server's routes, and a prize as callers see it.
import error
import json { Json }
import settings
import time
import server/http { Request, Response }
import server/verbs { Verbs }
import ./access { Game }
import ./state { database, Prize, State }
import ./stock
import ./terms { Award, Name }
import ./timing { Timing }

pub fn add_routes(edit router: http.Router<Text>) {
  router.write("PUT /prizes/:id", put)
  router.read("GET /prizes/:id", show)
}

// The game server chooses the id, so it can repeat a request for as long as it likes.
fn put(game: Game, request: Request, id: Name, award: Award) -> Response {
  timing = settings.Given<Timing>.get()
  database.write(request, game.caller, (state, tx) => {
    if state.prizes.get(id) is some(earlier) {
      if earlier.award != award {
        fail error.conflict("that id is for a different prize", code: "id_taken")
      }

      return http.json_of(200, view(state, id))
    }

    stock.reserve(edit state, id, award, timing, tx.now)
    http.json_of(201, view(state, id))
  })
}

fn show(_: Game, request: Request, id: Name) -> PrizeView {
  database.read(request, state => view(state, id))
}

// This can be read without claiming the prize, so it has nothing that comes from a voucher's file.
data VoucherView { id: Text, value: Int, expires: time.Date }

data PrizeView is Json {
  id: Text,
  winner: Text,
  value: Int,
  currency: Text,
  region: Text,
  claim_by: Moment,
  vouchers: List<VoucherView>,
}

fn view(state: State, id: Str) -> PrizeView {
  Prize { award, claim_by, .. } = error.found(state.prizes.get(id))
  vouchers = state.vouchers
    .all_with_key(it => it.prize, id)
    .to_list()
    .map(((voucher_id, voucher)) => {
      VoucherView {
        id: voucher_id,
        value: voucher.value,
        expires: state.batch_of(voucher).terms.expires,
      }
    })

  Award { winner, value, currency, region } = award
  PrizeView { id, winner, value, currency, region, claim_by, vouchers }
}
