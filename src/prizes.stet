// Registering a prize, cancelling it, replacing a voucher in it, and showing it to the game server
// and its winner.
import error
import json { Json }
import settings
import time
import server/http { Request, Response }
import server/jobs
import server/verbs { Verbs }
import ./access { Game, Operator, Winner }
import ./memory
import ./state { database, Prize, State, Status }
import ./stock
import ./terms { Award, Name }
import ./timing { Timing }

pub fn add_routes(edit router: http.Router<Text>) {
  // This leaves room for the longest search, on a slow machine.
  router.with(http.Options { cpu: 5s }, group => {
    group.write("PUT /prizes/:id", put)
    group.write("POST /prizes/:id/vouchers/:voucher/replace", replace_served)
  })

  router.write("POST /prizes/:id/cancel", cancel)
  router.read("GET /prizes/:id", show)
  router.read("GET /my/prize", show_own)
  router.background(
    () => jobs.when_due(
      database,
      state => state.prizes.times(it => it.lapses),
      (state, tx, id) => stock.lapse(edit state, id, tx.now),
    )
  )
}

// The game server chooses the id, so it can repeat a request for as long as it likes.
fn put(game: Game, request: Request, id: Name, award: Award) -> Response {
  allowance = memory.allowance_for(:prize_or_key)
  database.write(request, memory.author(game.caller), (state, tx) => {
    if state.prizes.get(id) is some(earlier) {
      if earlier.award != award {
        fail error.conflict("that id is for a different prize", code: "id_taken")
      }

      return http.json_of(200, view(state, id))
    }

    stock.reserve(edit state, id, award, settings.Given<Timing>.get(), tx.now)
    allowance.check(state)
    http.json_of(201, view(state, id))
  })
}

fn cancel(game: Game, id: Name) -> PrizeView {
  restocking = memory.restocking()
  prize = database.change(game.caller, (state, tx) => {
    tx.allow_when_full()  // Stopping a cheat doesn't wait for room, and this adds no rows.
    stock.cancel(edit state, id, tx.now, restocking)
    view(state, id)
  })

  // This comes after the change, so that an overdue prize is saved as lapsed before the game is
  // told.
  if prize.status is :lapsed {
    fail error.conflict("the prize wasn't claimed in time", code: "lapsed")
  }

  prize
}

fn replace_served(operator: Operator, request: Request, id: Name, voucher: Str) -> Response {
  database.write(request, memory.author(operator.caller), (state, tx) => {
    tx.allow_when_full()  // The winner is owed this, and it adds no vouchers.
    stock.replace_served(edit state, id, voucher, settings.Given<Timing>.get(), tx.now)
    http.json_of(200, view(state, id))
  })
}

fn show(_: Game, request: Request, id: Name) -> PrizeView {
  database.read(request, state => view(state, id))
}

fn show_own(winner: Winner, request: Request) -> PrizeView {
  database.read(request, state => view(state, winner.prize))
}

// This can be read without claiming the prize, so it has nothing that comes from a voucher's file.
data VoucherView { id: Text, value: Int, expires: time.Date, served: Bool }

data PrizeView is Json {
  id: Text,
  winner: Text,
  value: Int,
  currency: Text,
  region: Text,
  status: Status,
  claim_by: Moment,
  vouchers: List<VoucherView>,
}

fn view(state: State, id: Str) -> PrizeView {
  Prize { award, status, claim_by, .. } = error.found(state.prizes.get(id))
  vouchers = state.vouchers.all_with_key(it => it.prize, id).map(row => {
    voucher = row.value()
    VoucherView {
      id: row.key(),
      value: voucher.value,
      expires: state.batch_of(voucher).terms.expires,
      served: voucher.custody is :served(_, _),
    }
  })

  Award { winner, value, currency, region } = award
  PrizeView { id, winner, value, currency, region, status, claim_by, vouchers }
}
