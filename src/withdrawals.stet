// A sponsor's withdrawal of vouchers that have leaked or were mispriced.
import error
import json { Json }
import server/http
import server/verbs { Verbs }
import ./access { Sponsor }
import ./state { database, State }
import ./stock

pub fn add_routes(edit router: http.Router<Text>) {
  limits = http.Options { max_body: 1 << 20, cpu: 5s }
  router.with(limits, group => group.write("POST /batches/:id/withdraw", receive))
}

type VoucherIds = List<Text> where 1 <= it.size <= 1_000, "must have 1 to 1,000 ids"

data Selection { all: Bool? = none, vouchers: VoucherIds? = none }
Selection is Json { null_is_none = false }

// This only has the sponsor's own ids, and nothing of any substitute.
data Outcome is Json {
  withdrawn: List<Text> = [],
  pending: List<Text> = [],
  served: List<Text> = [],
}

fn receive(sponsor: Sponsor, id: Str, selection: Selection) -> Outcome {
  if (selection.all, selection.vouchers) is not (some(true), none) | (none, some(_)) {
    fail error.bad_request("send either `all` as true, or a list of `vouchers`")
  }

  database.change(sponsor.caller, (state, tx) => {
    tx.allow_when_full()  // A leak doesn't wait for room, and this adds no rows.
    named = selected(state, sponsor, id, selection)
    stock.withdraw(edit state, id, named)
    outcome_of(state, named)
  })
}

// Returns each selected voucher's id once. Fails unless they're all in this batch of the sponsor's.
fn selected(state: State, sponsor: Sponsor, batch: Str, selection: Selection) -> List<Text> {
  _ = error.found(sponsor.own_batch(state, batch))
  ids = selection.vouchers else return state.vouchers.all_with_key(it => it.batch, batch).keys()
  if ids.any(id => state.vouchers.get(id)?.batch != batch) { fail error.not_found() }
  Set.of(ids).keys()
}

fn outcome_of(state: State, named: [Text]) -> Outcome {
  var outcome = Outcome {}
  for id in named {
    voucher = state.vouchers.get(id) else panic("a voucher is never removed")
    match voucher.custody {
      :withdrawn => outcome.withdrawn.push(id)
      :pending(_) => outcome.pending.push(id)
      :served(_, _) => outcome.served.push(id)
      :in_stock | :held(_) => panic("a withdrawal is never undone")
    }
  }

  outcome
}
