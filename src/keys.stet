// Issuing and revoking bearer keys. A holder has one key at a time, so if the reply with a new key
// is lost, the remedy is to ask for another.
import codec
import error
import server/auth
import server/http { Request, Response }
import server/verbs { Verbs }
import ./access { Game, Operator }
import ./memory
import ./state { database, Key, State }
import ./terms { Name }

pub fn add_routes(edit router: http.Router<Text>) {
  router.write("POST /sponsors/:name/key", issue_sponsor_key)
  router.write("POST /prizes/:id/key", issue_winner_key)
}

// A sponsor's first key is also what creates the sponsor.
fn issue_sponsor_key(operator: Operator, request: Request, name: Name) -> Response {
  allowance = memory.allowance_for(:prize_or_key)
  database.write(request, memory.author(operator.caller), (state, _) => {
    // Replacing a key takes no room, and its sponsor may need the new one to withdraw a leak.
    holder = access.sponsor_id(name)
    if state.keys.count_by(it => it.holder, holder) == 0 { allowance.check(state) }
    issue(edit state, holder)
  })
}

// This is apart from registering the prize, so that repeating that can't end the winner's key.
fn issue_winner_key(game: Game, request: Request, id: Name) -> Response {
  database.write(request, memory.author(game.caller), (state, tx) => {
    tx.allow_when_full()  // The winner can't claim without it, and their deadline doesn't wait.
    if not state.prizes.has(id) { fail error.not_found() }
    issue(edit state, access.winner_id(id))
  })
}

fn issue(edit state: State, holder: Str) -> Response {
  token = auth.new_token()
  revoke(edit state, holder)
  state.keys.insert(codec.hex(token.hash), Key { holder })
  http.json(201, "\{}").with_token("key", token)
}

fn revoke(edit state: State, holder: Str) {
  if state.keys.find(it => it.holder, holder) is some((hash, _)) { state.keys.remove(hash) }
}
