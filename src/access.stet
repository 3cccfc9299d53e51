// Who is calling, and what they may see. Each kind of caller is a type, which a handler takes as
// its first parameter. No kind includes another, though the operator and the game can issue
// themselves a sponsor's or a winner's key.
import codec
import error
import settings
import server/auth
import server/config
import server/http { SignedIn }
import server/verbs { NoDatabase }
import ./state { Batch, database, State }

// ## Signing in

const operator_id = "operator"
const game_id = "game"

// A prefix keeps the names that callers choose apart from every other caller's id.
const sponsor_prefix = "sponsor:"
const winner_prefix = "winner:"

pub fn sponsor_id(name: Str) -> Text { "{sponsor_prefix}{name}" }
pub fn winner_id(prize: Str) -> Text { "{winner_prefix}{prize}" }

// The tokens that come from settings. Everyone else has a key in the store.
pub type AgencyTokens { operator: config.Tokens, game: config.Tokens }

pub fn AgencyTokens.from_settings() -> AgencyTokens {
  operator = config.token_from_env("OPERATOR_TOKEN", operator_id)
  game = config.token_from_env("GAME_TOKEN", game_id)
  if game.overlaps(operator) {
    fail settings.invalid("GAME_TOKEN", "is the same as OPERATOR_TOKEN")
  }

  AgencyTokens { operator, game }
}

pub fn sign_in(tokens: AgencyTokens, request: http.SignInRequest) -> auth.SignIn<Text> {
  proof = auth.verify_token(request.bearer(), tokens.operator)
    else auth.verify_token(request.bearer(), tokens.game)
  if proof is not none { return auth.by_proof(proof, 0) }

  auth.by_hash(request.bearer(), hash => {
    key = database.state().keys.get(codec.hex(hash)) else return :unknown
    :found(key.holder, 0)
  })
}

// ## Kinds of caller

// The person at the agency who lets sponsors in.
pub check Operator { pub readonly caller: SignedIn<Text> }

pub Operator is verbs.Caller<Text> {
  checks = ["operator"]

  fn admit(take by: SignedIn<Text>, _given: (), edit _tx: NoDatabase) -> Operator {
    if by.id != operator_id { fail error.forbidden() }
    Operator { caller: by }
  }
}

// The game server, which registers winners.
pub check Game { pub readonly caller: SignedIn<Text> }

pub Game is verbs.Caller<Text> {
  checks = ["game"]

  fn admit(take by: SignedIn<Text>, _given: (), edit _tx: NoDatabase) -> Game {
    if by.id != game_id { fail error.forbidden() }
    Game { caller: by }
  }
}

pub check Sponsor { pub readonly caller: SignedIn<Text> }

pub Sponsor is verbs.Caller<Text> {
  checks = ["sponsor"]

  fn admit(take by: SignedIn<Text>, _given: (), edit _tx: NoDatabase) -> Sponsor {
    if not by.id.starts_with(sponsor_prefix) { fail error.forbidden() }
    Sponsor { caller: by }
  }
}

// Another sponsor's batch is treated as if it didn't exist.
pub fn Sponsor.own_batch(self, state: State, id: Str) -> Batch? {
  claim if result is some(found) { found.sponsor == @caller.id }

  batch = try state.batches.get(id)
  if batch.sponsor == @caller.id { batch } else { none }
}

// Whoever has the key to one prize.
pub check Winner { pub readonly caller: SignedIn<Text>, pub readonly prize: Text }

pub Winner is verbs.Caller<Text> {
  checks = ["winner"]

  fn admit(take by: SignedIn<Text>, _given: (), edit _tx: NoDatabase) -> Winner {
    // The claim on `download` is about `prize`, and this ties that to the key's holder.
    claim if succeeds { old by.id == "winner:{result.prize}" }

    prize: Text = by.id.strip_prefix(winner_prefix) else fail error.forbidden()
    Winner { caller: by, prize }
  }
}
