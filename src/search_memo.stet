// Remembers the latest searches, since one withdrawal may ask the same of 1,000 prizes.
import ./combination { Kept, Offer }
import ./terms { Amount }

// All that a search depends on.
data Question { offers: List<Offer>, amount: Amount, kept: Kept }

// Offers have no ids, so an answer still holds when other vouchers like them have moved up.
pub type Memo { answers: Map<Question, List<Offer>?> = Map() }

// A question can take 12 KB, and a withdrawal has to work when memory is short.
const max_answers = 32

pub fn Memo.new() -> Memo { Memo {} }

// Gives the same answer as `combination.choose`.
pub fn Memo.choose(edit self, offers: [Offer], amount: Amount, kept: Kept) -> List<Offer>? {
  if @answers.size > max_answers { @answers = Map() }
  @answers.get_or_insert_by(
    Question { offers, amount, kept },
    () => combination.choose(offers, amount, kept),
  )
}
