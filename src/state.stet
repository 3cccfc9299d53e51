// The stored data, and the rules that it follows. Rows are kept in memory, and each change is
// synced to a log on disk before its response is sent.
import error
import time
import server/attachments
import server/saved_state { Tx }
import server/store
import ./terms { Amount, Award, Terms }
import ./timing { lasts_until }

// A bearer key that the service has issued. `holder` is the id of the caller that it signs in.
pub data Key { holder: Text }
pub data KeyIndexes { holder: store.Index<Text> }

pub KeyIndexes is store.Indexes<Text, Key> {
  fn add_keys(edit self, _hash: Text, key: Key) { @holder.add_unique(key.holder) }
}

// `sponsor` is the id of the caller who uploaded it.
pub data Batch { sponsor: Text, terms: Terms, uploaded_at: Moment }

pub data BatchIndexes {
  sponsor: store.Index<Text>,
  currency: store.Index<(Text, time.Date)>,      // and then by expiry
  market: store.Index<(Text, Text, time.Date)>,  // by currency, region and expiry
}

pub BatchIndexes is store.Indexes<Text, Batch> {
  fn add_keys(edit self, _id: Text, batch: Batch) {
    @sponsor.add(batch.sponsor)
    terms = batch.terms
    @currency.add((terms.currency, terms.expires))
    for region in terms.regions { @market.add((terms.currency, region, terms.expires)) }
  }
}

// Whether the prize's winner could spend this batch's vouchers.
pub fn Batch.suits(self, prize: Prize) -> Bool {
  @terms.currency == prize.award.currency
    and @terms.regions.has(prize.award.region)
    and lasts_until(@terms.expires, prize.good_until)
}

// `:served` means that a download was allowed to begin, so the voucher may have been seen.
pub type Custody = in_stock | held(prize: Text) | served(prize: Text, at: Moment)

pub type FileName = Text where it.size <= 255

// A voucher is never removed, since its row is what stops the same bytes from coming back.
//
// Its file's name and hash are as secret as its bytes: a name may be the code, and a short code can
// be found from its hash. So a voucher is known by a random id.
pub data Voucher {
  batch: Text,
  value: Amount,
  name: FileName,
  file: attachments.File,
  custody: Custody = :in_stock,
}

// The id of the prize that it's part of.
pub fn Voucher.prize(self) -> Text? {
  match @custody {
    :in_stock => none
    :held(prize) | :served(prize, _) => prize
  }
}

pub data VoucherIndexes {
  sha256: store.Index<Text>,
  batch: store.Index<Text>,
  in_stock: store.Index<Text>,  // by batch
  prize: store.Index<Text>,
}

pub VoucherIndexes is store.Indexes<Text, Voucher> {
  fn add_keys(edit self, _id: Text, voucher: Voucher) {
    @sha256.add_unique(voucher.file.sha256)
    @batch.add(voucher.batch)
    if voucher.prize() is some(prize) { @prize.add(prize) } else { @in_stock.add(voucher.batch) }
  }
}

// A prize is claimed when the first of its vouchers is served, and lapses if none is in time.
pub type Status = reserved | claimed | lapsed

// A prize is never removed, since its row is what stops a repeated request from being paid again.
// Its times are fixed when it's registered, so a new setting doesn't change what was promised.
pub data Prize {
  award: Award,
  registered_at: Moment,
  claim_by: Moment,
  good_until: Moment,
  status: Status = :reserved,
}

pub data PrizeIndexes { lapses: store.Due }

pub PrizeIndexes is store.Indexes<Text, Prize> {
  fn add_keys(edit self, _id: Text, prize: Prize) {
    if prize.status is :reserved { @lapses.add(prize.claim_by) }
  }
}

pub type State {
  pub keys: store.Table<Text, Key, store.InMemory, KeyIndexes> = store.Table(),  // by SHA-256
  pub batches: store.Table<Text, Batch, store.InMemory, BatchIndexes> = store.Table(),
  pub vouchers: store.Table<Text, Voucher, store.InMemory, VoucherIndexes> = store.Table(),
  pub prizes: store.Table<Text, Prize, store.InMemory, PrizeIndexes> = store.Table(),
}

pub State is store.Tables

pub fn State.batch_of(self, voucher: Voucher) -> Batch {
  @batches.get(voucher.batch) else panic("a voucher's batch is never removed")
}

pub const database = saved_state.Database<State>.new()

// Files are kept for good, so these are each sponsor's quotas for all time.
pub const store_options = saved_state.Options {
  files: attachments.Options { max_bytes_per_owner: 100 << 30, max_files_per_owner: 1_000_000 },
}

pub State is saved_state.Stored {
  keeps_files = true

  // A key may be replaced while a request that used it is still running.
  fn check_caller(self, user: saved_state.AppUser, _now: Moment) {
    hash = user.key_hash else return
    if not @keys.has(hash) { fail error.new(401, code: "key_revoked") }
  }

  // This runs after every change, whichever route or job made it. If a rule is broken, nothing is
  // saved.
  fn rules(before: State, after: State, edit tx: Tx) {
    State { keys: _, batches, vouchers, prizes } = after

    batches_are_fixed = batches.all_changes(before.batches, (_, was, batch) => {
      was is none and batch?.sponsor == tx.user_id
    })

    tx.guard_rule("a batch is added by its sponsor, and never changes", batches_are_fixed)

    vouchers_are_kept = vouchers.all_changes(before.vouchers, (_, was, voucher) => {
      was is not some(earlier)
        or (voucher is some(later) and later == Voucher { ..earlier, custody: later.custody })
    })

    tx.guard_rule("a voucher is never removed, and only its custody changes", vouchers_are_kept)

    served_is_final =
      vouchers.all_old_rows(before.vouchers, was => was.custody is not :served(_, _))
    tx.guard_rule("a voucher that may have been seen stays with its winner", served_is_final)

    served_is_claimed = vouchers.all_changes(before.vouchers, (_, _, voucher) => {
      voucher?.custody is not some(:served(id, _)) or prizes.get(id)?.status == :claimed
    })

    tx.guard_rule("serving a voucher claims its whole prize", served_is_claimed)

    bytes_are_new = vouchers.all_changes(before.vouchers, (_, was, voucher) => {
      if was is none and voucher is some(added) {
        vouchers.count_by(it => it.sha256, added.file.sha256) == 1
      } else {
        true
      }
    })

    tx.guard_rule("no voucher is added with the same bytes as another", bytes_are_new)

    prizes_are_kept = prizes.all_changes(before.prizes, (_, was, prize) => {
      was is not some(earlier)
        or (prize is some(later) and later == Prize { ..earlier, status: later.status })
    })

    tx.guard_rule("a prize is never removed, and only its status changes", prizes_are_kept)

    outcome_is_final = prizes.all_old_rows(before.prizes, was => was.status is :reserved)
    tx.guard_rule("a prize that's claimed or lapsed stays that way", outcome_is_final)

    lapses_on_time = prizes.all_changes(before.prizes, (_, _, prize) => {
      prize is not some(later) or later.status is not :lapsed or tx.now >= later.claim_by
    })

    tx.guard_rule("a prize doesn't lapse before its deadline", lapses_on_time)

    stays_with_prize = vouchers.all_changes(before.vouchers, (_, was, voucher) => {
      id = was?.prize() else return true
      voucher?.prize() == id or prizes.get(id)?.status == :lapsed
    })

    tx.guard_rule("a voucher only leaves a prize that has lapsed", stays_with_prize)

    prizes_add_up = vouchers.totals_match(
      before.vouchers,
      key: voucher => voucher.prize() else "",
      amount: voucher => if voucher.custody is :in_stock { 0 } else { voucher.value },
      totals: prizes,
      totals_before: before.prizes,
      total: prize => if prize.status is :lapsed { 0 } else { prize.award.value },
    )
    tx.guard_rule("a prize's vouchers add up to its value, until it lapses", prizes_add_up)

    // This doesn't call `Batch.suits`, so that a slip there is caught here.
    can_be_spent = vouchers.all_changes(before.vouchers, (_, was, voucher) => {
      later = voucher else return true
      id = later.prize() else return true
      if was?.prize() == id { return true }
      prize = prizes.get(id) else return false
      batch = batches.get(later.batch) else return false
      batch.terms.currency == prize.award.currency
        and batch.terms.regions.has(prize.award.region)
        and batch.terms.expires.start_of_day() >= prize.good_until
    })

    tx.guard_rule("a winner is only given vouchers that they can spend", can_be_spent)
  }
}
