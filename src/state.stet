// The stored data, and the rules that it follows. Rows are kept in memory, and each change is
// synced to a log on disk before its response is sent.
import error
import settings
import time
import server/attachments
import server/saved_state { Tx }
import server/store
import ./rules
import ./terms { Amount, Award, Terms }
import ./timing { Timing, lasts_until }

// A bearer key that the service has issued. `holder` is the id of the caller that it signs in.
pub data Key { holder: Text }
pub data KeyIndexes { holder: store.Index<Text> }

pub KeyIndexes is store.Indexes<Text, Key> {
  fn add_keys(edit self, _hash: Text, key: Key) { @holder.add_unique(key.holder) }
}

// What's left of a batch.
pub type Supply =
  | in_stock  // It has a voucher in stock.
  | reserved  // It has none, but one may come back by a lapse or a cancellation.
  | used_up   // None of its vouchers can come back.
  | returned  // It's in stock, but isn't indexed by region. `memory.restocking` says when.

// The index has every `:returned` batch under this, in place of its regions, so a prize looks here
// as well as under its own. No region is blank.
pub const returned_batches = ""

// `sponsor` is the id of the caller who uploaded it.
//
// `supply` keeps a batch out of the indexes that it would only slow. One that was saved without
// that field reads as `:in_stock`, and an earlier build saved `:used_up` once its prizes were
// claimed, so look at its vouchers before relying on either.
pub data Batch { sponsor: Text, terms: Terms, uploaded_at: Moment, supply: Supply = :in_stock }

pub data BatchIndexes {
  sponsor: store.Index<Text>,
  not_used_up: store.Index<(Text, Int, time.Date)>,  // by currency, value and expiry
  in_stock: store.Index<(Text, Text, Int, time.Date)>,  // by currency, region, value and expiry
  unindexed: store.Index<Int>,  // by number of regions, if `in_stock` may yet need room for them
}

pub BatchIndexes is store.Indexes<Text, Batch> {
  fn add_keys(edit self, _id: Text, batch: Batch) {
    // The proofs in reconciliation.stet can't see this through the loop.
    claim every id: Text {
      @sponsor.has(id) == ((old @sponsor).has(id) or id == batch.sponsor)
    }

    @sponsor.add(batch.sponsor)
    Terms { value, currency, regions, expires } = batch.terms
    if batch.supply is not :used_up { @not_used_up.add((currency, value, expires)) }
    if batch.supply is :in_stock {
      for region in regions { @in_stock.add((currency, region, value, expires)) }
    }

    if batch.supply is :returned { @in_stock.add((currency, returned_batches, value, expires)) }

    // One region fits in the room that's kept for the batch's vouchers.
    if batch.supply is :reserved | :returned and regions.size > 1 { @unindexed.add(regions.size) }
  }
}

// Whether the prize's winner could spend this batch's vouchers.
pub fn Batch.suits(self, prize: Prize) -> Bool {
  @terms.currency == prize.award.currency
    and @terms.regions.has(prize.award.region)
    and lasts_until(@terms.expires, prize.good_until)
}

pub type Custody =
  | in_stock
  | held(prize: Text)
  | served(prize: Text, at: Moment)  // A download was allowed to begin, so it may have been seen.
  | pending(prize: Text)             // It's held, but its sponsor has asked to withdraw it.
  | withdrawn
  | replaced(prize: Text, at: Moment)  // It was served then, and has since left the prize.

pub type FileName = Text where it.size <= 255

// A voucher is never removed, since its row is what stops the same bytes from coming back.
//
// Its file's name and hash are as secret as its bytes: a name may be the code, and a short code can
// be found from its hash. So a voucher is known by a random id, and those fields are private.
pub type Voucher {
  pub readonly batch: Text,
  pub readonly value: Amount,
  name: FileName,
  file: attachments.File,
  pub custody: Custody = :in_stock,
}

pub Voucher is store.Row
Voucher is Equal

pub fn Voucher.new(batch: Str, value: Amount, name: FileName, file: attachments.File) -> Voucher {
  Voucher { batch, value, name, file }
}

pub data Contents { name: FileName, file: attachments.File }

// The only way for other modules to read a voucher's name or file. main.stet says who may call it.
pub fn Voucher.open(self) -> Contents { Contents { name: @name, file: @file } }

pub spec fn Voucher.stored_file(self) -> attachments.File { @file }

// Whether they differ in nothing but their custody.
pub spec fn Voucher.is_same_as(self, other: Voucher) -> Bool {
  identical(self, Voucher { ..other, custody: @custody })
}

// The id of the prize that it's part of.
pub fn Voucher.prize(self) -> Text? {
  match @custody {
    :in_stock | :withdrawn | :replaced(_, _) => none
    :held(prize) | :pending(prize) | :served(prize, _) => prize
  }
}

pub type VoucherIndexes {
  sha256: store.Index<Text>,  // This is private, since a walk of it would give away the hashes.
  pub batch: store.Index<Text>,
  pub in_stock: store.Index<Text>,  // by batch
  pub held: store.Index<Text>,      // by batch
  pub prize: store.Index<Text>,
}

pub VoucherIndexes is store.Indexes<Text, Voucher> {
  fn add_keys(edit self, _id: Text, voucher: Voucher) {
    @sha256.add_unique(voucher.file.sha256)
    @batch.add(voucher.batch)
    if voucher.prize() is some(prize) { @prize.add(prize) }
    if voucher.custody is :in_stock { @in_stock.add(voucher.batch) }
    if voucher.custody is :held(_) { @held.add(voucher.batch) }
  }
}

// A prize is claimed when the first of its vouchers is served, and lapses if none is in time. The
// game may cancel one that hasn't lapsed.
pub type Status = reserved | claimed | lapsed | cancelled

// A prize is never removed, since its row is what stops a repeated request from being paid again.
// Its times are fixed when it's registered, so a new setting doesn't change what was promised.
pub data Prize {
  award: Award,
  registered_at: Moment,
  claim_by: Moment,
  good_until: Moment,
  status: Status = :reserved,
}

// Whether it's unclaimed at its deadline, and hasn't been saved as lapsed yet.
pub fn Prize.is_overdue(self, now: Moment) -> Bool { @status is :reserved and now >= @claim_by }

pub data PrizeIndexes { lapses: store.Due }

pub PrizeIndexes is store.Indexes<Text, Prize> {
  fn add_keys(edit self, _id: Text, prize: Prize) {
    if prize.status is :reserved { @lapses.add(prize.claim_by) }
  }
}

pub type State {
  pub keys: store.Table<Text, Key, store.InMemory, KeyIndexes> = store.Table(),  // by SHA-256
  pub batches: store.Table<Text, Batch, store.InMemory, BatchIndexes> = store.Table(),
  pub vouchers: store.Table<Text, Voucher, store.InMemory, VoucherIndexes> = store.Table(),
  pub prizes: store.Table<Text, Prize, store.InMemory, PrizeIndexes> = store.Table(),

  // How many vouchers each sponsor has added since the server started, for quotas.stet.
  pub added: store.Table<Text, Int, store.Unsaved> = store.Table(),
}

pub State is store.Tables

// These three are for an id that came from the store. One that a caller sent may not exist.
pub fn State.voucher(self, id: Str) -> Voucher {
  @vouchers.get(id) else panic("a voucher is never removed")
}

pub fn State.prize(self, id: Str) -> Prize {
  @prizes.get(id) else panic("a prize is never removed")
}

pub fn State.batch(self, id: Str) -> Batch {
  @batches.get(id) else panic("a batch is never removed")
}

pub fn State.batch_of(self, voucher: Voucher) -> Batch { @batch(voucher.batch) }

// Works out a batch's supply from its vouchers, which can't tell `:returned` from `:in_stock`.
pub fn State.supply_of(self, batch: Str) -> Supply {
  if @vouchers.count_by(it => it.in_stock, batch) > 0 { return :in_stock }
  if @vouchers.count_by(it => it.held, batch) > 0 { :reserved } else { :used_up }
}

// How many entries the index by region would gain, if every batch that can came back to stock.
pub fn State.count_unindexed_regions(self) -> Int {
  var total = 0, regions = 0
  loop {
    next = @batches.all_by(it => it.unindexed).after(regions).first() else return total
    regions = next.walk_key()
    total += regions * @batches.count_by(it => it.unindexed, regions)
  }
}

// Returns the voucher that has this file's bytes, and its id.
pub fn State.original_of(self, file: attachments.File) -> (Text, Voucher)? {
  @vouchers.find(it => it.sha256, file.sha256)
}

// Whether this sponsor has a voucher with this file's bytes. Another's counts the same as none.
pub fn State.has_own_copy(self, sponsor: Str, file: attachments.File) -> Bool {
  (_, voucher) = @vouchers.find(it => it.sha256, file.sha256) else return false
  @batch_of(voucher).sponsor == sponsor
}

pub fn State.added_by(self, sponsor: Str) -> Int { @added.get(sponsor) else 0 }

// How many vouchers have the same bytes as this one, including itself.
pub fn State.count_copies(self, voucher: Voucher) -> Int {
  @vouchers.count_by(it => it.sha256, voucher.file.sha256)
}

pub const database = saved_state.Database<State>.new()

pub State is saved_state.Stored {
  keeps_files = true

  // A key may be replaced while a request that used it is still running.
  fn check_caller(self, user: saved_state.AppUser, _now: Moment) {
    hash = user.key_hash else return
    if not @keys.has(hash) { fail error.new(401, code: "key_revoked") }
  }

  // This runs after every change, whichever route or job made it. If a rule is broken, nothing is
  // saved. Those with a `proved require` are also proved of every change.
  fn rules(before: State, after: State, edit tx: Tx) {
    // A new table needs a rule too.
    State { keys: _, batches: _, vouchers: _, prizes: _, added: _ } = after

    history = tx.keeps_rule("no record is removed or rewritten", rules.keep_history(before, after))
    proved require history

    served =
      tx.keeps_rule("a voucher that may have been seen stays put", rules.keep_served(before, after))
    proved require served

    withdrawn = tx.keeps_rule("a withdrawal is never undone", rules.keep_withdrawn(before, after))
    proved require withdrawn

    totals =
      tx.keeps_rule("a prize's vouchers add up to its value", rules.keep_totals(before, after))
    proved require totals

    values =
      tx.keeps_rule("a voucher is worth what its batch says", rules.keep_values(before, after))
    proved require values

    timing = settings.Given<Timing>.get()
    deadlines = tx.keeps_rule(
      "a prize's dates follow the settings",
      rules.keep_deadlines(before, after, tx.now, timing),
    )
    proved require deadlines

    spendable = tx.keeps_rule(
      "a winner can spend their vouchers",
      rules.keep_spendable(before, after, tx.now, timing),
    )
    proved require spendable

    promises = tx.keeps_rule(
      "a winner keeps what was reserved",
      rules.keep_reservations(before, after, tx.now),
    )
    proved require promises

    cancelled =
      tx.keeps_rule("a cancelled prize stays as it is", rules.keep_cancelled(before, after))
    proved require cancelled

    others = tx.keeps_rule(
      "a cancellation changes no other prize",
      rules.keep_others_on_cancel(before, after),
    )
    proved require others

    freed =
      tx.keeps_rule("a cancelled prize ties up no stock", rules.keep_stock_freed(before, after))
    proved require freed

    sponsors = tx.keeps_rule(
      "a batch belongs to its uploader",
      rules.keep_sponsors(before, after, tx.user_id),
    )
    proved require sponsors

    holders =
      tx.keeps_rule("a key is for one sponsor or winner", rules.keep_key_holders(before, after))
    proved require holders

    // The guard asks the index, and the proof is about the rows themselves.
    tx.guard_rule("no two vouchers have the same bytes", rules.keep_bytes_unique(before, after))
    if not tx.skips_proof {
      proved require if rules.has_unique_bytes(before) { rules.has_unique_bytes(after) }
      proved require if rules.has_one_key_each(before) { rules.has_one_key_each(after) }
    }

    // These are only checked. A proof doesn't know that `tx.user_id` is the handler's caller, or
    // that an index counts a new row.
    tx.guard_rule("a key only ends when it's replaced", rules.keep_keys_replaced(before, after))
    tx.guard_rule("only its issuer changes a key", rules.keep_issuers(before, after, tx.user_id))
    tx.guard_rule("each caller keeps to their role", rules.keep_roles(before, after, tx.user_id))
    tx.guard_rule(
      "only its sponsor withdraws a voucher",
      rules.keep_withdrawers(before, after, tx.user_id),
    )
    tx.guard_rule(
      "only the operator replaces a voucher",
      rules.keep_replacers(before, after, tx.user_id),
    )
    tx.guard_rule("a prize has at most five vouchers", rules.keep_prizes_small(before, after))
    tx.guard_rule("a batch's supply matches its vouchers", rules.keep_supplies(before, after))
    tx.guard_rule("a sponsor's vouchers are counted", rules.keep_counts(before, after, tx.user_id))
  }
}
