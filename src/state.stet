// The stored data, and the rules that it follows. Rows are kept in memory, and each change is
// synced to a log on disk before its response is sent.
import error
import server/saved_state { Tx }
import server/store

// A bearer key that the service has issued. `holder` is the id of the caller that it signs in.
pub data Key { holder: Text }
pub data KeyIndexes { holder: store.Index<Text> }

pub KeyIndexes is store.Indexes<Text, Key> {
  fn add_keys(edit self, _hash: Text, key: Key) { @holder.add_unique(key.holder) }
}

pub type State {
  pub keys: store.Table<Text, Key, store.InMemory, KeyIndexes> = store.Table(),  // by SHA-256
}

pub State is store.Tables

pub const database = saved_state.Database<State>.new()

pub State is saved_state.Stored {
  // A key may be replaced while a request that used it is still running.
  fn check_caller(self, user: saved_state.AppUser, _now: Moment) {
    hash = user.key_hash else return
    if not @keys.has(hash) { fail error.new(401, code: "key_revoked") }
  }

  fn rules(_before: State, _after: State, edit _tx: Tx) {}
}
