// The stored data, and the rules that every change to it follows.
import server/saved_state { Tx }
import server/store
import ./searches { Id, Search }

pub type State {
  // This only grows, so it's on disk.
  pub searches: store.Table<Id, Search, store.OnDisk> = store.Table(),
}

pub State is store.Tables

pub const database = saved_state.Database<State>.new()

pub State is saved_state.Stored {
  fn rules(before: State, after: State, edit tx: Tx) {
    State { searches } = after

    none_removed = searches.all_changes(before.searches, (_, _, now) => now is not none)
    tx.guard_rule("a search is never removed", none_removed)
  }
}
