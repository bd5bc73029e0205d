// The stored data, and the rules that every change to it follows.
import server/saved_state { Tx }
import server/store
import ./join { SearchLog }
import ./searches { Id }

pub type State {
  // By search id. This only grows, so it's on disk.
  pub logs: store.Table<Id, SearchLog, store.OnDisk> = store.Table(),
}

pub State is store.Tables

pub const database = saved_state.Database<State>.new()

pub State is saved_state.Stored {
  fn rules(before: State, after: State, edit tx: Tx) {
    State { logs } = after

    only_grows = logs.all_changes(before.logs, (_, was, now) => {
      now is some(log) and log.extends(was else SearchLog {})
    })

    tx.guard_rule("nothing that was posted is lost or changed", only_grows)
  }
}
