// The stored data, and the rules that every change to it follows.
import server/saved_state { Tx }
import server/store
import ./join { Counts, SearchLog }
import ./outcomes { Outcomes }
import ./searches { Id }
import ./tallies { Tallies, count_change }

pub type State {
  // By search id. This only grows, so it's on disk.
  pub readonly logs: store.Table<Id, SearchLog, store.OnDisk> = store.Table(),
  pub readonly tallies: Tallies = store.Table(),
  pub readonly by_ranker: outcomes.ByRanker = store.Table(),
  pub readonly by_query: outcomes.ByQuery = store.Table(),
}

pub State is store.Tables

pub const database = saved_state.Database<State>.new()

// This is the only way to edit the State, so the totals always follow the logs.
pub fn State.save(edit self, id: Id, log: SearchLog) {
  proved require log.extends(@logs.row(id) else SearchLog {})

  was = @logs.get(id) else SearchLog {}
  if log == was { return }
  @logs.put(id, log)
  count_change(edit @tallies, was, log)

  search = log.search else return
  (before, after) = (outcomes.of_log(was), outcomes.of_log(log))
  if before == after { return }
  ranker = (search.device, search.ranker)
  @by_ranker.put(ranker, (@by_ranker.get(ranker) else Outcomes {}).replacing(before, after))
  query = search.query
  @by_query.put(query, (@by_query.get(query) else Outcomes {}).replacing(before, after))
}

pub State is saved_state.Stored {
  fn rules(before: State, after: State, edit tx: Tx) {
    State { logs, tallies: _, by_ranker: _, by_query: _ } = after

    only_grows = logs.all_changes(before.logs, (_, was, now) => {
      now is some(log) and log.extends(was else SearchLog {})
    })

    kept_everything = tx.keeps_rule("nothing that was posted is lost or changed", only_grows)
    proved require kept_everything

    adds_up = tallies_follow(before, after, it => it.shown)
      and tallies_follow(before, after, it => it.clicks)
      and tallies_follow(before, after, it => it.bookings)

    tx.guard_rule("the tallies move by as much as the logs", adds_up)
  }
}

fn tallies_follow(before: State, after: State, amount: fn(Counts) -> Int) -> Bool {
  after.tallies.total_change(before.tallies, amount)
    == after.logs.total_change(before.logs, log => amount(log.total()))
}
