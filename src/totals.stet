// The totals that a report is made from. A range's are counted afresh from just its searches, so
// the reports treat them as they would a server that had been sent nothing else.
import server/store
import ./batch { Batch }
import ./days { Range }
import ./join { SearchLog }
import ./outcomes
import ./searches { Label }
import ./state { State }
import ./tallies { Tallies }

pub data Totals { tallies: Tallies, by_ranker: outcomes.ByRanker, by_query: outcomes.ByQuery }

// Most of the time goes on the tallies, so a device's may be left out unless `needs_tallies`.
pub fn in_range(state: State, range: Range, needs_tallies: pure fn(Label) -> Bool) -> Totals {
  if range.is_everything() {
    return Totals {
      tallies: copy state.tallies,
      by_ranker: copy state.by_ranker,
      by_query: copy state.by_query,
    }
  }

  var by_ranker: outcomes.ByRanker = store.Table(), by_query: outcomes.ByQuery = store.Table()
  var batch = Batch()
  for id in state.ids_in(range) {
    log = state.logs.get(id) else panic("a search that's listed under a day is saved")
    outcomes.count_change(edit by_ranker, edit by_query, SearchLog {}, log)
    if log.search is some(search) and needs_tallies(search.device) { batch.add(log) }
  }

  Totals { tallies: batch.tallies(), by_ranker, by_query }
}
