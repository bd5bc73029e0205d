// The totals that a report is made from. A range's are counted afresh from just its searches, so
// the reports treat them as they would a server that had been sent nothing else.
part lemmas/totals

import server/store
import ./batch { Batches }
import ./days { Range }
import ./join { SearchLog }
import ./outcomes { RankerKey }
import ./recount { LogMap }
import ./searches { Id, Label }
import ./sources { Source }
import ./state { State }
import ./tallies { Key, device_of }

pub data Totals { tallies: Source, by_ranker: outcomes.ByRanker, by_query: outcomes.ByQuery }

// The tallies take most of the memory, so a device's may be left out unless `needs_tallies`.
// `on_read` is given each of a range's searches, so that a report needn't read them again. With
// neither end, none are read.
pub fn in_range(
  state: State,
  range: Range,
  needs_tallies: pure fn(Label) -> Bool,
  on_read: fn(SearchLog) = ignore,
) -> Totals {
  // They're the totals of any server that has saved just this range's searches.
  claim every other: State {
    if recount.agrees_with(state)
        and recount.agrees_with(other)
        and recount.is_part(other.logs, state.logs, range) {
      result.are_those_of(other, needs_tallies)
    }
  }

  if range.is_everything() {
    proof everything_is_one_part(state, range)
    return Totals {
      tallies: :running(copy state.tallies),
      by_ranker: copy state.by_ranker,
      by_query: copy state.by_query,
    }
  }

  var by_ranker: outcomes.ByRanker = store.Table(), by_query: outcomes.ByQuery = store.Table()
  var batches = Batches()
  spec var counted = SpecMap<Id, SearchLog>()
  ids = state.ids_in(range)
  for at, id in ids {
    invariant if recount.lists_each_day(state) { are_logs_of(counted, ids[..at], state) }
    invariant if recount.lists_each_day(state) {
      recount.outcomes_add_up(by_ranker, by_query, counted)
    }

    invariant if recount.lists_each_day(state) { batch_adds_up(batches, counted, needs_tallies) }

    log = state.logs.get(id) else panic("a search that's listed under a day is saved")
    outcomes.count_change(edit by_ranker, edit by_query, SearchLog {}, log)
    if log.search is some(search) and needs_tallies(search.device) { batch.add(edit batches, log) }
    on_read(log)
    spec counted = counted.with_entry(id, log)
  }

  batch.sort(edit batches)
  totals = Totals { tallies: :counted(batches), by_ranker, by_query }
  prove every other: State {
    if recount.agrees_with(state)
        and recount.agrees_with(other)
        and recount.is_part(other.logs, state.logs, range) {
      totals.are_those_of(other, needs_tallies)
    }
  } by {
    counted_just_the_part(totals, counted, other, needs_tallies)
  }

  totals
}

pub fn ignore(_: SearchLog) {}

spec fn Totals.are_those_of(self, state: State, has_tallies: pure fn(Label) -> Bool) -> Bool {
  (every key: Key {
    not has_tallies(device_of(key)) or @tallies.is_row(key, state.tallies.row(key))
  })
    and (every key: RankerKey { @by_ranker.row(key) == state.by_ranker.row(key) })
    and (every query: Text { @by_query.row(query) == state.by_query.row(query) })
}
