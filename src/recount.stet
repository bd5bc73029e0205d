// What each running total should be, if it were counted again from all of the saved searches. This
// is only for proofs, and never runs.
part lemmas/days, lemmas/recount

import time { DayNumber }
import server/store
import ./days { Day, Range }
import ./join { Counts, SearchLog }
import ./outcomes { Cohort, Outcomes, RankerKey }
import ./searches { Id, Label }
import ./sources
import ./state { State }
import ./tallies { Key, device_of, listing_of, position_of }

pub type Logs = store.Table<Id, SearchLog, store.OnDisk>

// Logs that needn't be in a table, such as those that a range has counted so far.
pub type LogMap = SpecMap<Id, SearchLog>

// `State.rules` has every change keep this true.
pub spec fn agrees_with(state: State) -> Bool {
  (every key: Key { is_tally(state.tallies.row(key), state.logs, key) })
    and (every key: RankerKey { is_total(state.by_ranker.row(key), state.logs, :ranker(key)) })
    and (every query: Text {
      is_total(state.by_query.row(query), state.logs, :query(query))
    })
    and lists_each_day(state)
}

// Whether each search is listed under its own day, and under no other.
pub spec fn lists_each_day(state: State) -> Bool {
  every key: (DayNumber, Id) {
    (day, id) = key
    (state.by_day.row(key) is not none)
      == ((state.logs.row(id) else SearchLog {}).day()?.day_number() == day)
  }
}

pub spec fn is_tally(row: Counts?, logs: Logs, key: Key) -> Bool {
  counts = row else Counts {}
  (row is not none) == was_displayed(logs, key)
    and counts.shown == logs.sum(log => tallies.part_in(key, log).shown)
    and counts.clicks == logs.sum(log => tallies.part_in(key, log).clicks)
    and counts.bookings == logs.sum(log => tallies.part_in(key, log).bookings)
}

pub spec fn was_displayed(logs: Logs, key: Key) -> Bool {
  any id: Id {
    logs.row(id) is some(log) and tallies.part_in(key, log).shown > 0
  }
}

pub spec fn is_total(row: Outcomes?, logs: Logs, cohort: Cohort) -> Bool {
  ended = row else Outcomes {}
  (row is not none) == was_searched(logs, cohort)
    and ended.searches == logs.sum(log => outcomes.part_in(cohort, log).searches)
    and ended.nothing_displayed == logs.sum(log => outcomes.part_in(cohort, log).nothing_displayed)
    and ended.with_click == logs.sum(log => outcomes.part_in(cohort, log).with_click)
    and ended.with_booking == logs.sum(log => outcomes.part_in(cohort, log).with_booking)
    and ended.dead_ends == logs.sum(log => outcomes.part_in(cohort, log).dead_ends)
}

spec fn was_searched(logs: Logs, cohort: Cohort) -> Bool {
  any id: Id {
    logs.row(id) is some(log) and outcomes.part_in(cohort, log).searches > 0
  }
}

// The reports' claims are about islands in the tallies. Any island in the saved searches is one.
pub proof fn islands_carry_over(state: State, positions: Set<Int>, device: Label) {
  require agrees_with(state)
  require every a: Key {
    every b: Key {
      are_shown = was_displayed(state.logs, a) and was_displayed(state.logs, b)
      if are_shown
          and device_of(a) == device
          and device_of(b) == device
          and listing_of(a) == listing_of(b) {
        positions.has(position_of(a)) == positions.has(position_of(b))
      }
    }
  }

  claim sources.is_island(positions, :running(state.tallies), device)
}

pub spec fn are_alike(a: LogMap, b: LogMap) -> Bool {
  every id: Id {
    (a.get(id) else SearchLog {}) == (b.get(id) else SearchLog {})
  }
}

pub spec fn have_the_same_totals(a: State, b: State) -> Bool {
  (every key: Key { a.tallies.row(key) == b.tallies.row(key) })
    and (every key: RankerKey { a.by_ranker.row(key) == b.by_ranker.row(key) })
    and (every query: Text { a.by_query.row(query) == b.by_query.row(query) })
}

// Whether `part` has just the searches in this range, each with its clicks and bookings.
pub spec fn is_part(part: Logs, whole: Logs, range: Range) -> Bool {
  every id: Id {
    log = whole.row(id) else SearchLog {}
    (part.row(id) else SearchLog {}) == if range.has(log.day()) { log } else { SearchLog {} }
  }
}
