// What each running total should be, if it were counted again from all of the saved searches. This
// is only for proofs, and never runs.
import server/store
import ./join { Counts, SearchLog }
import ./outcomes { Group, Outcomes }
import ./searches { Id, Label }
import ./state { State }
import ./tallies { Key }

pub type Logs = store.Table<Id, SearchLog, store.OnDisk>

// `State.rules` has every change keep this true.
pub spec fn agrees_with(state: State) -> Bool {
  (every key: Key { is_tally(state.tallies.row(key), state.logs, key) })
    and (every key: (Label, Label) {
      is_total(state.by_ranker.row(key), state.logs, :ranker(key.0, key.1))
    })
    and (every query: Text {
      is_total(state.by_query.row(query), state.logs, :query(query))
    })
}

pub spec fn is_tally(row: Counts?, logs: Logs, key: Key) -> Bool {
  counts = row else Counts {}
  (row is not none) == was_displayed(logs, key)
    and counts.shown == logs.sum(log => tallies.part_in(key, log).shown)
    and counts.clicks == logs.sum(log => tallies.part_in(key, log).clicks)
    and counts.bookings == logs.sum(log => tallies.part_in(key, log).bookings)
}

pub spec fn was_displayed(logs: Logs, key: Key) -> Bool {
  any id: Id {
    logs.row(id) is some(log) and tallies.part_in(key, log).shown > 0
  }
}

pub spec fn is_total(row: Outcomes?, logs: Logs, group: Group) -> Bool {
  ended = row else Outcomes {}
  (row is not none) == was_searched(logs, group)
    and ended.searches == logs.sum(log => outcomes.part_in(group, log).searches)
    and ended.nothing_displayed == logs.sum(log => outcomes.part_in(group, log).nothing_displayed)
    and ended.with_click == logs.sum(log => outcomes.part_in(group, log).with_click)
    and ended.with_booking == logs.sum(log => outcomes.part_in(group, log).with_booking)
    and ended.dead_ends == logs.sum(log => outcomes.part_in(group, log).dead_ends)
}

spec fn was_searched(logs: Logs, group: Group) -> Bool {
  any id: Id {
    logs.row(id) is some(log) and outcomes.part_in(group, log).searches > 0
  }
}

// The reports' claims are about islands in the tallies. Any island in the saved searches is one.
pub proof fn islands_carry_over(state: State, positions: Set<Int>, device: Label) {
  require agrees_with(state)
  require every a: Key {
    every b: Key {
      are_shown = was_displayed(state.logs, a) and was_displayed(state.logs, b)
      if are_shown and a.0 == device and b.0 == device and a.1 == b.1 {
        positions.has(a.2) == positions.has(b.2)
      }
    }
  }

  claim tallies.is_island(positions, state.tallies, device)
}

pub proof fn follows_a_save(before: State, after: State, id: Id, was: SearchLog, now: SearchLog) {
  require after.logs.differs_only_at(before.logs, id)
  require identical(before.logs.row(id) else SearchLog {}, was)
  require identical(after.logs.row(id), some(now)), now.extends(was)
  require every key: Key {
    tallies.has_moved(after.tallies, before.tallies, key, was, now)
  }

  require every key: (Label, Label) {
    outcomes.has_moved(
      after.by_ranker.row(key),
      before.by_ranker.row(key),
      :ranker(key.0, key.1),
      was,
      now,
    )
  }

  require every query: Text {
    outcomes.has_moved(
      after.by_query.row(query),
      before.by_query.row(query),
      :query(query),
      was,
      now,
    )
  }

  claim if agrees_with(before) { agrees_with(after) }

  if not agrees_with(before) { return }
  prove every key: Key { is_tally(after.tallies.row(key), after.logs, key) } by {
    prove is_tally(before.tallies.row(key), before.logs, key)
    prove tallies.has_moved(after.tallies, before.tallies, key, was, now)
    tallies.part_only_grows(key, was, now)
    prove was_displayed(after.logs, key)
      == (was_displayed(before.logs, key) or tallies.part_in(key, now).shown > 0)
  }

  prove every key: (Label, Label) {
    is_total(after.by_ranker.row(key), after.logs, :ranker(key.0, key.1))
  } by {
    total_follows(
      before.logs,
      after.logs,
      id,
      before.by_ranker.row(key),
      after.by_ranker.row(key),
      :ranker(key.0, key.1),
    )
  }

  prove every query: Text {
    is_total(after.by_query.row(query), after.logs, :query(query))
  } by {
    total_follows(
      before.logs,
      after.logs,
      id,
      before.by_query.row(query),
      after.by_query.row(query),
      :query(query),
    )
  }
}

proof fn total_follows(
  before: Logs,
  after: Logs,
  id: Id,
  first: Outcomes?,
  last: Outcomes?,
  group: Group,
) {
  spec was = before.row(id) else SearchLog {}
  spec now = after.row(id) else SearchLog {}

  require after.differs_only_at(before, id), now.extends(was)
  require is_total(first, before, group), outcomes.has_moved(last, first, group, was, now)

  claim is_total(last, after, group)

  prove outcomes.part_in(group, was).searches <= outcomes.part_in(group, now).searches
  prove was_searched(after, group)
    == (was_searched(before, group) or outcomes.part_in(group, now).searches > 0)
}
