// Why a save keeps the totals right, and equal logs have equal totals.
part of recount

pub proof fn follows_a_save(before: State, after: State, id: Id, was: SearchLog, now: SearchLog) {
  require after.logs.differs_only_at(before.logs, id)
  require identical(before.logs.row(id) else SearchLog {}, was)
  require identical(after.logs.row(id), some(now)), now.extends(was)
  require every key: Key {
    tallies.has_moved(after.tallies, before.tallies, key, was, now)
  }

  require every key: RankerKey {
    outcomes.has_moved(after.by_ranker.row(key), before.by_ranker.row(key), :ranker(key), was, now)
  }

  require every query: Text {
    outcomes.has_moved(
      after.by_query.row(query),
      before.by_query.row(query),
      :query(query),
      was,
      now,
    )
  }

  require if lists_each_day(before) { lists_each_day(after) }

  claim if agrees_with(before) { agrees_with(after) }

  if not agrees_with(before) { return }
  prove every key: Key { is_tally(after.tallies.row(key), after.logs, key) } by {
    prove was_displayed(after.logs, key)
      == (was_displayed(before.logs, key) or tallies.part_in(key, now).shown > 0)
  }

  prove every key: RankerKey { is_total(after.by_ranker.row(key), after.logs, :ranker(key)) } by {
    total_follows(
      before.logs,
      after.logs,
      id,
      before.by_ranker.row(key),
      after.by_ranker.row(key),
      :ranker(key),
    )
  }

  prove every query: Text {
    is_total(after.by_query.row(query), after.logs, :query(query))
  } by {
    total_follows(
      before.logs,
      after.logs,
      id,
      before.by_query.row(query),
      after.by_query.row(query),
      :query(query),
    )
  }
}

proof fn total_follows(
  before: Logs,
  after: Logs,
  id: Id,
  first: Outcomes?,
  last: Outcomes?,
  cohort: Cohort,
) {
  spec was = before.row(id) else SearchLog {}
  spec now = after.row(id) else SearchLog {}

  require after.differs_only_at(before, id), now.extends(was)
  require is_total(first, before, cohort), outcomes.has_moved(last, first, cohort, was, now)

  claim is_total(last, after, cohort)

  prove was_searched(after, cohort)
    == (was_searched(before, cohort) or outcomes.part_in(cohort, now).searches > 0)
}

pub proof fn logs_decide_totals(a: State, b: State) {
  require agrees_with(a), agrees_with(b), are_alike(a.logs, b.logs)

  claim have_the_same_totals(a, b)

  prove every key: Key { a.tallies.row(key) == b.tallies.row(key) } by {
    same_tally(a.logs, b.logs, a.tallies.row(key), b.tallies.row(key), key)
  }

  prove every key: RankerKey { a.by_ranker.row(key) == b.by_ranker.row(key) } by {
    same_total(a.logs, b.logs, a.by_ranker.row(key), b.by_ranker.row(key), :ranker(key))
  }

  prove every query: Text { a.by_query.row(query) == b.by_query.row(query) } by {
    same_total(a.logs, b.logs, a.by_query.row(query), b.by_query.row(query), :query(query))
  }
}

proof fn same_tally(a: Logs, b: Logs, row_a: Counts?, row_b: Counts?, key: Key) {
  require are_alike(a, b), is_tally(row_a, a, key), is_tally(row_b, b, key)

  claim row_a == row_b

  prove every id: Id {
    tallies.part_in(key, a.row(id) else SearchLog {})
      == tallies.part_in(key, b.row(id) else SearchLog {})
  }

  same_sum(a, b, log => tallies.part_in(key, log).shown)
  same_sum(a, b, log => tallies.part_in(key, log).clicks)
  same_sum(a, b, log => tallies.part_in(key, log).bookings)
}

proof fn same_total(a: Logs, b: Logs, row_a: Outcomes?, row_b: Outcomes?, cohort: Cohort) {
  require are_alike(a, b), is_total(row_a, a, cohort), is_total(row_b, b, cohort)

  claim row_a == row_b

  prove every id: Id {
    outcomes.part_in(cohort, a.row(id) else SearchLog {})
      == outcomes.part_in(cohort, b.row(id) else SearchLog {})
  }

  prove was_searched(a, cohort) == was_searched(b, cohort)

  same_sum(a, b, log => outcomes.part_in(cohort, log).searches)
  same_sum(a, b, log => outcomes.part_in(cohort, log).nothing_displayed)
  same_sum(a, b, log => outcomes.part_in(cohort, log).with_click)
  same_sum(a, b, log => outcomes.part_in(cohort, log).with_booking)
  same_sum(a, b, log => outcomes.part_in(cohort, log).dead_ends)
}

proof fn same_sum(a: Logs, b: Logs, amount: pure fn(SearchLog) -> Int) {
  require every id: Id { amount_of(a.row(id), amount) == amount_of(b.row(id), amount) }

  claim a.sum(amount) == b.sum(amount) by {
    unfold a.sum(amount)
    unfold b.sum(amount)
  }

  same_sum_of_rows(a.contents(), b.contents(), amount)
}

pub spec fn amount_of(row: SearchLog?, amount: pure fn(SearchLog) -> Int) -> Int {
  if row is some(log) { amount(log) } else { 0 }
}

pub spec fn sum_of(rows: SpecMap<Id, SearchLog>, amount: pure fn(SearchLog) -> Int) -> Int {
  rows.entry_list().sum(row => amount(row.value))
}

pub proof fn same_sum_of_rows(
  a: SpecMap<Id, SearchLog>,
  b: SpecMap<Id, SearchLog>,
  amount: pure fn(SearchLog) -> Int,
) {
  require every id: Id { amount_of(a.get(id), amount) == amount_of(b.get(id), amount) }
  decreases a.size() + b.size()

  claim sum_of(a, amount) == sum_of(b, amount)

  if a.size() + b.size() == 0 { return }
  id = if a.size() > 0 { a.entry_list()[0].key } else { b.entry_list()[0].key }
  same_sum_of_rows(a.without(id), b.without(id), amount)
}

pub proof fn lists_a_range(
  state: State,
  range: Range,
  first: Int,
  last: Int,
  keys: [(DayNumber, Id)],
  ids: [Id],
) {
  require not range.is_everything()
  require every day: Day { range.has(day) == (first <= day.day_number() <= last) }
  require every key: (DayNumber, Id) {
    (day, _) = key
    keys.has(key) == (first <= day <= last and state.by_day.row(key) is not none)
  }

  require every at in 0..keys.size {
    every earlier in 0..at { keys[earlier] != keys[at] }
  }

  require ids.size == keys.size,
    every at in 0..ids.size {
      (_, id) = keys[at]
      ids[at] == id
    }

  claim if lists_each_day(state) {
    every id: Id {
      ids.has(id) == (state.logs.row(id) is some(log) and range.has(log.day()))
    }
  }

  claim if lists_each_day(state) {
    every at in 0..ids.size {
      every earlier in 0..at { ids[earlier] != ids[at] }
    }
  }

  if not lists_each_day(state) { return }

  prove every id: Id {
    ids.has(id) == (state.logs.row(id) is some(log) and range.has(log.day()))
  } by {
    if (state.logs.row(id) else SearchLog {}).day() is some(day) {
      prove keys.has((day.day_number(), id)) == range.has(day)
    }
  }
}
