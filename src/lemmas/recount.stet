// Why a save keeps the totals right, and equal logs have equal totals.
part of recount

pub proof fn follows_a_save(before: State, after: State, id: Id, was: SearchLog, now: SearchLog) {
  require after.logs.differs_only_at(before.logs, id)
  require identical(before.logs.row(id) else SearchLog {}, was)
  require identical(after.logs.row(id), some(now)), now.extends(was)
  require every key: Key {
    tallies.has_moved(after.tallies, before.tallies, key, was, now)
  }

  require every key: RankerKey {
    outcomes.has_moved(after.by_ranker.row(key), before.by_ranker.row(key), :ranker(key), was, now)
  }

  require every query: Text {
    outcomes.has_moved(
      after.by_query.row(query),
      before.by_query.row(query),
      :query(query),
      was,
      now,
    )
  }

  require if lists_each_day(before) { lists_each_day(after) }

  claim if agrees_with(before) { agrees_with(after) }

  if not agrees_with(before) { return }
  prove every key: Key { is_tally(after.tallies.row(key), after.logs, key) } by {
    prove was_displayed(after.logs, key)
      == (was_displayed(before.logs, key) or tallies.part_in(key, now).shown > 0)
  }

  prove every key: RankerKey { is_total(after.by_ranker.row(key), after.logs, :ranker(key)) } by {
    total_follows(
      before.logs,
      after.logs,
      id,
      before.by_ranker.row(key),
      after.by_ranker.row(key),
      :ranker(key),
    )
  }

  prove every query: Text {
    is_total(after.by_query.row(query), after.logs, :query(query))
  } by {
    total_follows(
      before.logs,
      after.logs,
      id,
      before.by_query.row(query),
      after.by_query.row(query),
      :query(query),
    )
  }
}

proof fn total_follows(
  before: Logs,
  after: Logs,
  id: Id,
  first: Outcomes?,
  last: Outcomes?,
  cohort: Cohort,
) {
  spec was = before.row(id) else SearchLog {}
  spec now = after.row(id) else SearchLog {}

  require after.differs_only_at(before, id), now.extends(was)
  require is_total(first, before, cohort), outcomes.has_moved(last, first, cohort, was, now)

  claim is_total(last, after, cohort)

  prove was_searched(after, cohort)
    == (was_searched(before, cohort) or outcomes.part_in(cohort, now).searches > 0)
}

pub proof fn logs_decide_totals(a: State, b: State) {
  require agrees_with(a), agrees_with(b), are_alike(a.logs.contents(), b.logs.contents())

  claim have_the_same_totals(a, b)

  adds_up_again(a, b.logs.contents())
  adds_up_again(b, b.logs.contents())
}

// A state's totals are also the sums over any other logs that are alike.
pub proof fn adds_up_again(state: State, counted: LogMap) {
  require agrees_with(state), are_alike(state.logs.contents(), counted)

  claim every key: Key { is_tally_sum(state.tallies.row(key), counted, key) } by {
    same_tally(state.logs, counted, state.tallies.row(key), key)
  }

  claim outcomes_add_up(state.by_ranker, state.by_query, counted)

  prove every key: RankerKey {
    is_total_sum(state.by_ranker.row(key), counted, :ranker(key))
  } by {
    same_total(state.logs, counted, state.by_ranker.row(key), :ranker(key))
  }

  // The argument for a query is the same as for a ranker.
  prove every query: Text {
    is_total_sum(state.by_query.row(query), counted, :query(query))
  } by {
    same_total(state.logs, counted, state.by_query.row(query), :query(query))
  }
}

spec fn is_tally_sum(row: Counts?, counted: LogMap, key: Key) -> Bool {
  counts = row else Counts {}
  (row is not none) == (counts.shown > 0)
    and counts.shown == sum_of(counted, log => tallies.part_in(key, log).shown)
    and counts.clicks == sum_of(counted, log => tallies.part_in(key, log).clicks)
    and counts.bookings == sum_of(counted, log => tallies.part_in(key, log).bookings)
}

pub spec fn outcomes_add_up(
  by_ranker: outcomes.ByRanker,
  by_query: outcomes.ByQuery,
  counted: LogMap,
) -> Bool {
  (every key: RankerKey { is_total_sum(by_ranker.row(key), counted, :ranker(key)) })
    and (every query: Text { is_total_sum(by_query.row(query), counted, :query(query)) })
}

spec fn is_total_sum(row: Outcomes?, counted: LogMap, cohort: Cohort) -> Bool {
  ended = row else Outcomes {}
  ended.searches >= 0
    and (row is not none) == (ended.searches > 0)
    and ended.searches == sum_of(counted, log => outcomes.part_in(cohort, log).searches)
    and ended.nothing_displayed
      == sum_of(counted, log => outcomes.part_in(cohort, log).nothing_displayed)
    and ended.with_click == sum_of(counted, log => outcomes.part_in(cohort, log).with_click)
    and ended.with_booking == sum_of(counted, log => outcomes.part_in(cohort, log).with_booking)
    and ended.dead_ends == sum_of(counted, log => outcomes.part_in(cohort, log).dead_ends)
}

proof fn same_tally(logs: Logs, counted: LogMap, row: Counts?, key: Key) {
  require are_alike(logs.contents(), counted), is_tally(row, logs, key)

  claim is_tally_sum(row, counted, key)

  prove every id: Id {
    tallies.part_in(key, logs.row(id) else SearchLog {})
      == tallies.part_in(key, counted.get(id) else SearchLog {})
  }

  same_sum(logs, counted, log => tallies.part_in(key, log).shown)
  same_sum(logs, counted, log => tallies.part_in(key, log).clicks)
  same_sum(logs, counted, log => tallies.part_in(key, log).bookings)
}

proof fn same_total(logs: Logs, counted: LogMap, row: Outcomes?, cohort: Cohort) {
  require are_alike(logs.contents(), counted), is_total(row, logs, cohort)

  claim is_total_sum(row, counted, cohort)

  prove every id: Id {
    outcomes.part_in(cohort, logs.row(id) else SearchLog {})
      == outcomes.part_in(cohort, counted.get(id) else SearchLog {})
  }

  same_sum(logs, counted, log => outcomes.part_in(cohort, log).searches)
  same_sum(logs, counted, log => outcomes.part_in(cohort, log).nothing_displayed)
  same_sum(logs, counted, log => outcomes.part_in(cohort, log).with_click)
  same_sum(logs, counted, log => outcomes.part_in(cohort, log).with_booking)
  same_sum(logs, counted, log => outcomes.part_in(cohort, log).dead_ends)
}

proof fn same_sum(logs: Logs, counted: LogMap, amount: pure fn(SearchLog) -> Int) {
  require every log: SearchLog { amount(log) >= 0 }, amount(SearchLog {}) == 0
  require every id: Id {
    amount(logs.row(id) else SearchLog {}) == amount(counted.get(id) else SearchLog {})
  }

  claim logs.sum(amount) == sum_of(counted, amount) by { unfold logs.sum(amount) }
  claim (sum_of(counted, amount) > 0)
    == any id: Id { logs.row(id) is some(log) and amount(log) > 0 }

  same_sum_of_rows(logs.contents(), counted, amount)
  sum_is_positive(logs.contents(), amount)
}

spec fn amount_of(row: SearchLog?, amount: pure fn(SearchLog) -> Int) -> Int {
  if row is some(log) { amount(log) } else { 0 }
}

pub spec fn sum_of(rows: LogMap, amount: pure fn(SearchLog) -> Int) -> Int {
  rows.entry_list().sum(row => amount(row.value))
}

proof fn same_sum_of_rows(a: LogMap, b: LogMap, amount: pure fn(SearchLog) -> Int) {
  require every id: Id { amount_of(a.get(id), amount) == amount_of(b.get(id), amount) }
  decreases a.size() + b.size()

  claim sum_of(a, amount) == sum_of(b, amount)

  if a.size() + b.size() == 0 { return }
  id = if a.size() > 0 { a.entry_list()[0].key } else { b.entry_list()[0].key }
  same_sum_of_rows(a.without(id), b.without(id), amount)
}

proof fn sum_is_positive(rows: LogMap, amount: pure fn(SearchLog) -> Int) {
  require every log: SearchLog { amount(log) >= 0 }
  decreases rows.size()

  claim sum_of(rows, amount) >= 0
  claim (sum_of(rows, amount) > 0) == any id: Id { rows.get(id) is some(log) and amount(log) > 0 }

  if rows.size() > 0 {
    sum_is_positive(rows.without(rows.entry_list()[0].key), amount)
  }
}
