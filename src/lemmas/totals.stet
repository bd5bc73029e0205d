// Why counting a range's searches one by one gives the totals of a server that has just those.
part of totals

type Counted = SpecMap<Id, SearchLog>

proof fn everything_is_one_part(state: State, range: Range) {
  require range.is_everything()

  claim every other: State {
    if recount.agrees_with(state)
        and recount.agrees_with(other)
        and recount.is_part(other.logs, state.logs, range) {
      recount.have_the_same_totals(other, state)
    }
  } by {
    recount.logs_decide_totals(other, state)
  }
}

spec fn are_logs_of(counted: Counted, ids: [Id], state: State) -> Bool {
  every id: Id {
    identical(counted.get(id), if ids.has(id) { state.logs.row(id) } else { none })
  }
}

spec fn outcomes_add_up(
  by_ranker: outcomes.ByRanker,
  by_query: outcomes.ByQuery,
  counted: Counted,
) -> Bool {
  (every key: RankerKey { is_sum(by_ranker.row(key), counted, :ranker(key)) })
    and (every query: Text { is_sum(by_query.row(query), counted, :query(query)) })
}

spec fn is_sum(row: Outcomes?, counted: Counted, cohort: Cohort) -> Bool {
  ended = row else Outcomes {}
  ended.searches >= 0
    and (row is not none) == (ended.searches > 0)
    and ended.searches == recount.sum_of(counted, log => outcomes.part_in(cohort, log).searches)
    and ended.nothing_displayed
      == recount.sum_of(counted, log => outcomes.part_in(cohort, log).nothing_displayed)
    and ended.with_click == recount.sum_of(counted, log => outcomes.part_in(cohort, log).with_click)
    and ended.with_booking
      == recount.sum_of(counted, log => outcomes.part_in(cohort, log).with_booking)
    and ended.dead_ends == recount.sum_of(counted, log => outcomes.part_in(cohort, log).dead_ends)
}

spec fn batch_adds_up(
  batches: Batches,
  counted: Counted,
  has_tallies: pure fn(Label) -> Bool,
) -> Bool {
  every key: Key {
    if has_tallies(device_of(key)) {
      batch.count(batches, key, :shown)
          == recount.sum_of(counted, log => tallies.part_in(key, log).shown)
        and batch.count(batches, key, :clicks)
          == recount.sum_of(counted, log => tallies.part_in(key, log).clicks)
        and batch.count(batches, key, :bookings)
          == recount.sum_of(counted, log => tallies.part_in(key, log).bookings)
    }
  }
}

spec fn are_alike(counted: Counted, logs: recount.Logs) -> Bool {
  every id: Id {
    (logs.row(id) else SearchLog {}) == (counted.get(id) else SearchLog {})
  }
}

proof fn counted_just_the_part(
  totals: Totals,
  counted: Counted,
  part: State,
  has_tallies: pure fn(Label) -> Bool,
) {
  require recount.agrees_with(part), are_alike(counted, part.logs)
  require outcomes_add_up(totals.by_ranker, totals.by_query, counted)
  require totals.tallies is :counted(batches) and batch_adds_up(batches, counted, has_tallies)

  claim totals.are_those_of(part, has_tallies)

  prove every key: Key {
    if has_tallies(device_of(key)) { totals.tallies.is_row(key, part.tallies.row(key)) }
  } by {
    prove every id: Id {
      tallies.part_in(key, part.logs.row(id) else SearchLog {})
        == tallies.part_in(key, counted.get(id) else SearchLog {})
    }

    same_sum(counted, part.logs, log => tallies.part_in(key, log).shown)
    same_sum(counted, part.logs, log => tallies.part_in(key, log).clicks)
    same_sum(counted, part.logs, log => tallies.part_in(key, log).bookings)
  }

  prove every key: RankerKey { totals.by_ranker.row(key) == part.by_ranker.row(key) } by {
    same_total(counted, part.logs, totals.by_ranker.row(key), part.by_ranker.row(key), :ranker(key))
  }

  prove every query: Text { totals.by_query.row(query) == part.by_query.row(query) } by {
    same_total(
      counted,
      part.logs,
      totals.by_query.row(query),
      part.by_query.row(query),
      :query(query),
    )
  }
}

proof fn same_total(
  counted: Counted,
  logs: recount.Logs,
  row: Outcomes?,
  saved: Outcomes?,
  cohort: Cohort,
) {
  require are_alike(counted, logs),
    is_sum(row, counted, cohort),
    recount.is_total(saved, logs, cohort)

  claim row == saved

  prove every id: Id {
    outcomes.part_in(cohort, logs.row(id) else SearchLog {})
      == outcomes.part_in(cohort, counted.get(id) else SearchLog {})
  }

  same_sum(counted, logs, log => outcomes.part_in(cohort, log).searches)
  same_sum(counted, logs, log => outcomes.part_in(cohort, log).nothing_displayed)
  same_sum(counted, logs, log => outcomes.part_in(cohort, log).with_click)
  same_sum(counted, logs, log => outcomes.part_in(cohort, log).with_booking)
  same_sum(counted, logs, log => outcomes.part_in(cohort, log).dead_ends)
}

proof fn same_sum(counted: Counted, logs: recount.Logs, amount: pure fn(SearchLog) -> Int) {
  require every log: SearchLog { amount(log) >= 0 }, amount(SearchLog {}) == 0
  require every id: Id {
    amount(logs.row(id) else SearchLog {}) == amount(counted.get(id) else SearchLog {})
  }

  claim logs.sum(amount) == recount.sum_of(counted, amount) by { unfold logs.sum(amount) }
  claim (recount.sum_of(counted, amount) > 0)
    == any id: Id { logs.row(id) is some(log) and amount(log) > 0 }

  recount.same_sum_of_rows(logs.contents(), counted, amount)
  sum_is_positive(logs.contents(), amount)
}

proof fn sum_is_positive(rows: Counted, amount: pure fn(SearchLog) -> Int) {
  require every log: SearchLog { amount(log) >= 0 }
  decreases rows.size()

  claim recount.sum_of(rows, amount) >= 0
  claim (recount.sum_of(rows, amount) > 0)
    == any id: Id { rows.get(id) is some(log) and amount(log) > 0 }

  if rows.size() > 0 {
    sum_is_positive(rows.without(rows.entry_list()[0].key), amount)
  }
}
