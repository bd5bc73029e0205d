// Why the list of days gives a range's searches, and shows whether any search is undated.
part of recount

pub proof fn lists_a_range(
  state: State,
  range: Range,
  first: Int,
  last: Int,
  keys: [(DayNumber, Id)],
  ids: [Id],
) {
  require every day: Day { range.has(day) == (first <= day.day_number() <= last) }
  require every key: (DayNumber, Id) {
    (day, _) = key
    keys.has(key) == (first <= day <= last and state.by_day.row(key) is not none)
  }

  require every at in 0..keys.size {
    every earlier in 0..at { keys[earlier] != keys[at] }
  }

  require ids.size == keys.size,
    every at in 0..ids.size {
      (_, id) = keys[at]
      ids[at] == id
    }

  claim if lists_each_day(state) {
    every id: Id {
      ids.has(id) == (state.logs.row(id)?.day() is some(day) and range.has(day))
    }
  }

  claim if lists_each_day(state) {
    every at in 0..ids.size {
      every earlier in 0..at { ids[earlier] != ids[at] }
    }
  }

  if not lists_each_day(state) { return }

  prove every id: Id {
    ids.has(id) == (state.logs.row(id)?.day() is some(day) and range.has(day))
  } by {
    if (state.logs.row(id) else SearchLog {}).day() is some(day) {
      prove keys.has((day.day_number(), id)) == range.has(day)
    }
  }
}

// An undated search is counted under its ranker, and the other searches fill the list of days.
pub proof fn counts_undated_searches(state: State) {
  claim every id: Id {
    if agrees_with(state) and state.logs.row(id)?.search is some(search) and search.day is none {
      state.by_day.contents().size() < state.by_ranker.entries().sum(((_, ended)) => ended.searches)
    }
  } by {
    rankers_add_up(state.by_ranker.entries(), state.logs)
    prove every row in state.logs.contents().entry_list() {
      one_if_searched(row.value) <= one_if_under(state.by_ranker.entries(), row.value)
    } by {
      if row.value.search is some(own) {
        prove identical(state.logs.row(row.key), some(row.value))
        prove state.by_ranker.row((own.device, own.ranker)) is not none
      }
    }

    lists_no_more(state.by_day.contents(), state.logs.contents().without(id))
  }
}

spec fn one_if_searched(log: SearchLog) -> Int { Int(log.search is not none) }

spec fn one_if_under(rows: [(RankerKey, Outcomes)], log: SearchLog) -> Int {
  Int(log.search is some(search) and rows.any(((key, _)) => key == (search.device, search.ranker)))
}

// These rankers' totals count every search that's under one of them.
proof fn rankers_add_up(rows: [(RankerKey, Outcomes)], logs: Logs) {
  require every (key, ended) in rows { is_total(ended, logs, :ranker(key)) }
  decreases rows.size

  claim sum_of(logs.contents(), log => one_if_under(rows, log))
    <= rows.sum(((_, ended)) => ended.searches)

  (key, ended) = rows.first() else return
  (cohort, others) = (Cohort.ranker(key), rows[1..])
  rankers_add_up(others, logs)
  same_sum(logs, logs.contents(), log => outcomes.part_in(cohort, log).searches)
  sum_is_at_most(
    logs.contents(),
    log => one_if_under(rows, log),
    log => one_if_under(others, log),
    log => outcomes.part_in(cohort, log).searches,
  )
}

proof fn sum_is_at_most(
  logs: LogMap,
  whole: pure fn(SearchLog) -> Int,
  first: pure fn(SearchLog) -> Int,
  second: pure fn(SearchLog) -> Int,
) {
  require every log: SearchLog { whole(log) <= first(log) + second(log) }
  decreases logs.size()

  claim sum_of(logs, whole) <= sum_of(logs, first) + sum_of(logs, second)

  row = logs.entry_list().first() else return
  sum_is_at_most(logs.without(row.key), whole, first, second)
}

// Each entry in the list of days is a different search's.
proof fn lists_no_more(by_day: SpecMap<(DayNumber, Id), ()>, logs: LogMap) {
  require every key: (DayNumber, Id) {
    (day, id) = key
    if by_day.has(key) { logs.get(id)?.day()?.day_number() == day }
  }

  decreases by_day.size()

  claim by_day.size() <= sum_of(logs, one_if_searched)

  first = by_day.entry_list().first() else return
  (_, id) = first.key
  lists_no_more(by_day.without(first.key), logs.without(id))
}
