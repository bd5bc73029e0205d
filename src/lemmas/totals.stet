// Why counting a range's searches one by one gives the totals of a server that has just those.
part of totals

proof fn everything_is_one_part(state: State, range: Range) {
  require range.is_everything()

  claim every other: State {
    if recount.agrees_with(state)
        and recount.agrees_with(other)
        and recount.is_part(other.logs, state.logs, range) {
      recount.have_the_same_totals(other, state)
    }
  } by {
    recount.logs_decide_totals(other, state)
  }
}

spec fn are_ids_in(range: Range, ids: [Id], state: State) -> Bool {
  ids.all_distinct(id => id) and every id: Id {
    ids.has(id) == (state.logs.row(id) is some(log) and range.has(log.day()))
  }
}

spec fn are_logs_of(counted: LogMap, ids: [Id], state: State) -> Bool {
  every id: Id {
    identical(counted.get(id), if ids.has(id) { state.logs.row(id) } else { none })
  }
}

spec fn Counter.adds_up(self, devices: Devices) -> Bool {
  recount.outcomes_add_up(@by_ranker, @by_query, @counted)
    and batch_adds_up(@batches, @counted, devices)
}

spec fn batch_adds_up(batches: Batches, counted: LogMap, devices: Devices) -> Bool {
  every key: Key {
    if devices.has(device_of(key)) {
      batch.count(batches, key, :shown)
          == recount.sum_of(counted, log => tallies.part_in(key, log).shown)
        and batch.count(batches, key, :clicks)
          == recount.sum_of(counted, log => tallies.part_in(key, log).clicks)
        and batch.count(batches, key, :bookings)
          == recount.sum_of(counted, log => tallies.part_in(key, log).bookings)
    }
  }
}
