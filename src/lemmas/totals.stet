// Why counting a range's searches one by one gives the totals of a server that has just those.
part of totals

proof fn everything_is_one_part(state: State, range: Range) {
  require range.is_everything()

  claim every other: State {
    if recount.agrees_with(state)
        and recount.agrees_with(other)
        and recount.is_part(other.logs, state.logs, range) {
      recount.have_the_same_totals(other, state)
    }
  } by {
    recount.logs_decide_totals(other, state)
  }
}

spec fn are_logs_of(counted: LogMap, ids: [Id], state: State) -> Bool {
  every id: Id {
    identical(counted.get(id), if ids.has(id) { state.logs.row(id) } else { none })
  }
}

spec fn batch_adds_up(
  batches: Batches,
  counted: LogMap,
  has_tallies: pure fn(Label) -> Bool,
) -> Bool {
  every key: Key {
    if has_tallies(device_of(key)) {
      batch.count(batches, key, :shown)
          == recount.sum_of(counted, log => tallies.part_in(key, log).shown)
        and batch.count(batches, key, :clicks)
          == recount.sum_of(counted, log => tallies.part_in(key, log).clicks)
        and batch.count(batches, key, :bookings)
          == recount.sum_of(counted, log => tallies.part_in(key, log).bookings)
    }
  }
}

proof fn counted_just_the_part(
  totals: Totals,
  counted: LogMap,
  part: State,
  has_tallies: pure fn(Label) -> Bool,
) {
  require recount.agrees_with(part), recount.are_alike(part.logs.contents(), counted)
  require recount.outcomes_add_up(totals.by_ranker, totals.by_query, counted)
  require totals.tallies is :counted(batches) and batch_adds_up(batches, counted, has_tallies)

  claim totals.are_those_of(part, has_tallies)

  recount.adds_up_again(part, counted)
}
