// Each test breaks a rule in `State.rules` on purpose, so that it's noticed if the rule is
// weakened.
import ./searches { Search }

fn is_allowed(before: State, after: State) -> Bool {
  var tx = saved_state.fake_tx("", Moment.epoch())
  saved_state.run_rules(before, after, edit tx)
  tx.broken_rule is none
}

const search = Search {
  query: "rome",
  device: "mobile",
  ranker: "v1",
  results: ["a", "b"],
  displayed: Set.of(["a"]),
}

fn state_with(log: SearchLog) -> State {
  var state = State {}
  state.save("s1", log)
  state
}

test "nothing that was posted is lost or changed" {
  log = SearchLog { search, clicked: Set.of(["a"]), booked: Set.of(["a"]) }
  expect is_allowed(State {}, state_with(log))
  expect not is_allowed(state_with(log), State {})

  damaged = each(
    SearchLog { ..log, search: none },
    SearchLog { ..log, clicked: Set() },
    SearchLog { ..log, booked: Set() },
    SearchLog { ..log, search: Search { ..search, displayed: Set() } },
    SearchLog { ..log, search: Search { ..search, results: ["a"] } },
    SearchLog { ..log, search: Search { ..search, results: ["b", "a"] } },
    SearchLog { ..log, search: Search { ..search, ranker: "v2" } },
  )

  expect not is_allowed(state_with(log), state_with(damaged))
}

test "the tallies move by as much as the logs" {
  before = state_with(SearchLog { search })
  var after = copy before
  counts = each(Counts { shown: 1 }, Counts { clicks: 1 }, Counts { bookings: 1 })
  after.tallies.put(("mobile", "b", 2, "v1"), counts)
  expect not is_allowed(before, after)
}
