// Each test breaks a rule in `State.rules` on purpose, so that it's noticed if the rule is
// weakened.

fn is_allowed(before: State, after: State) -> Bool {
  var tx = saved_state.fake_tx("", Moment.epoch())
  saved_state.run_rules(before, after, edit tx)
  tx.broken_rule is none
}

test "a search is never removed" {
  var saved = State {}
  search = Search { query: "rome", device: "mobile", ranker: "v1", results: [], displayed: Set() }
  saved.searches.put("s1", search)
  expect is_allowed(State {}, saved)
  expect not is_allowed(saved, State {})
}
