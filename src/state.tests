// Most of these tests break a rule in `State.rules` on purpose, so that it's noticed if the rule is
// weakened.
import time { Date }
import ./join { Action, Counts }
import ./outcomes { Outcomes }
import ./searches { Search }

fn refusal(before: State, after: State) -> Text? {
  var tx = saved_state.fake_tx("", Moment.epoch())
  saved_state.run_rules(before, after, edit tx)
  tx.broken_rule.map(it => "{it}")
}

fn is_allowed(before: State, after: State) -> Bool { refusal(before, after) is none }

fn breaks(before: State, after: State, rule: Str) -> Bool {
  refusal(before, after) is some(text) and text.contains(rule)
}

const search = Search {
  query: "rome",
  device: "mobile",
  ranker: "v1",
  results: ["a", "b"],
  displayed: Set.of(["a"]),
}

fn state_with(log: SearchLog) -> State {
  var state = State {}
  state.save("s1", log)
  state
}

test "nothing that was posted is lost or changed" {
  log = SearchLog { search, clicked: Set.of(["a"]), booked: Set.of(["a"]) }
  expect is_allowed(State {}, state_with(log))
  expect not is_allowed(state_with(log), State {})

  damaged = each(
    SearchLog { ..log, search: none },
    SearchLog { ..log, clicked: Set() },
    SearchLog { ..log, booked: Set() },
    SearchLog { ..log, search: Search { ..search, displayed: Set() } },
    SearchLog { ..log, search: Search { ..search, results: ["a"] } },
    SearchLog { ..log, search: Search { ..search, results: ["b", "a"] } },
    SearchLog { ..log, search: Search { ..search, ranker: "v2" } },
  )

  expect breaks(state_with(log), state_with(damaged), "nothing that was posted is lost or changed")
}

fn dated(day: Str) -> SearchLog {
  SearchLog { search: Search { ..search, day: Date.parse(day) } }
}

test "a search's day can only get earlier" {
  before = state_with(dated("2027-01-05"))
  var after = copy before
  after.save("s1", dated("2027-01-04"))
  expect is_allowed(before, after)

  damaged = each(dated("2027-01-06"), SearchLog { search })
  expect breaks(before, state_with(damaged), "nothing that was posted is lost or changed")
}

fn date(text: Str) -> Date { Date.parse(text) else panic("it isn't a date") }

test "a search is listed under its day, and under no other" {
  before = state_with(dated("2027-01-05"))
  var after = copy before
  if each(true, false) { after.save("s1", dated("2027-01-04")) }

  key = (date(each("2027-01-03", "2027-01-04", "2027-01-05")).day_number(), each("s1", "s2"))
  if after.by_day.has(key) { after.by_day.remove(key) } else { after.by_day.put(key, ()) }
  expect breaks(before, after, "each search is listed under just its day")
}

test "a range has the searches from its first day through its last" {
  var state = state_with(dated("2027-01-09"))
  for day in 3..=6 { state.save("s{day}", dated("2027-01-0{day}")) }
  state.save("s1", dated("2027-01-05"))
  state.save("undated", SearchLog { search })

  (since, until) = (date("2027-01-04"), date("2027-01-05"))
  expect state.ids_in(Range { since, until }) == ["s4", "s1", "s5"]
  expect state.ids_in(Range { since }) == ["s4", "s1", "s5", "s6"]
  expect state.ids_in(Range { until }) == ["s3", "s4", "s1", "s5"]
  expect state.ids_in(Range { since: date("2100-01-01") }).is_empty()
  expect state.ids_in(Range {}).size == 6
}

test "the tallies move by as much as the logs" {
  before = state_with(SearchLog { search })
  var after = copy before
  counts = each(Counts { shown: 1 }, Counts { clicks: 1 }, Counts { bookings: 1 })
  after.tallies.put(("mobile", "b", 2, "v1"), counts)
  expect not is_allowed(before, after)
}

// A state with one search, and the same state once its first listing has been clicked.
fn before_and_after_a_click() -> (State, State) {
  before = state_with(SearchLog { search })
  var after = copy before
  after.save("s1", SearchLog { search, clicked: Set.of(["a"]) })
  expect is_allowed(before, after)
  (before, after)
}

test "a click can't be dropped, or go to another device, listing, position or ranker" {
  (before, clicked) = before_and_after_a_click()
  var after = copy clicked
  after.tallies.put(("mobile", "a", 1, "v1"), Counts { shown: 1 })
  expect breaks(before, after, "each tally follows its searches")

  elsewhere: List<tallies.Key> = [
    ("desktop", "a", 1, "v1"),
    ("mobile", "b", 1, "v1"),
    ("mobile", "a", 2, "v1"),
    ("mobile", "a", 1, "v2"),
  ]

  after.tallies.put(elsewhere[each(0..4)], Counts { clicks: 1 })
  expect breaks(before, after, "each tally follows its searches")
}

test "each of a ranker's and a query's totals has to follow its searches" {
  (before, clicked) = before_and_after_a_click()
  right = Outcomes { searches: 1, with_click: 1 }
  wrong = each(
    Outcomes { searches: 1, dead_ends: 1 },
    Outcomes { ..right, searches: 2 },
    Outcomes { ..right, nothing_displayed: 1 },
    Outcomes { ..right, with_click: 2 },
    Outcomes { ..right, with_booking: 1 },
    Outcomes { ..right, dead_ends: 1 },
  )

  var after = copy clicked
  if each(true, false) {
    after.by_ranker.put(("mobile", "v1"), wrong)
  } else {
    after.by_query.put("rome", wrong)
  }

  expect breaks(before, after, "each ranker and query follows its searches")
}

test "a search can't count for another ranker or query" {
  var after = state_with(SearchLog { search })
  ended = Outcomes { searches: 1, dead_ends: 1 }
  if each(true, false) {
    after.by_ranker.remove(("mobile", "v1"))
    after.by_ranker.put(("mobile", "v2"), ended)
  } else {
    after.by_query.remove("rome")
    after.by_query.put("oslo", ended)
  }

  expect breaks(State {}, after, "each ranker and query follows its searches")
}

test "one change may save several searches that share their totals" {
  var after = state_with(SearchLog { search })
  after.save("s2", SearchLog { search, booked: Set.of(["a", "b"]) })
  after.save("s3", SearchLog { clicked: Set.of(["a"]) })
  expect is_allowed(State {}, after)
}

fn strays(count: Size) -> Set<Id> { Set.of(List<Id>.filled_by(count, n => "stray-{n}")) }

type Listing = a | b | y | z
type Step = show | act(Action, Listing)

// Only "a" is displayed. A stray can take the last place in the quota before its search arrives.
test "at the quota, a refused post changes nothing, and counts if it's sent again" (
  steps: [Step; 8],
) {
  var state = state_with(SearchLog { clicked: strays(1999), booked: strays(1998) })
  var accepted = List<Step>()
  for step in steps[..] + [Step.show] + steps[..] {
    (post, is_refused) = match step {
      :show => (Post.search("s1", search), false)
      :act(action, listing) => {
        room = if action is :click { 1 } else { 2 }
        is_full = accepted.count(it => it is :act(other, _) and other == action) >= room
        is_shown = listing is :a and accepted.has(:show)
        (
          Post.action("s1", action, listing.name),
          is_full and not is_shown and not accepted.has(step),
        )
      }
    }

    if is_refused {
      expect state.record(post) fails :over_quota
    } else {
      expect state.record(post).is_new == not accepted.has(step)
      accepted.push_unique(step)
    }

    counts = Counts {
      shown: 1,
      clicks: accepted.count(it => it == :act(:click, :a)),
      bookings: accepted.count(it => it == :act(:booking, :a)),
    }

    expect state.tallies.all().values() == List.filled(accepted.count(it => it is :show), counts)
  }

  expect steps.all(step => step is not :act(_, :a) or accepted.has(step))
}
