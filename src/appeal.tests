import server/scenarios
import ./listings { History }
import ./samples { history }
import ./scenes {
  book_gem, column, post_swap_experiment, post_three_positions, post_traffic, reader, with_server,
}

fn report_on(histories: [History], baseline: Position? = none) -> Report {
  wanted = Wanted { device: "mobile", baseline, ranker: none, listing: none }
  ranked(histories, Scale.of(advantage.estimate(histories), baseline), wanted)
}

test "the scale is the group with the most clicks, and showings outside it aren't adjusted" {
  found = report_on([
    history("a", [(1, 10, 2), (4, 10, 1)]),
    history("b", [(2, 100, 40), (3, 100, 20), (4, 50, 0)]),
    history("c", [(3, 100, 10)]),
    history("d", [(2, 100, 0)]),
  ])

  expect found.baseline_position == 2
  expect found.listings.map(it => (it.listing, it.adjusted_shown, it.appeal))
    == [("b", 200, some(0.4)), ("c", 100, some(0.2)), ("d", 100, some(0.0)), ("a", 0, none)]
}

test "if no listing has moved, none has an appeal" {
  found = report_on([history("a", [(1, 10, 5)]), history("b", [(2, 10, 1)])])
  expect found.baseline_position is none
  expect found.listings.map(it => (it.click_rate, it.appeal))
    == [(some(0.5), none), (some(0.1), none)]
}

fn appeal_of(filters: Str) -> scenarios.Reply { reader().get("/appeal?device=mobile{filters}") }

test "the better listing has more appeal, even under a ranker that hides it" with scenarios {
  with_server(() => {
    post_swap_experiment()
    post_traffic("v1", 1, [("elsewhere", 1)], device: "desktop")
    book_gem()

    expect appeal_of("").int_at("total") == 3
    expect appeal_of("").json_at("listings.0")
      == `{"listing":"gem","shown":48,"clicks":12,"bookings":1,"click_rate":0.25,`
        + `"adjusted_shown":48,"appeal":0.5,"booking_appeal":0.0416667}`

    under_v1 = appeal_of("&ranker=v1")
    expect under_v1.text_at("listings.0.listing") == "gem"
    expect under_v1.json_at("listings.0.click_rate") == "0.125"
    expect under_v1.json_at("listings.0.appeal") == "0.5"
    expect under_v1.json_at("listings.1.click_rate") == "0.25"
    expect under_v1.json_at("listings.1.appeal") == "0.25"
    expect under_v1.json_at("listings.2.appeal") == "null"

    expect appeal_of("&listing=plain").json_at("listings.0.appeal") == "0.25"
    expect appeal_of("&offset=1&limit=1").json_at("listings")
      == appeal_of("&listing=plain").json_at("listings")
    expect appeal_of("&offset=9").int_at("listings.size") == 0
    expect appeal_of("&min_shown=48").int_at("total") == 3
    expect appeal_of("&min_shown=49").int_at("total") == 0
    expect appeal_of("&ranker=v9").int_at("total") == 0
  })
}

test "min_shown keeps one lucky showing off the top of the list" {
  histories = [
    history("good", [(1, 100, 40), (2, 100, 20)]),
    history("dud", [(2, 1, 1), (3, 200, 0)]),
  ]

  wanted = Wanted { device: "mobile", ranker: none, listing: none, min_shown: 200 }
  found = ranked(histories, Scale.of(advantage.estimate(histories)), wanted)
  expect found.listings.map(it => it.listing) == ["good"] and found.total == 1
}

test "appeal is measured at the baseline that the reader chooses" with scenarios {
  with_server(() => {
    post_three_positions()
    for same in ["&baseline=1", "&baseline="] { expect appeal_of(same).body == appeal_of("").body }

    second = appeal_of("&baseline=2")
    expect second.int_at("baseline_position") == 2 and second.int_at("total") == 3
    expect column(second, "listing") == `"spa" "hut" "inn"`
    expect column(second, "shown") == "12 4 12"
    expect column(second, "clicks") == "7 3 4"
    expect column(second, "adjusted_shown") == "12 4 12"
    expect column(second, "appeal") == "0.5 0.375 0.25"
    expect column(second, "booking_appeal") == "0.0714286 0 0"
  })
}

test "a baseline works with a range and with the other parameters" with scenarios {
  with_server(() => {
    post_three_positions()

    under_v1 = appeal_of("&baseline=3&ranker=v1")
    expect column(under_v1, "listing") == `"spa" "inn"`
    expect column(under_v1, "appeal") == "0.25 0.125"
    expect column(under_v1, "adjusted_shown") == "4 4"

    paged = appeal_of("&baseline=3&min_shown=5&offset=1")
    expect paged.int_at("total") == 2 and column(paged, "listing") == `"inn"`
    expect column(paged, "appeal") == "0.125"
    expect column(appeal_of("&baseline=3&limit=1"), "appeal") == "0.25"
    expect column(appeal_of("&baseline=3&listing=hut"), "appeal") == "0.1875"

    first_day = appeal_of("&baseline=2&until=2027-01-04")
    expect column(first_day, "listing") == `"spa" "inn"`
    expect column(first_day, "appeal") == "0.5 0.25"
    expect column(first_day, "booking_appeal") == "0.0833333 0"

    // Position 3 was first displayed on the next day.
    unseen = appeal_of("&baseline=3&until=2027-01-04")
    expect unseen.int_at("baseline_position") == 3
    expect column(unseen, "shown") == "8 8"
    expect column(unseen, "appeal") == "null null"
  })
}

test "a chosen baseline brings its own group, even if another has more clicks" {
  histories = [
    history("a", [(1, 10, 2), (4, 10, 1)]),
    history("b", [(2, 100, 40), (3, 100, 20)]),
    history("c", [(5, 10, 5)]),
  ]

  found = report_on(histories, baseline: 4)
  expect found.baseline_position == 4
  expect found.listings.map(it => (it.listing, it.shown, it.adjusted_shown, it.appeal))
    == [("a", 20, 20, some(0.1)), ("b", 200, 0, none), ("c", 10, 0, none)]

  alone = report_on(histories, baseline: 5)
  expect alone.baseline_position == 5 and alone.total == 3
  expect alone.listings.all(it => it.adjusted_shown == 0 and it.appeal is none)
}

test "appeals stay finite between the most extreme positions that can be fitted" {
  // From position 1, the even positions get 100 times better at each step, and the odd ones worse.
  histories = List.filled_by(130, n => {
    (higher, lower) = if n % 2 == 0 { (1, 100) } else { (100, 1) }
    history("h{n}", [(max(n, 1), 100, higher), (n + 2, 100, lower)])
  })

  estimated = advantage.estimate(histories)
  expect row(histories[129], Scale.of(estimated, 130)).appeal is some(largest)
    and (largest / 1e258).is_near(1.0, 1e-9)
  expect row(histories[128], Scale.of(estimated, 131)).appeal is some(least)
    and (least / 1e-260).is_near(1.0, 1e-9)
}
