import server/scenarios
import ./samples { history }
import ./scenes { book, post_swap_experiment, post_traffic, reader, with_server }

fn report_on(histories: [History]) -> Report {
  wanted = Wanted { device: "mobile", ranker: none, listing: none }
  ranked(histories, Scale.of(advantage.estimate(histories)), wanted)
}

test "the scale is the group with the most clicks, and showings outside it aren't adjusted" {
  found = report_on([
    history("a", [(1, 10, 2), (4, 10, 1)]),
    history("b", [(2, 100, 40), (3, 100, 20), (4, 50, 0)]),
    history("c", [(3, 100, 10)]),
    history("d", [(2, 100, 0)]),
  ])

  expect found.baseline_position == 2
  expect found.listings.map(it => (it.listing, it.adjusted_shown, it.appeal))
    == [("b", 200, some(0.4)), ("c", 100, some(0.2)), ("d", 100, some(0.0)), ("a", 0, none)]
}

test "if no listing has moved, none has an appeal" {
  found = report_on([history("a", [(1, 10, 5)]), history("b", [(2, 10, 1)])])
  expect found.baseline_position is none
  expect found.listings.map(it => (it.click_rate, it.appeal))
    == [(some(0.5), none), (some(0.1), none)]
}

fn appeal_of(filters: Str) -> scenarios.Reply { reader().get("/appeal?device=mobile{filters}") }

test "the better listing has more appeal, even under a ranker that hides it" with scenarios {
  with_server(() => {
    post_swap_experiment()
    post_traffic("v1", 1, [("elsewhere", 1)], device: "desktop")
    _ = book("mobile-v1-0", "gem")

    expect appeal_of("").int_at("total") == 3
    expect appeal_of("").json_at("listings.0")
      == `{"listing":"gem","shown":48,"clicks":12,"bookings":1,"click_rate":0.25,`
        + `"adjusted_shown":48,"appeal":0.5,"booking_appeal":0.0416667}`

    under_v1 = appeal_of("&ranker=v1")
    expect under_v1.text_at("listings.0.listing") == "gem"
    expect under_v1.json_at("listings.0.click_rate") == "0.125"
    expect under_v1.json_at("listings.0.appeal") == "0.5"
    expect under_v1.json_at("listings.1.click_rate") == "0.25"
    expect under_v1.json_at("listings.1.appeal") == "0.25"
    expect under_v1.json_at("listings.2.appeal") == "null"

    expect appeal_of("&listing=plain").json_at("listings.0.appeal") == "0.25"
    expect appeal_of("&offset=1&limit=1").json_at("listings")
      == appeal_of("&listing=plain").json_at("listings")
    expect appeal_of("&offset=9").int_at("listings.size") == 0
    expect appeal_of("&min_shown=48").int_at("total") == 3
    expect appeal_of("&min_shown=49").int_at("total") == 0
    expect appeal_of("&ranker=v9").int_at("total") == 0
  })
}

test "min_shown keeps one lucky showing off the top of the list" {
  histories = [
    history("good", [(1, 100, 40), (2, 100, 20)]),
    history("dud", [(2, 1, 1), (3, 200, 0)]),
  ]

  wanted = Wanted { device: "mobile", ranker: none, listing: none, min_shown: 200 }
  found = ranked(histories, Scale.of(advantage.estimate(histories)), wanted)
  expect found.listings.map(it => it.listing) == ["good"] and found.total == 1
}
