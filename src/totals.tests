import server/scenarios { Reply }
import ./scenes {
  both_ways, click, column, post_search, post_search_at, post_traffic, post_two_days, reader,
  report_paths, rows_of, search_body, site, with_server,
}

with scenarios

fn get(path: Str) -> Reply { reader().get(path) }

test "which positions are connected, and their advantages, come from just the range" {
  with_server(() => {
    post_two_days()
    expect get("/positions?device=mobile&until=2027-01-04").json_at("positions.1")
      == `{"position":2,"shown":8,"clicks":3,"bookings":0,"shared_listings":2,`
        + `"compared_with":1,"advantage":0.5,"why_not":null}`
    expect get("/positions?device=mobile&since=2027-01-05").json_at("positions.1")
      == `{"position":2,"shown":4,"clicks":1,"bookings":0,"shared_listings":0,`
        + `"compared_with":null,"advantage":null,"why_not":"no_shared_listings"}`

    appeal = get("/appeal?device=mobile&since=2027-01-05")
    expect appeal.json_at("baseline_position") == "null" and appeal.int_at("listings.size") == 2
    for at, listing in ["hut", "loft"] {
      expect appeal.text_at("listings.{at}.listing") == listing
      expect appeal.json_at("listings.{at}.appeal") == "null"
    }

    expect get("/appeal?device=mobile&listing=loft").json_at("listings.0.appeal") == "0.5"

    quality = get("/quality?since=2027-01-04&ranker=v2")
    expect quality.int_at("rankers.0.searches") == 8 and quality.int_at("rankers.0.clicks") == 6
    expect quality.json_at("rankers.0.adjusted_dcg") == "0.815465"
  })
}

test "dead ends are counted, ordered and paged within the range" {
  with_server(() => {
    post_two_days()
    rome = `[{"query":"rome","searches":8,"dead_ends":2,"nothing_displayed":0}]`
    oslo = `[{"query":"oslo","searches":4,"dead_ends":3,"nothing_displayed":0}]`
    expect get("/dead-ends?until=2027-01-04").json_at("queries") == rome
    expect get("/dead-ends?since=2027-01-05").json_at("queries") == oslo

    // Undated dead ends put "rome" first, but not in a range.
    for id in ["u1", "u2"] { _ = post_search(id, ["inn"]) }
    expect get("/dead-ends").text_at("queries.0.query") == "rome"
    expect get("/dead-ends?since=2027-01-04&min_times=3").json_at("queries") == oslo

    first = get("/dead-ends?since=2027-01-04&limit=1")
    second = get("/dead-ends?since=2027-01-04&limit=1&from={first.text_at("next")}")
    expect first.json_at("queries") == oslo and second.json_at("queries") == rome
    expect second.json_at("next") == "null"
  })
}

test "a range with no searches gives an empty report, and empty ends give the whole one" {
  with_server(() => {
    empty = report_paths.map(report => "{get(report).body}")
    post_two_days()
    _ = post_search("u1", ["inn"])

    for at, report in report_paths {
      for range in ["since=2027-01-06", "since=&until=2027-01-03", "until=0001-01-01"] {
        expect get("{report}{range}").body == empty[at]
      }

      expect get("{report}since=&until=").body == get(report).body
    }
  })
}

test "listings are in the order of their bytes, and the last position stays apart, both ways" {
  with_server(() => {
    noon = "2027-01-04T12:00:00Z"
    expect post_search_at(noon, "s1", ["é", "ab", "a", "B", "9", "10"]).status() == 201
    longest = search_body("s2", List.filled_by(499, at => "other-{at}") + ["a"])
      .put("displayed", ["a"])
      .put("time", noon)
    expect site().post("/searches", longest.finish()).status() == 201

    for range in both_ways {
      expect rows_of(get("/appeal?device=mobile&{range}"), ["listing", "shown", "appeal"])
        == [`"10" 1 null`, `"9" 1 null`, `"B" 1 null`, `"a" 2 null`, `"ab" 1 null`, `"é" 1 null`]

      positions = get("/positions?device=mobile&{range}")
      expect rows_of(positions, ["position", "shared_listings", "why_not"]) == [
        `1 0 "no_shared_listings"`,
        `2 0 "no_shared_listings"`,
        `3 1 "too_few_clicks"`,
        `4 0 "no_shared_listings"`,
        `5 0 "no_shared_listings"`,
        `6 0 "no_shared_listings"`,
        `500 1 "too_few_clicks"`,
      ]
    }
  })
}

fn expect_scale(baseline: Int, appeals: [Text], quality: Str) {
  for range in both_ways {
    appeal = get("/appeal?device=mobile&{range}")
    expect appeal.int_at("baseline_position") == baseline
    expect rows_of(appeal, ["listing", "appeal"]) == appeals
    expect rows_of(get("/quality?{range}"), ["adjusted_clicks", "adjusted_dcg"]) == [quality]
  }
}

test "the higher group gives the baseline until the lower has more clicks, both ways" {
  with_server(() => {
    post_traffic("v1", 4, [("a", 2), ("b", 1), ("x", 2), ("y", 1)], day: 4)
    post_traffic("v1", 4, [("b", 2), ("a", 1), ("y", 2), ("x", 1)], day: 4)
    expect_scale(1, [`"a" 0.5`, `"b" 0.5`, `"x" null`, `"y" null`], "6 0.815465")

    expect click("mobile-v1-day4-a-b-x-y-of4-2", "x").text_at("status") == "counted"
    expect_scale(3, [`"x" 0.714286`, `"y" 0.535714`, `"a" null`, `"b" null`], "7 0.581673")
  })
}

test "a pinned top result is left out of the rankers' scores, both ways" {
  with_server(() => {
    for (second, third) in [("x", "y"), ("y", "x")] {
      post_traffic("good", 10, [("gem", 8), (second, 2), (third, 1)], day: 4)
      post_traffic("bad", 10, [("dud", 0), (second, 4), (third, 2)], day: 4)
    }

    fields = ["ranker", "baseline_position", "clicks", "adjusted_clicks", "adjusted_dcg"]
    for report in ["/quality?", "/daily?device=mobile&"] {
      for range in both_ways {
        expect rows_of(get("{report}{range}"), fields)
          == [`"bad" 2 12 12 0.452372`, `"good" 2 22 6 0.226186`]
      }
    }
  })
}
