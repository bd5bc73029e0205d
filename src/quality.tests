import server/scenarios
import ./scenes {
  book_gem, column, post_search, post_swap_experiment, post_traffic, reader, rows_of, with_server,
}

with scenarios

test "the ranker that puts the better listing first scores higher" {
  with_server(() => {
    post_swap_experiment()
    book_gem()
    expect post_search("no-results", []).status() == 201

    // Under v1, the first position has an appeal of 0.25, and the second 0.5. So the DCG is
    // 0.25 + 0.5 / log2(3). Under v2 they're the other way around.
    report = reader().get("/quality")
    expect report.json_at("rankers.0")
      == `{"device":"mobile","ranker":"v1","searches":33,"nothing_displayed":1,"clicks":14,`
        + `"bookings":1,"search_click_rate":0.25,"search_booking_rate":0.03125,`
        + `"baseline_position":1,"adjusted_clicks":12,"adjusted_dcg":0.565465,`
        + `"adjusted_mean_position":1.66667}`
    expect report.json_at("rankers.1.adjusted_dcg") == "0.657732"
    expect report.json_at("rankers.1.adjusted_mean_position") == "1.33333"

    // A filter doesn't take away the evidence that other rankers give.
    expect reader().get("/quality?ranker=v2").json_at("rankers")
      == "[{report.json_at("rankers.1")}]"
  })
}

test "a device doesn't borrow another's advantages" {
  with_server(() => {
    post_swap_experiment()
    post_traffic("v1", 2, [("gem", 1), ("plain", 1)], device: "desktop")
    expect reader().get("/quality").int_at("rankers.size") == 3

    report = reader().get("/quality?device=desktop")
    expect report.int_at("rankers.size") == 1
    expect report.json_at("rankers.0.search_click_rate") == "0.5"
    for figure in ["baseline_position", "adjusted_dcg", "adjusted_mean_position"] {
      expect report.json_at("rankers.0.{figure}") == "null"
    }
  })
}

test "a ranker that has displayed nothing has no rates" {
  with_server(() => {
    _ = post_search("no-results", [])
    expect reader().get("/quality").json_at("rankers.0.search_click_rate") == "null"
  })
}

test "the better ranker still scores higher when its travelers don't scroll" {
  with_server(() => {
    post_swap_experiment()
    post_traffic("v2", 48, [("gem", 24), ("plain", none), ("fixed", none)])

    // Half of the device's searches displayed the second position. So the DCG is
    // 0.25 + 0.5 / 2 / log2(3) under v1, and 0.5 + 0.25 / 2 / log2(3) under v2.
    report = reader().get("/quality")
    expect column(report, "adjusted_dcg") == "0.407732 0.578866"
    expect report.json_at("rankers.0.adjusted_mean_position") == "1.5"
    expect report.json_at("rankers.1.adjusted_mean_position") == "1.2"
  })
}

test "where a ranker displayed nothing, it gets the device's rate times its standing" {
  with_server(() => {
    post_swap_experiment()
    post_traffic("v3", 48, [("gem", 24), ("plain", none)])

    // At the device's rate it would have had 20 clicks, so its standing is 1.2. The second
    // position's appeal is 5 / 12 under the others: 0.5 + 1.2 * 5 / 12 / 2 / log2(3).
    expect reader().get("/quality?ranker=v3").json_at("rankers.0.adjusted_dcg") == "0.657732"
  })
}

// Position 2's advantage is 0.5, and "fair" gets 6 clicks in 10 at position 1.
fn post_poor_and_fair() {
  post_traffic("poor", 20, [("x", 2), ("y", 1)], day: 4)
  post_traffic("poor", 20, [("y", 2), ("x", 1)], day: 4)
  post_traffic("fair", 10, [("c", 6), ("d", 3)], day: 4)
}

const scores = ["ranker", "adjusted_dcg", "adjusted_mean_position"]

const good_leads: List<Text> = [
  `"fair" 0.915465 1.45455`,
  `"good" 1.08041 1.35714`,
  `"poor" 0.152577 1.45455`,
]

test "a ranker that's best where it displayed isn't marked down where it didn't" {
  ranking: List<(Text, Int?)> = [("a", 8), ("b", none)]
  with_server(() => {
    post_poor_and_fair()
    post_traffic("good", 10, ranking[..each(1, 2)], day: 4)
    expect rows_of(reader().get("/quality"), scores) == good_leads
    expect rows_of(reader().get("/daily?device=mobile"), scores) == good_leads

    good = reader().get("/quality?ranker=good")
    expect good.int_at("rankers.0.clicks") == 8 and good.int_at("rankers.0.adjusted_clicks") == 8
  })
}

test "rankers that displayed every position are scored by just their own clicks" {
  with_server(() => {
    post_poor_and_fair()
    post_traffic("good", 10, [("a", 8), ("b", 4)], day: 4)
    expect rows_of(reader().get("/quality"), scores)
      == [`"fair" 0.978558 1.5`, `"good" 1.30474 1.5`, `"poor" 0.163093 1.5`]
  })
}

test "a ranker with no clicks scores 0, and each of a ranker's days has its own standing" {
  with_server(() => {
    post_poor_and_fair()
    post_traffic("good", 10, [("a", 8), ("b", none)], day: 4)
    post_traffic("fair", 10, [("c", 3), ("d", none)], day: 5)
    post_traffic("none", 10, [("e", 0), ("f", none)], day: 5)

    expect rows_of(reader().get("/quality"), scores) == [
      `"fair" 0.686599 1.45455`,
      `"good" 1.04035 1.32258`,
      `"none" 0 null`,
      `"poor" 0.139433 1.38462`,
    ]
    expect rows_of(reader().get("/daily?device=mobile"), scores) == [
      `"fair" 0.836599 1.38462`,
      `"good" 1.04035 1.32258`,
      `"poor" 0.139433 1.38462`,
      `"fair" 0.390133 1.32258`,
      `"none" 0 null`,
    ]

    expect rows_of(reader().get("/quality?until=2027-01-04"), scores) == good_leads
    expect rows_of(reader().get("/daily?device=mobile&until=2027-01-04"), scores) == good_leads
  })
}
