import server/scenarios
import ./scenes { book, post_search, post_swap_experiment, post_traffic, reader, with_server }

with scenarios

test "the ranker that puts the better listing first scores higher" {
  with_server(() => {
    post_swap_experiment()
    _ = book("mobile-v1-0", "gem")
    expect post_search("no-results", []).status() == 201

    // Under v1, the first position has an appeal of 0.25, and the second 0.5. So the DCG is
    // 0.25 + 0.5 / log2(3). Under v2 they're the other way around.
    report = reader().get("/quality")
    expect report.json_at("rankers.0")
      == `{"device":"mobile","ranker":"v1","searches":33,"nothing_displayed":1,"clicks":14,`
        + `"bookings":1,"search_click_rate":0.25,"search_booking_rate":0.03125,`
        + `"baseline_position":1,"adjusted_clicks":12,"adjusted_dcg":0.565465,`
        + `"adjusted_mean_position":1.66667}`
    expect report.json_at("rankers.1.adjusted_dcg") == "0.657732"
    expect report.json_at("rankers.1.adjusted_mean_position") == "1.33333"

    // A filter doesn't take away the evidence that other rankers give.
    expect reader().get("/quality?ranker=v2").json_at("rankers")
      == "[{report.json_at("rankers.1")}]"
  })
}

test "a device doesn't borrow another's advantages" {
  with_server(() => {
    post_swap_experiment()
    post_traffic("v1", 2, [("gem", 1), ("plain", 1)], device: "desktop")
    expect reader().get("/quality").int_at("rankers.size") == 3

    report = reader().get("/quality?device=desktop")
    expect report.int_at("rankers.size") == 1
    expect report.json_at("rankers.0.search_click_rate") == "0.5"
    for figure in ["baseline_position", "adjusted_dcg", "adjusted_mean_position"] {
      expect report.json_at("rankers.0.{figure}") == "null"
    }
  })
}

test "a ranker that has displayed nothing has no rates" {
  with_server(() => {
    _ = post_search("no-results", [])
    expect reader().get("/quality").json_at("rankers.0.search_click_rate") == "null"
  })
}

test "the better ranker still scores higher when its travelers don't scroll" {
  with_server(() => {
    post_swap_experiment()
    post_traffic("v2", 48, [("gem", 24), ("plain", 3), ("fixed", 3)], depth: 1)

    // Half of the device's searches displayed the second position. So the DCG is
    // 0.25 + 0.5 / 2 / log2(3) under v1, and 0.5 + 0.25 / 2 / log2(3) under v2.
    report = reader().get("/quality")
    expect [0, 1].map(n => "{report.json_at("rankers.{n}.adjusted_dcg")}")
      == ["0.407732", "0.578866"]
    expect report.json_at("rankers.0.adjusted_mean_position") == "1.5"
    expect report.json_at("rankers.1.adjusted_mean_position") == "1.2"
  })
}

test "a position that a ranker never displayed counts neither for it nor against it" {
  with_server(() => {
    post_swap_experiment()
    post_traffic("v3", 48, [("gem", 24), ("plain", 3)], depth: 1)

    // The second position's appeal is 5 / 12 under the others: 0.5 + 5 / 12 / 2 / log2(3).
    expect reader().get("/quality?ranker=v3").json_at("rankers.0.adjusted_dcg") == "0.631444"
  })
}
