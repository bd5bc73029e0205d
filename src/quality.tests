import server/scenarios
import ./scenes {
  book, click, post_search, post_swap_experiment, post_traffic, reader, search_body, site,
  with_server,
}

with scenarios

test "the ranker that puts the better listing first scores higher" {
  with_server(() => {
    post_swap_experiment()
    _ = book("mobile-v1-0", "gem")
    expect post_search("no-results", []).status() == 201

    // Under v1, the first position has an appeal of 0.25, and the second 0.5. So the DCG is
    // 0.25 + 0.5 / log2(3). Under v2 they're the other way around.
    report = reader().get("/quality")
    expect report.json_at("rankers.0")
      == `{"device":"mobile","ranker":"v1","searches":33,"nothing_displayed":1,"clicks":14,`
        + `"bookings":1,"search_click_rate":0.25,"search_booking_rate":0.03125,`
        + `"baseline_position":1,"adjusted_clicks":12,"adjusted_dcg":0.565465,`
        + `"adjusted_mean_position":1.66667}`
    expect report.json_at("rankers.1.adjusted_dcg") == "0.657732"
    expect report.json_at("rankers.1.adjusted_mean_position") == "1.33333"

    // A filter doesn't take away the evidence that other rankers give.
    expect reader().get("/quality?ranker=v2").json_at("rankers")
      == "[{report.json_at("rankers.1")}]"
  })
}

test "a device doesn't borrow another's advantages" {
  with_server(() => {
    post_swap_experiment()
    post_traffic("v1", 2, [("gem", 1), ("plain", 1)], device: "desktop")
    expect reader().get("/quality").int_at("rankers.size") == 3

    report = reader().get("/quality?device=desktop")
    expect report.int_at("rankers.size") == 1
    expect report.json_at("rankers.0.search_click_rate") == "0.5"
    for figure in ["baseline_position", "adjusted_dcg", "adjusted_mean_position"] {
      expect report.json_at("rankers.0.{figure}") == "null"
    }
  })
}

test "a ranker that has displayed nothing has no rates" {
  with_server(() => {
    _ = post_search("no-results", [])
    expect reader().get("/quality").json_at("rankers.0.search_click_rate") == "null"
  })
}

test "the better ranker still scores higher when its travelers don't scroll" {
  with_server(() => {
    post_swap_experiment()
    post_traffic("v2", 48, [("gem", 24), ("plain", 3), ("fixed", 3)], depth: 1)

    // Half of the device's searches displayed the second position. So the DCG is
    // 0.25 + 0.5 / 2 / log2(3) under v1, and 0.5 + 0.25 / 2 / log2(3) under v2.
    report = reader().get("/quality")
    expect [0, 1].map(n => "{report.json_at("rankers.{n}.adjusted_dcg")}")
      == ["0.407732", "0.578866"]
    expect report.json_at("rankers.0.adjusted_mean_position") == "1.5"
    expect report.json_at("rankers.1.adjusted_mean_position") == "1.2"
  })
}

test "where a ranker displayed nothing, it gets the device's rate times its standing" {
  with_server(() => {
    post_swap_experiment()
    post_traffic("v3", 48, [("gem", 24), ("plain", 3)], depth: 1)

    // At the device's rate it would have had 20 clicks, so its standing is 1.2. The second
    // position's appeal is 5 / 12 under the others: 0.5 + 1.2 * 5 / 12 / 2 / log2(3).
    expect reader().get("/quality?ranker=v3").json_at("rankers.0.adjusted_dcg") == "0.657732"
  })
}

// Posts one ranking on a day of January 2027. `clicks` has a count for each displayed result.
fn post_on(day: Int, ranker: Str, times: Int, results: [Text], clicks: [Int]) {
  for n in 0..times {
    id = "{day}-{ranker}-{results[0]}-{n}"
    body = search_body(id, results, ranker: ranker)
      .put("displayed", results[..clicks.size])
      .put("time", "2027-01-0{day}T12:00:00Z")
    expect site().post("/searches", body.finish()).status() == 201
    for at, count in clicks {
      if n < count { expect click(id, results[at]).status() == 201 }
    }
  }
}

// Position 2's advantage is 0.5, and "fair" gets 6 clicks in 10 at position 1.
fn post_poor_and_fair() {
  post_on(4, "poor", 20, ["x", "y"], [2, 1])
  post_on(4, "poor", 20, ["y", "x"], [2, 1])
  post_on(4, "fair", 10, ["c", "d"], [6, 3])
}

fn scores(path: Str) -> List<Text> {
  report = reader().get(path)
  rows = if path.starts_with("/daily") { "days" } else { "rankers" }
  List.filled_by(report.int_at("{rows}.size"), at => {
    ["ranker", "adjusted_dcg", "adjusted_mean_position"]
      .map(field => report.json_at("{rows}.{at}.{field}").replace(`"`, ""))
      .join(" ")
  })
}

const good_leads: List<Text> = [
  "fair 0.915465 1.45455",
  "good 1.08041 1.35714",
  "poor 0.152577 1.45455",
]

test "a ranker that's best where it displayed isn't marked down where it didn't" {
  results: List<Text> = ["a", "b"]
  with_server(() => {
    post_poor_and_fair()
    post_on(4, "good", 10, results[..each(1, 2)], [8])
    expect scores("/quality") == good_leads
    expect scores("/daily?device=mobile") == good_leads

    good = reader().get("/quality?ranker=good")
    expect good.int_at("rankers.0.clicks") == 8 and good.int_at("rankers.0.adjusted_clicks") == 8
  })
}

test "rankers that displayed every position are scored by just their own clicks" {
  with_server(() => {
    post_poor_and_fair()
    post_on(4, "good", 10, ["a", "b"], [8, 4])
    expect scores("/quality") == ["fair 0.978558 1.5", "good 1.30474 1.5", "poor 0.163093 1.5"]
  })
}

test "a ranker with no clicks scores 0, and each of a ranker's days has its own standing" {
  with_server(() => {
    post_poor_and_fair()
    post_on(4, "good", 10, ["a", "b"], [8])
    post_on(5, "fair", 10, ["c", "d"], [3])
    post_on(5, "none", 10, ["e", "f"], [0])

    expect scores("/quality")
      == ["fair 0.686599 1.45455", "good 1.04035 1.32258", "none 0 null", "poor 0.139433 1.38462"]
    expect scores("/daily?device=mobile") == [
      "fair 0.836599 1.38462",
      "good 1.04035 1.32258",
      "poor 0.139433 1.38462",
      "fair 0.390133 1.32258",
      "none 0 null",
    ]

    expect scores("/quality?until=2027-01-04") == good_leads
    expect scores("/daily?device=mobile&until=2027-01-04") == good_leads
  })
}
