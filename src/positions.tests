import server/scenarios
import ./scenes {
  book, click, column, post_search, post_swap_experiment, post_three_positions, post_traffic,
  reader, rows_of, search_body, site, with_server,
}

test "each position's counts are of what was displayed on that device" with scenarios {
  with_server(() => {
    _ = click("s1", "b")
    _ = site()
      .post("/searches", search_body("s1", ["a", "b", "c"]).put("displayed", ["a", "b"]).finish())
    _ = click("s1", "b")
    _ = click("s1", "c")
    _ = site().post("/searches", search_body("s2", ["a"], ranker: "v2").finish())
    _ = book("s2", "a")
    _ = site().post("/searches", search_body("s3", ["a"], device: "mobile-app").finish())

    report = reader().get("/positions?device=mobile")
    counts = ["shown", "clicks", "bookings"]
    expect rows_of(report, counts) == ["2 0 1", "1 1 0"]

    // The traveler scrolls down, and the click that was waiting counts.
    _ = post_search("s1", ["a", "b", "c"])
    scrolled = reader().get("/positions?device=mobile")
    expect rows_of(scrolled, counts) == ["2 0 1", "1 1 0", "1 1 0"]

    expect reader().get("/positions?device=watch").int_at("positions.size") == 0
    expect reader().get("/positions").status() == 400
  })
}

test "a position's advantage comes from the listings that moved, on that device" with scenarios {
  with_server(() => {
    post_swap_experiment()
    post_traffic("v1", 2, [("gem", 1), ("plain", 2)], device: "desktop")

    report = reader().get("/positions?device=mobile")
    expect report.json_at("positions.0.advantage") == "1"
    expect report.json_at("positions.1")
      == `{"position":2,"shown":48,"clicks":5,"bookings":0,"shared_listings":2,`
        + `"compared_with":1,"advantage":0.25,"why_not":null}`
    expect report.json_at("positions.2")
      == `{"position":3,"shown":48,"clicks":3,"bookings":0,"shared_listings":0,`
        + `"compared_with":null,"advantage":null,"why_not":"no_shared_listings"}`

    desktop = reader().get("/positions?device=desktop")
    expect desktop.text_at("positions.1.why_not") == "no_shared_listings"
  })
}

fn positions_of(filters: Str) -> scenarios.Reply {
  reader().get("/positions?device=mobile{filters}")
}

test "the same rows are compared with the baseline that the reader chooses" with scenarios {
  with_server(() => {
    post_three_positions()
    for same in ["&baseline=1", "&baseline="] {
      expect positions_of(same).body == positions_of("").body
    }

    for (baseline, advantages) in [(1, "1 0.5 0.25"), (2, "2 1 0.5"), (3, "4 2 1")] {
      report = positions_of("&baseline={baseline}")
      expect column(report, "position") == "1 2 3"
      expect column(report, "advantage") == advantages
      expect column(report, "compared_with") == "{baseline} {baseline} {baseline}"
      expect column(report, "shown") == "12 12 4"
      expect column(report, "clicks") == "9 4 1"
      expect column(report, "bookings") == "1 0 0"
    }

    expect column(positions_of("&baseline=2&until=2027-01-04"), "advantage") == "2 1"

    // Position 3 was first displayed on the next day.
    expect column(positions_of("&baseline=3&until=2027-01-04"), "advantage") == "null null"
  })
}

test "a row that can't be compared with the baseline says why not" with scenarios {
  with_server(() => {
    post_swap_experiment()
    expect column(positions_of("&baseline=2"), "advantage") == "4 1 null"

    // Position 3 shares no listing, and 500 was never displayed.
    for baseline in [3, 500] {
      report = positions_of("&baseline={baseline}")
      expect column(report, "advantage") == "null null null"
      expect column(report, "compared_with") == "null null null"
      expect column(report, "why_not")
        == `"not_comparable_with_baseline" "not_comparable_with_baseline" "no_shared_listings"`
    }
  })
}

test "an advantage over the baseline is rounded only once" with scenarios {
  with_server(() => {
    post_traffic("v1", 3, [("a", 3), ("b", 2)])
    post_traffic("v2", 3, [("b", 3), ("a", 2)])
    post_traffic("v3", 7, [("c", 0), ("d", 0), ("a", 1)])
    expect column(positions_of(""), "advantage") == "1 0.666667 0.142857"

    // 0.142857 / 0.666667 would be 0.214285.
    expect column(positions_of("&baseline=2"), "advantage") == "1.5 1 0.214286"
  })
}
