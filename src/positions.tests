import server/scenarios
import ./scenes {
  book, click, post_search, post_swap_experiment, post_traffic, reader, search_body, site,
  with_server,
}

test "each position's counts are of what was displayed on that device" with scenarios {
  with_server(() => {
    _ = click("s1", "b")
    _ = site()
      .post("/searches", search_body("s1", ["a", "b", "c"]).put("displayed", ["a", "b"]).finish())
    _ = click("s1", "b")
    _ = click("s1", "c")
    _ = site().post("/searches", search_body("s2", ["a"], ranker: "v2").finish())
    _ = book("s2", "a")
    _ = site().post("/searches", search_body("s3", ["a"], device: "mobile-app").finish())

    report = reader().get("/positions?device=mobile")
    expect report.int_at("positions.size") == 2
    expect counts_at(report, 0) == (2, 0, 1) and counts_at(report, 1) == (1, 1, 0)

    // The traveler scrolls down, and the click that was waiting counts.
    _ = post_search("s1", ["a", "b", "c"])
    scrolled = reader().get("/positions?device=mobile")
    expect counts_at(scrolled, 0) == (2, 0, 1) and counts_at(scrolled, 2) == (1, 1, 0)

    expect reader().get("/positions?device=watch").int_at("positions.size") == 0
    expect reader().get("/positions").status() == 400
  })
}

fn counts_at(report: scenarios.Reply, row: Int) -> (Int, Int, Int) {
  (
    report.int_at("positions.{row}.shown"),
    report.int_at("positions.{row}.clicks"),
    report.int_at("positions.{row}.bookings"),
  )
}

test "a position's advantage comes from the listings that moved, on that device" with scenarios {
  with_server(() => {
    post_swap_experiment()
    post_traffic("v1", 2, [("gem", 1), ("plain", 2)], device: "desktop")

    report = reader().get("/positions?device=mobile")
    expect report.json_at("positions.0.advantage") == "1"
    expect report.json_at("positions.1")
      == `{"position":2,"shown":48,"clicks":5,"bookings":0,"shared_listings":2,`
        + `"compared_with":1,"advantage":0.25,"why_not":null}`
    expect report.json_at("positions.2")
      == `{"position":3,"shown":48,"clicks":3,"bookings":0,"shared_listings":0,`
        + `"compared_with":null,"advantage":null,"why_not":"no_shared_listings"}`

    desktop = reader().get("/positions?device=desktop")
    expect desktop.text_at("positions.1.why_not") == "no_shared_listings"
  })
}
