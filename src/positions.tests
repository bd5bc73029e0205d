import server/scenarios
import ./scenes { book, click, post_search, reader, search_body, site, with_server }

test "each position's counts are of what was displayed on that device" with scenarios {
  with_server(() => {
    _ = click("s1", "b")
    _ = site()
      .post("/searches", search_body("s1", ["a", "b", "c"]).put("displayed", ["a", "b"]).finish())
    _ = click("s1", "b")
    _ = click("s1", "c")
    _ = site().post("/searches", search_body("s2", ["a"], ranker: "v2").finish())
    _ = book("s2", "a")
    _ = site().post("/searches", search_body("s3", ["a"], device: "mobile-app").finish())

    report = reader().get("/positions?device=mobile")
    expect report.int_at("positions.size") == 2
    expect counts_at(report, 0) == (2, 0, 1) and counts_at(report, 1) == (1, 1, 0)

    // The traveler scrolls down, and the click that was waiting counts.
    _ = post_search("s1", ["a", "b", "c"])
    scrolled = reader().get("/positions?device=mobile")
    expect counts_at(scrolled, 0) == (2, 0, 1) and counts_at(scrolled, 2) == (1, 1, 0)

    expect reader().get("/positions?device=watch").int_at("positions.size") == 0
    expect reader().get("/positions").status() == 400
  })
}

fn counts_at(report: scenarios.Reply, row: Int) -> (Int, Int, Int) {
  (
    report.int_at("positions.{row}.shown"),
    report.int_at("positions.{row}.clicks"),
    report.int_at("positions.{row}.bookings"),
  )
}
