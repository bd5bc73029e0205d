// Helpers for the tests that run the real server.
import json
import server/scenarios { Reply, TestClient, as_user }
import ./main

const site_token = "site-token-for-the-tests"
const reader_token = "reader-token-for-the-tests"

pub fn with_server(scene: fn()) {
  settings = ["SITE_TOKENS=web:{site_token}", "READER_TOKENS=ann:{reader_token}"]
  scenarios.run(main.main, settings: settings, scene)
}

pub fn site() -> TestClient {
  as_user("web").with_header("authorization", "Bearer {site_token}")
}

pub fn reader() -> TestClient {
  as_user("ann").with_header("authorization", "Bearer {reader_token}")
}

// Each is ready for more parameters.
pub const report_paths = [
  "/positions?device=mobile&", "/appeal?device=mobile&", "/quality?", "/dead-ends?",
  "/daily?device=mobile&",
]

// No range, which reads the running totals, and one that counts January 4, 2027 afresh.
pub const both_ways = ["", "since=2027-01-04"]

// Returns a line for each of a report's rows, which has these fields as JSON, with spaces between.
pub fn rows_of(report: Reply, fields: [Str]) -> List<Text> {
  // A report's only list is its rows.
  document = json.parse(report.body)
  for member in document.root().entries() {
    if member.value.json().starts_with("[") {
      return member.value.items().map(row => fields.map(field => row.at(field).json()).join(" "))
    }
  }

  panic("the reply isn't a report")
}

// Returns one field of all the rows, on one line.
pub fn column(report: Reply, field: Str) -> Text { rows_of(report, [field]).join(" ") }

pub fn search_body(
  id: Str,
  results: [Text],
  query: Str = "rome",
  device: Str = "mobile",
  ranker: Str = "v1",
) -> json.Writer {
  json.object()
    .put("id", id)
    .put("query", query)
    .put("device", device)
    .put("ranker", ranker)
    .put("results", results)
}

pub fn post_search(id: Str, results: [Text]) -> Reply {
  site().post("/searches", search_body(id, results).finish())
}

pub fn post_search_at(time: Str, id: Str, results: [Text]) -> Reply {
  site().post("/searches", search_body(id, results).put("time", time).finish())
}

pub fn click(search: Str, listing: Str) -> Reply { post_action("/clicks", search, listing) }

pub fn book(search: Str, listing: Str) -> Reply { post_action("/bookings", search, listing) }

fn post_action(path: Str, search: Str, listing: Str) -> Reply {
  site().post(path, json.object().put("search", search).put("listing", listing).finish())
}

// Posts one ranking several times, on a day of January 2027 or undated. Each listing is clicked in
// as many of those searches as its count says. One with no count isn't displayed.
pub fn post_traffic(
  ranker: Str,
  times: Int,
  ranking: [(Text, Int?)],
  device: Str = "mobile",
  day: Int? = none,
) {
  results = ranking.map(((listing, _)) => listing)
  displayed = ranking.filter(((_, clicks)) => clicks is not none).map(((listing, _)) => listing)
  for n in 0..times {
    id = "{device}-{ranker}-day{day else 0}-{displayed.join("-")}-of{results.size}-{n}"
    var body = search_body(id, results, device: device, ranker: ranker).put("displayed", displayed)
    if day is some(number) {
      body = body.put("time", "2027-01-{number.zero_pad(2)}T12:00:00Z")
    }

    expect site().post("/searches", body.finish()).status() == 201
    for (listing, clicks) in ranking {
      if n < (clicks else 0) { expect click(id, listing).status() == 201 }
    }
  }
}

// On mobile, "gem" is twice as appealing as "plain", and the second position gets a quarter of the
// clicks of the first. So under v1, "plain" gets more clicks. "fixed" is always third.
pub fn post_swap_experiment() {
  post_traffic("v1", 32, [("plain", 8), ("gem", 4), ("fixed", 2)])
  post_traffic("v2", 16, [("gem", 8), ("plain", 1), ("fixed", 1)])
}

// Books "gem" in that experiment's first search under v1.
pub fn book_gem() {
  expect book("mobile-v1-day0-plain-gem-fixed-of3-0", "gem").text_at("status") == "counted"
}

// Posts README.md's example on January 4, 2027.
fn post_example() {
  for n in 1..=4 {
    for body in [
      search_body("a{n}", ["inn", "spa"], "Rome").put("time", "2027-01-04T12:00:00Z"),
      search_body("b{n}", ["spa", "inn"], "Rome", ranker: "v2").put("time", "2027-01-04T12:00:00Z"),
    ] {
      expect site().post("/searches", body.finish()).status() == 201
    }
  }

  for id in ["a1", "a2", "b1"] { expect click(id, "inn").status() == 201 }
  for id in ["a1", "a2", "b1", "b2", "b3", "b4"] { expect click(id, "spa").status() == 201 }
  expect book("b1", "spa").status() == 201
}

// Posts the example, and four searches on the next day that put "spa" third.
pub fn post_three_positions() {
  post_example()
  for n in 1..=4 {
    body = search_body("c{n}", ["hut", "inn", "spa"], "Rome", ranker: "v2")
      .put("time", "2027-01-05T12:00:00Z")
    expect site().post("/searches", body.finish()).status() == 201
  }

  for id in ["c1", "c2", "c3"] { expect click(id, "hut").status() == 201 }
  expect click("c2", "inn").status() == 201 and click("c1", "spa").status() == 201
}

// Posts the example, and four searches for Oslo on the next day in UTC.
pub fn post_two_days() {
  expect click("c1", "loft").status() == 201
  post_example()
  for n in 1..=4 {
    body = oslo_search("c{n}").put("time", "2027-01-04T23:30:00-02:00")
    expect site().post("/searches", body.finish()).status() == 201
  }
}

pub fn oslo_search(id: Str) -> json.Writer {
  search_body(id, ["hut", "loft"], "Oslo", ranker: "v2")
}
