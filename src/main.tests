// These tests run the real server on a simulated network, disk and clock.
import tasks
import server/scenarios { Reply, anonymous, move_clock, power_loss, start }
import ./scenes {
  book, click, post_search, post_search_at, reader, rows_of, search_body, site, with_server,
}

with scenarios

test "a search outlasts a power failure, and can be extended but not changed" {
  with_server(() => {
    expect post_search("s1", ["a", "b"]).status() == 201
    power_loss()
    start([])
    expect post_search("s1", ["a", "b", "c"]).status() == 200
    expect post_search("s1", ["b", "a"]).text_at("error") == "different_search"
  })
}

test "a search that makes no sense is refused" {
  with_server(() => {
    expect post_search("s1", ["a", "b", "a"]).status() == 400
    expect post_search("s1", ["a", ""]).status() == 400
    expect post_search("", ["a"]).status() == 400
    expect post_search("s1", List.filled_by(501, n => "h{n}")).status() == 400

    stray = search_body("s1", ["a"]).put("displayed", ["b"]).finish()
    expect site().post("/searches", stray).text_at("field") == "displayed"
    expect site().post("/searches", stray.replace(`["b"]`, "null")).status() == 400

    expect post_search("s1", List.filled_by(500, n => "h{n}")).status() == 201
  })
}

fn day_of(id: Str) -> Text { reader().get("/searches/{id}").json_at("search.day") }

test "a search's day is the earliest that an accepted post gave" {
  with_server(() => {
    expect post_search("u1", ["a"]).status() == 201 and day_of("u1") == "null"
    expect post_search_at("2027-01-06T00:10:00Z", "u1", ["a"]).status() == 200
    expect day_of("u1") == `"2027-01-06"`

    for time in ["2027-01-05T23:59:59.500Z", "2027-01-07T08:00:00Z"] {
      expect post_search_at(time, "u1", ["a"]).status() == 200 and day_of("u1") == `"2027-01-05"`
    }

    expect post_search("u1", ["a"]).status() == 200
    expect post_search_at("2027-01-01T00:00:00Z", "u1", ["b"]).status() == 409
    power_loss()
    start([])
    expect day_of("u1") == `"2027-01-05"`
  })
}

test "a post with a bad time saves nothing" {
  with_server(() => {
    for time in ["2027-01-05", "2027-01-05T10:00:00", "2000-01-01T00:30:00+01:00", ""] {
      refused = post_search_at(time, "s1", ["a"])
      expect refused.status() == 400 and refused.text_at("field") == "time"
    }

    for value in ["null", "1799000000"] {
      body = search_body("s1", ["a"]).put("time", "?").finish().replace(`"?"`, value)
      expect site().post("/searches", body).status() == 400
    }

    for path in ["/clicks", "/bookings"] {
      action = `{"search":"s1","listing":"a","time":"2027-01-05T10:00:00Z"}`
      expect site().post(path, action).status() == 400
    }

    expect reader().get("/searches/s1").status() == 404
  })
}

test "only the site can post, and only readers can read" {
  with_server(() => {
    body = search_body("s1", ["a"]).finish()
    stranger = anonymous().with_header("authorization", "Bearer [REDACTED]")
    expect anonymous().post("/searches", body).status() == 401
    expect stranger.post("/searches", body).status() == 401
    expect reader().post("/searches", body).status() == 403
    expect site().post("/searches", body).status() == 201

    for path in ["/clicks", "/bookings"] {
      action = `{"search":"s1","listing":"a"}`
      expect anonymous().post(path, action).status() == 401
      expect reader().post(path, action).status() == 403
    }

    for path in [
      "/searches/s1", "/searches?id=s1", "/positions?device=mobile", "/appeal?device=mobile",
      "/quality", "/dead-ends", "/daily?device=mobile",
    ] {
      expect anonymous().get(path).status() == 401
      expect site().get(path).status() == 403
      expect reader().get(path).status() == 200
    }
  })
}

test "clicks and bookings are joined, whether they come first or much later" {
  with_server(() => {
    expect reader().get("/searches/eu%2F1").status() == 404
    expect click("eu/1", "b").text_at("status") == "awaiting_search"
    expect reader().get("/searches/eu%2F1").body
      == `{"search":null,"uncounted_clicks":["b"],"uncounted_bookings":[]}`

    body = search_body("eu/1", ["a", "b", "c"]).put("displayed", ["a", "b"]).finish()
    expect site().post("/searches", body).status() == 201
    expect click("eu/1", "c").text_at("status") == "not_shown"
    expect click("eu/1", "z").text_at("status") == "not_shown"

    move_clock(24h * 400)
    expect book("eu/1", "b").text_at("status") == "counted"

    joined = reader().get("/searches/eu%2F1")
    expect joined.json_at("search.results.1")
      == `{"position":2,"listing":"b","displayed":true,"clicked":true,"booked":true}`
    expect joined.json_at("search.results.2")
      == `{"position":3,"listing":"c","displayed":false,"clicked":false,"booked":false}`
    expect joined.json_at("uncounted_clicks") == `["c","z"]`
  })
}

test "a search and two copies of its click may arrive at the same time" {
  with_server(() => {
    statuses = simulate(only: [], () => tasks.map_index(3, n => {
      if n == 0 { post_search("s1", ["a"]).status() } else { click("s1", "a").status() }
    }))

    expect statuses[0] == 201 and statuses[1..].sorted() == [200, 201]
    expect reader().get("/searches/s1").json_at("search.results.0.clicked") == "true"
  })
}

test "of two searches that race for an id, just the one that's accepted counts" {
  with_server(() => {
    _ = click("s1", "a")
    replies = simulate(only: [], () => tasks.map_index(4, n => match n {
      0 => post_search("s1", ["a", "b"])
      1 => post_search("s1", ["b", "a"])
      2 => post_search("s2", ["a", "b"])
      else => click("s2", "a")
    }))

    statuses = replies.map(reply => reply.status())
    expect statuses[..2].sorted() == [201, 409] and statuses[2..] == [201, 201]

    report = reader().get("/positions?device=mobile")
    for at, clicks in if statuses[0] == 201 { [2, 0] } else { [1, 1] } {
      expect report.int_at("positions.{at}.shown") == 2
      expect report.int_at("positions.{at}.clicks") == clicks
    }

    expect reader().get("/quality").int_at("rankers.0.searches") == 2
  })
}

fn daily(range: Str) -> Reply { reader().get("/daily?device=mobile&{range}") }

// Each row is a day with its searches, clicks and bookings.
fn expect_days(range: Str, rows: [Text]) {
  report = daily(range)
  expect rows_of(report, ["day", "searches", "clicks", "bookings"]) == rows
  expect report.int_at("total") == rows.size
}

test "a search is on just one day while its times race with a click and a report" {
  with_server(() => {
    _ = post_search_at("2027-01-07T12:00:00Z", "s1", ["a"])
    _ = simulate(only: [], () => tasks.map_index(4, n => match n {
      0 => expect post_search_at("2027-01-05T12:00:00Z", "s1", ["a"]).status() == 200
      1 => expect post_search_at("2027-01-06T12:00:00Z", "s1", ["a"]).status() == 200
      2 => expect click("s1", "a").status() == 201
      else => expect daily("since=2027-01-01").int_at("total") == 1
    }))

    expect_days("since=2027-01-01", [`"2027-01-05" 1 1 0`])
    expect_days("since=2027-01-06", [])
  })
}

// This runs many times, with a crash, a power loss or a disk fault at each write in turn.
test "whatever fails, what was acknowledged is kept, and a retry doesn't count twice" {
  with_server(() => {
    _ = click("s1", "a")
    (posted, booked) = simulate(() => (post_search("s1", ["a"]), book("s1", "a")))

    // A repeat gets 200, which shows that the first was saved.
    posted_again = post_search("s1", ["a"])
    booked_again = book("s1", "a")
    if posted.end is :status(201) { expect posted_again.status() == 200 }
    if booked.end is :status(201) { expect booked_again.status() == 200 }

    report = reader().get("/positions?device=mobile")
    for count in ["shown", "clicks", "bookings"] {
      expect report.int_at("positions.0.{count}") == 1
    }
  })
}

test "whatever fails, the totals by query and ranker agree with what was saved" {
  with_server(() => {
    for id in ["s1", "s2"] { _ = post_search(id, ["a"]) }
    _ = simulate(() => click("s1", "a"))

    is_saved = reader().get("/searches/s1").json_at("search.results.0.clicked") == "true"
    report = reader().get("/dead-ends?min_times=1")
    expect report.int_at("queries.0.searches") == 2
    expect report.int_at("queries.0.dead_ends") == if is_saved { 1 } else { 2 }
    expect reader().get("/quality").json_at("rankers.0.search_click_rate")
      == if is_saved { "0.5" } else { "0" }
  })
}

test "whatever fails, a search that moves is on just one day, with its click and its booking" {
  with_server(() => {
    _ = (post_search_at("2027-01-07T12:00:00Z", "s1", ["a"]), click("s1", "a"), book("s1", "a"))
    moved = simulate(() => post_search_at("2027-01-05T12:00:00Z", "s1", ["a"]))

    day = reader().get("/searches/s1").text_at("search.day")
    if moved.end is :status(200) { expect day == "2027-01-05" }
    expect_days("since=2027-01-01", ["\"{day}\" 1 1 1"])
    expect_days("since={day}&until={day}", ["\"{day}\" 1 1 1"])
  })
}

test "the server won't start with a reader's token that could also post" {
  shared = [
    "SITE_TOKENS=web:one-token-for-both-lists", "READER_TOKENS=ann:one-token-for-both-lists",
  ]
  scenarios.run(main, autostart: false, settings: shared, () => {
    expect scenarios.start_command("").wait_for_exit(5s) == 2
  })
}
