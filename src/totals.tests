import server/scenarios { Reply }
import ./scenes { post_search, post_two_days, reader, report_paths, with_server }

with scenarios

fn get(path: Str) -> Reply { reader().get(path) }

test "which positions are connected, and their advantages, come from just the range" {
  with_server(() => {
    post_two_days()
    expect get("/positions?device=mobile&until=2027-01-04").json_at("positions.1")
      == `{"position":2,"shown":8,"clicks":3,"bookings":0,"shared_listings":2,`
        + `"compared_with":1,"advantage":0.5,"why_not":null}`
    expect get("/positions?device=mobile&since=2027-01-05").json_at("positions.1")
      == `{"position":2,"shown":4,"clicks":1,"bookings":0,"shared_listings":0,`
        + `"compared_with":null,"advantage":null,"why_not":"no_shared_listings"}`

    appeal = get("/appeal?device=mobile&since=2027-01-05")
    expect appeal.json_at("baseline_position") == "null" and appeal.int_at("listings.size") == 2
    for at, listing in ["hut", "loft"] {
      expect appeal.text_at("listings.{at}.listing") == listing
      expect appeal.json_at("listings.{at}.appeal") == "null"
    }

    expect get("/appeal?device=mobile&listing=loft").json_at("listings.0.appeal") == "0.5"

    quality = get("/quality?since=2027-01-04&ranker=v2")
    expect quality.int_at("rankers.0.searches") == 8 and quality.int_at("rankers.0.clicks") == 6
    expect quality.json_at("rankers.0.adjusted_dcg") == "0.815465"
  })
}

test "dead ends are counted, ordered and paged within the range" {
  with_server(() => {
    post_two_days()
    rome = `[{"query":"rome","searches":8,"dead_ends":2,"nothing_displayed":0}]`
    oslo = `[{"query":"oslo","searches":4,"dead_ends":3,"nothing_displayed":0}]`
    expect get("/dead-ends?until=2027-01-04").json_at("queries") == rome
    expect get("/dead-ends?since=2027-01-05").json_at("queries") == oslo

    // Undated dead ends put "rome" first, but not in a range.
    for id in ["u1", "u2"] { _ = post_search(id, ["inn"]) }
    expect get("/dead-ends").text_at("queries.0.query") == "rome"
    expect get("/dead-ends?since=2027-01-04&min_times=3").json_at("queries") == oslo

    first = get("/dead-ends?since=2027-01-04&limit=1")
    second = get("/dead-ends?since=2027-01-04&limit=1&from={first.text_at("next")}")
    expect first.json_at("queries") == oslo and second.json_at("queries") == rome
    expect second.json_at("next") == "null"
  })
}

test "a range with no searches gives an empty report, and empty ends give the whole one" {
  with_server(() => {
    empty = report_paths.map(report => "{get(report).body}")
    post_two_days()
    _ = post_search("u1", ["inn"])

    for at, report in report_paths {
      for range in ["since=2027-01-06", "since=&until=2027-01-03", "until=0001-01-01"] {
        expect get("{report}{range}").body == empty[at]
      }

      expect get("{report}since=&until=").body == get(report).body
    }
  })
}
