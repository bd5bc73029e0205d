import server/scenarios { Reply, kill, start }
import ./scenes {
  book, click, oslo_search, post_search, post_search_at, post_two_days, reader, rows_of,
  search_body, site, with_server,
}

with scenarios

fn daily(filters: Str = "") -> Reply { reader().get("/daily?device=mobile&{filters}") }

const summary = [
  "day", "ranker", "searches", "clicks", "bookings", "baseline_position", "adjusted_dcg",
  "adjusted_mean_position",
]

test "each day is scored against the whole range" {
  with_server(() => {
    post_two_days()
    report = daily("since=2027-01-04")
    expect report.int_at("total") == 3
    expect rows_of(report, summary) == [
      `"2027-01-04" "v1" 4 4 0 1 1.13093 1.66667`,
      `"2027-01-04" "v2" 4 5 1 1 1.31546 1.33333`,
      `"2027-01-05" "v2" 4 1 0 1 0.315465 2`,
    ]

    expect daily("since=2027-01-04&ranker=v2&offset=1").body
      == `{"total":2,"days":[` + report.json_at("days.2") + "]\}"
    expect daily("since=2027-01-05").body
      == `{"total":1,"days":[{"day":"2027-01-05","device":"mobile","ranker":"v2","searches":4,`
        + `"nothing_displayed":0,"clicks":1,"bookings":0,"search_click_rate":0.25,`
        + `"search_booking_rate":0,"baseline_position":null,"adjusted_clicks":0,`
        + `"adjusted_dcg":null,"adjusted_mean_position":null}]}`
    expect daily("since=2027-01-06").body == `{"total":0,"days":[]}`
  })
}

test "an undated search comes last, and takes its booking with it to its earliest day" {
  with_server(() => {
    post_two_days()
    dated = daily("since=2027-01-04")
    expect site().post("/searches", oslo_search("u1").finish()).status() == 201
    expect book("u1", "hut").status() == 201

    rows = rows_of(daily(), summary)
    expect rows.size == 4 and rows[3] == `null "v2" 1 0 1 1 0 null`
    expect daily("since=2000-01-01").body == dated.body

    for time in ["2027-01-06T00:10:00Z", "2027-01-05T23:59:59.500Z", "2027-01-07T08:00:00Z"] {
      expect site().post("/searches", oslo_search("u1").put("time", time).finish()).status() == 200
    }

    expect site().post("/searches", oslo_search("u1").finish()).status() == 200
    other_ranker =
      oslo_search("u1").put("time", "2027-01-01T00:00:00Z").finish().replace("v2", "v1")
    expect site().post("/searches", other_ranker).status() == 409

    kill()
    start([])
    expect rows_of(daily(), summary)
      == rows_of(dated, summary)[..2] + [`"2027-01-05" "v2" 5 1 1 1 0.252372 2`]
    expect daily("since=2000-01-01").body == daily().body
  })
}

test "days come in pages of the usual sizes" {
  with_server(() => {
    for year in 2000..2100 { _ = post_search_at("{year}-01-01T00:00:00Z", "s{year}", []) }
    _ = post_search_at("2099-12-31T23:59:59Z", "last", [])

    first = daily()
    expect first.int_at("total") == 101 and first.int_at("days.size") == 100
    expect daily("limit=1000").int_at("days.size") == 101
    expect rows_of(daily("offset=100"), summary) == [`"2099-12-31" "v1" 1 0 0 null null null`]
    expect daily("offset=102").body == `{"total":101,"days":[]}`
    for filters in ["limit=0", "limit=1001", "offset=-1"] { expect daily(filters).status() == 400 }
    expect reader().get("/daily").status() == 400
  })
}

test "with no range, an undated search has a row just until it's given a day" {
  with_server(() => {
    (noon, counts) = ("2027-01-04T12:00:00Z", ["day", "searches", "clicks"])
    expect post_search_at(noon, "s1", ["a"]).status() == 201
    for id in ["s1", "s2"] { expect click(id, "a").status() == 201 }
    first = daily()
    expect rows_of(first, counts) == [`"2027-01-04" 1 1`]

    on_tv = search_body("s3", ["a"], device: "tv")
    expect site().post("/searches", on_tv.finish()).status() == 201
    expect daily().body == first.body

    expect post_search("s2", ["a"]).status() == 201
    expect rows_of(daily(), counts) == [`"2027-01-04" 1 1`, "null 1 1"]

    expect post_search_at(noon, "s2", ["a"]).status() == 200
    expect site().post("/searches", on_tv.put("time", noon).finish()).status() == 200
    expect rows_of(daily(), counts) == [`"2027-01-04" 2 2`]
  })
}
