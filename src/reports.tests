// What the reports do with their parameters.
import server/scenarios { Reply }
import ./scenes { post_search, reader, report_paths, with_server }

with scenarios

fn get(path: Str) -> Reply { reader().get(path) }

fn expect_to_be_refused(path: Str, field: Str) {
  refused = get(path)
  expect refused.status() == 400 and refused.text_at("field") == field
}

test "a bad date, or a range that ends before it begins, is refused" {
  with_server(() => {
    for report in report_paths {
      for range in [
        "since=2027-02-30", "until=2027-1-5", "since=2027-01-05T00:00:00Z", "until=today",
        "since=2027-01-05&until=2027-01-04", "since=2027-01-04&since=2027-01-05",
      ] {
        expect get("{report}{range}").status() == 400
      }

      expect get("{report}since=2027-01-05&until=2027-01-05").status() == 200
    }
  })
}

test "a slip can't pass for a range" {
  with_server(() => {
    for report in report_paths {
      for slip in ["to=2027-01-05", "from=2027-01-05", "Since=2027-01-05", "to=", "2027-01-05"] {
        expect get("{report}{slip}").status() == 400
      }
    }

    for path in [
      "/positions?device=mobile&ranker=v1", "/quality?limit=1", "/dead-ends?device=mobile",
      "/dead-ends?from=2027-02-30", "/dead-ends?from=2027-01-05T00:00:00Z",
    ] {
      expect get(path).status() == 400
    }

    expect_to_be_refused("/quality?to=2027-01-05", "to")
    expect_to_be_refused("/dead-ends?from=2027-01-05", "from")
  })
}

test "each report takes all of its own parameters" {
  with_server(() => {
    for path in [
      "/positions?device=mobile",
      "/appeal?device=mobile&ranker=v1&listing=inn&min_shown=1&offset=0&limit=1",
      "/quality?device=mobile&ranker=v1",
      "/dead-ends?min_times=1&min_percent=1&from=&limit=1",
      "/daily?device=mobile&ranker=v1&offset=0&limit=1",
    ] {
      expect get("{path}&%73ince=2027-01-04&until=2027-01-05").status() == 200
    }
  })
}

test "a baseline has to be a position, and the reports on rankers and queries take none" {
  with_server(() => {
    for report in ["/positions", "/appeal"] {
      for baseline in ["0", "501", "-1", "2.5", "top"] {
        expect_to_be_refused("{report}?device=mobile&baseline={baseline}", "baseline")
      }
    }

    for report in ["/quality?", "/daily?device=mobile&", "/dead-ends?"] {
      expect_to_be_refused("{report}baseline=2", "baseline")
    }
  })
}

test "a stray parameter is named before a bad range, and that before a bad from" {
  with_server(() => {
    backward = "since=2027-01-05&until=2027-01-04"
    for report in report_paths { expect_to_be_refused("{report}to=1&{backward}", "to") }
    expect_to_be_refused("/dead-ends?from=junk&{backward}", "since")
  })
}

test "a lookup isn't a report, so it ignores a stray parameter" {
  with_server(() => {
    expect post_search("s1", ["a"]).status() == 201
    for path in ["/searches/s1?to=1", "/searches?id=s1&to=1"] { expect get(path).status() == 200 }
  })
}
