import random
import server/scenarios { kill, start }
import ./scenes { book, both_ways, click, column, reader, search_body, site, with_server }

with scenarios

fn search(id: Str, query: Str, results: [Text] = ["a"]) {
  expect site().post("/searches", search_body(id, results, query: query).finish()).status() == 201
}

fn dated_search(id: Str, query: Str) {
  body = search_body(id, ["a"], query: query).put("time", "2027-01-04T12:00:00Z")
  expect site().post("/searches", body.finish()).status() == 201
}

fn dead_ends(filters: Str = "") -> scenarios.Reply { reader().get("/dead-ends?{filters}") }

test "a query is listed once it has twice ended without a click, until a late one arrives" {
  with_server(() => {
    search("s1", "Igloo in Rome")
    expect dead_ends().body == `{"queries":[],"next":null}`

    search("s2", " igloo  in rome", [])
    _ = click("s1", "never-shown")
    expect dead_ends().json_at("queries")
      == `[{"query":"igloo in rome","searches":2,"dead_ends":2,"nothing_displayed":1}]`

    _ = click("s1", "a")
    expect dead_ends().int_at("queries.size") == 0
    expect dead_ends("min_times=1").int_at("queries.0.dead_ends") == 1
  })
}

test "a search that led to a booking isn't a dead end" {
  with_server(() => {
    search("s1", "rome")
    _ = book("s1", "a")
    expect dead_ends("min_times=1").int_at("queries.size") == 0
  })
}

test "the worst queries come first, in pages, and mostly successful ones can be left out" {
  with_server(() => {
    for n in 0..2 { search("oslo-{n}", "oslo") }
    for n in 0..4 { search("rome-{n}", "rome") }
    _ = click("rome-0", "a")

    first = dead_ends("limit=1")
    second = dead_ends("limit=1&from={first.text_at("next").percent_encode()}")
    expect first.text_at("queries.0.query") == "rome"
      and second.text_at("queries.0.query") == "oslo"
    expect second.json_at("next") == "null"

    expect dead_ends("min_percent=75").int_at("queries.size") == 2
    expect dead_ends("min_percent=76").json_at("queries") == second.json_at("queries")
    expect dead_ends("min_times=3").json_at("queries") == first.json_at("queries")
    expect dead_ends("min_times=0").status() == 400
  })
}

fn search_three_cities() {
  for query in ["oslo", "paris", "rome"] {
    for n in 0..2 { search("{query}-{n}", query) }
  }
}

fn expect_to_be_refused(from: Str, filters: Str = "") {
  reply = dead_ends("from={from.percent_encode()}&{filters}")
  expect reply.status() == 400 and reply.text_at("field") == "from"
}

test "a from that isn't a page's next is refused" {
  with_server(() => {
    search_three_cities()
    for from in ["junk", "2", "2027/01/05", "20270105", "2027-1-5", "05.01.2027", "2027-01-05"] {
      expect_to_be_refused(from)
    }
  })
}

test "an empty from gives the first page, whose next outlasts more posts and a restart" {
  with_server(() => {
    search_three_cities()
    first = dead_ends("from=&limit=1")
    expect first.text_at("queries.0.query") == "oslo"

    search("oslo-2", "oslo")
    kill()
    start([])
    expect dead_ends("limit=1&from={first.text_at("next")}").text_at("queries.0.query") == "paris"
  })
}

test "a next from a range gives the first page with no range, and so does the reverse" {
  with_server(() => {
    for query in ["oslo", "paris", "rome"] {
      for n in 0..2 { dated_search("{query}-{n}", query) }
    }

    plain = "limit=1&from={dead_ends("limit=1").text_at("next")}"
    ranged = "limit=1&from={dead_ends("limit=1&since=2027-01-04").text_at("next")}"
    kill()
    start([])

    expect column(dead_ends(plain), "query") == `"paris"`
    expect column(dead_ends("{plain}&since=2027-01-04"), "query") == `"oslo"`
    expect column(dead_ends(ranged), "query") == `"oslo"`
    expect column(dead_ends("{ranged}&since=2027-01-04"), "query") == `"paris"`
    expect column(dead_ends("{ranged}&until=2027-01-09"), "query") == `"paris"`
  })
}

type Query = Text where it.size <= 1000

// Each page's `next` has a query in it, so the queries are drawn too.
test "a from is taken just if it's a page's next, with or without a range" (
  queries: [Query; 3],
  other: Query,
  seed: u64,
) {
  set_time_limit(120s)
  var rng = random.new(seed)
  with_server(() => {
    if not other.is_empty() { expect_to_be_refused(other) }
    for n, query in queries[..] + ["oslo", "rome"] { dated_search("s{n}", query) }

    for filters in ["min_times=1", "min_times=1&since=2027-01-04"] {
      all = dead_ends(filters)
      var page = dead_ends("{filters}&limit=1")
      for at in 1..all.int_at("queries.size") {
        next: Text = page.text_at("next")
        cut = rng.between(1, next.size - 1)
        for slip in [next[..cut], next[cut..], "{next} ", "AAAA{next}", "{next}AAAA"] {
          expect_to_be_refused(slip, filters)
        }

        page = dead_ends("{filters}&limit=1&from={next}")
        expect page.json_at("queries.0") == all.json_at("queries.{at}")
      }

      expect page.json_at("next") == "null"
    }
  })
}

test "any kind of space separates a query's words" {
  with_server(() => {
    for n, space in [" ", "\u{3000}", "\u{a0}", " \u{2003}\t"] {
      search("s{n}", "東京{space}ホテル")
    }

    expect dead_ends().json_at("queries")
      == `[{"query":"東京 ホテル","searches":4,"dead_ends":4,"nothing_displayed":0}]`
  })
}

test "a Turkish name is one query in either case" {
  with_server(() => {
    for n, query in ["İstanbul", "istanbul", "DİYARBAKIR", "Diyarbakır"] { search("s{n}", query) }
    expect dead_ends().int_at("queries.size") == 2
    expect dead_ends().text_at("queries.1.query") == "istanbul"
  })
}

test "a query is shown case-folded" {
  with_server(() => {
    for n, query in ["Gießen", "GIESSEN"] { dated_search("s{n}", query) }
    for range in both_ways {
      expect dead_ends(range).json_at("queries")
        == `[{"query":"giessen","searches":2,"dead_ends":2,"nothing_displayed":0}]`
    }
  })
}
