// Works out each reply and report from the plain count and the plain fit, and expects the server's
// to match. Like them, it calls none of the server's code.
import json
import server/scenarios { Reply }
import ./plain_count {
  DayNumber, Page, Post, Showing, Span, click_rate_at, date, devices, fit_of, pages_in, rankers,
  searches_in, searches_with, share, showings_in,
}
import ./plain_fit { Fit }
import ./scenes { book, click, reader, search_body, site }

fn send(post: Post) -> Reply {
  match post {
    :clicked(id, listing) => click(id, listing)
    :booked(id, listing) => book(id, listing)
    :page(page) => {
      var body = search_body(page.id, page.results, page.query, page.device, page.ranker)
      if page.day is some(day) { body = body.put("time", "{date(day)}T12:00:00Z") }
      site().post("/searches", body.put("displayed", page.displayed).finish())
    }
  }
}

// Checks each reply, and returns the posts that were accepted.
pub fn send_all(posts: [Post]) -> List<Post> {
  var accepted = List<Post>()
  for post in posts {
    reply = send(post)
    match post {
      :page(page) => {
        earlier = pages_in(accepted).filter(it => it.id == page.id)
        if earlier.any(it => it.contradicts(page)) {
          expect reply.status() == 409
          continue
        }

        expect reply.status() == if earlier.is_empty() { 201 } else { 200 }
      }
      :clicked(id, listing) | :booked(id, listing) => {
        earlier = pages_in(accepted).filter(it => it.id == id)
        otherwise = if earlier.is_empty() { "awaiting_search" } else { "not_shown" }
        is_shown = earlier.any(it => it.displayed.has(listing))
        expect reply.text_at("status") == if is_shown { "counted" } else { otherwise }
        expect reply.status() == if accepted.has(post) { 200 } else { 201 }
      }
    }

    accepted.push(post)
  }

  accepted
}

fn expect_actions(row: json.Node, showings: [Showing]) {
  expect row.at("clicks").int() == showings.count(it => it.is_clicked)
  expect row.at("bookings").int() == showings.count(it => it.is_booked)
}

// A report rounds to six digits.
fn expect_figure(found: json.Node, wanted: F64?) {
  if wanted is some(exact) {
    expect (found.float() - exact).abs() <= exact * 6e-6
  } else {
    expect found.json() == "null"
  }
}

// `grouped` has the positions that can be compared with any other.
pub fn expect_positions(filters: Str, showings: [Showing], fit: Fit, grouped: [Int]) {
  report = json.parse(reader().get("/positions?{filters}").body)
  rows = report.at("positions").items().list()
  expect rows.map(row => row.at("position").int())
    == Set.of(showings.map(it => it.position)).keys().sorted()

  for row in rows {
    position = row.at("position").int()
    here = showings.filter(it => it.position == position)
    elsewhere = Set.of(showings.filter(it => it.position != position).map(it => it.listing))
    shared = Set.of(here.map(it => it.listing)).intersection(elsewhere).size
    expect row.at("shown").int() == here.size and row.at("shared_listings").int() == shared
    expect_actions(row, here)

    estimate = fit.estimates.get(position)
    obstacle: Text = if grouped.has(position) {
      "not_comparable_with_baseline"
    } else if shared == 0 {
      "no_shared_listings"
    } else {
      "too_few_clicks"
    }

    expect row.at("compared_with").opt_int() == estimate?.compared_with
    expect row.at("why_not").opt_text() == if estimate is none { some(obstacle) } else { none }
    expect_figure(row.at("advantage"), estimate?.advantage)
  }
}

pub fn expect_appeal(filters: Str, showings: [Showing], fit: Fit) {
  report = json.parse(reader().get("/appeal?{filters}").body)
  rows = report.at("listings").items().list()
  expect rows.map(row => row.at("listing").text()).sorted()
    == Set.of(showings.map(it => it.listing)).keys().sorted()

  for row in rows {
    listing = row.at("listing").text()
    own = showings.filter(it => it.listing == listing)
    expect row.at("shown").int() == own.size
    expect_actions(row, own)
    expect_figure(row.at("click_rate"), share(F64(own.count(it => it.is_clicked)), F64(own.size)))

    used = own.filter(it => fit.weight(it.position) is not none)
    exposure = own.filter_map(it => fit.weight(it.position)).sum()
    expect row.at("adjusted_shown").int() == used.size
    expect_figure(row.at("appeal"), share(F64(used.count(it => it.is_clicked)), exposure))
    expect_figure(row.at("booking_appeal"), share(F64(used.count(it => it.is_booked)), exposure))
  }

  expect report.at("baseline_position").opt_int() == fit.baseline
  appeals = rows.map(row => row.at("appeal").opt_float() else -1.0)
  expect every at in 1..appeals.size { appeals[at - 1] >= appeals[at] }
}

fn expect_quality(
  filters: Str,
  searches: Int,
  showings: [Showing],
  on_device: [Showing],
  fit: Fit,
) {
  report = json.parse(reader().get("/quality?{filters}").body)
  rows = report.at("rankers").items().list()
  expect rows.size == min(searches, 1)
  expect_ranker(rows.first() else return, searches, showings, on_device, fit)
}

// Each ranker on each day is taken for a ranker of its own.
fn expect_daily(filters: Str, searches: [Page], on_device: [Showing], fit: Fit) {
  report = json.parse(reader().get("/daily?{filters}").body)
  rows = report.at("days").items().list()
  var seen = 0
  days: List<DayNumber?> = [1, 2, 3, none]
  for day in days {
    for ranker in rankers {
      count = searches.count(it => it.day == day and it.ranker == ranker)
      if count == 0 { continue }
      row = rows[seen]
      expect row.at("day").opt_text() == day.map(it => date(it))
      expect row.at("ranker").text() == ranker
      own = on_device.filter(it => it.search.day == day and it.search.ranker == ranker)
      expect_ranker(row, count, own, on_device, fit)
      seen += 1
    }
  }

  expect rows.size == seen and report.at("total").int() == seen
}

fn expect_ranker(
  row: json.Node,
  searches: Int,
  showings: [Showing],
  on_device: [Showing],
  fit: Fit,
) {
  displayed = searches_with(showings, _ => true)
  clicked = searches_with(showings, it => it.is_clicked)
  booked = searches_with(showings, it => it.is_booked)
  expect row.at("searches").int() == searches
  expect row.at("nothing_displayed").int() == searches - displayed
  expect_actions(row, showings)
  expect_figure(row.at("search_click_rate"), share(F64(clicked), F64(displayed)))
  expect_figure(row.at("search_booking_rate"), share(F64(booked), F64(displayed)))

  used = showings.filter(it => fit.weight(it.position) is not none)

  at_device_rates = used.filter_map(it => click_rate_at(it.position, on_device)).sum()
  standing = share(F64(used.count(it => it.is_clicked)), at_device_rates)

  // Each of the device's showings gets the part of a click that this ranker gets at its position.
  clicks = on_device.filter_map(showing => {
    guess = (try click_rate_at(showing.position, on_device)) * (try standing)
    rate = click_rate_at(showing.position, showings) else guess
    some((F64(showing.position), rate / (try fit.weight(showing.position))))
  })

  gain = clicks.sum(((position, weight)) => weight / (position + 1.0).log2())
  dcg = share(gain, F64(searches_with(on_device, _ => true)))
  mean = share(clicks.sum(((position, weight)) => position * weight), clicks.sum(it => it.1))
  expect row.at("baseline_position").opt_int() == fit.baseline
  expect row.at("adjusted_clicks").int() == used.count(it => it.is_clicked)
  expect_figure(row.at("adjusted_dcg"), if used.is_empty() { none } else { dcg })
  expect_figure(
    row.at("adjusted_mean_position"),
    if used.any(it => it.is_clicked) { mean } else { none },
  )
}

data DeadEnd is json.Json { query: Text, searches: Int, dead_ends: Int, nothing_displayed: Int }

fn expect_dead_ends(filters: Str, searches: [Page], showings: [Showing]) {
  rows = searches.group_by(it => it.query).map((query, group) => {
    own = showings.filter(it => it.search.query == query)
    DeadEnd {
      query,
      searches: group.size,
      dead_ends: group.size - searches_with(own, it => it.is_clicked or it.is_booked),
      nothing_displayed: group.size - searches_with(own, _ => true),
    }
  })

  listed = rows.filter(it => it.dead_ends > 0).sorted_by(it => (-it.dead_ends, it.query[..]))
  expect reader().get("/dead-ends?min_times=1&{filters}").json_at("queries") == json.encode(listed)
}

pub fn expect_reports_to_match(accepted: [Post], span: Span = Span {}) {
  posts = span.posts_among(accepted)
  (searches, showings) = (searches_in(posts), showings_in(posts))
  expect_dead_ends(span.filters(), searches, showings)
  for device in devices {
    on_device = showings.filter(it => it.search.device == device)
    fit = fit_of(on_device)

    chosen = "device={device}&{span.filters()}"
    expect_positions(chosen, on_device, fit, fit.estimates.keys())
    expect_appeal(chosen, on_device, fit)
    expect_daily(chosen, searches.filter(it => it.device == device), on_device, fit)

    for ranker in rankers {
      filters = "{chosen}&ranker={ranker}"
      own = on_device.filter(it => it.search.ranker == ranker)
      count = searches.count(it => it.device == device and it.ranker == ranker)
      expect_appeal(filters, own, fit)
      expect_quality(filters, count, own, on_device, fit)
    }
  }
}
