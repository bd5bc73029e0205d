// Sends the server generated posts, in any order and with repeats and contradictions, and compares
// its replies and reports with a plain count and a plain fit of those posts. Both are written from
// the spec, and call none of the server's code.
import json
import random
import server/scenarios { Reply }
import ./plain_fit { Fit, Sighting }
import ./scenes { book, click, reader, search_body, site, with_server }

// One name begins with another, so that a report can't pass by matching a prefix.
const devices: List<Text> = ["mobile", "mobile-app", "desktop"]
const rankers: List<Text> = ["v1", "v2"]

data Page {
  id: Text,
  query: Text,
  device: Text,
  ranker: Text,
  results: List<Text>,
  displayed: List<Text>,
  day: DayNumber?,
}

// A day of January 2027.
type DayNumber = Int where 1 <= it <= 3

fn date(day: DayNumber) -> Text { "2027-01-0{day}" }

type Post = page(Page) | clicked(Text, Text) | booked(Text, Text)

fn send(post: Post) -> Reply {
  match post {
    :clicked(id, listing) => click(id, listing)
    :booked(id, listing) => book(id, listing)
    :page(page) => {
      var body = search_body(page.id, page.results, page.query, page.device, page.ranker)
      if page.day is some(day) { body = body.put("time", "{date(day)}T12:00:00Z") }
      site().post("/searches", body.put("displayed", page.displayed).finish())
    }
  }
}

fn pages_in(posts: [Post]) -> List<Page> {
  posts.filter_map(post => if post is :page(page) { some(page) } else { none })
}

fn Page.contradicts(self, other: Page) -> Bool {
  if (@query, @device, @ranker) != (other.query, other.device, other.ranker) { return true }
  any at in 0..min(@results.size, other.results.size) { @results[at] != other.results[at] }
}

// Checks each reply, and returns the posts that were accepted.
fn send_all(posts: [Post]) -> List<Post> {
  var accepted = List<Post>()
  for post in posts {
    reply = send(post)
    match post {
      :page(page) => {
        earlier = pages_in(accepted).filter(it => it.id == page.id)
        if earlier.any(it => it.contradicts(page)) {
          expect reply.status() == 409
          continue
        }

        expect reply.status() == if earlier.is_empty() { 201 } else { 200 }
      }
      :clicked(id, listing) | :booked(id, listing) => {
        earlier = pages_in(accepted).filter(it => it.id == id)
        otherwise = if earlier.is_empty() { "awaiting_search" } else { "not_shown" }
        is_shown = earlier.any(it => it.displayed.has(listing))
        expect reply.text_at("status") == if is_shown { "counted" } else { otherwise }
        expect reply.status() == if accepted.has(post) { 200 } else { 201 }
      }
    }

    accepted.push(post)
  }

  accepted
}

// Returns the longest page of each search, with the earliest day of any.
fn searches_in(posts: [Post]) -> List<Page> {
  pages_in(posts).group_by(it => it.id).values().map(pages => {
    longest = pages.max_by(it => it.results.size) else panic("a group has a member")
    Page { ..longest, day: pages.filter_map(it => it.day).min() }
  })
}

// Its ends are included. With neither, it has every post.
data Span { since: DayNumber? = none, until: DayNumber? = none }

fn Span.filters(self) -> Text {
  "since={@since.map(it => date(it)) else ""}&until={@until.map(it => date(it)) else ""}"
}

// Returns the posts of the searches that are dated in this span, with their clicks and bookings.
fn Span.posts_among(self, posts: [Post]) -> List<Post> {
  if self == Span {} { return copy posts }
  chosen = searches_in(posts)
    .filter(it => it.day is some(day) and (@since else 1) <= day <= (@until else 3))
    .map(it => it.id)

  posts.filter(post => match post {
    :page(page) => chosen.has(page.id)
    :clicked(id, _) | :booked(id, _) => chosen.has(id)
  })
}

fn made_up_span(edit rng: random.Rng) -> Span {
  since = 1 + rng.below(3)
  until = max(since, 1 + rng.below(3))
  [Span { since }, Span { until }, Span { since, until }][rng.below(3)]
}

data Showing { search: Page, listing: Text, position: Int, is_clicked: Bool, is_booked: Bool }

fn showings_in(posts: [Post]) -> List<Showing> {
  pages = pages_in(posts)
  var showings = List<Showing>()
  for search in searches_in(posts) {
    for at, listing in search.results {
      if not pages.any(it => it.id == search.id and it.displayed.has(listing)) { continue }
      is_clicked = posts.has(:clicked(search.id, listing))
      is_booked = posts.has(:booked(search.id, listing))
      showings.push(Showing { search, listing, position: at + 1, is_clicked, is_booked })
    }
  }

  showings
}

fn expect_actions(row: json.Node, showings: [Showing]) {
  expect row.at("clicks").int() == showings.count(it => it.is_clicked)
  expect row.at("bookings").int() == showings.count(it => it.is_booked)
}

// A report rounds to six digits.
fn expect_figure(found: json.Node, wanted: F64?) {
  if wanted is some(exact) {
    expect (found.float() - exact).abs() <= exact * 6e-6
  } else {
    expect found.json() == "null"
  }
}

fn share(part: F64, whole: F64) -> F64? {
  if whole == 0.0 { none } else { part / whole }
}

fn fit_of(showings: [Showing], baseline: Int? = none) -> Fit {
  seen = showings.map(it => Sighting {
    listing: it.listing,
    position: it.position,
    is_clicked: it.is_clicked,
  })

  plain_fit.of(seen, baseline)
}

// `grouped` has the positions that can be compared with any other.
fn expect_positions(filters: Str, showings: [Showing], fit: Fit, grouped: [Int]) {
  report = json.parse(reader().get("/positions?{filters}").body)
  rows = report.at("positions").items().list()
  expect rows.map(row => row.at("position").int())
    == Set.of(showings.map(it => it.position)).keys().sorted()

  for row in rows {
    position = row.at("position").int()
    here = showings.filter(it => it.position == position)
    elsewhere = Set.of(showings.filter(it => it.position != position).map(it => it.listing))
    shared = Set.of(here.map(it => it.listing)).intersection(elsewhere).size
    expect row.at("shown").int() == here.size and row.at("shared_listings").int() == shared
    expect_actions(row, here)

    estimate = fit.estimates.get(position)
    obstacle: Text = if grouped.has(position) {
      "not_comparable_with_baseline"
    } else if shared == 0 {
      "no_shared_listings"
    } else {
      "too_few_clicks"
    }

    expect row.at("compared_with").opt_int() == estimate?.compared_with
    expect row.at("why_not").opt_text() == if estimate is none { some(obstacle) } else { none }
    expect_figure(row.at("advantage"), estimate?.advantage)
  }
}

fn expect_appeal(filters: Str, showings: [Showing], fit: Fit) {
  report = json.parse(reader().get("/appeal?{filters}").body)
  rows = report.at("listings").items().list()
  expect rows.map(row => row.at("listing").text()).sorted()
    == Set.of(showings.map(it => it.listing)).keys().sorted()

  for row in rows {
    listing = row.at("listing").text()
    own = showings.filter(it => it.listing == listing)
    expect row.at("shown").int() == own.size
    expect_actions(row, own)
    expect_figure(row.at("click_rate"), share(F64(own.count(it => it.is_clicked)), F64(own.size)))

    used = own.filter(it => fit.weight(it.position) is not none)
    exposure = own.filter_map(it => fit.weight(it.position)).sum()
    expect row.at("adjusted_shown").int() == used.size
    expect_figure(row.at("appeal"), share(F64(used.count(it => it.is_clicked)), exposure))
    expect_figure(row.at("booking_appeal"), share(F64(used.count(it => it.is_booked)), exposure))
  }

  expect report.at("baseline_position").opt_int() == fit.baseline
  appeals = rows.map(row => row.at("appeal").opt_float() else -1.0)
  expect every at in 1..appeals.size { appeals[at - 1] >= appeals[at] }
}

fn searches_with(showings: [Showing], test: fn(Showing) -> Bool) -> Int {
  Set.of(showings.filter(test).map(it => it.search.id)).size
}

fn click_rate_at(position: Int, showings: [Showing]) -> F64? {
  here = showings.filter(it => it.position == position)
  share(F64(here.count(it => it.is_clicked)), F64(here.size))
}

fn expect_quality(
  filters: Str,
  searches: Int,
  showings: [Showing],
  on_device: [Showing],
  fit: Fit,
) {
  report = json.parse(reader().get("/quality?{filters}").body)
  rows = report.at("rankers").items().list()
  expect rows.size == min(searches, 1)
  expect_ranker(rows.first() else return, searches, showings, on_device, fit)
}

// Each ranker on each day is taken for a ranker of its own.
fn expect_daily(filters: Str, searches: [Page], on_device: [Showing], fit: Fit) {
  report = json.parse(reader().get("/daily?{filters}").body)
  rows = report.at("days").items().list()
  var seen = 0
  days: List<DayNumber?> = [1, 2, 3, none]
  for day in days {
    for ranker in rankers {
      count = searches.count(it => it.day == day and it.ranker == ranker)
      if count == 0 { continue }
      row = rows[seen]
      expect row.at("day").opt_text() == day.map(it => date(it))
      expect row.at("ranker").text() == ranker
      own = on_device.filter(it => it.search.day == day and it.search.ranker == ranker)
      expect_ranker(row, count, own, on_device, fit)
      seen += 1
    }
  }

  expect rows.size == seen and report.at("total").int() == seen
}

fn expect_ranker(
  row: json.Node,
  searches: Int,
  showings: [Showing],
  on_device: [Showing],
  fit: Fit,
) {
  displayed = searches_with(showings, _ => true)
  clicked = searches_with(showings, it => it.is_clicked)
  booked = searches_with(showings, it => it.is_booked)
  expect row.at("searches").int() == searches
  expect row.at("nothing_displayed").int() == searches - displayed
  expect_actions(row, showings)
  expect_figure(row.at("search_click_rate"), share(F64(clicked), F64(displayed)))
  expect_figure(row.at("search_booking_rate"), share(F64(booked), F64(displayed)))

  used = showings.filter(it => fit.weight(it.position) is not none)

  at_device_rates = used.filter_map(it => click_rate_at(it.position, on_device)).sum()
  standing = share(F64(used.count(it => it.is_clicked)), at_device_rates)

  // Each of the device's showings gets the part of a click that this ranker gets at its position.
  clicks = on_device.filter_map(showing => {
    guess = (try click_rate_at(showing.position, on_device)) * (try standing)
    rate = click_rate_at(showing.position, showings) else guess
    some((F64(showing.position), rate / (try fit.weight(showing.position))))
  })

  gain = clicks.sum(((position, weight)) => weight / (position + 1.0).log2())
  dcg = share(gain, F64(searches_with(on_device, _ => true)))
  mean = share(clicks.sum(((position, weight)) => position * weight), clicks.sum(it => it.1))
  expect row.at("baseline_position").opt_int() == fit.baseline
  expect row.at("adjusted_clicks").int() == used.count(it => it.is_clicked)
  expect_figure(row.at("adjusted_dcg"), if used.is_empty() { none } else { dcg })
  expect_figure(
    row.at("adjusted_mean_position"),
    if used.any(it => it.is_clicked) { mean } else { none },
  )
}

data DeadEnd is json.Json { query: Text, searches: Int, dead_ends: Int, nothing_displayed: Int }

fn expect_dead_ends(filters: Str, searches: [Page], showings: [Showing]) {
  rows = searches.group_by(it => it.query).map((query, group) => {
    own = showings.filter(it => it.search.query == query)
    DeadEnd {
      query,
      searches: group.size,
      dead_ends: group.size - searches_with(own, it => it.is_clicked or it.is_booked),
      nothing_displayed: group.size - searches_with(own, _ => true),
    }
  })

  listed = rows.filter(it => it.dead_ends > 0).sorted_by(it => (-it.dead_ends, it.query[..]))
  expect reader().get("/dead-ends?min_times=1&{filters}").json_at("queries") == json.encode(listed)
}

fn expect_reports_to_match(accepted: [Post], span: Span = Span {}) {
  posts = span.posts_among(accepted)
  (searches, showings) = (searches_in(posts), showings_in(posts))
  expect_dead_ends(span.filters(), searches, showings)
  for device in devices {
    on_device = showings.filter(it => it.search.device == device)
    fit = fit_of(on_device)

    chosen = "device={device}&{span.filters()}"
    expect_positions(chosen, on_device, fit, fit.estimates.keys())
    expect_appeal(chosen, on_device, fit)
    expect_daily(chosen, searches.filter(it => it.device == device), on_device, fit)

    for ranker in rankers {
      filters = "{chosen}&ranker={ranker}"
      own = on_device.filter(it => it.search.ranker == ranker)
      count = searches.count(it => it.device == device and it.ranker == ranker)
      expect_appeal(filters, own, fit)
      expect_quality(filters, count, own, on_device, fit)
    }
  }
}

// With so few searches and listings, generated posts often meet, and a failure shrinks well.
table Trip | query: Str | device: Str | ranker: Str | order: Str {
  s1       | "rome"     | "mobile"    | "v1"        | "a b c"
  s2       | "rome"     | "mobile"    | "v2"        | "b a c"
  s3       | "oslo"     | "mobile"    | "v1"        | "c a"
  s4       | "oslo"     | "desktop"   | "v1"        | "a b"
}

type Listing = a | b | c
type PageSize = Int where 0 <= it <= 3

// A page has its trip's first few results, and may leave one of them undisplayed.
type Step =
  | page(Trip, PageSize, Listing?, DayNumber?)
  | clicked(Trip, Listing)
  | booked(Trip, Listing)

fn Step.post(self) -> Post {
  match self {
    :clicked(trip, listing) => :clicked(trip.name, listing.name)
    :booked(trip, listing) => :booked(trip.name, listing.name)
    :page(trip, size, hidden, day) => {
      results: List<Text> = trip.order.words().map(word => "{word}").first_items(size)
      displayed = results.filter(name => name != hidden?.name)
      :page(Page {
        id: trip.name,
        query: trip.query,
        device: trip.device,
        ranker: trip.ranker,
        results,
        displayed,
        day,
      })
    }
  }
}

test "the reports agree with a plain count of what was posted" (steps: [Step; 16]) with scenarios {
  set_time_limit(120s)
  with_server(() => {
    accepted = send_all(steps.map(it => it.post()))
    expect_reports_to_match(accepted)
    expect_reports_to_match(accepted, Span { since: 2, until: 2 })
  })
}

// Listings only swap with their neighbors, so some positions are connected and some aren't. A few
// searches take another's id.
fn made_up_posts(edit rng: random.Rng) -> List<Post> {
  var posts = List<Post>()
  for number in 0..rng.between(1, 16) {
    id = "s{if rng.chance(0.15) { rng.below(number + 1) } else { number }}"
    var ranking: List<Text> = ["a", "b", "c", "d", "e", "f"]
    for at in 1..6 {
      if rng.chance(0.2) { ranking.swap(at - 1, at) }
    }

    (query, device, ranker) = ("q{rng.below(3)}", devices[rng.below(2)], rankers[rng.below(2)])
    for size in [rng.below(7), 6].first_items(rng.below(6)) {
      results: List<Text> = ranking[..size]
      displayed = results.filter(_ => rng.chance(0.8))
      day = DayNumber.of(rng.below(4))
      posts.push(:page(Page { id, query, device, ranker, results, displayed, day }))
    }

    eagerness = F64(rng.below(4)) / 4.0
    for listing in ranking {
      if rng.chance(eagerness) { posts.push(:clicked(id, listing)) }
      if rng.chance(0.1) { posts.push(:booked(id, listing)) }
    }
  }

  shuffled_with_repeats(edit rng, posts)
}

fn shuffled_with_repeats(edit rng: random.Rng, posts: [Post]) -> List<Post> {
  var all = posts + posts.filter(_ => rng.chance(0.1))
  rng.shuffle(edit all)
  all
}

fn reports_on(span: Span) -> List<Text> {
  var paths: List<Text> = ["/quality?", "/dead-ends?min_times=1&"]
  for device in devices {
    for report in ["positions", "appeal", "daily"] { paths.push("/{report}?device={device}&") }
  }

  paths.map(path => "{reader().get("{path}{span.filters()}").body}")
}

fn every_report() -> List<Text> {
  reports_on(Span {})
    + reports_on(Span { since: 2 })
    + List.filled_by(16, number => "{reader().get("/searches/s{number}").body}")
}

test "made-up traffic is counted right, and reported the same in another order" (seed: u64)
    with scenarios {
  set_time_limit(120s)
  var rng = random.new(seed), accepted = List<Post>(), reports = List<Text>()
  with_server(() => {
    accepted = send_all(made_up_posts(edit rng))
    expect_reports_to_match(accepted)
    reports = every_report()
  })

  // This server never sees the posts that the first refused.
  with_server(() => {
    again = shuffled_with_repeats(edit rng, accepted)
    expect send_all(again) == again
    expect every_report() == reports
  })
}

// Over all of its days, a ranker has just the counts that `/quality` gives it.
fn expect_days_to_add_up(span: Span) {
  quality = json.parse(reader().get("/quality?{span.filters()}").body)
  for whole in quality.at("rankers").items() {
    filters = "device={whole.at("device").text()}&ranker={whole.at("ranker").text()}"
    daily = json.parse(reader().get("/daily?{filters}&{span.filters()}").body)
    for count in ["searches", "nothing_displayed", "clicks", "bookings", "adjusted_clicks"] {
      expect daily.at("days").items().map(it => it.at(count).int()).sum() == whole.at(count).int()
    }
  }
}

test "a range is reported as if nothing else had been posted, and its days add up" (seed: u64)
    with scenarios {
  set_time_limit(120s)
  var rng = random.new(seed), accepted = List<Post>(), reports = List<Text>()
  span = made_up_span(edit rng)
  with_server(() => {
    accepted = send_all(made_up_posts(edit rng))
    expect_reports_to_match(accepted, span)
    expect_days_to_add_up(span)
    expect_days_to_add_up(Span {})
    reports = reports_on(span)
  })

  with_server(() => {
    _ = send_all(span.posts_among(accepted))
    expect reports_on(Span {}) == reports
  })
}

test "any baseline gives the plain count, and the plain fit around that position" (seed: u64)
    with scenarios {
  set_time_limit(120s)
  var rng = random.new(seed)
  with_server(() => {
    accepted = send_all(made_up_posts(edit rng))
    for span in [Span {}, made_up_span(edit rng)] {
      showings = showings_in(span.posts_among(accepted)).filter(it => it.search.device == "mobile")
      grouped = fit_of(showings).estimates.keys()

      // No search has a seventh result.
      for baseline in 1..=7 {
        filters = "device=mobile&{span.filters()}&baseline={baseline}"
        fit = fit_of(showings, baseline)
        expect_positions(filters, showings, fit, grouped)
        expect_appeal(filters, showings, fit)
        expect_appeal("{filters}&ranker=v1", showings.filter(it => it.search.ranker == "v1"), fit)
      }
    }
  })
}
