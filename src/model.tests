// Sends the server generated posts, in any order and with repeats, and compares its reports with a
// plain count of those posts. The count is written from the spec, and calls none of the server's
// code.
import json
import server/scenarios
import ./scenes { book, click, reader, search_body, site, with_server }

// With so few searches and listings, generated posts often meet.
table Trip | query: Str | device: Str | ranker: Str | order: Str {
  s1       | "rome"     | "mobile"    | "v1"        | "a b c"
  s2       | "rome"     | "mobile"    | "v2"        | "b a c"
  s3       | "oslo"     | "mobile"    | "v1"        | "c a"
  s4       | "oslo"     | "desktop"   | "v1"        | "a b"
}

type Listing = a | b | c

// A search's post has its first `size` results, and the ones in `hidden` weren't displayed.
data Page { trip: Trip, size: PageSize, hidden: Listing? }
type PageSize = Int where 0 <= it <= 3

type Post = page(Page) | clicked(Trip, Listing) | booked(Trip, Listing)

fn Trip.ranking(self) -> List<Text> { @order.words().map(word => "{word}") }

fn Page.results(self) -> List<Text> { @trip.ranking().first_items(@size) }

fn Page.displayed(self) -> List<Text> { @results().filter(name => name != @hidden?.name) }

fn send(post: Post) {
  reply = match post {
    :clicked(trip, listing) => click(trip.name, listing.name)
    :booked(trip, listing) => book(trip.name, listing.name)
    :page(page) => {
      trip = page.trip
      body = search_body(trip.name, page.results(), trip.query, trip.device, trip.ranker)
      site().post("/searches", body.put("displayed", page.displayed()).finish())
    }
  }

  expect reply.status() is 200 | 201
}

data Showing { trip: Trip, listing: Listing, position: Int, is_clicked: Bool, is_booked: Bool }

fn showings_in(posts: [Post]) -> List<Showing> {
  var showings = List<Showing>()
  for trip in Trip.all {
    for at, name in trip.ranking() {
      listing = Listing.from_name(name) else panic("every ranking is of a, b and c")
      if not posts.any(
        post => post is :page(page) and page.trip == trip and page.displayed().has(name)
      ) {
        continue
      }

      is_clicked = posts.has(:clicked(trip, listing))
      is_booked = posts.has(:booked(trip, listing))
      showings.push(Showing { trip, listing, position: at + 1, is_clicked, is_booked })
    }
  }

  showings
}

// Expects these rows to add up to these showings.
fn expect_counts(rows: [json.Node], showings: [Showing]) {
  expect rows.sum(row => row.at("shown").int()) == showings.size
  expect rows.sum(row => row.at("clicks").int()) == showings.count(it => it.is_clicked)
  expect rows.sum(row => row.at("bookings").int()) == showings.count(it => it.is_booked)
}

fn expect_tallies(device: Str, showings: [Showing]) {
  positions = json.parse(reader().get("/positions?device={device}").body)
  for position in 1..=3 {
    rows = positions.at("positions").items().filter(row => row.at("position").int() == position)
    expect_counts(rows, showings.filter(it => it.position == position))
  }

  for ranker in ["v1", "v2"] {
    appeal = json.parse(reader().get("/appeal?device={device}&ranker={ranker}").body)
    for listing in Listing.all {
      rows = appeal.at("listings").items().filter(row => row.at("listing").text() == listing.name)
      expect_counts(rows, showings.filter(it => it.listing == listing and it.trip.ranker == ranker))
    }
  }
}

fn expect_outcomes(trips: [Trip], showings: [Showing]) {
  for (device, ranker), group in trips.group_by(trip => (trip.device, trip.ranker)) {
    quality = json.parse(reader().get("/quality?device={device}&ranker={ranker}").body)
    row = quality.at("rankers").item(0)
    displayed = group.count(trip => showings.any(it => it.trip == trip))
    clicked = group.count(trip => showings.any(it => it.trip == trip and it.is_clicked))
    expect row.at("searches").int() == group.size
    expect row.at("nothing_displayed").int() == group.size - displayed
    expect row.at("search_click_rate").opt_float()
      == if displayed > 0 { some(F64(clicked) / F64(displayed)) } else { none }
  }

  listed = json.parse(reader().get("/dead-ends?min_times=1").body)
  dead_ends = trips.filter(
    trip => not showings.any(it => it.trip == trip and (it.is_clicked or it.is_booked))
  )
  for query in ["rome", "oslo"] {
    rows = listed.at("queries").items().filter(row => row.at("query").text() == query)
    expect rows.sum(row => row.at("dead_ends").int())
      == dead_ends.count(trip => trip.query == query)
  }
}

fn expect_reports_to_match(posts: [Post]) {
  with_server(() => {
    for post in posts { send(post) }

    showings = showings_in(posts)
    for device in ["mobile", "desktop"] {
      expect_tallies(device, showings.filter(it => it.trip.device == device))
    }

    trips = Trip.all.filter(trip => posts.any(post => post is :page(page) and page.trip == trip))
    expect_outcomes(trips, showings)
  })
}

test "the reports agree with a plain count of what was posted" (posts: [Post; 16]) with scenarios {
  set_time_limit(120s)
  expect_reports_to_match(posts)
}
