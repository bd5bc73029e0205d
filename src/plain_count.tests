// A slow, plain count of what was posted, for the tests to compare the server's with. It's written
// from the spec, and calls none of the server's code.
import ./plain_fit { Fit, Sighting }

// One name begins with another, so that a report can't pass by matching a prefix.
pub const devices: List<Text> = ["mobile", "mobile-app", "desktop"]
pub const rankers: List<Text> = ["v1", "v2"]

pub data Page {
  id: Text,
  query: Text,
  device: Text,
  ranker: Text,
  results: List<Text>,
  displayed: List<Text>,
  day: DayNumber?,
}

// A day of January 2027.
pub type DayNumber = Int where 1 <= it <= 3

pub fn date(day: DayNumber) -> Text { "2027-01-0{day}" }

pub type Post = page(Page) | clicked(Text, Text) | booked(Text, Text)

pub fn pages_in(posts: [Post]) -> List<Page> {
  posts.filter_map(post => if post is :page(page) { some(page) } else { none })
}

pub fn Page.contradicts(self, other: Page) -> Bool {
  if (@query, @device, @ranker) != (other.query, other.device, other.ranker) { return true }
  any at in 0..min(@results.size, other.results.size) { @results[at] != other.results[at] }
}

// Returns the longest page of each search, with the earliest day of any.
pub fn searches_in(posts: [Post]) -> List<Page> {
  pages_in(posts).group_by(it => it.id).values().map(pages => {
    longest = pages.max_by(it => it.results.size) else panic("a group has a member")
    Page { ..longest, day: pages.filter_map(it => it.day).min() }
  })
}

// Its ends are included. With neither, it has every post.
pub data Span { since: DayNumber? = none, until: DayNumber? = none }

pub fn Span.filters(self) -> Text {
  "since={@since.map(it => date(it)) else ""}&until={@until.map(it => date(it)) else ""}"
}

// Returns the posts of the searches that are dated in this span, with their clicks and bookings.
pub fn Span.posts_among(self, posts: [Post]) -> List<Post> {
  if self == Span {} { return copy posts }
  chosen = searches_in(posts)
    .filter(it => it.day is some(day) and (@since else 1) <= day <= (@until else 3))
    .map(it => it.id)

  posts.filter(post => match post {
    :page(page) => chosen.has(page.id)
    :clicked(id, _) | :booked(id, _) => chosen.has(id)
  })
}

pub data Showing { search: Page, listing: Text, position: Int, is_clicked: Bool, is_booked: Bool }

pub fn showings_in(posts: [Post]) -> List<Showing> {
  pages = pages_in(posts)
  var showings = List<Showing>()
  for search in searches_in(posts) {
    for at, listing in search.results {
      if not pages.any(it => it.id == search.id and it.displayed.has(listing)) { continue }
      is_clicked = posts.has(:clicked(search.id, listing))
      is_booked = posts.has(:booked(search.id, listing))
      showings.push(Showing { search, listing, position: at + 1, is_clicked, is_booked })
    }
  }

  showings
}

pub fn share(part: F64, whole: F64) -> F64? {
  if whole == 0.0 { none } else { part / whole }
}

pub fn fit_of(showings: [Showing], baseline: Int? = none) -> Fit {
  seen = showings.map(it => Sighting {
    listing: it.listing,
    position: it.position,
    is_clicked: it.is_clicked,
  })

  plain_fit.of(seen, baseline)
}

pub fn searches_with(showings: [Showing], test: fn(Showing) -> Bool) -> Int {
  Set.of(showings.filter(test).map(it => it.search.id)).size
}

pub fn click_rate_at(position: Int, showings: [Showing]) -> F64? {
  here = showings.filter(it => it.position == position)
  share(F64(here.count(it => it.is_clicked)), F64(here.size))
}
