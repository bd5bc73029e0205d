// Two ways to make up posts: as a few steps, which shrink well, and as busier traffic from a seed.
import random
import ./plain_count { DayNumber, Page, Post, Span, devices, rankers }

// With so few searches and listings, generated posts often meet, and a failure shrinks well.
pub table Trip | query: Str | device: Str | ranker: Str | order: Str {
  s1           | "rome"     | "mobile"    | "v1"        | "a b c"
  s2           | "rome"     | "mobile"    | "v2"        | "b a c"
  s3           | "oslo"     | "mobile"    | "v1"        | "c a"
  s4           | "oslo"     | "desktop"   | "v1"        | "a b"
}

pub type Listing = a | b | c
pub type PageSize = Int where 0 <= it <= 3

// A page has its trip's first few results, and may leave one of them undisplayed.
pub type Step =
  | page(Trip, PageSize, Listing?, DayNumber?)
  | clicked(Trip, Listing)
  | booked(Trip, Listing)

pub fn Step.post(self) -> Post {
  match self {
    :clicked(trip, listing) => :clicked(trip.name, listing.name)
    :booked(trip, listing) => :booked(trip.name, listing.name)
    :page(trip, size, hidden, day) => {
      results: List<Text> = trip.order.words().map(word => "{word}").first_items(size)
      displayed = results.filter(name => name != hidden?.name)
      :page(Page {
        id: trip.name,
        query: trip.query,
        device: trip.device,
        ranker: trip.ranker,
        results,
        displayed,
        day,
      })
    }
  }
}

// Listings only swap with their neighbors, so some positions are connected and some aren't. A few
// searches take another's id.
pub fn made_up_posts(edit rng: random.Rng) -> List<Post> {
  var posts = List<Post>()
  for number in 0..rng.between(1, 16) {
    id = "s{if rng.chance(0.15) { rng.below(number + 1) } else { number }}"
    var ranking: List<Text> = ["a", "b", "c", "d", "e", "f"]
    for at in 1..6 {
      if rng.chance(0.2) { ranking.swap(at - 1, at) }
    }

    (query, device, ranker) = ("q{rng.below(3)}", devices[rng.below(2)], rankers[rng.below(2)])
    for size in [rng.below(7), 6].first_items(rng.below(6)) {
      results: List<Text> = ranking[..size]
      displayed = results.filter(_ => rng.chance(0.8))
      day = DayNumber.of(rng.below(4))
      posts.push(:page(Page { id, query, device, ranker, results, displayed, day }))
    }

    eagerness = F64(rng.below(4)) / 4.0
    for listing in ranking {
      if rng.chance(eagerness) { posts.push(:clicked(id, listing)) }
      if rng.chance(0.1) { posts.push(:booked(id, listing)) }
    }
  }

  shuffled_with_repeats(edit rng, posts)
}

pub fn shuffled_with_repeats(edit rng: random.Rng, posts: [Post]) -> List<Post> {
  var all = posts + posts.filter(_ => rng.chance(0.1))
  rng.shuffle(edit all)
  all
}

pub fn made_up_span(edit rng: random.Rng) -> Span {
  since = 1 + rng.below(3)
  until = max(since, 1 + rng.below(3))
  [Span { since }, Span { until }, Span { since, until }][rng.below(3)]
}
