// What the site says that it showed in one search.
import ./days { Day }

pub const max_results = 500

// The site's own name for a search or a listing. It's compared byte for byte.
pub type Id = Text where 1 <= it.size <= 128

// The name of a device or of a ranker version.
pub type Label = Text where 1 <= it.size <= 64

pub type Position = Int where 1 <= it <= max_results

// Listings from the top of the page down. The first is at position 1.
pub type Ranking = List<Id>
  where it.size <= max_results, "has over 500 results", is_distinct(it), "has a listing twice"

// This and `are_among` run whenever a saved search is read, so each takes just one pass.
fn is_distinct(listings: [Id]) -> Bool {
  claim result == every at in 0..listings.size {
    every earlier in 0..at { listings[earlier] != listings[at] }
  }

  var seen = Set<Str>()
  seen.reserve(listings.size)
  for listing in listings {
    if not seen.add(listing) { return false }
  }

  true
}

fn are_among(listings: Set<Id>, results: [Id]) -> Bool {
  claim result == listings.all(listing => results.has(listing))

  var unseen = copy listings
  for at, listing in results {
    invariant every id: Id {
      unseen.has(id) == (listings.has(id) and not results[..at].has(id))
    }

    if unseen.is_empty() { break }
    unseen.swap_remove(listing)
  }

  unseen.is_empty()
}

pub data Search {
  query: Text,
  device: Label,
  ranker: Label,
  results: Ranking,
  displayed: Set<Id>,  // The results that reached the screen.
  day: Day? = none,    // The earliest that any post gave.
} where are_among(displayed, results)

// Returns whether this says all that an earlier version of the search said.
pub fn Search.extends(self, earlier: Search) -> Bool {
  @query == earlier.query
    and @device == earlier.device
    and @ranker == earlier.ranker
    and earlier.results.size <= @results.size
    and @results[..earlier.results.size] == earlier.results[..]
    and @displayed.has_all(earlier.displayed)
    and days.is_as_early(@day, earlier.day)
}

// Combines two posts of one search, as when the traveler has scrolled or turned the page. Either
// may be the later one. Returns none if they contradict each other.
pub fn Search.merged(self, other: Search) -> Search? {
  claim (result is not none)
    == (@query == other.query
      and @device == other.device
      and @ranker == other.ranker
      and every at in 0..min(@results.size, other.results.size) {
        @results[at] == other.results[at]
      })

  claim if result is some(both) { both.extends(self) and both.extends(other) }

  // A listing is only ever taken as displayed because a post said so.
  claim if result is some(both) {
    every listing: Id {
      both.displayed.has(listing) == (@displayed.has(listing) or other.displayed.has(listing))
    }
  }

  // The day is one that a post gave, and neither gave an earlier one.
  claim if result is some(both) {
    (both.day == @day or both.day == other.day) and every given in [@day, other.day] {
      if given is some(day) { both.day is some(kept) and kept <= day }
    }
  }

  if @query != other.query or @device != other.device or @ranker != other.ranker { return none }
  common = min(@results.size, other.results.size)
  if @results[..common] != other.results[..common] { return none }

  Search {
    ..self,
    results: if other.results.size > common { other.results } else { @results },
    displayed: @displayed.union(other.displayed),
    day: if days.is_as_early(@day, other.day) { @day } else { other.day },
  }
}
