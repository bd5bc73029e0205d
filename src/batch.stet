// Tallies many searches at once. A table is slow to fill in random order, so this sorts their
// showings first, and then puts each row once. That's over twice as fast as `count_change`.
import server/store
import ./join { Counts, SearchLog }
import ./searches { Id, Label }
import ./tallies { Key, Measure, Tallies }

// A batch may hold millions of these, so each takes just twelve bytes.
data Showing { place: Place, is_clicked: Bool, is_booked: Bool }
data Place { source: u32, position: ShortPosition }
type ShortPosition = u16 where 1 <= it <= searches.max_results

fn Showing.counts(self) -> Counts {
  Counts {
    shown: 1,
    clicks: if @is_clicked { 1 } else { 0 },
    bookings: if @is_booked { 1 } else { 0 },
  }
}

pub type Batch {
  sources: Map<(Label, Label), ()>,  // Each device and ranker. A place has its number in this.
  by_listing: Map<Id, List<Showing>>,
}
  claim every _, showings in @by_listing {
    every it in showings { it.place.source < @sources.size }
  }

// What the searches that were added come to, for one tally.
pub spec fn Batch.count(self, key: Key, measure: Measure) -> Int {
  source = @sources.position((key.0, key.3)) else return 0
  showings = @by_listing.get(key.1) else return 0
  count_at(showings, source, key.2, measure)
}

spec fn count_at(showings: [Showing], source: Int, position: Int, measure: Measure) -> Int {
  showings.sum(it => {
    if it.place.source == source and it.place.position == position {
      measure.of(it.counts())
    } else {
      0
    }
  })
}

pub fn Batch.new() -> Batch {
  claim every key: Key {
    every measure: Measure { result.count(key, measure) == 0 }
  }

  Batch { sources: Map(), by_listing: Map() }
}

pub fn Batch.add(edit self, log: SearchLog) {
  claim every key: Key {
    every measure: Measure {
      @count(key, measure) == (old self).count(key, measure) + measure.of(tallies.part_in(key, log))
    }
  }

  search = log.search else return
  source = u32(@sources.position_or_insert((search.device, search.ranker), ()))
  for at, listing in search.results {
    invariant every _, showings in @by_listing {
      every it in showings { it.place.source < @sources.size }
    }

    invariant every key: Key {
      every measure: Measure {
        added = if key.2 <= at { measure.of(tallies.part_in(key, log)) } else { 0 }
        @count(key, measure) == (old self).count(key, measure) + added
      }
    }

    counts = log.counts_for(listing)
    if counts.shown == 0 { continue }
    @by_listing.get_or_insert(listing, []).push(Showing {
      place: Place { source, position: u16(at + 1) },
      is_clicked: counts.clicks > 0,
      is_booked: counts.bookings > 0,
    })
  }
}

pub fn Batch.tallies(self) -> Tallies {
  claim every key: Key { @is_row(key, result.row(key)) }

  var table: Tallies = store.Table()
  listings = @by_listing.keys().sorted()
  for at, listing in listings {
    invariant every key: Key {
      if listings[..at].has(key.1) { @is_row(key, table.row(key)) } else { table.row(key) is none }
    }

    @put_listing(edit table, listing)
  }

  table
}

fn Batch.put_listing(self, edit table: Tallies, listing: Id) {
  require @by_listing.has(listing)

  claim every key: Key {
    if key.1 == listing and @count(key, :shown) > 0 {
      @is_row(key, table.row(key))
    } else {
      table.row(key) == (old table).row(key)
    }
  }

  totals = by_place(@by_listing[listing])
  for place, counts in totals {
    invariant every key: Key {
      if key.1 == listing and @place_of(key) is some(it) and totals.has(it) and not _rest.has(it) {
        table.row(key) == totals.get(it)
      } else {
        table.row(key) == (old table).row(key)
      }
    }

    (device, ranker) = @sources.key_at(place.source)
    table.put((device, listing, Int(place.position), ranker), counts)
  }
}

spec fn Batch.place_of(self, key: Key) -> Place? {
  source = try @sources.position((key.0, key.3))
  Place { source: try u32.of(source), position: u16(key.2) }
}

pub spec fn Batch.is_row(self, key: Key, row: Counts?) -> Bool {
  (row is not none) == (@count(key, :shown) > 0)
    and every measure: Measure { measure.of(row else Counts {}) == @count(key, measure) }
}

fn by_place(showings: [Showing]) -> Map<Place, Counts> {
  claim add_up_to(showings, result)

  var found = Map<Place, Counts>()
  for at, showing in showings {
    invariant add_up_to(showings[..at], found)

    edit total = found.get_or_insert(showing.place, Counts {})
    total = total.plus(showing.counts())
  }

  found
}

spec fn add_up_to(showings: [Showing], totals: Map<Place, Counts>) -> Bool {
  every place: Place {
    counts = totals.get(place) else Counts {}
    counts.shown >= 0 and totals.has(place) == (counts.shown > 0) and every measure: Measure {
      measure.of(counts) == count_at(showings, place.source, place.position, measure)
    }
  }
}
