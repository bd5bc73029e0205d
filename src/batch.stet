// The tallies of many searches that are counted at once. The more rows a new table has, the longer
// each takes to put, and every ranker version adds rows. So a batch just lists its showings, and
// sorts them into the order that a table would have.
import ./join { Counts, SearchLog }
import ./searches { Id, Label, Position, max_results }
import ./tallies { Key, Measure, Part, device_of, position_of }

// One device's showings.
pub type Batch {
  listings: Map<Id, ()> = Map(),
  rankers: Map<Label, ()> = Map(),
  showings: List<Showing> = [],
}
  claim every it in @showings { it.listing < @listings.size and it.ranker < @rankers.size }

// A batch may hold millions of these, so each takes just twelve bytes.
data Showing {
  listing: u32,  // This and the ranker are their numbers in the batch.
  ranker: u32,
  position: ShortPosition,
  is_clicked: Bool,
  is_booked: Bool,
}

type ShortPosition = u16 where 1 <= it <= max_results

fn Showing.counts(self) -> Counts {
  Counts {
    shown: 1,
    clicks: if @is_clicked { 1 } else { 0 },
    bookings: if @is_booked { 1 } else { 0 },
  }
}

pub fn Batch.size(self) -> Size { @showings.size }

// Returns what one showing adds to its tally.
pub fn Batch.part(self, at: Size) -> Part {
  require at < @size()

  claim result == @parts()[at]

  it = @showings[at]

  Part {
    listing: @listings.key_at(it.listing),
    position: Int(it.position),
    ranker: @rankers.key_at(it.ranker),
    counts: it.counts(),
  }
}

pub spec fn Batch.parts(self) -> [Part] {
  claim result.size == @showings.size

  @showings.map(it => it.part(@listings, @rankers))
}

// A spec needs a value for every input, but a batch has no number that's out of range.
spec fn Showing.part(self, listings: Map<Id, ()>, rankers: Map<Label, ()>) -> Part {
  listing: Id = if @listing < listings.size { listings.key_at(@listing) } else { "?" }
  ranker: Label = if @ranker < rankers.size { rankers.key_at(@ranker) } else { "?" }
  Part { listing, position: Int(@position), ranker, counts: @counts() }
}

fn Batch.add(edit self, log: SearchLog) {
  claim every key: Key {
    every measure: Measure {
      if log.search?.device == device_of(key) {
        @count(key, measure)
          == (old self).count(key, measure) + measure.of(tallies.part_in(key, log))
      }
    }
  }

  search = log.search else return
  ranker = u32(@rankers.position_or_insert(search.ranker, ()))
  for at, listing in search.results {
    invariant every it in @showings { it.listing < @listings.size and it.ranker < @rankers.size }
    invariant every key: Key {
      every measure: Measure {
        added = if position_of(key) <= at { measure.of(tallies.part_in(key, log)) } else { 0 }
        if device_of(key) == search.device {
          @count(key, measure) == (old self).count(key, measure) + added
        }
      }
    }

    counts = log.counts_for(listing)
    if counts.shown == 0 { continue }
    @showings.push(Showing {
      listing: u32(@listings.position_or_insert(listing, ())),
      ranker,
      position: u16(at + 1),
      is_clicked: counts.clicks > 0,
      is_booked: counts.bookings > 0,
    })
  }
}

// Puts the showings in the order of their tallies' keys.
fn Batch.sort(edit self) {
  claim every key: Key {
    every measure: Measure { @count(key, measure) == (old self).count(key, measure) }
  }

  // Sorting millions of showings by one Int is much faster than comparing their names. So that Int
  // has three digits: the listing's rank, the position and the ranker's rank. Each of the last two
  // is less than its base, so it never carries, and no two keys get the same number.
  (listings, rankers) = (ranks(@listings.keys()), ranks(@rankers.keys()))
  @showings.sort_by_int(it => {
    cell = listings[it.listing] * max_results + (Int(it.position) - 1)
    cell * rankers.size + rankers[it.ranker]
  })
}

// Returns the place that each name would have if they were sorted.
fn ranks(names: [Text]) -> List<Int> {
  var found = List.filled(names.size, 0)
  for rank, at in List.filled_by(names.size, at => at).sorted_by(at => names[at][..]) {
    found[at] = rank
  }

  found
}

// By device.
pub type Batches = Map<Label, Batch>

pub fn add(edit batches: Batches, log: SearchLog) {
  claim every key: Key {
    every measure: Measure {
      count(batches, key, measure)
        == count(old batches, key, measure) + measure.of(tallies.part_in(key, log))
    }
  }

  search = log.search else return
  batches.get_or_insert(search.device, Batch {}).add(log)
}

pub fn sort(edit batches: Batches) {
  claim every key: Key {
    every measure: Measure {
      count(batches, key, measure) == count(old batches, key, measure)
    }
  }

  for _, edit batch in batches { batch.sort() }
}

// What the searches that were added come to, for one tally.
pub spec fn count(batches: Batches, key: Key, measure: Measure) -> Int {
  batch = batches.get(device_of(key)) else return 0
  batch.count(key, measure)
}

spec fn Batch.count(self, key: Key, measure: Measure) -> Int {
  @parts().sum(it => if it.key(device_of(key)) == key { measure.of(it.counts) } else { 0 })
}
