// Tallies many searches at once. A table is slow to fill in random order, so this sorts their
// showings first, and then puts each row once. That's over twice as fast as `count_change`.
import server/store
import ./join { Counts, SearchLog }
import ./searches { Id, Label, Position }
import ./tallies { Tallies }

// A batch may hold millions of these, so each takes just twelve bytes.
data Showing { place: Place, is_clicked: Bool, is_booked: Bool }
data Place { source: u32, position: ShortPosition }
type ShortPosition = u16 where 1 <= it <= searches.max_results

fn Showing.counts(self) -> Counts {
  Counts {
    shown: 1,
    clicks: if @is_clicked { 1 } else { 0 },
    bookings: if @is_booked { 1 } else { 0 },
  }
}

pub type Batch {
  sources: Map<(Label, Label), ()>,  // Each device and ranker. A place has its number in this.
  by_listing: Map<Id, List<Showing>>,
}

pub fn Batch.new() -> Batch { Batch { sources: Map(), by_listing: Map() } }

pub fn Batch.add(edit self, log: SearchLog) {
  search = log.search else return
  source = u32(@sources.position_or_insert((search.device, search.ranker), ()))
  for at, listing in search.results {
    counts = log.counts_for(listing)
    if counts.shown == 0 { continue }
    @by_listing.get_or_insert(listing, []).push(Showing {
      place: Place { source, position: u16(at + 1) },
      is_clicked: counts.clicks > 0,
      is_booked: counts.bookings > 0,
    })
  }
}

pub fn Batch.tallies(self) -> Tallies {
  var table: Tallies = store.Table()
  for listing in @by_listing.keys().sorted() {
    for place, counts in by_place(@by_listing[listing]) {
      (device, ranker) = @sources.key_at(place.source)
      table.put((device, listing, Int(place.position), ranker), counts)
    }
  }

  table
}

fn by_place(showings: [Showing]) -> Map<Place, Counts> {
  var found = Map<Place, Counts>()
  for showing in showings {
    edit total = found.get_or_insert(showing.place, Counts {})
    total = total.plus(showing.counts())
  }

  found
}
