// Tallies many searches at once. A table is slow to fill in random order, so this sorts their
// showings first, and then puts each row once. That's three times as fast as `count_change`.
import server/store
import ./join { Counts, SearchLog }
import ./searches { Id, Label, Position }
import ./tallies { Tallies }

// A batch may hold millions of these, so each takes four bytes.
data Showing { position: ShortPosition, is_clicked: Bool, is_booked: Bool }
type ShortPosition = u16 where 1 <= it <= searches.max_results

fn Showing.counts(self) -> Counts {
  Counts {
    shown: 1,
    clicks: if @is_clicked { 1 } else { 0 },
    bookings: if @is_booked { 1 } else { 0 },
  }
}

// By device, listing and ranker.
pub type Batch { showings: Map<(Label, Id, Label), List<Showing>> }

pub fn Batch.new() -> Batch { Batch { showings: Map() } }

pub fn Batch.add(edit self, log: SearchLog) {
  search = log.search else return
  for at, listing in search.results {
    counts = log.counts_for(listing)
    if counts.shown == 0 { continue }
    @showings.get_or_insert((search.device, listing, search.ranker), []).push(Showing {
      position: u16(at + 1),
      is_clicked: counts.clicks > 0,
      is_booked: counts.bookings > 0,
    })
  }
}

pub fn Batch.tallies(self) -> Tallies {
  var table: Tallies = store.Table()
  for (device, listing, ranker) in @showings.keys().sorted() {
    for position, counts in by_position(@showings[(device, listing, ranker)]) {
      table.put((device, listing, position, ranker), counts)
    }
  }

  table
}

fn by_position(showings: [Showing]) -> Map<Position, Counts> {
  var found = Map<Position, Counts>()
  for showing in showings {
    edit total = found.get_or_insert(Int(showing.position), Counts {})
    total = total.plus(showing.counts())
  }

  found
}
