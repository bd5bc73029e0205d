// Running totals for each listing at each position, so that a report needn't read every search.
import server/store
import ./join { Counts, SearchLog }
import ./searches { Id, Label, Position }

// By device, listing, position and ranker. There's a row only where the listing was displayed.
pub type Tallies = store.Table<(Label, Id, Position, Label), Counts>

// Adds whatever counts in a search's log now and didn't before.
pub fn count_change(edit tallies: Tallies, was: SearchLog, now: SearchLog) {
  search = now.search else return
  for at, listing in search.results {
    gained = now.counts_for(listing).minus(was.counts_for(listing))
    if gained == Counts {} { continue }
    key = (search.device, listing, at + 1, search.ranker)
    tallies.put(key, (tallies.get(key) else Counts {}).plus(gained))
  }
}

pub data Cell { position: Position, counts: Counts }

// The positions where one listing was displayed, from the top down, each once.
pub data History { listing: Id, cells: List<Cell> }

// Returns a history for each listing that was displayed on a device, under one ranker or any.
pub fn histories(tallies: Tallies, device: Label, only_ranker: Label? = none) -> List<History> {
  var found = List<History>()
  for row in tallies.all().under(device) {
    (_, listing, position, ranker) = row.key()
    if only_ranker is some(wanted) and ranker != wanted { continue }
    if found.last()?.listing != listing { found.push(History { listing, cells: [] }) }
    found[found.size - 1].add(position, row.value())
  }

  found
}

fn History.add(edit self, position: Position, counts: Counts) {
  if @cells.last()?.position != position { @cells.push(Cell { position, counts: Counts {} }) }
  edit cell = @cells[@cells.size - 1]
  cell.counts = cell.counts.plus(counts)
}
