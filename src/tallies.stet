// Running totals for each listing at each position, so that a report needn't read every search.
import server/store
import ./batch { Batches }
import ./join { Counts, SearchLog }
import ./searches { Id, Label, Position }

// By device, listing, position and ranker. There's a row only where the listing was displayed.
pub type Tallies = store.Table<Key, Counts>
pub type Key = (Label, Id, Position, Label)

// Adds whatever counts in a search's log now and didn't before.
pub fn count_change(edit tallies: Tallies, was: SearchLog, now: SearchLog) {
  proved require now.extends(was)

  // Each tally moves by just this search's part in it, and so the others are left alone.
  claim every key: Key { has_moved(tallies, old tallies, key, was, now) }

  search = now.search else return
  for at, listing in search.results {
    invariant every key: Key {
      if key.2 <= at {
        has_moved(tallies, old tallies, key, was, now)
      } else {
        tallies.row(key) == (old tallies).row(key)
      }
    }

    gained = now.counts_for(listing).minus(was.counts_for(listing))
    if gained == Counts {} { continue }
    key = (search.device, listing, at + 1, search.ranker)
    tallies.put(key, (tallies.get(key) else Counts {}).plus(gained))
  }
}

// What a search adds to one tally. That's nothing, unless it had that listing at that position, on
// that device and under that ranker.
pub spec fn part_in(key: Key, log: SearchLog) -> Counts {
  (device, listing, position, ranker) = key
  search = log.search else return Counts {}
  is_here = search.device == device
    and search.ranker == ranker
    and search.results.get(position - 1) == listing
  if is_here { log.counts_for(listing) } else { Counts {} }
}

pub spec fn has_moved(
  after: Tallies,
  before: Tallies,
  key: Key,
  was: SearchLog,
  now: SearchLog,
) -> Bool {
  (first, last) = (before.row(key) else Counts {}, after.row(key) else Counts {})
  (removed, added) = (part_in(key, was), part_in(key, now))
  (after.row(key) is none) == (before.row(key) is none and added == removed)
    and last.shown == first.shown - removed.shown + added.shown
    and last.clicks == first.clicks - removed.clicks + added.clicks
    and last.bookings == first.bookings - removed.bookings + added.bookings
}

// The tallies that a report reads: the running ones, or those that were counted for its range.
pub type Source = running(Tallies) | counted(Batches)

// A tally, or a part of one.
pub type Part = MapEntry<Key, Counts>

// These add up to the device's tallies, and may include other devices'.
pub spec fn Source.parts(self, device: Label) -> [Part] {
  match self {
    :running(tallies) => tallies.contents().entry_list()
    :counted(batches) => batch.parts_on(batches, device)
  }
}

pub spec fn Source.has(self, key: Key) -> Bool {
  match self {
    :running(tallies) => tallies.row(key) is not none
    :counted(batches) => batch.count(batches, key, :shown) > 0
  }
}

// Whether this has just the tally that a table's row does.
pub spec fn Source.is_row(self, key: Key, row: Counts?) -> Bool {
  match self {
    :running(tallies) => tallies.row(key) == row
    :counted(batches) => @has(key) == (row is not none) and every measure: Measure {
      measure.of(row else Counts {}) == batch.count(batches, key, measure)
    }
  }
}

// Whether no listing has a tally on this device both at one of these positions and at one outside
// them. Two positions have no shared listings to connect them if some island has just one of them.
pub spec fn is_island(positions: Set<Int>, source: Source, device: Label) -> Bool {
  every a: Key {
    every b: Key {
      if source.has(a) and source.has(b) and a.0 == device and b.0 == device and a.1 == b.1 {
        positions.has(a.2) == positions.has(b.2)
      }
    }
  }
}

pub data Cell { position: Position, counts: Counts }

// The positions where one listing was displayed, from the top down, each once.
pub data History { listing: Id, cells: List<Cell> }

// Returns a history for each listing that was displayed on a device, under one ranker or any.
pub fn histories(source: Source, device: Label, only_ranker: Label? = none) -> List<History> {
  // A history has just the positions of its own listing's tallies, on this device.
  claim come_from(result, source, device, only_ranker)

  // Each of the chosen tallies is added once, to its own listing and position.
  claim every figure: Figure {
    in_histories(figure, result) == in_parts(figure, source.parts(device), device, only_ranker)
  }

  match source {
    :running(tallies) => histories_in_table(tallies, device, only_ranker)
    :counted(batches) => histories_in_batch(batches, device, only_ranker)
  }
}

fn histories_in_batch(batches: Batches, device: Label, only_ranker: Label?) -> List<History> {
  claim come_from(result, :counted(batches), device, only_ranker)
  claim every figure: Figure {
    in_histories(figure, result)
      == in_parts(figure, batch.parts_on(batches, device), device, only_ranker)
  }

  var found = List<History>()
  own = batches.get(device) else return found
  for at in 0..own.size() {
    invariant every figure: Figure {
      in_histories(figure, found) == in_parts(figure, own.parts(device)[..at], device, only_ranker)
    }

    part = own.part(device, at)
    (_, listing, position, ranker) = part.key
    if only_ranker is some(wanted) and ranker != wanted { continue }
    prove batch.count(batches, part.key, :shown) > 0
    add_cell(edit found, listing, position, part.value)
  }

  found
}

fn histories_in_table(tallies: Tallies, device: Label, only_ranker: Label?) -> List<History> {
  claim come_from(result, :running(tallies), device, only_ranker)
  claim every figure: Figure {
    in_histories(figure, result)
      == in_parts(figure, tallies.contents().entry_list(), device, only_ranker)
  }

  var found = List<History>()
  spec var unread = tallies.contents()
  for row in tallies.all().under(device) {
    invariant every key: Key {
      _rest.rows_left().get(key) == if key.0 == device { unread.get(key) } else { none }
    }

    invariant every key: Key {
      if unread.has(key) { tallies.row(key) is not none }
    }

    invariant every figure: Figure {
      in_histories(figure, found) + in_parts(figure, unread.entry_list(), device, only_ranker)
        == in_parts(figure, tallies.contents().entry_list(), device, only_ranker)
    }

    invariant come_from(found, :running(tallies), device, only_ranker)

    prove unread.get(row.key()) == row.value() and row.key().0 == device
    proof take_one_tally(unread, row.key(), row.value(), device, only_ranker)
    spec unread = unread.without(row.key())

    (_, listing, position, ranker) = row.key()
    if only_ranker is some(wanted) and ranker != wanted { continue }
    prove has_tally(:running(tallies), device, listing, position, only_ranker)
    add_cell(edit found, listing, position, row.value())
  }

  found
}

fn add_cell(edit found: List<History>, listing: Id, position: Position, counts: Counts) {
  claim every history in found {
    every cell in history.cells {
      (history.listing == listing and cell.position == position) or any was in old found {
        was.listing == history.listing and any it in was.cells { it.position == cell.position }
      }
    }
  }

  claim every figure: Figure {
    in_histories(figure, found)
      == in_histories(figure, old found) + figure.part_of(listing, position, counts)
  }

  if found.last()?.listing != listing { found.push(History { listing, cells: [] }) }
  found[found.size - 1].add(position, counts)
}

fn History.add(edit self, position: Position, counts: Counts) {
  claim @listing == old @listing
  claim every cell in @cells {
    cell.position == position or any it in old @cells { it.position == cell.position }
  }

  claim every figure: Figure {
    in_history(figure, self)
      == in_history(figure, old self) + figure.part_of(@listing, position, counts)
  }

  if @cells.last()?.position != position { @cells.push(Cell { position, counts: Counts {} }) }
  edit cell = @cells[@cells.size - 1]
  cell.counts = cell.counts.plus(counts)
}

pub spec fn come_from(all: [History], source: Source, device: Label, only_ranker: Label?) -> Bool {
  every history in all {
    every cell in history.cells {
      has_tally(source, device, history.listing, cell.position, only_ranker)
    }
  }
}

pub spec fn is_chosen(key: Key, device: Label, only_ranker: Label?) -> Bool {
  key.0 == device and (only_ranker is none or only_ranker == key.3)
}

pub spec fn has_tally(
  source: Source,
  device: Label,
  listing: Id,
  position: Position,
  only_ranker: Label?,
) -> Bool {
  any key: Key {
    source.has(key)
      and is_chosen(key, device, only_ranker)
      and key.1 == listing
      and key.2 == position
  }
}

// One of a listing's three counts at one position.
pub data Figure { listing: Id, position: Position, measure: Measure }
pub type Measure = shown | clicks | bookings

pub spec fn Figure.part_of(self, listing: Id, position: Position, counts: Counts) -> Int {
  if listing != @listing or position != @position { 0 } else { @measure.of(counts) }
}

pub spec fn Measure.of(self, counts: Counts) -> Int {
  match self {
    :shown => counts.shown
    :clicks => counts.clicks
    :bookings => counts.bookings
  }
}

spec fn in_parts(figure: Figure, parts: [Part], device: Label, only_ranker: Label?) -> Int {
  parts.sum(it => {
    if is_chosen(it.key, device, only_ranker) {
      figure.part_of(it.key.1, it.key.2, it.value)
    } else {
      0
    }
  })
}

spec fn in_histories(figure: Figure, all: [History]) -> Int {
  all.sum(history => in_history(figure, history))
}

spec fn in_history(figure: Figure, history: History) -> Int {
  history.cells.sum(cell => figure.part_of(history.listing, cell.position, cell.counts))
}

proof fn take_one_tally(
  rows: SpecMap<Key, Counts>,
  key: Key,
  counts: Counts,
  device: Label,
  only_ranker: Label?,
) {
  require rows.get(key) == counts

  claim every figure: Figure {
    taken = if is_chosen(key, device, only_ranker) {
      figure.part_of(key.1, key.2, counts)
    } else {
      0
    }

    in_parts(figure, rows.entry_list(), device, only_ranker)
      == in_parts(figure, rows.without(key).entry_list(), device, only_ranker) + taken
  }
}
