// Gathers a device's tallies into a history for each listing.
import ./batch { Batches }
import ./join { Counts }
import ./searches { Id, Label, Position }
import ./sources { Part, Source }
import ./tallies { Key, Measure, Tallies }

pub data Cell { position: Position, counts: Counts }

// The positions where one listing was displayed, from the top down, each once.
pub data History { listing: Id, cells: List<Cell> }

// Returns a history for each listing that was displayed on a device, under one ranker or any.
pub fn histories(source: Source, device: Label, only_ranker: Label? = none) -> List<History> {
  // A history has just the positions of its own listing's tallies, on this device.
  claim come_from(result, source, device, only_ranker)

  // Each of the chosen tallies is added once, to its own listing and position.
  claim every figure: Figure {
    in_histories(figure, result) == in_parts(figure, source.parts(device), device, only_ranker)
  }

  match source {
    :running(tallies) => histories_in_table(tallies, device, only_ranker)
    :counted(batches) => histories_in_batch(batches, device, only_ranker)
  }
}

fn histories_in_batch(batches: Batches, device: Label, only_ranker: Label?) -> List<History> {
  claim come_from(result, :counted(batches), device, only_ranker)
  claim every figure: Figure {
    in_histories(figure, result)
      == in_parts(figure, batch.parts_on(batches, device), device, only_ranker)
  }

  var found = List<History>()
  own = batches.get(device) else return found
  for at in 0..own.size() {
    invariant every figure: Figure {
      in_histories(figure, found) == in_parts(figure, own.parts(device)[..at], device, only_ranker)
    }

    part = own.part(device, at)
    (_, listing, position, ranker) = part.key
    if only_ranker is some(wanted) and ranker != wanted { continue }
    prove batch.count(batches, part.key, :shown) > 0
    add_cell(edit found, listing, position, part.value)
  }

  found
}

fn histories_in_table(tallies: Tallies, device: Label, only_ranker: Label?) -> List<History> {
  claim come_from(result, :running(tallies), device, only_ranker)
  claim every figure: Figure {
    in_histories(figure, result)
      == in_parts(figure, tallies.contents().entry_list(), device, only_ranker)
  }

  var found = List<History>()
  spec var unread = tallies.contents()
  for row in tallies.all().under(device) {
    invariant every key: Key {
      _rest.rows_left().get(key) == if key.0 == device { unread.get(key) } else { none }
    }

    invariant every key: Key {
      if unread.has(key) { tallies.row(key) is not none }
    }

    invariant every figure: Figure {
      in_histories(figure, found) + in_parts(figure, unread.entry_list(), device, only_ranker)
        == in_parts(figure, tallies.contents().entry_list(), device, only_ranker)
    }

    invariant come_from(found, :running(tallies), device, only_ranker)

    prove unread.get(row.key()) == row.value() and row.key().0 == device
    proof take_one_tally(unread, row.key(), row.value(), device, only_ranker)
    spec unread = unread.without(row.key())

    (_, listing, position, ranker) = row.key()
    if only_ranker is some(wanted) and ranker != wanted { continue }
    prove has_tally(:running(tallies), device, listing, position, only_ranker)
    add_cell(edit found, listing, position, row.value())
  }

  found
}

fn add_cell(edit found: List<History>, listing: Id, position: Position, counts: Counts) {
  claim every history in found {
    every cell in history.cells {
      (history.listing == listing and cell.position == position) or any was in old found {
        was.listing == history.listing and any it in was.cells { it.position == cell.position }
      }
    }
  }

  claim every figure: Figure {
    in_histories(figure, found)
      == in_histories(figure, old found) + figure.part_of(listing, position, counts)
  }

  if found.last()?.listing != listing { found.push(History { listing, cells: [] }) }
  found[found.size - 1].add(position, counts)
}

fn History.add(edit self, position: Position, counts: Counts) {
  claim @listing == old @listing
  claim every cell in @cells {
    cell.position == position or any it in old @cells { it.position == cell.position }
  }

  claim every figure: Figure {
    in_history(figure, self)
      == in_history(figure, old self) + figure.part_of(@listing, position, counts)
  }

  if @cells.last()?.position != position { @cells.push(Cell { position, counts: Counts {} }) }
  edit cell = @cells[@cells.size - 1]
  cell.counts = cell.counts.plus(counts)
}

pub spec fn come_from(all: [History], source: Source, device: Label, only_ranker: Label?) -> Bool {
  every history in all {
    every cell in history.cells {
      has_tally(source, device, history.listing, cell.position, only_ranker)
    }
  }
}

pub spec fn is_chosen(key: Key, device: Label, only_ranker: Label?) -> Bool {
  key.0 == device and (only_ranker is none or only_ranker == key.3)
}

pub spec fn has_tally(
  source: Source,
  device: Label,
  listing: Id,
  position: Position,
  only_ranker: Label?,
) -> Bool {
  any key: Key {
    source.has(key)
      and is_chosen(key, device, only_ranker)
      and key.1 == listing
      and key.2 == position
  }
}

// One of a listing's three counts at one position.
pub data Figure { listing: Id, position: Position, measure: Measure }

pub spec fn Figure.part_of(self, listing: Id, position: Position, counts: Counts) -> Int {
  if listing != @listing or position != @position { 0 } else { @measure.of(counts) }
}

spec fn in_parts(figure: Figure, parts: [Part], device: Label, only_ranker: Label?) -> Int {
  parts.sum(it => {
    if is_chosen(it.key, device, only_ranker) {
      figure.part_of(it.key.1, it.key.2, it.value)
    } else {
      0
    }
  })
}

spec fn in_histories(figure: Figure, all: [History]) -> Int {
  all.sum(history => in_history(figure, history))
}

spec fn in_history(figure: Figure, history: History) -> Int {
  history.cells.sum(cell => figure.part_of(history.listing, cell.position, cell.counts))
}

proof fn take_one_tally(
  rows: SpecMap<Key, Counts>,
  key: Key,
  counts: Counts,
  device: Label,
  only_ranker: Label?,
) {
  require rows.get(key) == counts

  claim every figure: Figure {
    taken = if is_chosen(key, device, only_ranker) {
      figure.part_of(key.1, key.2, counts)
    } else {
      0
    }

    in_parts(figure, rows.entry_list(), device, only_ranker)
      == in_parts(figure, rows.without(key).entry_list(), device, only_ranker) + taken
  }
}
