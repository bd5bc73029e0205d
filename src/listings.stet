// Gathers a device's tallies into a history for each listing.
import ./join { Counts }
import ./searches { Id, Label, Position }
import ./sources { Passed, Source }
import ./tallies { Measure, Part }

pub data Cell { position: Position, counts: Counts }

// The positions where one listing was displayed, from the top down, each once.
pub data History { listing: Id, cells: List<Cell> }

// Returns a history for each listing that was displayed on a device, under one ranker or any.
pub fn histories(source: Source, device: Label, only_ranker: Label? = none) -> List<History> {
  // A history has just the positions of its own listing's tallies, on this device.
  claim come_from(result, source, device, only_ranker)

  // Each of the chosen tallies is added once, to its own listing and position.
  claim every figure: Figure {
    in_histories(figure, result) == in_parts(figure, source.parts(device), only_ranker)
  }

  var found = List<History>()
  var passed: Passed = proof_only([])
  source.walk(device, only_ranker, edit passed, part => {
    invariant come_from(found, source, device, only_ranker)
    invariant every figure: Figure {
      in_histories(figure, found) == in_parts(figure, passed, only_ranker)
    }

    prove has_tally(source, device, part.listing, part.position, only_ranker)
    add_cell(edit found, part.listing, part.position, part.counts)
  })

  found
}

fn add_cell(edit found: List<History>, listing: Id, position: Position, counts: Counts) {
  claim every history in found {
    every cell in history.cells {
      (history.listing == listing and cell.position == position) or any was in old found {
        was.listing == history.listing and any it in was.cells { it.position == cell.position }
      }
    }
  }

  claim every figure: Figure {
    in_histories(figure, found)
      == in_histories(figure, old found) + figure.part_of(listing, position, counts)
  }

  if found.last()?.listing != listing { found.push(History { listing, cells: [] }) }
  found[found.size - 1].add(position, counts)
}

fn History.add(edit self, position: Position, counts: Counts) {
  claim @listing == old @listing
  claim every cell in @cells {
    cell.position == position or any it in old @cells { it.position == cell.position }
  }

  claim every figure: Figure {
    in_history(figure, self)
      == in_history(figure, old self) + figure.part_of(@listing, position, counts)
  }

  if @cells.last()?.position != position { @cells.push(Cell { position, counts: Counts {} }) }
  edit cell = @cells[@cells.size - 1]
  cell.counts = cell.counts.plus(counts)
}

pub spec fn come_from(all: [History], source: Source, device: Label, only_ranker: Label?) -> Bool {
  every history in all {
    every cell in history.cells {
      has_tally(source, device, history.listing, cell.position, only_ranker)
    }
  }
}

spec fn is_chosen(ranker: Label, only_ranker: Label?) -> Bool {
  only_ranker is none or only_ranker == ranker
}

pub spec fn has_tally(
  source: Source,
  device: Label,
  listing: Id,
  position: Position,
  only_ranker: Label?,
) -> Bool {
  any ranker: Label {
    source.has((device, listing, position, ranker)) and is_chosen(ranker, only_ranker)
  }
}

// One of a listing's three counts at one position.
pub data Figure { listing: Id, position: Position, measure: Measure }

pub spec fn Figure.part_of(self, listing: Id, position: Position, counts: Counts) -> Int {
  if listing != @listing or position != @position { 0 } else { @measure.of(counts) }
}

spec fn in_parts(figure: Figure, parts: [Part], only_ranker: Label?) -> Int {
  parts.sum(it => {
    if is_chosen(it.ranker, only_ranker) {
      figure.part_of(it.listing, it.position, it.counts)
    } else {
      0
    }
  })
}

spec fn in_histories(figure: Figure, all: [History]) -> Int {
  all.sum(history => in_history(figure, history))
}

spec fn in_history(figure: Figure, history: History) -> Int {
  history.cells.sum(cell => figure.part_of(history.listing, cell.position, cell.counts))
}
