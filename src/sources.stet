// Where a report's tallies come from.
import ./batch { Batches }
import ./join { Counts }
import ./searches { Label }
import ./tallies { Key, Measure, Tallies }

// The tallies that a report reads: the running ones, or those that were counted for its range.
pub type Source = running(Tallies) | counted(Batches)

// A tally, or a part of one.
pub type Part = MapEntry<Key, Counts>

// These add up to the device's tallies, and may include other devices'.
pub spec fn Source.parts(self, device: Label) -> [Part] {
  match self {
    :running(tallies) => tallies.contents().entry_list()
    :counted(batches) => batch.parts_on(batches, device)
  }
}

pub spec fn Source.has(self, key: Key) -> Bool {
  match self {
    :running(tallies) => tallies.row(key) is not none
    :counted(batches) => batch.count(batches, key, :shown) > 0
  }
}

// Whether this has just the tally that a table's row does.
pub spec fn Source.is_row(self, key: Key, row: Counts?) -> Bool {
  match self {
    :running(tallies) => tallies.row(key) == row
    :counted(batches) => @has(key) == (row is not none) and every measure: Measure {
      measure.of(row else Counts {}) == batch.count(batches, key, measure)
    }
  }
}

// Whether no listing has a tally on this device both at one of these positions and at one outside
// them. Two positions have no shared listings to connect them if some island has just one of them.
pub spec fn is_island(positions: Set<Int>, source: Source, device: Label) -> Bool {
  every a: Key {
    every b: Key {
      if source.has(a) and source.has(b) and a.0 == device and b.0 == device and a.1 == b.1 {
        positions.has(a.2) == positions.has(b.2)
      }
    }
  }
}
