// Gives a report one way to walk a device's tallies, wherever they come from.
part lemmas/sources

import ./batch { Batches }
import ./join { Counts }
import ./searches { Label }
import ./tallies { Key, Measure, Part, Tallies, device_of, listing_of, position_of }

// The tallies that a report reads: the running ones, or those that were counted for its range.
pub type Source = running(Tallies) | counted(Batches)

// The parts that a walk has been through, for a caller's invariants to name.
pub type Passed = ProofOnly<List<Part>>

// Goes through a device's tallies by listing, then position, then ranker, and visits those of one
// ranker or of all.
pub inline fn Source.walk(
  self,
  device: Label,
  only_ranker: Label?,
  edit passed: Passed,
  visit: fn(Part),
) {
  proved require passed.is_empty()

  // A proof doesn't know the order of a table's walk, and so it only says which parts there are.
  claim is_permutation(passed, @parts(device))

  match self {
    :running(table) => {
      rows = table.all().under(device)
      spec var unread = rows.rows_left()
      proof same_parts(unread, table.contents(), key => device_of(key) == device)
      for row in rows {
        invariant every key: Key { _rest.rows_left().get(key) == unread.get(key) }
        invariant is_permutation(passed + parts_in(unread), @parts(device))

        key = row.key()
        spec counts = unread.get(key) else Counts {}
        prove @has(key) and device_of(key) == device
        proof takes_one_row(unread, key, counts)

        // Reading a row's counts takes time, so its ranker is tested first.
        (_, _, _, ranker) = key
        if is_wanted(ranker, only_ranker) { visit(Part.of(key, row.value())) }
        passed = proof_only(passed + [Part.of(key, counts)])
        spec unread = unread.without(key)
      }

      // The walk has no rows left, so none is unread.
      proof same_parts(unread, Rows(), _ => false)
      prove parts_in(unread).is_empty()
      prove is_permutation(passed, @parts(device))
    }
    :counted(batches) => {
      own = batches.get(device) else return
      for at in 0..own.size() {
        invariant passed == own.parts()[..at]

        part = own.part(at)
        prove @has(part.key(device))
        if is_wanted(part.ranker, only_ranker) { visit(part) }
        passed = proof_only(passed + [part])
      }
    }
  }
}

fn is_wanted(ranker: Label, only_ranker: Label?) -> Bool {
  wanted = only_ranker else return true
  ranker == wanted
}

// These add up to the device's tallies.
pub spec fn Source.parts(self, device: Label) -> [Part] {
  match self {
    :running(table) => parts_where(table.contents(), key => device_of(key) == device)
    :counted(batches) => if batches.get(device) is some(own) { own.parts() } else { [] }
  }
}

type Rows = SpecMap<Key, Counts>

spec fn parts_in(rows: Rows) -> [Part] { rows.entry_list().map(row => Part.of(row.key, row.value)) }

spec fn parts_where(rows: Rows, is_kept: pure fn(Key) -> Bool) -> [Part] {
  rows.entry_list().filter(row => is_kept(row.key)).map(row => Part.of(row.key, row.value))
}

pub spec fn Source.has(self, key: Key) -> Bool {
  match self {
    :running(tallies) => tallies.row(key) is not none
    :counted(batches) => batch.count(batches, key, :shown) > 0
  }
}

// Whether this has just the tally that a table's row does.
pub spec fn Source.is_row(self, key: Key, row: Counts?) -> Bool {
  match self {
    :running(tallies) => tallies.row(key) == row
    :counted(batches) => @has(key) == (row is not none) and every measure: Measure {
      measure.of(row else Counts {}) == batch.count(batches, key, measure)
    }
  }
}

// Whether no listing has a tally on this device both at one of these positions and at one outside
// them. Two positions have no shared listings to connect them if some island has just one of them.
pub spec fn is_island(positions: Set<Int>, source: Source, device: Label) -> Bool {
  every a: Key {
    every b: Key {
      if source.has(a)
          and source.has(b)
          and device_of(a) == device
          and device_of(b) == device
          and listing_of(a) == listing_of(b) {
        positions.has(position_of(a)) == positions.has(position_of(b))
      }
    }
  }
}
