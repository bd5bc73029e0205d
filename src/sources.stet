// Gives a report one way to walk a device's tallies, wherever they come from.
part lemmas/sources

import server/store
import ./batch { Batch, Batches }
import ./join { Counts }
import ./searches { Label }
import ./tallies { Key, Measure, Part, Tallies, device_of, listing_of, position_of }

// The tallies that a report reads: the running ones, or those that were counted for its range.
pub type Source = running(Tallies) | counted(Batches)

// A walk over one device's tallies, by listing, then position, then ranker.
pub type Walk { place: Place }
  // It leaves out none of a table's rows.
  claim if @place is :in_table(rows) { rows.plan.is_exact and not rows.plan.is_limited }

type Place = in_table(store.Iter<Key, Counts>) | in_batch(batch: read Batch, done: Size) | nowhere

pub fn Source.walk(self, device: Label) -> Walk {
  // A proof doesn't know the order of a table's walk, and so it only says which parts there are.
  claim is_permutation(result.remaining(), @parts(device))
  claim every part in result.remaining() { @has(part.key(device)) }

  place: Place = match self {
    :running(table) => {
      rows = table.all().under(device)
      proof same_parts(rows.rows_left(), table.contents(), key => device_of(key) == device)
      :in_table(rows)
    }
    :counted(batches) => if batches.get(device) is some(own) { :in_batch(own, 0) } else { :nowhere }
  }

  Walk { place }
}

pub Walk is Iterator {
  fn next(edit self) -> Part? {
    claim if result is some(part) {
      is_permutation((old self).remaining(), [part] + @remaining())
    } else {
      (old self).remaining().is_empty()
    }

    match edit @place {
      :in_table(rows) => {
        spec before = rows.rows_left()
        row = try rows.next()
        (key, counts) = (row.key(), row.value())
        proof takes_one_row(before, rows.rows_left(), key, counts)
        Part.of(key, counts)
      }
      :in_batch(own, done) => {
        if done >= own.size() { return none }
        done += 1
        own.part(done - 1)
      }
      :nowhere => none
    }
  }
}

pub spec fn Walk.remaining(self) -> [Part] {
  match @place {
    :in_table(rows) => parts_in(rows.rows_left())
    :in_batch(own, done) => own.parts()[min(done, own.size())..]
    :nowhere => []
  }
}

// These add up to the device's tallies.
pub spec fn Source.parts(self, device: Label) -> [Part] {
  match self {
    :running(table) => parts_where(table.contents(), key => device_of(key) == device)
    :counted(batches) => if batches.get(device) is some(own) { own.parts() } else { [] }
  }
}

type Rows = SpecMap<Key, Counts>

spec fn parts_in(rows: Rows) -> [Part] { rows.entry_list().map(row => Part.of(row.key, row.value)) }

spec fn parts_where(rows: Rows, is_kept: pure fn(Key) -> Bool) -> [Part] {
  rows.entry_list().filter(row => is_kept(row.key)).map(row => Part.of(row.key, row.value))
}

pub spec fn Source.has(self, key: Key) -> Bool {
  match self {
    :running(tallies) => tallies.row(key) is not none
    :counted(batches) => batch.count(batches, key, :shown) > 0
  }
}

// Whether this has just the tally that a table's row does.
pub spec fn Source.is_row(self, key: Key, row: Counts?) -> Bool {
  match self {
    :running(tallies) => tallies.row(key) == row
    :counted(batches) => @has(key) == (row is not none) and every measure: Measure {
      measure.of(row else Counts {}) == batch.count(batches, key, measure)
    }
  }
}

// Whether no listing has a tally on this device both at one of these positions and at one outside
// them. Two positions have no shared listings to connect them if some island has just one of them.
pub spec fn is_island(positions: Set<Int>, source: Source, device: Label) -> Bool {
  every a: Key {
    every b: Key {
      if source.has(a)
          and source.has(b)
          and device_of(a) == device
          and device_of(b) == device
          and listing_of(a) == listing_of(b) {
        positions.has(position_of(a)) == positions.has(position_of(b))
      }
    }
  }
}
