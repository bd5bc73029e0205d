// Running totals for each listing at each position, so that a report needn't read every search.
import server/store
import ./join { Counts, SearchLog }
import ./searches { Id, Label, Position }

// By device, listing, position and ranker. There's a row only where the listing was displayed.
pub type Tallies = store.Table<Key, Counts>
pub type Key = (Label, Id, Position, Label)

// These name a key's parts. It's a tuple, since the store can't walk the rows under one field of a
// record.
pub spec fn device_of(key: Key) -> Label {
  (device, _, _, _) = key
  device
}

pub spec fn listing_of(key: Key) -> Id {
  (_, listing, _, _) = key
  listing
}

pub spec fn position_of(key: Key) -> Position {
  (_, _, position, _) = key
  position
}

// One of a device's tallies, or a part of one. A report visits millions, so it borrows its names.
pub data Part { listing: read Id, position: Position, ranker: read Label, counts: Counts }

pub fn Part.of(key: Key, counts: Counts) -> Part {
  (_, listing, position, ranker) = key
  Part { listing, position, ranker, counts }
}

pub spec fn Part.key(self, device: Label) -> Key { (device, @listing, @position, @ranker) }

// Adds whatever counts in a search's log now and didn't before.
pub fn count_change(edit tallies: Tallies, was: SearchLog, now: SearchLog) {
  proved require now.extends(was)

  // Each tally moves by just this search's part in it, and so the others are left alone.
  claim every key: Key { has_moved(tallies, old tallies, key, was, now) }

  search = now.search else return
  for at, listing in search.results {
    invariant every key: Key {
      if position_of(key) <= at {
        has_moved(tallies, old tallies, key, was, now)
      } else {
        tallies.row(key) == (old tallies).row(key)
      }
    }

    gained = now.counts_for(listing).minus(was.counts_for(listing))
    if gained == Counts {} { continue }
    key = (search.device, listing, at + 1, search.ranker)
    tallies.put(key, (tallies.get(key) else Counts {}).plus(gained))
  }
}

// What a search adds to one tally. That's nothing, unless it had that listing at that position, on
// that device and under that ranker.
pub spec fn part_in(key: Key, log: SearchLog) -> Counts {
  (device, listing, position, ranker) = key
  search = log.search else return Counts {}
  is_here = search.device == device
    and search.ranker == ranker
    and search.results.get(position - 1) == listing
  if is_here { log.counts_for(listing) } else { Counts {} }
}

pub spec fn has_moved(
  after: Tallies,
  before: Tallies,
  key: Key,
  was: SearchLog,
  now: SearchLog,
) -> Bool {
  (first, last) = (before.row(key) else Counts {}, after.row(key) else Counts {})
  (removed, added) = (part_in(key, was), part_in(key, now))
  (after.row(key) is none) == (before.row(key) is none and added == removed)
    and last.shown == first.shown - removed.shown + added.shown
    and last.clicks == first.clicks - removed.clicks + added.clicks
    and last.bookings == first.bookings - removed.bookings + added.bookings
}

pub type Measure = shown | clicks | bookings

pub spec fn Measure.of(self, counts: Counts) -> Int {
  match self {
    :shown => counts.shown
    :clicks => counts.clicks
    :bookings => counts.bookings
  }
}
