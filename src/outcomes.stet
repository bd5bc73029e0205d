// Running totals of how searches turned out.
import server/store
import ./join { SearchLog }
import ./searches { Id, Label }

// Each of these is a number of searches.
pub data Outcomes {
  searches: Int = 0,
  nothing_displayed: Int = 0,
  with_click: Int = 0,
  with_booking: Int = 0,
  dead_ends: Int = 0,  // These have neither a click nor a booking.
}

// What one search adds to the totals. That's nothing until the search itself has arrived.
pub fn of_log(log: SearchLog) -> Outcomes {
  claim result == part_of(log)

  // A search that led to a click or a booking is never called a dead end.
  claim every listing: Id {
    counts = log.counts_for(listing)
    if counts.clicks > 0 or counts.bookings > 0 { result.dead_ends == 0 }
  }

  if log.search is none { return Outcomes {} }
  total = log.total()

  Outcomes {
    searches: 1,
    nothing_displayed: one_if(total.shown == 0),
    with_click: one_if(total.clicks > 0),
    with_booking: one_if(total.bookings > 0),
    dead_ends: one_if(total.clicks == 0 and total.bookings == 0),
  }
}

// The same, in terms of what was posted.
pub spec fn part_of(log: SearchLog) -> Outcomes {
  search = log.search else return Outcomes {}
  is_displayed = any listing: Id { search.displayed.has(listing) }
  is_clicked = any listing: Id { search.displayed.has(listing) and log.clicked.has(listing) }
  is_booked = any listing: Id { search.displayed.has(listing) and log.booked.has(listing) }

  Outcomes {
    searches: 1,
    nothing_displayed: if is_displayed { 0 } else { 1 },
    with_click: if is_clicked { 1 } else { 0 },
    with_booking: if is_booked { 1 } else { 0 },
    dead_ends: if is_clicked or is_booked { 0 } else { 1 },
  }
}

fn one_if(condition: Bool) -> Int {
  if condition { 1 } else { 0 }
}

// Returns these totals with one search's part in them brought up to date.
pub fn Outcomes.replacing(self, was: Outcomes, now: Outcomes) -> Outcomes {
  Outcomes {
    searches: @searches - was.searches + now.searches,
    nothing_displayed: @nothing_displayed - was.nothing_displayed + now.nothing_displayed,
    with_click: @with_click - was.with_click + now.with_click,
    with_booking: @with_booking - was.with_booking + now.with_booking,
    dead_ends: @dead_ends - was.dead_ends + now.dead_ends,
  }
}

// By device and ranker.
pub type ByRanker = store.Table<(Label, Label), Outcomes>
pub type RankerKey = (Label, Label)

// By query. Most queries are only ever typed once, so this keeps growing, and is on disk.
pub type ByQuery = store.Table<Text, Outcomes, store.OnDisk, QueryIndexes>

// The key is the number of dead ends, negated.
pub data QueryIndexes { worst_first: store.Index<Int> }

pub QueryIndexes is store.Indexes<Text, Outcomes> {
  fn add_keys(edit self, _query: Text, ended: Outcomes) {
    if ended.dead_ends > 0 { @worst_first.add(-ended.dead_ends) }
  }
}

// Brings one search's part in the totals up to date.
pub fn count_change(
  edit by_ranker: ByRanker,
  edit by_query: ByQuery,
  was: SearchLog,
  now: SearchLog,
) {
  proved require now.extends(was)

  claim every key: RankerKey {
    has_moved(by_ranker.row(key), (old by_ranker).row(key), :ranker(key), was, now)
  }

  claim every query: Text {
    has_moved(by_query.row(query), (old by_query).row(query), :query(query), was, now)
  }

  search = now.search else return
  (before, after) = (of_log(was), of_log(now))
  if before == after { return }
  ranker = (search.device, search.ranker)
  by_ranker.put(ranker, (by_ranker.get(ranker) else Outcomes {}).replacing(before, after))
  query = search.query
  by_query.put(query, (by_query.get(query) else Outcomes {}).replacing(before, after))
}

// The searches that one row of outcomes is about.
pub type Cohort = ranker(RankerKey) | query(Text)

pub spec fn part_in(cohort: Cohort, log: SearchLog) -> Outcomes {
  search = log.search else return Outcomes {}
  is_member = match cohort {
    :ranker((device, ranker)) => search.device == device and search.ranker == ranker
    :query(query) => search.query == query
  }

  if is_member { part_of(log) } else { Outcomes {} }
}

pub spec fn has_moved(
  after: Outcomes?,
  before: Outcomes?,
  cohort: Cohort,
  was: SearchLog,
  now: SearchLog,
) -> Bool {
  (first, last) = (before else Outcomes {}, after else Outcomes {})
  (removed, added) = (part_in(cohort, was), part_in(cohort, now))
  (after is none) == (before is none and added == removed)
    and last.searches == first.searches - removed.searches + added.searches
    and last.nothing_displayed
      == first.nothing_displayed - removed.nothing_displayed + added.nothing_displayed
    and last.with_click == first.with_click - removed.with_click + added.with_click
    and last.with_booking == first.with_booking - removed.with_booking + added.with_booking
    and last.dead_ends == first.dead_ends - removed.dead_ends + added.dead_ends
}
