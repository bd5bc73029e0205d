// Running totals of how searches turned out.
import server/store
import ./join { SearchLog }
import ./searches { Label }

// Each of these is a number of searches.
pub data Outcomes {
  searches: Int = 0,
  nothing_displayed: Int = 0,
  with_click: Int = 0,
  with_booking: Int = 0,
}

// What one search adds to the totals. That's nothing until the search itself has arrived.
pub fn of_log(log: SearchLog) -> Outcomes {
  if log.search is none { return Outcomes {} }
  total = log.total()

  Outcomes {
    searches: 1,
    nothing_displayed: one_if(total.shown == 0),
    with_click: one_if(total.clicks > 0),
    with_booking: one_if(total.bookings > 0),
  }
}

fn one_if(condition: Bool) -> Int {
  if condition { 1 } else { 0 }
}

// Returns these totals with one search's part in them brought up to date.
pub fn Outcomes.replacing(self, was: Outcomes, now: Outcomes) -> Outcomes {
  Outcomes {
    searches: @searches - was.searches + now.searches,
    nothing_displayed: @nothing_displayed - was.nothing_displayed + now.nothing_displayed,
    with_click: @with_click - was.with_click + now.with_click,
    with_booking: @with_booking - was.with_booking + now.with_booking,
  }
}

// By device and ranker.
pub type ByRanker = store.Table<(Label, Label), Outcomes>
