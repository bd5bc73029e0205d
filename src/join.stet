// Joins a search to its clicks and bookings. All that's posted under a search's id is kept in sets,
// and what counts is worked out from those, so neither repeats nor the order of arrival matter.
import json { Json }
import ./days { Day }
import ./searches { Id, Search }

// A search id's quota of listings with a click, and of listings with a booking.
const max_listings_acted_on = 2000

pub type Action = click | booking

// All that has been posted under one search id.
pub data SearchLog {
  search: Search? = none,  // This is none while only clicks or bookings have arrived.
  clicked: Set<Id> = Set(),
  booked: Set<Id> = Set(),
}

// Clicks and bookings have no day of their own. They belong to their search's.
pub fn SearchLog.day(self) -> Day? { @search?.day }

pub type Refusal = different_search | over_quota

pub fn SearchLog.add_search(edit self, posted: Search) {
  claim fails == ((old @search) is some(earlier) and earlier.merged(posted) is none)
  claim if succeeds { @search is some(search) and search.extends(posted) }
  claim if succeeds {
    every listing: Id {
      @shows(listing) == ((old self).shows(listing) or posted.displayed.has(listing))
    }
  }

  claim @extends(old self)
  claim identical(@clicked, old @clicked) and identical(@booked, old @booked)

  @search = (@search else posted).merged(posted) else fail Refusal.different_search
}

// Returns false if it's a repeat. An action on a listing that wasn't shown is kept too, since a
// later post may say that it was.
pub fn SearchLog.add_action(edit self, action: Action, listing: Id) -> Bool {
  // It's never refused for a listing that was shown, or while there's room.
  claim if @shows(listing) or (old @clicked.size < 2000 and old @booked.size < 2000) { succeeds }
  claim fails == (old self).is_over_quota(action, listing)
  claim if succeeds { result == not (old self).has_action(action, listing) }

  // Just this action is recorded, so a repeat changes nothing.
  claim every other_action: Action {
    every other: Id {
      @has_action(other_action, other)
        == ((old self).has_action(other_action, other)
          or (succeeds and other_action == action and other == listing))
    }
  }

  claim identical(@search, old @search) and @extends(old self)

  is_shown = @shows(listing)
  edit listings = match action {
    :click => @clicked
    :booking => @booked
  }

  if listings.has(listing) { return false }
  if listings.size >= max_listings_acted_on and not is_shown { fail Refusal.over_quota }
  listings.add(listing)
  true
}

pub spec fn SearchLog.has_action(self, action: Action, listing: Id) -> Bool {
  if action is :click { @clicked.has(listing) } else { @booked.has(listing) }
}

pub spec fn SearchLog.is_over_quota(self, action: Action, listing: Id) -> Bool {
  acted_on = if action is :click { @clicked.size } else { @booked.size }
  acted_on >= 2000 and not @shows(listing) and not @has_action(action, listing)
}

fn SearchLog.shows(self, listing: Id) -> Bool {
  @search is some(search) and search.displayed.has(listing)
}

// What becomes of an action on a listing, as things stand.
pub type Status = counted | awaiting_search | not_shown
pub Status is Json

pub fn SearchLog.status_of(self, listing: Id) -> Status {
  claim (result is :counted) == (@counts_for(listing).shown == 1)

  if @search is none { :awaiting_search } else if @shows(listing) { :counted } else { :not_shown }
}

pub data Counts is Json { shown: Int = 0, clicks: Int = 0, bookings: Int = 0 }

pub fn Counts.plus(self, other: Counts) -> Counts {
  Counts {
    shown: @shown + other.shown,
    clicks: @clicks + other.clicks,
    bookings: @bookings + other.bookings,
  }
}

pub fn Counts.minus(self, other: Counts) -> Counts {
  Counts {
    shown: @shown - other.shown,
    clicks: @clicks - other.clicks,
    bookings: @bookings - other.bookings,
  }
}

// What this search adds to a listing's totals.
pub fn SearchLog.counts_for(self, listing: Id) -> Counts {
  claim result.shown
    == if @search is some(search) and search.displayed.has(listing) { 1 } else { 0 }
  claim result.clicks == if @clicked.has(listing) { result.shown } else { 0 }
  claim result.bookings == if @booked.has(listing) { result.shown } else { 0 }

  // One search never gives a listing two clicks, or any for a search that didn't return it.
  claim 0 <= result.clicks <= result.shown <= 1 and 0 <= result.bookings <= result.shown
  claim if result.shown > 0 { @search is some(search) and search.results.has(listing) }

  if not @shows(listing) { return Counts {} }

  Counts {
    shown: 1,
    clicks: if @clicked.has(listing) { 1 } else { 0 },
    bookings: if @booked.has(listing) { 1 } else { 0 },
  }
}

// What this search adds to all of its listings together.
pub fn SearchLog.total(self) -> Counts {
  claim result.shown >= 0 and result.clicks >= 0 and result.bookings >= 0
  claim (result.shown > 0) == any listing: Id { @shows(listing) }
  claim (result.clicks > 0) == any listing: Id { @shows(listing) and @clicked.has(listing) }
  claim (result.bookings > 0) == any listing: Id { @shows(listing) and @booked.has(listing) }

  search = @search else return Counts {}
  var total = Counts {}
  for at, listing in search.results {
    spec done = search.results[..at]

    invariant (total.shown > 0) == any it in done { @shows(it) }
    invariant (total.clicks > 0) == any it in done { @shows(it) and @clicked.has(it) }
    invariant (total.bookings > 0) == any it in done { @shows(it) and @booked.has(it) }

    total = total.plus(@counts_for(listing))
  }

  total
}

// Returns whether this has everything that an earlier version of the log had.
pub fn SearchLog.extends(self, earlier: SearchLog) -> Bool {
  if not (@clicked.has_all(earlier.clicked) and @booked.has_all(earlier.booked)) { return false }
  first = earlier.search else return true
  @search is some(search) and search.extends(first)
}
