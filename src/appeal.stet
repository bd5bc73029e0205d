// The report on each listing's appeal, which is its clicks for each showing at the baseline
// position.
import json { Json }
import time { Date }
import server/http { Request }
import server/verbs { Verbs }
import ./advantage
import ./callers { Reader }
import ./figures { ratio }
import ./join { Counts }
import ./listings { Cell, History }
import ./reports { PageSize }
import ./scale { Scale }
import ./searches { Id, Label, Position }
import ./sources { Source }
import ./totals

pub fn add_routes(edit router: http.Router<Text>) { router.read("GET /appeal", show) }

data Wanted is http.Query {
  device: Label,
  since: Date? = none,
  until: Date? = none,
  baseline: Position? = none,
  ranker: Label?,
  listing: Id?,
  min_shown: Size = 1,
  offset: Size = 0,
  limit: PageSize = 100,
}

data Row {
  listing: Id,
  shown: Int,
  clicks: Int,
  bookings: Int,
  click_rate: F64?,
  adjusted_shown: Int,  // The showings on the scale, which are all that the appeals are made from.
  appeal: F64?,
  booking_appeal: F64?,
}

Row is Json { writes_null = true }

data Report { baseline_position: Size?, total: Int, listings: List<Row> }
Report is Json { writes_null = true }

fn show(_: Reader, request: Request, wanted: Wanted) -> Report {
  reports.answer<Wanted, Report>(request, wanted.since, wanted.until, (state, range) => {
    report(totals.in_range(state, range, :only(wanted.device)).tallies, wanted)
  })
}

fn report(source: Source, wanted: Wanted) -> Report {
  // An appeal is made from just that listing's showings on this device, at positions that shared
  // listings connect to the baseline.
  spec allowed = Scale.on_device(source, wanted.device, wanted.baseline)
  claim allowed.is_connected(source, wanted.device)
  claim result.is_made_from(listings.histories(source, wanted.device, wanted.ranker), allowed)
  claim result.rests_on(wanted.min_shown)
  claim wanted.baseline is none or result.baseline_position == wanted.baseline

  // The advantages come from every ranker, since listings mostly move when the ranker changes.
  var histories = listings.histories(source, wanted.device)
  scale = Scale.of(advantage.estimate(histories), wanted.baseline)
  if wanted.ranker is not none {
    histories = listings.histories(source, wanted.device, wanted.ranker)
  }

  ranked(histories, scale, wanted)
}

fn ranked(histories: [History], scale: Scale, wanted: Wanted) -> Report {
  claim result.is_made_from(histories, scale)
  claim result.rests_on(wanted.min_shown)

  var rows = List<Row>()
  for history in histories {
    if wanted.listing is some(listing) and listing != history.listing { continue }
    found = row(history, scale)
    showings = if found.appeal is none { found.shown } else { found.adjusted_shown }
    if showings >= wanted.min_shown { rows.push(found) }
  }

  // Ties stay in the order of their ids.
  rows.sort_by(it => (it.appeal is none, -(it.appeal else 0.0)))
  page = reports.page(rows, wanted.offset, wanted.limit)
  Report { baseline_position: scale.baseline, total: rows.size, listings: page }
}

fn row(history: History, scale: Scale) -> Row {
  claim result.is_made_from(history, scale)

  // The exposure is how many showings at the baseline those on the scale are worth.
  var all = Counts {}, on_scale = Counts {}, exposure = 0.0
  for at, cell in history.cells {
    spec used = history.cells[..at].filter(it => scale.has(it.position))

    invariant all.shown == history.cells[..at].sum(it => it.counts.shown)
    invariant all.clicks == history.cells[..at].sum(it => it.counts.clicks)
    invariant all.bookings == history.cells[..at].sum(it => it.counts.bookings)
    invariant on_scale.shown == used.sum(it => it.counts.shown)
    invariant on_scale.clicks == used.sum(it => it.counts.clicks)
    invariant on_scale.bookings == used.sum(it => it.counts.bookings)
    invariant identical(exposure, exposure_of(used, scale))

    all = all.plus(cell.counts)
    weight = scale.advantages[cell.position] else continue
    on_scale = on_scale.plus(cell.counts)
    exposure += F64(cell.counts.shown) * weight
  }

  Row {
    listing: history.listing,
    shown: all.shown,
    clicks: all.clicks,
    bookings: all.bookings,
    click_rate: ratio(F64(all.clicks), F64(all.shown)),
    adjusted_shown: on_scale.shown,
    appeal: ratio(F64(on_scale.clicks), exposure),
    booking_appeal: ratio(F64(on_scale.bookings), exposure),
  }
}

spec fn Report.is_made_from(self, histories: [History], scale: Scale) -> Bool {
  @baseline_position == scale.baseline and every it in @listings {
    any history in histories { it.is_made_from(history, scale) }
  }
}

// Whether each appeal is made from at least this many showings.
spec fn Report.rests_on(self, showings: Int) -> Bool {
  every it in @listings { it.appeal is none or it.adjusted_shown >= showings }
}

// The plain counts are of the whole history, so they don't depend on the baseline.
spec fn Row.is_made_from(self, history: History, scale: Scale) -> Bool {
  used = history.cells.filter(it => scale.has(it.position))
  exposure = exposure_of(used, scale)
  @listing == history.listing
    and @shown == history.cells.sum(it => it.counts.shown)
    and @clicks == history.cells.sum(it => it.counts.clicks)
    and @bookings == history.cells.sum(it => it.counts.bookings)
    and @adjusted_shown == used.sum(it => it.counts.shown)
    and is_rate(@appeal, used.sum(it => it.counts.clicks), exposure)
    and is_rate(@booking_appeal, used.sum(it => it.counts.bookings), exposure)
    and (not used.is_empty() or (@appeal is none and @booking_appeal is none))
}

spec fn is_rate(rate: F64?, count: Int, exposure: F64) -> Bool {
  Int.min_value() <= count <= Int.max_value() and identical(rate, ratio(F64(count), exposure))
}

spec fn exposure_of(cells: [Cell], scale: Scale) -> F64 {
  last = cells.last() else return 0.0
  advantage = if scale.advantages.get(last.position) is some(some(found)) { found } else { 0.0 }
  exposure_of(cells[..cells.size - 1], scale) + F64(last.counts.shown) * advantage
}
