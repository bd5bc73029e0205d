// The report on each listing's appeal, which is its clicks for each showing at the baseline
// position.
import json { Json }
import server/http { Request }
import server/verbs { Verbs }
import ./advantage
import ./callers { Reader }
import ./figures { PageSize, ratio }
import ./join { Counts }
import ./scale { Scale }
import ./searches { Id, Label }
import ./state { database }
import ./tallies { History }

pub fn add_routes(edit router: http.Router<Text>) { router.read("GET /appeal", show) }

data Wanted is http.Query {
  device: Label,
  ranker: Label?,
  listing: Id?,
  min_shown: Size = 1,
  offset: Size = 0,
  limit: PageSize = 100,
}

data Row {
  listing: Id,
  shown: Int,
  clicks: Int,
  bookings: Int,
  click_rate: F64?,
  adjusted_shown: Int,  // The showings on the scale, which are all that the appeals are made from.
  appeal: F64?,
  booking_appeal: F64?,
}

Row is Json { writes_null = true }

data Report { baseline_position: Size?, total: Int, listings: List<Row> }
Report is Json { writes_null = true }

fn show(_: Reader, request: Request, wanted: Wanted) -> Report {
  database.read(request, state => {
    // The advantages come from every ranker, since listings mostly move when the ranker changes.
    var histories = tallies.histories(state.tallies, wanted.device)
    scale = Scale.of(advantage.estimate(histories))
    if wanted.ranker is not none {
      histories = tallies.histories(state.tallies, wanted.device, wanted.ranker)
    }

    report(histories, scale, wanted)
  })
}

fn report(histories: [History], scale: Scale, wanted: Wanted) -> Report {
  var rows = List<Row>()
  for history in histories {
    if wanted.listing is some(listing) and listing != history.listing { continue }
    found = row(history, scale)
    if found.shown >= wanted.min_shown { rows.push(found) }
  }

  // Ties stay in the order of their ids.
  rows.sort_by(it => (it.appeal is none, -(it.appeal else 0.0)))
  page = rows[min(wanted.offset, rows.size)..].first_items(wanted.limit)
  Report { baseline_position: scale.baseline, total: rows.size, listings: page }
}

fn row(history: History, scale: Scale) -> Row {
  // The exposure is how many showings at the baseline those on the scale are worth.
  var all = Counts {}, on_scale = Counts {}, exposure = 0.0
  for cell in history.cells {
    all = all.plus(cell.counts)
    weight = scale.advantages[cell.position] else continue
    on_scale = on_scale.plus(cell.counts)
    exposure += F64(cell.counts.shown) * weight
  }

  Row {
    listing: history.listing,
    shown: all.shown,
    clicks: all.clicks,
    bookings: all.bookings,
    click_rate: ratio(F64(all.clicks), F64(all.shown)),
    adjusted_shown: on_scale.shown,
    appeal: ratio(F64(on_scale.clicks), exposure),
    booking_appeal: ratio(F64(on_scale.bookings), exposure),
  }
}
