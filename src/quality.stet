// The report on how well each ranker version orders its results, on each device.
//
// A click at a position with a quarter of the baseline's advantage stands for four clicks there.
// Weighted like that, clicks say where a ranker puts the appealing listings.
import json { Json }
import server/http { Request }
import server/verbs { Verbs }
import ./advantage
import ./callers { Reader }
import ./figures { ratio }
import ./join { Counts }
import ./outcomes { Outcomes }
import ./scale { Scale }
import ./searches { Label }
import ./state { State, database }
import ./tallies

pub fn add_routes(edit router: http.Router<Text>) { router.read("GET /quality", show) }

data Wanted is http.Query { device: Label?, ranker: Label? }

data Row {
  device: Label,
  ranker: Label,
  searches: Int,
  nothing_displayed: Int,  // These searches are left out of the rates and of adjusted_dcg.
  clicks: Int,
  bookings: Int,
  search_click_rate: F64?,
  search_booking_rate: F64?,
  baseline_position: Size?,
  adjusted_clicks: Int,  // The clicks on the scale, which are all that the next two are made from.
  adjusted_dcg: F64?,
  adjusted_mean_position: F64?,
}

Row is Json { writes_null = true }

data Report is Json { rankers: List<Row> }

fn show(_: Reader, request: Request, wanted: Wanted) -> Report {
  database.read(request, state => {
    chosen = state.by_ranker.all().keys().filter(((device, ranker)) => {
      (wanted.device else device) == device and (wanted.ranker else ranker) == ranker
    })

    var rankers = List<Row>()
    for device, keys in chosen.group_by(key => key.0) {
      rankers.append(rows_for(state, device, keys.map(key => key.1)))
    }

    Report { rankers }
  })
}

fn rows_for(state: State, device: Label, rankers: [Label]) -> List<Row> {
  scale = Scale.of(advantage.estimate(tallies.histories(state.tallies, device)))
  sums = sums_by_ranker(state.tallies, device, scale)
  rankers.map(ranker => {
    ended = state.by_ranker.get((device, ranker)) else panic("the ranker came from this table")
    row(device, ranker, ended, sums.get(ranker) else Sums {}, scale)
  })
}

type Sums {
  all: Counts = Counts {},
  on_scale: Counts = Counts {},
  // Over the clicks on the scale: their weights, and those times each position or its discount.
  weight: F64 = 0.0,
  weighted_position: F64 = 0.0,
  gain: F64 = 0.0,
}

fn sums_by_ranker(table: tallies.Tallies, device: Label, scale: Scale) -> Map<Text, Sums> {
  var found = Map<Text, Sums>()
  for tally in table.all().under(device) {
    (_, _, position, ranker) = tally.key()
    counts = tally.value()
    edit sums = found.get_or_insert(ranker, Sums {})
    sums.all = sums.all.plus(counts)

    weight = F64(counts.clicks) / (scale.advantages[position] else continue)
    sums.on_scale = sums.on_scale.plus(counts)
    sums.weight += weight
    sums.weighted_position += weight * F64(position)
    sums.gain += weight / F64(position + 1).log2()
  }

  found
}

fn row(device: Label, ranker: Label, ended: Outcomes, sums: Sums, scale: Scale) -> Row {
  displayed = F64(ended.searches - ended.nothing_displayed)

  Row {
    device,
    ranker,
    searches: ended.searches,
    nothing_displayed: ended.nothing_displayed,
    clicks: sums.all.clicks,
    bookings: sums.all.bookings,
    search_click_rate: ratio(F64(ended.with_click), displayed),
    search_booking_rate: ratio(F64(ended.with_booking), displayed),
    baseline_position: scale.baseline,
    adjusted_clicks: sums.on_scale.clicks,
    adjusted_dcg: if sums.on_scale.shown > 0 { ratio(sums.gain, displayed) } else { none },
    adjusted_mean_position: ratio(sums.weighted_position, sums.weight),
  }
}
