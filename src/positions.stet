// The report on each position of a device's results.
import json { Json }
import server/http { Request }
import server/verbs { Verbs }
import ./callers { Reader }
import ./join { Counts }
import ./searches { Label, Position, max_results }
import ./state { database }
import ./tallies { History }

pub fn add_routes(edit router: http.Router<Text>) { router.read("GET /positions", show) }

data Wanted is http.Query { device: Label }

data Row { position: Position, shown: Int, clicks: Int, bookings: Int }

data Report { positions: List<Row> }
Report is Json { writes_null = true }

fn show(_: Reader, request: Request, wanted: Wanted) -> Report {
  database.read(request, state => report(tallies.histories(state.tallies, wanted.device)))
}

fn report(histories: [History]) -> Report {
  var totals = List.filled(max_results + 1, Counts {})
  for history in histories {
    for cell in history.cells {
      totals[cell.position] = totals[cell.position].plus(cell.counts)
    }
  }

  var positions = List<Row>()
  for position in 1..=max_results {
    Counts { shown, clicks, bookings } = totals[position]
    if shown > 0 { positions.push(Row { position, shown, clicks, bookings }) }
  }

  Report { positions }
}
