// The report on each position of a device's results.
import json { Json }
import server/http { Request }
import server/verbs { Verbs }
import ./advantage { Estimate, Evidence, Obstacle }
import ./callers { Reader }
import ./figures { rounded }
import ./join { Counts }
import ./searches { Label, Position, max_results }
import ./state { database }
import ./tallies { History }

pub fn add_routes(edit router: http.Router<Text>) { router.read("GET /positions", show) }

data Wanted is http.Query { device: Label }

data Row {
  position: Position,
  shown: Int,
  clicks: Int,
  bookings: Int,
  shared_listings: Int,
  compared_with: Size? = none,
  advantage: F64? = none,
  why_not: Obstacle? = none,
}

Row is Json { writes_null = true }

data Report is Json { positions: List<Row> }

fn show(_: Reader, request: Request, wanted: Wanted) -> Report {
  database.read(request, state => report(tallies.histories(state.tallies, wanted.device)))
}

fn report(histories: [History]) -> Report {
  advantages = advantage.estimate(histories)
  var positions = List<Row>()
  for position in 1..=max_results {
    evidence = advantages.evidence[position]
    if evidence.counts.shown > 0 {
      positions.push(row(position, evidence, advantages.estimates[position]))
    }
  }

  Report { positions }
}

fn row(position: Position, evidence: Evidence, estimate: Estimate) -> Row {
  Counts { shown, clicks, bookings } = evidence.counts
  seen = Row { position, shown, clicks, bookings, shared_listings: evidence.shared_listings }
  match estimate {
    :compared(found) => Row {
      ..seen,
      compared_with: found.reference,
      advantage: rounded(found.advantage),
    }
    :unknown(obstacle) => Row { ..seen, why_not: obstacle }
  }
}
