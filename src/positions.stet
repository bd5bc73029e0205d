// The report on each position of a device's results.
import json { Json }
import time { Date }
import server/http { Request }
import server/verbs { Verbs }
import ./advantage { Estimate, Evidence, Obstacle }
import ./callers { Reader }
import ./figures { rounded }
import ./join { Counts }
import ./reports
import ./searches { Label, Position, max_results }
import ./sources { Source }
import ./totals

pub fn add_routes(edit router: http.Router<Text>) { router.read("GET /positions", show) }

data Wanted is http.Query { device: Label, since: Date?, until: Date?, baseline: Position? }

data Row {
  position: Position,
  shown: Int,
  clicks: Int,
  bookings: Int,
  shared_listings: Int,
  compared_with: Size? = none,
  advantage: F64? = none,
  why_not: Obstacle? = none,
}

Row is Json { writes_null = true }

data Report is Json { positions: List<Row> }

fn show(_: Reader, request: Request, wanted: Wanted) -> Report {
  reports.answer<Wanted, Report>(request, wanted.since, wanted.until, (state, range) => {
    counted = totals.in_range(state, range, :only(wanted.device))
    report(counted.tallies, wanted.device, wanted.baseline)
  })
}

fn report(source: Source, device: Label, baseline: Position?) -> Report {
  // A position is never compared with one that this device's listings don't connect it to.
  claim every island: Set<Int> {
    if sources.is_island(island, source, device) {
      every it in result.positions {
        if it.compared_with is some(other) {
          island.has(it.position) == island.has(other)
            and not advantage.is_alone(it.position, island)
        }
      }
    }
  }

  // A row has an advantage just if it's compared, and otherwise says why not.
  claim every it in result.positions {
    (it.advantage is none) == (it.compared_with is none)
      and (it.why_not is none) == (it.advantage is not none)
  }

  // With a baseline, no row is compared with any other position.
  claim every it in result.positions {
    baseline is none or it.compared_with is none or it.compared_with == baseline
  }

  // The counts don't depend on the baseline.
  spec seen = advantage.on_device(source, device).evidence
  claim every it in result.positions {
    seen.get(it.position)?.counts
      == Counts { shown: it.shown, clicks: it.clicks, bookings: it.bookings }
  }

  var advantages = advantage.on_device(source, device)
  if baseline is some(chosen) { advantages = advantages.against(chosen) }

  var positions = List<Row>()
  for position in 1..=max_results {
    evidence = advantages.evidence[position]
    if evidence.counts.shown > 0 {
      positions.push(row(position, evidence, advantages.estimates[position]))
    }
  }

  Report { positions }
}

fn row(position: Position, evidence: Evidence, estimate: Estimate) -> Row {
  Counts { shown, clicks, bookings } = evidence.counts
  seen = Row { position, shown, clicks, bookings, shared_listings: evidence.shared_listings }
  match estimate {
    :compared(found) => Row {
      ..seen,
      compared_with: found.reference,
      advantage: rounded(found.advantage),
    }
    :unknown(obstacle) => Row { ..seen, why_not: obstacle }
  }
}
