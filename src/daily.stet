// The report on each ranker, day by day. So that days can be compared, a ranker's day is scored as
// if it were a ranker of its own, against the whole range's scale and traffic.
import format { Flat }
import json { Json }
import time { Date }
import server/http { Request }
import server/verbs { Verbs }
import ./callers { Reader }
import ./days { Day, Range }
import ./reports { PageSize }
import ./scoring { Sample, Scorer, Scores }
import ./searches { Label }
import ./state { State }
import ./totals { Scan }

pub fn add_routes(edit router: http.Router<Text>) { router.read("GET /daily", show) }

data Wanted is http.Query {
  device: Label,
  since: Date?,
  until: Date?,
  ranker: Label?,
  offset: Size = 0,
  limit: PageSize = 100,
}

data Row { day: Day?, scores: Flat<Scores> }
Row is Json { writes_null = true }

data Report is Json { total: Int, days: List<Row> }

fn show(_: Reader, request: Request, wanted: Wanted) -> Report {
  reports.answer<Wanted, Report>(request, wanted.since, wanted.until, (state, range) => {
    report(state, range, wanted)
  })
}

fn report(state: State, range: Range, wanted: Wanted) -> Report {
  // By day and ranker. A ranker's undated searches are a sample too.
  var samples = Map<(Day?, Label), Sample>()
  var scan = Scan(state, range, :only(wanted.device))
  while scan.next() is some(log) {
    if log.search is some(search) and search.device == wanted.device {
      samples.get_or_insert((search.day, search.ranker), Sample()).add(log)
    }
  }

  scorer = Scorer(scan.totals(), wanted.device)
  chosen = samples.keys()
    .filter(((_, ranker)) => (wanted.ranker else ranker) == ranker)
    .sorted_by(((day, ranker)) => (day?.day_number() else Int.max_value(), ranker[..]))

  rows = reports.page(chosen, wanted.offset, wanted.limit).map(((day, ranker)) => {
    Row { day, scores: Flat(scorer.of_sample(ranker, samples[(day, ranker)])) }
  })

  Report { total: chosen.size, days: rows }
}
