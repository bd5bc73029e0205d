// The report on the queries whose searches keep ending without a click.
import json { Json }
import time { Date }
import server/http { Request }
import server/verbs { Verbs }
import ./callers { Reader }
import ./days { Range }
import ./figures { PageSize }
import ./state { database }
import ./totals

pub fn add_routes(edit router: http.Router<Text>) { router.read("GET /dead-ends", show) }

type Times = Int where it >= 1
type Percent = Int where 0 <= it <= 100

data Wanted is http.Query {
  since: Date?,
  until: Date?,
  min_times: Times = 2,
  min_percent: Percent = 0,
  from: Text = "",
  limit: PageSize = 100,
}

data Row { query: Text, searches: Int, dead_ends: Int, nothing_displayed: Int }

data Report { queries: List<Row>, next: Text? }
Report is Json { writes_null = true }

fn show(_: Reader, request: Request, wanted: Wanted) -> Report {
  range = Range.between(wanted.since, wanted.until)
  database.read(request, state => {
    by_query = totals.in_range(state, range, needs_tallies: _ => false).by_query
    repeated = by_query.all_by(it => it.worst_first).through(-wanted.min_times)
    page = repeated.page(wanted.from, wanted.limit, (query, ended) => {
      if ended.dead_ends * 100 < ended.searches * wanted.min_percent { return none }
      some(Row {
        query,
        searches: ended.searches,
        dead_ends: ended.dead_ends,
        nothing_displayed: ended.nothing_displayed,
      })
    })

    Report { queries: page.items, next: page.next }
  })
}
