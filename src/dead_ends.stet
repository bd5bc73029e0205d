// The report on the queries whose searches keep ending without a click.
import json { Json }
import time { Date }
import server/http { Request }
import server/verbs { Verbs }
import ./callers { Reader }
import ./days { Range }
import ./figures { refuse_other_parameters, PageSize }
import ./state { database }
import ./totals

pub fn add_routes(edit router: http.Router<Text>) { router.read("GET /dead-ends", show) }

type Times = Int where it >= 1
type Percent = Int where 0 <= it <= 100

// The store gives the first page for a cursor that it doesn't know, so a date would pass unnoticed.
type Cursor = Text where not begins_like_a_date(it), "takes a page's next, so give a date as since"

fn begins_like_a_date(text: Str) -> Bool {
  text.size >= 10 and every at in 0..10 {
    if at == 4 or at == 7 { text[at] == '-' } else { text[at].is_digit() }
  }
}

data Wanted is http.Query {
  since: Date?,
  until: Date?,
  min_times: Times = 2,
  min_percent: Percent = 0,
  from: Cursor = "",
  limit: PageSize = 100,
}

data Row { query: Text, searches: Int, dead_ends: Int, nothing_displayed: Int }

data Report { queries: List<Row>, next: Text? }
Report is Json { writes_null = true }

fn show(_: Reader, request: Request, wanted: Wanted) -> Report {
  refuse_other_parameters(request, ["since", "until", "min_times", "min_percent", "from", "limit"])
  range = Range.between(wanted.since, wanted.until)
  database.read(request, state => {
    by_query = totals.in_range(state, range, needs_tallies: _ => false).by_query
    repeated = by_query.all_by(it => it.worst_first).through(-wanted.min_times)
    page = repeated.page(wanted.from, wanted.limit, (query, ended) => {
      if ended.dead_ends * 100 < ended.searches * wanted.min_percent { return none }
      some(Row {
        query,
        searches: ended.searches,
        dead_ends: ended.dead_ends,
        nothing_displayed: ended.nothing_displayed,
      })
    })

    Report { queries: page.items, next: page.next }
  })
}
