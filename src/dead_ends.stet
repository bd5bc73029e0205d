// The report on the queries whose searches keep ending without a click.
import error
import json { Json }
import time { Date }
import server/http { Request }
import server/store
import server/verbs { Verbs }
import ./callers { Reader }
import ./days { Range }
import ./outcomes { ByQuery, Outcomes }
import ./reports { PageSize }
import ./state { State }
import ./totals

pub fn add_routes(edit router: http.Router<Text>) { router.read("GET /dead-ends", show) }

type Times = Int where it >= 1
type Percent = Int where 0 <= it <= 100

data Wanted is http.Query {
  since: Date?,
  until: Date?,
  min_times: Times = 2,
  min_percent: Percent = 0,
  from: Text = "",
  limit: PageSize = 100,
}

data Row { query: Text, searches: Int, dead_ends: Int, nothing_displayed: Int }

data Report { queries: List<Row>, next: Text? }
Report is Json { writes_null = true }

fn show(_: Reader, request: Request, wanted: Wanted) -> Report {
  reports.answer<Wanted, Report>(request, wanted.since, wanted.until, (state, range) => {
    report(state, range, wanted)
  })
}

fn report(state: State, range: Range, wanted: Wanted) -> Report {
  check_cursor(wanted.from, state)
  by_query = totals.in_range(state, range, :no_device).by_query
  repeated = by_query.all_by(it => it.worst_first).through(-wanted.min_times)
  page = repeated.page(wanted.from, wanted.limit, (query, ended) => {
    if ended.dead_ends * 100 < ended.searches * wanted.min_percent { return none }
    some(Row {
      query,
      searches: ended.searches,
      dead_ends: ended.dead_ends,
      nothing_displayed: ended.nothing_displayed,
    })
  })

  Report { queries: page.items, next: page.next }
}

// The store gives the first page for any text that it can't read as a cursor. So a damaged `next`,
// or anything else that was sent as `from` by mistake, would pass unnoticed.
fn check_cursor(from: Str, state: State) {
  // With a range, a page's next is from a new table, and otherwise it's from the saved one.
  if from.is_empty() or is_cursor(from, store.Table()) or is_cursor(from, state.by_query) { return }
  fail error.with_field(error.bad_request("takes a page's next, so give a date as since"), "from")
}

// Only the store can read its cursors. So this gives a copy of the table a row ahead of any that a
// page could have ended on, and sees whether the store passes over it.
fn is_cursor(text: Str, table: ByQuery) -> Bool {
  ahead_of_all = Outcomes { dead_ends: Int.max_value() }
  var scratch = copy table

  // allow(lost-edit): the row is only there for the page below.
  scratch.put("", ahead_of_all)
  page = scratch.all_by(it => it.worst_first).page(text, 1, (_, ended) => ended)
  not page.items.has(ahead_of_all)
}
