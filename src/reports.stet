// What the reports' routes share: checking their parameters, reading the data and cutting a page.
import error
import format
import time { Date }
import url
import server/http { Request }
import ./days { Range }
import ./state { State, database }

// Checks a report's parameters, and then makes it from the data as it is at one moment. The report
// takes just the parameters that are fields of its `Wanted`.
pub fn answer<Wanted: http.Query, Report: Copy + Owned>(
  request: Request,
  since: Date?,
  until: Date?,
  make: fn(State, Range) -> Report fails error.Error,
) -> Report {
  refuse_other_parameters(request, parameters_of<Wanted>)
  range = Range.between(since, until)
  database.read(request, state => make(state, range))
}

const parameters_of<Wanted: http.Query>: List<Str> = format.names_of<Wanted, http.InQuery>()

// The library ignores a parameter that a route doesn't take. But then a slip, such as `to` for
// `until`, would give a report on all days that passes for one on a range.
fn refuse_other_parameters(request: Request, taken: [Str]) {
  (_, query) = request.target().cut('?')
  for parameter in url.parse_query(query else "") {
    if not taken.has(parameter.name) {
      fail error.with_field(error.bad_request("isn't a parameter of this report"), parameter.name)
    }
  }
}

pub type PageSize = Int where 1 <= it <= 1000

pub fn page<Row>(rows: [Row], offset: Size, limit: PageSize) -> [Row] {
  rows[min(offset, rows.size)..].first_items(limit)
}
