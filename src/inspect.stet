// The route that shows how one search was joined to its clicks and bookings.
import error
import json { Json }
import server/http { Request, WithSlashes }
import server/verbs { Verbs }
import ./callers { Reader }
import ./join { SearchLog }
import ./searches { Id }
import ./state { database }

pub fn add_routes(edit router: http.Router<Text>) { router.read("GET /searches/:id*", show) }

data ResultView { position: Int, listing: Id, displayed: Bool, clicked: Bool, booked: Bool }
data SearchView { query: Text, device: Text, ranker: Text, results: List<ResultView> }

data LogView { search: SearchView?, uncounted_clicks: List<Id>, uncounted_bookings: List<Id> }
LogView is Json { writes_null = true }

fn show(_: Reader, request: Request, id: WithSlashes) -> LogView {
  key = error.found(Id.of(id.text))
  log = error.found(database.read(request, state => state.logs.get(key)))

  LogView {
    search: search_view(log),
    uncounted_clicks: uncounted(log, log.clicked),
    uncounted_bookings: uncounted(log, log.booked),
  }
}

fn search_view(log: SearchLog) -> SearchView? {
  search = try log.search
  var results = List<ResultView>()
  for at, listing in search.results {
    counts = log.counts_for(listing)
    results.push(ResultView {
      position: at + 1,
      listing,
      displayed: counts.shown > 0,
      clicked: counts.clicks > 0,
      booked: counts.bookings > 0,
    })
  }

  SearchView { query: search.query, device: search.device, ranker: search.ranker, results }
}

fn uncounted(log: SearchLog, listings: Set<Id>) -> List<Id> {
  listings.keys().filter(listing => log.status_of(listing) != :counted).sorted()
}
