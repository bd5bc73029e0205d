// The routes that show how one search was joined to its clicks and bookings.
import error
import json { Json }
import server/http { Request, WithSlashes }
import server/verbs { Verbs }
import ./callers { Reader }
import ./days { Day }
import ./join { SearchLog }
import ./searches { Id }
import ./state { database }

pub fn add_routes(edit router: http.Router<Text>) {
  router.read("GET /searches/:id*", show_by_path)

  // Some ids can't be in a path, such as ".." or one with a tab.
  router.read("GET /searches", show)
}

data Wanted is http.Query { id: Id }

data ResultView { position: Int, listing: Id, displayed: Bool, clicked: Bool, booked: Bool }

data SearchView { query: Text, day: Day?, device: Text, ranker: Text, results: List<ResultView> }
SearchView is Json { writes_null = true }

data LogView { search: SearchView?, uncounted_clicks: List<Id>, uncounted_bookings: List<Id> }
LogView is Json { writes_null = true }

fn show_by_path(reader: Reader, request: Request, id: WithSlashes) -> LogView {
  show(reader, request, Wanted { id: error.found(Id.of(id.text)) })
}

fn show(_: Reader, request: Request, wanted: Wanted) -> LogView {
  log = error.found(database.read(request, state => state.logs.get(wanted.id)))

  LogView {
    search: search_view(log),
    uncounted_clicks: uncounted(log, log.clicked),
    uncounted_bookings: uncounted(log, log.booked),
  }
}

fn search_view(log: SearchLog) -> SearchView? {
  search = try log.search
  var results = List<ResultView>()
  for at, listing in search.results {
    counts = log.counts_for(listing)
    results.push(ResultView {
      position: at + 1,
      listing,
      displayed: counts.shown > 0,
      clicked: counts.clicks > 0,
      booked: counts.bookings > 0,
    })
  }

  SearchView {
    query: search.query,
    day: search.day,
    device: search.device,
    ranker: search.ranker,
    results,
  }
}

fn uncounted(log: SearchLog, listings: Set<Id>) -> List<Id> {
  listings.keys().filter(listing => log.status_of(listing) != :counted).sorted()
}
