// The routes that the travel site posts to.
import error
import json { Json }
import unicode
import server/http { Request, Response }
import server/rules
import server/verbs { Verbs }
import ./callers { Site }
import ./searches { Id, Label, Ranking, Search }
import ./state { database }

pub fn add_routes(edit router: http.Router<Text>) { router.write("POST /searches", post_search) }

// A repeated post changes nothing, so there's no need to store idempotency keys.
fn author(site: Site) -> rules.Actor<Text> { rules.caller(site.caller).ignore_idempotency_key() }

type Query = Text where it.size <= 1000

data PostedSearch {
  id: Id,
  query: Query,
  device: Label,
  ranker: Label,
  results: Ranking,
  displayed: List<Id>?,  // If it's left out, all of the results were.
}

// Some clients write an empty list as null, which mustn't be taken for "all were displayed".
PostedSearch is Json { null_is_none = false }

fn PostedSearch.search(self) -> Search {
  displayed = Set.of(@displayed else @results)
  if not Set.of(@results).has_all(displayed) {
    fail error.with_field(error.bad_request("has a listing that isn't in results"), "displayed")
  }

  Search {
    query: query_key(@query),
    device: @device,
    ranker: @ranker,
    results: @results,
    displayed,
  }
}

// Queries that differ only in case or spacing are the same query.
fn query_key(typed: Str) -> Text { unicode.name_key(typed).words().list().join(" ") }

expect query_key("  Hotels \t in  ZÜRICH ") == "hotels in zürich"

data Saved is Json { id: Id }

fn post_search(site: Site, request: Request, posted: PostedSearch) -> Response {
  search = posted.search()
  database.write(request, author(site), (state, _) => {
    earlier = state.searches.get(posted.id)
    merged = (earlier else search).merged(search)
      else fail error.conflict("this id belongs to a different search", code: "different_search")
    state.searches.put(posted.id, merged)
    http.json_of(if earlier is none { 201 } else { 200 }, Saved { id: posted.id })
  })
}
