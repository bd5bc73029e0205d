// The routes that the travel site posts to.
import error
import json { Json }
import unicode
import server/http { Request, Response }
import server/rules
import server/verbs { Verbs }
import ./callers { Site }
import ./days { Day }
import ./join { Action }
import ./posts { Post }
import ./searches { Id, Label, Ranking, Search }
import ./state { database }

pub fn add_routes(edit router: http.Router<Text>) {
  router.write("POST /searches", post_search)
  router.write("POST /clicks", post_click)
  router.write("POST /bookings", post_booking)
}

// A repeated post changes nothing, so there's no need to store idempotency keys.
fn author(site: Site) -> rules.Actor<Text> { rules.caller(site.caller).ignore_idempotency_key() }

type Query = Text where it.size <= 1000

data PostedSearch {
  id: Id,
  query: Query,
  device: Label,
  ranker: Label,
  results: Ranking,
  displayed: List<Id>?,  // If it's left out, all of the results were.
  time: Text?,
}

// Some clients write an empty list as null, which mustn't be taken for "all were displayed".
PostedSearch is Json { null_is_none = false }

fn PostedSearch.search(self) -> Search {
  displayed = Set.of(@displayed else @results)
  if not Set.of(@results).has_all(displayed) {
    fail error.with_field(error.bad_request("has a listing that isn't in results"), "displayed")
  }

  Search {
    query: query_key(@query),
    device: @device,
    ranker: @ranker,
    results: @results,
    displayed,
    day: @day(),
  }
}

fn PostedSearch.day(self) -> Day? {
  day = days.of_timestamp(try @time)
  if day is none {
    problem = error.bad_request("must be an RFC 3339 timestamp in the years 2000 to 2099, in UTC")
    fail error.with_field(problem, "time")
  }

  day
}

// Queries that differ only in case or spacing are the same query.
fn query_key(typed: Str) -> Text {
  // Turkish pairs İ with i and I with ı, and other languages pair I with i, so all four are one.
  folded = unicode.nfc(unicode.name_key(typed).replace("ı", "i").replace("i\u{307}", "i"))

  var spaced = ""
  for char in folded.chars {
    spaced.push_char(if char.is_space() { ' ' } else { char })
  }

  spaced.words().list().join(" ")
}

expect query_key("  Hotels \t in  ZÜRICH ") == "hotels in zürich"

// Some saved queries are from when fewer spellings were merged. A later page of such a search takes
// the saved spelling, so that it isn't refused as a different search.
fn spelled_as_saved(take search: Search, saved: Search?) -> Search {
  if saved is some(first) and query_key(first.query) == search.query { search.query = first.query }
  search
}

test "a search whose query was saved with a wide space can still be extended" {
  page = Search { query: "a b", device: "mobile", ranker: "v1", results: [], displayed: Set() }
  saved = Search { ..page, query: "a\u{3000}b" }
  expect spelled_as_saved(page, saved) == saved
  expect spelled_as_saved(page, Search { ..page, query: "a c" }) == page
}

data Saved is Json { id: Id }

fn post_search(site: Site, request: Request, posted: PostedSearch) -> Response {
  search = posted.search()
  database.write(request, author(site), (state, _) => {
    post = Post.search(posted.id, spelled_as_saved(search, state.logs.get(posted.id)?.search))
    recorded = state.record(post) catch refusal { fail error_for(refusal) }
    http.json_of(if recorded.is_new { 201 } else { 200 }, Saved { id: posted.id })
  })
}

data PostedAction is Json { search: Id, listing: Id }
data Outcome is Json { status: join.Status }

fn post_click(site: Site, request: Request, posted: PostedAction) -> Response {
  post_action(site, request, :click, posted)
}

fn post_booking(site: Site, request: Request, posted: PostedAction) -> Response {
  post_action(site, request, :booking, posted)
}

fn post_action(site: Site, request: Request, action: Action, posted: PostedAction) -> Response {
  post = Post.action(posted.search, action, posted.listing)
  database.write(request, author(site), (state, _) => {
    recorded = state.record(post) catch refusal { fail error_for(refusal) }
    status = recorded.log.status_of(posted.listing)
    http.json_of(if recorded.is_new { 201 } else { 200 }, Outcome { status })
  })
}

fn error_for(refusal: join.Refusal) -> error.Error {
  match refusal {
    :different_search =>
      error.conflict("this id belongs to a different search", code: "different_search")
    :over_quota => error.conflict("this search has too many of these already", code: "over_quota")
  }
}
