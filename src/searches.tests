fn search(results: Ranking, displayed: [Id]) -> Search {
  Search { query: "rome", device: "mobile", ranker: "v1", results, displayed: Set.of(displayed) }
}

test "a later page adds to a search, whichever post comes first" {
  first = search(["a", "b"], ["a"])
  later = search(["a", "b", "c", "d"], ["c"])
  expect first.merged(later) == search(["a", "b", "c", "d"], ["a", "c"])
  expect later.merged(first) == first.merged(later)
  expect first.merged(first) == first
}

test "posts that contradict each other aren't merged" {
  first = search(["a", "b"], ["a"])
  expect first.merged(search(["b", "a"], ["a"])) is none
  expect first.merged(search(["a", "c", "b"], ["a"])) is none
  expect first.merged(Search { ..first, query: "oslo" }) is none
  expect first.merged(Search { ..first, device: "desktop" }) is none
  expect first.merged(Search { ..first, ranker: "v2" }) is none
}

type Place = Int where 0 <= it < max_results

test "the longest ranking is refused if it has any listing twice" (from: Place, to: Place) {
  var results = List.filled_by<Id>(max_results, at => "hotel-{at}")
  results[to] = copy results[from]
  expect (Ranking.of(results) is none) == (from != to)
}
