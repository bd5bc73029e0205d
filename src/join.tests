fn search(displayed: [Id]) -> Search {
  Search {
    query: "rome",
    device: "mobile",
    ranker: "v1",
    results: ["a", "b"],
    displayed: Set.of(displayed),
  }
}

test "a click that comes first counts once its listing is shown, and only once" {
  var log = SearchLog {}
  expect log.add_action(:click, "b")
  expect log.status_of("b") == :awaiting_search and log.counts_for("b") == Counts {}

  log.add_search(search(["a"]))
  expect log.status_of("b") == :not_shown and log.counts_for("b") == Counts {}

  log.add_search(search(["b"]))
  expect not log.add_action(:click, "b")
  expect log.status_of("b") == :counted and log.counts_for("b") == Counts { shown: 1, clicks: 1 }
  expect log.counts_for("a") == Counts { shown: 1 }
}

test "a booking isn't a click" {
  var log = SearchLog { search: search(["a"]) }
  expect log.add_action(:booking, "a")
  expect log.counts_for("a") == Counts { shown: 1, bookings: 1 }
}

test "stray clicks are limited, and can't crowd out one that counts" {
  var log = SearchLog { search: search(["a"]) }
  for n in 0..2000 { expect log.add_action(:click, "stray-{n}") }
  expect log.add_action(:click, "one-more") fails :over_quota
  expect not log.add_action(:click, "stray-0")
  expect log.add_action(:click, "a")
}
