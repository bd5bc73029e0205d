import ./searches { Search }

// With so few names, generated searches often share a tally.
type Name = a | b | c

data Visit {
  device: Name,
  ranker: Name,
  results: [Name; 3],
  displayed: [Name; 3],
  clicked: [Name; 2],
  booked: Name,
}

fn ids(names: [Name]) -> Set<Id> { Set.of(names.map<Id>(it => it.name)) }

fn Visit.log(self) -> SearchLog {
  search = Search {
    query: "rome",
    device: @device.name,
    ranker: @ranker.name,
    results: ids(@results).keys(),
    displayed: ids(@displayed).intersection(ids(@results)),
  }

  SearchLog { search, clicked: ids(@clicked), booked: ids([@booked]) }
}

test "a batch gives the same tallies as counting one search at a time" (visits: [Visit; 30]) {
  var batch = Batch(), running: Tallies = store.Table()
  for visit in visits {
    batch.add(visit.log())
    tallies.count_change(edit running, SearchLog {}, visit.log())
  }

  expect batch.tallies().all().to_list() == running.all().to_list()
}
