import server/store
import ./searches { Search }
import ./tallies { Tallies }

// With so few names, generated searches often share a tally.
type Name = a | b | c

data Visit {
  device: Name,
  ranker: Name,
  results: [Name; 3],
  displayed: [Name; 3],
  clicked: [Name; 2],
  booked: Name,
}

fn ids(names: [Name]) -> Set<Id> { Set.of(names.map<Id>(it => it.name)) }

fn Visit.log(self) -> SearchLog {
  search = Search {
    query: "rome",
    device: @device.name,
    ranker: @ranker.name,
    results: ids(@results).keys(),
    displayed: ids(@displayed).intersection(ids(@results)),
  }

  SearchLog { search, clicked: ids(@clicked), booked: ids([@booked]) }
}

test "a batch has the tallies of counting one search at a time, in the same order" (
  visits: [Visit; 30],
) {
  var batches = Batches(), running: Tallies = store.Table()
  for visit in visits {
    add(edit batches, visit.log())
    tallies.count_change(edit running, SearchLog {}, visit.log())
  }

  sort(edit batches)
  var rows = List<(Key, Counts)>()
  for device in batches.keys().sorted() {
    for at in 0..batches[device].size() {
      part = batches[device].part(at)
      key: Key = (device, part.listing, part.position, part.ranker)
      if rows.last()?.0 != key { rows.push((key, Counts {})) }
      edit total = rows[rows.size - 1].1
      total = total.plus(part.counts)
    }
  }

  expect rows == running.all().to_list()
}
