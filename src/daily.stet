// The report on each ranker, day by day. So that days can be compared, a ranker's day is scored as
// if it were a ranker of its own, against the whole range's scale and traffic.
import format { Flat }
import json { Json }
import time { Date }
import server/http { Request }
import server/verbs { Verbs }
import ./callers { Reader }
import ./days { Day, Range }
import ./reports { PageSize }
import ./join { Counts, SearchLog }
import ./outcomes { Outcomes }
import ./quality { Sums }
import ./scale { Scale }
import ./searches { Id, Label, Position }
import ./state { State }
import ./totals

pub fn add_routes(edit router: http.Router<Text>) { router.read("GET /daily", show) }

data Wanted is http.Query {
  device: Label,
  since: Date?,
  until: Date?,
  ranker: Label?,
  offset: Size = 0,
  limit: PageSize = 100,
}

data Row { day: Day?, figures: Flat<quality.Row> }
Row is Json { writes_null = true }

data Report is Json { total: Int, days: List<Row> }

fn show(_: Reader, request: Request, wanted: Wanted) -> Report {
  reports.answer<Wanted, Report>(request, wanted.since, wanted.until, (state, range) => {
    report(state, range, wanted)
  })
}

fn report(state: State, range: Range, wanted: Wanted) -> Report {
  device = wanted.device
  var groups = Groups()
  counted = totals.in_range(state, range, it => it == device, log => add(edit groups, log, device))
  if range.is_everything() {
    for id in ids_of_all_searches(state) {
      add(edit groups, state.logs.get(id) else panic("a search that's listed is saved"), device)
    }
  }

  scale = Scale.on_device(counted.tallies, device)
  traffic =
    quality.traffic_on(counted, device, quality.sums_by_ranker(counted.tallies, device, scale))

  chosen = groups.keys()
    .filter(((_, ranker)) => (wanted.ranker else ranker) == ranker)
    .sorted_by(((day, ranker)) => (day?.day_number() else Int.max_value(), ranker[..]))

  page = reports.page(chosen, wanted.offset, wanted.limit)
  rows = page.map(((day, ranker)) => {
    group = groups[(day, ranker)]
    var sums = Sums {}
    for position, counts in group.by_position { sums.add(position, counts, scale) }
    Row { day, figures: Flat(quality.row(device, ranker, group.ended, sums, traffic, scale)) }
  })

  Report { total: chosen.size, days: rows }
}

// The store is slow to walk searches that have long lists, so that's only done to find undated
// ones.
fn ids_of_all_searches(state: State) -> List<Id> {
  searches = state.by_ranker.all().values().sum(it => it.searches)
  if state.by_day.size() < searches { return state.ids_in(Range {}) }

  // In the order of their ids, they lie together on the disk.
  state.by_day.all().keys().map(key => key.1).sorted()
}

// One ranker's searches on one day, or its undated ones.
type Group { ended: Outcomes = Outcomes {}, by_position: Map<Position, Counts> = Map() }
type Groups = Map<(Day?, Label), Group>

fn add(edit groups: Groups, log: SearchLog, device: Label) {
  search = log.search else return
  if search.device != device { return }

  edit group = groups.get_or_insert((search.day, search.ranker), Group {})
  group.ended = group.ended.replacing(Outcomes {}, outcomes.of_log(log))
  for at, listing in search.results {
    counts = log.counts_for(listing)
    if counts.shown > 0 { quality.add_at(edit group.by_position, at + 1, counts) }
  }
}
