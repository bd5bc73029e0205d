// The totals that a report is made from. A range's are counted afresh from just its searches, so
// the reports treat them as they would a server that had been sent nothing else.
part lemmas/totals

import server/store
import ./batch { Batches }
import ./days { Range }
import ./join { SearchLog }
import ./outcomes { RankerKey }
import ./recount { LogMap }
import ./searches { Id, Label }
import ./sources { Source }
import ./state { State }
import ./tallies { Key, device_of }

pub data Totals { tallies: Source, by_ranker: outcomes.ByRanker, by_query: outcomes.ByQuery }

// The devices whose tallies a report reads. Tallies take most of the memory, so the other devices'
// may be left out.
pub type Devices = all | only(Label) | no_device

fn Devices.has(self, device: Label) -> Bool {
  match self {
    :all => true
    :only(chosen) => device == chosen
    :no_device => false
  }
}

pub fn in_range(state: State, range: Range, devices: Devices) -> Totals {
  claim result.are_for(range, state, devices)

  if range.is_everything() { running(state) } else { Scan(state, range, devices).totals() }
}

fn running(state: State) -> Totals {
  claim every devices: Devices { result.are_for(Range {}, state, devices) }

  proof everything_is_one_part(state, Range {})

  Totals {
    tallies: :running(copy state.tallies),
    by_ranker: copy state.by_ranker,
    by_query: copy state.by_query,
  }
}

// Reads a range's searches one at a time, and then gives their totals. So a report that needs both
// reads each search just once.
pub type Scan {
  state: read State,
  range: Range,
  devices: Devices,
  ids: List<Id>,
  done: Size = 0,
  counter: Counter = Counter {},
}
  claim @done <= @ids.size
  claim if recount.lists_each_day(@state) and not @range.is_everything() {
    are_ids_in(@range, @ids, @state)
      and are_logs_of(@counter.counted, @ids[..@done], @state)
      and @counter.adds_up(@devices)
  }

pub fn Scan.new(state: State, range: Range, devices: Devices) -> Scan {
  Scan { state, range, devices, ids: state.ids_in(range) }
}

pub fn Scan.next(edit self) -> SearchLog? {
  claim identical(@state, old @state) and @range == old @range and @devices == old @devices
  claim result is not none or @done == @ids.size

  id = try @ids.get(@done)
  log = @state.logs.get(id) else panic("a search that's listed is saved")

  // With neither end, the running totals have it already.
  if not @range.is_everything() { @counter.add(id, log, @devices) }
  @done += 1
  log
}

// Returns the totals of the whole range, including any searches that haven't been read yet.
pub fn Scan.totals(take self) -> Totals {
  claim result.are_for(@range, @state, @devices)

  if @range.is_everything() { return running(@state) }
  while @next() is not none {}
  @counter.finish()
}

// Counts searches afresh.
type Counter {
  batches: Batches = Batches(),
  by_ranker: outcomes.ByRanker = store.Table(),
  by_query: outcomes.ByQuery = store.Table(),
  counted: ProofOnly<LogMap> = proof_only(LogMap()),
}

fn Counter.add(edit self, id: Id, log: SearchLog, devices: Devices) {
  claim identical(@counted, (old @counted).with_entry(id, log))
  claim if (old self).adds_up(devices) and not (old @counted).has(id) { @adds_up(devices) }

  outcomes.count_change(edit @by_ranker, edit @by_query, SearchLog {}, log)
  if log.search is some(search) and devices.has(search.device) { batch.add(edit @batches, log) }
  @counted = proof_only(@counted.with_entry(id, log))
}

fn Counter.finish(take self) -> Totals {
  spec counter = old self
  claim every devices: Devices {
    every other: State {
      if counter.adds_up(devices)
          and recount.agrees_with(other)
          and recount.are_alike(other.logs.contents(), counter.counted) {
        result.are_those_of(other, devices)
      }
    }
  } by {
    recount.adds_up_again(other, counter.counted)
  }

  batch.sort(edit @batches)
  Totals { tallies: :counted(@batches), by_ranker: @by_ranker, by_query: @by_query }
}

// Whether they're the totals of any server that has saved just this range's searches.
spec fn Totals.are_for(self, range: Range, state: State, devices: Devices) -> Bool {
  every other: State {
    if recount.agrees_with(state)
        and recount.agrees_with(other)
        and recount.is_part(other.logs, state.logs, range) {
      @are_those_of(other, devices)
    }
  }
}

spec fn Totals.are_those_of(self, state: State, devices: Devices) -> Bool {
  (every key: Key {
    not devices.has(device_of(key)) or @tallies.is_row(key, state.tallies.row(key))
  })
    and (every key: RankerKey { @by_ranker.row(key) == state.by_ranker.row(key) })
    and (every query: Text { @by_query.row(query) == state.by_query.row(query) })
}
