// The stored data, and the rules that every change to it follows.
import time { DayNumber }
import server/saved_state { Tx }
import server/store
import ./audit
import ./days { Range }
import ./join { SearchLog }
import ./outcomes
import ./posts { Post }
import ./recount
import ./searches { Id }
import ./tallies { Tallies }

pub type State {
  // By search id. This only grows, so it's on disk.
  pub readonly logs: store.Table<Id, SearchLog, store.OnDisk> = store.Table(),
  // Each dated search, under its day. A proof knows the order of numbers as keys, but not of dates.
  pub readonly by_day: store.Table<(DayNumber, Id), (), store.OnDisk> = store.Table(),
  pub readonly tallies: Tallies = store.Table(),
  pub readonly by_ranker: outcomes.ByRanker = store.Table(),
  pub readonly by_query: outcomes.ByQuery = store.Table(),
}

pub State is store.Tables

pub const database = saved_state.Database<State>.new()

pub proof fn a_new_state_adds_up() {
  claim recount.agrees_with(State {})
  claim posts.make_up([], State {})
}

pub data Recorded { is_new: Bool, log: SearchLog }

// This is the only way to edit the State, so the totals always follow the logs.
pub fn State.record(edit self, post: Post) -> Recorded {
  // A post is only refused for contradicting its search, or for the quota. Then nothing changes.
  claim fails == post.is_refused_by((old @logs).row(post.search_id()) else SearchLog {})
  claim if fails { identical(self, old self) }
  claim every earlier: List<Post> {
    if succeeds and posts.make_up(earlier, old self) { posts.make_up(earlier + [post], self) }
  }

  id = post.search_id()
  var log = @logs.get(id) else SearchLog {}
  is_new = post.add_to(edit log)
  @save(id, log)
  proof posts.follow_a_save(old self, self, post, log)
  Recorded { is_new, log }
}

fn State.save(edit self, id: Id, log: SearchLog) {
  proved require log.extends(@logs.row(id) else SearchLog {})
  claim if recount.agrees_with(old self) { recount.agrees_with(self) }
  claim (@logs.row(id) else SearchLog {}) == log
  claim every other: Id {
    other == id or identical(@logs.row(other), (old @logs).row(other))
  }

  was = @logs.get(id) else SearchLog {}
  if log == was { return }
  @logs.put(id, log)
  if was.day() != log.day() {
    if was.day() is some(day) { @by_day.remove((day.day_number(), id)) }
    if log.day() is some(day) { @by_day.put((day.day_number(), id), ()) }
  }

  tallies.count_change(edit @tallies, was, log)
  outcomes.count_change(edit @by_ranker, edit @by_query, was, log)
  proof recount.follows_a_save(old self, self, id, was, log)
}

// Returns the ids of the searches in a range. With neither end, it may also give some that have
// only clicks or bookings so far.
pub fn State.ids_in(self, range: Range) -> List<Id> {
  claim if recount.lists_each_day(self) {
    every id: Id {
      is_in_range = @logs.row(id) is some(log) and range.has(log.day())
      result.has(id) == is_in_range or (is_in_range and range.is_everything())
    }
  }

  // With neither end, no search is left out, dated or not.
  claim if recount.agrees_with(self) and range.is_everything() {
    every id: Id {
      if @logs.row(id)?.search is not none { result.has(id) }
    }
  }

  claim if recount.lists_each_day(self) {
    every at in 0..result.size {
      every earlier in 0..at { result[earlier] != result[at] }
    }
  }

  if range.is_everything() {
    // The store is slow to walk logs that have long lists, so that's only done when it has to be.
    if @has_undated_searches() { return @logs.all().keys() }

    // In the order of their ids, the logs lie together on the disk.
    return @dated_ids_in(range).sorted()
  }

  @dated_ids_in(range)
}

fn State.dated_ids_in(self, range: Range) -> List<Id> {
  claim if recount.lists_each_day(self) {
    every id: Id {
      result.has(id) == (@logs.row(id)?.day() is some(day) and range.has(day))
    }
  }

  claim if recount.lists_each_day(self) { result.all_distinct(id => id) }

  (first, last) = range.numbers()
  keys = @by_day.all().from(first).through(last).keys()
  ids = keys.map(((_, id)) => id)
  proof recount.lists_a_range(self, range, first, last, keys, ids)
  ids
}

// Every search is counted under its ranker, and just the dated ones are listed under a day.
fn State.has_undated_searches(self) -> Bool {
  claim if recount.agrees_with(self) and not result {
    every id: Id {
      if @logs.row(id)?.search is some(search) { search.day is not none }
    }
  }

  proof recount.counts_undated_searches(self)
  @by_day.size() < @by_ranker.all().values().sum(it => it.searches)
}

pub State is saved_state.Stored {
  fn rules(before: State, after: State, edit tx: Tx) {
    State { logs, by_day: _, tallies: _, by_ranker: _, by_query: _ } = after

    only_grows = logs.all_changes(before.logs, (_, was, now) => {
      now is some(log) and log.extends(was else SearchLog {})
    })

    kept_everything = tx.keeps_rule("nothing that was posted is lost or changed", only_grows)
    proved require kept_everything

    tx.guard_rule("each search is listed under just its day", audit.days_follow(before, after))
    tx.guard_rule("each tally follows its searches", audit.tallies_follow(before, after))
    tx.guard_rule(
      "each ranker and query follows its searches",
      audit.outcomes_follow(before, after),
    )

    // Every total is just what the saved searches add up to. Only tests skip this.
    if not tx.skips_proof {
      proved require if recount.agrees_with(before) { recount.agrees_with(after) }
    }
  }
}
