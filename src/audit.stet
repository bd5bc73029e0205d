// Checks a change to the stored data as it's made: each total has to move by just what the changed
// searches owe it. This reads only the rows that changed, and takes it that searches only grow.
import ./join { Counts, SearchLog }
import ./outcomes { Cohort, Outcomes }
import ./state { State }
import ./tallies { Key }

pub fn days_follow(before: State, after: State) -> Bool {
  are_moved = after.logs.all_changes(before.logs, (id, was, now) => {
    (from, to) = (was?.day()?.day_number(), now?.day()?.day_number())
    has_left = if from is some(day) { not after.by_day.has((day, id)) } else { true }
    has_arrived = if to is some(day) { after.by_day.has((day, id)) } else { true }
    from == to or (has_left and has_arrived)
  })

  are_moved and after.by_day.all_changes(before.by_day, ((day, id), _, now) => {
    (now is not none) == (after.logs.get(id)?.day()?.day_number() == day)
  })
}

pub fn tallies_follow(before: State, after: State) -> Bool {
  var owed = Map<Key, Counts>()
  _ = after.logs.all_changes(before.logs, (_, was, now) => {
    log = now else return true
    search = log.search else return true
    for at, listing in search.results {
      gained = log.counts_for(listing).minus(was?.counts_for(listing) else Counts {})
      if gained == Counts {} { continue }
      edit counts = owed.get_or_insert((search.device, listing, at + 1, search.ranker), Counts {})
      counts = counts.plus(gained)
    }

    true
  })

  // A total's own change is taken off what it's owed.
  _ = after.tallies.all_changes(before.tallies, (key, was, now) => {
    edit left = owed.get_or_insert(key, Counts {})
    left = left.plus(was else Counts {}).minus(now else Counts {})
    true
  })

  owed.all((_, left) => left == Counts {})
}

pub fn outcomes_follow(before: State, after: State) -> Bool {
  var owed = Map<Cohort, Outcomes>()
  _ = after.logs.all_changes(before.logs, (_, was, now) => {
    log = now else return true
    search = log.search else return true
    (first, last) = (was.map(it => outcomes.of_log(it)), outcomes.of_log(log))
    move(edit owed, :ranker((search.device, search.ranker)), first, last)
    move(edit owed, :query(search.query), first, last)
    true
  })

  _ = after.by_ranker.all_changes(before.by_ranker, (key, was, now) => {
    move(edit owed, :ranker(key), from: now, to: was)
    true
  })

  _ = after.by_query.all_changes(before.by_query, (query, was, now) => {
    move(edit owed, :query(query), from: now, to: was)
    true
  })

  owed.all((_, left) => left == Outcomes {})
}

fn move(edit owed: Map<Cohort, Outcomes>, cohort: Cohort, from: Outcomes?, to: Outcomes?) {
  edit left = owed.get_or_insert(cohort, Outcomes {})
  left = left.replacing(from else Outcomes {}, to else Outcomes {})
}
