// Works out which positions can be compared.
//
// A click on a listing at one position is evidence that this position beats the others where the
// listing was shown, so it's a link from that position to each of them. Two positions can be
// compared if chains of links lead from each to the other. With a chain one way only, the best
// estimate of their ratio would be zero or infinite, and with none, any ratio fits as well as
// another.
import ./listings { History }
import ./searches { max_results }

// Lists by position have this size, and don't use index 0.
pub const slots = max_results + 1

// Whether no listing was displayed both at one of these positions and at one outside them. Two
// positions have no shared listings to connect them if some island has one and not the other.
pub spec fn is_island(positions: Set<Int>, histories: [History]) -> Bool {
  every history in histories {
    every a in history.cells {
      every b in history.cells { positions.has(a.position) == positions.has(b.position) }
    }
  }
}

spec fn none_cross(links: [List<Bool>], positions: Set<Int>) -> Bool {
  every from, row in links {
    every to, is_linked in row {
      if is_linked { positions.has(from) == positions.has(to) }
    }
  }
}

// Returns, by position, the highest position on the page that it can be compared with, which may be
// itself. Positions with the same reference make up a group.
pub fn references(histories: [History]) -> List<Size> {
  claim result.size == slots
  claim every island: Set<Int> {
    if is_island(island, histories) {
      every position, reference in result { island.has(position) == island.has(reference) }
    }
  }

  links = links_in(histories)
  reach = List.filled_by(slots, start => reached_from(links, start))
  List.filled_by(slots, position => {
    for higher in 1..position {
      if reach[position][higher] and reach[higher][position] { return higher }
    }

    position
  })
}

fn links_in(histories: [History]) -> List<List<Bool>> {
  claim every island: Set<Int> {
    if is_island(island, histories) { none_cross(result, island) }
  }

  var links = List.filled(slots, List.filled(slots, false))
  for history in histories {
    for clicked in history.cells {
      if clicked.counts.clicks == 0 { continue }
      for other in history.cells { links[clicked.position][other.position] = true }
    }
  }

  links
}

fn reached_from(links: [List<Bool>], start: Size) -> List<Bool> {
  claim stays_on_islands(links, start, result)

  var is_reached = List.filled(slots, false), to_visit: List<Size> = [start]
  is_reached[start] = true
  while to_visit.pop() is some(from) {
    // Whatever is waiting was reached, so it's on the start's island.
    invariant every waiting in to_visit { is_reached.get(waiting) == true }

    for to, is_linked in links[from] {
      if is_linked and not is_reached[to] {
        is_reached[to] = true
        to_visit.push(to)
      }
    }
  }

  is_reached
}

spec fn stays_on_islands(links: [List<Bool>], start: Int, reached: [Bool]) -> Bool {
  every island: Set<Int> {
    if none_cross(links, island) {
      every position, is_reached in reached {
        if is_reached { island.has(position) == island.has(start) }
      }
    }
  }
}
