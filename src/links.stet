// Works out which positions can be compared.
//
// A click on a listing at one position is evidence that this position beats the others where the
// listing was shown, so it's a link from that position to each of them. Two positions can be
// compared if chains of links lead from each to the other. With a chain one way only, the best
// estimate of their ratio would be zero or infinite, and with none, any ratio fits as well as
// another.
import ./searches { max_results }
import ./tallies { History }

// Lists by position have this size, and don't use index 0.
pub const slots = max_results + 1

// Returns, by position, the highest position on the page that it can be compared with, which may be
// itself. Positions with the same reference make up a group.
pub fn references(histories: [History]) -> List<Size> {
  links = links_in(histories)
  reach = List.filled_by(slots, start => reached_from(links, start))
  List.filled_by(slots, position => {
    for higher in 1..position {
      if reach[position][higher] and reach[higher][position] { return higher }
    }

    position
  })
}

fn links_in(histories: [History]) -> List<List<Bool>> {
  var links = List.filled(slots, List.filled(slots, false))
  for history in histories {
    for clicked in history.cells {
      if clicked.counts.clicks == 0 { continue }
      for other in history.cells { links[clicked.position][other.position] = true }
    }
  }

  links
}

fn reached_from(links: [List<Bool>], start: Size) -> List<Bool> {
  var is_reached = List.filled(slots, false), to_visit: List<Size> = [start]
  is_reached[start] = true
  while to_visit.pop() is some(from) {
    for to, is_linked in links[from] {
      if is_linked and not is_reached[to] {
        is_reached[to] = true
        to_visit.push(to)
      }
    }
  }

  is_reached
}
