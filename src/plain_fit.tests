// A slow, plain estimator for the tests to compare the server's with. It's written from README.md,
// and calls none of the server's code.

pub data Sighting { listing: Text, position: Int, is_clicked: Bool }

pub data Estimate { compared_with: Int, advantage: F64 }

// The estimates are by position, and leave out those that can't be compared.
pub data Fit { estimates: Map<Int, Estimate>, baseline: Int? }

// Returns a position's advantage over the baseline, if the two can be compared.
pub fn Fit.weight(self, position: Int) -> F64? {
  estimate = try @estimates.get(position)
  if estimate.compared_with == @baseline { estimate.advantage } else { none }
}

// With a chosen baseline, just its group is fitted, and that position is held at 1.
pub fn of(seen: [Sighting], chosen: Int? = none) -> Fit {
  positions = Set.of(seen.map(it => it.position)).keys().sorted()
  reach = Map.of(positions, position => (position, beaten_by(position, seen)))

  var fit = Fit { estimates: Map(), baseline: chosen }, most_clicks = 0
  for base in positions {
    group = positions.filter(other => reach[base].has(other) and reach[other].has(base))
    if group.size < 2 or (chosen else group[0]) != base { continue }

    inside = seen.filter(it => group.has(it.position))
    for position, advantage in advantages([base] + group.filter(it => it != base), inside) {
      fit.estimates[position] = Estimate { compared_with: base, advantage }
    }

    clicks = inside.count(it => it.is_clicked)
    if clicks > most_clicks { (fit.baseline, most_clicks) = (base, clicks) }
  }

  fit
}

// A position beats another if a listing that was clicked there was shown at the other, and so on.
fn beaten_by(start: Int, seen: [Sighting]) -> Set<Int> {
  var beaten = Set.of([start])
  loop {
    size = beaten.size
    clicked = seen.filter(it => it.is_clicked and beaten.has(it.position)).map(it => it.listing)
    beaten.extend(seen.filter(it => clicked.has(it.listing)).map(it => it.position))
    if beaten.size == size { return beaten }
  }
}

// Fits the appeals to the advantages and the advantages to the appeals, until they settle. They're
// over the group's first member.
fn advantages(group: [Int], seen: [Sighting]) -> Map<Int, F64> {
  listings = seen.group_by(it => it.listing).values().map(own => {
    (F64(own.count(it => it.is_clicked)), group.map(at => F64(own.count(it => it.position == at))))
  })

  clicks = group.map(at => F64(seen.count(it => it.is_clicked and it.position == at)))
  var found = List.filled(group.size, 1.0)
  loop {
    var expected = List.filled(group.size, 0.0)
    for (own_clicks, shown) in listings {
      exposures = List.filled_by(group.size, at => shown[at] * found[at])
      appeal = own_clicks / exposures.sum()
      for at, exposure in exposures { expected[at] += appeal * exposure }
    }

    if every at in 0..group.size { (expected[at] - clicks[at]).abs() < 1e-10 } { break }
    for at, edit advantage in found { advantage *= clicks[at] / expected[at] }
  }

  Map.of_pairs(List.filled_by(group.size, at => (group[at], found[at] / found[0])))
}
