// Estimates the advantage of each position on one device.
import json { Json }
import ./fit { Trial }
import ./join { Counts }
import ./links { slots }
import ./listings { History }
import ./searches { Label, Position }
import ./sources { Source }

// What was seen at one position. A listing is shared if it was also displayed at another.
pub data Evidence { counts: Counts = Counts {}, shared_listings: Int = 0 }

// A listing here gets `advantage` times the clicks that it would get at `reference`.
pub data Comparison { reference: Size, advantage: F64 }

pub type Obstacle = no_shared_listings | too_few_clicks | too_extreme | not_comparable_with_baseline
pub Obstacle is Json

pub type Estimate = compared(Comparison) | unknown(Obstacle)

// Both lists are by position.
pub type Advantages {
  pub readonly evidence: List<Evidence>,
  pub readonly estimates: List<Estimate>,
}

pub fn on_device(source: Source, device: Label) -> Advantages {
  claim every island: Set<Int> {
    if sources.is_island(island, source, device) { result.keep_to(island) }
  }

  estimate(listings.histories(source, device))
}

// Whether no comparison is between one of these positions and one outside them. If there's only
// one of them, it isn't even compared with itself.
pub spec fn Advantages.keep_to(self, positions: Set<Int>) -> Bool {
  every position, estimate in @estimates {
    if estimate is :compared(found) {
      positions.has(position) == positions.has(found.reference)
        and not is_alone(position, positions)
    }
  }
}

pub spec fn is_alone(position: Int, positions: Set<Int>) -> Bool {
  every other: Int { positions.has(other) == (other == position) }
}

pub fn estimate(histories: [History]) -> Advantages {
  // A position is never compared with one that no shared listings connect it to.
  claim every island: Set<Int> {
    if links.is_island(island, histories) { result.keep_to(island) }
  }

  evidence = evidence_in(histories)
  references = links.references(histories)
  fitted = fit_groups(histories, references)

  estimates = List.filled_by(slots, position => {
    reference = references[position]
    if references.count(other => other == reference) < 2 {
      is_shared = evidence[position].shared_listings > 0
      return Estimate.unknown(if is_shared { :too_few_clicks } else { :no_shared_listings })
    }

    advantage = fitted[position] else return Estimate.unknown(:too_extreme)
    Estimate.compared(Comparison { reference, advantage })
  })

  Advantages { evidence, estimates }
}

// Compares the baseline's group with it, in place of that group's top. No other group has a ratio
// to the baseline, so their positions are left without an estimate.
pub fn Advantages.against(take self, baseline: Position) -> Advantages {
  claim every island: Set<Int> {
    if @keep_to(island) { result.keep_to(island) }
  }

  claim result.evidence == @evidence
  claim every estimate in result.estimates {
    if estimate is :compared(found) { found.reference == baseline }
  }

  estimates = @estimates.map(estimate => match (estimate, @estimates[baseline]) {
    (:unknown(_), _) => estimate
    (:compared(found), :compared(base)) if found.reference == base.reference =>
      :compared(Comparison { reference: baseline, advantage: found.advantage / base.advantage })
    else => :unknown(:not_comparable_with_baseline)
  })

  Advantages { evidence: @evidence, estimates }
}

fn evidence_in(histories: [History]) -> List<Evidence> {
  var evidence = List.filled(slots, Evidence {})
  for history in histories {
    for cell in history.cells {
      edit seen = evidence[cell.position]
      seen.counts = seen.counts.plus(cell.counts)
      if history.cells.size > 1 { seen.shared_listings += 1 }
    }
  }

  evidence
}

// Positions that can be compared, and the listings that say how.
type Group { positions: List<Size> = [], listings: List<List<Trial>> = [] }

// Returns, by position, its advantage over its reference, if the fit found one.
fn fit_groups(histories: [History], references: [Size]) -> List<F64?> {
  var groups = List.filled(slots, Group {})  // By reference.
  var member_numbers = List<Size>()
  for position, reference in references {
    member_numbers.push(groups[reference].positions.size)
    groups[reference].positions.push(position)
  }

  for history in histories {
    // A listing's clicks link their positions both ways, so they're all in one group.
    clicked = history.cells.first_where(cell => cell.counts.clicks > 0) else continue
    reference = references[clicked.position]
    trials = history.cells
      .filter(cell => references[cell.position] == reference)
      .map(cell => Trial {
        member: member_numbers[cell.position],
        shown: F64(cell.counts.shown),
        clicks: F64(cell.counts.clicks),
      })

    if trials.size > 1 { groups[reference].listings.push(trials) }
  }

  var fitted = List<F64?>.filled(slots, none)
  for group in groups {
    if group.positions.size < 2 { continue }
    advantages = fit.advantages(group.positions.size, group.listings) else continue
    for member, position in group.positions { fitted[position] = advantages[member] }
  }

  fitted
}
