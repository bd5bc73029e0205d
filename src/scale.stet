// The one group of positions that a device's adjusted figures are measured on. Figures from two
// groups can't be added or ranked together, since that would compare their positions.
import ./advantage { Advantages }
import ./links { slots }
import ./searches { Label, Position }
import ./sources { Source }

pub type Scale {
  // The reader's choice, or else the group's top position, if any two positions can be compared.
  pub readonly baseline: Size?,
  // By position, its advantage over the baseline, or none if it's outside the group.
  pub readonly advantages: List<F64?>,
}

pub spec fn Scale.has(self, position: Int) -> Bool { @advantages.get(position) is some(some(_)) }

// Whether this device's shared listings connect each position on the scale to the baseline.
pub spec fn Scale.is_connected(self, source: Source, device: Label) -> Bool {
  every island: Set<Int> {
    if sources.is_island(island, source, device) {
      every position: Int {
        if @has(position) {
          @baseline is some(top) and island.has(position) == island.has(top)
        }
      }
    }
  }
}

pub fn Scale.on_device(source: Source, device: Label, chosen: Position? = none) -> Scale {
  claim result.is_connected(source, device)
  claim chosen is none or result.baseline == chosen

  Scale.of(advantage.on_device(source, device), chosen)
}

pub fn Scale.of(take estimated: Advantages, chosen: Position? = none) -> Scale {
  // A position is on the scale only if it's in the baseline's group.
  claim every position, advantage in result.advantages {
    if advantage is not none {
      estimated.estimates.get(position) is some(:compared(found))
        and if chosen is some(at) {
          estimated.estimates.get(at) is some(:compared(base)) and found.reference == base.reference
        } else {
          found.reference == result.baseline
        }
    }
  }

  if chosen is some(baseline) { return Scale.around(baseline, estimated.against(baseline)) }
  Scale.around(top_of_busiest_group(estimated), estimated)
}

fn Scale.around(baseline: Size?, estimated: Advantages) -> Scale {
  advantages = estimated.estimates.map(estimate => {
    if estimate is :compared(found) and found.reference == baseline {
      some(found.advantage)
    } else {
      none
    }
  })

  Scale { baseline, advantages }
}

// Takes the group that has the most clicks, or the higher one if two tie. That isn't always
// position 1's, since a site may keep its top position for one listing.
fn top_of_busiest_group(estimated: Advantages) -> Size? {
  var clicks = List.filled(slots, 0)  // By reference.
  for position, estimate in estimated.estimates {
    if estimate is :compared(found) {
      clicks[found.reference] += estimated.evidence[position].counts.clicks
    }
  }

  most = clicks.max()
  clicks.find_where(count => count > 0 and count == most)
}
