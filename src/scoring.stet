// Scores how well a ranker orders its results, on one device.
//
// A click at a position with a quarter of the baseline's advantage stands for four clicks there.
// Weighted like that, clicks say where a ranker puts the appealing listings.
//
// A result that wasn't displayed mustn't count as ignored. So a ranker is judged by its click rate
// at each position, as if it had displayed that position as often as the whole device did. Where it
// displayed nothing, that rate is a guess, which follows its own clicks elsewhere.
import json { Json }
import ./figures { ratio }
import ./join { Counts, SearchLog }
import ./outcomes { Outcomes }
import ./scale { Scale }
import ./searches { Id, Label, Position }
import ./sources { Passed, Source }
import ./tallies { Part }
import ./totals { Totals }

pub data Scores {
  device: Label,
  ranker: Label,
  searches: Int,
  nothing_displayed: Int,  // These searches are left out of the rates and of adjusted_dcg.
  clicks: Int,
  bookings: Int,
  search_click_rate: F64?,
  search_booking_rate: F64?,
  baseline_position: Size?,
  adjusted_clicks: Int,  // The ranker's clicks on the scale.
  adjusted_dcg: F64?,
  adjusted_mean_position: F64?,
}

pub Scores is Json { writes_null = true }

// Scores each of these rankers on all of its searches.
pub fn of_rankers(counted: Totals, device: Label, rankers: [Label]) -> List<Scores> {
  claim every it in result { it.is_made_from(counted.tallies) }

  scorer = Scorer(counted, device)
  rankers.map(ranker => {
    ended = counted.by_ranker.get((device, ranker)) else panic("the ranker came from this table")
    scorer.scores(ranker, ended, scorer.by_ranker.get(ranker) else Sums {})
  })
}

// What all of a device's rankers are scored against.
pub type Scorer { device: Label, scale: Scale, by_ranker: Map<Text, Sums>, traffic: Traffic }

pub fn Scorer.new(counted: Totals, device: Label) -> Scorer {
  scale = Scale.on_device(counted.tallies, device)
  by_ranker = sums_by_ranker(counted.tallies, device, scale)
  traffic = traffic_on(counted, device, by_ranker)
  Scorer { device, scale, by_ranker, traffic }
}

// Some of one ranker's searches, such as those of one day.
pub type Sample { ended: Outcomes = Outcomes {}, by_position: Map<Position, Counts> = Map() }

pub fn Sample.new() -> Sample { Sample {} }

pub fn Sample.add(edit self, log: SearchLog) {
  search = log.search else return
  @ended = @ended.replacing(Outcomes {}, outcomes.of_log(log))
  for at, listing in search.results {
    counts = log.counts_for(listing)
    if counts.shown > 0 { add_at(edit @by_position, at + 1, counts) }
  }
}

// Scores a sample as if it were a ranker of its own.
pub fn Scorer.of_sample(self, ranker: Label, sample: Sample) -> Scores {
  var sums = Sums {}
  for position, counts in sample.by_position { sums.add(position, counts, @scale) }
  @scores(ranker, sample.ended, sums)
}

fn Scorer.scores(self, ranker: Label, ended: Outcomes, sums: Sums) -> Scores {
  displayed = F64(ended.searches - ended.nothing_displayed)
  weights = sums.weights(@traffic, @scale)
  dcg = ratio(weights.gain, F64(@traffic.searches))
  mean_position = ratio(weights.times_position, weights.total)

  Scores {
    device: @device,
    ranker,
    searches: ended.searches,
    nothing_displayed: ended.nothing_displayed,
    clicks: sums.all.clicks,
    bookings: sums.all.bookings,
    search_click_rate: ratio(F64(ended.with_click), displayed),
    search_booking_rate: ratio(F64(ended.with_booking), displayed),
    baseline_position: @scale.baseline,
    adjusted_clicks: sums.on_scale.clicks,
    adjusted_dcg: if sums.on_scale.shown > 0 { dcg } else { none },
    adjusted_mean_position: if sums.on_scale.clicks > 0 { mean_position } else { none },
  }
}

// One ranker's tallies on a device.
type Sums {
  all: Counts = Counts {},
  on_scale: Counts = Counts {},
  by_position: Map<Position, Counts> = Map(),
}

fn Sums.add(edit self, position: Position, counts: Counts, scale: Scale) {
  @all = @all.plus(counts)
  if scale.advantages[position] is not none { @on_scale = @on_scale.plus(counts) }
  add_at(edit @by_position, position, counts)
}

fn add_at(edit by_position: Map<Position, Counts>, position: Position, counts: Counts) {
  edit total = by_position.get_or_insert(position, Counts {})
  total = total.plus(counts)
}

// The searches that displayed anything on a device, under all of its rankers.
type Traffic { searches: Int = 0, by_position: Map<Position, Counts> = Map() }

fn traffic_on(counted: Totals, device: Label, sums: Map<Text, Sums>) -> Traffic {
  var traffic = Traffic {}
  for ended in counted.by_ranker.all().under(device).values() {
    traffic.searches += ended.searches - ended.nothing_displayed
  }

  for _, own in sums {
    for position, counts in own.by_position { add_at(edit traffic.by_position, position, counts) }
  }

  traffic
}

// Over the clicks on the scale: their weights, and those times each position or its discount.
type Weights { total: F64 = 0.0, times_position: F64 = 0.0, gain: F64 = 0.0 }

fn Weights.add(edit self, position: Position, clicks: F64, scale: Scale) {
  // A position that's off the scale adds nothing to any adjusted figure.
  claim if not scale.has(position) { identical(self, old self) }

  weight = clicks / (scale.advantages[position] else return)
  @total += weight
  @times_position += weight * F64(position)
  @gain += weight / F64(position + 1).log2()
}

// Weighs the clicks that this ranker would have had from all of the device's traffic.
fn Sums.weights(self, traffic: Traffic, scale: Scale) -> Weights {
  var weights = Weights {}
  standing = @standing(traffic, scale) else return weights
  for position, on_device in traffic.by_position {
    rate = if @by_position.get(position) is some(own) {
      click_rate(own)
    } else {
      click_rate(on_device) * standing
    }

    weights.add(position, rate * F64(on_device.shown), scale)
  }

  weights
}

// The ranker's clicks on the scale, for each one that its showings there would have had at the
// device's rates. It has none if it displayed nothing there.
fn Sums.standing(self, traffic: Traffic, scale: Scale) -> F64? {
  var expected = 0.0
  for position, on_device in traffic.by_position {
    if scale.advantages[position] is not none and @by_position.get(position) is some(own) {
      expected += F64(own.shown) * click_rate(on_device)
    }
  }

  if expected > 0.0 { F64(@on_scale.clicks) / expected } else { none }
}

fn click_rate(counts: Counts) -> F64 { F64(counts.clicks) / F64(counts.shown) }

fn sums_by_ranker(source: Source, device: Label, scale: Scale) -> Map<Text, Sums> {
  claim are_sums_of(result, source, device, scale)

  var found = Map<Text, Sums>()
  var passed: Passed = proof_only([])
  source.walk(device, none, edit passed, part => {
    invariant every name: Label {
      (found.get(name) else Sums {}).on_scale.clicks == clicks_used(passed, name, scale)
    }

    invariant every name: Label {
      has_tally_to_use(source, device, name, scale)
        or (found.get(name) else Sums {}).is_unadjusted()
    }

    prove source.has(part.key(device))
    found.get_or_insert(part.ranker, Sums {}).add(part.position, part.counts, scale)
  })

  found
}

pub spec fn Scores.is_made_from(self, source: Source) -> Bool {
  any scale: Scale {
    scale.is_connected(source, @device) and @is_on(scale, source)
  }
}

spec fn Scores.is_on(self, scale: Scale, source: Source) -> Bool {
  has_figure = @adjusted_dcg is not none or @adjusted_mean_position is not none
  @baseline_position == scale.baseline
    and @adjusted_clicks == clicks_used(source.parts(@device), @ranker, scale)
    and (not has_figure or has_tally_to_use(source, @device, @ranker, scale))
}

spec fn are_sums_of(sums: Map<Text, Sums>, source: Source, device: Label, scale: Scale) -> Bool {
  every ranker: Label {
    own = sums.get(ranker) else Sums {}
    own.on_scale.clicks == clicks_used(source.parts(device), ranker, scale)
      and (has_tally_to_use(source, device, ranker, scale) or own.is_unadjusted())
  }
}

spec fn Sums.is_unadjusted(self) -> Bool { @on_scale.shown == 0 and @on_scale.clicks == 0 }

spec fn has_tally_to_use(source: Source, device: Label, ranker: Label, scale: Scale) -> Bool {
  any listing: Id {
    any position: Position {
      source.has((device, listing, position, ranker)) and scale.has(position)
    }
  }
}

spec fn clicks_used(parts: [Part], ranker: Label, scale: Scale) -> Int {
  parts.sum(it => if it.ranker == ranker and scale.has(it.position) { it.counts.clicks } else { 0 })
}
