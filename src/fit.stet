// Fits the model `clicks = shown * the listing's appeal * the position's advantage` to one group of
// positions, by maximum likelihood with Poisson counts.
//
// Given how many clicks a listing got in all, the way that they split among its positions depends
// only on the advantages. So the appeals drop out, and a listing is only ever compared with itself.

// One listing's record at one position. The group's positions are numbered from 0.
pub data Trial { member: Size, shown: F64, clicks: F64 }

// Newton's method squares its error, so once a step is this small, it leaves nothing to see.
const tolerance = 1e-6
const max_steps = 200

// An advantage beyond e to this power, or its inverse, could overflow the reports' sums. That
// leaves room for a chosen baseline, which can double the power.
const max_exponent = 300.0

// Returns each member's advantage over member 0. The members have to be connected as links.stet
// says, and each listing needs a click, and its trials in the order of their members. Returns none
// if floating point can't reach an answer.
pub fn advantages(members: Size, listings: [List<Trial>]) -> List<F64>? {
  var exponents = List.filled(members, 0.0)
  for _ in 0..max_steps {
    step = slope_at(exponents.map(x => x.exp()), listings).newton_step()
    if not step.all(x => x.is_finite()) { return none }

    // A full step can overshoot. The likelihood's third derivative is at most `spread` times its
    // second, so this fraction of the step always improves it.
    spread = widest_spread(step, listings)
    fraction = if spread < tolerance { 1.0 } else { spread.log1p() / spread }
    for member, edit exponent in exponents { exponent += fraction * step[member] }

    if exponents.any(x => x.abs() > max_exponent) { return none }
    if spread < tolerance { return exponents.map(x => x.exp()) }
  }

  none
}

// The log-likelihood's first and second derivatives, with respect to the advantages' logarithms.
type Slope {
  // By member, its clicks less those that the model expects.
  surplus: List<F64>,
  // How strongly listings tie two members together. Row i has an entry for each member before i.
  ties: List<List<F64>>,
}

fn slope_at(advantage: [F64], listings: [List<Trial>]) -> Slope {
  var surplus = List.filled(advantage.size, 0.0)
  var ties = List.filled_by(advantage.size, member => List.filled(member, 0.0))
  for trials in listings {
    clicks = trials.sum(trial => trial.clicks)
    exposure = trials.sum(trial => trial.shown * advantage[trial.member])
    shares = trials.map(trial => trial.shown * advantage[trial.member] / exposure)

    // A listing's surpluses add up to 0. The last is set from the others, so that rounding at a
    // busy listing doesn't pull on a weak tie elsewhere.
    var balance = 0.0
    for at, trial in trials {
      expected = clicks * shares[at]
      extra = if at == trials.size - 1 { -balance } else { trial.clicks - expected }
      balance += extra
      surplus[trial.member] += extra

      edit row = ties[trial.member]
      for earlier in 0..at { row[trials[earlier].member] += expected * shares[earlier] }
    }
  }

  Slope { surplus, ties }
}

// Solves for the step, with member 0 held still. This is Gaussian elimination, but each pivot is
// the sum of its row's ties, so that a weak tie isn't lost in a subtraction.
fn Slope.newton_step(take self) -> List<F64> {
  for last in reverse 1..@ties.size {
    removed = copy @ties[last]
    pivot = removed.sum()
    for member, tie in removed {
      share = tie / pivot
      @surplus[member] += share * @surplus[last]
      for other, edit entry in @ties[member] { entry += share * removed[other] }
    }
  }

  var step = List.filled(@ties.size, 0.0)
  for member in 1..@ties.size {
    var pull = @surplus[member]
    for other, tie in @ties[member] { pull += tie * step[other] }
    step[member] = pull / @ties[member].sum()
  }

  step
}

// Returns the most that a step changes the difference between two positions of one listing.
fn widest_spread(step: [F64], listings: [List<Trial>]) -> F64 {
  var widest = 0.0
  for trials in listings {
    var low = F64.infinity(), high = -F64.infinity()
    for trial in trials {
      low = min(low, step[trial.member])
      high = max(high, step[trial.member])
    }

    widest = max(widest, high - low)
  }

  widest
}
