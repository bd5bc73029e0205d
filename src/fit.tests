import random

fn trial(member: Size, shown: Int, clicks: Int) -> Trial {
  Trial { member, shown: F64(shown), clicks: F64(clicks) }
}

fn fitted(members: Size, listings: [List<Trial>]) -> List<F64> {
  advantages(members, listings) else panic("there's no fit")
}

fn is_close(found: F64, wanted: F64) -> Bool { (found / wanted - 1.0).abs() < 1e-8 }

test "an appealing listing that's usually on top doesn't inflate the top's advantage" {
  // Each listing's rate halves at the second position, though the raw rates are 37% and 6.5%.
  found =
    fitted(2, [[trial(0, 900, 360), trial(1, 100, 20)], [trial(0, 100, 10), trial(1, 900, 45)]])
  expect found[0] == 1.0 and is_close(found[1], 0.5)
}

test "lopsided counts don't throw the fit" {
  expect is_close(fitted(2, [[trial(0, 1_000_000_000, 1), trial(1, 1, 1)]])[1], 1e9)
  expect is_close(fitted(2, [[trial(0, 1, 1), trial(1, 1_000_000_000, 1)]])[1], 1e-9)

  // One click each way ties the top to two positions that have a billion clicks between them.
  busy: List<Trial> = [trial(1, 3_000_000_000, 700_000_000), trial(2, 3_000_000_000, 350_000_000)]
  expect is_close(fitted(3, [[trial(0, 10, 1), trial(1, 20, 1)], busy])[2], 0.25)
}

// Each listing was at two neighboring positions, with `lower` clicks for every 100 at the higher.
fn chain(members: Size, lower: Int) -> List<List<Trial>> {
  List.filled_by(members - 1, at => [trial(at, 1000, 100), trial(at + 1, 1000, lower)])
}

test "ratios multiply along a chain of swaps" {
  expect is_close(fitted(500, chain(500, 99))[499], 0.99.powi(499))
}

test "a ratio that's too extreme for a float gets no estimate" {
  expect advantages(200, chain(200, 1)) is none
}

// The likelihood has one maximum, and this is the condition for it.
test "the fit expects as many clicks at each position as there were" (seed: u64) {
  var rng = random.new(seed), listings = List<List<Trial>>()
  members = 2 + rng.below(12)
  for listing in 0..members - 1 + rng.below(20) {
    var trials = List<Trial>()
    for member in 0..members {
      is_in_chain = member == listing or member == listing + 1
      if not is_in_chain and rng.below(4) > 0 { continue }
      shown = 1 + rng.below(10.pow(rng.below(7)))
      clicks = rng.below(shown + 1) / 10.pow(rng.below(4))
      trials.push(trial(member, shown, if is_in_chain { max(clicks, 1) } else { clicks }))
    }

    if trials.any(it => it.clicks > 0.0) { listings.push(trials) }
  }

  found = fitted(members, listings)
  var observed = List.filled(members, 0.0), expected = List.filled(members, 0.0)
  for trials in listings {
    appeal = trials.sum(it => it.clicks) / trials.sum(it => it.shown * found[it.member])
    for it in trials {
      observed[it.member] += it.clicks
      expected[it.member] += it.shown * appeal * found[it.member]
    }
  }

  for member in 0..members { expect is_close(expected[member], observed[member]) }
}
