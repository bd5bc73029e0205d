import ./samples { history }

fn is_about(found: Estimate, reference: Size, advantage: F64) -> Bool {
  found is :compared(it) and it.reference == reference and it.advantage.is_near(advantage, 1e-9)
}

test "each group is compared with its own top position, and with nothing else" {
  found = estimate([
    history("a", [(1, 100, 40), (3, 100, 10)]),
    history("b", [(2, 100, 20), (4, 200, 20), (5, 100, 0)]),
    history("c", [(6, 100, 30)]),
  ]).estimates

  expect is_about(found[1], 1, 1.0) and is_about(found[3], 1, 0.25)
  expect is_about(found[2], 2, 1.0) and is_about(found[4], 2, 0.5)
  expect found[5] == :unknown(:too_few_clicks)
  expect found[6] == :unknown(:no_shared_listings)
}

test "a listing that never moved has no say in an advantage" {
  histories = [history("a", [(1, 100, 40), (2, 100, 20)]), history("star", [(1, 9000, 8000)])]
  expect is_about(estimate(histories).estimates[2], 1, 0.5)
}

test "a group that can't be fitted doesn't spoil another" {
  var histories = List.filled_by(200, n => history("h{n}", [(n + 3, 100, 100), (n + 4, 100, 1)]))
  histories.push(history("a", [(1, 100, 40), (2, 100, 20)]))
  found = estimate(histories).estimates
  expect is_about(found[2], 1, 0.5) and found[4] == :unknown(:too_extreme)
  expect estimate(histories).against(4).estimates.all(it => it is :unknown(_))
}

test "just the baseline's own group is compared with it" {
  estimated = estimate([
    history("a", [(1, 100, 40), (3, 100, 10)]),
    history("b", [(2, 100, 20), (4, 200, 20), (5, 100, 0)]),
  ])

  apart = Estimate.unknown(:not_comparable_with_baseline)
  found = estimated.against(4).estimates
  expect is_about(found[2], 4, 2.0) and is_about(found[4], 4, 1.0)
  expect found[1] == apart and found[3] == apart
  expect found[5] == :unknown(:too_few_clicks)

  // A listing connects 5 to 2 and 4, but their advantages over it would be infinite.
  expect estimated.against(5).estimates[1..6]
    == [apart, apart, apart, apart, :unknown(:too_few_clicks)]
}
