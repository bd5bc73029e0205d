import ./samples { history }

test "listings that never moved connect nothing, however often they're clicked" {
  histories = [history("a", [(1, 100, 50)]), history("b", [(2, 100, 20)])]
  expect references(histories)[1..3] == [1, 2]
}

test "positions are connected through others, and separate groups stay separate" {
  histories = [
    history("a", [(1, 9, 3), (3, 9, 2)]),
    history("b", [(3, 9, 2), (5, 9, 1)]),
    history("c", [(2, 9, 2), (4, 9, 1), (500, 9, 1)]),
  ]

  found = references(histories)
  expect found[1..7] == [1, 2, 1, 2, 1, 6] and found[500] == 2
}

test "a shared listing needs clicks in both directions" {
  expect references([history("a", [(1, 9, 0), (2, 9, 0)])])[2] == 2
  expect references([history("a", [(1, 9, 3), (2, 9, 0)])])[2] == 2
  expect references([history("a", [(1, 9, 0), (2, 9, 3)])])[2] == 2
}

test "the way back may go through other listings" {
  histories = [
    history("a", [(1, 9, 1), (2, 9, 0)]),
    history("b", [(2, 9, 1), (3, 9, 0)]),
    history("c", [(1, 9, 0), (3, 9, 1)]),
  ]

  expect references(histories)[1..4] == [1, 1, 1]
}

type Near = Int where 1 <= it <= 5

// Each move is a listing that was clicked at one position, and shown at another without a click.
test "positions are grouped exactly when links lead both ways" (moves: List<(Near, Near)>) {
  histories = moves.filter(((from, to)) => from != to).map(((from, to)) => {
    history("a", if from < to { [(from, 1, 1), (to, 1, 0)] } else { [(to, 1, 0), (from, 1, 1)] })
  })

  var leads = Set.of(moves)
  for via in 1..=5 {
    for from in 1..=5 {
      for to in 1..=5 {
        if leads.has((from, via)) and leads.has((via, to)) { leads.add((from, to)) }
      }
    }
  }

  found = references(histories)
  for a in 1..=5 {
    for b in 1..a {
      expect (found[a] == found[b]) == (leads.has((a, b)) and leads.has((b, a)))
    }
  }
}
