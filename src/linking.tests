fn linked(similarities: [List<F64>], before: [F64], after: [F64]) -> List<(Int, Int)> {
  var matches = List<Match>()
  for from, row in similarities {
    for to, similarity in row { matches.push(Match { from, to, similarity }) }
  }

  choose(scored_pairs(matches, before, after), score(0.8))
    .map(link => (Int(link.from), Int(link.to)))
}

test "shapes count for more than frequencies" {
  expect linked([[0.81, 0.9], [0.95, 0.0]], [1.0, 9.0], [1.0, 9.0]) == [(1, 0), (0, 1)]
}

test "a perfect match isn't given up for two fair ones" {
  expect linked([[1.0, 0.85], [0.85, 0.0]], [1.0, 2.0], [1.0, 2.0]) == [(0, 0)]
}

test "a mode that loses its best match takes its next best" {
  expect linked([[0.9, 0.85], [0.95, 0.0]], [1.0, 2.0], [1.0, 2.0]) == [(1, 0), (0, 1)]
}

test "a match on the threshold is good enough, whichever way it was rounded" {
  expect linked([[0.8 + each(-1e-12, 0.0, 1e-12)]], [1.0], [1.0]) == [(0, 0)]
  expect linked([[0.799999]], [1.0], [1.0]) == []
}

test "a tie goes to the nearer frequency, and then to the earlier mode" {
  tie = each(0.9, 121.0 / 128.0)
  noise = each(-1e-12, 0.0, 1e-12)
  expect linked([[tie + noise, tie - noise]], [5.0], [1.0, 6.0]) == [(0, 1)]
  expect linked([[tie + noise, tie - noise]], [5.0], [4.0, 6.0]) == [(0, 0)]
}

test "nearness is that of the numbers as they're stored" {
  expect linked([[0.9, 0.9]], [0.2], [0.1, 0.3]) == [(0, 1)]
}

expect score(0.0) == 0 and score(1.0) == 1_000_000
