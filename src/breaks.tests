import ./tracks { Origin }

// Adds a speed at which every mode begins a track.
fn add_unlinked(edit history: Tracks, frequencies: [F64]) {
  origins = List<Origin?>.filled(frequencies.size, none)
  history.add_step(F64(history.owners.size), frequencies, origins)
}

fn numbers(history: Tracks) -> List<(Int, Int)> {
  find(history).map(pair => (Int(pair.ended), Int(pair.began)))
}

fn paired(steps: [List<F64>]) -> List<(Int, Int)> {
  var history = Tracks.new()
  for frequencies in steps { add_unlinked(edit history, frequencies) }
  numbers(history)
}

test "the nearest two are paired first, however far apart that leaves the others" {
  expect paired([[1.0, 10.0], [9.0, 1e6]]) == [(1, 2), (0, 3)]
}

test "pairing stops when either kind runs out" {
  expect paired([[25.0, 14.0], [18.0]]) == [(1, 2)]
  expect paired([[18.0], [25.0, 14.0]]) == [(0, 2)]
  expect paired([[20.0], [], [20.0]]) == []
  expect paired([]) == []
}

test "a track of one point can have a break on each side" {
  expect paired([[1.0], [2.0], [3.0]]) == [(0, 1), (1, 2)]
}

test "a tie goes to the earlier ending mode, and then to the earlier beginning one" {
  expect paired([[6.0, 4.0], [5.0]]) == [(0, 2)]
  expect paired([[5.0], [6.0, 4.0]]) == [(0, 1)]
  expect paired([[5.0, 5.0], [5.0, 5.0]]) == [(0, 2), (1, 3)]
}

test "a tie goes by the modes' places, and not by the tracks' numbers" {
  var history = Tracks.new()
  add_unlinked(edit history, [5.0, 5.0])
  swapped: List<Origin?> = [
    Origin { mode: 1, similarity: 1.0 },
    Origin { mode: 0, similarity: 1.0 },
  ]
  history.add_step(1.0, [5.0, 5.0], swapped)
  add_unlinked(edit history, [5.0])
  expect numbers(history) == [(1, 2)]
}

test "nearness is that of the numbers as they're stored" {
  expect paired([[0.2], [0.1, 0.3]]) == [(0, 2)]
  expect paired([[0.1, 0.3], [0.2]]) == [(1, 2)]
}
