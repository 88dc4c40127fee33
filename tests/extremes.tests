// What the proofs leave to tests because it rests on how long sums round: that no shape makes a
// similarity NaN, which would panic, and that every bad shape shows in its length.

import campbell { Mode, Tracker, similarities, tolerance }
import random
import ./plain
import ./samples { disturbed, extreme_mode, extreme_values, random_modes, random_weights }

test "any finite shapes are accepted, and each is just like itself flipped" (seed: u64) {
  var rng = random.new(seed)
  weights = extreme_values(edit rng, [1, 2, 9, 40, 300, 700][rng.below(6)])
  modes = List.filled_by(6, _ => extreme_mode(edit rng, weights.size))
  flipped = modes.map(mode => Mode { ..mode, shape: mode.shape.map(movement => -movement) })

  matrix = similarities(modes, flipped, weights)
  for i, row in matrix {
    expect row[i] == 1.0
    for j, value in row { expect value.is_near(matrix[j][i], tolerance) }
  }

  var tracker = Tracker.new(weights, min_similarity: 1.0)
  tracker.add(0.0, modes)
  tracker.add(F64.max_value(), flipped)
  expect tracker.tracks().size == modes.size
}

// Quartering a point's weight and doubling its movements changes no term of the formula.
test "each point may have its own extreme unit" (seed: u64) {
  var rng = random.new(seed)
  weights = random_weights(edit rng, rng.between(1, 600))
  before = random_modes(edit rng, 3, weights.size)
  after = before.map(mode => disturbed(edit rng, mode, rng.float()))

  units = weights.map(_ => rng.between(-500, 500))
  converted = (before + after).map(mode => {
    scale = rng.between(-400, 400)
    Mode {
      ..mode,
      shape: List.filled_by(units.size, at => mode.shape[at].ldexp(scale + units[at])),
    }
  })

  converted_weights = List.filled_by(units.size, at => weights[at].ldexp(-2 * units[at]))
  for i, row in similarities(converted[..3], converted[3..], converted_weights) {
    for j, value in row {
      expect value.is_near(plain.similarity(before[i].shape, after[j].shape, weights), tolerance)
    }
  }
}

test "a bad movement is refused at any point, with or without weight" {
  point_count = each(7, 19, 531)
  weights = List.filled_by(point_count, point => F64(point % 3))
  bad = each(F64.nan(), F64.infinity(), -F64.infinity())
  var tracker = Tracker.new(weights)
  var modes = List.filled(2, Mode { hertz: 1.0, shape: List.filled(point_count, 1.0) })
  for point in 0..point_count {
    modes[1].shape[point] = bad
    expect tracker.add(1.0, modes) fails :bad_movement(mode, at) and mode == 1 and at == point
    modes[1].shape[point] = 1.0
  }
}

test "a shape that moves only where there's no weight is refused, however far it moves" {
  weights = List.filled_by(each(7, 19, 531), point => F64(point % 3))
  far = each(0.0, 1.0, F64.max_value())
  shape = weights.map(weight => if weight == 0.0 { far } else { 0.0 })
  var tracker = Tracker.new(weights)
  expect tracker.add(1.0, [Mode { hertz: 1.0, shape }]) fails :no_movement(0)
}
