import campbell { similarities, tolerance }
import random
import ./plain
import ./samples { disturbed, mode, random_modes, random_weights, scaled }

fn similarity(a: [F64], b: [F64], weights: [F64]) -> F64 {
  similarities([mode(1.0, a)], [mode(1.0, b)], weights)[0][0]
}

expect similarity([1.0, 2.0], [1.0, 2.0], [1.0, 1.0]) == 1.0
expect similarity([1.0, 2.0], [-3.0, -6.0], [1.0, 1.0]) == 1.0
expect similarity([1.0, 1.0], [1.0, -1.0], [1.0, 1.0]) == 0.0
expect similarity([1.0, 1.0], [1.0, -1.0], [4.0, 1.0]) == 0.36
expect similarity([1.0, 1.0], [1.0, -1.0], [4.0, 0.0]) == 1.0
expect similarity([1.0, 0.0], [1.0, 1.0], [1.0, 1.0]) == 0.5

// The other tests measure against this, so it mustn't grow unnoticed.
expect tolerance == 1e-10

test "similarities agree with the plain version" (seed: u64) {
  var rng = random.new(seed)
  weights = random_weights(edit rng, rng.between(1, 600))
  before = random_modes(edit rng, rng.below(18), weights.size)

  // Unrelated shapes all score near 0, so some of these are near copies.
  var after = random_modes(edit rng, rng.below(10), weights.size)
  for original in before.first_items(8) { after.push(disturbed(edit rng, original, rng.float())) }

  found = similarities(before, after, weights)
  expect found.size == before.size
  for i, row in found {
    expect row.size == after.size
    for j, value in row {
      expect value.is_near(plain.similarity(before[i].shape, after[j].shape, weights), tolerance)
    }
  }
}

test "rounding never takes a similarity over 1" (seed: u64) {
  var rng = random.new(seed)
  modes = random_modes(edit rng, 9, 20)
  found =
    similarities(modes, modes.map(original => scaled(original, -0.3)), random_weights(edit rng, 20))
  for i, row in found { expect 1.0 - tolerance <= row[i] <= 1.0 }
}

test "the scale of the shapes and of the weights doesn't matter, however extreme" {
  var rng = random.new(3)
  weights = random_weights(edit rng, 12)
  before = random_modes(edit rng, 3, weights.size)
  after = before.map(original => disturbed(edit rng, original, 0.5))

  factor = each(-1.0, 1e-300, -1e-160, 1e-80, 1e-50, 1e48, -1e80, 1e160, F64.max_value())
  weight_factor = each(1.0, 1e-300, 1e300)
  found = similarities(
    [before[0], scaled(before[1], factor), before[2]],
    after.map(original => scaled(original, factor)),
    weights.map(weight => weight * weight_factor),
  )

  for i, a in before {
    for j, b in after {
      expect found[i][j].is_near(plain.similarity(a.shape, b.shape, weights), tolerance)
    }
  }
}

test "a huge movement at a point with no weight doesn't drown the tiny ones that count" {
  expect similarity([1e308, 5e-324, 5e-324], [0.0, 1.0, 0.0], [0.0, 1.0, 1.0]) == 0.5
}

test "the lightest and the heaviest of points can count equally" {
  weights = [5e-324, 1.0, F64.max_value()]
  scale = each(1e-140, 1e-50, 1.0, 1e49, 1e140)
  a = weights.map(weight => scale / weight.sqrt())
  b = [a[0], a[1], -a[2]]
  expect similarity(a, b, weights).is_near(1.0 / 9.0, tolerance)
}

test "frequencies are ignored, even bad ones" {
  before = [mode(-1.0, [1.0, 0.0]), mode(F64.nan(), [0.0, 1.0])]
  expect similarities(before, [mode(F64.infinity(), [3.0, 4.0])], [1.0, 1.0]) == [[0.36], [0.64]]
}

test "bad weights are refused" {
  bad = each(-1.0, F64.nan(), F64.infinity())
  expect similarities([], [], [1.0, bad]) fails :bad_weight(1)
  expect similarities([], [], [0.0, 0.0]) fails :no_weight
  expect similarities([], [], []) fails :no_weight
}

test "a bad shape is refused by its number" {
  good = List.filled(9, mode(1.0, [1.0, 2.0]))
  weights = [1.0, 0.0]
  bad = each(F64.nan(), F64.infinity(), -F64.infinity())
  expect similarities(good + [mode(1.0, [bad, 1.0])], good, weights) fails :bad_movement(9, 0)
  expect similarities(good, good + [mode(1.0, [1.0, bad])], weights) fails :bad_movement(9, 1)
  expect similarities(good, good + [mode(1.0, [1.0])], weights) fails :wrong_size(9, 1, 2)
  expect similarities(good, good + [mode(1.0, [0.0, 5.0])], weights) fails :no_movement(9)
}
