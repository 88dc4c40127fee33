import campbell { similarities }
import random
import ../tests/plain
import ../tests/samples { disturbed, extreme_mode, extreme_values, random_modes, random_weights }

test "each shape's true match is found as the drift changes, and its rivals are soon left out" {
  var rng = random.new(1)
  weights = List.filled(4100, 1.0)
  var matcher = Matcher.new(Weights.new(weights)), before = random_modes(edit rng, 12, weights.size)
  expect matcher.advance(before, min_score: 0) == []

  var spacings = List<Int>(), counts = List<Int>()
  for drift in [0.01, 0.01, 0.01, 0.3, 0.3, 0.3, 0.3, 0.01] {
    after = before.map(mode => disturbed(edit rng, mode, drift))
    matches = matcher.advance(after, min_score: 0)
    for at, mode in after {
      expected = plain.similarity(before[at].shape, mode.shape, weights)
      expect matches.any(
        pair => pair.from == at and pair.to == at and pair.similarity.is_near(expected, 1e-10)
      )
    }

    spacings.push(matcher.spacing.points)
    counts.push(matches.size)
    before = after
  }

  expect spacings == [64, 128, 128, 64, 32, 16, 16, 16]
  expect counts == [12, 12, 12, 144, 144, 144, 12, 12]
}

// This is `is_under_ceiling`, which the proof of `Tracker.has_the_best_links` supposes.
test "every pair is under its ceiling, whatever the weights and the movements" (seed: u64) {
  var rng = random.new(seed)
  point_count = min_sketched_size + rng.below(100)
  weights = if rng.chance(0.5) {
    extreme_values(edit rng, point_count)
  } else {
    random_weights(edit rng, point_count)
  }

  before = random_modes(edit rng, 2, point_count)
    + List.filled_by(3, _ => extreme_mode(edit rng, point_count))
  after = before + before.map(mode => disturbed(edit rng, mode, rng.float()))

  var matcher = Matcher.new(Weights.new(weights))
  _ = matcher.advance(before, min_score: 0)
  expect not matcher.probes.is_empty()

  arrivals = matcher.examine_all(after)
  for from, row in similarities(before, after, weights) {
    for to, similarity in row { expect similarity + 1e-5 < arrivals[to].ceilings[from] }
  }
}
