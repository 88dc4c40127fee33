// Whole sweeps, drawn from a world that's small enough to be full of ties, repeated shapes and
// matches right on the threshold.

import campbell { Mode, tolerance }
import random { Rng }
import ./helpers { Sweep }
import ./plain
import ./samples { scaled }

fn small_sweep(edit rng: Rng) -> Sweep {
  weights = List.filled_by(3, _ => F64(rng.between(1, 2)))
  min_similarity = [0.0, 0.5, 0.8, 1.0][rng.below(4)]
  steps = List.filled_by(6, _ => List.filled_by(rng.below(12), _ => small_mode(edit rng)))
  Sweep { weights, min_similarity, rpm_step: 10.0, steps }
}

fn small_mode(edit rng: Rng) -> Mode {
  var shape = List.filled_by(3, _ => F64(rng.between(-2, 2)))
  shape[rng.below(3)] = 1.0
  Mode { hertz: F64(rng.below(5)), shape }
}

// The model searches every free pair for the best one, again and again. Similarities here are
// fractions with small denominators, so two that are within 1e-9 are equal.
fn best_free_pair(sweep: Sweep, step: Size, taken: [(Int, Int)]) -> (Int, Int)? {
  var best: (Int, Int)? = none, best_similarity = -1.0, best_gap = 0.0
  for i, a in sweep.steps[step - 1] {
    for j, b in sweep.steps[step] {
      if taken.any(((from, to)) => from == i or to == j) { continue }
      similarity = plain.similarity(a.shape, b.shape, sweep.weights)
      gap = (a.hertz - b.hertz).abs()
      is_tie = similarity.is_near(best_similarity, 1e-9)
      is_better = if is_tie { gap < best_gap } else { similarity > best_similarity }
      if is_better and similarity >= sweep.min_similarity - 1e-9 {
        (best, best_similarity, best_gap) = ((i, j), similarity, gap)
      }
    }
  }

  best
}

fn model_track_numbers(sweep: Sweep) -> List<List<Size>> {
  var numbers = List<List<Size>>(), track_count: Size = 0
  for step, modes in sweep.steps {
    var taken = List<(Int, Int)>(), row = List<Size>()
    while step > 0 and best_free_pair(sweep, step, taken) is some(pair) { taken.push(pair) }
    for mode in 0..modes.size {
      if taken.first_where(((_, to)) => to == mode) is some((from, _)) {
        row.push(numbers[step - 1][from])
      } else {
        row.push(track_count)
        track_count += 1
      }
    }

    numbers.push(row)
  }

  numbers
}

test "the tracks are those of a plain model" (seed: u64) {
  var rng = random.new(seed)
  sweep = small_sweep(edit rng)
  expect sweep.tracker().track_numbers() == model_track_numbers(sweep)
}

test "flipping or rescaling shapes changes no track" (seed: u64) {
  var rng = random.new(seed)
  sweep = small_sweep(edit rng)
  steps = sweep.steps.map(modes => modes.map(mode => {
    sign = if rng.chance(0.5) { -1.0 } else { 1.0 }
    scaled(mode, sign * F64(10).pow(600.0 * rng.float() - 300.0))
  }))

  expect Sweep { ..sweep, steps }.tracker().track_numbers() == sweep.tracker().track_numbers()
}

test "each point has its mode's speed and frequency, and a good enough similarity" (seed: u64) {
  var rng = random.new(seed)
  sweep = small_sweep(edit rng)
  tracker = sweep.tracker()
  for track in tracker.tracks() {
    expect track.points[0].similarity is none
    for at, point in track.points {
      mode = sweep.steps[point.step][point.mode]
      expect point.rpm == 10.0 * F64(point.step) and point.hertz == mode.hertz
      if at == 0 { continue }

      previous = sweep.steps[point.step - 1][track.points[at - 1].mode]
      expected = plain.similarity(previous.shape, mode.shape, sweep.weights)
      expect point.similarity is some(found) and found.is_near(expected, tolerance)
      expect expected >= sweep.min_similarity
    }
  }
}
