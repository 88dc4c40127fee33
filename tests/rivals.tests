// Sweeps whose shapes are long enough to be sketched, so that some sums are cut short. They're full
// of what could mislead a sketch: twins, near twins, local movements and sudden changes.

import campbell { Mode, Tracker, similarities, tolerance }
import random { Rng }
import ../src/matching { Matcher }
import ../src/shapes { Weights }
import ./helpers { Sweep, origins, point_of }
import ./plain
import ./samples { disturbed, random_modes, random_weights, scaled }

fn local(edit rng: Rng, original: Mode) -> Mode {
  start = rng.below(original.shape.size - 1)
  end = start + rng.between(2, 80)
  shape =
    List.filled_by(original.shape.size, at => if start <= at < end { rng.normal() } else { 0.0 })
  Mode { hertz: original.hertz, shape }
}

// The same but for one point, which a sketch will probably miss.
fn spiked(edit rng: Rng, take mode: Mode) -> Mode {
  mode.shape[rng.below(mode.shape.size)] += F64(10).pow(4.0 * rng.float() - 2.0)
  mode
}

fn next_modes(edit rng: Rng, modes: [Mode], point_count: Size, drift: F64) -> List<Mode> {
  var next = random_modes(edit rng, rng.below(2), point_count)
  for mode in modes.first_items(8) {
    match rng.below(16) {
      0 => {}
      1 => next.extend([mode, Mode { ..mode, hertz: F64(rng.below(3)) }])
      2 => next.extend([spiked(edit rng, mode), disturbed(edit rng, mode, drift)])
      3 => next.extend([spiked(edit rng, mode), spiked(edit rng, mode)])
      4 => next.push(local(edit rng, mode))
      5..=8 => next.push(mode)
      else => next.push(disturbed(edit rng, mode, drift * rng.float()))
    }
  }

  rng.shuffle(edit next)
  next
}

fn rescaled(edit rng: Rng, mode: Mode) -> Mode {
  powers = if rng.chance(0.2) { 580.0 } else { 6.0 }
  scaled(mode, F64(10).pow(powers * (rng.float() - 0.5)).copysign(rng.float() - 0.5))
}

fn misleading_sweep(edit rng: Rng) -> Sweep {
  var weights = random_weights(edit rng, rng.between(30, 1000))
  if rng.chance(0.5) { weights.fill(1.0) }
  for point in 0..weights.size by 7 { weights[point] = 0.0 }
  drift = [0.01, 0.1, 0.6][rng.below(3)]

  var steps: List<List<Mode>> = [random_modes(edit rng, 6, weights.size)]
  for step in 0..5 {
    steps.push(next_modes(edit rng, steps[step], weights.size, drift))
  }

  Sweep { weights, steps }
}

test "links and similarities are those of summing every pair in full" (seed: u64) {
  var rng = random.new(seed)
  Sweep { weights, steps, .. } = misleading_sweep(edit rng)
  min_similarity = [0.0, 0.5, 0.8, 0.999, 1.0][rng.below(5)]
  unit = [1.0, 1.0, 1e-300, 1e300][rng.below(4)]
  var tracker = Tracker.new(weights.map(weight => weight * unit), min_similarity)
  tracker.add(0.0, steps[0])
  for step in 1..steps.size {
    (before, after) = (steps[step - 1], steps[step])
    tracker.add(F64(step), after.map(mode => rescaled(edit rng, mode)))

    plain_origins = plain.origins(before, after, weights, min_similarity)
    expect origins(tracker, step) == plain_origins
    for to, origin in plain_origins {
      from = origin else continue
      point = point_of(tracker, step, to)
      expected = plain.similarity(before[from].shape, after[to].shape, weights)
      expect point.similarity is some(found) and found.is_near(expected, tolerance)
    }
  }
}

// The test above would pass without using a sketch, if tuning left its shapes too short for one.
test "these sweeps mostly mix sums that are cut short with contests that are summed in full" {
  var rng = random.new(1), mixed_count = 0, step_count = 0
  for _ in 0..20 {
    sweep = misleading_sweep(edit rng)
    var matcher = Matcher.new(Weights.new(sweep.weights)), previous_count = 0
    for modes in sweep.steps {
      // Every pair is good enough here, so one that's missing was cut short.
      finished = matcher.advance(modes, min_score: 0).size
      if previous_count > 0 { step_count += 1 }
      if max(previous_count, modes.size) < finished < previous_count * modes.size {
        mixed_count += 1
      }

      previous_count = modes.size
    }
  }

  expect mixed_count > step_count / 2
}

test "a track's similarity is the matrix's, to the last bit" {
  var rng = random.new(1)
  weights = random_weights(edit rng, 1203)
  before = random_modes(edit rng, 5, weights.size)
  after = before.map(mode => disturbed(edit rng, mode, 0.05))
  var tracker = Tracker.new(weights)
  tracker.add(1.0, before)
  tracker.add(2.0, after)

  matrix = similarities(before, after, weights)
  for at, track in tracker.tracks() { expect track.points[1].similarity == matrix[at][at] }
}

test "a speed that's refused at its last point leaves no trace in later ones" {
  var rng = random.new(2)
  weights = random_weights(edit rng, 403)
  base = random_modes(edit rng, 6, weights.size)
  var tracker = Tracker.new(weights), untroubled = Tracker.new(weights)
  for step, count in [6, 3, 6, 5, 0, 4, 6] {
    var bad = random_modes(edit rng, 7, weights.size)
    bad[6].shape[402] = F64.nan()
    expect tracker.add(F64(step), bad) fails :bad_movement(6, 402)

    modes = base[..count].map(mode => disturbed(edit rng, mode, 0.05))
    tracker.add(F64(step), modes)
    untroubled.add(F64(step), modes)
    expect tracker.tracks() == untroubled.tracks()
  }
}
