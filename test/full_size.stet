// Runs the package at real sizes, as a built program that has all the cores.

import campbell { Excitation, Mode, Tracker, similarities, tolerance }
import random { Rng }
import ../tests/plain
import ../tests/samples {
  disturbed, mixed, paired_modes, random_modes, random_shape, random_weights, scaled, turn_pairs,
}

fn main() {
  var rng = random.new(1)
  check_similarities(edit rng, mode_count: 50, point_count: 10_001)
  check_similarities(edit rng, mode_count: 3, point_count: 1_000_000)
  check_faint_tails()
  check_shuffled_sweep(edit rng, speed_count: 20, mode_count: 100, point_count: 10_000)
  check_close_contests(edit rng, mode_count: 100, point_count: 15_003)
  check_broken_sweep(edit rng, speed_count: 100, mode_count: 300)
  check_broken_sweep(edit rng, speed_count: 2, mode_count: 2000)
  check_slips(edit rng, speed_count: 2, mode_count: 2000)
  check_slips(edit rng, speed_count: 100, mode_count: 300)
  check_mixed_pairs(edit rng, speed_count: 11, mode_count: 100, point_count: 15_000)
  check_one_group(edit rng, mode_count: 100, point_count: 15_000)
  check_one_group(edit rng, mode_count: 2000, point_count: 200)
}

fn check_similarities(edit rng: Rng, mode_count: Size, point_count: Size) {
  weights = random_weights(edit rng, point_count)
  before = random_modes(edit rng, mode_count, point_count)
  after = before.map(mode => disturbed(edit rng, mode, rng.float()))
  found = similarities(before, after, weights)

  var worst = 0.0
  for i, a in before {
    for j, b in after {
      error = (found[i][j] - plain.similarity(a.shape, b.shape, weights)).abs()
      if not (error <= tolerance) { panic("a similarity is outside the tolerance") }
      worst = max(worst, error)
    }
  }

  Console.print("{point_count} points: the largest difference is {worst}")
}

// Two shapes agree at their first point, and are opposite at all the others. There they move so
// little that a plain loop rounds every term away, which is about the worst that it can do.
fn check_faint_tails() {
  faint = 1.05e-8
  for point_count in [100_000, 1_000_000] {
    weights = List.filled(point_count, 1.0)
    var a = List.filled(point_count, faint), b = List.filled(point_count, -faint)
    (a[0], b[0]) = (1.0, 1.0)
    found = similarities([Mode { hertz: 1.0, shape: a }], [Mode { hertz: 1.0, shape: b }], weights)

    tail = F64(point_count - 1) * faint * faint
    if not found[0][0].is_near(((1.0 - tail) / (1.0 + tail)).powi(2), 1e-12) {
      panic("a similarity is far from the exact one")
    }

    if point_count <= 100_000
        and not found[0][0].is_near(plain.similarity(a, b, weights), tolerance) {
      panic("a similarity is outside the tolerance")
    }
  }
}

// Each mode keeps its frequency, which says which one it is, however it's shuffled and scaled.
fn check_shuffled_sweep(edit rng: Rng, speed_count: Size, mode_count: Size, point_count: Size) {
  var tracker = Tracker.new(random_weights(edit rng, point_count))
  var modes = random_modes(edit rng, mode_count, point_count)
  for step in 0..speed_count {
    modes = modes.map(mode => disturbed(edit rng, mode, 0.2))
    rng.shuffle(edit modes)
    tracker.add(F64(step), modes.map(mode => scaled(mode, 1e6 * rng.normal())))
  }

  if tracker.tracks().size != mode_count { panic("a track was broken") }
  for track in tracker.tracks() {
    if track.points.any(point => point.hertz != track.points[0].hertz) {
      panic("a track changed modes")
    }
  }
}

// Some modes have near twins, and the drift rises and falls, so the sketches change size.
fn check_close_contests(edit rng: Rng, mode_count: Size, point_count: Size) {
  weights = List.filled_by(point_count, _ => 0.5 + rng.float())
  var tracker = Tracker.new(weights), before = random_modes(edit rng, mode_count, point_count)
  tracker.add(0.0, before)
  for step, drift in [0.001, 0.01, 0.01, 0.01, 0.1, 0.3, 0.5, 0.6, 0.3, 0.01] {
    var after = before.map(mode => disturbed(edit rng, mode, drift))
    after[0] = disturbed(edit rng, before[1], drift)
    rng.shuffle(edit after)
    tracker.add(F64(step + 1), after.map(mode => scaled(mode, 1e6 * rng.normal())))

    numbers = tracker.track_numbers()
    origins = numbers[step + 1].map(track => numbers[step].find(track))
    if origins != plain.origins(before, after, weights, 0.8) {
      panic("the links aren't the plain ones")
    }

    before = after
  }
}

// Every track breaks at every speed. The frequencies stay as they are, and the excitation rises
// past them all, so each has one possible crossing.
fn check_broken_sweep(edit rng: Rng, speed_count: Size, mode_count: Size) {
  point_count = 200
  source = Excitation.gear_mesh("ring gear", teeth: 99)
  top_hertz = source.hertz_at(F64(speed_count - 1))
  var frequencies = List.filled_by(mode_count, _ => top_hertz * rng.float())
  var tracker = Tracker.new(List.filled(point_count, 1.0))
  for step in 0..speed_count {
    rng.shuffle(edit frequencies)
    modes = frequencies.map(hertz => Mode { hertz, shape: random_shape(edit rng, point_count) })
    tracker.add(F64(step), modes)
  }

  found = tracker.possible_crossings([source])
  if found.size != mode_count { panic("a possible crossing was missed or made up") }
  for at, hertz in frequencies.sorted() {
    if not found[at].hertz.is_near(hertz, 1e-9) { panic("a possible crossing is out of place") }
  }
}

// Each of a slip's harmonics falls past every mode, turns at 12 rpm, and rises past them all again.
// Half of the modes keep their shapes, and the others' tracks break at every speed.
fn check_slips(edit rng: Rng, speed_count: Size, mode_count: Size) {
  (point_count, half, rpm_step) = (200, mode_count / 2, 24.0 / F64(speed_count - 1))
  var tracker = Tracker.new(List.filled(point_count, 1.0))
  var modes = List.filled_by(mode_count, _ => {
    Mode { hertz: 50.0 * rng.float(), shape: random_shape(edit rng, point_count) }
  })

  for step in 0..speed_count {
    for at in 0..half { modes[at].shape = random_shape(edit rng, point_count) }
    tracker.add(rpm_step * F64(step), modes)
  }

  slip = Excitation.rotation("slip", shaft_ratio: 250.0).offset_by(-50.0)
  sources = List.filled_by(100, at => slip.harmonic(at + 1))
  if tracker.crossings(sources).size != 2 * half * sources.size {
    panic("a crossing was missed or made up")
  }

  if tracker.possible_crossings(sources).size != 2 * half * sources.size {
    panic("a possible crossing was missed or made up")
  }
}

// Two thirds of the modes are in pairs, which are mixed anew at each speed.
fn check_mixed_pairs(edit rng: Rng, speed_count: Size, mode_count: Size, point_count: Size) {
  (weights, pair_count, spread) = (random_weights(edit rng, point_count), mode_count / 3, 0.001)
  var tracker = Tracker.new(weights, spread: spread)
  var before = paired_modes(edit rng, mode_count, pair_count, point_count)
  tracker.add(0.0, before)
  for step in 1..speed_count {
    angles = List.filled_by(pair_count, _ => 10.0 * rng.float())
    after = turn_pairs(before, angles).map(mode => disturbed(edit rng, mode, 0.2))
    tracker.add(F64(step), after.map(mode => scaled(mode, 1e6 * rng.normal())))
    if tracker.tracks().size != mode_count { panic("a track was broken") }

    for track in tracker.tracks() {
      (from, to) = (track.points[step - 1], track.points[step])
      if from.hertz != to.hertz { panic("a track left its pair") }

      share = to.share else continue
      expected = plain.pair_share(before, from.mode, after, to.mode, weights, spread)
      if not share.is_near(expected, tolerance) { panic("a share is outside the tolerance") }
    }

    before = after
  }

  if tracker.groups().size != speed_count * pair_count { panic("a group was missed or made up") }
}

// The widest spread puts every mode in one group, and all their shapes are mixed.
fn check_one_group(edit rng: Rng, mode_count: Size, point_count: Size) {
  var tracker = Tracker.new(List.filled(point_count, 1.0), spread: 1.0)
  modes = random_modes(edit rng, mode_count, point_count)
  tracker.add(0.0, modes)
  tracker.add(1.0, List.filled_by(mode_count, _ => mixed(edit rng, modes.first_items(point_count))))
  if tracker.tracks().size != mode_count { panic("a track was broken") }

  for track in tracker.tracks() {
    share = track.points[1].share else panic("a link has no share")
    if not share.is_near(1.0, tolerance) { panic("a share is outside the tolerance") }
  }
}
