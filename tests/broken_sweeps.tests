// Drawn sweeps whose tracks often break.

import campbell { Excitation, Mode, Tracker }
import math { tau }
import random { Rng }
import ./helpers { Sweep, meshes }
import ./samples { mode }

// Step n is at 60n rpm and frequencies are whole numbers, so the model's sides and ties are exact.
const teeth = [2, 1, 3, 2]

fn small_modes(edit rng: Rng, count: Size) -> List<Mode> {
  List.filled_by(count, _ => {
    var shape = List.filled(8, 0.0)
    shape[rng.below(8)] = 1.0
    Mode { hertz: F64(rng.below(12)), shape }
  })
}

fn sweep_of(steps: [List<Mode>]) -> Sweep {
  Sweep { weights: List.filled(8, 1.0), rpm_step: 60.0, steps }
}

// How far each of a step's modes is above an excitation's line.
fn gaps(steps: [List<Mode>], step: Size, excitation: Size) -> List<F64> {
  steps[step].map(each => each.hertz - F64(teeth[excitation] * step))
}

// The model searches the free modes for the nearest two, again and again.
fn model_breaks(steps: [List<Mode>], numbers: [List<Size>], step: Size) -> List<(Int, Int)> {
  var taken = List<(Int, Int)>()
  loop {
    var best: (Int, Int)? = none, best_distance = F64.infinity()
    for i, a in steps[step - 1] {
      for j, b in steps[step] {
        if numbers[step].has(numbers[step - 1][i]) { continue }
        if numbers[step - 1].has(numbers[step][j]) { continue }
        if taken.any(((from, to)) => from == i or to == j) { continue }
        distance = (a.hertz - b.hertz).abs()
        if distance < best_distance { (best, best_distance) = ((i, j), distance) }
      }
    }

    pair = best else return taken
    taken.push(pair)
  }
}

test "the possible crossings are those of a plain model, each once and in order" (seed: u64) {
  var rng = random.new(seed)
  steps = List.filled_by(6, _ => small_modes(edit rng, rng.below(9)))
  tracker = sweep_of(steps).tracker()
  numbers = tracker.track_numbers()

  var unexplained = tracker.possible_crossings(meshes(teeth))
  expect unexplained.map(each => (each.rpm, each.ended_track, each.excitation)).is_sorted()
  for step in 1..steps.size {
    for (from, to) in model_breaks(steps, numbers, step) {
      for excitation, count in teeth {
        before = gaps(steps, step - 1, excitation)[from]
        after = gaps(steps, step, excitation)[to]
        if before * after >= 0.0 { continue }

        ended = numbers[step - 1][from]
        at = unexplained.find_where(
          each => each.ended_track == ended and each.excitation == excitation
        )
        found = unexplained.remove(at else panic("a possible crossing was missed"))
        expect found.began_track == numbers[step][to]
        expect found.lower_rpm == 60.0 * F64(step - 1) and found.higher_rpm == 60.0 * F64(step)
        expect found.rpm.is_near(found.lower_rpm + 60.0 * before / (before - after), 1e-12)
        expect found.hertz.is_near(F64(count) * found.rpm / 60.0, 1e-12)
      }
    }
  }

  expect unexplained == []
}

test "there's a report for each mode that the side below a line gains or loses" (seed: u64) {
  var rng = random.new(seed)
  mode_count = rng.between(1, 6)
  steps = List.filled_by(6, _ => small_modes(edit rng, mode_count))
  tracker = sweep_of(steps).tracker()
  for excitation, source in meshes(teeth) {
    speeds = reported_speeds(tracker, source)
    for step in 1..steps.size {
      (before, after) = (gaps(steps, step - 1, excitation), gaps(steps, step, excitation))
      if before.has(0.0) or after.has(0.0) { continue }
      change = after.count(gap => gap < 0.0) - before.count(gap => gap < 0.0)
      expect speeds.count(rpm => F64(step - 1) < rpm / 60.0 < F64(step)) >= change.abs()
    }
  }
}

fn reported_speeds(tracker: Tracker, source: Excitation) -> List<F64> {
  tracker.crossings([source]).map(each => each.rpm)
    + tracker.possible_crossings([source]).map(each => each.rpm)
}

test "a planetary pair's resonances are both reported, however it's mixed" (seed: u64) {
  var rng = random.new(seed), tracker = Tracker.new([1.0, 1.0])
  for rpm in 6..=16 {
    angle = tau * rng.float()
    (x, y) = (angle.cos(), angle.sin())
    tracker.add(F64(rpm), [mode(20.0, [x, y]), mode(20.0, [-y, x])])
  }

  speeds = reported_speeds(tracker, Excitation.gear_mesh("ring gear", 99))
  expect speeds.size == 2 and speeds.all(rpm => rpm.is_near(20.0 * 60.0 / 99.0, 1e-12))
}
