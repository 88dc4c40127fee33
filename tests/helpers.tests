// What the tests share for following a sweep and reading its answers. Made-up shapes and weights,
// which the benchmarks use too, are in samples.stet.

import campbell { Excitation, Mode, Problem, TrackPoint, Tracker }
import ./samples { mode }

// Modes of four points, whose shapes have nothing in common.
pub fn a(hertz: F64) -> Mode { mode(hertz, [1.0, 0.0, 0.0, 0.0]) }
pub fn b(hertz: F64) -> Mode { mode(hertz, [0.0, 1.0, 0.0, 0.0]) }
pub fn c(hertz: F64) -> Mode { mode(hertz, [0.0, 0.0, 1.0, 0.0]) }
pub fn d(hertz: F64) -> Mode { mode(hertz, [0.0, 0.0, 0.0, 1.0]) }

// Adds each rpm and its modes to a new Tracker.
pub fn follow(
  speeds: [(F64, List<Mode>)],
  weights: [F64] = [1.0, 1.0, 1.0, 1.0],
  min_similarity: F64 = 0.8,
  spread: F64? = none,
) -> Tracker {
  var tracker = Tracker.new(weights, min_similarity, spread)
  for (rpm, modes) in speeds { tracker.add(rpm, modes) }
  tracker
}

// The modes at evenly spaced speeds, and the settings to follow them with.
pub data Sweep {
  weights: List<F64>,
  min_similarity: F64 = 0.8,
  spread: F64? = none,
  rpm_step: F64 = 1.0,
  steps: List<List<Mode>>,
}

pub fn Sweep.tracker(self) -> Tracker {
  speeds = List.filled_by(@steps.size, step => (@rpm_step * F64(step), @steps[step]))
  follow(speeds, @weights, @min_similarity, @spread)
}

// One track through these speeds and frequencies.
pub fn one_track(points: [(F64, F64)]) -> Tracker {
  follow(points.map(((rpm, hertz)) => alone(rpm, mode(hertz, [1.0]))), weights: [1.0])
}

// The same points, with a break between every two.
pub fn broken_track(points: [(F64, F64)]) -> Tracker {
  follow(List.filled_by(points.size, step => {
    (rpm, hertz) = points[step]
    alone(rpm, if step % 2 == 0 { a(hertz) } else { b(hertz) })
  }))
}

fn alone(rpm: F64, only: Mode) -> (F64, List<Mode>) { (rpm, [only]) }

pub fn point_of(tracker: Tracker, step: Size, mode_number: Size) -> TrackPoint {
  points = tracker.tracks()[tracker.track_numbers()[step][mode_number]].points
  points[step - points[0].step]
}

// Which of the previous step's modes each of this step's shares a track with.
pub fn origins(tracker: Tracker, step: Size) -> List<Int?> {
  numbers = tracker.track_numbers()
  numbers[step].map(track => numbers[step - 1].find(track))
}

// It's at 20 Hz at 12 rpm.
pub fn mesh() -> Excitation { Excitation.gear_mesh("mesh", teeth: 100) }

pub fn meshes(teeth: [Int]) -> List<Excitation> {
  teeth.map(count => Excitation.gear_mesh("gear", count))
}

// It falls from 50 Hz at a standstill, and turns at 12 rpm.
pub fn slip() -> Excitation {
  Excitation.rotation("slip", shaft_ratio: 250.0).offset_by(-50.0)
}

pub fn rounded(value: F64) -> F64 { (value * 1e9).round() / 1e9 }
pub fn place(rpm: F64, hertz: F64) -> Text { "{rounded(rpm)} rpm, {rounded(hertz)} Hz" }

// Describes every field of each crossing.
pub fn certain(tracker: Tracker, sources: [Excitation]) -> List<Text> {
  tracker.crossings(sources).map(each => {
    "track {each.track}, excitation {each.excitation}: {place(each.rpm, each.hertz)}"
  })
}

// Describes every field of each possible crossing.
pub fn possible(tracker: Tracker, sources: [Excitation]) -> List<Text> {
  tracker.possible_crossings(sources).map(each => {
    gap = "track {each.ended_track} at {each.lower_rpm} to {each.began_track} at {each.higher_rpm}"
    "{gap}, excitation {each.excitation}: {place(each.rpm, each.hertz)}"
  })
}

// The words that a call is refused with, or none if it's accepted.
pub fn refusal<T>(call: fn() -> T fails Problem) -> Text? {
  _ = call() catch problem { return "{problem}" }
  none
}
