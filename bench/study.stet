// Times a design study: a sweep for each of several variants of a drivetrain. The answers go to
// standard output, so that two builds can be compared, and the times go to standard error.

import campbell { Excitation, Mode, Tracker }
import random { Rng }
import ../tests/samples { random_shape, random_weights }

const variant_count = 20
const speed_count = 100
const point_count = 15_000
const lasting_mode_count = 96
const passing_mode_count = 10

// One mode throughout a sweep, whose progress runs from 0 to 1. It's there between `appears` and
// `vanishes`, and its shape turns from `first` toward `second`.
data Pattern {
  hertz: F64,
  hertz_change: F64,
  first: List<F64>,
  second: List<F64>,
  radians: F64,
  appears: F64,
  vanishes: F64,
}

fn main() {
  start = Clock.monotonic()
  var in_package = 0s
  for variant in 0..variant_count { in_package += sweep(variant) }
  Log.line("{in_package.ms()} ms in the package, of {(Clock.monotonic() - start).ms()} ms in all")
}

// Prints what the variant's sweep found, and returns the time that the package took.
fn sweep(variant: Size) -> Duration {
  var rng = random.new(u64(variant))
  weights = random_weights(edit rng, point_count)
  patterns = List.filled_by(lasting_mode_count + passing_mode_count, number => {
    random_pattern(edit rng, is_lasting: number < lasting_mode_count)
  })

  start = Clock.monotonic()
  var tracker = Tracker.new(weights)
  var in_package = Clock.monotonic() - start
  for step in 0..speed_count {
    progress = F64(step) / F64(speed_count - 1)
    modes = solve(edit rng, patterns, progress)
    solved = Clock.monotonic()
    tracker.add(5.0 + 15.0 * progress, modes)
    in_package += Clock.monotonic() - solved
  }

  swept = Clock.monotonic()
  Console.print("variant {variant}: {summary(tracker)}")
  in_package + (Clock.monotonic() - swept)
}

fn random_pattern(edit rng: Rng, is_lasting: Bool) -> Pattern {
  hertz = F64(2000).pow(rng.float())
  appears = if is_lasting { 0.0 } else { 0.6 * rng.float() }
  Pattern {
    hertz,
    hertz_change: 0.3 * hertz * (rng.float() - 0.5),
    first: random_shape(edit rng, point_count),
    second: random_shape(edit rng, point_count),
    radians: 8.0 * rng.float(),
    appears,
    vanishes: if is_lasting { 1.0 } else { appears + 0.4 },
  }
}

// Stands in for a finite-element solver.
fn solve(edit rng: Rng, patterns: [Pattern], progress: F64) -> List<Mode> {
  var modes = List<Mode>()
  for pattern in patterns {
    if not (pattern.appears <= progress <= pattern.vanishes) { continue }
    scale = F64(10).pow(6.0 * rng.float() - 3.0).copysign(rng.float() - 0.5)
    angle = pattern.radians * progress
    (a, b) = (scale * angle.cos(), scale * angle.sin())
    shape = List.filled_by(point_count, at => a * pattern.first[at] + b * pattern.second[at])
    modes.push(Mode { hertz: pattern.hertz + progress * pattern.hertz_change, shape })
  }

  modes.sorted_by(mode => mode.hertz)
}

fn summary(tracker: Tracker) -> Text {
  tracks = tracker.tracks()
  similarity = tracks.sum(track => track.points.sum(point => point.similarity else 0.0))
  crossings = tracker.crossings(harmonics())
  checksum = crossings.sum(each => each.rpm * F64(each.track + each.excitation))
  "{tracks.size} tracks ({similarity.to_fixed(8)}), {crossings.size} crossings ({checksum})"
}

fn harmonics() -> List<Excitation> {
  sources = [
    Excitation.rotation("rotor"),
    Excitation.rotation("generator", shaft_ratio: 97.0),
    Excitation.gear_mesh("ring gear", teeth: 99),
    Excitation.gear_mesh("middle pinion", teeth: 23, shaft_ratio: 24.0),
    Excitation.gear_mesh("fast pinion", teeth: 22, shaft_ratio: 97.0),
  ]

  sources.flat_map(source => List.filled_by(8, n => source.harmonic(n + 1)))
}
