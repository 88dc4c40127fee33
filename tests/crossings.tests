import campbell { Crossing, Excitation, Tracker }
import random
import ./helpers { one_track }
import ./samples { mode }

// One track, at 0, 60, 120 rpm and so on. At step n, the reference shaft turns n times a second.
fn stepped_track(frequencies: [F64]) -> Tracker {
  one_track(List.filled_by(frequencies.size, step => (60.0 * F64(step), frequencies[step])))
}

fn mesh_speeds(teeth: Int, points: [(F64, F64)]) -> List<F64> {
  one_track(points).crossings([Excitation.gear_mesh("gear", teeth)]).map(each => each.rpm)
}

fn speeds(frequencies: [F64]) -> List<F64> {
  stepped_track(frequencies).crossings([Excitation.rotation("rotor")]).map(crossing => crossing.rpm)
}

test "a track may cross in either direction, and more than once" {
  expect speeds([0.25, 0.25]) == [15.0]
  expect speeds([0.5, 0.5, 2.5]) == [30.0, 90.0]
}

test "a meeting right at one of the speeds is reported once" {
  expect speeds([1.0, 1.0, 1.0]) == [60.0]
  expect speeds([1.0, 1.0, 3.0]) == [60.0]
  expect speeds([1.0, 1.0]) == [60.0]
  expect speeds([0.0]) == [0.0]
  expect speeds([5.0, 1.0, 2.0]) == [60.0, 120.0]
}

// 99 teeth mesh at 9.57 Hz at 5.8 rpm, and at 9.405 Hz at 5.7 rpm. In floats, the first comes out
// a little low and the second a little high.
test "a meeting at a speed that isn't a whole number is reported once" {
  expect mesh_speeds(99, [(5.0, 9.57), (5.8, 9.57)]) == [5.8]
  expect mesh_speeds(99, [(5.0, 9.57), (5.8, 9.57), (6.0, 11.0)]) == [5.8]
  expect mesh_speeds(99, [(5.0, 9.405), (5.7, 9.405), (6.0, 11.0)]) == [5.7]
}

test "a track along a line has a crossing at each of its speeds, and none between" {
  points = [(11.6, 0.58), (11.7, 0.585), (11.8, 0.59), (11.9, 0.595)]
  expect mesh_speeds(3, points) == [11.6, 11.7, 11.8, 11.9]
}

test "a track that stays clear has no crossings" {
  expect speeds([9.0, 9.0]) == []
  expect speeds([]) == []
}

test "modes that trade places are crossed where they really are" {
  var tracker = Tracker.new([1.0, 1.0])
  tracker.add(6.0, [mode(15.0, [1.0, 0.0]), mode(25.0, [0.0, 1.0])])
  tracker.add(18.0, [mode(15.0, [0.0, 1.0]), mode(15.0, [1.0, 0.0])])
  expect tracker.crossings([Excitation.rotation("rotor"), Excitation.gear_mesh("ring", 100)]) == [
    Crossing { track: 0, excitation: 1, rpm: 9.0, hertz: 15.0 },
    Crossing { track: 1, excitation: 1, rpm: 12.0, hertz: 20.0 },
  ]
}

test "crossings at one speed are in order of track, and then of excitation" {
  var tracker = Tracker.new([1.0, 1.0])
  tracker.add(60.0, [mode(1.0, [1.0, 0.0]), mode(1.0, [0.0, 1.0])])
  found = tracker.crossings([Excitation.rotation("rotor"), Excitation.gear_mesh("cam", 1)])
  expect found.map(crossing => (Int(crossing.track), Int(crossing.excitation)))
    == [(0, 0), (0, 1), (1, 0), (1, 1)]
}

test "no crossing is made up between the end of one track and the start of another" {
  var tracker = Tracker.new([1.0, 1.0])
  tracker.add(60.0, [mode(1.5, [1.0, 0.0])])
  tracker.add(120.0, [mode(1.5, [0.0, 1.0])])
  expect tracker.crossings([Excitation.rotation("rotor")]) == []
}

test "excitations follow their shafts and teeth" {
  expect Excitation.rotation("generator", -100.0).hertz_at(15.0) == 25.0
  expect Excitation.gear_mesh("pinion", 20, each(100.0, -100.0)).hertz_at(15.0) == 500.0
  expect Excitation.rotation("rotor").harmonic(3) == Excitation { name: "rotor x3", order: 3.0 }
}

test "extreme frequencies still cross between their speeds" {
  expect speeds([F64.max_value(), 0.0]) == [60.0]
  expect speeds([5e-324, 0.0]) == [0.0]
}

type Hertz = Int where 0 <= it <= 12
type Frequencies = List<Hertz> where 2 <= it.size <= 8

// The frequency of stepped_track's track at any speed in its range.
fn hertz_along(frequencies: [F64], rpm: F64) -> F64 {
  step = (rpm / 60.0).floor().to_int_clamped(0, frequencies.size - 2)
  frequencies[step] + (rpm / 60.0 - F64(step)) * (frequencies[step + 1] - frequencies[step])
}

test "each crossing is on both lines, and a scan of the speeds finds no other" (
  drawn: Frequencies,
) {
  frequencies = drawn.map(hertz => F64(hertz))
  found = stepped_track(frequencies)
    .crossings([1, 2, 3].map(teeth => Excitation.gear_mesh("gear", teeth)))
  for at, crossing in found {
    expect crossing.hertz.is_near(hertz_along(frequencies, crossing.rpm), 1e-9)
    expect crossing.hertz.is_near(F64(crossing.excitation + 1) * crossing.rpm / 60.0, 1e-9)
    expect found[..at].all(earlier => earlier.rpm <= crossing.rpm and earlier != crossing)
  }

  for teeth in 1..=3 {
    for rpm in 0..60 * (frequencies.size - 1) {
      gaps =
        [F64(rpm), F64(rpm + 1)].map(at => hertz_along(frequencies, at) - F64(teeth) * at / 60.0)
      if gaps[0] * gaps[1] <= 0.0 and not gaps[0].is_near(gaps[1], 1e-9) {
        expect found.any(
          each => each.excitation == teeth - 1 and each.rpm.is_near(F64(rpm) + 0.5, 0.501)
        )
      }
    }
  }
}

// The model works in whole numbers, so it doesn't round: speeds in tenths of an rpm, a shaft's
// ratio in hundredths, and so frequencies in 60,000ths of a hertz.
test "the crossings are those of exact arithmetic on the caller's decimals" (seed: u64) {
  var rng = random.new(seed)
  (teeth, ratio, multiple) = (rng.between(1, 150), rng.between(1, 20_000), rng.between(1, 8))
  source = Excitation.gear_mesh("gear", teeth, F64(ratio) / 100.0).harmonic(multiple)

  // Each expected crossing is given as the slowest and the fastest that it may be.
  var points = List<(F64, F64)>(), expected = List<(F64, F64)>()
  var tenths = rng.below(2) * rng.below(2000), previous_rpm = 0.0, previous_gap = 0
  for _ in 0..rng.between(1, 6) {
    (rpm, line) = (F64(tenths) / 10.0, teeth * ratio * multiple * tenths)
    gap = max([0, 0, 1, -1, rng.between(-line, line)][rng.below(5)], -line)
    points.push((rpm, F64(line + gap) / 60_000.0))
    if gap == 0 { expected.push((rpm, rpm)) }
    if gap.sign() * previous_gap.sign() < 0 { expected.push((previous_rpm, rpm)) }
    (previous_rpm, previous_gap) = (rpm, gap)
    tenths += rng.between(1, 30)
  }

  found = one_track(points).crossings([source])
  expect found.size == expected.size
  for at, (slowest, fastest) in expected { expect slowest <= found[at].rpm <= fastest }
}
