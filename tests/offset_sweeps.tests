// Drawn tracks and breaks, against excitations that have offsets.

import campbell { Excitation }
import random
import ./helpers { broken_track, one_track }
import ./samples { extreme_size }

// The speed and frequency of each crossing of a track through these points, unrounded.
fn track_places(points: [(F64, F64)], source: Excitation) -> List<(F64, F64)> {
  one_track(points).crossings([source]).map(each => (each.rpm, each.hertz))
}

// The same for each possible crossing, if that track is broken at every speed.
fn break_places(points: [(F64, F64)], source: Excitation) -> List<(F64, F64)> {
  broken_track(points).possible_crossings([source]).map(each => (each.rpm, each.hertz))
}

// The model works in whole numbers, so it doesn't round: speeds in tenths of an rpm, orders in
// hundredths, and so frequencies in 60,000ths of a hertz. `sum` is the excitation's, with its sign.
data Exact { tenths: Int, hertz: Int, sum: Int }

fn Exact.rpm(self) -> F64 { F64(@tenths) / 10.0 }
fn Exact.gap(self) -> F64 { F64(@hertz - @sum.abs()) }

// The meetings strictly between two points. The model cuts the track where the line turns, so that
// the gap between them changes in a straight line on each piece.
fn model_speeds(a: Exact, b: Exact) -> List<F64> {
  var cuts: List<(F64, F64)> = [(a.rpm(), a.gap()), (b.rpm(), b.gap())]
  if a.sum < 0 < b.sum {
    part = F64(-a.sum) / F64(b.sum - a.sum)
    rpm = a.rpm() + part * (b.rpm() - a.rpm())
    if a.hertz == 0 and b.hertz == 0 { return [rpm] }
    cuts.insert(1, (rpm, F64(a.hertz) + part * F64(b.hertz - a.hertz)))
  }

  var speeds = List<F64>()
  for at in 1..cuts.size {
    ((from, before), (to, after)) = (cuts[at - 1], cuts[at])
    if before * after < 0.0 { speeds.push(from + (to - from) * before / (before - after)) }
  }

  speeds
}

test "both searches give what exact arithmetic does on the caller's decimals" (seed: u64) {
  var rng = random.new(seed)
  for _ in 0..20 {
    (ratio, multiple, start) = (rng.between(1, 30_000), rng.between(1, 8), rng.below(200))

    // The line often turns right at one of the speeds, or just beside it.
    turn = [start + rng.below(12), rng.between(-200, 200)][rng.below(2)]
    offset = -ratio * turn + [0, 0, 1, -1, rng.below(ratio)][rng.below(5)]
    shaft = Excitation.rotation("slip", F64(ratio) / 100.0)
    source = shaft.offset_by(F64(offset) / 60_000.0).harmonic(multiple)

    var exact = List<Exact>(), tenths = start
    for _ in 0..rng.between(1, 6) {
      sum = (ratio * tenths + offset) * multiple
      near = max(sum.abs() + rng.between(-1, 1), 0)
      hertz = [0, near, rng.below(2 * sum.abs() + 2)][rng.below(3)]
      exact.push(Exact { tenths, hertz, sum })
      tenths += rng.between(1, 6)
    }

    var along = List<F64>(), across = List<F64>()
    for at, point in exact {
      between = if at > 0 { model_speeds(exact[at - 1], point) } else { [] }
      across.extend(between)
      along.append(between)
      if point.gap() == 0.0 { along.push(point.rpm()) }
    }

    points = exact.map(point => (point.rpm(), F64(point.hertz) / 60_000.0))
    for (found, speeds) in [
      (track_places(points, source), along),
      (break_places(points, source), across),
    ] {
      expect found.size == speeds.size

      // Where a track runs almost along the line, the decimals' rounding moves their meeting.
      for at, rpm in speeds { expect found[at].0.is_near(rpm, 1e-7) }
    }
  }
}

test "breaking a track loses none of its resonances, and adds none" (seed: u64) {
  var rng = random.new(seed)
  for _ in 0..20 {
    source = Excitation.rotation("slip", 60.0).offset_by(F64(rng.between(-12, 2)))
    var points = List<(F64, F64)>(), rpm = F64(rng.below(4))
    for _ in 0..4 {
      points.push((rpm, [0.0, 1e-11, source.hertz_at(rpm), 4.0 * rng.float()][rng.below(4)]))
      rpm += F64(rng.between(1, 8))
    }

    at_points = broken_track(points).crossings([source]).map(each => (each.rpm, each.hertz))
    expect (at_points + break_places(points, source)).sorted_by(each => each)
      == track_places(points, source)
  }
}

test "at any size, a report has its excitation's frequency, which isn't negative" (seed: u64) {
  var rng = random.new(seed)
  for _ in 0..50 {
    var speeds = List.filled_by(4, _ => extreme_size(edit rng)).sorted_by(rpm => rpm)
    speeds.dedup()
    points = speeds.map(rpm => (rpm, extreme_size(edit rng)))
    offset = extreme_size(edit rng).copysign(rng.float() - 0.75)
    source = Excitation { name: "gear", order: extreme_size(edit rng), offset }

    top_rpm = speeds[speeds.size - 1]
    if source.order == 0.0 or not source.hertz_at(top_rpm).is_finite() {
      expect track_places(points, source) fails :bad_excitation(0)
      expect break_places(points, source) fails :bad_excitation(0)
      continue
    }

    for (rpm, hertz) in track_places(points, source) + break_places(points, source) {
      expect speeds[0] <= rpm <= top_rpm
      expect hertz == (source.order * rpm / 60.0 + offset).abs() and hertz.is_finite()
    }
  }
}

// The model knows nothing of offsets. Its line is just the order times the rpm over 60.
test "an offset of 0 changes no answer, even by rounding" (seed: u64) {
  var rng = random.new(seed), rpm = F64(rng.below(3))
  order = 100.0 * rng.float() + 0.1
  var points = List<(F64, F64)>(), along = List<F64>(), across = List<F64>()
  var last_rpm = 0.0, last_gap = 0.0, last_side = 0
  for _ in 0..30 {
    line = order * rpm / 60.0
    (low, high) = (line * (1.0 - 1e-12), line * (1.0 + 1e-12))
    hertz = [low, low.nextafter(0.0), high, high.nextafter(1e9), 30.0 * rng.float()][rng.below(5)]
    points.push((rpm, hertz))

    (gap, side) = (hertz - line, Int(hertz > high) - Int(hertz < low))
    if side == 0 { along.push(rpm) }
    if side * last_side < 0 {
      met = min(last_rpm + 1.0 / (1.0 - gap / last_gap) * (rpm - last_rpm), rpm)
      along.push(met)
      across.push(met)
    }

    (last_rpm, last_gap, last_side) = (rpm, gap, side)
    rpm += 0.01 + rng.float()
  }

  source = Excitation { name: "gear", order, offset: each(0.0, -0.0) }
  expect track_places(points, source) == along.map(met => (met, order * met / 60.0))
  expect break_places(points, source) == across.map(met => (met, order * met / 60.0))
}
