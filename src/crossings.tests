import random

test "an excitation that misses a track's extent meets the track nowhere" (seed: u64) {
  var rng = random.new(seed), points = List<Point>(), rpm = F64(rng.below(3))
  offset = each(0.0, 5.0, -5.0) * rng.float()
  source = Excitation { name: "gear", order: 100.0 * rng.float() + 0.1, offset }
  for step in 0..8 {
    // Most points are on the line or one of its edges, or as near as a float can be.
    hertz = source.hertz_at(rpm)
    line =
      [low_edge(hertz, source.slack()).abs(), hertz, high_edge(hertz, source.slack())][rng.below(3)]
    choices = [line, line.nextafter(0.0), line.nextafter(1e9), 10.0 * rng.float()]
    points.push(Point { step, mode: 0, rpm, hertz: choices[rng.below(4)], similarity: none })
    if extent_of(points).is_missed_by(source) { expect meeting_speeds(points, source) == [] }
    rpm = if rng.chance(0.5) { rpm.nextafter(1e9) } else { rpm + rng.float() }
  }
}
