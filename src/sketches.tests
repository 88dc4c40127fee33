import random
import ../tests/plain

fn sketch_of(shape: [F64], points: [Size]) -> Sketch {
  Sketch.new(
    Shape { movements: shape, squared_length: shape.sum(value => value * value) },
    points.map(point => Probe { point, root: 1.0 }),
  )
}

fn ceiling_of(a: [F64], b: [F64], points: [Size]) -> F64 {
  sketch_of(a, points).ceiling(sketch_of(b, points))
}

fn choose_points(weights: [F64], spacing: Size) -> List<Size> {
  choose_probes(weights, spacing).map(probe => probe.point)
}

test "a ceiling is clear above the similarity, however much of a shape its sketch holds" (
  seed: u64,
) {
  var rng = random.new(seed)
  weights = List.filled(rng.between(1, 300), 1.0)
  points = choose_points(weights, rng.between(1, 9))
  var a = weights.map(_ => rng.normal())

  // The ceiling is tightest where the shapes are parallel outside the sketch.
  var b = a.map(value => -3.0 * value)
  noise = [0.0, 0.01, 10.0][rng.below(3)]
  scales = [1e-170, 1e-100, 1e-4, 1.0, 1e4, 1e8, 1e40]
  (a_scale, b_scale) = (scales[rng.below(7)], scales[rng.below(7)])
  if points.size < weights.size {
    for point in points {
      a[point] *= a_scale
      b[point] = b_scale * (b[point] + noise * rng.normal())
    }
  }

  expect ceiling_of(a, b, points) > plain.similarity(a, b, weights) + 1e-5
}

// Equal terms all round the same way, so their errors add up. With this many, that's more than
// `margin` covers.
test "a ceiling is clear above the similarity of long, even shapes" {
  shape = List.filled(each(150_000, 200_000, 250_000, 300_000), 1.0)
  sketch = sketch_of(shape, List.filled_by(shape.size, point => point))
  expect sketch.ceiling(sketch) > 1.0 + 1e-5
}

test "a sketch of the faintest shape that isn't rescaled still counts" {
  faint = [each(1e-51, 1e-52, 1e-53), 1e-50]
  similarity = plain.similarity(faint, [1.0, 1.0], [1.0, 1.0])
  expect ceiling_of(faint, [1.0, 1.0], [0]) > similarity + 1e-5
}

test "a ceiling is low enough to tell shapes apart that differ in the sketch" {
  expect ceiling_of([1.0, 1.0, 1.0, 1.0], [1.0, -1.0, 1.0, -1.0], [0, 1]).is_near(0.25, 2e-4)
}

test "each run gives one point, and light points get their turn" {
  weights = List.filled_by(6000, point => if point % 6 == 1 { 100.0 } else { 1.0 })
  points = choose_points(weights, 32)
  expect points.map(point => Int(point) / 32) == List.filled_by(187, run => run)
  expect points.count(point => point % 6 == 1) > 187 / 2
  expect Set.of(points.map(point => point % 6)).size == 6
}
