import random { Rng }

// Small whole numbers add up exactly in any order, so these tests need no tolerance.
fn whole_numbers(edit rng: Rng, count: Size) -> List<F64> {
  List.filled_by(count, _ => F64(rng.between(-9, 9)))
}

fn plain_dot(a: [F64], b: [F64], weights: [F64]) -> F64 {
  var sum = 0.0
  for point, weight in weights { sum += weight * a[point] * b[point] }
  sum
}

fn dot_products(left: [[F64]], right: [[F64]], weights: [F64]) -> List<List<F64>> {
  table = Table.new(left, right, weights)
  List.filled_by(left.size, i => List.filled_by(right.size, j => table.at(i, j)))
}

const point_counts = [
  1,
  lanes,
  block_size - 1,
  block_size,
  block_size + 1,
  (max_parts + 1) * block_size + 3,
]

test "every pair of shapes is multiplied over every point" {
  var rng = random.new(1)
  weights = whole_numbers(edit rng, each(point_counts))
  left = List.filled_by(each(0, 1, 17), _ => whole_numbers(edit rng, weights.size))
  right = List.filled_by(each(0, 3, 24), _ => whole_numbers(edit rng, weights.size))

  expect dot_products(left.map(a => a[..]), right.map(b => b[..]), weights)
    == left.map(a => right.map(b => plain_dot(a, b, weights)))
}

test "a dot product is rounded the same way by itself as in a matrix" {
  var rng = random.new(2)
  weights = List.filled_by(each(point_counts), _ => rng.float())
  shapes = List.filled_by(5, _ => weights.map(_ => rng.normal()))
  slices = shapes.map(shape => shape[..])
  expect shapes.map(a => shapes.map(b => dot_product(a, b, weights)))
    == dot_products(slices, slices, weights)
}

test "overwriting reaches every point" {
  source = List.filled_by(each(point_counts), point => F64(point))
  var target = List.filled(source.size, -1.0)
  overwrite(edit target, source)
  expect target == source
}
