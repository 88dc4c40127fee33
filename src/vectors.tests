import random { Rng }

// Small whole numbers add up exactly in any order, so these tests need no tolerance.
fn whole_numbers(edit rng: Rng, count: Size) -> List<F64> {
  List.filled_by(count, _ => F64(rng.between(-9, 9)))
}

fn vector_of(values: [F64]) -> Vector {
  var vector = List.filled(values.size.ceil_div(lanes), [0.0; lanes])
  for at, value in values { vector[at / lanes][at % lanes] = value }
  vector
}

fn plain_dot(a: [Row], b: [Row]) -> F64 {
  var sum = 0.0
  for at in 0..a.size * lanes { sum += a[at / lanes][at % lanes] * b[at / lanes][at % lanes] }
  sum
}

const block_points = block_size * lanes

test "every pair of vectors is multiplied over every point" {
  point_count =
    each(1, block_points - 1, block_points, block_points + 1, (max_parts + 1) * block_points + 3)
  var rng = random.new(1)
  left = List.filled_by(each(1, 17), _ => vector_of(whole_numbers(edit rng, point_count)))
  right = List.filled_by(each(3, 24), _ => vector_of(whole_numbers(edit rng, point_count)))

  expect dot_products(left.map(a => a[..]), right.map(b => b[..]), left[0].size)
    == left.map(a => right.map(b => plain_dot(a, b)))
}

test "weighing fills every lane, and gives the vector's dot products with itself and a partner" {
  point_count = each(1, lanes, block_points, 2 * block_points + 1)
  var rng = random.new(2)
  shape = whole_numbers(edit rng, point_count)
  roots = whole_numbers(edit rng, point_count)
  partner = vector_of(whole_numbers(edit rng, point_count))

  var out = List.filled(point_count.ceil_div(lanes), [F64.nan(); lanes])
  (square, dot) = weigh(shape, roots, partner, edit out)
  expect out == vector_of(List.filled_by(point_count, at => shape[at] * roots[at]))
  expect square == plain_dot(out, out) and dot == plain_dot(out, partner)
  expect weigh(shape, roots, [], edit out) == (square, 0.0)
}

expect dot_products([], [vector_of([1.0])[..]], 1).is_empty()
expect dot_products([vector_of([1.0])[..]], [], 1) == [[]]
