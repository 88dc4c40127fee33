import random

// Small whole numbers add up exactly in any order, so these tests need no tolerance.
fn whole_panel(edit rng: random.Rng, point_count: Size) -> Panel {
  var panel = List.filled(point_count, [0.0; lanes])
  for edit row in panel {
    for edit value in row { value = F64(rng.between(-9, 9)) }
  }

  panel
}

fn plain_dot(a: Panel, i: Size, b: Panel, j: Size) -> F64 {
  var sum = 0.0
  for point, row in a { sum += row[i] * b[point][j] }
  sum
}

test "every pair of lanes is multiplied over every point" {
  point_count = each(1, block_size - 1, block_size, block_size + 1, (parts + 1) * block_size + 3)
  var rng = random.new(1)
  left = List.filled_by(2, _ => whole_panel(edit rng, point_count))
  right = List.filled_by(3, _ => whole_panel(edit rng, point_count))

  tiles = dot_products(left, right, point_count)
  expect tiles.size == 6
  for at, tile in tiles {
    for i in 0..lanes {
      for j in 0..lanes {
        expect tile[i][j] == plain_dot(left[at / 3], i, right[at % 3], j)
      }
    }
  }
}

test "a squared length is a lane's dot product with itself" {
  var rng = random.new(2)
  panel = whole_panel(edit rng, each(1, block_size, 2 * block_size + 1))
  for k, square in squared_lengths(panel) { expect square == plain_dot(panel, k, panel, k) }
}

expect dot_products([], [List.filled(3, [1.0; lanes])], 3).is_empty()
