// The order in which a dot product is added up, and why a tile's sums come to the same.

part of vectors

// No real list is longer than this, but a lemma has to require it all the same. Our own proofs
// would pass without that, and the release of a program that adds the package wouldn't.
const max_list_size = 1 << 48

spec fn fit(a: [F64], b: [F64], weights: [F64]) -> Bool {
  a.size == weights.size and b.size == weights.size and weights.size <= max_list_size
}

spec fn sum_of_parts(a: [F64], b: [F64], weights: [F64], count: Int) -> F64 {
  require fit(a, b, weights), count <= part_count(weights.size)

  if count <= 0 { return sum_of_last(a, b, weights, weights.size) }
  sum_of_parts(a, b, weights, count - 1) + sum_of_part(a, b, weights, count - 1)
}

// The code and these sums share `part_range`, so it has a claim of its own.
pub proof fn parts_cover_every_row_once(point_count: Size) {
  spec count = part_count(point_count)
  claim (count == 0) == (point_count < lanes)
  claim every part in 0..count {
    part_range(part, point_count).1
      == if part + 1 < count {
        part_range(part + 1, point_count).0
      } else {
        point_count / lanes * lanes
      }
  }

  claim if count > 0 { part_range(0, point_count).0 == 0 }
}

// The points that are in no part, up to `end`.
spec fn sum_of_last(a: [F64], b: [F64], weights: [F64], end: Int) -> F64 {
  require end <= weights.size, fit(a, b, weights)

  if end <= weights.size / lanes * lanes { return 0.0 }
  sum_of_last(a, b, weights, end - 1) + weights[end - 1] * a[end - 1] * b[end - 1]
}

spec fn sum_of_part(a: [F64], b: [F64], weights: [F64], part: Int) -> F64 {
  require fit(a, b, weights), 0 <= part < part_count(weights.size)

  (start, end) = part_range(part, weights.size)
  sum_of_blocks(a, b, weights, start, end, (end - start).ceil_div(block_size))
}

// The first `count` blocks of start..end.
spec fn sum_of_blocks(a: [F64], b: [F64], weights: [F64], start: Int, end: Int, count: Int) -> F64 {
  if count <= 0 { return 0.0 }
  from = start + (count - 1) * block_size
  to = min(from + block_size, end)
  if not (0 <= from <= to <= weights.size and fit(a, b, weights)) { return F64.nan() }
  sum_of_blocks(a, b, weights, start, end, count - 1)
    + sum_of_block(a[from..to], b[from..to], weights[from..to])
}

spec fn sum_of_block(a: [F64], b: [F64], weights: [F64]) -> F64 {
  opaque

  require fit(a, b, weights)

  rows = weights.size / lanes
  total([
    sum_of_lane(a, b, weights, 0, rows),
    sum_of_lane(a, b, weights, 1, rows),
    sum_of_lane(a, b, weights, 2, rows),
    sum_of_lane(a, b, weights, 3, rows),
    sum_of_lane(a, b, weights, 4, rows),
    sum_of_lane(a, b, weights, 5, rows),
    sum_of_lane(a, b, weights, 6, rows),
    sum_of_lane(a, b, weights, 7, rows),
  ])
}

spec fn sum_of_lane(a: [F64], b: [F64], weights: [F64], lane: Int, rows: Int) -> F64 {
  require rows * lanes <= weights.size, fit(a, b, weights), 0 <= lane < lanes

  if rows <= 0 { return 0.0 }
  point = (rows - 1) * lanes + lane
  (weights[point] * a[point]).mul_add(b[point], sum_of_lane(a, b, weights, lane, rows - 1))
}

// The same sums, from a stack's ith shape, which has been weighted already.
spec fn sum_of_stack(stack: Stack, i: Int, b: [F64]) -> F64 {
  opaque

  require stack.size * lanes <= b.size, 0 <= i < tile_height

  total([
    sum_of_stack_lane(stack, i, b, 0, stack.size),
    sum_of_stack_lane(stack, i, b, 1, stack.size),
    sum_of_stack_lane(stack, i, b, 2, stack.size),
    sum_of_stack_lane(stack, i, b, 3, stack.size),
    sum_of_stack_lane(stack, i, b, 4, stack.size),
    sum_of_stack_lane(stack, i, b, 5, stack.size),
    sum_of_stack_lane(stack, i, b, 6, stack.size),
    sum_of_stack_lane(stack, i, b, 7, stack.size),
  ])
}

spec fn sum_of_stack_lane(stack: Stack, i: Int, b: [F64], lane: Int, rows: Int) -> F64 {
  require rows <= stack.size, rows * lanes <= b.size, 0 <= i < tile_height, 0 <= lane < lanes

  if rows <= 0 { return 0.0 }
  earlier = sum_of_stack_lane(stack, i, b, lane, rows - 1)
  stack[rows - 1][i][lane].mul_add(b[(rows - 1) * lanes + lane], earlier)
}

spec fn is_stacked(stack: Stack, i: Int, a: [F64], weights: [F64]) -> Bool {
  0 <= i < tile_height
    and a.size == weights.size
    and stack.size == a.size / lanes
    and every at, rows in stack {
      every k in 0..lanes {
        identical(rows[i][k], weights[at * lanes + k] * a[at * lanes + k])
      }
    }
}

proof fn stacked_lane(
  stack: Stack,
  i: Int,
  a: [F64],
  b: [F64],
  weights: [F64],
  lane: Int,
  rows: Int,
) {
  require is_stacked(stack, i, a, weights), fit(a, b, weights)
  require 0 <= lane < lanes, rows <= stack.size
  claim identical(
    sum_of_stack_lane(stack, i, b, lane, rows),
    sum_of_lane(a, b, weights, lane, rows),
  )

  if rows > 0 { stacked_lane(stack, i, a, b, weights, lane, rows - 1) }
}

proof fn stacked_block(stack: Stack, i: Int, a: [F64], b: [F64], weights: [F64]) {
  require is_stacked(stack, i, a, weights), fit(a, b, weights)
  claim identical(sum_of_stack(stack, i, b), sum_of_block(a, b, weights))

  prove every k in 0..lanes {
    identical(
      sum_of_stack_lane(stack, i, b, k, stack.size),
      sum_of_lane(a, b, weights, k, stack.size),
    )
  } by {
    stacked_lane(stack, i, a, b, weights, k, stack.size)
  }
}

// Where a strip keeps the sum for its ith left shape and right[j].
spec fn item(strip: [Row], i: Int, j: Int) -> F64 {
  require 0 <= i < tile_height, 0 <= j < strip.size * tile_width

  strip[j / tile_width][i * tile_width + j % tile_width]
}

// Whether a strip has the sums of the first `count` blocks of start..end.
spec fn is_strip(
  strip: [Row],
  down: Int,
  left: [[F64]],
  right: [[F64]],
  weights: [F64],
  start: Int,
  end: Int,
  count: Int,
) -> Bool {
  down >= 0 and strip.size == right.size.ceil_div(tile_width) and every j, b in right {
    every i in 0..tile_height {
      if down * tile_height + i < left.size {
        identical(
          item(strip, i, j),
          sum_of_blocks(left[down * tile_height + i], b, weights, start, end, count),
        )
      }
    }
  }
}

spec fn holds_blocks(
  tiles: [List<Row>],
  left: [[F64]],
  right: [[F64]],
  weights: [F64],
  start: Int,
  end: Int,
  count: Int,
) -> Bool {
  tiles.size == left.size.ceil_div(tile_height) and every down, strip in tiles {
    is_strip(strip, down, left, right, weights, start, end, count)
  }
}

spec fn holds_part(
  tiles: [List<Row>],
  part: Int,
  left: [[F64]],
  right: [[F64]],
  weights: [F64],
) -> Bool {
  if not (weights.size <= max_list_size and 0 <= part < part_count(weights.size)) { return false }
  (start, end) = part_range(part, weights.size)
  holds_blocks(tiles, left, right, weights, start, end, (end - start).ceil_div(block_size))
}

proof fn one_more_block(
  before: [Row],
  after: [Row],
  stack: Stack,
  down: Int,
  left: [[F64]],
  right: [[F64]],
  weights: [F64],
  start: Int,
  end: Int,
  count: Int,
) {
  spec from = start + count * block_size
  spec to = min(from + block_size, end)

  require all_fit(left, weights), all_fit(right, weights), 0 <= down * tile_height < left.size
  require 0 <= start, 0 <= count, from < end <= weights.size, after.size == before.size
  require stack.size == (to - from) / lanes, weights.size <= max_list_size
  require is_strip(before, down, left, right, weights, start, end, count)
  require every i in 0..tile_height {
    is_stacked(
      stack,
      i,
      left[min(down * tile_height + i, left.size - 1)][from..to],
      weights[from..to],
    )
  }

  require every j, b in right {
    every i in 0..tile_height {
      identical(item(after, i, j), item(before, i, j) + sum_of_stack(stack, i, b[from..to]))
    }
  }

  claim is_strip(after, down, left, right, weights, start, end, count + 1)

  prove every j, b in right {
    every i in 0..tile_height {
      if down * tile_height + i < left.size {
        identical(
          item(after, i, j),
          sum_of_blocks(left[down * tile_height + i], b, weights, start, end, count + 1),
        )
      }
    }
  } by {
    stacked_block(stack, i, left[down * tile_height + i][from..to], b[from..to], weights[from..to])
  }
}
