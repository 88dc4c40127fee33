// The vector code: weighted dot products, one at a time or as a whole matrix.
//
// Every sum is added up in the same order: lane by lane through a block, then across the lanes,
// then block by block through a part, and then part by part. So a result doesn't depend on how wide
// the processor's vectors are, on how many cores it has, or on what else is being multiplied.

import parallel

part proofs/sums

const lanes = 8

// The points in a block. Those of one tile fit in a 32 KB cache, and short sums gather less
// rounding error than one long one.
const block_size = 512

// A matrix's points are shared among the cores in up to this many parts.
const max_parts = 8

// A tile is the dot products of this many shapes with this many others, which are summed together
// so that each row that's loaded is used more than once. They fill one Row.
const tile_height = 4
const tile_width = 2

// A matrix with fewer products than this takes less time pair by pair than in tiles.
const min_tiled_size = 4096

type Row = [F64; lanes]

// The sum of weights * a * b.
pub simd fn dot_product(a: [F64], b: [F64], weights: [F64]) -> F64 {
  require a.size == weights.size, b.size == weights.size
  claim identical(result, dot(a, b, weights))

  var sum = last_products(a, b, weights)
  for part in 0..part_count(weights.size) {
    invariant identical(sum, sum_of_parts(a, b, weights, part))

    (start, end) = part_range(part, weights.size)
    var part_sum = 0.0
    for from in start..end by block_size {
      invariant identical(
        part_sum,
        sum_of_blocks(a, b, weights, start, end, (from - start) / block_size),
      )

      to = min(from + block_size, end)
      part_sum += multiply_pair(a[from..to], b[from..to], weights[from..to])
    }

    prove identical(part_sum, sum_of_part(a, b, weights, part))
    sum += part_sum
  }

  sum
}

// The dot products of some shapes with some others. A small table has no parts, and works out each
// one when it's asked.
pub type Table {
  pub readonly left: List<[F64]>,
  pub readonly right: List<[F64]>,
  pub readonly weights: [F64],
  parts: List<Tiles>,
}
  claim all_fit(@left, @weights) and all_fit(@right, @weights)
  claim @parts.size == 0 or @parts.size == part_count(@weights.size)
  claim every part, tiles in @parts { holds_part(tiles, part, @left, @right, @weights) }

// Item [down][across] is a tile.
type Tiles = List<List<Row>>

pub fn Table.new(take left: List<[F64]>, take right: List<[F64]>, weights: [F64]) -> Table {
  proved require all_fit(left, weights), all_fit(right, weights)
  claim identical(result.left, left) and identical(result.right, right)
  claim identical(result.weights, weights)

  is_small = Int(left.size).saturating_mul(right.size).saturating_mul(weights.size) < min_tiled_size
  parts: List<Tiles> = if is_small {
    []
  } else {
    parallel.filled_by(part_count(weights.size), part => tiles_of(part, left, right, weights))
  }

  Table { left, right, weights, parts }
}

// The dot_product of left[i] and right[j], to the last bit.
pub inline fn Table.at(self, i: Size, j: Size) -> F64 {
  require i < @left.size, j < @right.size
  claim identical(result, dot(@left[i], @right[j], @weights))

  if @parts.is_empty() { return dot_product(@left[i], @right[j], @weights) }

  var sum = last_products(@left[i], @right[j], @weights)
  for part, tiles in @parts {
    invariant identical(sum, sum_of_parts(@left[i], @right[j], @weights, part))

    sum += tiles[i / tile_height][j / tile_width][i % tile_height * tile_width + j % tile_width]
  }

  sum
}

// Whether each shape has a movement for each weight.
spec fn all_fit(shapes: [[F64]], weights: [F64]) -> Bool {
  every shape in shapes { shape.size == weights.size }
}

// What the sum of weights * a * b comes to, in the order that this module adds it up.
pub spec fn dot(a: [F64], b: [F64], weights: [F64]) -> F64 {
  opaque
  if not fit(a, b, weights) { return F64.nan() }
  sum_of_parts(a, b, weights, part_count(weights.size))
}

// This is faster than `copy_from` when the target isn't in the cache.
pub simd fn overwrite(edit target: [F64], source: [F64]) {
  require target.size == source.size
  claim identical(target, source)

  rows = source.size / lanes
  for at in 0..rows {
    row = row_at(source, at)
    for k in 0..lanes { target[at * lanes + k] = row[k] }
  }

  target[rows * lanes..].copy_from(source[rows * lanes..])
}

fn part_count(point_count: Size) -> Size {
  min((point_count / lanes).ceil_div(block_size / lanes), max_parts)
}

// Parts hold whole rows, and so leave out the last few points.
fn part_range(part: Size, point_count: Size) -> (Size, Size) {
  require part < part_count(point_count)
  claim result.0 <= result.1 <= point_count and result.0 % lanes == 0 and result.1 % lanes == 0

  (rows, parts) = (point_count / lanes, part_count(point_count))
  (rows * part / parts * lanes, rows * (part + 1) / parts * lanes)
}

// The sum over the points that are in no part.
fn last_products(a: [F64], b: [F64], weights: [F64]) -> F64 {
  require a.size == weights.size, b.size == weights.size
  claim identical(result, sum_of_last(a, b, weights, weights.size))

  var sum = 0.0
  for point in weights.size / lanes * lanes..weights.size {
    sum += weights[point] * a[point] * b[point]
  }

  sum
}

inline fn multiply_pair(a: [F64], b: [F64], weights: [F64]) -> F64 {
  require a.size == weights.size, b.size == weights.size
  claim identical(result, sum_of_block(a, b, weights))

  var sums = [0.0; lanes]
  for at in 0..weights.size / lanes {
    invariant every k in 0..lanes { identical(sums[k], sum_of_lane(a, b, weights, k, at)) }

    add_products(edit sums, products(row_at(weights, at), row_at(a, at)), row_at(b, at))
  }

  total(sums)
}

// Returns one part's tiles. One that overhangs a list repeats its last shape.
simd fn tiles_of(part: Size, left: [[F64]], right: [[F64]], weights: [F64]) -> Tiles {
  require part < part_count(weights.size)
  proved require all_fit(left, weights), all_fit(right, weights)
  claim holds_part(result, part, left, right, weights)

  (start, end) = part_range(part, weights.size)
  across = right.size.ceil_div(tile_width)
  var tiles = List.filled(left.size.ceil_div(tile_height), List.filled(across, [0.0; lanes]))
  var room = List.filled(min(end - start, block_size) / lanes, [[0.0; lanes]; tile_height])
  for block in 0..(end - start).ceil_div(block_size) {
    invariant holds_blocks(tiles, left, right, weights, start, end, block)

    from = start + block * block_size
    to = min(from + block_size, end)
    edit stack = room[..(to - from) / lanes]
    for down, edit strip in tiles {
      invariant every d in 0..tiles.size {
        is_strip(
          tiles[d],
          d,
          left,
          right,
          weights,
          start,
          end,
          if d < down { block + 1 } else { block },
        )
      }

      stack_up(edit stack, left, down * tile_height, weights, from, to)
      spec before = strip
      add_strip(edit strip, stack, right, from, to)
      proof one_more_block(before, strip, stack, down, left, right, weights, start, end, block)
    }
  }

  tiles
}

// A stack holds a block of a tile's left shapes, weighted.
type Stack = [[Row; tile_height]]

inline fn stack_up(
  edit stack: Stack,
  left: [[F64]],
  top: Size,
  weights: [F64],
  from: Size,
  to: Size,
) {
  proved require all_fit(left, weights), top < left.size
  proved require from <= to <= weights.size, stack.size == (to - from) / lanes
  claim every i in 0..tile_height {
    is_stacked(stack, i, left[min(top + i, left.size - 1)][from..to], weights[from..to])
  }

  for i in 0..tile_height {
    weigh_into(edit stack, i, left[min(top + i, left.size - 1)][from..to], weights[from..to])
  }
}

inline fn weigh_into(edit stack: Stack, i: Size, shape: [F64], weights: [F64]) {
  require shape.size / lanes == stack.size, weights.size == shape.size, i < tile_height
  claim is_stacked(stack, i, shape, weights)
  claim every at, rows in stack {
    every other in 0..tile_height { other == i or identical(rows[other], (old stack)[at][other]) }
  }

  for at, edit rows in stack { rows[i] = products(row_at(weights, at), row_at(shape, at)) }
}

// Adds a block to a strip of tiles, which have the same left shapes.
inline fn add_strip(edit strip: [Row], stack: Stack, right: [[F64]], from: Size, to: Size) {
  proved require from <= to, stack.size == (to - from) / lanes
  proved require strip.size == right.size.ceil_div(tile_width), every b in right { to <= b.size }
  claim every j, b in right {
    every i in 0..tile_height {
      identical(item(strip, i, j), item(old strip, i, j) + sum_of_stack(stack, i, b[from..to]))
    }
  }

  for across, edit tile in strip {
    first = across * tile_width
    second = min(first + 1, right.size - 1)
    add_row(edit tile, multiply_tile(stack, right[first][from..to], right[second][from..to]))
  }
}

inline fn multiply_tile(stack: Stack, first: [F64], second: [F64]) -> Row {
  require first.size / lanes == stack.size, second.size == first.size
  claim every i in 0..tile_height {
    identical(result[i * tile_width], sum_of_stack(stack, i, first))
      and identical(result[i * tile_width + 1], sum_of_stack(stack, i, second))
  }

  var sums = [[0.0; lanes]; lanes]
  for at, a in stack {
    invariant every i in 0..tile_height {
      every k in 0..lanes {
        identical(sums[i * tile_width][k], sum_of_stack_lane(stack, i, first, k, at))
          and identical(sums[i * tile_width + 1][k], sum_of_stack_lane(stack, i, second, k, at))
      }
    }

    b = [row_at(first, at), row_at(second, at)]
    for n in 0..lanes {
      add_products(edit sums[n], a[n / tile_width], b[n % tile_width])
    }
  }

  totals(sums)
}

inline fn row_at(values: [F64], at: Size) -> Row {
  require at < values.size / lanes
  claim every k in 0..lanes { identical(result[k], values[at * lanes + k]) }

  var row = [0.0; lanes]
  for k in 0..lanes { row[k] = values[at * lanes + k] }
  row
}

inline fn products(a: Row, b: Row) -> Row {
  claim every k in 0..lanes { identical(result[k], a[k] * b[k]) }

  var row = [0.0; lanes]
  for k in 0..lanes { row[k] = a[k] * b[k] }
  row
}

inline fn add_products(edit sums: Row, a: Row, b: Row) {
  claim every k in 0..lanes { identical(sums[k], a[k].mul_add(b[k], (old sums)[k])) }

  for k in 0..lanes { sums[k] = a[k].mul_add(b[k], sums[k]) }
}

inline fn add_row(edit sum: Row, row: Row) {
  claim every k in 0..lanes { identical(sum[k], (old sum)[k] + row[k]) }

  for k in 0..lanes { sum[k] += row[k] }
}

inline fn total(row: Row) -> F64 {
  ((row[0] + row[1]) + (row[2] + row[3])) + ((row[4] + row[5]) + (row[6] + row[7]))
}

// The `total` of each row.
inline fn totals(rows: [Row; lanes]) -> Row {
  claim every n in 0..lanes { identical(result[n], total(rows[n])) }

  add_neighbors(
    add_neighbors(add_neighbors(rows[0], rows[1]), add_neighbors(rows[2], rows[3])),
    add_neighbors(add_neighbors(rows[4], rows[5]), add_neighbors(rows[6], rows[7])),
  )
}

inline fn add_neighbors(a: Row, b: Row) -> Row {
  var sums = [a[0], a[2], a[4], a[6], b[0], b[2], b[4], b[6]]
  add_row(edit sums, [a[1], a[3], a[5], a[7], b[1], b[3], b[5], b[7]])
  sums
}
