// The vector code: weighted dot products, one at a time or as a whole matrix.
//
// Every sum is added up in the same order: lane by lane through a block, then across the lanes,
// then block by block through a part, and then part by part. So a result doesn't depend on how wide
// the processor's vectors are, on how many cores it has, or on what else is being multiplied.

import parallel

const lanes = 8

// The points in a block. Those of one tile fit in a 32 KB cache, and short sums gather less
// rounding error than one long one.
const block_size = 512

// A matrix's points are shared among the cores in up to this many parts.
const max_parts = 8

// A tile is the dot products of this many shapes with this many others, which are summed together
// so that each row that's loaded is used more than once. They fill one Row.
const tile_height = 4
const tile_width = 2

// A matrix with fewer products than this takes less time pair by pair than in tiles.
const min_tiled_size = 4096

type Row = [F64; lanes]

// The sum of weights * a * b.
pub simd fn dot_product(a: [F64], b: [F64], weights: [F64]) -> F64 {
  var sum = last_products(a, b, weights)
  for part in 0..part_count(weights.size) {
    (start, end) = part_range(part, weights.size)
    var part_sum = 0.0
    for from in start..end by block_size {
      to = min(from + block_size, end)
      part_sum += multiply_pair(a[from..to], b[from..to], weights[from..to])
    }

    sum += part_sum
  }

  sum
}

// Passes `visit` each i, each j and the dot_product of left[i] and right[j], in order.
pub fn each_dot_product(left: [[F64]], right: [[F64]], weights: [F64], visit: fn(Size, Size, F64)) {
  if left.size * right.size * weights.size < min_tiled_size {
    for i, a in left {
      for j, b in right { visit(i, j, dot_product(a, b, weights)) }
    }

    return
  }

  parts = parallel.filled_by(part_count(weights.size), part => tiles_of(part, left, right, weights))
  across = right.size.ceil_div(tile_width)
  for i, a in left {
    for j, b in right {
      tile = i / tile_height * across + j / tile_width
      lane = i % tile_height * tile_width + j % tile_width
      var sum = last_products(a, b, weights)
      for tiles in parts { sum += tiles[tile][lane] }
      visit(i, j, sum)
    }
  }
}

// This is faster than `copy_from` when the target isn't in the cache.
pub simd fn overwrite(edit target: [F64], source: [F64]) {
  require target.size == source.size

  rows = source.size / lanes
  for at in 0..rows {
    row = row_at(source, at)
    for k in 0..lanes { target[at * lanes + k] = row[k] }
  }

  target[rows * lanes..].copy_from(source[rows * lanes..])
}

fn part_count(point_count: Size) -> Size {
  min((point_count / lanes).ceil_div(block_size / lanes), max_parts)
}

// Parts hold whole rows, and so leave out the last few points.
fn part_range(part: Size, point_count: Size) -> (Size, Size) {
  (rows, parts) = (point_count / lanes, part_count(point_count))
  (rows * part / parts * lanes, rows * (part + 1) / parts * lanes)
}

// The sum over the points that are in no part.
fn last_products(a: [F64], b: [F64], weights: [F64]) -> F64 {
  var sum = 0.0
  for point in weights.size / lanes * lanes..weights.size {
    sum += weights[point] * a[point] * b[point]
  }

  sum
}

inline fn multiply_pair(a: [F64], b: [F64], weights: [F64]) -> F64 {
  require a.size == weights.size, b.size == weights.size

  var sums = [0.0; lanes]
  for at in 0..weights.size / lanes {
    add_products(edit sums, products(row_at(weights, at), row_at(a, at)), row_at(b, at))
  }

  total(sums)
}

// Returns one part's tiles, in reading order. One that overhangs a list repeats its last shape.
simd fn tiles_of(part: Size, left: [[F64]], right: [[F64]], weights: [F64]) -> List<Row> {
  (start, end) = part_range(part, weights.size)
  across = right.size.ceil_div(tile_width)
  var tiles = List.filled(left.size.ceil_div(tile_height) * across, [0.0; lanes])
  var room = List.filled(min(end - start, block_size) / lanes, [[0.0; lanes]; tile_height])
  for from in start..end by block_size {
    to = min(from + block_size, end)
    edit stack = room[..(to - from) / lanes]
    for top in 0..left.size by tile_height {
      for i in 0..tile_height {
        weigh_into(edit stack, i, left[min(top + i, left.size - 1)][from..to], weights[from..to])
      }

      for column, edit tile in tiles.chunk(top / tile_height, across) {
        first = column * tile_width
        second = min(first + 1, right.size - 1)
        add_row(edit tile, multiply_tile(stack, right[first][from..to], right[second][from..to]))
      }
    }
  }

  tiles
}

// A stack holds a block of a tile's left shapes, weighted.
inline fn weigh_into(edit stack: [[Row; tile_height]], i: Size, shape: [F64], weights: [F64]) {
  require shape.size / lanes == stack.size, weights.size == shape.size, i < tile_height

  for at, edit rows in stack { rows[i] = products(row_at(weights, at), row_at(shape, at)) }
}

inline fn multiply_tile(stack: [[Row; tile_height]], first: [F64], second: [F64]) -> Row {
  require first.size / lanes == stack.size, second.size == first.size

  var sums = [[0.0; lanes]; lanes]
  for at, a in stack {
    b = [row_at(first, at), row_at(second, at)]
    for n in 0..lanes {
      add_products(edit sums[n], a[n / tile_width], b[n % tile_width])
    }
  }

  totals(sums)
}

inline fn row_at(values: [F64], at: Size) -> Row {
  var row = [0.0; lanes]
  for k in 0..lanes { row[k] = values[at * lanes + k] }
  row
}

inline fn products(a: Row, b: Row) -> Row {
  var row = [0.0; lanes]
  for k in 0..lanes { row[k] = a[k] * b[k] }
  row
}

inline fn add_products(edit sums: Row, a: Row, b: Row) {
  for k in 0..lanes { sums[k] = a[k].mul_add(b[k], sums[k]) }
}

inline fn add_row(edit sum: Row, row: Row) {
  for k in 0..lanes { sum[k] += row[k] }
}

inline fn total(row: Row) -> F64 {
  ((row[0] + row[1]) + (row[2] + row[3])) + ((row[4] + row[5]) + (row[6] + row[7]))
}

// The `total` of each row.
inline fn totals(rows: [Row; lanes]) -> Row {
  add_neighbors(
    add_neighbors(add_neighbors(rows[0], rows[1]), add_neighbors(rows[2], rows[3])),
    add_neighbors(add_neighbors(rows[4], rows[5]), add_neighbors(rows[6], rows[7])),
  )
}

inline fn add_neighbors(a: Row, b: Row) -> Row {
  var sums = [a[0], a[2], a[4], a[6], b[0], b[2], b[4], b[6]]
  add_row(edit sums, [a[1], a[3], a[5], a[7], b[1], b[3], b[5], b[7]])
  sums
}
