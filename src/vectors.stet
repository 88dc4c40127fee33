// The vector code: weighting shapes, and their dot products.
//
// Every sum here is added up in the same order: lane by lane through a block, then across the
// lanes, and then block by block. So a result doesn't depend on how wide the processor's vectors
// are, on how many cores it has, or on a shape's place in its list.

import parallel

pub const lanes = 8

// The rows in a block. Those of one tile fit in a 32 KB cache, and short sums gather less rounding
// error than one long one.
const block_size = 64

// A tile is this many dot products that are summed together, so that each row that's loaded is used
// more than once.
const tile_height = 4
const tile_width = 2

// The blocks are shared among the cores in up to this many parts.
const max_parts = 16

// The fewest products of rows that are worth handing to another core.
const min_part_work = 16_384

// How far ahead to ask for rows that have to come from memory.
const prefetch_rows = 32

// Eight points in a row.
pub type Row = [F64; lanes]

// A value for each point. The last row's spare lanes are zero.
pub type Vector = List<Row>

// Sets `out` to the products of `shape` and `roots`. Returns its dot products with itself and with
// `partner`, which may be empty.
pub simd fn weigh(shape: [F64], roots: [F64], partner: [Row], edit out: [Row]) -> (F64, F64) {
  require roots.size == shape.size, out.size == shape.size.ceil_div(lanes)

  full_rows = shape.size / lanes
  var square = 0.0, dot = 0.0
  for from in 0..out.size by block_size {
    to = min(from + block_size, out.size)
    var squares = [0.0; lanes], dots = [0.0; lanes]
    for at in from..min(to, full_rows) {
      shape.prefetch((at + prefetch_rows) * lanes)
      partner.prefetch(at + prefetch_rows)
      out.prefetch(at + prefetch_rows)

      var row = [0.0; lanes]
      for k in 0..lanes { row[k] = shape[at * lanes + k] * roots[at * lanes + k] }
      add_products(edit squares, row, row)
      if at < partner.size { add_products(edit dots, row, partner[at]) }
      out[at] = row
    }

    if to > full_rows {
      row = short_row(shape[full_rows * lanes..], roots[full_rows * lanes..])
      add_products(edit squares, row, row)
      if full_rows < partner.size { add_products(edit dots, row, partner[full_rows]) }
      out[full_rows] = row
    }

    square += total(squares)
    dot += total(dots)
  }

  (square, dot)
}

fn short_row(shape: [F64], roots: [F64]) -> Row {
  var row = [0.0; lanes]
  for k, movement in shape { row[k] = movement * roots[k] }
  row
}

// Item [i][j] is the dot product of left[i] and right[j]. Each vector has `row_count` rows.
pub fn dot_products(left: [[Row]], right: [[Row]], row_count: Size) -> List<List<F64>> {
  across = right.size.ceil_div(tile_width)
  block_count = row_count.ceil_div(block_size)
  parts = min(left.size * right.size * row_count / min_part_work, block_count).clamp(1, max_parts)
  tiles = parallel.fold(
    block_count,
    parts,
    List.filled(left.size.ceil_div(tile_height) * across, [0.0; lanes]),
    (edit sums, block) => {
      from = block * block_size
      add_block(edit sums, left, right, from, min(from + block_size, row_count))
    },
    (edit sums, take part) => {
      for at, tile in part { add_row(edit sums[at], tile) }
    },
  )

  List.filled_by(left.size, i => {
    List.filled_by(right.size, j => {
      tiles[i / tile_height * across + j / tile_width][
        i % tile_height * tile_width + j % tile_width
      ]
    })
  })
}

// A tile that overhangs the end of a list repeats its last vector.
simd fn add_block(edit tiles: [Row], left: [[Row]], right: [[Row]], from: Size, to: Size) {
  var at: Size = 0
  for top in 0..left.size by tile_height {
    var a = [left[top][from..to]; tile_height]
    for i in 1..tile_height { a[i] = left[min(top + i, left.size - 1)][from..to] }
    for side in 0..right.size by tile_width {
      b = [right[side][from..to], right[min(side + 1, right.size - 1)][from..to]]
      add_row(edit tiles[at], multiply(a[0], a[1], a[2], a[3], b[0], b[1]))
      at += 1
    }
  }
}

// Returns a tile: the dot product of each `a` with each `b`.
inline fn multiply(a0: [Row], a1: [Row], a2: [Row], a3: [Row], b0: [Row], b1: [Row]) -> Row {
  require a1.size == a0.size, a2.size == a0.size, a3.size == a0.size
  require b0.size == a0.size, b1.size == a0.size

  var sums = [[0.0; lanes]; lanes]
  for at in 0..a0.size {
    a = [a0[at], a1[at], a2[at], a3[at]]
    b = [b0[at], b1[at]]
    for n in 0..lanes {
      add_products(edit sums[n], a[n / tile_width], b[n % tile_width])
    }
  }

  totals(sums)
}

inline fn add_products(edit sums: Row, a: Row, b: Row) {
  for k in 0..lanes { sums[k] = a[k].mul_add(b[k], sums[k]) }
}

inline fn add_row(edit sum: Row, row: Row) {
  for k in 0..lanes { sum[k] += row[k] }
}

inline fn total(row: Row) -> F64 {
  ((row[0] + row[1]) + (row[2] + row[3])) + ((row[4] + row[5]) + (row[6] + row[7]))
}

// The `total` of each row.
inline fn totals(rows: [Row; lanes]) -> Row {
  add_neighbors(
    add_neighbors(add_neighbors(rows[0], rows[1]), add_neighbors(rows[2], rows[3])),
    add_neighbors(add_neighbors(rows[4], rows[5]), add_neighbors(rows[6], rows[7])),
  )
}

inline fn add_neighbors(a: Row, b: Row) -> Row {
  var sums = [a[0], a[2], a[4], a[6], b[0], b[2], b[4], b[6]]
  add_row(edit sums, [a[1], a[3], a[5], a[7], b[1], b[3], b[5], b[7]])
  sums
}
