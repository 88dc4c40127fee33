// The vector code: dot products of shapes, eight by eight.
//
// A panel holds eight shapes side by side, with one Row for each point and one shape in each lane.
// Lanes are never added to each other, so a result doesn't depend on which lane a shape is in, or
// on how wide the processor's vectors are.

import parallel

pub const lanes = 8

// Points are summed a block at a time. Two panels' blocks fit in a 32 KB cache, and short sums
// gather less rounding error than one long one.
const block_size = 256

// The blocks are shared among the cores in this many parts. It's fixed so that the order of the
// additions, and so every bit of the answer, is the same on any number of cores.
const parts = 8

pub type Row = [F64; lanes]
pub type Panel = List<Row>

// Item [i][j] is the dot product of one panel's lane i and another's lane j.
pub type Tile = [Row; lanes]

const zero_tile: Tile = [[0.0; lanes]; lanes]

// Returns each lane's dot product with itself.
pub simd fn squared_lengths(panel: [Row]) -> Row {
  var totals = [0.0; lanes]
  for block in panel.chunks(block_size) {
    var sums = [0.0; lanes]
    for row in block {
      for k in 0..lanes { sums[k] = row[k].mul_add(row[k], sums[k]) }
    }

    for k in 0..lanes { totals[k] += sums[k] }
  }

  totals
}

// Returns a tile for each pair of panels. That of left[p] and right[q] is at p * right.size + q.
pub fn dot_products(left: [Panel], right: [Panel], point_count: Size) -> List<Tile> {
  require left.all(panel => panel.size == point_count)
  require right.all(panel => panel.size == point_count)

  parallel.fold(
    point_count.ceil_div(block_size),
    parts,
    List.filled(left.size * right.size, zero_tile),
    (edit tiles, block) => {
      from = block * block_size
      add_block(edit tiles, left, right, from, min(from + block_size, point_count))
    },
    (edit tiles, take part) => {
      for at, tile in part { add_tile(edit tiles[at], tile) }
    },
  )
}

simd fn add_block(edit tiles: [Tile], left: [Panel], right: [Panel], from: Size, to: Size) {
  for p, a in left {
    for q, b in right {
      add_tile(edit tiles[p * right.size + q], multiply(a[from..to], b[from..to]))
    }
  }
}

inline fn multiply(a: [Row], b: [Row]) -> Tile {
  require a.size == b.size

  var sums = [[0.0; lanes]; lanes]
  for point in 0..a.size {
    for i in 0..lanes {
      for j in 0..lanes { sums[i][j] = a[point][i].mul_add(b[point][j], sums[i][j]) }
    }
  }

  sums
}

inline fn add_tile(edit total: Tile, tile: Tile) {
  for i in 0..lanes {
    for j in 0..lanes { total[i][j] += tile[i][j] }
  }
}
