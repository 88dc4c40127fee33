// Measures how much of a shape is in a group's span, which is every mix of the group's shapes.
//
// A span is given *axes* that are at right angles, and a shape's share in it is the sum of its
// similarities to them. The first axis is the group's first shape, so a share in a group of one is
// just a similarity. Each further axis is what a later shape adds to the axes before it.
//
// Solving for shares from the shapes' dot products would save making the axes. But that loses twice
// as many digits where a group's shapes are alike, which can end a track at a high threshold.

import parallel
import ./shapes { Shape, Similarity, Weights, similarities }
import ./storage { StoredShape }
import ./vectors

// A shape is left out of a span if its share in the shapes before it is above this.
const max_kept_share = 0.9999

// A shape, and the number of its group.
pub data Member { group: Size, shape: Shape }

// How alike two modes are. Their `share` is the greater of each one's share in the other's group.
pub data Likeness { similarity: Similarity, share: Similarity }

type Matrix = List<List<F64>>

// A further axis of the group whose first member is at `first`.
type Axis { first: Size, direction: StoredShape }

// The spans of some groups. firsts[i] is the place of the first member of member i's group.
type Spans { firsts: List<Size>, axes: List<Axis> }
  claim every first in @firsts { first < @firsts.size }
  claim every axis in @axes { axis.first < @firsts.size }

// Item [i][j] is for before[i] and after[j]. Each list has whole groups, in the order supplied.
pub fn compare(before: [Member], after: [Member], weights: Weights) -> List<List<Likeness>> {
  proved require are_ready(before, weights), are_ready(after, weights)
  claim never panics except [shapes.not_a_number]
  claim result.size == before.size and every i, row in result {
    row.size == after.size and every j, pair in row {
      identical(
        pair.similarity,
        shapes.formula(before[i].shape.movements, after[j].shape.movements, weights.values),
      )
    }
  }

  (left, right) = (before.map(member => member.shape), after.map(member => member.shape))
  (earlier, later) = (Spans.new(before, weights), Spans.new(after, weights))
  rows = similarities(left, right, weights)
  columns = transposed(rows, after.size)
  in_before = earlier.shares(rows, similarities(earlier.shapes(), right, weights), after.size)
  in_after = later.shares(columns, similarities(later.shapes(), left, weights), before.size)
  combine(rows, in_before, in_after)
}

fn combine(rows: Matrix, in_before: Matrix, in_after: Matrix) -> List<List<Likeness>> {
  proved require has_fractions(rows, rows.size, in_after.size)
  proved require has_fractions(in_before, rows.size, in_after.size),
    has_fractions(in_after, in_after.size, rows.size)

  List.filled_by(rows.size, i => List.filled_by(in_after.size, j => {
    Likeness { similarity: rows[i][j], share: max(in_before[i][j], in_after[j][i]) }
  }))
}

fn transposed(rows: Matrix, width: Size) -> Matrix {
  proved require has_fractions(rows, rows.size, width)
  claim has_fractions(result, width, rows.size)

  List.filled_by(width, j => rows.map(row => row[j]))
}

fn Spans.new(members: [Member], weights: Weights) -> Spans {
  proved require are_ready(members, weights)
  claim result.firsts.size == members.size and are_axes(result.axes, members.size, weights)

  firsts = members.map(member => first_of(member.group, members))
  found = parallel.filled_by(members.size, at => {
    if firsts[at] == at { further_axes(members, at, weights) } else { List<Axis>() }
  })

  var axes = List<Axis>()
  for each in take found { axes.append(each) }
  Spans { firsts, axes }
}

// Item [i][j] is the share of some shape j in member i's group, given its similarities to the
// members and to the further axes.
fn Spans.shares(self, to_members: Matrix, to_axes: Matrix, width: Size) -> Matrix {
  proved require has_fractions(to_members, @firsts.size, width),
    has_fractions(to_axes, @axes.size, width)
  claim has_fractions(result, @firsts.size, width)

  var sums = copy to_members
  for at, axis in @axes {
    for j in 0..width {
      invariant has_fractions(sums, @firsts.size, width)

      // Rounding can take a share just over 1.
      sums[axis.first][j] = min(sums[axis.first][j] + to_axes[at][j], 1.0)
    }
  }

  @firsts.map(first => sums[first])
}

fn Spans.shapes(self) -> List<Shape> { @axes.map(axis => axis.direction.shape()) }

fn first_of(group: Size, members: [Member]) -> Size {
  proved require any member in members { member.group == group }

  members.find_where(member => member.group == group) else never
}

// This is the Gram-Schmidt process.
simd fn further_axes(members: [Member], first: Size, weights: Weights) -> List<Axis> {
  proved require first < members.size, are_ready(members, weights)
  claim are_axes(result, members.size, weights)

  var axes = List<Axis>()
  for Member { group, shape } in members[first + 1..] {
    if group != members[first].group { continue }

    var direction = StoredShape.new(shape)
    straighten(edit direction, members[first].shape, axes, weights)
    share = 1.0 - direction.squared_length / shape.squared_length
    if share > max_kept_share { continue }

    // If most of it was taken away, rounding has left the rest askew. A second pass mends that.
    if share > 0.5 {
      straighten(edit direction, members[first].shape, axes, weights)
    }

    axes.push(Axis { first, direction })
  }

  axes
}

// Leaves only what's at right angles to the axes so far.
inline fn straighten(edit direction: StoredShape, first: Shape, further: [Axis], weights: Weights) {
  proved require direction.movements.size == weights.values.size, shapes.is_ready(first, weights)
  proved require every axis in further { shapes.is_ready(axis.direction.shape(), weights) }
  claim shapes.is_ready(direction.shape(), weights)

  take_away(edit direction.movements, first, weights.values)
  for axis in further {
    take_away(edit direction.movements, axis.direction.shape(), weights.values)
  }

  direction.squared_length =
    vectors.dot_product(direction.movements, direction.movements, weights.values)
}

// Takes away the part of `movements` that's along an axis. A movement with no weight could
// overflow, so it becomes zero.
inline fn take_away(edit movements: [F64], axis: Shape, weights: [F64]) {
  require movements.size == weights.size, axis.movements.size == weights.size

  along = vectors.dot_product(movements, axis.movements, weights) / axis.squared_length
  for point, weight in weights {
    rest = movements[point] - along * axis.movements[point]
    movements[point] = if weight == 0.0 { 0.0 } else { rest }
  }
}

pub spec fn are_ready(members: [Member], weights: Weights) -> Bool {
  every member in members { shapes.is_ready(member.shape, weights) }
}

spec fn are_axes(axes: [Axis], member_count: Int, weights: Weights) -> Bool {
  every axis in axes {
    axis.first < member_count and shapes.is_ready(axis.direction.shape(), weights)
  }
}

// Whether a matrix has this size, and each item is from 0 to 1.
spec fn has_fractions(matrix: [List<F64>], height: Int, width: Int) -> Bool {
  matrix.size == height and every row in matrix {
    row.size == width and every value in row { 0.0 <= value <= 1.0 }
  }
}
