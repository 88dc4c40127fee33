// Measures how much of a shape is in a group's span, which is every mix of the group's shapes.
//
// A span is given *axes* that are at right angles, and a shape's share in it is the sum of its
// similarities to them. The first axis is the group's first shape, so a share in a group of one is
// just a similarity. Each further axis is what a later shape adds to the axes before it.
//
// Solving for shares from the shapes' dot products would save making the axes. But that loses twice
// as many digits where a group's shapes are alike, which can end a track at a high threshold.

import parallel
import ./shapes { Shape, Similarity, Weights }
import ./vectors

// A shape is left out of a span if its share in the shapes before it is above this.
const max_kept_share = 0.9999

// A shape, and the number of its group.
pub data Member { group: Size, shape: Shape }

// How alike two modes are. Their `share` is the greater of each one's share in the other's group.
pub data Likeness { similarity: Similarity, share: Similarity }

// A further axis of the group whose first member is at `first`.
type Axis { first: Size, movements: List<F64>, squared_length: F64 }

// Item [i][j] is for before[i] and after[j]. Each list has whole groups, in the order supplied.
pub fn compare(before: [Member], after: [Member], weights: Weights) -> List<List<Likeness>> {
  proved require are_ready(before, weights), are_ready(after, weights)

  (left, right) = (before.map(member => member.shape), after.map(member => member.shape))
  table = shapes.Table.new(left, right, weights)
  rows = List.filled_by(before.size, i => List.filled_by(after.size, j => table.at(i, j)))
  columns = List.filled_by(after.size, j => rows.map(row => row[j]))

  in_before = shares_in(before, right, rows, weights)
  in_after = shares_in(after, left, columns, weights)
  List.filled_by(before.size, i => List.filled_by(after.size, j => {
    Likeness { similarity: rows[i][j], share: max(in_before[i][j], in_after[j][i]) }
  }))
}

// Item [i][j] is the share of others[j] in the group of members[i]. `sums` starts as their
// similarities.
fn shares_in(
  members: [Member],
  others: [Shape],
  take sums: List<List<Similarity>>,
  weights: Weights,
) -> List<List<Similarity>> {
  firsts = members.map(member => first_of(member.group, members))
  found = parallel.filled_by(members.size, at => {
    if firsts[at] == at { further_axes(members, at, weights) } else { List<Axis>() }
  })

  var axes = List<Axis>()
  for each in take found { axes.append(each) }

  directions = axes.map(axis => axis.shape())
  table = shapes.Table.new(directions, others, weights)
  for at, axis in axes {
    // Rounding can take a share just over 1.
    for j, edit sum in sums[axis.first] { sum = min(sum + table.at(at, j), 1.0) }
  }

  firsts.map(first => sums[first])
}

fn first_of(group: Size, members: [Member]) -> Size {
  members.find_where(member => member.group == group) else never
}

// This is the Gram-Schmidt process.
simd fn further_axes(members: [Member], first: Size, weights: Weights) -> List<Axis> {
  var axes = List<Axis>()
  for Member { group, shape } in members[first + 1..] {
    if group != members[first].group { continue }

    var axis = Axis { first, movements: shape.movements, squared_length: shape.squared_length }
    axis.straighten(members[first].shape, axes, weights)
    share = 1.0 - axis.squared_length / shape.squared_length
    if share > max_kept_share { continue }

    // If most of it was taken away, rounding has left the rest askew. A second pass mends that.
    if share > 0.5 { axis.straighten(members[first].shape, axes, weights) }
    axes.push(axis)
  }

  axes
}

// Leaves only what's at right angles to the axes so far.
inline fn Axis.straighten(edit self, first: Shape, further: [Axis], weights: Weights) {
  take_away(edit @movements, first, weights.values)
  for axis in further { take_away(edit @movements, axis.shape(), weights.values) }
  @squared_length = vectors.dot_product(@movements, @movements, weights.values)
}

// Takes away the part of `movements` that's along an axis. A movement with no weight could
// overflow, so it becomes zero.
inline fn take_away(edit movements: [F64], axis: Shape, weights: [F64]) {
  require movements.size == weights.size, axis.movements.size == weights.size

  along = vectors.dot_product(movements, axis.movements, weights) / axis.squared_length
  for point, weight in weights {
    rest = movements[point] - along * axis.movements[point]
    movements[point] = if weight == 0.0 { 0.0 } else { rest }
  }
}

fn Axis.shape(self) -> Shape {
  Shape { movements: @movements, squared_length: @squared_length }
}

pub spec fn are_ready(members: [Member], weights: Weights) -> Bool {
  every member in members { shapes.is_ready(member.shape, weights) }
}
