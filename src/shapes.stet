// Checks shapes and weights, and measures how alike two shapes are.

import parallel
import ./problem { Problem }
import ./vectors

// A similarity multiplies two squared lengths. Between these limits, that can't overflow or lose
// digits to underflow. A shape outside them is rescaled.
const min_safe_square = 1e-100
const max_safe_square = 1e100

// Fewer movements than this aren't worth sharing among cores.
const min_parallel_size = 4096

// One natural way of vibrating, at one speed. The shape has the movement at each point, in any
// scale and with either sign.
pub data Mode { hertz: F64, shape: List<F64> }

// Weights that have been checked.
pub type Weights { pub readonly values: List<F64> }

pub fn Weights.new(weights: [F64]) -> Weights fails Problem {
  if weights.find_where(weight => not weight.is_finite() or weight < 0.0) is some(point) {
    fail :bad_weight(point)
  }

  if weights.all(weight => weight == 0.0) { fail :no_weight }
  Weights { values: weights }
}

// A shape that's ready to be compared, with its weighted squared length.
pub data Shape { movements: [F64], squared_length: F64 }

// What checking a mode found. Its shape is only copied if it had to be rescaled.
pub type Checked { squared_length: F64, rescaled: List<F64>? }

// Takes the mode that was checked.
pub fn Checked.shape(self, mode: Mode) -> Shape {
  movements = if @rescaled is some(values) { values[..] } else { mode.shape[..] }
  Shape { movements, squared_length: @squared_length }
}

// Checks every mode's shape. `then` is called while that shape is still in the cache.
pub fn check_each<T: Owned>(
  modes: [Mode],
  weights: Weights,
  then: pure fn(Mode, take Checked) -> T,
) -> List<T> fails Problem {
  point_count = weights.values.size
  if modes.find_where(mode => mode.shape.size != point_count) is some(index) {
    fail :wrong_size(index, modes[index].shape.size, point_count)
  }

  if modes.size * point_count < min_parallel_size {
    List.filled_by(modes.size, at => then(modes[at], check(modes[at].shape, at, weights)))
  } else {
    parallel.filled_by(modes.size, at => then(modes[at], check(modes[at].shape, at, weights)))
  }
}

pub fn check_all(modes: [Mode], weights: Weights) -> List<Checked> fails Problem {
  check_each(modes, weights, (_, take checked) => checked)
}

// The shapes of modes that have been checked.
pub fn of(modes: [Mode], checked: [Checked]) -> List<Shape> {
  List.filled_by(modes.size, at => checked[at].shape(modes[at]))
}

// How alike two shapes are, from 0 to 1.
pub fn similarity(before: Shape, after: Shape, weights: Weights) -> F64 {
  normalized(vectors.dot_product(before.movements, after.movements, weights.values), before, after)
}

// Passes `visit` each i, each j and the similarity of before[i] and after[j], in order.
pub fn each_similarity(
  before: [Shape],
  after: [Shape],
  weights: Weights,
  visit: fn(Size, Size, F64),
) {
  dots =
    vectors.Table.new(before.map(a => a.movements), after.map(b => b.movements), weights.values)
  for i, a in before {
    for j, b in after { visit(i, j, normalized(dots.at(i, j), a, b)) }
  }
}

// Item [i][j] is the similarity of before[i] and after[j].
pub fn compare(before: [Mode], after: [Mode], weights: Weights) -> List<List<F64>> fails Problem {
  (left, right) = (check_all(before, weights), check_all(after, weights))
  var matrix = before.map(_ => List.filled(after.size, 0.0))
  each_similarity(of(before, left), of(after, right), weights, (i, j, value) => {
    matrix[i][j] = value
  })

  matrix
}

fn normalized(dot: F64, a: Shape, b: Shape) -> F64 {
  // Rounding can take parallel shapes just over 1.
  min(dot * dot / (a.squared_length * b.squared_length), 1.0)
}

fn check(shape: [F64], mode: Size, weights: Weights) -> Checked fails Problem {
  // A bad or extreme shape shows in its length, so an ordinary one needs no second look.
  squared_length = vectors.dot_product(shape, shape, weights.values)
  if min_safe_square <= squared_length <= max_safe_square {
    return Checked { squared_length, rescaled: none }
  }

  if shape.find_where(movement => not movement.is_finite()) is some(point) {
    fail :bad_movement(mode, point)
  }

  rescaled = scaled_near_one(shape, weights.values) else fail :no_movement(mode)
  Checked { squared_length: vectors.dot_product(rescaled, rescaled, weights.values), rescaled }
}

// Scales a shape by a power of two, so that the largest term of its squared length is near 1. Only
// exponents are added, since the terms themselves may not fit in a float. Nor may a movement with
// no weight, so that becomes zero. Returns none if every term is zero.
fn scaled_near_one(shape: [F64], weights: [F64]) -> List<F64>? {
  var largest: Int? = none
  for point, weight in weights {
    if weight == 0.0 or shape[point] == 0.0 { continue }
    exponent = weight.frexp().1 + 2 * shape[point].frexp().1
    largest = max(largest else exponent, exponent)
  }

  shift = -(try largest) / 2
  List.filled_by(shape.size, point => if weights[point] == 0.0 {
    0.0
  } else {
    shape[point].ldexp(shift)
  })
}
