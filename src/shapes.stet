// Checks shapes and weights, and measures how alike two shapes are.

import parallel
import ./problem { Problem }
import ./vectors

// A similarity multiplies two squared lengths. Between these limits, that can't overflow or lose
// digits to underflow. A shape outside them is rescaled.
const min_safe_square = 1e-100
const max_safe_square = 1e100

// One natural way of vibrating, at one speed. The shape has the movement at each point, in any
// scale and with either sign.
pub data Mode { hertz: F64, shape: List<F64> }

// Weights that have been checked.
pub type Weights { pub readonly values: List<F64> }

pub fn Weights.new(weights: [F64]) -> Weights fails Problem {
  if weights.find_where(weight => not weight.is_finite() or weight < 0.0) is some(point) {
    fail :bad_weight(point)
  }

  if weights.all(weight => weight == 0.0) { fail :no_weight }
  Weights { values: weights }
}

// A shape that's ready to be compared, with its weighted squared length.
pub data Shape { movements: [F64], squared_length: F64 }

// What checking a mode found. Its shape is only copied if it had to be rescaled.
pub type Checked { squared_length: F64, rescaled: List<F64>? }

// Takes the mode that was checked.
pub fn Checked.shape(self, mode: Mode) -> Shape {
  movements = if @rescaled is some(values) { values[..] } else { mode.shape[..] }
  Shape { movements, squared_length: @squared_length }
}

// Checks every mode's shape. `then` is called while that shape is still in the cache.
pub fn check_each<T: Owned>(
  modes: [Mode],
  weights: Weights,
  then: pure fn(Mode, take Checked) -> T,
) -> List<T> fails Problem {
  point_count = weights.values.size
  if modes.find_where(mode => mode.shape.size != point_count) is some(index) {
    fail :wrong_size(index, modes[index].shape.size, point_count)
  }

  parallel.filled_by(modes.size, at => then(modes[at], check(modes[at].shape, at, weights)))
}

// How alike two shapes are, from 0 to 1.
pub fn similarity(before: Shape, after: Shape, weights: Weights) -> F64 {
  normalized(vectors.dot_product(before.movements, after.movements, weights.values), before, after)
}

// Item [i][j] is the similarity of before[i] and after[j].
pub fn similarities(before: [Shape], after: [Shape], weights: Weights) -> List<List<F64>> {
  var matrix =
    vectors.dot_products(before.map(a => a.movements), after.map(b => b.movements), weights.values)
  for i, edit row in matrix {
    for j, edit value in row { value = normalized(value, before[i], after[j]) }
  }

  matrix
}

// The same for modes that haven't been checked.
pub fn compare(before: [Mode], after: [Mode], weights: Weights) -> List<List<F64>> fails Problem {
  left = check_each(before, weights, (_, take checked) => checked)
  right = check_each(after, weights, (_, take checked) => checked)
  similarities(
    List.filled_by(before.size, i => left[i].shape(before[i])),
    List.filled_by(after.size, j => right[j].shape(after[j])),
    weights,
  )
}

fn normalized(dot: F64, a: Shape, b: Shape) -> F64 {
  // Rounding can take parallel shapes just over 1.
  min(dot * dot / (a.squared_length * b.squared_length), 1.0)
}

fn check(shape: [F64], mode: Size, weights: Weights) -> Checked fails Problem {
  // A bad or extreme shape shows in its length, so an ordinary one needs no second look.
  squared_length = vectors.dot_product(shape, shape, weights.values)
  if min_safe_square <= squared_length <= max_safe_square {
    return Checked { squared_length, rescaled: none }
  }

  if shape.find_where(movement => not movement.is_finite()) is some(point) {
    fail :bad_movement(mode, point)
  }

  rescaled = scaled_near_one(shape, weights.values) else fail :no_movement(mode)
  Checked { squared_length: vectors.dot_product(rescaled, rescaled, weights.values), rescaled }
}

// Scales a shape by a power of two, so that the largest term of its squared length is near 1. Only
// exponents are added, since the terms themselves may not fit in a float. Nor may a movement with
// no weight, so that becomes zero. Returns none if every term is zero.
fn scaled_near_one(shape: [F64], weights: [F64]) -> List<F64>? {
  var largest: Int? = none
  for point, weight in weights {
    if weight == 0.0 or shape[point] == 0.0 { continue }
    exponent = weight.frexp().1 + 2 * shape[point].frexp().1
    largest = max(largest else exponent, exponent)
  }

  shift = -(try largest) / 2
  List.filled_by(shape.size, point => if weights[point] == 0.0 {
    0.0
  } else {
    shape[point].ldexp(shift)
  })
}
