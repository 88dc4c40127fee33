// Checks shapes and weights, and measures how alike two shapes are.

import ./problem { Problem }
import ./vectors { Vector, lanes }

// A similarity multiplies two squared lengths. Between these limits, that can't overflow or lose
// digits to underflow. A shape outside them is rescaled.
const min_safe_square = 1e-100
const max_safe_square = 1e100

// The fewest movements that are worth handing to another core.
const min_job_size = 8192

// One natural way of vibrating, at one speed. The shape has the movement at each point, in any
// scale and with either sign.
pub data Mode { hertz: F64, shape: List<F64> }

// Shapes are multiplied by the square roots of the weights, so that a plain dot product of two of
// them is the weighted one.
pub type Weights { roots: List<F64> }

pub fn Weights.new(weights: [F64]) -> Weights fails Problem {
  if weights.find_where(weight => not weight.is_finite() or weight < 0.0) is some(point) {
    fail :bad_weight(point)
  }

  if weights.all(weight => weight == 0.0) { fail :no_weight }
  Weights { roots: weights.map(weight => weight.sqrt()) }
}

// A shape that has been checked and weighted.
pub type Shape { vector: Vector = [], squared_length: F64 = 0.0 }

// Checks and weights the modes' shapes. The result is written over `spare`, since allocating its
// memory afresh takes as long as filling it.
pub fn prepare(modes: [Mode], weights: Weights, take spare: List<Shape> = []) -> List<Shape>
    fails Problem {
  point_count = weights.roots.size
  if modes.find_where(mode => mode.shape.size != point_count) is some(index) {
    fail :wrong_size(index, modes[index].shape.size, point_count)
  }

  spare.truncate(modes.size)
  spare.grow_to(modes.size, Shape {})
  spare.parallel_chunks(min_job_size.ceil_div(point_count), (first, edit job) => {
    for at, edit shape in job { shape.load(modes[first + at].shape, first + at, weights) }
  })

  spare
}

// Item [i][j] is the similarity of before[i] to after[j], from 0 to 1.
pub fn similarities(before: [Shape], after: [Shape]) -> List<List<F64>> {
  row_count = before.first()?.vector.size else 0
  var matrix =
    vectors.dot_products(before.map(a => a.vector[..]), after.map(b => b.vector[..]), row_count)
  for i, edit row in matrix {
    for j, edit value in row { value = similarity(before[i], after[j], dot: value) }
  }

  matrix
}

fn similarity(a: Shape, b: Shape, dot: F64) -> F64 {
  // Rounding can take parallel shapes just over 1.
  min(dot * dot / (a.squared_length * b.squared_length), 1.0)
}

fn Shape.load(edit self, movements: [F64], mode: Size, weights: Weights) fails Problem {
  @vector.grow_to(movements.size.ceil_div(lanes), [0.0; lanes])
  @squared_length = vectors.weigh(movements, weights.roots, edit @vector)

  // A bad or extreme shape shows in its length, so an ordinary one needs no second look.
  if min_safe_square <= @squared_length <= max_safe_square { return }
  if movements.find_where(movement => not movement.is_finite()) is some(point) {
    fail :bad_movement(mode, point)
  }

  weighted = weighted_near_one(movements, weights.roots) else fail :no_movement(mode)
  @squared_length = vectors.weigh(weighted, List.filled(weighted.size, 1.0), edit @vector)
}

// Weights a shape, and scales it by a power of two so that its largest value is near 1. Exponents
// are added apart from the fractions, since the products themselves may not fit in a float.
// Returns none if every product is zero.
fn weighted_near_one(shape: [F64], roots: [F64]) -> List<F64>? {
  products = List.filled_by(roots.size, point => {
    (movement, movement_exponent) = shape[point].frexp()
    (root, root_exponent) = roots[point].frexp()
    (movement * root, movement_exponent + root_exponent)
  })

  nonzero = products.filter(((fraction, _)) => fraction != 0.0)
  largest = try nonzero.map(((_, exponent)) => exponent).max()
  products.map(((fraction, exponent)) => fraction.ldexp(exponent - largest))
}
