// Checks shapes and weights, and measures how alike two shapes are.

import ./problem { Problem }
import ./vectors { Row, Vector, lanes }

// A similarity multiplies two squared lengths. Between these limits, that can't overflow or lose
// digits to underflow. A shape outside them is rescaled.
const min_safe_square = 1e-100
const max_safe_square = 1e100

// The fewest movements that are worth handing to another core.
const min_job_size = 8192

// One natural way of vibrating, at one speed. The shape has the movement at each point, in any
// scale and with either sign.
pub data Mode { hertz: F64, shape: List<F64> }

// Shapes are multiplied by the square roots of the weights, so that a plain dot product of two of
// them is the weighted one.
pub type Weights { pub readonly roots: List<F64> }

pub fn Weights.new(weights: [F64]) -> Weights fails Problem {
  if weights.find_where(weight => not weight.is_finite() or weight < 0.0) is some(point) {
    fail :bad_weight(point)
  }

  if weights.all(weight => weight == 0.0) { fail :no_weight }
  Weights { roots: weights.map(weight => weight.sqrt()) }
}

// How many shapes to hand to a core at a time.
pub fn Weights.shapes_per_job(self) -> Size { min_job_size.ceil_div(@roots.size) }

pub fn check_sizes(modes: [Mode], weights: Weights) fails Problem {
  if modes.find_where(mode => mode.shape.size != weights.roots.size) is some(index) {
    fail :wrong_size(index, modes[index].shape.size, weights.roots.size)
  }
}

// Checks and weights the modes' shapes.
pub fn prepare(modes: [Mode], weights: Weights) -> List<Shape> fails Problem {
  check_sizes(modes, weights)
  var shapes = List.filled(modes.size, Shape.new())
  shapes.parallel_chunks(weights.shapes_per_job(), (first, edit job) => {
    for at, edit shape in job { _ = shape.load(modes[first + at].shape, first + at, weights) }
  })

  shapes
}

// A shape that has been checked and weighted.
pub type Shape { vector: Vector, pub readonly squared_length: F64, pub readonly was_rescaled: Bool }

// A Shape that's borrowed, to be compared with others.
pub type View { rows: [Row], squared_length: F64 }

// Room for a shape, which `load` fills.
pub fn Shape.new() -> Shape {
  Shape { vector: [], squared_length: 0.0, was_rescaled: false }
}

pub fn Shape.view(self) -> View { View { rows: @vector, squared_length: @squared_length } }

pub fn Shape.value_at(self, point: Size) -> F64 { @vector[point / lanes][point % lanes] }

// Replaces this shape with that of mode number `mode`. Returns its similarity to the partner, if
// there is one, which costs less now than after the movements have left the cache.
pub fn Shape.load(
  edit self,
  movements: [F64],
  mode: Size,
  weights: Weights,
  partner: View? = none,
) -> F64? fails Problem {
  rows: [Row] = partner?.rows else []
  @vector.grow_to(movements.size.ceil_div(lanes), [0.0; lanes])
  var (square, dot) = vectors.weigh(movements, weights.roots, rows, edit @vector)

  // A bad or extreme shape shows in its length, so an ordinary one needs no second look.
  @was_rescaled = not (min_safe_square <= square <= max_safe_square)
  if @was_rescaled {
    if movements.find_where(movement => not movement.is_finite()) is some(point) {
      fail :bad_movement(mode, point)
    }

    weighted = weighted_near_one(movements, weights.roots) else fail :no_movement(mode)
    (square, dot) = vectors.weigh(weighted, List.filled(weighted.size, 1.0), rows, edit @vector)
  }

  @squared_length = square
  similarity(try partner, @view(), dot)
}

// Item [i][j] is the similarity of before[i] to after[j], from 0 to 1.
pub fn similarities(before: [View], after: [View]) -> List<List<F64>> {
  row_count = before.first()?.rows.size else 0
  var matrix = vectors.dot_products(before.map(a => a.rows), after.map(b => b.rows), row_count)
  for i, edit row in matrix {
    for j, edit value in row { value = similarity(before[i], after[j], dot: value) }
  }

  matrix
}

fn similarity(a: View, b: View, dot: F64) -> F64 {
  // Rounding can take parallel shapes just over 1.
  min(dot * dot / (a.squared_length * b.squared_length), 1.0)
}

// Weights a shape, and scales it by a power of two so that its largest value is near 1. Exponents
// are added apart from the fractions, since the products themselves may not fit in a float.
// Returns none if every product is zero.
fn weighted_near_one(shape: [F64], roots: [F64]) -> List<F64>? {
  products = List.filled_by(roots.size, point => {
    (movement, movement_exponent) = shape[point].frexp()
    (root, root_exponent) = roots[point].frexp()
    (movement * root, movement_exponent + root_exponent)
  })

  nonzero = products.filter(((fraction, _)) => fraction != 0.0)
  largest = try nonzero.map(((_, exponent)) => exponent).max()
  products.map(((fraction, exponent)) => fraction.ldexp(exponent - largest))
}
