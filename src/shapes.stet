// Checks shapes and weights, and measures how alike two shapes are.

import parallel
import ./problem { Problem }
import ./vectors

// A similarity multiplies two squared lengths. Between these limits, that can't overflow or lose
// digits to underflow. A shape outside them is rescaled.
const min_safe_square = 1e-100
const max_safe_square = 1e100

// Fewer movements than this aren't worth sharing among cores.
const min_parallel_size = 4096

// One natural way of vibrating, at one speed. The shape has the movement at each point, in any
// scale and with either sign.
pub data Mode { hertz: F64, shape: List<F64> }

pub type Similarity = F64 where 0.0 <= it <= 1.0

// Weights that have been checked.
pub type Weights { pub readonly values: List<F64> }

pub fn Weights.new(weights: [F64]) -> Weights fails Problem {
  claim succeeds == are_good_weights(weights)
  claim if succeeds { identical(result.values, weights) }
  claim if fails :bad_weight(point) { point < weights.size and not is_quantity(weights[point]) }

  if weights.find_where(weight => not weight.is_finite() or weight < 0.0) is some(point) {
    fail :bad_weight(point)
  }

  if weights.all(weight => weight == 0.0) { fail :no_weight }
  Weights { values: weights }
}

// A shape that's ready to be compared, with its weighted squared length.
pub data Shape { movements: [F64], squared_length: F64 }

// What checking a mode found. Its shape is only copied if it had to be rescaled.
pub type Checked { squared_length: F64, rescaled: List<F64>? }

// Takes the mode that was checked.
pub fn Checked.shape(self, mode: Mode) -> Shape {
  movements = if @rescaled is some(values) { values[..] } else { mode.shape[..] }
  Shape { movements, squared_length: @squared_length }
}

pub fn check_sizes(modes: [Mode], weights: Weights) fails Problem {
  claim if succeeds {
    every mode in modes { mode.shape.size == weights.values.size }
  }

  claim if fails problem { is_fault_of(problem, modes, weights.values) }

  point_count = weights.values.size
  if modes.find_where(mode => mode.shape.size != point_count) is some(index) {
    fail :wrong_size(index, modes[index].shape.size, point_count)
  }
}

pub fn is_worth_sharing(shape_count: Size, weights: Weights) -> Bool {
  i128(shape_count) * weights.values.size >= min_parallel_size
}

pub fn check_all(modes: [Mode], weights: Weights) -> List<Checked> fails Problem {
  claim if succeeds { are_checked(result, modes, weights) }
  claim if fails problem { is_fault_of(problem, modes, weights.values) }

  check_sizes(modes, weights)
  if is_worth_sharing(modes.size, weights) {
    parallel.filled_by(modes.size, at => check(modes[at], at, weights))
  } else {
    List.filled_by(modes.size, at => check(modes[at], at, weights))
  }
}

// The shapes of modes that have been checked.
pub fn of(modes: [Mode], checked: [Checked]) -> List<Shape> {
  require checked.size == modes.size
  claim result.size == modes.size
  claim every at, shape in result { identical(shape, checked[at].shape(modes[at])) }

  List.filled_by(modes.size, at => checked[at].shape(modes[at]))
}

// How alike two shapes are. This is none where a Table would panic.
pub fn similarity(before: Shape, after: Shape, weights: Weights) -> Similarity? {
  proved require is_ready(before, weights), is_ready(after, weights)
  claim if result is some(value) {
    identical(value, formula(before.movements, after.movements, weights.values))
  }

  normalized(vectors.dot_product(before.movements, after.movements, weights.values), before, after)
}

// The similarities of some shapes to some others.
pub type Table { pub readonly before: [Shape], pub readonly after: [Shape], dots: vectors.Table }
  claim are_listed(@before, @dots.left, @dots.weights)
  claim are_listed(@after, @dots.right, @dots.weights)

pub fn Table.new(before: [Shape], after: [Shape], weights: Weights) -> Table {
  proved require every shape in before { is_ready(shape, weights) }
  proved require every shape in after { is_ready(shape, weights) }
  claim identical(result.before, before) and identical(result.after, after)
  claim identical(result.weights(), weights.values)

  (left, right) = (before.map(a => a.movements), after.map(b => b.movements))
  Table { before, after, dots: vectors.Table.new(left, right, weights.values) }
}

pub inline fn Table.at(self, i: Size, j: Size) -> Similarity {
  require i < @before.size, j < @after.size
  claim identical(result, formula(@before[i].movements, @after[j].movements, @weights()))

  normalized(@dots.at(i, j), @before[i], @after[j]) else not_a_number()
}

pub spec fn Table.weights(self) -> [F64] { @dots.weights }

// Item [i][j] is the similarity of before[i] and after[j]. The items are plain F64s, so that the
// package can hand them to its caller without a copy.
pub fn similarities(before: [Shape], after: [Shape], weights: Weights) -> List<List<F64>> {
  proved require every shape in before { is_ready(shape, weights) }
  proved require every shape in after { is_ready(shape, weights) }
  claim never panics except [not_a_number]
  claim result.size == before.size and every i, row in result {
    row.size == after.size and every j, value in row {
      0.0 <= value <= 1.0
        and identical(value, formula(before[i].movements, after[j].movements, weights.values))
    }
  }

  table = Table.new(before, after, weights)
  List.filled_by(before.size, i => List.filled_by(after.size, j => F64(table.at(i, j))))
}

// Rounding can take parallel shapes just over 1.
inline fn normalized(dot: F64, a: Shape, b: Shape) -> Similarity? {
  Similarity.of(min(dot * dot / (a.squared_length * b.squared_length), 1.0))
}

// The package's only panic. The safe squares above rule it out, but that rests on how long sums
// round, which is only tested.
pub fn not_a_number() -> never {
  panic("the sums of checked shapes are finite, and their lengths positive")
}

pub fn check(mode: Mode, number: Size, weights: Weights) -> Checked fails Problem {
  require mode.shape.size == weights.values.size
  claim if succeeds { is_shape_of(result.shape(mode), mode, weights) }
  claim if fails problem { is_bad_shape(problem, mode.shape, number, weights.values) }

  // A bad or extreme shape shows in its length, so an ordinary one needs no second look.
  shape = mode.shape[..]
  squared_length = vectors.dot_product(shape, shape, weights.values)
  if min_safe_square <= squared_length <= max_safe_square {
    return Checked { squared_length, rescaled: none }
  }

  if shape.find_where(movement => not movement.is_finite()) is some(point) {
    fail :bad_movement(number, point)
  }

  rescaled = scaled_near_one(shape, weights.values) else fail :no_movement(number)
  Checked { squared_length: vectors.dot_product(rescaled, rescaled, weights.values), rescaled }
}

// Scales a shape by a power of two, so that the largest term of its squared length is near 1. Only
// exponents are added, since the terms themselves may not fit in a float. Nor may a movement with
// no weight, so that becomes zero. Returns none if every term is zero.
fn scaled_near_one(shape: [F64], weights: [F64]) -> List<F64>? {
  require shape.size == weights.size
  claim never panics
  claim (result is none) == is_still(shape, weights)
  claim if result is some(scaled) { scaled.size == shape.size }

  var largest: Int? = none
  for point, weight in weights {
    if weight == 0.0 or shape[point] == 0.0 { continue }
    exponent = weight.frexp().1 + 2 * shape[point].frexp().1
    largest = max(largest else exponent, exponent)
  }

  shift = -(try largest) / 2
  List.filled_by(shape.size, point => if weights[point] == 0.0 {
    0.0
  } else {
    shape[point].ldexp(shift)
  })
}

// The weighted modal assurance criterion.
pub spec fn formula(a: [F64], b: [F64], weights: [F64]) -> F64 {
  opaque
  ab = vectors.dot(a, b, weights)
  min(ab * ab / (vectors.dot(a, a, weights) * vectors.dot(b, b, weights)), 1.0)
}

// The movements that stand for a mode: its own, unless they have to be rescaled.
pub spec fn movements_of(mode: Mode, weights: [F64]) -> [F64] {
  opaque

  claim result.size == mode.shape.size

  is_safe = min_safe_square <= vectors.dot(mode.shape, mode.shape, weights) <= max_safe_square
  if is_safe or mode.shape.size != weights.size { return mode.shape }
  scaled_near_one(mode.shape, weights) else mode.shape
}

pub spec fn shape_of(mode: Mode, weights: [F64]) -> Shape {
  movements = movements_of(mode, weights)
  Shape { movements, squared_length: vectors.dot(movements, movements, weights) }
}

pub spec fn is_matrix(matrix: [List<F64>], before: [Mode], after: [Mode], weights: [F64]) -> Bool {
  matrix.size == before.size and every i, row in matrix {
    row.size == after.size and every j, value in row {
      0.0 <= value <= 1.0
        and identical(
          value,
          formula(movements_of(before[i], weights), movements_of(after[j], weights), weights),
        )
    }
  }
}

pub spec fn is_ready(shape: Shape, weights: Weights) -> Bool {
  shape.movements.size == weights.values.size and has_its_length(shape, weights.values)
}

pub spec fn is_shape_of(shape: Shape, mode: Mode, weights: Weights) -> Bool {
  mode.shape.size == weights.values.size
    and is_ready(shape, weights)
    and identical(shape.movements, movements_of(mode, weights.values))
}

spec fn has_its_length(shape: Shape, weights: [F64]) -> Bool {
  identical(shape.squared_length, vectors.dot(shape.movements, shape.movements, weights))
}

spec fn are_checked(checked: [Checked], modes: [Mode], weights: Weights) -> Bool {
  checked.size == modes.size
    and every at, mode in modes { is_shape_of(checked[at].shape(mode), mode, weights) }
}

spec fn are_listed(shapes: [Shape], movements: [[F64]], weights: [F64]) -> Bool {
  movements.size == shapes.size and every at, shape in shapes {
    identical(movements[at], shape.movements) and has_its_length(shape, weights)
  }
}

// What a weight, a speed or a frequency has to be.
pub spec fn is_quantity(value: F64) -> Bool { value.is_finite() and value >= 0.0 }

pub spec fn are_good_weights(weights: [F64]) -> Bool {
  (every weight in weights { is_quantity(weight) }) and any weight in weights { weight > 0.0 }
}

// Whether one of the shapes really has this problem.
pub spec fn is_fault_of(problem: Problem, modes: [Mode], weights: [F64]) -> Bool {
  match problem {
    :wrong_size(at, found, expected) => at < modes.size
      and found == modes[at].shape.size
      and expected == weights.size
      and found != expected
    :bad_movement(at, _) | :no_movement(at) =>
      at < modes.size and is_bad_shape(problem, modes[at].shape, at, weights)
    else => false
  }
}

spec fn is_bad_shape(problem: Problem, shape: [F64], number: Int, weights: [F64]) -> Bool {
  match problem {
    :bad_movement(at, point) => at == number and point < shape.size and not shape[point].is_finite()
    :no_movement(at) => at == number and is_still(shape, weights)
    else => false
  }
}

pub spec fn is_still(shape: [F64], weights: [F64]) -> Bool {
  shape.size == weights.size
    and every point, weight in weights { weight == 0.0 or shape[point] == 0.0 }
}
