// Checks shapes and weights, and measures how alike two shapes are.

import parallel
import ./panels { Panel, Row, lanes }
import ./problem { Problem }

// A similarity multiplies two squared lengths. Between these limits, that can't overflow or lose
// digits to underflow. A shape outside them is rescaled.
const min_safe_square = 1e-100
const max_safe_square = 1e100

// One natural way of vibrating, at one speed. The shape has the movement at each point, in any
// scale and with either sign.
pub data Mode { hertz: F64, shape: List<F64> }

// Shapes are multiplied by the square roots of the weights, so that a plain dot product of two of
// them is the weighted one.
pub type Weights { roots: List<F64> }

pub fn Weights.new(weights: [F64]) -> Weights fails Problem {
  if weights.find_where(weight => not weight.is_finite() or weight < 0.0) is some(point) {
    fail :bad_weight(point)
  }

  if weights.all(weight => weight == 0.0) { fail :no_weight }
  Weights { roots: weights.map(weight => weight.sqrt()) }
}

// The shapes at one speed, checked and weighted. Mode m is in lane m % 8 of panel m / 8, and the
// last panel's spare lanes are ignored.
pub type Shapes { point_count: Size, panels: List<Panel>, squared_lengths: List<F64> }

pub fn Shapes.new(modes: [Mode], weights: Weights) -> Shapes fails Problem {
  point_count = weights.roots.size
  if modes.find_where(mode => mode.shape.size != point_count) is some(index) {
    fail :wrong_size(index, modes[index].shape.size, point_count)
  }

  packed = parallel.filled_by(modes.size.ceil_div(lanes), number => {
    first = number * lanes
    pack(modes[first..].first_items(lanes), first, weights.roots)
  })

  var shapes = Shapes { point_count, panels: [], squared_lengths: [] }
  for (panel, squares) in take packed {
    shapes.panels.push(panel)
    shapes.squared_lengths.extend(squares)
  }

  shapes.squared_lengths.truncate(modes.size)
  shapes
}

// Item [i][j] is the similarity of shape i here to shape j of `next`, from 0 to 1.
pub fn Shapes.similarities(self, next: Shapes) -> List<List<F64>> {
  // allow(slow-guard): It reads each panel's size, and none of its rows.
  tiles = panels.dot_products(@panels, next.panels, @point_count)
  List.filled_by(@squared_lengths.size, i => {
    List.filled_by(next.squared_lengths.size, j => {
      dot = tiles[i / lanes * next.panels.size + j / lanes][i % lanes][j % lanes]

      // Rounding can take parallel shapes just over 1.
      min(dot * dot / (@squared_lengths[i] * next.squared_lengths[j]), 1.0)
    })
  })
}

// Returns the panel of up to eight modes, whose numbers start at `first`, and its squared lengths.
fn pack(modes: [Mode], first: Size, roots: [F64]) -> (Panel, Row) fails Problem {
  var panel = interleave(modes, roots)
  var squares = panels.squared_lengths(panel)
  for lane, mode in modes {
    // A bad or extreme shape shows in its length, so an ordinary one needs no second look.
    if min_safe_square <= squares[lane] <= max_safe_square { continue }
    if mode.shape.find_where(movement => not movement.is_finite()) is some(point) {
      fail :bad_movement(first + lane, point)
    }

    weighted = weighted_near_one(mode.shape, roots) else fail :no_movement(first + lane)
    for point, value in weighted { panel[point][lane] = value }
    squares = panels.squared_lengths(panel)
  }

  (panel, squares)
}

// Weights a shape, and scales it by a power of two so that its largest value is near 1. Exponents
// are added apart from the fractions, since the products themselves may not fit in a float.
// Returns none if every product is zero.
fn weighted_near_one(shape: [F64], roots: [F64]) -> List<F64>? {
  products = List.filled_by(roots.size, point => {
    (movement, movement_exponent) = shape[point].frexp()
    (root, root_exponent) = roots[point].frexp()
    (movement * root, movement_exponent + root_exponent)
  })

  nonzero = products.filter(((fraction, _)) => fraction != 0.0)
  largest = try nonzero.map(((_, exponent)) => exponent).max()
  products.map(((fraction, exponent)) => fraction.ldexp(exponent - largest))
}

// Weights the shapes and puts them side by side. Spare lanes repeat the first shape.
simd fn interleave(modes: [Mode], roots: [F64]) -> Panel {
  var shapes = [modes[0].shape[..roots.size]; lanes]
  for lane, mode in modes { shapes[lane] = mode.shape[..roots.size] }

  var panel = Panel()
  panel.reserve(roots.size)
  for point, root in roots {
    var row = [0.0; lanes]
    for lane in 0..lanes { row[lane] = shapes[lane][point] * root }
    panel.push(row)
  }

  panel
}
