// The first part of every dot product: its sum over some points that are spread along the shapes.
// That puts a ceiling on the whole, since the other points can't add more than the product of the
// two shapes' lengths there (the Cauchy-Schwarz inequality).

import math
import ./shapes { Shape }

const lanes = 16

// A ceiling is raised by this much. That covers its own rounding, which is about 1e-6, and keeps it
// many steps of a link's score above the similarity.
const margin = F32(1e-4)

// A smaller square may have underflowed, and is nothing beside the least that a whole shape has.
const negligible_square = 1e-200

// A run's irregular offset is the square of its number, modulo this prime. So the offsets only
// repeat after this many runs, and fall in step with no small pattern in a model's points.
const offset_period = 1009

type Row = [F32; lanes]

// A weighted shape at some of its points, as a direction of length 1, or zero if it doesn't move
// there. `inside` and `outside` are the shape's lengths at those points and at all the others, as
// fractions of its whole length.
pub type Sketch { direction: List<Row>, inside: F32, outside: F32 }

// A point that's sketched, and the square root of its weight.
pub data Probe { point: Size, root: F64 }

// Chooses one point from each run of `spacing`. Heavy points count for most, but some modes move
// only light ones. So every other run gives its heaviest point, and the rest give one at an
// irregular offset, which doesn't fall in step with a mesh.
pub fn choose_probes(weights: [F64], spacing: Size) -> List<Probe> {
  require spacing > 0
  claim are_within(result, weights.size)

  List.filled_by(weights.size / spacing, run => {
    offset = if run % 2 == 0 {
      weights.chunk(run, spacing).find_max_by(weight => weight) else never
    } else {
      phase = run % offset_period
      phase * phase % offset_period % spacing
    }

    point = run * spacing + offset
    Probe { point, root: weights[point].sqrt() }
  })
}

pub simd fn Sketch.new(shape: Shape, probes: [Probe]) -> Sketch {
  proved require are_within(probes, shape.movements.size)
  claim never panics
  claim result.rows() == probes.size.ceil_div(lanes)

  var values = List.filled(probes.size.round_up(lanes), 0.0)
  for at, probe in probes { values[at] = shape.movements[probe.point] * probe.root }
  square = math.dot(values, values)

  scale = if square > negligible_square { 1.0 / square.sqrt() } else { 0.0 }
  var direction = List.filled(values.size / lanes, [F32(0); lanes])
  for at, edit row in direction {
    part = values.chunk(at, lanes)
    for k in 0..lanes { row[k] = F32(part[k] * scale) }
  }

  // Rounding can take a share just over 1.
  share = min(square / shape.squared_length, 1.0)
  Sketch { direction, inside: F32(share.sqrt()), outside: F32((1.0 - share).sqrt()) }
}

// A number that's above the similarity of the two whole shapes.
pub inline fn Sketch.ceiling(self, other: Sketch) -> F32 {
  proved require @rows() == other.rows()

  most = @cosine(other) * @inside * other.inside + @outside * other.outside
  most * most + margin
}

// The size of the dot product of two directions, plus what rounding may have lost along the rows.
inline fn Sketch.cosine(self, other: Sketch) -> F32 {
  var sums = [F32(0); lanes]
  for at, row in other.direction[..@direction.size] {
    for k in 0..lanes { sums[k] = row[k].mul_add(@direction[at][k], sums[k]) }
  }

  total(sums).abs() + F32(@direction.size) * F32.epsilon()
}

inline fn total(row: Row) -> F32 {
  var sums = [F32(0); 4]
  for k in 0..4 { sums[k] = (row[k] + row[k + 4]) + (row[k + 8] + row[k + 12]) }
  (sums[0] + sums[2]) + (sums[1] + sums[3])
}

pub spec fn Sketch.rows(self) -> Int { @direction.size }

pub spec fn are_within(probes: [Probe], point_count: Int) -> Bool {
  every probe in probes { probe.point < point_count }
}

// The sketch that `Sketch.new` makes of this shape.
pub spec fn Sketch.is_of(self, shape: Shape, probes: [Probe]) -> Bool {
  are_within(probes, shape.movements.size)
    and @rows() == probes.size.ceil_div(lanes)
    and identical(self, Sketch.new(shape, probes))
}

pub spec fn ceiling_between(before: Shape, after: Shape, probes: [Probe]) -> F32 {
  opaque
  if not (are_within(probes, before.movements.size) and are_within(probes, after.movements.size)) {
    return F32.nan()
  }

  Sketch.new(after, probes).ceiling(Sketch.new(before, probes))
}
