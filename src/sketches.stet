// The first part of every dot product: its sum over some points that are spread along the shapes.
// That puts a ceiling on the whole, since the other points can't add more than the product of the
// two shapes' lengths there (the Cauchy-Schwarz inequality).

import math

const lanes = 16

// A ceiling is raised by this much. That covers its own rounding, which is about 1e-6, and keeps it
// many steps of a link's score above the similarity.
const margin = F32(1e-4)

// A smaller square may have underflowed, and is nothing beside the least that a whole shape has.
const negligible_square = 1e-200

type Row = [F32; lanes]

// A weighted shape at some of its points, as a squared length and a direction of length 1. If it
// doesn't move there, the direction is zero. `inside` and `outside` are the shape's lengths at
// those points and at all the others, as fractions of its whole length.
pub type Sketch { square: F64, direction: List<Row>, inside: F32, outside: F32 }

// Chooses one point from each run of `spacing`. Heavy points count for most, but some modes move
// only light ones. So every other run gives its heaviest point, and the rest give one at an
// irregular offset, which doesn't fall in step with a mesh.
pub fn choose_points(weights: [F64], spacing: Size) -> List<Size> {
  List.filled_by(weights.size / spacing, run => {
    offset = if run % 2 == 0 {
      weights.chunk(run, spacing).find_max_by(weight => weight) else panic("a run has points")
    } else {
      run * run % 1009 % spacing
    }

    Size(run * spacing + offset)
  })
}

pub fn Sketch.new() -> Sketch {
  Sketch { square: 0.0, direction: [], inside: 0.0, outside: 1.0 }
}

// Starts the sketch afresh. That's enough for `cosine`, but `ceiling` needs `finish` too.
pub inline fn Sketch.draw(edit self, points: [Size], value_at: fn(Size) -> F64) {
  var values = List.filled(points.size.round_up(lanes), 0.0)
  for at, point in points { values[at] = value_at(point) }
  @square = math.dot(values, values)

  scale = if @square > negligible_square { 1.0 / @square.sqrt() } else { 0.0 }
  @direction.clear()
  for part in values.chunks(lanes) {
    var row = [F32(0); lanes]
    for k, value in part[..lanes] { row[k] = F32(value * scale) }
    @direction.push(row)
  }
}

// Takes the squared length of the whole shape.
pub fn Sketch.finish(edit self, squared_length: F64) {
  share = @square / squared_length
  @inside = F32(share.sqrt())

  // Rounding can take a share just over 1.
  @outside = F32(max(1.0 - share, 0.0).sqrt())
}

// The size of the dot product of two directions, plus what rounding may have lost along the rows.
pub inline fn Sketch.cosine(self, other: Sketch) -> F32 {
  var sums = [F32(0); lanes]
  for at, row in other.direction[..@direction.size] {
    for k in 0..lanes { sums[k] = row[k].mul_add(@direction[at][k], sums[k]) }
  }

  total(sums).abs() + F32(@direction.size) * F32.epsilon()
}

// A number that's above the similarity of the two whole shapes, given their sketches' `cosine`.
pub fn Sketch.ceiling(self, other: Sketch, cosine: F32) -> F32 {
  most = cosine * @inside * other.inside + @outside * other.outside
  most * most + margin
}

inline fn total(row: Row) -> F32 {
  var sums = [F32(0); 4]
  for k in 0..4 { sums[k] = (row[k] + row[k + 4]) + (row[k + 8] + row[k + 12]) }
  (sums[0] + sums[2]) + (sums[1] + sums[3])
}
