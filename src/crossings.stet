// Finds the speeds at which a track's frequency meets one that the drivetrain produces.

import ./problem { Problem }
import ./tracks { Point, Track }

// Something that shakes the drivetrain `order` times in each turn of the reference shaft, which is
// the one whose speed the sweep is given in.
pub data Excitation { name: Text, order: F64 }

// A shaft that turns `shaft_ratio` times for each turn of the reference shaft, in either direction.
pub fn Excitation.rotation(name: Str, shaft_ratio: F64 = 1.0) -> Excitation {
  Excitation { name, order: shaft_ratio.abs() }
}

// The meshing of a gear on such a shaft. For a planetary stage with a fixed ring, give the ring's
// teeth and the carrier's ratio.
pub fn Excitation.gear_mesh(name: Str, teeth: Int, shaft_ratio: F64 = 1.0) -> Excitation {
  Excitation { name, order: F64(teeth) * shaft_ratio.abs() }
}

pub fn Excitation.harmonic(self, multiple: Int) -> Excitation {
  Excitation { name: "{@name} x{multiple}", order: @order * F64(multiple) }
}

pub fn Excitation.hertz_at(self, rpm: F64) -> F64 { @order * rpm / 60.0 }

// `track` and `excitation` are places in their lists.
pub data Crossing { track: Size, excitation: Size, rpm: F64, hertz: F64 }

// Returns every crossing, in order of speed, then track, then excitation. No track may go past
// `top_rpm`.
pub fn find(tracks: [Track], excitations: [Excitation], top_rpm: F64) -> List<Crossing>
    fails Problem {
  if excitations.find_where(source => not is_usable(source, top_rpm)) is some(index) {
    fail :bad_excitation(index)
  }

  var found = List<Crossing>()
  for track, path in tracks {
    extent = extent_of(path.points)
    for excitation, source in excitations {
      if extent.is_missed_by(source) { continue }
      for rpm in meeting_speeds(path.points, source) {
        found.push(Crossing { track, excitation, rpm, hertz: source.hertz_at(rpm) })
      }
    }
  }

  found.sort_by(crossing => crossing.rpm)
  found
}

fn is_usable(source: Excitation, top_rpm: F64) -> Bool {
  source.order > 0.0 and source.hertz_at(top_rpm).is_finite()
}

// The smallest box that holds a track's points.
data Extent { min_rpm: F64, max_rpm: F64, min_hertz: F64, max_hertz: F64 }

fn extent_of(points: [Point]) -> Extent {
  var min_hertz = points[0].hertz, max_hertz = points[0].hertz
  for point in points {
    if point.hertz < min_hertz { min_hertz = point.hertz }
    if point.hertz > max_hertz { max_hertz = point.hertz }
  }

  Extent { min_rpm: points[0].rpm, max_rpm: points[points.size - 1].rpm, min_hertz, max_hertz }
}

// An excitation's frequency never falls as the speed rises, even by rounding, so its ends decide.
fn Extent.is_missed_by(self, source: Excitation) -> Bool {
  source.hertz_at(@min_rpm) > @max_hertz or source.hertz_at(@max_rpm) < @min_hertz
}

fn meeting_speeds(points: [Point], source: Excitation) -> List<F64> {
  // There's one for each point that's on the excitation's line, and one for each change of side.
  claim result.size == meeting_count(points, source, points.size)

  var speeds = List<F64>()
  for at, point in points {
    if point.hertz == source.hertz_at(point.rpm) {
      speeds.push(point.rpm)
    } else if at > 0 and crossing_between(points[at - 1], point, source) is some(rpm) {
      speeds.push(rpm)
    }
  }

  speeds
}

// Where the straight line from a to b passes from one side of the excitation to the other.
fn crossing_between(a: Point, b: Point, source: Excitation) -> F64? {
  (at_a, at_b) = (source.hertz_at(a.rpm), source.hertz_at(b.rpm))
  if not ((a.hertz > at_a and b.hertz < at_b) or (a.hertz < at_a and b.hertz > at_b)) {
    return none
  }

  // This is gap_a / (gap_a - gap_b), in a form that can't overflow into a wrong answer.
  fraction = 1.0 / (1.0 - (b.hertz - at_b) / (a.hertz - at_a))

  // Rounding could take the sum just past b.
  min(a.rpm + fraction * (b.rpm - a.rpm), b.rpm)
}

// How often the first `end` points touch or cross the excitation's line.
spec fn meeting_count(points: [Point], source: Excitation, end: Int) -> Int {
  if not (0 < end <= points.size) { return 0 }
  last = side(points[end - 1], source)
  meets = last == :on or (end > 1 and are_opposite(side(points[end - 2], source), last))
  meeting_count(points, source, end - 1) + Int(meets)
}

type Side = above | on | below | unordered

spec fn side(point: Point, source: Excitation) -> Side {
  line = source.order * point.rpm / 60.0
  if point.hertz > line { return :above }
  if point.hertz < line { return :below }
  if point.hertz == line { :on } else { :unordered }
}

spec fn are_opposite(a: Side, b: Side) -> Bool { (a, b) is (:above, :below) | (:below, :above) }
