// Finds the speeds at which a track's frequency meets one that the drivetrain produces.

import ./breaks { Break, beginning_of, end_of }
import ./problem { Problem }
import ./shapes { is_quantity }
import ./tracks { Point, Track, Tracks, first_point, is_curve, last_point, point_at, stop_by }

part excitations, possible_crossings, proofs/meetings, proofs/sides

// `track` and `excitation` are places in their lists.
pub data Crossing { track: Size, excitation: Size, rpm: F64, hertz: F64 }

// Returns every crossing, in order of speed, then track, then excitation. No track may go past
// `top_rpm`.
pub fn find(tracks: [Track], excitations: [Excitation], top_rpm: F64) -> List<Crossing>
    fails Problem {
  proved require stop_by(tracks, top_rpm), every track in tracks { is_curve(track.points) }
  claim succeeds == every source in excitations { is_searchable(source, top_rpm) }
  claim if fails problem { is_fault_of(problem, excitations, top_rpm) }
  claim if succeeds { are_the_crossings(result, tracks, excitations) }

  check_excitations(excitations, top_rpm)

  var found = List<Crossing>()
  for track, path in tracks {
    invariant is_searched(found, tracks, excitations, track, 0)

    extent = extent_of(path.points)
    for excitation, source in excitations {
      invariant is_searched(found, tracks, excitations, track, excitation)

      prove every point in path.points { is_searchable(source, point.rpm) } by {
        slower_speeds_are_searchable(source, point.rpm, top_rpm)
      }

      if extent.is_missed_by(source) {
        proof a_missed_track_has_no_meetings(path.points, extent, source)
        continue
      }

      spec before = found
      speeds = meeting_speeds(path.points, source)
      add_crossings(edit found, speeds, track, excitation, source)
      proof one_more_search(before, found, speeds, tracks, excitations, track, excitation)
    }
  }

  found.sort_by(crossing => crossing.rpm)
  found
}

fn add_crossings(
  edit found: List<Crossing>,
  speeds: [F64],
  track: Size,
  excitation: Size,
  source: Excitation,
) {
  claim identical(
    found,
    old found + speeds.map(rpm => Crossing { track, excitation, rpm, hertz: line(source, rpm) }),
  )

  for rpm in speeds {
    found.push(Crossing { track, excitation, rpm, hertz: source.hertz_at(rpm) })
  }
}

fn check_excitations(excitations: [Excitation], top_rpm: F64) fails Problem {
  if excitations.find_where(source => not is_usable(source, top_rpm)) is some(index) {
    fail :bad_excitation(index)
  }
}

// An offset that isn't finite gives no finite frequency at any speed.
fn is_usable(source: Excitation, top_rpm: F64) -> Bool {
  source.order > 0.0 and source.hertz_at(top_rpm).is_finite()
}

// The smallest box that holds a track's points.
data Extent { min_rpm: F64, max_rpm: F64, min_hertz: F64, max_hertz: F64 }

fn extent_of(points: [Point]) -> Extent {
  proved require is_curve(points)
  claim result.holds(points)

  var min_hertz = points[0].hertz, max_hertz = points[0].hertz
  for at, point in points {
    invariant not min_hertz.is_nan() and not max_hertz.is_nan()
    invariant every i in 0..at { min_hertz <= points[i].hertz <= max_hertz }

    if point.hertz < min_hertz { min_hertz = point.hertz }
    if point.hertz > max_hertz { max_hertz = point.hertz }
  }

  Extent { min_rpm: points[0].rpm, max_rpm: points[points.size - 1].rpm, min_hertz, max_hertz }
}

// Without an offset, a frequency never falls as the speed rises, even by rounding, so its ends
// decide. Allowing for offsets here would slow down the excitations that have none.
fn Extent.is_missed_by(self, source: Excitation) -> Bool {
  if source.offset != 0.0 { return false }
  low_edge(source.hertz_at(@min_rpm), slack: 0.0) > @max_hertz
    or high_edge(source.hertz_at(@max_rpm), slack: 0.0) < @min_hertz
}

fn meeting_speeds(points: [Point], source: Excitation) -> List<F64> {
  proved require is_curve(points), every point in points { is_searchable(source, point.rpm) }

  // There's one for each point that's on the excitation's line, and one for each crossing of a leg.
  claim result.size == meeting_count(points, source, points.size)
  claim are_meetings(result, points, source, points.size)

  var speeds = List<F64>(), was_above = false, was_below = false
  for at, point in points {
    invariant speeds.size == meeting_count(points, source, at)
    invariant are_meetings(speeds, points, source, at)
    invariant was_above == (at > 0 and side(points[at - 1], source) == :above)
    invariant was_below == (at > 0 and side(points[at - 1], source) == :below)

    proof sides_follow_the_legs(point, source)
    proof if at > 0 { sides_decide_crossings(points[at - 1], point, source) }

    hertz = source.unsigned_hertz_at(point.rpm)
    is_above = point.hertz > high_edge(hertz, source.slack())
    is_below = point.hertz < low_edge(hertz, source.slack())

    // Only a line that turns can be crossed without a change of side.
    if (was_above and is_above) or (was_below and is_below and source.offset >= 0.0) { continue }
    (was_above, was_below) = (is_above, is_below)

    if at > 0 {
      (falling, rising) = crossings_between(points[at - 1], point, source)
      prove if falling is some(rpm) { is_meeting(rpm, points, source, at, :across(:falling)) }
      if falling is some(rpm) { speeds.push(rpm) }
      if rising is some(rpm) { speeds.push(rpm) }
    }

    if not (is_above or is_below) {
      prove is_meeting(point.rpm, points, source, at, :at_point)
      speeds.push(point.rpm)
    }
  }

  speeds
}

// Where the straight line from a to b crosses the falling leg, and where it crosses the rising one.
inline fn crossings_between(a: Point, b: Point, source: Excitation) -> (F64?, F64?) {
  proved require is_comparable(a, source), is_comparable(b, source), a.rpm < b.rpm
  claim (result.0 is not none) == crosses(a, b, source, :falling)
  claim (result.1 is not none) == crosses(a, b, source, :rising)
  claim if result.0 is some(rpm) { is_between(rpm, a, b, source, :falling) }
  claim if result.1 is some(rpm) { is_between(rpm, a, b, source, :rising) }

  proof sides_follow_the_legs(a, source)
  proof sides_follow_the_legs(b, source)

  rising = leg_crossing(a, b, source, :rising)
  if source.offset >= 0.0 { return (none, rising) }

  // At 0 Hz, both legs are met in one place.
  falling = leg_crossing(a, b, source, :falling)
  is_at_zero = a.hertz <= source.slack() and b.hertz <= source.slack()
  (falling, if falling is not none and is_at_zero { none } else { rising })
}

// Where the straight line from a to b passes from one side of a leg to the other.
inline fn leg_crossing(a: Point, b: Point, source: Excitation, leg: Leg) -> F64? {
  proved require is_comparable(a, source), is_comparable(b, source), a.rpm < b.rpm
  claim (result is not none) == changes_side(a, b, source, leg)
  claim if result is some(rpm) { is_between(rpm, a, b, source, leg) }

  (at_a, at_b) = (source.leg_at(leg, a.rpm), source.leg_at(leg, b.rpm))
  proof a_leg_is_between_its_edges(a, source, leg)
  proof a_leg_is_between_its_edges(b, source, leg)

  // This settles most pairs without working out the edges.
  if (a.hertz < at_a) == (b.hertz < at_b) { return none }

  slack = source.slack()
  goes_under = a.hertz > high_edge(at_a, slack) and b.hertz < low_edge(at_b, slack)
  goes_over = a.hertz < low_edge(at_a, slack) and b.hertz > high_edge(at_b, slack)
  if not (goes_under or goes_over) { return none }

  root(a.rpm, b.rpm, a.hertz - at_a, b.hertz - at_b)
}

// Where a gap that changes in a straight line between two speeds is zero.
fn root(rpm_a: F64, rpm_b: F64, gap_a: F64, gap_b: F64) -> F64 {
  proved require 0.0 <= rpm_a < rpm_b, rpm_b.is_finite(), gap_a.is_finite() or gap_b.is_finite()
  proved require (gap_a > 0.0 and gap_b < 0.0) or (gap_a < 0.0 and gap_b > 0.0)
  claim rpm_a <= result <= rpm_b
  claim is_root(result, rpm_a, rpm_b, gap_a, gap_b)

  // This is gap_a / (gap_a - gap_b), in a form that can't overflow into a wrong answer.
  fraction = 1.0 / (1.0 - gap_b / gap_a)

  // Rounding could take the sum just past b.
  min(rpm_a + fraction * (rpm_b - rpm_a), rpm_b)
}

// Whether these are the tracks' crossings, slowest first, with none made up, missed or repeated.
pub spec fn are_the_crossings(
  found: [Crossing],
  tracks: [Track],
  excitations: [Excitation],
) -> Bool {
  (every crossing in found { is_real(crossing, tracks, excitations) })
    and (every track, path in tracks {
      every excitation, source in excitations {
        has_every_meeting(found, track, path.points, excitation, source)
      }
    })
    and every i in 1..found.size { found[i - 1].rpm <= found[i].rpm }
}

spec fn is_real(crossing: Crossing, tracks: [Track], excitations: [Excitation]) -> Bool {
  path = tracks.get(crossing.track) else return false
  source = excitations.get(crossing.excitation) else return false
  identical(crossing.hertz, line(source, crossing.rpm)) and any at in 0..path.points.size {
    any way: Way { is_meeting(crossing.rpm, path.points, source, at, way) }
  }
}

spec fn has_every_meeting(
  found: [Crossing],
  track: Int,
  points: [Point],
  excitation: Int,
  source: Excitation,
) -> Bool {
  count_of(found, track, excitation) == meeting_count(points, source, points.size)
    and every at in 0..points.size {
      every way: Way {
        if meets(points, source, at, way) {
          any crossing in found {
            crossing.track == track
              and crossing.excitation == excitation
              and is_meeting(crossing.rpm, points, source, at, way)
          }
        }
      }
    }
}

spec fn count_of(found: [Crossing], track: Int, excitation: Int) -> Int {
  found.count(crossing => crossing.track == track and crossing.excitation == excitation)
}

// How often the first `end` points touch or cross the excitation's line.
spec fn meeting_count(points: [Point], source: Excitation, end: Int) -> Int {
  if not (0 < end <= points.size) { return 0 }
  meeting_count(points, source, end - 1)
    + Int(meets(points, source, end - 1, :across(:falling)))
    + Int(meets(points, source, end - 1, :across(:rising)))
    + Int(meets(points, source, end - 1, :at_point))
}

type Way = at_point | across(Leg)

// Whether this point is on the line, or across a leg from the point before.
spec fn meets(points: [Point], source: Excitation, at: Int, way: Way) -> Bool {
  if not (0 <= at < points.size) { return false }
  match way {
    :at_point => side(points[at], source) == :on
    :across(leg) => at > 0 and crosses(points[at - 1], points[at], source, leg)
  }
}

// Whether that happens at this speed.
spec fn is_meeting(rpm: F64, points: [Point], source: Excitation, at: Int, way: Way) -> Bool {
  claim if result { not rpm.is_nan() }

  if not meets(points, source, at, way) { return false }
  match way {
    :at_point => rpm == points[at].rpm
    :across(leg) => is_between(rpm, points[at - 1], points[at], source, leg)
  }
}

// A track at 0 Hz meets both legs where they join, which counts only for the falling one.
spec fn crosses(a: Point, b: Point, source: Excitation, leg: Leg) -> Bool {
  is_at_zero = a.hertz <= source.offset.abs() * 1e-12 and b.hertz <= source.offset.abs() * 1e-12
  changes_side(a, b, source, leg)
    and not (leg == :rising and is_at_zero and changes_side(a, b, source, :falling))
}

spec fn changes_side(a: Point, b: Point, source: Excitation, leg: Leg) -> Bool {
  are_opposite(leg_side(a, source, leg), leg_side(b, source, leg))
}

// The speed is between a's and b's, and for any drivetrain's numbers, the straight line from a to b
// meets the leg within 1e-14 of b's speed from there.
spec fn is_between(rpm: F64, a: Point, b: Point, source: Excitation, leg: Leg) -> Bool {
  (gap_a, gap_b) = (a.hertz - leg_line(source, leg, a.rpm), b.hertz - leg_line(source, leg, b.rpm))
  a.rpm <= rpm <= b.rpm and is_root(rpm, a.rpm, b.rpm, gap_a, gap_b)
}

spec fn is_root(rpm: F64, rpm_a: F64, rpm_b: F64, gap_a: F64, gap_b: F64) -> Bool {
  opaque
  if 1e-9 <= rpm_b <= 1e9 and 1e-18 <= gap_a.abs() <= 1e9 and 1e-18 <= gap_b.abs() <= 1e9 {
    ((rpm_b - rpm) * gap_a + (rpm - rpm_a) * gap_b).abs() <= 1e-14 * rpm_b * (gap_a - gap_b).abs()
  }
}

pub type Side = above | on | below | unordered

spec fn side(point: Point, source: Excitation) -> Side {
  side_of(point, leg_line(source, :rising, point.rpm).abs(), source.offset)
}

spec fn leg_side(point: Point, source: Excitation, leg: Leg) -> Side {
  side_of(point, leg_line(source, leg, point.rpm), source.offset)
}

// A point is on a line if their frequencies agree to one part in 1e12, of the line's and of its
// offset together.
spec fn side_of(point: Point, hertz: F64, offset: F64) -> Side {
  slack = offset.abs() * 1e-12
  (low, high) = (hertz * (1.0 - 1e-12) - slack, hertz * (1.0 + 1e-12) + slack)
  if point.hertz > high { return :above }
  if point.hertz < low { return :below }
  if low <= point.hertz <= high { :on } else { :unordered }
}

spec fn are_opposite(a: Side, b: Side) -> Bool { (a, b) is (:above, :below) | (:below, :above) }

spec fn line(source: Excitation, rpm: F64) -> F64 {
  if source.offset == 0.0 { return source.order * rpm / 60.0 }
  (source.order * rpm / 60.0 + source.offset).abs()
}

spec fn leg_line(source: Excitation, leg: Leg, rpm: F64) -> F64 {
  match leg {
    :falling => -(source.order * rpm / 60.0 + source.offset)
    :rising => source.order * rpm / 60.0 + source.offset
  }
}

spec fn is_comparable(point: Point, source: Excitation) -> Bool {
  is_quantity(point.rpm) and is_quantity(point.hertz) and is_searchable(source, point.rpm)
}

// Whether the searches accept an excitation, in a sweep that goes up to this speed.
pub spec fn is_searchable(source: Excitation, top_rpm: F64) -> Bool {
  source.order > 0.0 and source.offset.is_finite() and line(source, top_rpm).is_finite()
}

pub spec fn is_fault_of(problem: Problem, excitations: [Excitation], top_rpm: F64) -> Bool {
  problem is :bad_excitation(at)
    and at < excitations.size
    and not is_searchable(excitations[at], top_rpm)
}
