// Why the search for crossings finds each one once, though it skips some tracks.

part of crossings

proof fn proportions_rise(order: F64, slower: F64, faster: F64) {
  require 0.0 <= slower <= faster, order > 0.0, (order * faster / 60.0).is_finite()
  claim 0.0 <= order * slower / 60.0 <= order * faster / 60.0
}

pub proof fn slower_speeds_are_searchable(source: Excitation, slower: F64, faster: F64) {
  require 0.0 <= slower <= faster, is_searchable(source, faster)
  claim is_searchable(source, slower) and line(source, slower) >= 0.0

  proportions_rise(source.order, slower, faster)
  prove source.offset <= leg_line(source, :rising, slower) <= leg_line(source, :rising, faster)
}

proof fn a_leg_is_between_its_edges(point: Point, source: Excitation, leg: Leg) {
  require is_comparable(point, source)

  spec hertz = leg_line(source, leg, point.rpm)
  claim hertz.is_finite()
  claim if point.hertz > high_edge(hertz, source.slack()) { point.hertz > hertz }
  claim if point.hertz < low_edge(hertz, source.slack()) { point.hertz < hertz }

  prove is_quantity(source.slack())
  prove if hertz >= 0.0 {
    low_edge(hertz, source.slack()) <= hertz <= high_edge(hertz, source.slack())
  }

  prove if hertz < 0.0 { low_edge(hertz, source.slack()) <= 0.0 }
}

// A point is above a line if it's above both legs, and below it if it's below either.
proof fn sides_follow_the_legs(point: Point, source: Excitation) {
  require is_comparable(point, source)

  spec (falling, rising) = (leg_side(point, source, :falling), leg_side(point, source, :rising))
  spec hertz = leg_line(source, :rising, point.rpm).abs()
  claim low_edge(hertz, source.slack()) <= high_edge(hertz, source.slack())
  claim (side(point, source) == :above) == (falling == :above and rising == :above)
  claim (side(point, source) == :below) == (falling == :below or rising == :below)
  claim if source.offset >= 0.0 { falling != :below and rising == side(point, source) }

  proportions_rise(source.order, point.rpm, point.rpm)
  prove is_quantity(source.slack()) and is_quantity(hertz)
  prove low_edge(hertz, source.slack()) <= hertz <= high_edge(hertz, source.slack())
  prove low_edge(-hertz, source.slack()) <= 0.0
  prove high_edge(-hertz, source.slack()) <= source.slack() <= high_edge(hertz, source.slack())
}

// A change of side is always a crossing, and without a negative offset, nothing else is.
proof fn sides_decide_crossings(a: Point, b: Point, source: Excitation) {
  require is_comparable(a, source), is_comparable(b, source)

  spec (falling, rising) = (crosses(a, b, source, :falling), crosses(a, b, source, :rising))
  spec is_opposite = are_opposite(side(a, source), side(b, source))
  claim if is_opposite { falling or rising }
  claim if side(a, source) == :above and side(b, source) == :above { not falling and not rising }
  claim if source.offset >= 0.0 { not falling and rising == is_opposite }

  sides_follow_the_legs(a, source)
  sides_follow_the_legs(b, source)
}

// A line can't dip under a track unseen between two speeds, though both points are below it.
pub proof fn a_dip_is_crossed(a: Point, b: Point, source: Excitation) {
  require is_comparable(a, source), is_comparable(b, source)
  require side(a, source) == :below, side(b, source) == :below
  require leg_line(source, :rising, a.rpm) < 0.0 < leg_line(source, :rising, b.rpm)
  claim crosses(a, b, source, :falling)
  claim crosses(a, b, source, :rising) == (a.hertz > source.slack() or b.hertz > source.slack())

  below_one_leg_is_above_the_other(a, source, :rising)
}

proof fn below_one_leg_is_above_the_other(point: Point, source: Excitation, other: Leg) {
  spec hertz = leg_line(source, other, point.rpm)

  require is_comparable(point, source), side(point, source) == :below, hertz < 0.0

  claim leg_side(point, source, other) == :above

  prove is_quantity(source.slack())
  prove source.slack() < -hertz * (1.0 - allowance) <= -hertz
  prove hertz * (1.0 + allowance) <= hertz < -source.slack()
  prove high_edge(hertz, source.slack()) < 0.0
}

proof fn edges_rise(source: Excitation, slower: F64, faster: F64) {
  require 0.0 <= slower <= faster, is_searchable(source, faster), source.offset == 0.0
  claim line(source, slower) * (1.0 - allowance) <= line(source, faster) * (1.0 - allowance)
  claim line(source, slower) * (1.0 + allowance) <= line(source, faster) * (1.0 + allowance)

  proportions_rise(source.order, slower, faster)
}

// With an offset of 0, a line is in proportion to the speed, and its edges have no slack.
proof fn no_offset_leaves_sides_alone(point: Point, source: Excitation) {
  require is_comparable(point, source), source.offset == 0.0

  spec hertz = source.order * point.rpm / 60.0
  claim (side(point, source) == :above) == (point.hertz > hertz * (1.0 + 1e-12))
  claim (side(point, source) == :below) == (point.hertz < hertz * (1.0 - 1e-12))

  proportions_rise(source.order, point.rpm, point.rpm)
  sides_follow_the_legs(point, source)
}

spec fn Extent.holds(self, points: [Point]) -> Bool {
  points.size > 0
    and identical(@min_rpm, points[0].rpm)
    and identical(@max_rpm, points[points.size - 1].rpm)
    and every point in points {
      @min_rpm <= point.rpm <= @max_rpm and @min_hertz <= point.hertz <= @max_hertz
    }
}

proof fn a_missed_track_has_no_meetings(points: [Point], extent: Extent, source: Excitation) {
  require is_curve(points), extent.holds(points), extent.is_missed_by(source), source.order > 0.0
  require every point in points { is_searchable(source, point.rpm) }
  claim every at in 0..points.size {
    every way: Way { not meets(points, source, at, way) }
  }

  claim meeting_count(points, source, points.size) == 0

  spec is_under = line(source, extent.min_rpm) * (1.0 - allowance) > extent.max_hertz
  prove every point in points {
    side(point, source) == if is_under { :below } else { :above }
  } by {
    edges_rise(source, extent.min_rpm, point.rpm)
    edges_rise(source, point.rpm, extent.max_rpm)
    no_offset_leaves_sides_alone(point, source)
  }

  prove every at in 1..points.size {
    not crosses(points[at - 1], points[at], source, :falling)
      and not crosses(points[at - 1], points[at], source, :rising)
  } by {
    sides_decide_crossings(points[at - 1], points[at], source)
  }
}

// Whether these are the speeds of the meetings among the first `end` points.
spec fn are_meetings(speeds: [F64], points: [Point], source: Excitation, end: Int) -> Bool {
  (every rpm in speeds {
    any at in 0..end {
      any way: Way { is_meeting(rpm, points, source, at, way) }
    }
  })
    and every at in 0..end {
      every way: Way {
        if meets(points, source, at, way) {
          any rpm in speeds { is_meeting(rpm, points, source, at, way) }
        }
      }
    }
}

// Whether these are the crossings of the searches that come before this track and excitation.
spec fn is_searched(
  found: [Crossing],
  tracks: [Track],
  excitations: [Excitation],
  next_track: Int,
  next_excitation: Int,
) -> Bool {
  (every crossing in found { is_real(crossing, tracks, excitations) })
    and every track, path in tracks {
      every excitation, source in excitations {
        if track < next_track or (track == next_track and excitation < next_excitation) {
          has_every_meeting(found, track, path.points, excitation, source)
        } else {
          count_of(found, track, excitation) == 0
        }
      }
    }
}

proof fn one_more_search(
  before: [Crossing],
  after: [Crossing],
  speeds: [F64],
  tracks: [Track],
  excitations: [Excitation],
  track: Size,
  excitation: Size,
) {
  require track < tracks.size, excitation < excitations.size

  spec (points, source) = (tracks[track].points, excitations[excitation])
  spec added = speeds.map(rpm => Crossing { track, excitation, rpm, hertz: line(source, rpm) })

  require is_searched(before, tracks, excitations, track, excitation),
    identical(after, before + added)
  require speeds.size == meeting_count(points, source, points.size),
    are_meetings(speeds, points, source, points.size)

  claim is_searched(after, tracks, excitations, track, excitation + 1)
}

proof fn one_more_break(
  before: [PossibleCrossing],
  after: [PossibleCrossing],
  pairs: [Break],
  tracks: [Track],
  excitations: [Excitation],
  at: Size,
  excitation: Size,
) {
  require at < pairs.size, excitation < excitations.size, before.size <= after.size

  spec (pair, source, added) = (pairs[at], excitations[excitation], after[before.size..])

  require breaks.are_disjoint(pairs), identical(after, before + added)
  require are_reported(before, pairs, tracks, excitations, at, excitation)
  require has_every_place(added, pair, excitation, source, tracks)
  require every each in added {
    is_report_of(each, pair, excitation)
      and any leg: Leg { is_well_placed(each, source, leg, tracks) }
  }

  claim are_reported(after, pairs, tracks, excitations, at, excitation + 1)
}
