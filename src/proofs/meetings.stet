// Why the search for crossings finds each one once, though it skips some tracks.

part of crossings

proof fn lines_rise(source: Excitation, slower: F64, faster: F64) {
  require 0.0 <= slower <= faster, has_frequency(source, faster)
  claim 0.0 <= line(source, slower) <= line(source, faster)
}

spec fn Extent.holds(self, points: [Point]) -> Bool {
  points.size > 0
    and identical(@min_rpm, points[0].rpm)
    and identical(@max_rpm, points[points.size - 1].rpm)
    and every point in points {
      @min_rpm <= point.rpm <= @max_rpm and @min_hertz <= point.hertz <= @max_hertz
    }
}

proof fn a_missed_track_has_no_meetings(points: [Point], extent: Extent, source: Excitation) {
  require is_curve(points), extent.holds(points), extent.is_missed_by(source), source.order > 0.0
  require every point in points { is_quantity(line(source, point.rpm)) }
  claim every at in 0..points.size { not meets(points, source, at) }
  claim meeting_count(points, source, points.size) == 0
}

// Whether these are the speeds of the meetings among the first `end` points.
spec fn are_meetings(speeds: [F64], points: [Point], source: Excitation, end: Int) -> Bool {
  (every rpm in speeds {
    any at in 0..end { is_meeting(rpm, points, source, at) }
  })
    and every at in 0..end {
      if meets(points, source, at) {
        any rpm in speeds { is_meeting(rpm, points, source, at) }
      }
    }
}

// Whether these are the crossings of the searches that come before this track and excitation.
spec fn is_searched(
  found: [Crossing],
  tracks: [Track],
  excitations: [Excitation],
  next_track: Int,
  next_excitation: Int,
) -> Bool {
  (every crossing in found { is_real(crossing, tracks, excitations) })
    and every track, path in tracks {
      every excitation, source in excitations {
        if track < next_track or (track == next_track and excitation < next_excitation) {
          has_every_meeting(found, track, path.points, excitation, source)
        } else {
          count_of(found, track, excitation) == 0
        }
      }
    }
}

proof fn one_more_search(
  before: [Crossing],
  after: [Crossing],
  speeds: [F64],
  tracks: [Track],
  excitations: [Excitation],
  track: Size,
  excitation: Size,
) {
  require track < tracks.size, excitation < excitations.size

  spec (points, source) = (tracks[track].points, excitations[excitation])
  spec added = speeds.map(rpm => Crossing { track, excitation, rpm, hertz: line(source, rpm) })

  require is_searched(before, tracks, excitations, track, excitation),
    identical(after, before + added)
  require speeds.size == meeting_count(points, source, points.size),
    are_meetings(speeds, points, source, points.size)

  claim is_searched(after, tracks, excitations, track, excitation + 1)
}
