// Why every mode that one side of a line loses is reported, as a crossing or a possible one.

part of crossings

pub proof fn a_side_only_loses_what_is_reported(
  history: Tracks,
  pairs: [Break],
  certain: [Crossing],
  possible: [PossibleCrossing],
  excitations: [Excitation],
  excitation: Size,
  step: Size,
  rpms: (F64, F64),
  top_rpm: F64,
  from: Side,
) {
  require step + 1 < history.owners.size, excitation < excitations.size
  require breaks.are_the_breaks(pairs, history.all, 1, history.owners.size)
  require are_the_crossings(certain, history.all, excitations)
  require are_the_possible_crossings(possible, pairs, history.all, excitations)

  spec (before, after) = (history.owners[step], history.owners[step + 1])
  spec source = excitations[excitation]

  require before.size == after.size, stop_by(history.all, top_rpm), is_searchable(source, top_rpm)
  require is_clear(history.all, before, step, rpms.0, source),
    is_clear(history.all, after, step + 1, rpms.1, source)

  claim tracks_on(from, history.all, before, step, source).size
    <= tracks_on(from, history.all, after, step + 1, source).size
      + reported_tracks(certain, possible, excitation, rpms).size

  breaks.each_mode_has_its_own_successor(history, pairs, step)
  reported = reported_tracks(certain, possible, excitation, rpms)

  prove every track in history.all {
    every point in track.points { is_comparable(point, source) }
  } by {
    slower_speeds_are_searchable(source, point.rpm, top_rpm)
  }

  // A mode and its successor can only be on opposite sides if that's reported.
  prove every track in before {
    next = breaks.successor(track, after, pairs)
    if are_opposite(
      side_at(history.all, track, step, source),
      side_at(history.all, next, step + 1, source),
    ) {
      reported.has(next)
    }
  } by {
    if after.has(track) {
      points = history.all[track].points
      at = step + 1 - points[0].step
      sides_decide_crossings(points[at - 1], points[at], source)
      prove meets(points, source, at, :across(:falling))
        or meets(points, source, at, :across(:rising))
      prove points[at - 1].rpm == rpms.0 and points[at].rpm == rpms.1
      prove has_every_meeting(certain, track, points, excitation, source)
      prove reported.has(track)
    } else {
      pair = Break { ended: track, began: breaks.successor(track, after, pairs) }
      a_crossed_break_is_reported(possible, pair, history.all, excitation, source, rpms)

      // A break is counted under the track that begins there.
      prove reported.has(pair.began)
    }
  }

  pigeonhole(
    tracks_on(from, history.all, before, step, source),
    track => breaks.successor(track, after, pairs),
    tracks_on(from, history.all, after, step + 1, source) + reported,
  )
}

proof fn a_crossed_break_is_reported(
  possible: [PossibleCrossing],
  pair: Break,
  tracks: [Track],
  excitation: Size,
  source: Excitation,
  rpms: (F64, F64),
) {
  require has_every_place(possible, pair, excitation, source, tracks)
  require end_of(tracks, pair.ended) is some(end)
    and beginning_of(tracks, pair.began) is some(beginning)
    and end.rpm == rpms.0
    and beginning.rpm == rpms.1
    and is_comparable(end, source)
    and is_comparable(beginning, source)
    and are_opposite(side(end, source), side(beginning, source))
  claim any each in possible {
    is_report_of(each, pair, excitation) and rpms.0 <= each.rpm <= rpms.1
  }

  if end_of(tracks, pair.ended) is some(end)
      and beginning_of(tracks, pair.began) is some(beginning) {
    sides_decide_crossings(end, beginning, source)
  }
}
