// Finds the breaks between tracks that an excitation passes through.

part of crossings

// A place where a resonance may lie between two tracks. One ended at `lower_rpm`, and the other
// began at `higher_rpm`. The excitation passes through a straight line between those two points at
// `rpm` and `hertz`. If it does so twice, each place has its own.
pub data PossibleCrossing {
  ended_track: Size,
  began_track: Size,
  excitation: Size,
  lower_rpm: F64,
  higher_rpm: F64,
  rpm: F64,
  hertz: F64,
}

// Returns them in order of speed, then the track that ended, then excitation. No track may go past
// `top_rpm`.
pub fn find_possible(
  history: Tracks,
  excitations: [Excitation],
  top_rpm: F64,
) -> List<PossibleCrossing> fails Problem {
  proved require stop_by(history.all, top_rpm)
  claim succeeds == every source in excitations { is_searchable(source, top_rpm) }
  claim if fails problem { is_fault_of(problem, excitations, top_rpm) }
  claim if succeeds {
    are_the_possible_crossings(result, breaks.find(history), history.all, excitations)
  }

  check_excitations(excitations, top_rpm)

  pairs = breaks.find(history)
  var found = List<PossibleCrossing>()
  for at, pair in pairs {
    invariant are_reported(found, pairs, history.all, excitations, at, 0)

    (end, beginning) = (last_point(history.all[pair.ended]), first_point(history.all[pair.began]))
    for excitation, source in excitations {
      invariant are_reported(found, pairs, history.all, excitations, at, excitation)

      proof slower_speeds_are_searchable(source, end.rpm, top_rpm)
      proof slower_speeds_are_searchable(source, beginning.rpm, top_rpm)

      spec before = found
      (falling, rising) = crossings_between(end, beginning, source)
      if falling is some(rpm) {
        found.push(report(pair, end, beginning, excitation, source, rpm))
      }

      if rising is some(rpm) {
        found.push(report(pair, end, beginning, excitation, source, rpm))
      }

      // Without this, the proof is too near the prover's limit for users' releases to rely on it.
      proof one_more_break(before, found, pairs, history.all, excitations, at, excitation)
    }
  }

  found.sort_by(each => (each.rpm, each.ended_track, each.excitation))
  found
}

inline fn report(
  pair: Break,
  end: Point,
  beginning: Point,
  excitation: Size,
  source: Excitation,
  rpm: F64,
) -> PossibleCrossing {
  PossibleCrossing {
    ended_track: pair.ended,
    began_track: pair.began,
    excitation,
    lower_rpm: end.rpm,
    higher_rpm: beginning.rpm,
    rpm,
    hertz: source.hertz_at(rpm),
  }
}

// Whether these are the breaks' possible crossings, in order, with none made up, missed or
// repeated.
pub spec fn are_the_possible_crossings(
  found: [PossibleCrossing],
  pairs: [Break],
  tracks: [Track],
  excitations: [Excitation],
) -> Bool {
  are_reported(found, pairs, tracks, excitations, pairs.size, 0)
    and every i in 1..found.size { comes_before(found[i - 1], found[i]) }
}

// The same in any order, for the searches that come before this break and excitation.
spec fn are_reported(
  found: [PossibleCrossing],
  pairs: [Break],
  tracks: [Track],
  excitations: [Excitation],
  next_pair: Int,
  next_excitation: Int,
) -> Bool {
  (every each in found {
    excitations.get(each.excitation) is some(source)
      and (any leg: Leg { is_well_placed(each, source, leg, tracks) })
      and any pair in pairs { is_report_of(each, pair, each.excitation) }
  })
    and every at, pair in pairs {
      every excitation, source in excitations {
        if at < next_pair or (at == next_pair and excitation < next_excitation) {
          has_every_place(found, pair, excitation, source, tracks)
        } else {
          report_count(found, pair, excitation) == 0
        }
      }
    }
}

// Whether a break has a report for each leg that passes through it, and no more.
spec fn has_every_place(
  found: [PossibleCrossing],
  pair: Break,
  excitation: Int,
  source: Excitation,
  tracks: [Track],
) -> Bool {
  report_count(found, pair, excitation)
      == Int(passes_through(source, :falling, pair, tracks))
        + Int(passes_through(source, :rising, pair, tracks))
    and every leg: Leg {
      if passes_through(source, leg, pair, tracks) {
        any each in found {
          is_report_of(each, pair, excitation) and is_well_placed(each, source, leg, tracks)
        }
      }
    }
}

spec fn report_count(found: [PossibleCrossing], pair: Break, excitation: Int) -> Int {
  found.count(each => is_report_of(each, pair, excitation))
}

spec fn is_report_of(found: PossibleCrossing, pair: Break, excitation: Int) -> Bool {
  found.ended_track == pair.ended
    and found.began_track == pair.began
    and found.excitation == excitation
}

spec fn passes_through(source: Excitation, leg: Leg, pair: Break, tracks: [Track]) -> Bool {
  end_of(tracks, pair.ended) is some(end)
    and beginning_of(tracks, pair.began) is some(beginning)
    and crosses(end, beginning, source, leg)
}

spec fn is_well_placed(
  found: PossibleCrossing,
  source: Excitation,
  leg: Leg,
  tracks: [Track],
) -> Bool {
  end = end_of(tracks, found.ended_track) else return false
  beginning = beginning_of(tracks, found.began_track) else return false
  crosses(end, beginning, source, leg)
    and found.lower_rpm == end.rpm
    and found.higher_rpm == beginning.rpm
    and is_between(found.rpm, end, beginning, source, leg)
    and identical(found.hertz, line(source, found.rpm))
}

spec fn comes_before(a: PossibleCrossing, b: PossibleCrossing) -> Bool {
  if a.rpm != b.rpm { return a.rpm < b.rpm }
  if a.ended_track != b.ended_track { return a.ended_track < b.ended_track }
  a.excitation <= b.excitation
}

// Whether each of these tracks is at this speed at this step, and isn't on the excitation's line.
pub spec fn is_clear(
  tracks: [Track],
  row: [Size],
  step: Int,
  rpm: F64,
  source: Excitation,
) -> Bool {
  every track in row {
    point_at(tracks, track, step) is some(point)
      and point.rpm == rpm
      and side(point, source) is :above | :below
  }
}

pub spec fn tracks_on(
  wanted: Side,
  tracks: [Track],
  row: [Size],
  step: Int,
  source: Excitation,
) -> [Size] {
  row.filter(track => side_at(tracks, track, step, source) == wanted)
}

spec fn side_at(tracks: [Track], track: Int, step: Int, source: Excitation) -> Side {
  if point_at(tracks, track, step) is some(point) { side(point, source) } else { :unordered }
}

// A track for each of an excitation's crossings and possible crossings between two speeds.
pub spec fn reported_tracks(
  certain: [Crossing],
  possible: [PossibleCrossing],
  excitation: Int,
  rpms: (F64, F64),
) -> [Size] {
  certain
      .filter(each => each.excitation == excitation and rpms.0 <= each.rpm <= rpms.1)
      .map(each => each.track)
    + possible
      .filter(each => each.excitation == excitation and rpms.0 <= each.rpm <= rpms.1)
      .map(each => each.began_track)
}
