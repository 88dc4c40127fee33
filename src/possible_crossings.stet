// Finds the breaks between tracks that an excitation passes through.

part of crossings

// A place where a resonance may lie between two tracks. One ended at `lower_rpm`, and the other
// began at `higher_rpm`, on the other side of the excitation's line. A straight line between those
// two points meets the excitation at `rpm` and `hertz`.
pub data PossibleCrossing {
  ended_track: Size,
  began_track: Size,
  excitation: Size,
  lower_rpm: F64,
  higher_rpm: F64,
  rpm: F64,
  hertz: F64,
}

// Returns them in order of speed, then the track that ended, then excitation. No track may go past
// `top_rpm`.
pub fn find_possible(
  history: Tracks,
  excitations: [Excitation],
  top_rpm: F64,
) -> List<PossibleCrossing> fails Problem {
  check_excitations(excitations, top_rpm)

  var found = List<PossibleCrossing>()
  for pair in breaks.find(history) {
    (end, beginning) = (last_point(history.all[pair.ended]), first_point(history.all[pair.began]))
    for excitation, source in excitations {
      rpm = crossing_between(end, beginning, source) else continue
      found.push(PossibleCrossing {
        ended_track: pair.ended,
        began_track: pair.began,
        excitation,
        lower_rpm: end.rpm,
        higher_rpm: beginning.rpm,
        rpm,
        hertz: source.hertz_at(rpm),
      })
    }
  }

  found.sort_by(each => (each.rpm, each.ended_track, each.excitation))
  found
}
