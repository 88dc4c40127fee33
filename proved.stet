// This file is only here for its proof, which puts the first rule in a caller's terms.

import ./campbell { Track, Tracker }

pub proof fn each_mode_is_in_exactly_one_track(tracker: Tracker, step: Size, mode: Size) {
  require step < tracker.track_numbers().size, mode < tracker.track_numbers()[step].size

  spec own = tracker.track_numbers()[step][mode]
  claim own < tracker.tracks().size
  claim every number, track in tracker.tracks() { has_mode(track, step, mode) == (number == own) }
}

spec fn has_mode(track: Track, step: Int, mode: Int) -> Bool {
  any point in track.points { point.step == step and point.mode == mode }
}
