// Keeps the tracks, and the rule that each mode is in exactly one of them.

import ./shapes { is_quantity }

// One mode at one speed. `step` is the speed's place in the sweep, and `mode` is the mode's place
// in that speed's list, both from 0. `similarity` is to the track's previous point, if it has one.
// Only a point that was linked by its share in a group has a `share`.
pub data Point {
  step: Size,
  mode: Size,
  rpm: F64,
  hertz: F64,
  similarity: F64?,
  share: F64? = none,
}

// One way of vibrating, followed through consecutive speeds.
pub data Track { points: List<Point> }

pub fn first_point(track: Track) -> Point {
  proved require track.points.size > 0

  track.points[0]
}

pub fn last_point(track: Track) -> Point {
  proved require track.points.size > 0

  track.points[track.points.size - 1]
}

// The mode at the previous speed that a mode carries on from.
pub data Origin { mode: Size, similarity: F64, share: F64? = none }

// owners[step][mode] is the number of that mode's track.
pub type Tracks { pub readonly all: List<Track>, pub readonly owners: List<List<Size>> }
  // No track is empty, skips a speed or visits one twice.
  claim every track in @all { is_unbroken(track) }

  // Speeds rise along a track, and no speed or frequency is negative, infinite or NaN.
  claim every track in @all { is_curve(track.points) }

  // Speeds rise with the steps, from one track to another too.
  claim every track in @all {
    every point in track.points { is_in_step(point, @all) }
  }

  // Each mode is in its owner's track.
  claim every step, row in @owners {
    every mode, owner in row { owner < @all.size and holds(@all[owner], step, mode) }
  }

  // A track has no modes but its own.
  claim every number, track in @all {
    every point in track.points { is_owned_by(point, number, @owners) }
  }

pub fn Tracks.new() -> Tracks { Tracks { all: [], owners: [] } }

// Adds a speed's modes. Each joins its origin's track, or starts a new one if it has no origin.
pub fn Tracks.add_step(edit self, rpm: F64, frequencies: [F64], origins: [Origin?]) {
  proved require origins.size == frequencies.size
  proved require are_distinct_modes(origins, @last_mode_count())
  proved require is_quantity(rpm), every hertz in frequencies { is_quantity(hertz) }
  proved require every track in @all {
    every point in track.points { point.rpm < rpm }
  }

  // The step has all of its modes, and no earlier mode changes track.
  claim @owners.size == old @owners.size + 1 and @last_mode_count() == frequencies.size
  claim @owners[..@owners.size - 1] == old @owners

  // Each mode ends its origin's track, or else a new one, and no earlier point changes.
  claim every mode, owner in @owners[@owners.size - 1] {
    is_joined(owner, origins[mode], old @owners, old @all.size)
      and ends_at(@all[owner], rpm, frequencies[mode], origins[mode])
  }

  claim has_grown(@all, old @all) and stop_by(@all, rpm)

  step = @owners.size
  var row = List<Size>()
  for mode, hertz in frequencies {
    invariant row.size == mode and has_grown(@all, old @all)
    invariant has_grown_only_at(@all, old @all, step, rpm)

    // A track that's still to be continued hasn't been yet.
    invariant every m in mode..origins.size {
      if origins[m] is some(origin) { end_step(@all[@owners[step - 1][origin.mode]]) == step }
    }

    (similarity, share) = (origins[mode]?.similarity, origins[mode]?.share)
    point = Point { step, mode, rpm, hertz, similarity, share }
    if origins[mode] is some(origin) {
      owner = @owners[step - 1][origin.mode]
      @all[owner].points.push(point)
      row.push(owner)
    } else {
      row.push(@all.size)
      @all.push(Track { points: [point] })
    }
  }

  @owners.push(row)
}

pub spec fn Tracks.last_mode_count(self) -> Int {
  if @owners.size == 0 { 0 } else { @owners[@owners.size - 1].size }
}

// Whether every origin is one of the previous speed's modes, and no two are the same one.
pub spec fn are_distinct_modes(origins: [Origin?], mode_count: Int) -> Bool {
  every i in 0..origins.size {
    if origins[i] is some(a) {
      a.mode < mode_count and every j in 0..i {
        if origins[j] is some(b) { a.mode != b.mode }
      }
    }
  }
}

pub spec fn is_curve(points: [Point]) -> Bool {
  points.size > 0 and every i, point in points {
    is_quantity(point.rpm)
      and is_quantity(point.hertz)
      and every j in 0..i { points[j].rpm < point.rpm }
  }
}

spec fn is_in_step(point: Point, tracks: [Track]) -> Bool {
  every track in tracks {
    every other in track.points { (other.step < point.step) == (other.rpm < point.rpm) }
  }
}

pub spec fn stop_by(tracks: [Track], top_rpm: F64) -> Bool {
  every track in tracks {
    every point in track.points { point.rpm <= top_rpm }
  }
}

// Whether every point of the earlier tracks is still in its place.
pub spec fn has_grown(tracks: [Track], earlier: [Track]) -> Bool {
  tracks.size >= earlier.size and every number, track in earlier {
    tracks[number].points.size >= track.points.size
      and every at, point in track.points { identical(tracks[number].points[at], point) }
  }
}

spec fn has_grown_only_at(tracks: [Track], earlier: [Track], step: Int, rpm: F64) -> Bool {
  every number, track in tracks {
    every at, point in track.points {
      (point.step == step and point.rpm == rpm)
        or (number < earlier.size
          and at < earlier[number].points.size
          and identical(point, earlier[number].points[at]))
    }
  }
}

pub spec fn ends_at(track: Track, rpm: F64, hertz: F64, origin: Origin?) -> Bool {
  track.points.last() is some(point)
    and identical(point.rpm, rpm)
    and identical(point.hertz, hertz)
    and identical(point.similarity, origin?.similarity)
    and identical(point.share, origin?.share)
}

spec fn is_joined(owner: Int, origin: Origin?, owners: [List<Size>], track_count: Int) -> Bool {
  found = origin else return owner >= track_count
  owners.last() is some(row) and found.mode < row.size and owner == row[found.mode]
}

spec fn is_unbroken(track: Track) -> Bool {
  track.points.size > 0
    and every i, point in track.points { point.step == track.points[0].step + i }
}

// The step after an unbroken track's last.
spec fn end_step(track: Track) -> Int {
  if track.points.size == 0 { 0 } else { track.points[0].step + track.points.size }
}

// Whether an unbroken track has this mode at this step.
spec fn holds(track: Track, step: Int, mode: Int) -> Bool {
  track.points.size > 0
    and track.points[0].step <= step < end_step(track)
    and track.points[step - track.points[0].step].mode == mode
}

spec fn is_owned_by(point: Point, track: Int, owners: [List<Size>]) -> Bool {
  point.step < owners.size
    and point.mode < owners[point.step].size
    and owners[point.step][point.mode] == track
}

pub spec fn point_at(tracks: [Track], track: Int, step: Int) -> Point? {
  points = (try tracks.get(track)).points
  points.get(step - (try points.first()).step)
}

pub proof fn a_row_lists_the_tracks_at_its_step(history: Tracks, step: Size) {
  require step < history.owners.size

  spec row = history.owners[step]
  claim row.all_distinct(track => track)
  claim every track in row { track < history.all.size }
  claim every track, path in history.all {
    row.has(track) == (first_point(path).step <= step <= last_point(path).step)
  }

  prove every track, path in history.all {
    if first_point(path).step <= step <= last_point(path).step {
      row[path.points[step - path.points[0].step].mode] == track
    }
  }
}
