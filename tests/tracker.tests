import campbell { Excitation, Tracker }
import ./samples { mode }

fn frequencies(tracker: Tracker) -> List<List<F64>> {
  tracker.tracks().map(track => track.points.map(point => point.hertz))
}

test "two modes keep their tracks as their frequencies trade places" {
  var tracker = Tracker.new([1.0, 1.0])
  tracker.add(10.0, [mode(4.0, [1.0, 1.0]), mode(6.0, [1.0, -1.0])])
  tracker.add(20.0, [mode(5.0, [-2.0, 2.0]), mode(7.0, [0.5, 0.5])])
  expect frequencies(tracker) == [[4.0, 7.0], [6.0, 5.0]]
  expect tracker.track_numbers() == [[0, 1], [1, 0]]
}

test "a track ends when no match is good enough" {
  min_similarity = each(0.5, 0.51)
  var tracker = Tracker.new([1.0, 1.0], min_similarity)
  tracker.add(10.0, [mode(4.0, [1.0, 0.0])])
  tracker.add(20.0, [mode(5.0, [1.0, 1.0])])
  expect tracker.tracks().size == if min_similarity == 0.5 { 1 } else { 2 }
}

test "a similarity of 0.8 is good enough by default, and no less" {
  sideways = each(0.5, 0.50001)
  var tracker = Tracker.new([1.0, 1.0])
  tracker.add(10.0, [mode(4.0, [1.0, 0.0])])
  tracker.add(20.0, [mode(5.0, [1.0, sideways])])
  expect tracker.tracks().size == if sideways == 0.5 { 1 } else { 2 }
}

test "a shape that turns slowly is followed until it's nothing like it was" {
  var tracker = Tracker.new([1.0, 1.0])
  for degrees in 0..=90 by 15 {
    angle = F64(degrees).to_radians()
    tracker.add(F64(degrees), [mode(4.0, [angle.cos(), angle.sin()])])
  }

  expect tracker.tracks().size == 1
}

// The README warns of this, and says to give a spread.
test "without a spread, a mixed pair loses its crossings, unless the threshold is lowered" {
  min_similarity = each(0.8, 0.45)
  var tracker = Tracker.new([1.0, 1.0], min_similarity)
  tracker.add(12.0, [mode(20.0, [1.0, 0.0]), mode(20.0, [0.0, 1.0])])
  tracker.add(13.0, [mode(20.0, [1.0, 1.0]), mode(20.0, [1.0, -1.0])])
  found = tracker.crossings([Excitation.gear_mesh("ring", 99)])
  expect found.size == if min_similarity == 0.8 { 0 } else { 2 }
}

test "a mode that goes missing for one speed starts a new track" {
  var tracker = Tracker.new([1.0])
  tracker.add(10.0, [mode(4.0, [1.0])])
  tracker.add(20.0, [])
  tracker.add(30.0, [mode(5.0, [1.0])])
  expect frequencies(tracker) == [[4.0], [5.0]]
}

test "a threshold outside 0 to 1 is refused" {
  expect Tracker.new([1.0], each(-0.1, 1.1, F64.nan())) fails :bad_threshold
}

test "a sweep carries on after a speed is refused" {
  good = mode(4.0, [1.0])
  bad = each(-1.0, F64.nan(), F64.infinity())
  var tracker = Tracker.new([1.0])
  tracker.add(10.0, [good])

  expect tracker.add(bad, [good]) fails :bad_speed
  expect tracker.add(each(9.0, 10.0), [good]) fails :speed_not_rising(_, _)
  expect tracker.add(20.0, [good, mode(bad, [1.0])]) fails :bad_frequency(1)
  expect tracker.add(20.0, [good, mode(5.0, [0.0])]) fails :no_movement(1)

  tracker.add(20.0, [mode(5.0, [1.0])])
  expect frequencies(tracker) == [[4.0, 5.0]]
}
