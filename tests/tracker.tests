import campbell { Excitation, Mode, Tracker }
import ./helpers { certain, follow, mesh, possible, refusal }
import ./samples { mode }

fn frequencies(tracker: Tracker) -> List<List<F64>> {
  tracker.tracks().map(track => track.points.map(point => point.hertz))
}

test "two modes keep their tracks as their frequencies trade places" {
  var tracker = Tracker.new([1.0, 1.0])
  tracker.add(10.0, [mode(4.0, [1.0, 1.0]), mode(6.0, [1.0, -1.0])])
  tracker.add(20.0, [mode(5.0, [-2.0, 2.0]), mode(7.0, [0.5, 0.5])])
  expect frequencies(tracker) == [[4.0, 7.0], [6.0, 5.0]]
  expect tracker.track_numbers() == [[0, 1], [1, 0]]
}

test "a track ends when no match is good enough" {
  min_similarity = each(0.5, 0.51)
  var tracker = Tracker.new([1.0, 1.0], min_similarity)
  tracker.add(10.0, [mode(4.0, [1.0, 0.0])])
  tracker.add(20.0, [mode(5.0, [1.0, 1.0])])
  expect tracker.tracks().size == if min_similarity == 0.5 { 1 } else { 2 }
}

test "a similarity of 0.8 is good enough by default, and no less" {
  sideways = each(0.5, 0.50001)
  var tracker = Tracker.new([1.0, 1.0])
  tracker.add(10.0, [mode(4.0, [1.0, 0.0])])
  tracker.add(20.0, [mode(5.0, [1.0, sideways])])
  expect tracker.tracks().size == if sideways == 0.5 { 1 } else { 2 }
}

test "a shape that turns slowly is followed until it's nothing like it was" {
  var tracker = Tracker.new([1.0, 1.0])
  for degrees in 0..=90 by 15 {
    angle = F64(degrees).to_radians()
    tracker.add(F64(degrees), [mode(4.0, [angle.cos(), angle.sin()])])
  }

  expect tracker.tracks().size == 1
}

// The README warns of this, and says to give a spread.
test "without a spread, a mixed pair loses its crossings, unless the threshold is lowered" {
  min_similarity = each(0.8, 0.45)
  var tracker = Tracker.new([1.0, 1.0], min_similarity)
  tracker.add(12.0, [mode(20.0, [1.0, 0.0]), mode(20.0, [0.0, 1.0])])
  tracker.add(13.0, [mode(20.0, [1.0, 1.0]), mode(20.0, [1.0, -1.0])])
  found = tracker.crossings([Excitation.gear_mesh("ring", 99)])
  expect found.size == if min_similarity == 0.8 { 0 } else { 2 }
}

// The README warns of this.
test "a weight that dwarfs the others can hide a trade of places, and its crossings" {
  speeds: List<(F64, List<Mode>)> = [
    (11.9, [mode(18.0, [1.0, 1.0]), mode(22.0, [1.0, -1.0])]),
    (12.1, [mode(18.0, [1.0, -1.0]), mode(22.0, [1.0, 1.0])]),
  ]

  even = follow(speeds, weights: [1.0, 1.0])
  expect even.track_numbers() == [[0, 1], [1, 0]]
  expect certain(even, [mesh()])
    == ["track 0, excitation 0: 12 rpm, 20 Hz", "track 1, excitation 0: 12 rpm, 20 Hz"]

  uneven = follow(speeds, weights: [1e8, 1.0])
  expect uneven.track_numbers() == [[0, 1], [0, 1]]
  expect certain(uneven, [mesh()]) == [] and possible(uneven, [mesh()]) == []
}

test "a mode that goes missing for one speed starts a new track" {
  var tracker = Tracker.new([1.0])
  tracker.add(10.0, [mode(4.0, [1.0])])
  tracker.add(20.0, [])
  tracker.add(30.0, [mode(5.0, [1.0])])
  expect frequencies(tracker) == [[4.0], [5.0]]
}

test "a threshold outside 0 to 1 is refused" {
  expect Tracker.new([1.0], each(-0.1, 1.1, F64.nan())) fails :bad_threshold
}

test "a sweep carries on after a speed is refused" {
  good = mode(4.0, [1.0])
  bad = each(-1.0, F64.nan(), F64.infinity())
  var tracker = Tracker.new([1.0])
  tracker.add(10.0, [good])

  expect tracker.add(bad, [good]) fails :bad_speed
  expect tracker.add(each(9.0, 10.0), [good]) fails :speed_not_rising(_, _)
  expect tracker.add(20.0, [good, mode(bad, [1.0])]) fails :bad_frequency(1)
  expect tracker.add(20.0, [good, mode(5.0, [0.0])]) fails :no_movement(1)

  tracker.add(20.0, [mode(5.0, [1.0])])
  expect frequencies(tracker) == [[4.0, 5.0]]
}

test "bad settings are refused for the threshold first, then the spread, and then the weights" {
  weights = [1.0, -1.0]
  expect refusal(() => Tracker.new(weights, 2.0, 2.0)) == "min_similarity isn't between 0 and 1"
  expect refusal(() => Tracker.new(weights, 0.8, 2.0)) == "the spread isn't between 0 and 1"
  expect refusal(() => Tracker.new(weights)) == "the weight of point 1 is negative or isn't finite"
  expect refusal(() => Tracker.new([0.0, 0.0])) == "no point has a weight above zero"
}

test "a speed is refused for its rpm first, then a frequency, then a size, and then a shape" {
  good = mode(20.0, [1.0, 0.0])
  bad = [mode(20.0, [0.0, 0.0]), mode(20.0, [1.0]), mode(-1.0, [0.0, 1.0])]
  var tracker = follow([(6.0, [good])], weights: [1.0, 1.0])

  expect refusal(() => tracker.add(-1.0, bad)) == "the speed is negative or isn't finite"
  expect refusal(() => tracker.add(6.0, bad)) == "6 rpm isn't above the previous 6"
  expect refusal(() => tracker.add(18.0, bad))
    == "the frequency of mode 2 is negative or isn't finite"
  expect refusal(() => tracker.add(18.0, bad[..2])) == "mode 1 has 1 points, and not 2"
  expect refusal(() => tracker.add(18.0, bad[..1]))
    == "mode 0 doesn't move at any point that has weight"

  tracker.add(18.0, [good])
  expect tracker.track_numbers() == [[0], [0]]
}

test "a copy of a tracker goes its own way" {
  var original = Tracker.new([1.0, 1.0, 1.0], spread: 0.001)
  original.add(11.0, [mode(20.0, [1.0, 0.0, 0.0]), mode(20.0, [0.0, 1.0, 0.0])])
  var copied = copy original
  original.add(13.0, [mode(20.0, [1.0, 1.0, 0.0]), mode(20.0, [1.0, -1.0, 0.0])])
  copied.add(14.0, [mode(20.0, [0.0, 0.0, 1.0]), mode(20.0, [0.0, 1.0, 0.0])])

  expect original.track_numbers() == [[0, 1], [0, 1]]
  expect certain(original, [mesh()])
    == ["track 0, excitation 0: 12 rpm, 20 Hz", "track 1, excitation 0: 12 rpm, 20 Hz"]

  expect copied.track_numbers() == [[0, 1], [2, 1]]
  expect certain(copied, [mesh()]) == ["track 1, excitation 0: 12 rpm, 20 Hz"]
  expect possible(copied, [mesh()]) == ["track 0 at 11 to 2 at 14, excitation 0: 12 rpm, 20 Hz"]
}
