import campbell { Excitation, Group, Mode, TrackPoint, Tracker }
import ./helpers { a, b, c, d, follow }
import ./samples { mode }

const even = [1.0, 1.0, 1.0, 1.0]

fn groups_at_one_speed(spread: F64?, modes: [Mode]) -> List<List<Size>> {
  var tracker = Tracker.new(even, spread: spread)
  tracker.add(6.0, modes)
  tracker.groups().map(group => group.tracks)
}

test "neighbors chain into a group, if they're within the spread of the higher" {
  modes = [a(64.0), b(26.0), c(36.0), d(48.0)]
  expect groups_at_one_speed(0.25, modes) == [[0, 2, 3]]
  expect groups_at_one_speed(0.2499, modes) == []
}

test "a spread of 0 groups equal frequencies, one of 1 groups all, and none groups nothing" {
  modes = [a(20.0), b(0.0), c(20.0), d(each(0.0, -0.0))]
  expect groups_at_one_speed(0.0, modes) == [[1, 3], [0, 2]]
  expect groups_at_one_speed(1.0, modes) == [[0, 1, 2, 3]]
  expect groups_at_one_speed(none, modes) == []
}

test "groups go by the numbers as they're stored" {
  expect groups_at_one_speed(0.3, [a(0.7), b(1.0)]) == []
  expect groups_at_one_speed(0.3, [a(7.0), b(10.0)]) == [[0, 1]]
}

test "a spread outside 0 to 1 is refused" {
  spread = each(-0.1, 1.1, F64.nan(), F64.infinity())
  expect Tracker.new(even, spread: spread) fails :bad_spread
}

test "groups are listed by speed and then by frequency, with their tracks in rising order" {
  var tracker = Tracker.new(even, spread: 0.001)
  tracker.add(5.0, [])
  tracker.add(6.0, [a(20.0), b(20.0), c(30.0), d(40.0)])
  tracker.add(7.0, [d(30.0), a(30.0), c(20.0), b(20.0)])
  expect tracker.groups() == [
    Group { step: 1, rpm: 6.0, tracks: [0, 1] },
    Group { step: 2, rpm: 7.0, tracks: [1, 2] },
    Group { step: 2, rpm: 7.0, tracks: [0, 3] },
  ]
}

fn is_linked_by(point: TrackPoint, similarity: F64, share: F64) -> Bool {
  point.similarity is some(own)
    and own.is_near(similarity, 1e-14)
    and point.share is some(shared)
    and shared.is_near(share, 1e-14)
}

test "a mixed pair keeps its tracks, and has a crossing on each, but only with a spread" {
  ring = [Excitation.gear_mesh("ring", 96)]
  var tracker = Tracker.new(even, spread: 0.001), without = Tracker.new(even)
  before = [a(20.0), b(20.0)]
  after = [mode(20.0, [1.0, 1.0, 0.0, 0.0]), mode(20.0, [1.0, -1.0, 0.0, 0.0])]
  for (rpm, modes) in [(12.0, before), (13.0, after)] {
    tracker.add(rpm, modes)
    without.add(rpm, modes)
  }

  expect tracker.track_numbers() == [[0, 1], [0, 1]]
  expect tracker.tracks().all(track => is_linked_by(track.points[1], similarity: 0.5, share: 1.0))
  expect tracker.groups()
    == [Group { step: 0, rpm: 12.0, tracks: [0, 1] }, Group { step: 1, rpm: 13.0, tracks: [0, 1] }]
  expect tracker.crossings(ring).map(each => (each.track, each.rpm, each.hertz))
    == [(0, 12.5, 20.0), (1, 12.5, 20.0)]
  expect tracker.possible_crossings(ring) == []
  expect without.tracks().size == 4 and without.groups() == []
}

test "a share is weighted, and a group's shapes needn't be at right angles" {
  outside = each(1.0, 2.0)
  pair: List<Mode> = [a(20.0), mode(20.0, [1.0, 1.0, 0.0, 0.0])]
  single = mode(21.0, [1.0, -2.0, outside, 0.0])
  tracker = follow([(6.0, pair), (7.0, [single])], weights: [1.0, 2.0, 1.0, 1.0], spread: 0.001)

  expect tracker.track_numbers()[1][0] == if outside == 1.0 { 1 } else { 2 }
  if outside == 1.0 {
    expect is_linked_by(tracker.tracks()[1].points[1], similarity: 0.3, share: 0.9)
  }
}

test "a mode that joins a group by its own shape has no share" {
  speeds: List<(F64, List<Mode>)> = [
    (6.0, [a(20.0), b(20.0), c(19.0)]),
    (7.0, [c(20.0), mode(20.0, [3.0, 4.0, 0.0, 0.0]), mode(20.0, [4.0, -3.0, 0.0, 0.0])]),
  ]

  tracker = follow(speeds, spread: 0.001)
  expect tracker.track_numbers() == [[0, 1, 2], [2, 1, 0]]
  expect is_linked_by(tracker.tracks()[each(0, 1)].points[1], similarity: 0.64, share: 1.0)
  expect tracker.tracks()[2].points[1].similarity == 1.0
  expect tracker.tracks()[2].points.all(point => point.share is none)
  expect tracker.groups()
    == [Group { step: 0, rpm: 6.0, tracks: [0, 1] }, Group { step: 1, rpm: 7.0, tracks: [0, 1, 2] }]
}

test "two modes are followed into a group and out again" {
  speeds: List<(F64, List<Mode>)> = [
    (6.0, [a(19.0), b(21.0)]),
    (7.0, [mode(20.0, [3.0, 4.0, 0.0, 0.0]), mode(20.0, [4.0, -3.0, 0.0, 0.0])]),
    (8.0, [b(19.0), a(21.0)]),
  ]

  tracker = follow(speeds, spread: 0.001)
  expect tracker.track_numbers() == [[0, 1], [1, 0], [1, 0]]
  expect is_linked_by(tracker.tracks()[each(0, 1)].points[each(1, 2)], similarity: 0.64, share: 1.0)
  expect tracker.groups() == [Group { step: 1, rpm: 7.0, tracks: [0, 1] }]
}

test "a group's track still breaks if its mode is replaced" {
  ring = [Excitation.gear_mesh("ring", 100)]
  var tracker = Tracker.new(even, spread: 0.001)
  tracker.add(6.0, [a(20.0), b(20.0)])
  tracker.add(18.0, [a(20.0), c(20.0)])

  expect tracker.track_numbers() == [[0, 1], [0, 2]]
  expect tracker.crossings(ring).map(each => (each.track, each.rpm, each.hertz))
    == [(0, 12.0, 20.0)]
  expect tracker.possible_crossings(ring)
      .map(each => (each.ended_track, each.began_track, each.rpm, each.hertz))
    == [(1, 2, 12.0, 20.0)]
}

test "a share on the threshold is good enough, and a tie goes to the nearer frequency" {
  pair: List<Mode> = [a(20.0), b(20.01)]
  tracker = follow([(6.0, pair), (7.0, [mode(21.0, [2.0, 2.0, 1.0, 1.0])])], spread: 0.001)
  expect tracker.track_numbers() == [[0, 1], [1]]
  expect is_linked_by(tracker.tracks()[1].points[1], similarity: 0.4, share: 0.8)

  for (outside, track) in [(1.000001, 1), (1.00001, 2)] {
    single = mode(21.0, [2.0, 2.0, 1.0, outside])
    expect follow([(6.0, pair), (7.0, [single])], spread: 0.001).track_numbers()[1] == [track]
  }
}

test "a near twin is left out of the span, but stays in the group" {
  sideways = each(0.001, 0.1)
  twin = mode(20.0, [1.0, sideways, 0.0, 0.0])
  tracker = follow([(6.0, [a(20.0), twin]), (7.0, [b(20.0)])], spread: 0.001)

  expect tracker.groups() == [Group { step: 0, rpm: 6.0, tracks: [0, 1] }]
  expect tracker.track_numbers()[1][0] == if sideways == 0.1 { 1 } else { 2 }
  if sideways == 0.1 {
    expect is_linked_by(tracker.tracks()[1].points[1], similarity: 1.0 / 101.0, share: 1.0)
  }
}

test "rigid-body modes are only a group if their noise is given as exactly 0 Hz" {
  noisy: List<(F64, List<Mode>)> = [
    (6.0, [mode(0.00001, [1.0, 0.0]), mode(0.00003, [0.0, 1.0])]),
    (18.0, [mode(0.00002, [1.0, 1.0]), mode(0.00004, [1.0, -1.0])]),
  ]

  apart = follow(noisy, weights: [1.0, 1.0], spread: 0.001)
  expect apart.groups() == [] and apart.track_numbers() == [[0, 1], [2, 3]]

  exact = noisy.map(((rpm, modes)) => (rpm, modes.map(each => mode(0.0, each.shape))))
  grouped = follow(exact, weights: [1.0, 1.0], spread: 0.001)
  expect grouped.track_numbers() == [[0, 1], [0, 1]]
  expect grouped.tracks().all(track => is_linked_by(track.points[1], similarity: 0.5, share: 1.0))
  expect grouped.groups()
    == [Group { step: 0, rpm: 6.0, tracks: [0, 1] }, Group { step: 1, rpm: 18.0, tracks: [0, 1] }]
}

test "a refused speed changes no group and no span" {
  (left, right) = (mode(20.0, [1.0, 1.0, 0.0, 0.0]), mode(20.0, [1.0, -1.0, 0.0, 0.0]))
  var tracker = follow([(6.0, [a(20.0), b(20.0)])], spread: 0.001)
  expect tracker.add(7.0, [c(9.0), d(9.0), mode(9.0, [0.0; 4])]) fails :no_movement(2)
  expect tracker.add(6.0, [c(9.0), d(9.0)]) fails :speed_not_rising(_, _)

  tracker.add(7.0, [left, right])
  expected = follow([(6.0, [a(20.0), b(20.0)]), (7.0, [left, right])], spread: 0.001)
  expect tracker.tracks() == expected.tracks() and tracker.groups() == expected.groups()
}
