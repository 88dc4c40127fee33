import campbell { Group, Mode, Tracker }
import ./samples { mode }

const a = [1.0, 0.0, 0.0, 0.0]
const b = [0.0, 1.0, 0.0, 0.0]
const c = [0.0, 0.0, 1.0, 0.0]
const d = [0.0, 0.0, 0.0, 1.0]
const even = [1.0, 1.0, 1.0, 1.0]

fn groups_at_one_speed(spread: F64?, modes: [Mode]) -> List<List<Size>> {
  var tracker = Tracker.new(even, spread: spread)
  tracker.add(6.0, modes)
  tracker.groups().map(group => group.tracks)
}

test "neighbors chain into a group, if they're within the spread of the higher" {
  modes = [mode(64.0, a), mode(26.0, b), mode(36.0, c), mode(48.0, d)]
  expect groups_at_one_speed(0.25, modes) == [[0, 2, 3]]
  expect groups_at_one_speed(0.2499, modes) == []
}

test "a spread of 0 groups equal frequencies, one of 1 groups all, and none groups nothing" {
  modes = [mode(20.0, a), mode(0.0, b), mode(20.0, c), mode(each(0.0, -0.0), d)]
  expect groups_at_one_speed(0.0, modes) == [[1, 3], [0, 2]]
  expect groups_at_one_speed(1.0, modes) == [[0, 1, 2, 3]]
  expect groups_at_one_speed(none, modes) == []
}

test "groups go by the numbers as they're stored" {
  expect groups_at_one_speed(0.3, [mode(0.7, a), mode(1.0, b)]) == []
  expect groups_at_one_speed(0.3, [mode(7.0, a), mode(10.0, b)]) == [[0, 1]]
}

test "a spread outside 0 to 1 is refused" {
  spread = each(-0.1, 1.1, F64.nan(), F64.infinity())
  expect Tracker.new(even, spread: spread) fails :bad_spread
}

test "groups are listed by speed and then by frequency, with their tracks in rising order" {
  var tracker = Tracker.new(even, spread: 0.001)
  tracker.add(5.0, [])
  tracker.add(6.0, [mode(20.0, a), mode(20.0, b), mode(30.0, c), mode(40.0, d)])
  tracker.add(7.0, [mode(30.0, d), mode(30.0, a), mode(20.0, c), mode(20.0, b)])
  expect tracker.groups() == [
    Group { step: 1, rpm: 6.0, tracks: [0, 1] },
    Group { step: 2, rpm: 7.0, tracks: [1, 2] },
    Group { step: 2, rpm: 7.0, tracks: [0, 3] },
  ]
}
