import campbell { Mode, Tracker }
import ./helpers { a, b, certain, follow, mesh, place, possible, rounded }
import ./samples { mode }

fn pair() -> List<Mode> { [a(20.0), b(20.0)] }

fn mixed_pair() -> List<Mode> {
  [mode(20.0, [1.0, 1.0, 0.0, 0.0]), mode(20.0, [1.0, -1.0, 0.0, 0.0])]
}

// The first and the last are look-alikes. The second moves this far outside the pair's span.
fn three(outside: F64) -> List<Mode> {
  [a(23.0), mode(20.0, [0.0, 1.0, 0.0, outside]), mode(500.0, [1.0, 0.0, 0.3, 0.0])]
}

fn share(tracker: Tracker, track: Size) -> F64? {
  tracker.tracks()[track].points[1].share.map(value => rounded(value))
}

test "a track doesn't jump to a look-alike of the mode that carries its group on" {
  tracker = follow([(11.0, pair()), (13.0, three(0.6))], spread: 0.001)
  expect tracker.track_numbers() == [[0, 1], [0, 2, 3]]
  expect certain(tracker, [mesh()]) == []
  expect possible(tracker, [mesh()]) == ["track 1 at 11 to 2 at 13, excitation 0: 12 rpm, 20 Hz"]
}

test "a look-alike of a mode that enters a group doesn't follow it in" {
  tracker = follow([(11.0, three(0.6)), (13.0, pair())], spread: 0.001)
  expect tracker.track_numbers() == [[0, 1, 2], [0, 3]]
  expect certain(tracker, [mesh()])
    == ["track 0, excitation 0: {place(237.0 / 19.0, 395.0 / 19.0)}"]
  expect possible(tracker, [mesh()]) == ["track 1 at 11 to 3 at 13, excitation 0: 12 rpm, 20 Hz"]
}

test "a link by share bars a look-alike too, and the other mode stays free for a later pair" {
  tracker = follow([(11.0, mixed_pair()), (13.0, three(0.4))], spread: 0.001)
  expect tracker.track_numbers() == [[0, 1], [0, 1, 2]]
  expect share(tracker, 0) == 1.0 and share(tracker, 1) == rounded(25.0 / 29.0)
  expect certain(tracker, [mesh()]) == ["track 1, excitation 0: 12 rpm, 20 Hz"]
  expect possible(tracker, [mesh()]) == []
}

test "two modes of one group aren't look-alikes" {
  alike: List<Mode> = [a(20.0), mode(20.0, [1.0, 0.3, 0.0, 0.0])]
  tracker = follow([(11.0, pair()), (13.0, alike)], spread: 0.001)
  expect tracker.track_numbers() == [[0, 1], [0, 1]]
  expect share(tracker, 1) == 1.0
  expect certain(tracker, [mesh()])
    == ["track 0, excitation 0: 12 rpm, 20 Hz", "track 1, excitation 0: 12 rpm, 20 Hz"]
}

test "a look-alike's similarity reaches the threshold, to six decimal places" {
  sideways = each(0.5, 0.5000001, 0.50001)
  split: List<Mode> = [a(19.0), mode(21.0, [1.0, sideways, 0.0, 0.0])]
  track_count = if sideways == 0.50001 { 2 } else { 3 }
  expect follow([(11.0, pair()), (13.0, split)], spread: 0.001).tracks().size == track_count
  expect follow([(11.0, split), (13.0, pair())], spread: 0.001).tracks().size == track_count
}

test "a look-alike that's linked to another group bars nothing" {
  other = mode(500.0, [1.0, 0.0, 0.3, 0.0])
  tracker = follow([(11.0, mixed_pair() + [other]), (13.0, [a(23.0), other])], spread: 0.001)
  expect tracker.track_numbers() == [[0, 1, 2], [0, 2]]
}

test "a mode that's barred from one group can still be linked to another" {
  others: List<Mode> = [mode(400.0, [1.0, 0.0, 0.0, 2.0]), mode(400.0, [1.0, 0.0, 0.0, -2.0])]
  tracker = follow([(11.0, mixed_pair() + others), (13.0, three(0.4))], spread: 0.001)
  expect tracker.track_numbers() == [[0, 1, 2, 3], [0, 1, 2]]
}

test "weights decide whether two modes are look-alikes" {
  speeds: List<(F64, List<Mode>)> = [
    (11.0, [mode(20.0, [1.0, 0.0]), mode(20.0, [0.0, 1.0])]),
    (13.0, [mode(23.0, [1.0, 0.0]), mode(20.0, [1.0, 0.4])]),
  ]

  barred = follow(speeds, weights: [1.0, 1.0], spread: 0.001)
  expect barred.track_numbers() == [[0, 1], [0, 2]]
  expect certain(barred, [mesh()]) == []
  expect possible(barred, [mesh()]) == ["track 1 at 11 to 2 at 13, excitation 0: 12 rpm, 20 Hz"]

  linked = follow(speeds, weights: [1.0, 4.0], spread: 0.001)
  expect linked.track_numbers() == [[0, 1], [0, 1]]
  expect share(linked, 1) == 1.0
  expect certain(linked, [mesh()]) == ["track 1, excitation 0: 12 rpm, 20 Hz"]
  expect possible(linked, [mesh()]) == []
}
