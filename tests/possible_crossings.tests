import campbell { Mode }
import ./helpers { a, b, c, certain, d, follow, meshes, possible }
import ./samples { mode }

test "a pair that's mixed anew has a possible crossing for each of its modes" {
  mixed: List<Mode> = [mode(20.0, [1.0, 1.0, 0.0, 0.0]), mode(20.0, [1.0, -1.0, 0.0, 0.0])]
  tracker = follow([(12.0, [a(20.0), b(20.0)]), (13.0, mixed)])
  expect certain(tracker, meshes([96])) == []
  expect possible(tracker, meshes([96])) == [
    "track 0 at 12 to 2 at 13, excitation 0: 12.5 rpm, 20 Hz",
    "track 1 at 12 to 3 at 13, excitation 0: 12.5 rpm, 20 Hz",
  ]
}

test "breaks go by frequency, and one that stays clear of the line gives nothing" {
  tracker = follow([(6.0, [a(20.0), b(500.0)]), (18.0, [c(500.0), d(20.0)])])
  expect possible(tracker, meshes([100]))
    == ["track 0 at 6 to 3 at 18, excitation 0: 12 rpm, 20 Hz"]
}

// The README warns of this.
test "two tracks that trade sides just as they both break give nothing" {
  traded: List<Mode> = [mode(22.0, [1.0, 0.0, 0.6, 0.0]), mode(18.0, [0.0, 1.0, 0.0, 0.6])]
  tracker = follow([(11.9, [a(18.0), b(22.0)]), (12.1, traded)])
  expect tracker.track_numbers() == [[0, 1], [2, 3]]
  expect certain(tracker, meshes([100])) == []
  expect possible(tracker, meshes([100])) == []
}

test "an end that's left over gives nothing" {
  tracker = follow([(6.0, [a(14.0), b(25.0)]), (18.0, [c(18.0)])])
  expect possible(tracker, meshes([100])) == ["track 0 at 6 to 2 at 18, excitation 0: 9 rpm, 15 Hz"]
}

test "a break has one for each excitation that passes through it, slowest first" {
  tracker = follow([(6.0, [a(20.0)]), (18.0, [b(25.0), c(15.0)])])
  expect possible(tracker, meshes([100, 150])) == [
    "track 0 at 6 to 1 at 18, excitation 1: 8.4 rpm, 21 Hz",
    "track 0 at 6 to 1 at 18, excitation 0: 14 rpm, 23.333333333 Hz",
  ]
}

test "a point that's on the line has its crossing, and no possible one" {
  begins_there = follow([(5.0, [a(9.57)]), (5.8, [b(9.57)])])
  expect certain(begins_there, meshes([99])) == ["track 1, excitation 0: 5.8 rpm, 9.57 Hz"]
  expect possible(begins_there, meshes([99])) == []

  ends_there = follow([(5.8, [a(9.57)]), (6.0, [b(9.57)])])
  expect certain(ends_there, meshes([99])) == ["track 0, excitation 0: 5.8 rpm, 9.57 Hz"]
  expect possible(ends_there, meshes([99])) == []
}

test "no break spans a speed that has no modes" {
  tracker = follow([(6.0, [a(20.0)]), (10.0, []), (18.0, [a(20.0)])])
  expect certain(tracker, meshes([100])) == []
  expect possible(tracker, meshes([100])) == []
}

test "another track's crossing at the same place doesn't hide a possible one" {
  tracker = follow([(6.0, [a(20.0), b(25.0)]), (18.0, [c(20.0), b(15.0)])])
  expect certain(tracker, meshes([100])) == ["track 1, excitation 0: 12 rpm, 20 Hz"]
  expect possible(tracker, meshes([100]))
    == ["track 0 at 6 to 2 at 18, excitation 0: 12 rpm, 20 Hz"]
}

test "those at one speed are in order of the track that ended, and then of excitation" {
  tracker = follow([(6.0, [a(21.0), b(20.0)]), (18.0, [c(20.0), d(19.0)])])
  expect possible(tracker, meshes([100, 100])) == [
    "track 0 at 6 to 3 at 18, excitation 0: 12 rpm, 20 Hz",
    "track 0 at 6 to 3 at 18, excitation 1: 12 rpm, 20 Hz",
    "track 1 at 6 to 2 at 18, excitation 0: 12 rpm, 20 Hz",
    "track 1 at 6 to 2 at 18, excitation 1: 12 rpm, 20 Hz",
  ]
}

test "a break is searched however far apart its frequencies are" {
  tracker = follow([(0.0, [a(F64.max_value())]), (18.0, [b(0.0)])])
  expect possible(tracker, meshes([100]))
    == ["track 0 at 0 to 1 at 18, excitation 0: 18 rpm, 30 Hz"]
}
