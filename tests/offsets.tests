import campbell { Excitation, Mode }
import ./helpers {
  a, b, broken_track, certain, follow, mesh, one_track, place, possible, rounded, slip,
}
import ./samples { mode }

// It falls by 25 Hz for each rpm, turns at 12 rpm, and rises as fast.
fn ripple() -> Excitation { slip().harmonic(6) }

// The crossings of one track through these speeds and frequencies.
fn along(source: Excitation, points: [(F64, F64)]) -> List<Text> {
  one_track(points).crossings([source]).map(each => place(each.rpm, each.hertz))
}

// The ripple's possible crossings of one break.
fn across(end: (F64, F64), beginning: (F64, F64)) -> List<Text> {
  tracker = broken_track([end, beginning])
  tracker.possible_crossings([ripple()]).map(each => place(each.rpm, each.hertz))
}

test "a slip's frequency has no sign, and a harmonic multiplies its offset" {
  expect [0.0, 6.0, 15.0].map(rpm => slip().hertz_at(rpm)) == [50.0, 25.0, 12.5]
  expect [6.0, 15.0].map(rpm => ripple().hertz_at(rpm)) == [150.0, 75.0]
}

test "a shaft ratio loses its sign before an offset is added" {
  shaft = each(Excitation.rotation("slip", -250.0), Excitation.gear_mesh("mesh", 125, -2.0))
  (right, wrong) = (shaft.offset_by(-50.0), shaft.offset_by(50.0))
  points = [(6.0, 20.0), (18.0, 20.0)]
  expect right.hertz_at(6.0) == 25.0
  expect along(right, points) == ["7.2 rpm, 20 Hz", "16.8 rpm, 20 Hz"]
  expect wrong.hertz_at(6.0) == 75.0
  expect along(wrong, points) == []
}

test "offsets add up, and leave the name alone" {
  sideband = mesh().offset_by(5.0).offset_by(-2.0)
  expect sideband.name == "mesh" and sideband.hertz_at(12.0) == 23.0
  expect sideband.harmonic(2).hertz_at(12.0) == 46.0
  expect mesh().harmonic(2).offset_by(3.0).hertz_at(12.0) == 43.0
}

test "with an offset of 0, a frequency keeps its sign" {
  source = each(mesh(), mesh().offset_by(0.0), mesh().offset_by(5.0).offset_by(-5.0))
  expect source == mesh()
  expect source.hertz_at(-6.0) == -10.0 and source.harmonic(-1).hertz_at(6.0) == -10.0
}

test "a mesh and its sidebands are crossed in order of speed" {
  tracker = follow([(6.0, [a(20.0)]), (18.0, [a(20.0)])])
  expect certain(tracker, [-5.0, 0.0, 5.0].map(hertz => mesh().offset_by(hertz))) == [
    "track 0, excitation 2: 9 rpm, 20 Hz",
    "track 0, excitation 1: 12 rpm, 20 Hz",
    "track 0, excitation 0: 15 rpm, 20 Hz",
  ]
}

test "a line is crossed as it falls, and as it rises" {
  expect along(ripple(), [(6.0, 90.0), (10.0, 110.0)]) == ["8 rpm, 100 Hz"]
  expect along(ripple(), [(13.0, 75.0), (17.0, 75.0)]) == ["15 rpm, 75 Hz"]
}

test "a falling line that's met at one of the speeds is reported once" {
  modes: List<Mode> = [a(100.0), b(40.0)]
  tracker = follow([(6.0, modes), (8.0, modes), (10.0, modes)])
  expect certain(tracker, [ripple()]) == ["track 0, excitation 0: 8 rpm, 100 Hz"]
}

test "a falling line can pass through a break" {
  tracker = follow([(6.0, [a(90.0)]), (10.0, [b(110.0)])])
  expect tracker.crossings([ripple()]) == []
  expect possible(tracker, [ripple()]) == ["track 0 at 6 to 1 at 10, excitation 0: 8 rpm, 100 Hz"]
}

test "a line that turns between two speeds is crossed where it really is" {
  expect along(ripple(), [(6.0, 75.0), (18.0, 75.0)]) == ["9 rpm, 75 Hz", "15 rpm, 75 Hz"]
  expect along(ripple(), [(6.0, 75.0), (13.0, 75.0)]) == ["9 rpm, 75 Hz"]
  expect along(ripple(), [(11.0, 75.0), (18.0, 75.0)]) == ["15 rpm, 75 Hz"]
  expect along(ripple(), [(11.0, 75.0), (13.0, 75.0)]) == []
}

test "a point on one leg doesn't hide a crossing of the other" {
  points = [(each(6.0, 9.0), 75.0), (each(15.0, 18.0), 75.0)]
  expect along(ripple(), points) == ["9 rpm, 75 Hz", "15 rpm, 75 Hz"]
}

test "a track at 0 Hz has one crossing where the line turns, and one just above it has two" {
  expect along(ripple(), [(6.1, 0.0), (17.3, each(0.0, 1e-20))]) == ["12 rpm, 0 Hz"]
  expect along(ripple(), [(6.0, 0.0), (12.0, 0.0), (18.0, 0.0)]) == ["12 rpm, 0 Hz"]
  expect along(ripple(), [(6.0, 1e-8), (18.0, 1e-8)]).size == 2
}

// 99 teeth mesh at 9.57 Hz at 5.8 rpm, which comes out a little low in floats.
test "rounding doesn't lose or double a meeting where the offset cancels the rest" {
  hertz = each(0.0, 0.0001)
  source = Excitation.gear_mesh("gear", 99).offset_by(-9.57 - hertz)
  expect along(source, [(5.0, hertz), (5.8, hertz)]) == [place(5.8, hertz)]
  expect along(source, [(5.0, hertz), (5.8, hertz), (6.0, 1.0)]) == [place(5.8, hertz)]
}

test "a break that a turning line passes through is reported once for each place" {
  expect across((6.0, 75.0), (13.0, 75.0)) == ["9 rpm, 75 Hz"]
  expect across((11.0, 75.0), (18.0, 75.0)) == ["15 rpm, 75 Hz"]
  expect across((6.0, 75.0), (18.0, 75.0)) == ["9 rpm, 75 Hz", "15 rpm, 75 Hz"]
  expect across((6.0, 0.0), (18.0, 0.0)) == ["12 rpm, 0 Hz"]
  expect across((11.0, 75.0), (13.0, 75.0)) == []
}

test "a break with a point on one leg is reported only if the other passes through it" {
  expect across((9.0, 75.0), (18.0, 75.0)) == ["15 rpm, 75 Hz"]
  expect across((6.0, 75.0), (15.0, 75.0)) == ["9 rpm, 75 Hz"]
  expect across((9.0, 75.0), (each(13.0, 15.0), 75.0)) == []
  expect across((12.0, 0.0), (18.0, 75.0)) == []
}

test "a break that both legs pass through warns of both speeds" {
  tracker = follow([(10.0, [a(30.0)]), (14.0, [b(30.0)])])
  expect possible(tracker, [ripple()]) == [
    "track 0 at 10 to 1 at 14, excitation 0: 10.8 rpm, 30 Hz",
    "track 0 at 10 to 1 at 14, excitation 0: 13.2 rpm, 30 Hz",
  ]

  expect across((10.0, 0.0), (14.0, 0.0)) == ["12 rpm, 0 Hz"]
  expect across((10.0, 50.0), (14.0, 30.0)) == [place(40.0 / 3.0, 100.0 / 3.0)]
  ends_on_it = follow([(10.0, [a(50.0)]), (14.0, [b(30.0)])])
  expect ends_on_it.crossings([ripple()]).map(each => each.rpm) == [10.0]
}

test "a break's second place takes its turn among the others" {
  mixed: List<Mode> = [mode(30.0, [1.0, 1.0, 0.0, 0.0]), mode(10.0, [1.0, -1.0, 0.0, 0.0])]
  tracker = follow([(10.0, [a(30.0), b(10.0)]), (14.0, mixed)])
  found = tracker.possible_crossings([ripple(), ripple()])
  expect found.map(each => (rounded(each.rpm), each.ended_track, each.excitation)) == [
    (10.8, 0, 0),
    (10.8, 0, 1),
    (11.6, 1, 0),
    (11.6, 1, 1),
    (12.4, 1, 0),
    (12.4, 1, 1),
    (13.2, 0, 0),
    (13.2, 0, 1),
  ]
}
