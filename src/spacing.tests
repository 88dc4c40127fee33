const easy = Tally { shapes: 100, with_room: 98, missed: 0 }
const fair = Tally { shapes: 100, with_room: 50, missed: 2 }
const hard = Tally { shapes: 100, with_room: 0, missed: 40 }

fn spacings(point_count: Size, tallies: [Tally]) -> List<Int> {
  var spacing = Spacing.new(point_count), found = List<Int>()
  for tally in tallies {
    spacing = spacing.after(tally)
    found.push(spacing.points)
  }

  found
}

test "easy speeds widen the spacing, while a sketch has enough points" {
  expect spacings(15_000, [fair, easy, easy, easy, easy]) == [32, 64, 128, 256, 256]
}

test "hard speeds narrow it, and it doesn't widen again" {
  expect spacings(15_000, [easy, hard, easy, hard, hard, hard]) == [64, 32, 32, 16, 8, 8]
}
