// Decides how far apart a sketch's points are. Shapes that drift little can be told apart at few
// points, and those that drift far need many. The choice changes the time taken, and no answer.

// Sketches of fewer points than this can look alike by chance.
const min_sketch_points = 32

// A sketch with a spacing of s holds about 1/s of a shape's squared length, or more, so unrelated
// shapes get a ceiling near (1 - 1/s)^2. The first is enough for matches above 0.95, and the
// narrowest for those above the default threshold.
const first_spacing = 32
const narrowest = 8

// Summing every pair of this many shapes in full costs little more than reading them.
const cheap_count = 8

// `widest` comes down each time that a spacing proves too wide, so the two can't take turns.
pub type Spacing { pub readonly points: Size, widest: Size } where points > 0

// How one speed's shapes fared. Some were in a clear pair with so much `room` that half the sketch
// would have done, and some were `missed`: they had a good match, but it wasn't clear.
pub data Tally { shapes: Size, with_room: Size, missed: Size }

pub fn Spacing.new(point_count: Size) -> Spacing {
  widest = max(point_count / min_sketch_points, narrowest)
  Spacing { points: min(first_spacing, widest), widest }
}

// Whether a clear pair would still be clear with a third of its lead. Halving the sketch should
// leave about half.
pub fn has_room(similarity: F64, rival_ceiling: F64) -> Bool {
  3.0 * (1.0 - similarity) < 1.0 - rival_ceiling
}

// The spacing for the next speed.
pub fn Spacing.after(self, tally: Tally) -> Spacing {
  tolerated = max(cheap_count, tally.shapes / 8)
  if tally.missed > tolerated {
    narrower = max(@points / 2, narrowest)
    return Spacing { points: narrower, widest: narrower }
  }

  is_easy = tally.with_room > 0 and tally.shapes - tally.with_room <= tolerated / 2
  if is_easy and 2 * @points <= @widest { Spacing { ..self, points: 2 * @points } } else { self }
}
