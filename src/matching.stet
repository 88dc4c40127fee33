// Compares every shape with every shape at the next speed, as far as it takes to link them.
//
// Each pair's dot product is first summed over its sketches, which gives a ceiling on its
// similarity. A pair's *rivals* are the other pairs that have either of its shapes. If its ceiling
// is above all of theirs, it's a *favorite*, and is summed in full. If its similarity is above them
// too, it's *clear*: the linker would take it before any rival, so their sums needn't be finished.
// All pairs of the remaining shapes are summed in full.

import parallel
import ./problem { Problem }
import ./shapes { Checked, Mode, Shape, Weights }
import ./sketches { Probe, Sketch }
import ./spacing { Spacing, Tally, has_room }
import ./vectors

// Shapes with fewer points take less time to sum in full than to sketch.
const min_sketched_size = 256

// A mode at one speed, a mode at the next, and their similarity.
pub data Match { from: Size, to: Size, similarity: F64 }

// Holds the latest speed's shapes.
pub type Matcher { weights: Weights, spacing: Spacing, probes: List<Probe>, kept: List<Kept> }

type Kept { movements: List<F64>, squared_length: F64, sketch: Sketch }

// A shape at the next speed, with a ceiling for its similarity to each kept one.
type Arrival { checked: Checked, sketch: Sketch, ceilings: List<F32>, leader: Leader? }

// The place of the highest of some ceilings, and the highest of the rest.
data Leader { at: Size, runner_up: F32 }

// A kept shape's favorite pair, with the highest of its rivals' ceilings.
data Favorite { to: Size, rival_ceiling: F32 }

pub fn Matcher.new(take weights: Weights) -> Matcher {
  first = Spacing.new(weights.values.size)
  is_sketched = weights.values.size >= min_sketched_size
  probes: List<Probe> = if is_sketched {
    sketches.choose_probes(weights.values, first.points)
  } else {
    []
  }

  Matcher { weights, spacing: first, probes, kept: [] }
}

// Replaces the kept shapes with those of `modes`. Returns the pairs of an old shape and a new one
// that are good enough, apart from the rivals of clear ones. Pairs that share a shape are in order.
pub fn Matcher.advance(edit self, modes: [Mode], is_good_enough: fn(F64) -> Bool) -> List<Match>
    fails Problem {
  claim if fails { identical(self, old self) }

  if @probes.is_empty() { return @advance_in_full(modes, is_good_enough) }

  arrivals = shapes.check_each(modes, @weights, (mode, take checked) => @examine(mode, checked))
  favorites = find_favorites(@kept.size, arrivals)
  clear = settle(edit @kept, favorites, modes, arrivals, @weights)
  rest = @compare_rest(clear, modes, arrivals, is_good_enough)
  @kept = keep(@kept.take(), clear, modes, arrivals)

  with_room = clear.count(
    pair => favorites[pair.from] is some(favorite)
      and has_room(pair.similarity, favorite.rival_ceiling)
  )
  missed = modes.size - all_but(rest.map(pair => pair.to), modes.size).size
  @respace(Tally { shapes: modes.size, with_room, missed })
  clear.filter(pair => is_good_enough(pair.similarity)) + rest
}

fn Matcher.advance_in_full(edit self, modes: [Mode], is_good_enough: fn(F64) -> Bool) -> List<Match>
    fails Problem {
  checked = shapes.check_all(modes, @weights)
  after = shapes.of(modes, checked)
  found = good_pairs(@kept.map(kept => kept.shape()), after, @weights, is_good_enough)

  @kept.truncate(modes.size)
  @kept.grow_to(modes.size, Kept { movements: [], squared_length: 0.0, sketch: Sketch.empty() })
  for to, edit kept in @kept {
    kept.movements.clear()
    kept.movements.extend(after[to].movements)
    kept.squared_length = after[to].squared_length
  }

  found
}

// Two sketches can only be compared if they have the same probes, so new ones mean new sketches.
fn Matcher.respace(edit self, tally: Tally) {
  previous = replace(edit @spacing, @spacing.after(tally))
  if @spacing.points == previous.points { return }

  probes = sketches.choose_probes(@weights.values, @spacing.points)
  @kept.parallel_each((_, edit kept) => { kept.sketch = Sketch.new(kept.shape(), probes) })
  @probes = probes
}

fn Kept.shape(self) -> Shape {
  Shape { movements: @movements, squared_length: @squared_length }
}

simd fn Matcher.examine(self, mode: Mode, take checked: Checked) -> Arrival {
  sketch = Sketch.new(checked.shape(mode), @probes)
  ceilings = @kept.map(other => sketch.ceiling(other.sketch))
  Arrival { checked, sketch, leader: leader(ceilings), ceilings }
}

fn leader(ceilings: [F32]) -> Leader? {
  var highest = try ceilings.first(), found = Leader { at: 0, runner_up: 0.0 }
  for at in 1..ceilings.size {
    if ceilings[at] > highest {
      found = Leader { at, runner_up: highest }
      highest = ceilings[at]
    } else if ceilings[at] > found.runner_up {
      found.runner_up = ceilings[at]
    }
  }

  found
}

// Returns each kept shape's favorite, if it has one.
simd fn find_favorites(kept_count: Size, arrivals: [Arrival]) -> List<Favorite?> {
  // Each kept shape's two highest ceilings.
  var highest = List.filled(kept_count, F32(0)), second = List.filled(kept_count, F32(0))
  for arrival in arrivals {
    for from, ceiling in arrival.ceilings[..kept_count] {
      lower = if ceiling < highest[from] { ceiling } else { highest[from] }
      highest[from] = if ceiling > highest[from] { ceiling } else { highest[from] }
      second[from] = if lower > second[from] { lower } else { second[from] }
    }
  }

  var found = List<Favorite?>.filled(kept_count, none)
  for to, arrival in arrivals {
    Leader { at: from, runner_up } = arrival.leader else continue
    rival_ceiling = max(runner_up, second[from])
    if arrival.ceilings[from] > rival_ceiling { found[from] = Favorite { to, rival_ceiling } }
  }

  found
}

// Returns the clear pairs. Each one's old movements are of no more use, so they're overwritten with
// its new ones while both are in the cache.
fn settle(
  edit kept: [Kept],
  favorites: [Favorite?],
  modes: [Mode],
  arrivals: [Arrival],
  weights: Weights,
) -> List<Match> {
  var clear = List<Match?>.filled(kept.size, none)
  parallel.each_index(kept.size, from => {
    Favorite { to, rival_ceiling } = favorites[from] else return
    next = arrivals[to].checked.shape(modes[to])
    similarity = shapes.similarity(kept[from].shape(), next, weights)
    if similarity > rival_ceiling {
      clear[from] = Match { from, to, similarity }
      vectors.overwrite(edit kept[from].movements, next.movements)
    }
  })

  clear.filter_map(pair => pair)
}

// Returns the good enough pairs of shapes that are in no clear one.
fn Matcher.compare_rest(
  self,
  clear: [Match],
  modes: [Mode],
  arrivals: [Arrival],
  is_good_enough: fn(F64) -> Bool,
) -> List<Match> {
  if clear.size == min(@kept.size, modes.size) { return [] }

  froms = all_but(clear.map(pair => pair.from), @kept.size)
  tos = all_but(clear.map(pair => pair.to), modes.size)
  before = froms.map(from => @kept[from].shape())
  after = tos.map(to => arrivals[to].checked.shape(modes[to]))

  var found = good_pairs(before, after, @weights, is_good_enough)
  for edit pair in found {
    pair = Match { ..pair, from: froms[pair.from], to: tos[pair.to] }
  }

  found
}

fn good_pairs(
  before: [Shape],
  after: [Shape],
  weights: Weights,
  is_good_enough: fn(F64) -> Bool,
) -> List<Match> {
  var found = List<Match>()
  table = shapes.Table.new(before, after, weights)
  for from in 0..before.size {
    for to in 0..after.size {
      similarity = table.at(from, to)
      if is_good_enough(similarity) { found.push(Match { from, to, similarity }) }
    }
  }

  found
}

// The numbers below `count` that aren't in `taken`, in order.
fn all_but(taken: [Size], count: Size) -> List<Size> {
  var left = List<Size?>.filled_by(count, number => number)
  for number in taken { left[number] = none }
  left.filter_map(number => number)
}

// Returns the new shapes, in the memory of the previous ones, since allocating it afresh takes as
// long as filling it. A clear pair's new movements are there already.
fn keep(
  take previous: List<Kept>,
  clear: [Match],
  modes: [Mode],
  take arrivals: List<Arrival>,
) -> List<Kept> {
  var copies = List.filled(modes.size, List<F64>())
  for pair in clear { copies[pair.to] = previous[pair.from].movements.take() }

  if clear.size < modes.size {
    previous.retain(shape => not shape.movements.is_empty())
    rest = all_but(clear.map(pair => pair.to), modes.size)
    var rooms = rest.map(to => take_room(edit previous, modes[to].shape.size))
    rooms.parallel_each((at, edit room) => {
      shape = arrivals[rest[at]].checked.shape(modes[rest[at]])
      room.grow_to(shape.movements.size, 0.0)
      vectors.overwrite(edit room, shape.movements)
    })

    for at, room in take rooms { copies[rest[at]] = room }
  }

  var kept = List<Kept>()
  for to, Arrival { checked, sketch, .. } in take arrivals {
    kept.push(Kept {
      movements: copies[to].take(),
      squared_length: checked.shape(modes[to]).squared_length,
      sketch,
    })
  }

  kept
}

// New memory is reserved on the caller's thread, so that the caller can use it again afterward.
fn take_room(edit unused: List<Kept>, point_count: Size) -> List<F64> {
  if unused.pop() is some(shape) { return shape.movements }
  var room = List<F64>()
  room.reserve_exact(point_count)
  room
}
