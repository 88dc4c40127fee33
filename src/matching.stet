// Compares every shape with every shape at the next speed, as far as it takes to link them.
//
// Each pair's dot product is first summed over its sketches, which gives a ceiling on its
// similarity. A pair's *rivals* are the other pairs that have either of its shapes. If its ceiling
// is above all of theirs, it's a *favorite*, and is summed in full. If its similarity is above them
// too, it's *clear*: the linker would take it before any rival, so their sums needn't be finished.
// All pairs of the remaining shapes are summed in full.

import parallel
import ./linking { Score, score, score_of }
import ./problem { Problem }
import ./shapes { Checked, Mode, Shape, Similarity, Weights }
import ./sketches { Probe, Sketch }
import ./spacing { Spacing, Tally, has_room }
import ./vectors

part proofs/rivals

// Shapes with fewer points take less time to sum in full than to sketch.
const min_sketched_size = 256

// A mode at one speed, a mode at the next, and their similarity.
pub data Match { from: Size, to: Size, similarity: Similarity }

// Holds the latest speed's shapes.
pub type Matcher {
  pub readonly weights: Weights,
  spacing: Spacing,
  probes: List<Probe>,
  kept: List<Kept>,
}
  claim sketches.are_within(@probes, @weights.values.size)
  claim are_ready(@kept, @weights)

  // No sketch is out of date.
  claim @probes.is_empty() or every kept in @kept { kept.sketch.is_of(kept.shape(), @probes) }

type Kept { movements: List<F64>, squared_length: F64, sketch: Sketch }

pub type Snapshot { movements: List<List<F64>>, squared_lengths: List<F64> }
  claim @movements.size == @squared_lengths.size

// A shape at the next speed, with a ceiling for its similarity to each kept one.
type Arrival { checked: Checked, sketch: Sketch, ceilings: List<F32>, leader: Leader? }

// The place of the highest of some ceilings, and the highest of the rest.
data Leader { at: Size, runner_up: F32 }

// A kept shape's favorite pair, with the highest of its rivals' ceilings.
data Favorite { to: Size, rival_ceiling: F32 }

pub fn Matcher.new(take weights: Weights) -> Matcher {
  claim result.holds([]) and identical(result.weight_list(), weights.values)

  first = Spacing.new(weights.values.size)
  is_sketched = weights.values.size >= min_sketched_size
  probes: List<Probe> = if is_sketched {
    sketches.choose_probes(weights.values, first.points)
  } else {
    []
  }

  Matcher { weights, spacing: first, probes, kept: [] }
}

// Replaces the kept shapes with those of `modes`. Returns the pairs of an old shape and a new one
// that are good enough, apart from the rivals of clear ones. Pairs that share a shape are in order.
pub fn Matcher.advance(edit self, modes: [Mode], min_score: Score) -> List<Match> fails Problem {
  claim if fails { identical(self, old self) }
  claim if fails problem { shapes.is_fault_of(problem, modes, @weight_list()) }
  claim identical(@weight_list(), (old self).weight_list())
  claim if succeeds {
    @holds(modes) and (old self).are_matches(result, modes, min_score)
  }

  if @probes.is_empty() { return @advance_in_full(modes, min_score) }

  arrivals = @examine_all(modes)
  favorites = find_favorites(@kept.size, arrivals)
  var kept = @kept.take()
  clear = settle(edit kept, favorites, modes, arrivals, @weights)
  prove every pair in clear { is_clear(pair, old @kept, favorites, modes, @weights) }
  tos = all_but(clear.map(pair => pair.to), modes.size)
  rest = compare_rest(kept, clear, tos, modes, arrivals, @weights, min_score)
  prove is_rest(rest, old @kept, clear, modes, @weights, min_score)
  proof nothing_good_is_left_out(old self, modes, arrivals, favorites, clear, rest, min_score)
  @kept = keep(kept, clear, tos, modes, arrivals, @weights)

  with_room = clear.count(
    pair => favorites[pair.from] is some(favorite)
      and has_room(pair.similarity, favorite.rival_ceiling)
  )
  missed = modes.size - all_but(rest.map(pair => pair.to), modes.size).size
  @respace(Tally { shapes: modes.size, with_room, missed })
  clear.filter(pair => score(pair.similarity) >= min_score) + rest
}

pub fn Matcher.shapes(self) -> List<Shape> {
  claim @keeps(result)

  @kept.map(kept => kept.shape())
}

// Copies the kept shapes, which `advance` overwrites.
pub fn Matcher.snapshot(self) -> Snapshot {
  claim @keeps(result.shapes())

  Snapshot {
    movements: copies_of(@shapes(), [], @weights.values.size),
    squared_lengths: @kept.map(kept => kept.squared_length),
  }
}

pub fn Snapshot.shapes(self) -> List<Shape> {
  List.filled_by(@movements.size, at => {
    Shape { movements: @movements[at], squared_length: @squared_lengths[at] }
  })
}

fn Matcher.advance_in_full(edit self, modes: [Mode], min_score: Score) -> List<Match>
    fails Problem {
  proved require @probes.is_empty()
  claim if fails { identical(self, old self) }
  claim if fails problem { shapes.is_fault_of(problem, modes, @weight_list()) }
  claim identical(@weight_list(), (old self).weight_list())
  claim if succeeds {
    @holds(modes) and (old self).are_matches(result, modes, min_score)
  }

  checked = shapes.check_all(modes, @weights)
  after = shapes.of(modes, checked)
  found = good_pairs(@kept.map(kept => kept.shape()), after, @weights, min_score)
  copy_in(edit @kept, after)
  found
}

fn copy_in(edit kept: List<Kept>, after: [Shape]) {
  claim kept.size == after.size and every to, shape in after { identical(kept[to].shape(), shape) }

  kept.truncate(after.size)
  kept.grow_to(after.size, Kept { movements: [], squared_length: 0.0, sketch: Sketch.empty() })
  for to, edit each in kept {
    each.movements.clear()
    each.movements.extend(after[to].movements)
    each.squared_length = after[to].squared_length
  }
}

// Two sketches can only be compared if they have the same probes, so new ones mean new sketches.
fn Matcher.respace(edit self, tally: Tally) {
  claim identical(@weights, old @weights) and @kept.size == old @kept.size
  claim every at, kept in @kept { identical(kept.shape(), (old @kept)[at].shape()) }

  previous = replace(edit @spacing, @spacing.after(tally))
  if @spacing.points == previous.points { return }

  probes = sketches.choose_probes(@weights.values, @spacing.points)
  sketch_again(edit @kept, probes)
  @probes = probes
}

fn sketch_again(edit kept: [Kept], probes: [Probe]) {
  proved require every each in kept { sketches.are_within(probes, each.movements.size) }
  claim every at, each in kept {
    identical(each.shape(), (old kept)[at].shape()) and each.sketch.is_of(each.shape(), probes)
  }

  kept.parallel_each((at, edit each) => {
    invariant every i in 0..at { kept[i].sketch.is_of(kept[i].shape(), probes) }

    each.sketch = Sketch.new(each.shape(), probes)
  })
}

fn Kept.shape(self) -> Shape {
  Shape { movements: @movements, squared_length: @squared_length }
}

fn Matcher.examine_all(self, modes: [Mode]) -> List<Arrival> fails Problem {
  proved require not @probes.is_empty()
  claim if fails problem { shapes.is_fault_of(problem, modes, @weight_list()) }
  claim if succeeds { have_arrived(result, modes, @weights) }
  claim if succeeds {
    every to, arrival in result { @has_examined(arrival, modes[to]) }
  }

  // Each shape is sketched while it's still in the cache from its check. Don't pass these closures
  // to a helper of ours: a program that adds the package couldn't prove what `examine` requires.
  shapes.check_sizes(modes, @weights)
  if shapes.is_worth_sharing(modes.size, @weights) {
    parallel.filled_by(modes.size, at => @examine(modes[at], shapes.check(modes[at], at, @weights)))
  } else {
    List.filled_by(modes.size, at => @examine(modes[at], shapes.check(modes[at], at, @weights)))
  }
}

simd fn Matcher.examine(self, mode: Mode, take checked: Checked) -> Arrival {
  proved require not @probes.is_empty(), shapes.is_shape_of(checked.shape(mode), mode, @weights)
  claim identical(result.checked, checked) and @has_examined(result, mode)

  sketch = Sketch.new(checked.shape(mode), @probes)
  ceilings = @kept.map(other => sketch.ceiling(other.sketch))
  Arrival { checked, sketch, leader: leader(ceilings), ceilings }
}

fn leader(ceilings: [F32]) -> Leader? {
  claim if result is some(found) { leads(found, ceilings) }

  var highest = try ceilings.first(), found = Leader { at: 0, runner_up: 0.0 }
  for at in 1..ceilings.size {
    if ceilings[at] > highest {
      found = Leader { at, runner_up: highest }
      highest = ceilings[at]
    } else if ceilings[at] > found.runner_up {
      found.runner_up = ceilings[at]
    }
  }

  found
}

// Returns each kept shape's favorite, if it has one.
simd fn find_favorites(kept_count: Size, arrivals: [Arrival]) -> List<Favorite?> {
  proved require every arrival in arrivals { is_ranked(arrival, kept_count) }
  claim result.size == kept_count and are_favorites(result, arrivals)

  // Each kept shape's two highest ceilings.
  var highest = List.filled(kept_count, F32(0)), second = List.filled(kept_count, F32(0))
  for to, arrival in arrivals {
    invariant every from in 0..kept_count {
      are_top_two(highest[from], second[from], arrivals, to, from)
    }

    raise(edit highest, edit second, arrival.ceilings)
  }

  var found = List<Favorite?>.filled(kept_count, none)
  for to, arrival in arrivals {
    Leader { at: from, runner_up } = arrival.leader else continue
    rival_ceiling = max(runner_up, second[from])
    if arrival.ceilings[from] > rival_ceiling { found[from] = Favorite { to, rival_ceiling } }
  }

  found
}

inline fn raise(edit highest: [F32], edit second: [F32], ceilings: [F32]) {
  require highest.size == ceilings.size, second.size == ceilings.size
  claim every at, ceiling in ceilings {
    is_raised(highest[at], second[at], (old highest)[at], (old second)[at], ceiling)
  }

  for from, ceiling in ceilings {
    lower = if ceiling < highest[from] { ceiling } else { highest[from] }
    highest[from] = if ceiling > highest[from] { ceiling } else { highest[from] }
    second[from] = if lower > second[from] { lower } else { second[from] }
  }
}

// Returns the clear pairs. Each one's old movements are of no more use, so they're overwritten with
// its new ones while both are in the cache.
fn settle(
  edit kept: [Kept],
  favorites: [Favorite?],
  modes: [Mode],
  arrivals: [Arrival],
  weights: Weights,
) -> List<Match> {
  proved require favorites.size == kept.size, are_favorites(favorites, arrivals)
  proved require are_ready(kept, weights), have_arrived(arrivals, modes, weights)
  claim are_in_range(result, kept.size, modes.size)
  claim every pair in result { is_clear(pair, old kept, favorites, modes, weights) }
  claim every i in 0..result.size {
    every j in 0..i { result[j].from < result[i].from }
  }

  claim every pair in result {
    identical(kept[pair.from].movements, arrivals[pair.to].checked.shape(modes[pair.to]).movements)
  }

  claim every from, each in kept {
    each.movements.size == weights.values.size
      and (identical(each, (old kept)[from]) or any pair in result { pair.from == from })
  }

  var clear = List<Match?>.filled(kept.size, none)
  parallel.each_index(kept.size, from => {
    invariant clear.size == kept.size and every at, each in kept {
      if clear[at] is some(pair) {
        at < from
          and pair.from == at
          and is_clear(pair, old kept, favorites, modes, weights)
          and pair.to < modes.size
          and identical(each.movements, arrivals[pair.to].checked.shape(modes[pair.to]).movements)
      } else {
        identical(each, (old kept)[at])
      }
    }

    Favorite { to, rival_ceiling } = favorites[from] else return
    next = arrivals[to].checked.shape(modes[to])

    // `never panics` can't allow a panic in a parallel loop, so that's left to `compare_rest`.
    similarity = shapes.similarity(kept[from].shape(), next, weights) else return
    if similarity > rival_ceiling {
      clear[from] = Match { from, to, similarity }
      vectors.overwrite(edit kept[from].movements, next.movements)
    }
  })

  clear.filter_map(pair => pair)
}

// Returns the good enough pairs of shapes that are in no clear one. `tos` lists the new ones.
fn compare_rest(
  kept: [Kept],
  clear: [Match],
  tos: [Size],
  modes: [Mode],
  arrivals: [Arrival],
  weights: Weights,
  min_score: Score,
) -> List<Match> {
  proved require are_in_range(clear, kept.size, modes.size), every to in tos { to < modes.size }
  proved require every to in 0..modes.size {
    tos.has(to) != any pair in clear { pair.to == to }
  }

  proved require have_arrived(arrivals, modes, weights)
  proved require every from, each in kept {
    shapes.is_ready(each.shape(), weights) or any pair in clear { pair.from == from }
  }

  claim is_rest(result, kept, clear, modes, weights, min_score)

  if tos.is_empty() { return [] }

  froms = all_but(clear.map(pair => pair.from), kept.size)
  before = froms.map(from => kept[from].shape())
  after = tos.map(to => arrivals[to].checked.shape(modes[to]))
  pairs = good_pairs(before, after, weights, min_score)
  found = pairs.map(pair => Match { ..pair, from: froms[pair.from], to: tos[pair.to] })
  prove every i, from in froms {
    every j, to in tos {
      if score_of(similarity_to(kept[from], modes[to], weights)) >= min_score {
        has_pair(found, from, to)
      }
    }
  } by {
    prove identical(
      shapes.formula(before[i].movements, after[j].movements, weights.values),
      similarity_to(kept[from], modes[to], weights),
    )
  }

  found
}

fn good_pairs(before: [Shape], after: [Shape], weights: Weights, min_score: Score) -> List<Match> {
  proved require every shape in before { shapes.is_ready(shape, weights) }
  proved require every shape in after { shapes.is_ready(shape, weights) }
  claim every pair in result { is_good_pair(pair, before, after, weights, min_score) }
  claim every i in 0..before.size {
    every j in 0..after.size {
      is_listed_if_good(result, i, j, before, after, weights, min_score)
    }
  }

  var found = List<Match>()
  table = shapes.Table.new(before, after, weights)
  for from in 0..before.size {
    for to in 0..after.size {
      invariant every pair in found { is_good_pair(pair, before, after, weights, min_score) }
      invariant every i in 0..from {
        every j in 0..after.size {
          is_listed_if_good(found, i, j, before, after, weights, min_score)
        }
      }

      invariant every j in 0..to {
        is_listed_if_good(found, from, j, before, after, weights, min_score)
      }

      similarity = table.at(from, to)
      if score(similarity) >= min_score { found.push(Match { from, to, similarity }) }
    }
  }

  found
}

// The numbers below `count` that aren't in `taken`, in order.
fn all_but(taken: [Size], count: Size) -> List<Size> {
  proved require every number in taken { number < count }
  claim result.size <= count and every number in result { number < count and not taken.has(number) }
  claim every number in 0..count { taken.has(number) or result.has(number) }

  var left = List<Size?>.filled_by(count, number => number)
  for at, number in taken {
    invariant left.size == count and every n in 0..count {
      if taken[..at].has(n) { left[n] is none } else { left[n] == n }
    }

    left[number] = none
  }

  left.filter_map(number => number)
}

// Returns the new shapes, in the memory of the previous ones, since allocating it afresh takes as
// long as filling it. A clear pair's new movements are there already, and `rest` lists the others.
fn keep(
  take previous: List<Kept>,
  clear: [Match],
  rest: [Size],
  modes: [Mode],
  take arrivals: List<Arrival>,
  weights: Weights,
) -> List<Kept> {
  proved require have_arrived(arrivals, modes, weights),
    are_in_range(clear, previous.size, modes.size)
  proved require every each in previous { each.movements.size <= weights.values.size }
  proved require every i in 0..clear.size {
    every j in 0..i { clear[j].from < clear[i].from }
  }

  proved require every pair in clear {
    identical(
      previous[pair.from].movements,
      arrivals[pair.to].checked.shape(modes[pair.to]).movements,
    )
  }

  proved require every to in rest { to < modes.size }
  proved require every to in 0..modes.size {
    rest.has(to) or any pair in clear { pair.to == to }
  }

  claim result.size == modes.size and every to, each in result {
    identical(each.shape(), arrivals[to].checked.shape(modes[to]))
      and identical(each.sketch, arrivals[to].sketch)
  }

  spec wanted = range_list(0, modes.size).map(to => arrivals[to].checked.shape(modes[to]))
  var copies = List.filled(modes.size, List<F64>())
  for at, pair in clear {
    invariant every i in 0..at {
      identical(copies[clear[i].to], wanted[clear[i].to].movements)
    }

    invariant every i in at..clear.size {
      identical(previous[clear[i].from].movements, wanted[clear[i].to].movements)
    }

    copies[pair.to] = previous[pair.from].movements.take()
  }

  if not rest.is_empty() {
    rooms = copies_of(
      rest.map(to => arrivals[to].checked.shape(modes[to])),
      previous,
      weights.values.size,
    )
    for at, room in take rooms {
      invariant every pair in clear { identical(copies[pair.to], wanted[pair.to].movements) }
      invariant every i in 0..at { identical(copies[rest[i]], wanted[rest[i]].movements) }

      copies[rest[at]] = room
    }
  }

  var kept = List<Kept>()
  for to, Arrival { checked, sketch, .. } in take arrivals {
    invariant kept.size == to and copies.size == modes.size

    kept.push(Kept {
      movements: copies[to].take(),
      squared_length: checked.shape(modes[to]).squared_length,
      sketch,
    })
  }

  kept
}

// Copies each shape's movements, into the memory of `unused` while that lasts.
fn copies_of(originals: [Shape], take unused: List<Kept>, point_count: Size) -> List<List<F64>> {
  proved require every shape in originals { shape.movements.size == point_count }
  proved require every each in unused { each.movements.size <= point_count }
  claim result.size == originals.size
  claim every at, shape in originals { identical(result[at], shape.movements) }

  unused.retain(shape => not shape.movements.is_empty())
  var rooms = List<List<F64>>()
  for at in 0..originals.size { rooms.push(take_room(edit unused, point_count)) }

  rooms.parallel_each((at, edit room) => {
    invariant rooms.size == originals.size and every each in rooms { each.size <= point_count }

    room.grow_to(point_count, 0.0)
    vectors.overwrite(edit room, originals[at].movements)
  })

  rooms
}

// New memory is reserved on the caller's thread, so that the caller can use it again afterward.
fn take_room(edit unused: List<Kept>, point_count: Size) -> List<F64> {
  if unused.pop() is some(shape) { return shape.movements }
  var room = List<F64>()
  room.reserve_exact(point_count)
  room
}

pub spec fn Matcher.weight_list(self) -> [F64] { @weights.values }

pub spec fn Matcher.count(self) -> Int { @kept.size }

pub spec fn Matcher.keeps(self, list: [Shape]) -> Bool {
  list.size == @kept.size and every at, shape in list { identical(shape, @kept[at].shape()) }
}

// Whether the kept shapes are those of these modes, each under its own mode's number.
pub spec fn Matcher.holds(self, modes: [Mode]) -> Bool {
  @kept.size == modes.size
    and every at, mode in modes { shapes.is_shape_of(@kept[at].shape(), mode, @weights) }
}

// The similarity of a kept shape to a mode at the next speed.
pub spec fn Matcher.similarity(self, from: Int, mode: Mode) -> F64 {
  if 0 <= from < @kept.size { similarity_to(@kept[from], mode, @weights) } else { F64.nan() }
}

// Whether the ceiling of that pair, if it's sketched, is ten steps of a score above its similarity.
// That's so for every pair, but it rests on how long sums round, and is only tested.
pub spec fn Matcher.is_under_ceiling(self, from: Int, mode: Mode) -> Bool {
  @probes.is_empty() or @similarity(from, mode) + 1e-5 < @ceiling(from, mode)
}

// Whether these matches are all good ones, and stand for all the good ones that there are.
pub spec fn Matcher.are_matches(self, matches: [Match], modes: [Mode], min_score: Score) -> Bool {
  (every pair in matches {
    is_match(pair, @kept, modes, @weights) and score(pair.similarity) >= min_score
  })
    and every from in 0..@kept.size {
      every to, mode in modes {
        if score_of(@similarity(from, mode)) >= min_score and @is_under_ceiling(from, mode) {
          has_pair(matches, from, to)
            or is_beaten(matches, from, to, score_of(@similarity(from, mode)))
        }
      }
    }
}

pub spec fn has_pair(matches: [Match], from: Int, to: Int) -> Bool {
  any pair in matches { pair.from == from and pair.to == to }
}

// Whether one of a pair's shapes has a match with a higher score, which has no rival in the list.
pub spec fn is_beaten(matches: [Match], from: Int, to: Int, pair_score: Int) -> Bool {
  any best in matches {
    (best.from == from or best.to == to)
      and score(best.similarity) > pair_score
      and is_alone(best, matches)
  }
}

pub spec fn is_alone(pair: Match, matches: [Match]) -> Bool {
  every other in matches { (other.from == pair.from) == (other.to == pair.to) }
}

pub spec fn are_in_range(matches: [Match], from_count: Int, to_count: Int) -> Bool {
  every pair in matches { pair.from < from_count and pair.to < to_count }
}

spec fn is_match(pair: Match, kept: [Kept], modes: [Mode], weights: Weights) -> Bool {
  pair.from < kept.size
    and pair.to < modes.size
    and identical(pair.similarity, similarity_to(kept[pair.from], modes[pair.to], weights))
}

spec fn similarity_to(kept: Kept, mode: Mode, weights: Weights) -> F64 {
  shapes.formula(kept.movements, shapes.movements_of(mode, weights.values), weights.values)
}

spec fn Matcher.ceiling(self, from: Int, mode: Mode) -> F32 {
  if not (0 <= from < @kept.size) { return F32.nan() }
  sketches.ceiling_between(@kept[from].shape(), shapes.shape_of(mode, @weights.values), @probes)
}

spec fn are_ready(kept: [Kept], weights: Weights) -> Bool {
  every each in kept { shapes.is_ready(each.shape(), weights) }
}
