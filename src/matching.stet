// Compares every shape with every shape at the next speed, as far as it takes to link them.
//
// Each pair's dot product is first summed over its sketches, which gives a ceiling on its
// similarity. A pair's *rivals* are the other pairs that have either of its shapes. If its ceiling
// is above all of theirs, it's a *favorite*, and is summed in full. If its similarity is above them
// too, it's *clear*: the linker would take it before any rival, so their sums needn't be finished.
// All pairs of the remaining shapes are summed in full.

import parallel
import ./linking { Score, score, score_of }
import ./problem { Problem }
import ./shapes { Checked, Mode, Shape, Similarity, Weights }
import ./sketches { Probe, Sketch }
import ./spacing { Spacing, Tally, has_room }
import ./storage { Move, StoredShape, are_copies }

part proofs/rivals

// Shapes with fewer points take less time to sum in full than to sketch.
const min_sketched_size = 256

// A mode at one speed, a mode at the next, and their similarity.
pub data Match { from: Size, to: Size, similarity: Similarity }

// Holds the latest speed's shapes and, if it has any probes, a sketch of each.
pub type Matcher {
  pub readonly weights: Weights,
  spacing: Spacing,
  probes: List<Probe>,
  kept: List<StoredShape>,
  kept_sketches: List<Sketch>,
}
  claim sketches.are_within(@probes, @weights.values.size)
  claim are_ready(@kept, @weights)

  // No sketch is out of date.
  claim @probes.is_empty() or are_sketched(@kept, @kept_sketches, @probes)

// A shape at the next speed, with a ceiling for its similarity to each kept one.
type Arrival { checked: Checked, sketch: Sketch, ceilings: List<F32>, leader: Leader? }

// The place of the highest of some ceilings, and the highest of the rest.
data Leader { at: Size, runner_up: F32 }

// A kept shape's favorite pair, with the highest of its rivals' ceilings.
data Favorite { to: Size, rival_ceiling: F32 }

pub fn Matcher.new(take weights: Weights) -> Matcher {
  claim result.holds([]) and identical(result.weight_list(), weights.values)

  first = Spacing.new(weights.values.size)
  is_sketched = weights.values.size >= min_sketched_size
  probes: List<Probe> = if is_sketched {
    sketches.choose_probes(weights.values, first.points)
  } else {
    []
  }

  Matcher { weights, spacing: first, probes, kept: [], kept_sketches: [] }
}

// Replaces the kept shapes with those of `modes`. Returns the pairs of an old shape and a new one
// that are good enough, apart from the rivals of clear ones. Pairs that share a shape are in order.
pub fn Matcher.advance(edit self, modes: [Mode], min_score: Score) -> List<Match> fails Problem {
  claim if fails { identical(self, old self) }
  claim if fails problem { shapes.is_fault_of(problem, modes, @weight_list()) }
  claim identical(@weight_list(), (old self).weight_list())
  claim if succeeds {
    @holds(modes) and (old self).are_matches(result, modes, min_score)
  }

  if @probes.is_empty() { return @advance_in_full(modes, min_score) }

  arrivals = @examine_all(modes)
  favorites = find_favorites(@kept.size, arrivals)
  var kept = @kept.take()
  clear = confirm_favorites(edit kept, favorites, modes, arrivals, @weights)
  prove every pair in clear { is_clear(pair, old @kept, favorites, modes, @weights) }
  rest = compare_rest(kept, clear, modes, arrivals, @weights, min_score)
  prove is_rest(rest, old @kept, clear, modes, @weights, min_score)
  proof nothing_good_is_left_out(old self, modes, arrivals, favorites, clear, rest, min_score)

  after = List.filled_by(modes.size, to => arrivals[to].checked.shape(modes[to]))
  moves = clear.map(pair => Move { from: pair.from, to: pair.to })
  storage.store_rest(edit kept, after, moves)
  @kept = kept
  @kept_sketches = sketches_of(arrivals)

  with_room = clear.count(
    pair => favorites[pair.from] is some(favorite)
      and has_room(pair.similarity, favorite.rival_ceiling)
  )
  missed = count_new_shapes(rest, modes.size)
  @respace(Tally { shapes: modes.size, with_room, missed })
  clear.filter(pair => score(pair.similarity) >= min_score) + rest
}

pub fn Matcher.shapes(self) -> List<Shape> {
  claim are_copies(@kept, result)

  storage.shapes_of(@kept)
}

// Copies the kept shapes, which `advance` overwrites.
pub fn Matcher.snapshot(self) -> List<StoredShape> {
  claim are_copies(result, @shapes())

  var copies = List<StoredShape>()
  storage.store(edit copies, @shapes())
  copies
}

fn Matcher.advance_in_full(edit self, modes: [Mode], min_score: Score) -> List<Match>
    fails Problem {
  proved require @probes.is_empty()
  claim if fails { identical(self, old self) }
  claim if fails problem { shapes.is_fault_of(problem, modes, @weight_list()) }
  claim identical(@weight_list(), (old self).weight_list())
  claim if succeeds {
    @holds(modes) and (old self).are_matches(result, modes, min_score)
  }

  checked = shapes.check_all(modes, @weights)
  after = shapes.of(modes, checked)
  found = good_pairs(@shapes(), after, @weights, min_score)
  storage.store(edit @kept, after)
  found
}

// Two sketches can only be compared if they have the same probes, so new ones mean new sketches.
fn Matcher.respace(edit self, tally: Tally) {
  claim identical(@weights, old @weights) and identical(@kept, old @kept)

  previous = replace(edit @spacing, @spacing.after(tally))
  if @spacing.points == previous.points { return }

  probes = sketches.choose_probes(@weights.values, @spacing.points)
  @kept_sketches = sketch_all(@kept, probes)
  @probes = probes
}

fn sketch_all(kept: [StoredShape], probes: [Probe]) -> List<Sketch> {
  proved require every each in kept { sketches.are_within(probes, each.movements.size) }
  claim are_sketched(kept, result, probes)

  parallel.filled_by(kept.size, at => Sketch.new(kept[at].shape(), probes))
}

fn sketches_of(take arrivals: List<Arrival>) -> List<Sketch> {
  claim result.size == arrivals.size
    and every to, sketch in result { identical(sketch, arrivals[to].sketch) }

  var found = List<Sketch>()
  found.reserve(arrivals.size)
  for Arrival { sketch, .. } in take arrivals { found.push(sketch) }
  found
}

fn Matcher.examine_all(self, modes: [Mode]) -> List<Arrival> fails Problem {
  proved require not @probes.is_empty()
  claim if fails problem { shapes.is_fault_of(problem, modes, @weight_list()) }
  claim if succeeds { have_arrived(result, modes, @weights) }
  claim if succeeds {
    every to, arrival in result { @has_examined(arrival, modes[to]) }
  }

  // Each shape is sketched while it's still in the cache from its check. Don't pass these closures
  // to a helper of ours: a program that adds the package couldn't prove what `examine` requires.
  shapes.check_sizes(modes, @weights)
  if shapes.is_worth_sharing(modes.size, @weights) {
    parallel.filled_by(modes.size, at => @examine(modes[at], shapes.check(modes[at], at, @weights)))
  } else {
    List.filled_by(modes.size, at => @examine(modes[at], shapes.check(modes[at], at, @weights)))
  }
}

simd fn Matcher.examine(self, mode: Mode, take checked: Checked) -> Arrival {
  proved require not @probes.is_empty(), shapes.is_shape_of(checked.shape(mode), mode, @weights)
  claim identical(result.checked, checked) and @has_examined(result, mode)

  sketch = Sketch.new(checked.shape(mode), @probes)
  ceilings = @kept_sketches.map(other => sketch.ceiling(other))
  Arrival { checked, sketch, leader: leader(ceilings), ceilings }
}

fn leader(ceilings: [F32]) -> Leader? {
  claim if result is some(found) { leads(found, ceilings) }

  var highest = try ceilings.first(), found = Leader { at: 0, runner_up: 0.0 }
  for at in 1..ceilings.size {
    if ceilings[at] > highest {
      found = Leader { at, runner_up: highest }
      highest = ceilings[at]
    } else if ceilings[at] > found.runner_up {
      found.runner_up = ceilings[at]
    }
  }

  found
}

// Returns each kept shape's favorite, if it has one.
simd fn find_favorites(kept_count: Size, arrivals: [Arrival]) -> List<Favorite?> {
  proved require every arrival in arrivals { is_ranked(arrival, kept_count) }
  claim result.size == kept_count and are_favorites(result, arrivals)

  // Each kept shape's two highest ceilings.
  var highest = List.filled(kept_count, F32(0)), second = List.filled(kept_count, F32(0))
  for to, arrival in arrivals {
    invariant every from in 0..kept_count {
      are_top_two(highest[from], second[from], arrivals, to, from)
    }

    raise(edit highest, edit second, arrival.ceilings)
  }

  var found = List<Favorite?>.filled(kept_count, none)
  for to, arrival in arrivals {
    Leader { at: from, runner_up } = arrival.leader else continue
    rival_ceiling = max(runner_up, second[from])
    if arrival.ceilings[from] > rival_ceiling { found[from] = Favorite { to, rival_ceiling } }
  }

  found
}

inline fn raise(edit highest: [F32], edit second: [F32], ceilings: [F32]) {
  require highest.size == ceilings.size, second.size == ceilings.size
  claim every at, ceiling in ceilings {
    is_raised(highest[at], second[at], (old highest)[at], (old second)[at], ceiling)
  }

  for from, ceiling in ceilings {
    lower = if ceiling < highest[from] { ceiling } else { highest[from] }
    highest[from] = if ceiling > highest[from] { ceiling } else { highest[from] }
    second[from] = if lower > second[from] { lower } else { second[from] }
  }
}

// Sums each favorite in full, and returns those that are clear. A clear pair's old shape is of no
// more use, so it's overwritten with the new one while both are in the cache.
fn confirm_favorites(
  edit kept: [StoredShape],
  favorites: [Favorite?],
  modes: [Mode],
  arrivals: [Arrival],
  weights: Weights,
) -> List<Match> {
  proved require favorites.size == kept.size, are_favorites(favorites, arrivals)
  proved require are_ready(kept, weights), have_arrived(arrivals, modes, weights)
  claim are_in_range(result, kept.size, modes.size)
  claim every pair in result { is_clear(pair, old kept, favorites, modes, weights) }
  claim every i in 0..result.size {
    every j in 0..i { result[j].from < result[i].from }
  }

  claim every pair in result {
    identical(kept[pair.from].shape(), arrivals[pair.to].checked.shape(modes[pair.to]))
  }

  claim every from, each in kept {
    each.movements.size == weights.values.size
      and (identical(each, (old kept)[from]) or any pair in result { pair.from == from })
  }

  var clear = List<Match?>.filled(kept.size, none)
  parallel.each_index(kept.size, from => {
    invariant clear.size == kept.size and every at, each in kept {
      if clear[at] is some(pair) {
        at < from
          and pair.from == at
          and is_clear(pair, old kept, favorites, modes, weights)
          and pair.to < modes.size
          and identical(each.shape(), arrivals[pair.to].checked.shape(modes[pair.to]))
      } else {
        identical(each, (old kept)[at])
      }
    }

    Favorite { to, rival_ceiling } = favorites[from] else return
    next = arrivals[to].checked.shape(modes[to])

    // `never panics` can't allow a panic in a parallel loop, so that's left to `compare_rest`.
    similarity = shapes.similarity(kept[from].shape(), next, weights) else return
    if similarity > rival_ceiling {
      clear[from] = Match { from, to, similarity }
      kept[from].overwrite(next)
    }
  })

  clear.filter_map(pair => pair)
}

// Returns the good enough pairs of shapes that are in no clear one.
fn compare_rest(
  kept: [StoredShape],
  clear: [Match],
  modes: [Mode],
  arrivals: [Arrival],
  weights: Weights,
  min_score: Score,
) -> List<Match> {
  proved require are_in_range(clear, kept.size, modes.size)
  proved require have_arrived(arrivals, modes, weights)
  proved require every from, each in kept {
    shapes.is_ready(each.shape(), weights) or any pair in clear { pair.from == from }
  }

  claim is_rest(result, kept, clear, modes, weights, min_score)

  tos = all_but(clear.map(pair => pair.to), modes.size)
  if tos.is_empty() { return [] }

  froms = all_but(clear.map(pair => pair.from), kept.size)
  before = froms.map(from => kept[from].shape())
  after = tos.map(to => arrivals[to].checked.shape(modes[to]))
  pairs = good_pairs(before, after, weights, min_score)
  found = pairs.map(pair => Match { ..pair, from: froms[pair.from], to: tos[pair.to] })
  prove every i, from in froms {
    every j, to in tos {
      if score_of(similarity_to(kept[from], modes[to], weights)) >= min_score {
        has_pair(found, from, to)
      }
    }
  } by {
    prove identical(
      shapes.formula(before[i].movements, after[j].movements, weights.values),
      similarity_to(kept[from], modes[to], weights),
    )
  }

  found
}

fn good_pairs(before: [Shape], after: [Shape], weights: Weights, min_score: Score) -> List<Match> {
  proved require every shape in before { shapes.is_ready(shape, weights) }
  proved require every shape in after { shapes.is_ready(shape, weights) }
  claim every pair in result { is_good_pair(pair, before, after, weights, min_score) }
  claim every i in 0..before.size {
    every j in 0..after.size {
      is_listed_if_good(result, i, j, before, after, weights, min_score)
    }
  }

  var found = List<Match>()
  table = shapes.Table.new(before, after, weights)
  for from in 0..before.size {
    for to in 0..after.size {
      invariant every pair in found { is_good_pair(pair, before, after, weights, min_score) }
      invariant every i in 0..from {
        every j in 0..after.size {
          is_listed_if_good(found, i, j, before, after, weights, min_score)
        }
      }

      invariant every j in 0..to {
        is_listed_if_good(found, from, j, before, after, weights, min_score)
      }

      similarity = table.at(from, to)
      if score(similarity) >= min_score { found.push(Match { from, to, similarity }) }
    }
  }

  found
}

// How many of the new shapes are in any of these pairs.
fn count_new_shapes(pairs: [Match], count: Size) -> Size {
  proved require every pair in pairs { pair.to < count }

  if pairs.is_empty() { return 0 }
  count - all_but(pairs.map(pair => pair.to), count).size
}

// The numbers below `count` that aren't in `taken`, in order.
fn all_but(taken: [Size], count: Size) -> List<Size> {
  proved require every number in taken { number < count }
  claim result.size <= count and every number in result { number < count and not taken.has(number) }
  claim every number in 0..count { taken.has(number) or result.has(number) }

  var left = List<Size?>.filled_by(count, number => number)
  for at, number in taken {
    invariant left.size == count and every n in 0..count {
      if taken[..at].has(n) { left[n] is none } else { left[n] == n }
    }

    left[number] = none
  }

  left.filter_map(number => number)
}

pub spec fn Matcher.weight_list(self) -> [F64] { @weights.values }

pub spec fn Matcher.count(self) -> Int { @kept.size }

// Whether the kept shapes are those of these modes, each under its own mode's number.
pub spec fn Matcher.holds(self, modes: [Mode]) -> Bool {
  @kept.size == modes.size
    and every at, mode in modes { shapes.is_shape_of(@kept[at].shape(), mode, @weights) }
}

// The similarity of a kept shape to a mode at the next speed.
pub spec fn Matcher.similarity(self, from: Int, mode: Mode) -> F64 {
  if 0 <= from < @kept.size { similarity_to(@kept[from], mode, @weights) } else { F64.nan() }
}

// Whether the ceiling of that pair, if it's sketched, is ten steps of a score above its similarity.
// That's so for every pair, but it rests on how long sums round, and is only tested.
pub spec fn Matcher.is_under_ceiling(self, from: Int, mode: Mode) -> Bool {
  @probes.is_empty() or @similarity(from, mode) + 1e-5 < @ceiling(from, mode)
}

// Whether these matches are all good ones, and stand for all the good ones that there are.
pub spec fn Matcher.are_matches(self, matches: [Match], modes: [Mode], min_score: Score) -> Bool {
  (every pair in matches {
    is_match(pair, @kept, modes, @weights) and score(pair.similarity) >= min_score
  })
    and every from in 0..@kept.size {
      every to, mode in modes {
        if score_of(@similarity(from, mode)) >= min_score and @is_under_ceiling(from, mode) {
          has_pair(matches, from, to)
            or is_beaten(matches, from, to, score_of(@similarity(from, mode)))
        }
      }
    }
}

pub spec fn has_pair(matches: [Match], from: Int, to: Int) -> Bool {
  any pair in matches { pair.from == from and pair.to == to }
}

// Whether one of a pair's shapes has a match with a higher score, which has no rival in the list.
pub spec fn is_beaten(matches: [Match], from: Int, to: Int, pair_score: Int) -> Bool {
  any best in matches {
    (best.from == from or best.to == to)
      and score(best.similarity) > pair_score
      and is_alone(best, matches)
  }
}

pub spec fn is_alone(pair: Match, matches: [Match]) -> Bool {
  every other in matches { (other.from == pair.from) == (other.to == pair.to) }
}

pub spec fn are_in_range(matches: [Match], from_count: Int, to_count: Int) -> Bool {
  every pair in matches { pair.from < from_count and pair.to < to_count }
}

spec fn is_match(pair: Match, kept: [StoredShape], modes: [Mode], weights: Weights) -> Bool {
  pair.from < kept.size
    and pair.to < modes.size
    and identical(pair.similarity, similarity_to(kept[pair.from], modes[pair.to], weights))
}

spec fn similarity_to(kept: StoredShape, mode: Mode, weights: Weights) -> F64 {
  shapes.formula(kept.movements, shapes.movements_of(mode, weights.values), weights.values)
}

spec fn Matcher.ceiling(self, from: Int, mode: Mode) -> F32 {
  if not (0 <= from < @kept.size) { return F32.nan() }
  sketches.ceiling_between(@kept[from].shape(), shapes.shape_of(mode, @weights.values), @probes)
}

spec fn are_ready(kept: [StoredShape], weights: Weights) -> Bool {
  every each in kept { shapes.is_ready(each.shape(), weights) }
}

spec fn are_sketched(kept: [StoredShape], found: [Sketch], probes: [Probe]) -> Bool {
  found.size == kept.size and every at, sketch in found { sketch.is_of(kept[at].shape(), probes) }
}
