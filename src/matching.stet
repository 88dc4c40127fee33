// Compares every shape with every shape at the next speed, as far as it takes to link them.
//
// Each pair's dot product is first summed over its sketches, which gives a ceiling on its
// similarity. A new shape's likeliest match is summed in full. If that's above the ceilings of all
// the other pairs that have either shape, the match is *clear*: the linker would take it before any
// of them, so their sums needn't be finished. All pairs of the remaining shapes are summed in full.

import ./problem { Problem }
import ./shapes { Mode, Shape, Weights }
import ./sketches { Sketch }

// A sketch has one point in this many.
const spacing = 32

// A mode at one speed, a mode at the next, and their similarity.
pub data Match { from: Size, to: Size, similarity: F64 }

// A mode's shape, and how it compares with those of the speed before. It has a ceiling for each.
pub type Profile { shape: Shape, sketch: Sketch, ceilings: List<F32>, likeliest: Match? }

pub fn sketch_points(weights: Weights) -> List<Size> {
  sketches.choose_points(weights.roots, spacing)
}

// Checks the modes' shapes, and makes their profiles. The result is written over `spare`, since
// allocating its memory afresh takes as long as filling it.
pub fn profiles(
  modes: [Mode],
  weights: Weights,
  points: [Size],
  before: [Profile],
  take spare: List<Profile>,
) -> List<Profile> fails Problem {
  shapes.check_sizes(modes, weights)
  spare.truncate(modes.size)
  spare.grow_to(modes.size, Profile {
    shape: Shape.new(),
    sketch: Sketch.new(),
    ceilings: [],
    likeliest: none,
  })

  spare.parallel_chunks(weights.shapes_per_job(), (first, edit job) => {
    for at, edit profile in job {
      profile.load(modes[first + at].shape, first + at, weights, points, before)
    }
  })

  spare
}

// Returns the pairs that are good enough, less any that are sure to lose to a clear match. Those
// that share a mode are in order of `from` and then `to`.
pub fn contenders(
  before: [Profile],
  after: [Profile],
  is_good_enough: fn(F64) -> Bool,
) -> List<Match> {
  clear = clear_matches(before.size, after)
  var found = clear.filter(each => is_good_enough(each.similarity))
  if clear.size == min(before.size, after.size) { return found }

  froms = all_but(clear.map(each => each.from), before.size)
  tos = all_but(clear.map(each => each.to), after.size)
  matrix = shapes.similarities(
    froms.map(from => before[from].shape.view()),
    tos.map(to => after[to].shape.view()),
  )
  for i, row in matrix {
    for j, similarity in row {
      if is_good_enough(similarity) { found.push(Match { from: froms[i], to: tos[j], similarity }) }
    }
  }

  found
}

// The likeliest match is found first, so that one pass through the movements does all the rest.
simd fn Profile.load(
  edit self,
  movements: [F64],
  mode: Size,
  weights: Weights,
  points: [Size],
  before: [Profile],
) fails Problem {
  @sketch.draw(points, point => movements[point] * weights.roots[point])
  var cosines = before.map(other => @sketch.cosine(other.sketch))
  likeliest = cosines.find_max_by(cosine => cosine)

  similarity =
    @shape.load(movements, mode, weights, partner: likeliest.map(from => before[from].shape.view()))
  @likeliest = if (likeliest, similarity) is (some(from), some(value)) {
    Match { from, to: mode, similarity: value }
  } else {
    none
  }

  // The products that were sketched above may not even have been finite.
  if @shape.was_rescaled {
    @sketch.draw(points, point => @shape.value_at(point))
    cosines = before.map(other => @sketch.cosine(other.sketch))
  }

  @sketch.finish(@shape.squared_length)
  @ceilings.clear()
  for from, cosine in cosines { @ceilings.push(@sketch.ceiling(before[from].sketch, cosine)) }
}

// A pair's own ceiling is above its similarity, so it's clear if no second one is.
simd fn clear_matches(before_count: Size, after: [Profile]) -> List<Match> {
  var highest = List.filled(before_count, F32(0)), second = List.filled(before_count, F32(0))
  for profile in after {
    for from, ceiling in profile.ceilings[..before_count] {
      lower = if ceiling < highest[from] { ceiling } else { highest[from] }
      highest[from] = if ceiling > highest[from] { ceiling } else { highest[from] }
      second[from] = if lower > second[from] { lower } else { second[from] }
    }
  }

  var clear = List<Match>()
  for profile in after {
    likeliest = profile.likeliest else continue
    similarity = F32(likeliest.similarity)
    if second[likeliest.from] < similarity
        and profile.ceilings.count(ceiling => ceiling >= similarity) == 1 {
      clear.push(likeliest)
    }
  }

  clear
}

// The numbers below `count` that aren't in `taken`, in order.
fn all_but(taken: [Size], count: Size) -> List<Size> {
  var left = List<Size?>.filled_by(count, number => number)
  for number in taken { left[number] = none }
  left.filter_map(number => number)
}
