// The plain version, which the tests and the benchmark hold the package to. It's written from the
// formula, and must share no code with the package.

import campbell { Mode }

pub fn similarity(a: [F64], b: [F64], weights: [F64]) -> F64 {
  var ab = 0.0, aa = 0.0, bb = 0.0
  for point, weight in weights {
    ab += weight * a[point] * b[point]
    aa += weight * a[point] * a[point]
    bb += weight * b[point] * b[point]
  }

  ab * ab / (aa * bb)
}

// A shape's highest similarity to anything in a group's span.
pub fn share(shape: [F64], group: [List<F64>], weights: [F64]) -> F64 {
  var kept = List<List<F64>>()
  for each in group {
    if share_in_all(each, kept, weights) <= 0.9999 { kept.push(each) }
  }

  share_in_all(shape, kept, weights)
}

// Elimination on the matrix of dot products leaves the shape's squared distance from the others'
// span in its last corner.
fn share_in_all(shape: [F64], others: [List<F64>], weights: [F64]) -> F64 {
  all = others + [copy shape]
  var dots = all.map(a => all.map(b => dot(a, b, weights)))
  for pivot in 0..others.size {
    for row in pivot + 1..all.size {
      factor = dots[row][pivot] / dots[pivot][pivot]
      for column in 0..all.size { dots[row][column] -= factor * dots[pivot][column] }
    }
  }

  1.0 - dots[others.size][others.size] / dot(shape, shape, weights)
}

fn dot(a: [F64], b: [F64], weights: [F64]) -> F64 {
  var sum = 0.0
  for point, weight in weights { sum += weight * a[point] * b[point] }
  sum
}

// Scores every pair in full, and links them best first. Item j is the place in `before` of the mode
// that after[j] carries on from.
pub fn origins(before: [Mode], after: [Mode], weights: [F64], min_similarity: F64) -> List<Int?> {
  var pairs = List<(F64, F64, Int, Int)>()
  for from, a in before {
    for to, b in after {
      score = millionths(similarity(a.shape, b.shape, weights))
      if score >= millionths(min_similarity) {
        pairs.push((-score, (a.hertz - b.hertz).abs(), from, to))
      }
    }
  }

  var found = List<Int?>.filled(after.size, none)
  for (_, _, from, to) in pairs.sorted_by(pair => pair) {
    if found[to] is none and not found.has(from) { found[to] = from }
  }

  found
}

// The same with a spread: after those links, the pairs that are still free are linked by share,
// unless either mode has a look-alike that's linked to the other's group.
pub fn origins_with_spread(
  before: [Mode],
  after: [Mode],
  weights: [F64],
  min_similarity: F64,
  spread: F64,
) -> List<Int?> {
  var pairs = List<(F64, F64, Int, Int)>()
  for from, a in before {
    for to, b in after {
      score = millionths(similarity(a.shape, b.shape, weights))
      pairs.push((-score, (a.hertz - b.hertz).abs(), from, to))
    }
  }

  var found = origins(before, after, weights, min_similarity)
  for (_, _, from, to) in pairs.sorted_by(pair => pair) {
    if found[to] is not none or found.has(from) { continue }

    shared = pair_share(before, from, after, to, weights, spread)
    if millionths(shared) < millionths(min_similarity) { continue }

    (from_group, to_group) = (group_of(before, from, spread), group_of(after, to, spread))
    from_alikes = look_alikes(before, from, weights, min_similarity, spread)
    to_alikes = look_alikes(after, to, weights, min_similarity, spread)
    if not has_link(found, from_alikes, to_group) and not has_link(found, from_group, to_alikes) {
      found[to] = from
    }
  }

  found
}

fn has_link(found: [Int?], froms: [Int], tos: [Int]) -> Bool {
  tos.any(to => found[to] is some(from) and froms.has(from))
}

// The modes of other groups whose similarity to this one reaches the threshold.
fn look_alikes(
  modes: [Mode],
  mode: Int,
  weights: [F64],
  min_similarity: F64,
  spread: F64,
) -> List<Int> {
  group = group_of(modes, mode, spread)
  List.filled_by(modes.size, at => at).filter(other => {
    score = millionths(similarity(modes[mode].shape, modes[other].shape, weights))
    not group.has(other) and score >= millionths(min_similarity)
  })
}

pub fn pair_share(
  before: [Mode],
  from: Int,
  after: [Mode],
  to: Int,
  weights: [F64],
  spread: F64,
) -> F64 {
  max(
    share(before[from].shape, shapes_grouped_with(after, to, spread), weights),
    share(after[to].shape, shapes_grouped_with(before, from, spread), weights),
  )
}

fn shapes_grouped_with(modes: [Mode], mode: Int, spread: F64) -> List<List<F64>> {
  group_of(modes, mode, spread).map(member => modes[member].shape)
}

fn group_of(modes: [Mode], mode: Int, spread: F64) -> List<Int> {
  all = groups(modes, spread)
  all.first_where(each => each.has(mode)) else panic("a mode is in no group")
}

// Every group, in order of frequency, with its modes in the order supplied.
pub fn groups(modes: [Mode], spread: F64) -> List<List<Int>> {
  var found = List<List<Int>>(), lower = 0.0
  for mode in List.filled_by(modes.size, at => at).sorted_by(at => modes[at].hertz) {
    higher = modes[mode].hertz
    if found.is_empty() or not (higher - lower <= spread * higher) { found.push([]) }
    found[found.size - 1].push(mode)
    lower = higher
  }

  found.map(group => group.sorted())
}

fn millionths(value: F64) -> F64 { (value * 1e6 + 0.381966011250105).floor() }
