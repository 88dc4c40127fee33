// Whole sweeps with a spread.

import campbell { Group, Mode, tolerance }
import random { Rng }
import ./helpers { Sweep, origins, point_of }
import ./plain
import ./samples {
  disturbed, extreme_mode, extreme_values, mixed, random_modes, random_shape, random_weights,
  scaled,
}

// Half of them are full of ties, repeated shapes and shares right on the threshold. The rest have
// shapes that are long enough to be sketched, and that drift and mix.
fn random_sweep(edit rng: Rng) -> Sweep {
  min_similarity = [0.0, 0.5, 0.8, 0.8, 1.0][rng.below(5)]
  spread = [0.0, 0.0, 0.25, 1.0][rng.below(4)]
  if rng.chance(0.5) {
    steps = List.filled_by(5, _ => List.filled_by(rng.below(9), _ => small_mode(edit rng)))
    return Sweep { weights: [1.0, 2.0, 1.0, 1.0], min_similarity, spread, steps }
  }

  weights = random_weights(edit rng, 260)
  base = random_modes(edit rng, 7, weights.size)
  Sweep { weights, min_similarity, spread, steps: List.filled_by(3, _ => solve(edit rng, base)) }
}

fn small_mode(edit rng: Rng) -> Mode {
  var shape = List.filled_by(4, _ => F64(rng.between(-1, 1)))
  shape[rng.below(4)] = 1.0
  Mode { hertz: F64(rng.below(5)), shape }
}

fn solve(edit rng: Rng, base: [Mode]) -> List<Mode> {
  var modes = List.filled_by(base.size, at => {
    start = at / 3 * 3
    pattern = if rng.chance(0.5) { base[at] } else { mixed(edit rng, base[start..].first_items(3)) }
    hertz = if rng.chance(0.8) { F64(start) } else { F64(rng.below(9)) }
    disturbed(edit rng, Mode { ..pattern, hertz }, [0.0, 0.01, 0.4][rng.below(3)])
  })

  rng.shuffle(edit modes)
  modes
}

// Every mode is a mix of three patterns, so many are look-alikes. About half are in groups.
fn crowded_sweep(edit rng: Rng) -> Sweep {
  weights = List.filled_by([6, 6, 6, 260][rng.below(4)], _ => 0.5 + rng.float())
  base = random_modes(edit rng, 3, weights.size)
  steps = List.filled_by(3, _ => {
    patterns = List.filled_by(4, _ => mixed(edit rng, base))
    List.filled_by(rng.between(3, 8), at => {
      hertz = F64(if at < 4 { rng.below(2) } else { rng.below(9) })
      disturbed(edit rng, Mode { ..patterns[rng.below(4)], hertz }, 0.4)
    })
  })

  Sweep { weights, min_similarity: [0.5, 0.8, 0.9][rng.below(3)], spread: 0.001, steps }
}

test "the links and their shares are those of a plain model" (seed: u64) {
  var rng = random.new(seed)
  sweep = if each(false, true) { crowded_sweep(edit rng) } else { random_sweep(edit rng) }
  (tracker, weights, spread) =
    (sweep.tracker(), sweep.weights, sweep.spread else panic("no spread"))
  for step in 1..sweep.steps.size {
    (before, after) = (sweep.steps[step - 1][..], sweep.steps[step][..])
    first = plain.origins(before, after, weights, sweep.min_similarity)
    expected = plain.origins_with_spread(before, after, weights, sweep.min_similarity, spread)
    expect origins(tracker, step) == expected

    for to, origin in expected {
      point = point_of(tracker, step, to)
      expect (point.share is none) == (origin == first[to])

      from = origin else continue
      own = plain.similarity(before[from].shape, after[to].shape, weights)
      expect point.similarity is some(similarity) and similarity.is_near(own, tolerance)

      share = point.share else continue
      expect 0.0 <= share <= 1.0
      expect share.is_near(plain.pair_share(before, from, after, to, weights, spread), tolerance)
    }
  }
}

test "the groups are those of a plain model" (seed: u64) {
  var rng = random.new(seed), expected = List<Group>()
  sweep = random_sweep(edit rng)
  tracker = sweep.tracker()
  for step, modes in sweep.steps {
    for group in plain.groups(modes, sweep.spread else panic("no spread")) {
      tracks = group.map(mode => tracker.track_numbers()[step][mode]).sorted()
      if tracks.size >= 2 { expected.push(Group { step, rpm: F64(step), tracks }) }
    }
  }

  expect tracker.groups() == expected
}

test "a spread only adds links" (seed: u64) {
  var rng = random.new(seed)
  sweep = random_sweep(edit rng)
  (tracker, without) = (sweep.tracker(), Sweep { ..sweep, spread: none }.tracker())
  for step in 1..sweep.steps.size {
    for to, origin in origins(without, step) {
      expect point_of(without, step, to).share is none
      if origin is none { continue }

      expect origins(tracker, step)[to] == origin
      expect point_of(tracker, step, to) == point_of(without, step, to)
    }
  }
}

// A group's shapes stand for so many ways of vibrating. If only one of those is at the other speed,
// only one track can go on, however many modes there have that shape.
test "one shape doesn't carry two of a group's tracks by share" (seed: u64) {
  var rng = random.new(seed)
  weights = List.filled_by([8, 300][rng.below(2)], _ => 0.5 + rng.float())
  group = random_modes(edit rng, rng.between(2, 6), weights.size)
    .map(each => { Mode { ..each, hertz: 20.0 } })

  pattern = mixed(edit rng, group)
  copies = List.filled_by(rng.between(2, 6), at => {
    scaled(Mode { ..pattern, hertz: 100.0 * F64(at) + 20.0 }, rng.normal())
  })

  steps: List<List<Mode>> = if each(false, true) { [group, copies] } else { [copies, group] }
  sweep = Sweep { weights, min_similarity: 0.8, spread: 0.001, steps }
  own = origins(Sweep { ..sweep, spread: none }.tracker(), 1).count(origin => origin is not none)
  expect origins(sweep.tracker(), 1).count(origin => origin is not none) == max(own, 1)
}

test "flipping or rescaling shapes changes no track" (seed: u64) {
  var rng = random.new(seed)
  sweep = random_sweep(edit rng)
  steps = sweep.steps.map(modes => modes.map(mode => {
    scaled(mode, F64(10).pow(580.0 * rng.float() - 290.0).copysign(rng.float() - 0.5))
  }))

  expect Sweep { ..sweep, steps }.tracker().track_numbers() == sweep.tracker().track_numbers()
}

// Mixes a group anew. Each shape is an earlier one of the group's, with a little or a lot of the
// next. A little leaves it only just unlike enough to be kept in the span.
fn chained(edit rng: Rng, take group: List<Mode>, amount: F64) -> List<Mode> {
  rng.shuffle(edit group)
  List.filled_by(group.size, at => {
    (earlier, next) = (group[max(at - 1, 0)].shape[..], group[at].shape[..])
    shape = List.filled_by(next.size, point => earlier[point] + amount * next[point])
    scaled(Mode { ..group[at], shape }, rng.normal())
  })
}

// A mode that moves only at the even points, or only at the odd ones.
fn half_mode(edit rng: Rng, hertz: F64, parity: Int, point_count: Size) -> Mode {
  var shape = random_shape(edit rng, point_count)
  for point in parity..point_count by 2 { shape[point] = 0.0 }
  Mode { hertz, shape }
}

test "no track of a group ends while its span stays, however it's mixed" (seed: u64) {
  var rng = random.new(seed)
  weights = List.filled_by(rng.between(200, 300), _ => 0.5 + rng.float())
  group = List.filled_by(rng.between(2, 7), _ => half_mode(edit rng, 20.0, 0, weights.size))
  steps = List.filled_by(4, _ => {
    var modes = chained(edit rng, group, [0.013, 0.013, 1.0, 3.0][rng.below(4)])
    for _ in 0..rng.below(4) {
      other = half_mode(edit rng, F64(rng.below(2)), 1, weights.size)
      modes.insert(rng.between(0, modes.size), other)
    }

    modes
  })

  min_similarity = [0.01, 0.8, 1.0][rng.below(3)]
  tracker = Sweep { weights, min_similarity, spread: 0.001, steps }.tracker()
  for track in tracker.tracks() {
    expect [0, steps.size].has(track.points.count(point => point.hertz == 20.0))
  }
}

test "groups of any finite shapes are accepted, and their shares are in range" (seed: u64) {
  var rng = random.new(seed)
  weights = extreme_values(edit rng, [1, 2, 9, 40, 300][rng.below(5)])
  steps = List.filled_by(3, _ => List.filled_by(5, _ => extreme_mode(edit rng, weights.size)))
  tracker = Sweep { weights, min_similarity: 0.8, spread: 1.0, steps }.tracker()
  expect tracker.groups().size == steps.size
  for track in tracker.tracks() {
    expect track.points.filter_map(point => point.share).all(share => 0.799999 <= share <= 1.0)
  }
}
