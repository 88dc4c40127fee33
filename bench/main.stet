// Times a sweep of 100 speeds at several sizes, beside the plain version's similarities.

import campbell { Mode, Tracker }
import random
import ../tests/plain
import ../tests/samples { disturbed, random_modes, random_weights }

const speed_count = 100

// The sweep cycles through this many sets of modes, so that large ones don't stay in the cache.
const set_count = 10

fn main() {
  Console.print("modes   points  ms a speed   plain ms  tracks")
  for (mode_count, point_count) in [(10, 2000), (30, 6000), (100, 10_000), (300, 30_000)] {
    var rng = random.new(1)
    weights = random_weights(edit rng, point_count)
    base = random_modes(edit rng, mode_count, point_count)
    sets = List.filled_by(set_count, _ => base.map(mode => disturbed(edit rng, mode, 0.1)))

    start = Clock.monotonic()
    track_count = count_tracks(sets, weights)
    middle = Clock.monotonic()
    match_count = count_plain_matches(sets[0], sets[1], weights)
    end = Clock.monotonic()
    if track_count != match_count { panic("the two versions disagree") }

    Console.print(
      "{mode_count}".pad_start(5)
        + "{point_count}".pad_start(9)
        + milliseconds((middle - start) / speed_count).pad_start(12)
        + milliseconds(end - middle).pad_start(11)
        + "{track_count}".pad_start(8)
    )
  }
}

fn count_tracks(sets: [List<Mode>], weights: [F64]) -> Int {
  var tracker = Tracker.new(weights)
  for step in 0..speed_count { tracker.add(F64(step), sets[step % sets.size]) }
  tracker.tracks().size
}

fn count_plain_matches(before: [Mode], after: [Mode], weights: [F64]) -> Int {
  before.sum(a => after.count(b => plain.similarity(a.shape, b.shape, weights) >= 0.8))
}

fn milliseconds(time: Duration) -> Text { (1000.0 * time.float_seconds()).to_fixed(3) }
