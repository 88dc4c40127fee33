// Times adding a speed with a spread, beside getting its whole matrix of similarities. The first
// should take at most three times as long.

import campbell { Mode, Tracker, similarities }
import math { pi }
import random
import ../tests/samples { disturbed, paired_modes, turn_pairs }

const speed_count = 100
const mode_count = 100
const pair_count = 34
const point_count = 15_000

fn main() {
  Console.print("turn    drift  ms a speed  matrix ms  ratio  tracks")

  // The third drift leaves each share just good enough, and the fourth breaks every track.
  for drift in [0.01, 0.1, 0.32, 1.0] {
    for is_worst in [false, true] { sweep(drift, is_worst) }
  }
}

// At worst each pair turns by 45 degrees at each speed, so none is linked by its own shapes.
fn sweep(drift: F64, is_worst: Bool) {
  var rng = random.new(1)
  weights = List.filled_by(point_count, _ => 0.5 + rng.float())
  base = paired_modes(edit rng, mode_count, pair_count, point_count)

  var tracker = Tracker.new(weights, spread: 0.001), before = base, adding = 0s, comparing = 0s
  tracker.add(0.0, before)
  for step in 1..=speed_count {
    angles =
      List.filled_by(pair_count, _ => pi * if is_worst { F64(step) / 4.0 } else { rng.float() })
    after = turn_pairs(base, angles).map(mode => disturbed(edit rng, mode, drift))

    start = Clock.monotonic()
    tracker.add(F64(step), after)
    middle = Clock.monotonic()
    if similarities(before, after, weights).size != mode_count { panic("a row is missing") }
    adding += middle - start
    comparing += Clock.monotonic() - middle
    before = after
  }

  Console.print(
    (if is_worst { "worst " } else { "random" })
      + "{drift}".pad_start(7)
      + milliseconds(adding / speed_count).pad_start(12)
      + milliseconds(comparing / speed_count).pad_start(11)
      + (adding.float_seconds() / comparing.float_seconds()).to_fixed(2).pad_start(7)
      + "{tracker.tracks().size}".pad_start(8)
  )
}

fn milliseconds(time: Duration) -> Text { (1000.0 * time.float_seconds()).to_fixed(3) }
