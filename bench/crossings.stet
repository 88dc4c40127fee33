// Times the searches for crossings and possible crossings, on long tracks and on short ones.

import campbell { Excitation, Mode, Tracker }
import random
import ../tests/samples { random_shape }

const speed_count = 200
const mode_count = 20
const point_count = 64
const run_count = 300

fn main() {
  excitations = List.filled_by(200, at => Excitation.gear_mesh("gear", teeth: 20 + 10 * at))
  Console.print("points a track  crossings     us   possible     us")
  for length in [speed_count, 10, 1] {
    tracker = sweep(length)
    Console.print(
      "{length}".pad_start(14)
        + fastest(() => tracker.crossings(excitations).size)
        + fastest(() => tracker.possible_crossings(excitations).size)
    )
  }
}

// A sweep in which every track breaks after `length` speeds.
fn sweep(length: Size) -> Tracker {
  var rng = random.new(1), tracker = Tracker.new(List.filled(point_count, 1.0))
  var modes = List<Mode>()
  frequencies = List.filled_by(mode_count, _ => F64(2000).pow(rng.float()))
  for step in 0..speed_count {
    if step % length == 0 {
      modes = frequencies.map(hertz => Mode { hertz, shape: random_shape(edit rng, point_count) })
    }

    tracker.add(5.0 + 15.0 * F64(step) / F64(speed_count), modes)
  }

  tracker
}

// How many the search finds, and its best time.
fn fastest<E>(search: fn() -> Int fails E) -> Text fails E {
  var best = 1h, count = 0
  for _ in 0..run_count {
    start = Clock.monotonic()
    count = search()
    best = min(best, Clock.monotonic() - start)
  }

  "{count}".pad_start(11) + "{best.micros()}".pad_start(7)
}
