// Splits a large group into modes that each have a look-alike, and joins it again.

import campbell { Mode, Tracker }
import random { Rng }
import ../tests/samples { mixed, random_modes }

fn main() {
  var rng = random.new(1)
  check_split(edit rng, mode_count: 100, point_count: 15_000)
  check_split(edit rng, mode_count: 2000, point_count: 200)
}

// Every pair has a share of 1, but only one of each two look-alikes can be linked to the group.
fn check_split(edit rng: Rng, mode_count: Size, point_count: Size) {
  group = random_modes(edit rng, mode_count, point_count).map(mode => Mode { ..mode, hertz: 20.0 })
  mixes = List.filled_by(mode_count / 2, _ => mixed(edit rng, group.first_items(point_count)))
  apart = List.filled_by(mode_count, at => Mode { ..mixes[at / 2], hertz: F64(at) })

  var tracker = Tracker.new(List.filled(point_count, 1.0), spread: 0.0)
  tracker.add(0.0, group)
  tracker.add(1.0, apart)
  tracker.add(2.0, group)

  numbers = tracker.track_numbers()
  for twins in numbers[1].chunks(2) {
    for step in [0, 2] {
      if twins.count(track => numbers[step].has(track)) != 1 {
        panic("both look-alikes were linked, or neither")
      }
    }
  }
}
