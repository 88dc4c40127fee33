// Times groups that split into separate modes and join again, which is where look-alikes are
// sought.

import campbell { Mode, Tracker }
import random
import ../tests/samples { mixed, random_modes }

const speed_count = 10

fn main() {
  Console.print("modes  points  a group  copies  ms a speed  tracks")
  for (mode_count, point_count) in [(100, 15_000), (600, 600)] {
    for group_size in [2, 10, mode_count] {
      for copy_count in [1, 2] { sweep(mode_count, point_count, group_size, copy_count) }
    }
  }
}

// Every other speed has separate mixes of each group's shapes, with `copy_count` of each mix.
fn sweep(mode_count: Size, point_count: Size, group_size: Size, copy_count: Size) {
  var rng = random.new(1), joined = random_modes(edit rng, mode_count, point_count)
  var apart = List<Mode>()
  for at in 0..mode_count {
    group = at / group_size
    joined[at].hertz = F64(group)
    mix = if at % copy_count == 0 {
      mixed(edit rng, joined.chunk(group, group_size))
    } else {
      apart[at - 1]
    }

    apart.push(Mode { ..mix, hertz: F64(at) })
  }

  var tracker = Tracker.new(List.filled(point_count, 1.0), spread: 0.0)
  tracker.add(0.0, joined)
  start = Clock.monotonic()
  for step in 1..=speed_count {
    tracker.add(F64(step), if step % 2 == 1 { apart[..] } else { joined[..] })
  }

  time = (Clock.monotonic() - start) / speed_count

  Console.print(
    "{mode_count}".pad_start(5)
      + "{point_count}".pad_start(8)
      + "{group_size}".pad_start(9)
      + "{copy_count}".pad_start(8)
      + (1000.0 * time.float_seconds()).to_fixed(2).pad_start(12)
      + "{tracker.tracks().size}".pad_start(8)
  )
}
