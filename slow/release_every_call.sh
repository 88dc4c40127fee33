#!/bin/sh
# Releases a program that makes every call in README.md's table, with a spread and an offset.
set -eu

tests/ship.sh <<'END'
import wind/campbell { Excitation, Mode, Tracker, similarities }

fn main() {
  weights = [1.0, 1.0, 1.0, 1.0]
  before = [
    Mode { hertz: 20.0, shape: [1.0, 0.0, 0.0, 0.0] },
    Mode { hertz: 20.0, shape: [0.0, 1.0, 0.0, 0.0] },
    Mode { hertz: 30.0, shape: [0.0, 0.0, 1.0, 0.0] },
  ]
  after = [
    Mode { hertz: 20.0, shape: [1.0, 1.0, 0.0, 0.0] },
    Mode { hertz: 20.0, shape: [1.0, -1.0, 0.0, 0.0] },
    Mode { hertz: 30.0, shape: [0.0, 0.0, 0.0, 1.0] },
  ]

  var tracker = Tracker.new(weights, min_similarity: 0.8, spread: 0.001)
  tracker.add(10.0, before)
  tracker.add(14.0, after)

  ripple = Excitation.rotation("slip", shaft_ratio: 250.0).offset_by(-50.0).harmonic(6)
  excitations = [Excitation.gear_mesh("mesh", teeth: 100), ripple]
  Console.print("{tracker.tracks().map(track => track.points.map(point => point.share else 0.0))}")
  Console.print("{tracker.track_numbers()}")
  Console.print("{tracker.groups().map(group => group.tracks)}")
  Console.print("{tracker.crossings(excitations)}")
  Console.print("{tracker.possible_crossings(excitations)}")
  Console.print("{ripple.hertz_at(6.0)}")
  Console.print("{similarities(before, after, weights)}")
}
END
