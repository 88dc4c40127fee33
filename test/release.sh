#!/bin/sh
# Releases a program that only asks for a similarity. slow/ releases those that take longer.
set -eu

printed=$(tests/ship.sh <<'END'
import wind/campbell { Mode, similarities }

fn main() {
  (a, b) = (Mode { hertz: 1.0, shape: [1.0, 0.0] }, Mode { hertz: 1.0, shape: [1.0, 1.0] })
  Console.print("{similarities([a], [b], [1.0, 1.0])}")
}
END
)

echo "$printed"
[ "$printed" = "[[0.5]]" ]
