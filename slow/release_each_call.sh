#!/bin/sh
# Releases a program for each call in README.md's table. A release only proves the part of the
# package that its program needs, and a proof that passes in the whole may fail in a part.
set -eu

failed=0

release() {
  echo "Releasing $1"
  tests/ship.sh <<END || failed=1
import wind/campbell

fn main() {
  ${2:-}
  Console.print("{$1}")
}
END
}

tracker='campbell.Tracker.new([1.0])'
modes='[campbell.Mode { hertz: 20.0, shape: [1.0] }]'
rotation='source = campbell.Excitation.rotation("rotor")'

release "tracker.track_numbers()" "var tracker = $tracker; tracker.add(6.0, $modes)"
release "$tracker.tracks().size"
release "$tracker.track_numbers()"
release "$tracker.groups().size"
release "$tracker.crossings([source])" "$rotation"
release "$tracker.possible_crossings([source])" "$rotation"
release "source.order" "$rotation"
release "source.order" 'source = campbell.Excitation.gear_mesh("mesh", 100)'
release "source.offset_by(-50.0).offset" "$rotation"
release "source.harmonic(6).order" "$rotation"
release "source.hertz_at(6.0)" "$rotation"
release "campbell.similarities(modes, modes, [1.0])" "modes = $modes"
exit $failed
