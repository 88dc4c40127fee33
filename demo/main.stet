// Follows a made-up drivetrain from 6 to 16 rpm of its rotor. To use your own, replace `solve`.

import campbell { Excitation, Mode, Track, TrackPoint, Tracker }
import math { pi }

const point_count = 3000

fn main() {
  // Each point's inertia. The rotor's end is the heavier.
  inertias = List.filled_by(point_count, point => 2.0 - position(point))

  // Modes that are within 0.1% of each other's frequency are followed as a group.
  var tracker = Tracker.new(inertias, spread: 0.001)
  for rpm in 6..=16 { tracker.add(F64(rpm), solve(F64(rpm))) }
  for number, track in tracker.tracks() { Console.print("track {number}: {describe(track)}") }

  for group in tracker.groups() {
    Console.print("tracks {group.tracks} share a frequency at {group.rpm} rpm")
  }

  excitations = [
    Excitation.rotation("rotor").harmonic(3),
    Excitation.rotation("generator", shaft_ratio: 97.0),
    Excitation.gear_mesh("ring gear", teeth: 99),
    Excitation.gear_mesh("middle pinion", teeth: 24, shaft_ratio: 24.0).harmonic(5),
    Excitation.gear_mesh("fast pinion", teeth: 22, shaft_ratio: 97.0),
  ]

  for crossing in tracker.crossings(excitations) {
    name = excitations[crossing.excitation].name
    place = "{crossing.rpm.to_fixed(2)} rpm, {crossing.hertz.to_fixed(1)} Hz"
    Console.print("{name} crosses track {crossing.track} at {place}")
  }

  // A resonance can also fall where one track ends and another begins.
  for possible in tracker.possible_crossings(excitations) {
    name = excitations[possible.excitation].name
    end = "track {possible.ended_track} at {possible.lower_rpm} rpm"
    beginning = "track {possible.began_track} at {possible.higher_rpm} rpm"
    place = "{possible.rpm.to_fixed(2)} rpm, {possible.hertz.to_fixed(1)} Hz"
    Console.print("{name} may cross between {end} and {beginning}, near {place}")
  }
}

// Stands in for a finite-element solver. Like one, it lists modes by frequency, and gives their
// shapes an arbitrary scale and sign, and mixes those that share a frequency anew each time.
fn solve(rpm: F64) -> List<Mode> {
  scale = (5.0 * rpm).cos()
  (sideways, upward) = (wave(6, 420.0 + rpm, scale), wave(8, 420.0 + rpm, scale))
  angle = rpm * rpm
  modes = [
    wave(1, 14.0 + 0.1 * rpm, scale),
    wave(2, 240.0 + 6.0 * rpm, scale),
    wave(3, 335.0 - 3.0 * rpm, scale),

    // The planetary stage sways at one frequency in any direction.
    mix(sideways, upward, angle),
    mix(sideways, upward, angle + pi / 2.0),

    // Only six modes are kept, and at 13 rpm another takes the sixth place.
    if rpm < 13.0 { wave(4, 550.0 + 4.0 * rpm, scale) } else { wave(5, 600.0, scale) },
  ]

  modes.sorted_by(mode => mode.hertz)
}

// A shaft's twist that passes through zero at this many nodes.
fn wave(nodes: Int, hertz: F64, scale: F64) -> Mode {
  shape = List.filled_by(point_count, point => scale * (F64(nodes) * pi * position(point)).cos())
  Mode { hertz, shape }
}

fn mix(a: Mode, b: Mode, angle: F64) -> Mode {
  shape = List.filled_by(point_count, at => angle.cos() * a.shape[at] + angle.sin() * b.shape[at])
  Mode { hertz: a.hertz, shape }
}

fn position(point: Int) -> F64 { F64(point) / F64(point_count - 1) }

fn describe(track: Track) -> Text {
  (first, last) = (track.points[0], track.points[track.points.size - 1])
  ends = "{describe_point(first)} to {describe_point(last)}"
  shared = track.points.count(point => point.share is not none)
  if shared == 0 { ends } else { "{ends}, with {shared} links by share" }
}

fn describe_point(point: TrackPoint) -> Text {
  "{point.hertz.to_fixed(1)} Hz (mode {point.mode} at {point.rpm} rpm)"
}
