// What shakes the drivetrain. An excitation's *line* is its frequency at each speed.

part of crossings

// A float can't hold a speed such as 5.8 rpm, so an excitation's frequency there is a few roundings
// off. A point that's within this fraction of it is on its line.
const allowance = 1e-12

// Something that shakes the drivetrain `order` times in each turn of the reference shaft, which is
// the one whose speed the sweep is given in, plus `offset` times a second.
pub data Excitation { name: Text, order: F64, offset: F64 = 0.0 }

// A shaft that turns `shaft_ratio` times for each turn of the reference shaft, in either direction.
pub fn Excitation.rotation(name: Str, shaft_ratio: F64 = 1.0) -> Excitation {
  Excitation { name, order: shaft_ratio.abs() }
}

// The meshing of a gear on such a shaft. For a planetary stage with a fixed ring, give the ring's
// teeth and the carrier's ratio.
pub fn Excitation.gear_mesh(name: Str, teeth: Int, shaft_ratio: F64 = 1.0) -> Excitation {
  Excitation { name, order: F64(teeth) * shaft_ratio.abs() }
}

// Adds to the offset, as for a sideband or a generator's slip. `hertz` may be negative, and for a
// slip it has to be, since a shaft ratio has lost its sign already.
pub fn Excitation.offset_by(self, hertz: F64) -> Excitation {
  Excitation { ..self, offset: @offset + hertz }
}

pub fn Excitation.harmonic(self, multiple: Int) -> Excitation {
  factor = F64(multiple)
  Excitation { name: "{@name} x{multiple}", order: @order * factor, offset: @offset * factor }
}

// The order times the rpm over 60, plus the offset, without that sum's sign. With no offset it's in
// plain proportion, even to a negative speed or order, which no search accepts.
pub fn Excitation.hertz_at(self, rpm: F64) -> F64 {
  if @offset == 0.0 { @order * rpm / 60.0 } else { @unsigned_hertz_at(rpm) }
}

// This equals `hertz_at` for every speed and order that a search accepts. The loop over a track's
// points calls it directly, since testing the offset at each point would cost about a tenth more.
fn Excitation.unsigned_hertz_at(self, rpm: F64) -> F64 { @leg_at(:rising, rpm).abs() }

// With a negative offset, an excitation's line is a V: it falls to 0 Hz, turns, and rises. Each leg
// is searched as a straight line of its own. Past the turn that's negative, so no track meets it.
type Leg = falling | rising

fn Excitation.leg_at(self, leg: Leg, rpm: F64) -> F64 {
  sum = @order * rpm / 60.0 + @offset
  if leg == :rising { sum } else { -sum }
}

// An offset can cancel the rest of a frequency but not its rounding, so it has an allowance too.
fn Excitation.slack(self) -> F64 { @offset.abs() * allowance }

// The lowest and the highest frequency that are on an excitation's line, where that's at `hertz`.
fn low_edge(hertz: F64, slack: F64) -> F64 { hertz * (1.0 - allowance) - slack }
fn high_edge(hertz: F64, slack: F64) -> F64 { hertz * (1.0 + allowance) + slack }
