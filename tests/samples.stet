// Made-up shapes and weights, for the tests and the benchmark.

import campbell { Mode }
import random { Rng }

pub fn mode(hertz: F64, shape: [F64]) -> Mode { Mode { hertz, shape } }

// Weights that range over six powers of ten, as a bolt's mass and a housing's do.
pub fn random_weights(edit rng: Rng, point_count: Size) -> List<F64> {
  List.filled_by(point_count, _ => F64(10).pow(6.0 * rng.float() - 3.0))
}

pub fn random_shape(edit rng: Rng, point_count: Size) -> List<F64> {
  List.filled_by(point_count, _ => rng.float() - 0.5)
}

pub fn random_modes(edit rng: Rng, count: Size, point_count: Size) -> List<Mode> {
  List.filled_by(count, _ => {
    Mode { hertz: 500.0 * rng.float(), shape: random_shape(edit rng, point_count) }
  })
}

// The mode with noise added. An amount of 1 is as large as a shape from random_modes.
pub fn disturbed(edit rng: Rng, original: Mode, amount: F64) -> Mode {
  shape = original.shape.map(movement => movement + amount * (rng.float() - 0.5))
  Mode { hertz: original.hertz, shape }
}

// A random mix of some modes' shapes, at the first one's frequency.
pub fn mixed(edit rng: Rng, modes: [Mode]) -> Mode {
  var shape = List.filled(modes[0].shape.size, 0.0)
  for part in modes {
    amount = rng.normal()
    for point, movement in part.shape { shape[point] += amount * movement }
  }

  Mode { hertz: modes[0].hertz, shape }
}

pub fn scaled(original: Mode, factor: F64) -> Mode {
  Mode { hertz: original.hertz, shape: original.shape.map(movement => movement * factor) }
}

// A finite number that isn't negative, often at an end of what a float or a safe shape can hold.
pub fn extreme_size(edit rng: Rng) -> F64 {
  edges = [0.0, 5e-324, 1e-160, 1e-100, 1e-50, 1.0, 1e50, 1e100, 1e160, F64.max_value()]
  if rng.chance(0.5) { return edges[rng.below(edges.size)] }
  rng.float().ldexp(rng.between(-1074, 1023))
}

// Numbers in one to three extreme sizes. The first isn't zero, so they can be weights or a shape.
pub fn extreme_values(edit rng: Rng, count: Size) -> List<F64> {
  sizes = List.filled_by(rng.between(1, 3), _ => extreme_size(edit rng))
  var values = List.filled_by(count, _ => sizes[rng.below(sizes.size)] * rng.float())
  values[0] = max(values[0], 5e-324)
  values
}

pub fn extreme_mode(edit rng: Rng, point_count: Size) -> Mode {
  shape = extreme_values(edit rng, point_count).map(size => size.copysign(rng.float() - 0.5))
  Mode { hertz: extreme_size(edit rng), shape }
}

// Random modes, of which the first few are in pairs that share a frequency. Each other frequency is
// at least 1% from the next.
pub fn paired_modes(edit rng: Rng, count: Size, pair_count: Size, point_count: Size) -> List<Mode> {
  List.filled_by(count, at => {
    level = if at < 2 * pair_count { at / 2 } else { at }
    Mode { hertz: F64(1.01).pow(F64(level)), shape: random_shape(edit rng, point_count) }
  })
}

// Mixes each of those pairs anew, by turning it through its angle.
pub fn turn_pairs(originals: [Mode], angles: [F64]) -> List<Mode> {
  var modes = copy originals
  for pair, angle in angles {
    (x, y) = (angle.cos(), angle.sin())
    for point in 0..modes[2 * pair].shape.size {
      (a, b) = (modes[2 * pair].shape[point], modes[2 * pair + 1].shape[point])
      modes[2 * pair].shape[point] = x * a + y * b
      modes[2 * pair + 1].shape[point] = x * b - y * a
    }
  }

  modes
}
