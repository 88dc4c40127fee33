// Made-up shapes and weights, for the tests and the benchmark.

import campbell { Mode }
import random { Rng }

pub fn mode(hertz: F64, shape: [F64]) -> Mode { Mode { hertz, shape } }

// Weights that range over six powers of ten, as a bolt's mass and a housing's do.
pub fn random_weights(edit rng: Rng, point_count: Size) -> List<F64> {
  List.filled_by(point_count, _ => F64(10).pow(6.0 * rng.float() - 3.0))
}

pub fn random_shape(edit rng: Rng, point_count: Size) -> List<F64> {
  List.filled_by(point_count, _ => rng.float() - 0.5)
}

pub fn random_modes(edit rng: Rng, count: Size, point_count: Size) -> List<Mode> {
  List.filled_by(count, _ => {
    Mode { hertz: 500.0 * rng.float(), shape: random_shape(edit rng, point_count) }
  })
}

// The mode with noise added. An amount of 1 is as large as a shape from random_modes.
pub fn disturbed(edit rng: Rng, original: Mode, amount: F64) -> Mode {
  shape = original.shape.map(movement => movement + amount * (rng.float() - 0.5))
  Mode { hertz: original.hertz, shape }
}

pub fn scaled(original: Mode, factor: F64) -> Mode {
  Mode { hertz: original.hertz, shape: original.shape.map(movement => movement * factor) }
}
