// The plain version, which the tests and the benchmark hold the package to. It's written from the
// formula, and must share no code with the package.

pub fn similarity(a: [F64], b: [F64], weights: [F64]) -> F64 {
  var ab = 0.0, aa = 0.0, bb = 0.0
  for point, weight in weights {
    ab += weight * a[point] * b[point]
    aa += weight * a[point] * a[point]
    bb += weight * b[point] * b[point]
  }

  ab * ab / (aa * bb)
}
