// Follows a drivetrain's vibration modes across running speeds by comparing their shapes.

pub module

import ./src/problem
import ./src/shapes { Shapes, Weights }

pub type Mode = shapes.Mode
pub type Problem = problem.Problem

// The most that a similarity differs from what its formula gives.
pub const tolerance = 1e-10

// Compares every shape with every shape. Item [i][j] is the weighted modal assurance criterion of
// before[i] and after[j], which is 1 for the same pattern and 0 for unrelated ones:
//
//     sum(w * a * b)^2 / (sum(w * a * a) * sum(w * b * b))
//
// There's a weight for each point, such as its mass, and a weight of 0 leaves its point out.
pub fn similarities(before: [Mode], after: [Mode], weights: [F64]) -> List<List<F64>>
    fails Problem {
  checked = Weights.new(weights)
  Shapes.new(before, checked).similarities(Shapes.new(after, checked))
}
