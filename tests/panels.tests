// Taking a panel of columns at a time gives the answers of the plain version, to the last bit.

import random

import fillrows { SparseRow }

import ../comparisons { expect_panels_solve, expect_same_as_stepwise }
import ../elimination { solve, usual_tolerance }
import ../fixtures/random_systems { Shape, random_system, whole_numbers }
import ../fixtures/structures

test "panels give the stepwise answers for real structures" {
  equations = match each(0..4) {
    0 => structures.frame(12, 5)
    1 => structures.frame(12, 5, meter: 1000.0)
    2 => structures.frame(0, 40)
    else => structures.mesh(13)
  }

  expect_same_as_stepwise(equations.matrix, equations.loads)
  expect_panels_solve(equations.matrix, equations.loads)
}

test "panels give the stepwise answers for any shape" (seed: u32, shape: Shape) {
  var rng = random.new(seed)
  (matrix, right_side) = random_system(edit rng, shape, rng.below(140), whole_numbers)
  tolerance = each(0.0, usual_tolerance)
  expect_same_as_stepwise(matrix, right_side, tolerance)
  expect_panels_solve(matrix, right_side, tolerance)
}

// Powers of two round nothing, so some pivots are exactly at the tolerance.
test "panels give the stepwise answers with a wide tolerance, and unlike rows and columns" (
  seed: u32,
  shape: Shape,
) {
  var rng = random.new(seed)
  (plain, right_side) = random_system(edit rng, shape, rng.below(100), whole_numbers)
  column_units = List.filled_by(plain.size, _ => 0.5.powi(rng.below(3)))
  matrix = plain.map(row => {
    unit = 0.5.powi(rng.below(3))
    values = List.filled_by(row.size(), at => unit * row.values[at] * column_units[row.columns[at]])
    SparseRow.new(row.columns, values)
  })

  tolerance = 0.5.powi(1 + rng.below(8))
  expect_same_as_stepwise(matrix, right_side, tolerance)
  expect_panels_solve(matrix, right_side, tolerance)
}

test "panels give the stepwise answers with zeros of either sign, underflow and overflow" (
  seed: u32,
  shape: Shape,
) {
  var rng = random.new(seed)
  numbers: List<F64> = match rng.below(4) {
    0 => [0.0, -0.0, 1.0, -1.0]
    1 => [-0.0, -0.0, -0.0, -0.0, -0.0, 0.0, -1.0]
    2 => [1e-200, -1e-170, 5e-324, -0.0, 1.0, 1e150]
    else => [1.7e308, -1.7e308] + whole_numbers.repeat(1 + rng.below(9))
  }

  (matrix, right_side) = random_system(edit rng, shape, rng.below(80), numbers)
  expect_same_as_stepwise(matrix, right_side, each(0.0, usual_tolerance))
}

test "the sign of a stored zero doesn't reach an unknown whose right side is -0" {
  // The first step is of no concern to the second row, but a dense block adds 0 to its -0.
  matrix = [
    SparseRow.new([0, 2], [-1.0, 1.0]),
    SparseRow.new([1, 2], [1.0, -0.0]),
    SparseRow.new([2], [1.0]),
  ]

  expect solve(matrix, [1.0, -0.0, 1.0]).unknowns[1].bits() == 0
  expect_same_as_stepwise(matrix, [1.0, -0.0, 1.0])
}
