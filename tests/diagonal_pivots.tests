// Elimination with every pivot on the diagonal, which is how a plan solves. These tests leave out
// the plan, so that the matrices needn't be symmetric.

import random

import ../comparisons { expect_same_as_stepwise }
import ../elimination { Problem, solve_by_panels, solve_with, usual_tolerance }
import ../fixtures/matrices { matrix_of }
import ../fixtures/random_systems { Shape, heavy_on_diagonal, odd_or_whole, whole_numbers }
import ../fixtures/structures

test "pivots on the diagonal give the stepwise answers for any shape" (seed: u32, shape: Shape) {
  var rng = random.new(seed)
  matrix = heavy_on_diagonal(edit rng, shape, rng.below(120), whole_numbers, 100)
  right_side = matrix.map(_ => odd_or_whole(edit rng, [-0.0], 10))
  tolerance = [0.0, usual_tolerance, 0.5][rng.below(3)]
  expect_same_as_stepwise(matrix, right_side, tolerance, :on_diagonal)
}

// A pivot may be far smaller than the rest of its column, so even a factor can overflow.
test "pivots on the diagonal give the stepwise answers where numbers overflow" (
  seed: u32,
  shape: Shape,
) {
  var rng = random.new(seed)
  numbers = [1e-300, 5e-324, -0.0, 1e150, -1.7e308] + whole_numbers.repeat(1 + rng.below(40))
  matrix = heavy_on_diagonal(edit rng, shape, rng.below(80), numbers, 20)
  expect_same_as_stepwise(matrix, matrix.map(_ => 1.0), 0.0, :on_diagonal)
}

test "a factor that overflows doesn't hide a later pivot that's refused" {
  // A panel multiplies the infinite factor by the zeros that stand for row 0's absent entries.
  (last, problem) = each((-1.0, Problem.unstable(1)), (0.0, :singular(1)), (1.0, :overflow))
  matrix = matrix_of([[1e-300, 0.0], [1e300, last]])
  expect solve_with(:on_diagonal, matrix, [1.0, 1.0], none, 0.0) fails found and found == problem
  expect_same_as_stepwise(matrix, [1.0, 1.0], 0.0, :on_diagonal)
}

test "a negative pivot on the diagonal is unstable, unless it's too small to tell" {
  (pivot, problem) =
    each((2.0.powi(-33), Problem.unstable(1)), (2.0.powi(-34), Problem.singular(1)))
  matrix = matrix_of([[1.0, 1.0], [1.0, 1.0 - pivot]])
  expect solve_with(:on_diagonal, matrix, [1.0, 1.0], none, usual_tolerance) fails found
    and found == problem
  expect_same_as_stepwise(matrix, [1.0, 1.0], pivoting: :on_diagonal)
}

test "an unstable unknown is found without starting again" {
  matrix = matrix_of([[1.0, 2.0], [2.0, 1.0]])
  expect solve_by_panels(:on_diagonal, matrix, [1.0, 1.0], none, usual_tolerance) fails :unstable(1)
}

test "a frame in millimeters is solved on its diagonal, by panels that the cores share" {
  set_time_limit(120s)
  wide = structures.frame(45, 3, meter: 1000.0)
  expect solve_with(:on_diagonal, wide.matrix, wide.loads, none, usual_tolerance) succeeds
  expect_same_as_stepwise(wide.matrix, wide.loads, pivoting: :on_diagonal)
}
