// What `elimination.solve` refuses, and which problem it names when there are several.

import fillrows { SparseRow }

import ../comparisons { expect_same_as_stepwise }
import ../elimination { Problem, solve }
import ../fixtures/matrices { matrix_of }

test "a singular matrix is refused" {
  expect solve(matrix_of([[1.0, 2.0], [2.0, 4.0]]), [1.0, 2.0]) fails :singular(1)
  expect solve(matrix_of([[0.0, 2.0], [0.0, 4.0]]), [1.0, 2.0]) fails :singular(0)
  expect solve(matrix_of([[1.0, 2.0], [0.0, 0.0]]), [1.0, 0.0]) fails :singular(1)
}

test "a pivot has to be above the usual tolerance" {
  (above, below) = (2.0.powi(-33), 2.0.powi(-34))
  expect solve(matrix_of([[1.0, 1.0], [1.0, 1.0 + above]]), [2.0, 2.0 + above]).unknowns
    == [1.0, 1.0]
  expect solve(matrix_of([[1.0, 1.0], [1.0, 1.0 + below]]), [2.0, 2.0 + below]) fails :singular(1)
}

test "a pivot that's just at the caller's tolerance is refused" {
  matrix = matrix_of([[1.0, 0.75], [1.0, 1.0]])
  expect solve(matrix, [1.75, 2.0], tolerance: 0.2).unknowns == [1.0, 1.0]
  expect solve(matrix, [1.75, 2.0], tolerance: 0.25) fails :singular(1)
}

test "a tolerance is from 0 up to, but not including, 1" {
  matrix = matrix_of([[1.0, 0.75], [1.0, 1.0]])
  for tolerance in [-0.1, -5e-324, 1.0, F64.nan(), F64.infinity()] {
    expect solve(matrix, [1.75, 2.0], none, tolerance) fails :invalid_tolerance
    expect solve([], [1.0], none, tolerance) fails :invalid_tolerance
  }

  for tolerance in [0.0, -0.0, 1.0.nextafter(0.0)] {
    expect solve(matrix_of([[3.0]]), [6.0], none, tolerance).unknowns == [2.0]
    expect solve([SparseRow.new([0], [0.0])], [6.0], none, tolerance) fails :singular(0)
  }
}

test "a column or a row of small numbers is no reason to refuse" {
  t = 2.0.powi(-70)
  expect solve(matrix_of([[1.0, t], [1.0, 2.0 * t]]), [2.0, 3.0]).unknowns == [1.0, 2.0.powi(70)]
  expect solve(matrix_of([[1.0, 1.0], [t, 2.0 * t]]), [2.0, 3.0 * t]).unknowns == [1.0, 1.0]
}

test "malformed input is refused" {
  expect solve(matrix_of([[1.0]]), []) fails :right_side_size
  expect solve(matrix_of([[1.0, 1.0]]), [1.0]) fails :not_square(0)
  expect solve(matrix_of([[1.0], [0.0, 0.0 / 0.0]]), [1.0, 1.0]) fails :not_finite(1)
  expect solve(matrix_of([[1.0]]), [F64.infinity()]) fails :not_finite(0)
  for odd in [F64.nan(), -F64.nan(), F64.infinity(), -F64.infinity()] {
    expect solve(matrix_of([[odd, -1.7e308], [1.0]]), [1.0, 1.0]) fails :not_finite(0)
  }
}

test "the lowest malformed row is named, whether it's too wide or isn't finite" {
  (wide, odd) = (SparseRow.new([2], [1.0]), SparseRow.new([0], [F64.nan()]))
  expect solve([wide, odd], [1.0, 1.0]) fails :not_square(0)
  expect solve([odd, wide], [1.0, 1.0]) fails :not_finite(0)
  expect solve([wide, wide], [F64.nan(), 1.0]) fails :not_square(0)
}

test "overflow is reported, in the elimination or in the answer" {
  expect solve(matrix_of([[1.0, -1e308], [1.0, 1e308]]), [1.0, 1.0]) fails :overflow
  expect solve(matrix_of([[1e-200]]), [1e200]) fails :overflow
}

test "a refused pivot comes after an overflow or a lack of room before it, and ahead of any later" {
  // Column 0 fills the other rows in, and column 1 then has just a pivot of 2^-40.
  near = 1.0 + 2.0.powi(-40)
  var rows: List<List<F64>> = [
    [8.0, 8.0, 1.0, 1.0, 1.0, 1.0],
    [1.0, near, 0.0, 0.0, 0.0, 0.0],
    [1.0, 1.0, 8.0, 0.0, 0.0, 0.0],
    [1.0, 1.0, 0.0, 8.0, 0.0, 0.0],
    [1.0, 1.0, 0.0, 0.0, 8.0, 0.0],
    [1.0, 1.0, 0.0, 0.0, 0.0, 8.0],
  ]

  right_side = List.filled(6, 1e308)
  expect solve(matrix_of(rows), right_side, 24) fails :workspace_too_small(25)
  expect solve(matrix_of(rows), right_side, 25) fails :singular(1)
  expect solve(matrix_of(rows), right_side, 25, 0.0) fails :overflow
  expect_same_as_stepwise(matrix_of(rows), right_side)

  (rows[0][1], rows[5][1]) = (-1.7e308, 1.7e308)
  expect solve(matrix_of(rows), right_side) fails :overflow
  expect_same_as_stepwise(matrix_of(rows), right_side)
}

test "each problem with a solve is put in words" {
  expect "{Problem.invalid_tolerance}" == "the tolerance has to be at least 0, and less than 1"
  expect "{Problem.right_side_size}" == "the right side needs one number for each row"
  expect "{Problem.not_square(2)}" == "row 2 has a column that's past the last unknown"
  expect "{Problem.not_finite(2)}" == "equation 2 has a number that isn't finite"
  expect "{Problem.singular(2)}" == "the matrix is singular: column 2 has no pivot"
  expect "{Problem.overflow}" == "a number grew too large during elimination"
  expect "{Problem.workspace_too_small(9)}" == "the workspace needs room for at least 9 entries"
  expect "{Problem.invalid_order}" == "the order has to name each unknown exactly once"
  expect "{Problem.other_size}" == "the matrix isn't of the plan's size"
  expect "{Problem.outside_pattern(2)}" == "row 2 has an entry outside the plan's pattern"
  expect "{Problem.not_symmetric(2, 3)}" == "the matrix isn't symmetric at (2, 3)"
  expect "{Problem.unstable(2)}" == "the structure is unstable at unknown 2"
}
