// Which pivots are chosen without a plan.

import fillrows { SparseRow }

import ../comparisons { expect_same_as_stepwise }
import ../elimination { solve }
import ../fixtures/matrices { matrix_of }

test "a zero on the diagonal is no obstacle" {
  matrix = matrix_of([[0.0, 2.0, 1.0], [1.0, 0.0, 1.0], [2.0, 4.0, 0.0]])
  expect solve(matrix, [7.0, 4.0, 10.0]).unknowns == [1.0, 2.0, 3.0]
}

test "a tiny entry isn't used as a pivot" {
  expect solve(matrix_of([[1e-20, 1.0], [1.0, 1.0]]), [1.0, 2.0]).unknowns == [1.0, 1.0]
}

test "a pivot has the highest score, then the largest magnitude, and then the earliest row" {
  // Row 0 scores 1 in column 0. If it's the pivot row, it fills in row 1's last column.
  (lead, largest, fill) =
    each((2.0, 4.5, 1), (2.0, 3.5, 0), (2.0, 4.0, 0), (-1.0, 1.0, 1), (1e5, 1e20, 1))
  matrix = matrix_of([[1.0, 1.0, 1.0], [lead, largest, 0.0], [0.0, 0.0, 1.0]])
  expect solve(matrix, [1.0; 3]).report.fill == fill
  expect_same_as_stepwise(matrix, [1.0; 3])
}

test "a score may round to 0, and a row may have only zeros" {
  tiny = [SparseRow.new([0, 1], [0.0, 1.0]), SparseRow.new([0, 1], [5e-324, 16.0])]
  expect solve(tiny, [0.0, 5e-324]).unknowns == [1.0, 0.0]
  expect_same_as_stepwise(tiny, [0.0, 5e-324])

  zeros = [SparseRow.new([0, 1], [0.0, 0.0]), SparseRow.new([0, 1], [1.0, 1.0])]
  expect solve(zeros, [1.0, 1.0]) fails :singular(1)
  expect_same_as_stepwise(zeros, [1.0, 1.0])
}
