// Says whether a matrix is symmetric, allowing for the rounding of its assembly.

import ./pattern { Pattern }
import ./sparse_row { SparseRow, position_of }

const rounding = 1e-10

// Returns the first (i, j) whose entry is too far from the one at (j, i). The matrix has to lie
// within the pattern, which has both places even where the matrix only has one.
pub fn first_unequal_pair(matrix: [SparseRow], pattern: Pattern) -> (Size, Size)? {
  roots = List.filled_by(matrix.size, i => entry(matrix, i, i).abs().sqrt())
  for i, columns in pattern.rows {
    for j in columns {
      if j > i
          and (entry(matrix, i, j) - entry(matrix, j, i)).abs() > rounding * roots[i] * roots[j] {
        return (i, j)
      }
    }
  }

  none
}

fn entry(matrix: [SparseRow], row: Size, column: Size) -> F64 {
  if position_of(matrix[row].columns, column) is some(at) { matrix[row].values[at] } else { 0.0 }
}
