// Says when a pivot is too small to be told from zero. Rounding seldom leaves an exact zero where a
// structure lacks a support, so a pivot is compared with the entries that the matrix was given.

import ./sparse_row { SparseRow }

pub type Tolerance = F64 where 0.0 <= it < 1.0

pub type PivotRule {
  matrix: [SparseRow],
  tolerance: Tolerance,

  // The largest magnitude in each column. Finding them would add a third to the time of a system
  // that has little fill, so this is empty until a pivot is small for its row.
  in_columns: List<F64> = [],
}

// The matrix has to be square, with finite entries.
pub fn PivotRule.new(matrix: [SparseRow], tolerance: Tolerance) -> PivotRule {
  PivotRule { matrix, tolerance }
}

// A pivot has to be small for both its row and its column, since either may be small as a whole.
// A zero is always refused.
pub fn PivotRule.refuses(edit self, row: Size, column: Size, pivot: F64) -> Bool {
  if @matrix[row].values.all(value => pivot.abs() > @tolerance * value.abs()) { return false }

  if @in_columns.is_empty() { @in_columns = largest_in_columns(@matrix) }
  pivot.abs() <= @tolerance * @in_columns[column]
}

fn largest_in_columns(matrix: [SparseRow]) -> List<F64> {
  var largest = List.filled(matrix.size, 0.0)
  for row in matrix {
    for at, column in row.columns { largest[column] = max(largest[column], row.values[at].abs()) }
  }

  largest
}
