// Says when a pivot is too small to be told from zero. Rounding seldom leaves an exact zero where a
// structure lacks a support, so a pivot is compared with the entries that the matrix was given.
// It also says where in its column a pivot is taken.

import ./sparse_row { SparseRow }

pub type Tolerance = F64 where 0.0 <= it < 1.0

pub type Pivoting = largest | diagonal

pub type PivotRule {
  pub readonly pivoting: Pivoting = :largest,
  matrix: [SparseRow],
  tolerance: Tolerance,
  largest: F64,  // The largest magnitude in the whole matrix, which settles most pivots at once.
  in_rows: List<F64> = [],  // The largest in each row. Pivots on the diagonal do without them.

  // The largest magnitude in each column. Finding them would add a third to the time of a system
  // that has little fill, so this is empty until a pivot is small for its row.
  in_columns: List<F64> = [],
}

// The matrix has to be square and finite, and `in_rows` has the largest magnitude in each row.
pub fn PivotRule.new(
  matrix: [SparseRow],
  tolerance: Tolerance,
  take in_rows: List<F64>,
) -> PivotRule {
  PivotRule { matrix, tolerance, largest: largest_magnitude(in_rows), in_rows }
}

// The rule for pivots on the diagonal of the same matrix, once its unknowns have been renumbered.
pub fn PivotRule.on_diagonal_of(self, renumbered: [SparseRow]) -> PivotRule {
  PivotRule { pivoting: :diagonal, matrix: renumbered, tolerance: @tolerance, largest: @largest }
}

// An entry's score is its magnitude over this, and without a plan the pivot has the largest. A row
// that imposes a movement then waits for the column of its huge number. As an earlier pivot row, it
// would be added to its neighbors, and swamp their own stiffnesses and loads.
//
// Without the root, more pivots would stray from the diagonal, which makes frames slower and long
// beams less accurate. A row of zeros gets 1, so that there's no 0 / 0.
pub fn PivotRule.divisor(self, row: Size) -> F64 {
  if @pivoting is :diagonal or @in_rows[row] == 0.0 { 1.0 } else { @in_rows[row].sqrt() }
}

// A positive definite matrix has only positive pivots on its diagonal. Ask this of a pivot that
// hasn't been refused, since rounding can give a tiny one either sign.
pub fn PivotRule.is_unstable(self, pivot: F64) -> Bool { @pivoting is :diagonal and pivot < 0.0 }

// A pivot has to be small for both its row and its column, since either may be small as a whole.
// A zero is always refused.
pub fn PivotRule.refuses(edit self, row: Size, column: Size, pivot: F64) -> Bool {
  if pivot.abs() > @tolerance * @largest { return false }
  if pivot.abs() > @tolerance * largest_magnitude(@matrix[row].values) { return false }

  if @in_columns.is_empty() { @in_columns = largest_in_columns(@matrix) }
  pivot.abs() <= @tolerance * @in_columns[column]
}

// The result isn't finite if any value isn't. Magnitudes are in the same order as their bits, with
// NaN above them all, and comparing bits is quicker.
pub inline fn largest_magnitude(values: [F64]) -> F64 {
  var largest: u64 = 0
  for value in values { largest = max(largest, value.abs().bits()) }
  F64.from_bits(largest)
}

fn largest_in_columns(matrix: [SparseRow]) -> List<F64> {
  var largest = List.filled(matrix.size, 0.0)
  for row in matrix {
    for at, column in row.columns { largest[column] = max(largest[column], row.values[at].abs()) }
  }

  largest
}
