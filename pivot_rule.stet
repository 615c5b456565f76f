// The rule for pivots: which of a column's entries is taken, and when that one is refused.
//
// A single column asks `choose`. A panel has its entries in vectors, so it does its own search, by
// the same `score` and `tie_rank`. Both then ask `refusal`.

import ./sparse_row { SparseRow }

pub type Tolerance = F64 where 0.0 <= it < 1.0

// A planned solve takes its pivots on the diagonal, and any other takes them by score.
pub type Pivoting = by_score | on_diagonal

pub type Refusal = singular | unstable

// A row's entry in the column that's being eliminated.
pub data Lead { row: Size, value: F64 }

pub type PivotRule {
  pub readonly pivoting: Pivoting,
  matrix: [SparseRow],
  tolerance: Tolerance,
  largest_in_rows: List<F64>,

  // Finding these would add a third to the time of a system that has little fill, so this is empty
  // until a pivot is small for its row.
  largest_in_columns: List<F64> = [],
}

// The matrix has to be square and finite, and the list has the largest magnitude in each row.
pub fn PivotRule.new(
  pivoting: Pivoting,
  matrix: [SparseRow],
  tolerance: Tolerance,
  take largest_in_rows: List<F64>,
) -> PivotRule {
  PivotRule { pivoting, matrix, tolerance, largest_in_rows }
}

// Picks the column's pivot from its entries, which have to be finite.
pub fn PivotRule.choose(self, leads: [Lead], column: Size) -> Lead? {
  match @pivoting {
    :by_score => leads.max_by(lead => (score(lead.value, @divisor(lead.row)), lead.tie_rank()))
    :on_diagonal => leads.first_where(lead => lead.row == column)
  }
}

// The entry with the highest score is the pivot. `divisor` is that of the entry's row.
pub inline fn score(value: F64, divisor: F64) -> F64 { value.abs() / divisor }

// Dividing by this has a row that imposes a movement wait for the column of its huge number. As an
// earlier pivot row, it would be added to its neighbors, and swamp their own stiffnesses and loads.
//
// Without the root, more pivots would stray from the diagonal, which makes frames slower and long
// beams less accurate. A row of zeros gets 1, so that there's no 0 / 0.
pub fn PivotRule.divisor(self, row: Size) -> F64 {
  if @largest_in_rows[row] == 0.0 { 1.0 } else { @largest_in_rows[row].sqrt() }
}

// A tie of scores goes to the highest of these. That's the larger magnitude, since a tiny entry's
// score can round to 0, and then the earlier row.
pub inline fn Lead.tie_rank(self) -> (F64, Int) { (@value.abs(), -@row) }

// Says why the chosen pivot can't be used. A positive definite matrix has only positive pivots on
// its diagonal, but rounding can give a tiny one either sign, so its size is judged first.
pub fn PivotRule.refusal(edit self, pivot: Lead, column: Size) -> Refusal? {
  if @is_too_small(pivot, column) { return :singular }
  if @pivoting is :on_diagonal and pivot.value < 0.0 { return :unstable }
  none
}

// Rounding seldom leaves an exact zero where a structure lacks a support, so a pivot is compared
// with the entries that the matrix was given. It has to be small for both its row and its column,
// since either may be small as a whole. A zero is always too small.
fn PivotRule.is_too_small(edit self, pivot: Lead, column: Size) -> Bool {
  if pivot.value.abs() > @tolerance * @largest_in_rows[pivot.row] { return false }

  if @largest_in_columns.is_empty() { @largest_in_columns = measure_columns(@matrix) }
  pivot.value.abs() <= @tolerance * @largest_in_columns[column]
}

// The result isn't finite if any value isn't. Magnitudes are in the same order as their bits, with
// NaN above them all, and comparing bits is quicker.
pub inline fn largest_magnitude(values: [F64]) -> F64 {
  var largest: u64 = 0
  for value in values { largest = max(largest, value.abs().bits()) }
  F64.from_bits(largest)
}

fn measure_columns(matrix: [SparseRow]) -> List<F64> {
  var largest = List.filled(matrix.size, 0.0)
  for row in matrix {
    for at, column in row.columns { largest[column] = max(largest[column], row.values[at].abs()) }
  }

  largest
}
