// Solves a square sparse system by Gaussian elimination, and reports the workspace that it needed.
//
// Unknowns are eliminated in the order of their columns. So the rows that have an entry in the next
// column are those that begin with it, and no index of the columns is needed.

pub module

part blocked, stepwise

import parallel

import ./fillrows { Column, Full, SparseRow, Stats, Workspace }
import ./panel { Panel }
import ./pivot_rows { PivotRows }
import ./triangle { Triangle }
import ./updates { Updates }
import ./usage

pub data Solution { unknowns: List<F64>, report: Report }

pub data Report {
  needed: Size,            // The smallest capacity with which the same system can be solved.
  capacity: Size,          // The capacity that this run ended with.
  fill: Size,              // The entries that elimination added to rows.
  finished_entries: Size,  // The upper triangular factor, which is kept outside the workspace.
  stats: Stats,
}

pub type Problem =
  | right_side_size        // It needs one number for each row.
  | not_square(row: Int)   // This row has a column that's past the last unknown.
  | not_finite(row: Int)   // This row, or its right side, has an infinity or a NaN.
  | singular(column: Int)  // No remaining row has anything but zero in this column.
  | overflow
  // It stopped when it first ran out, so the whole solution may need more than `at_least`.
  | workspace_too_small(at_least: Int)

Problem is Shown {
  fn text(self) -> Text {
    match self {
      :right_side_size => "the right side needs one number for each row"
      :not_square(row) => "row {row} has a column that's past the last unknown"
      :not_finite(row) => "equation {row} has a number that isn't finite"
      :singular(column) => "the matrix is singular: column {column} has no pivot"
      :overflow => "a number grew too large during elimination"
      :workspace_too_small(at_least) => "the workspace needs room for at least {at_least} entries"
    }
  }
}

// Solves `matrix * unknowns = right_side`, with partial pivoting. Given a capacity, it uses a
// workspace of just that size. Otherwise it enlarges the workspace as the rows fill in. The
// capacity has no effect on the unknowns.
pub fn solve(matrix: [SparseRow], right_side: [F64], capacity: Size? = none) -> Solution
    fails Problem {
  check_input(matrix, right_side)
  entries = entry_count(matrix)
  if capacity is some(limit) and limit < entries { fail :workspace_too_small(entries) }

  solve_blocked(matrix, right_side, capacity) else solve_stepwise(matrix, right_side, capacity)
}

fn check_input(matrix: [SparseRow], right_side: [F64]) fails Problem {
  if right_side.size != matrix.size { fail :right_side_size }
  for number, row in matrix {
    if row.columns.last() is some(column) and column >= matrix.size { fail :not_square(number) }
    if not right_side[number].is_finite() or not row.values.all(value => value.is_finite()) {
      fail :not_finite(number)
    }
  }
}

fn entry_count(matrix: [SparseRow]) -> Size { matrix.sum(row => row.size()) }

// A capacity with enough to spare that compressions are rare.
fn roomy(entries: Size) -> Size { entries + entries / 2 }

fn is_crowded(entries: Size, capacity: Size) -> Bool { entries + entries / 4 > capacity }

// For each column, a linked list of the rows that begin with it.
type Waiting { first: List<Size?>, next: List<Size?> }

fn Waiting.new(size: Size) -> Waiting {
  Waiting { first: List.filled<Size?>(size, none), next: List.filled<Size?>(size, none) }
}

// Has the row wait for its first column. An empty row is never a pivot, so it leaves some column
// without one, and the matrix is reported as singular there.
fn Waiting.add(edit self, row: Size, columns: [Column]) {
  column = columns.first() else return
  @next[row] = @first[column]
  @first[column] = row
}
