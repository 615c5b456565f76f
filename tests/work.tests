// Large inputs whose work should be in proportion to their size. If it grew with their square, they
// would run into the limits that stet sets on a test's steps and time.

import fillrows { Column, SparseRow, Workspace }

import ../elimination { solve }
import ../fixtures/answers { are_ones }

// Each row has 4 on the diagonal, and small entries in these other columns.
fn nearly_diagonal(size: Size, others: fn(Size) -> List<Int>) -> List<SparseRow> {
  List.filled_by(size, row => {
    columns = Set.of(others(row) + [row]).keys().sorted().map(column => Column(column))
    SparseRow.new(columns, columns.map(column => if column == row { 4.0 } else { 0.001 }))
  })
}

fn expect_ones(matrix: [SparseRow]) {
  unknowns = solve(matrix, matrix.map(row => row.values.sum())).unknowns
  expect unknowns.size == matrix.size and are_ones(unknowns)
}

test "a solve is quick where a long row, added to no other, is just before two crowded columns" {
  size = 200_000
  expect_ones(nearly_diagonal(size, row => match row {
    40 => List.filled_by(size / 2 - 50, at => 100 + 2 * at)
    41 | 42 => [size - row]
    0..100 => []
    else => if row % 2 == 0 { [41, 42] } else { [41] }
  }))
}

test "rows pass quickly through a small workspace, which has a great many empty ones" {
  count = 200_000
  var workspace = Workspace.new(40)
  workspace.set(workspace.add_row(SparseRow.empty()), 0, 1.0)
  for _ in 0..count { _ = workspace.add_row(SparseRow.empty()) }

  passing = SparseRow.new([0, 1, 2, 3], [1.0, 2.0, 3.0, 4.0])
  var previous = workspace.add_row(passing)
  for _ in 0..count {
    next = workspace.add_row(passing)
    expect workspace.finish(replace(edit previous, next)) == passing
  }

  expect workspace.stats.compressions > count / 10
}
