// Large inputs whose work should be in proportion to their size. If it grew with their square, they
// would run into the limit that stet sets on a test's steps.

import fillrows { Column, SparseRow }

import ../elimination { solve }

// Each row has 4 on the diagonal, and small entries in these other columns.
fn matrix_of(size: Size, others: fn(Size) -> List<Int>) -> List<SparseRow> {
  List.filled_by(size, row => {
    columns = Set.of(others(row) + [row]).keys().sorted().map(column => Column(column))
    SparseRow.new(columns, columns.map(column => if column == row { 4.0 } else { 0.001 }))
  })
}

fn expect_ones(matrix: [SparseRow]) {
  unknowns = solve(matrix, matrix.map(row => row.values.sum())).unknowns
  expect unknowns.size == matrix.size and unknowns.all(unknown => (unknown - 1.0).abs() < 1e-9)
}

test "a long row that's added to no other, just before two columns that most rows have" {
  size = 200_000
  expect_ones(matrix_of(size, row => match row {
    40 => List.filled_by(size / 2 - 50, at => 100 + 2 * at)
    41 | 42 => [size - row]
    0..100 => []
    else => if row % 2 == 0 { [41, 42] } else { [41] }
  }))
}
