// Leaves out the zeros.
fn matrix_of(rows: [List<F64>]) -> List<SparseRow> {
  rows.map(row => {
    var columns = List<Column>()
    for column, value in row {
      if value != 0.0 { columns.push(Column(column)) }
    }

    SparseRow.new(columns, row.filter(value => value != 0.0))
  })
}

test "a zero on the diagonal is no obstacle" {
  matrix = matrix_of([[0.0, 2.0, 1.0], [1.0, 0.0, 1.0], [2.0, 4.0, 0.0]])
  expect solve(matrix, [7.0, 4.0, 10.0]).unknowns == [1.0, 2.0, 3.0]
}

test "a tiny entry isn't used as a pivot" {
  expect solve(matrix_of([[1e-20, 1.0], [1.0, 1.0]]), [1.0, 2.0]).unknowns == [1.0, 1.0]
}

test "an arrow fills in completely, and reports what that took" {
  matrix = matrix_of([
    [8.0, 1.0, 1.0, 1.0, 1.0],
    [1.0, 8.0, 0.0, 0.0, 0.0],
    [1.0, 0.0, 8.0, 0.0, 0.0],
    [1.0, 0.0, 0.0, 8.0, 0.0],
    [1.0, 0.0, 0.0, 0.0, 8.0],
  ])

  right_side = [12.0, 9.0, 9.0, 9.0, 9.0]
  solution = solve(matrix, right_side, 16)
  expect solution.unknowns.all(unknown => (unknown - 1.0).abs() < 1e-15)
  expect solution.report is Report { needed: 16, capacity: 16, fill: 12, finished_entries: 15, .. }
  expect solve(matrix, right_side, 15) fails :workspace_too_small(16)
  expect solve(matrix, right_side, 0) fails :workspace_too_small(13)
}

test "an empty system needs no workspace" {
  solution = solve([], [])
  expect solution.unknowns.is_empty() and solution.report.needed == 0
}

test "a singular matrix is refused" {
  expect solve(matrix_of([[1.0, 2.0], [2.0, 4.0]]), [1.0, 2.0]) fails :singular(1)
  expect solve(matrix_of([[0.0, 2.0], [0.0, 4.0]]), [1.0, 2.0]) fails :singular(0)
  expect solve(matrix_of([[1.0, 2.0], [0.0, 0.0]]), [1.0, 0.0]) fails :singular(1)
}

test "malformed input is refused" {
  expect solve(matrix_of([[1.0]]), []) fails :right_side_size
  expect solve(matrix_of([[1.0, 1.0]]), [1.0]) fails :not_square(0)
  expect solve(matrix_of([[1.0], [0.0, 0.0 / 0.0]]), [1.0, 1.0]) fails :not_finite(1)
  expect solve(matrix_of([[1.0]]), [F64.infinity()]) fails :not_finite(0)
}

test "overflow is reported, in the elimination or in the answer" {
  expect solve(matrix_of([[1.0, -1e308], [1.0, 1e308]]), [1.0, 1.0]) fails :overflow
  expect solve(matrix_of([[1e-200]]), [1e200]) fails :overflow
}

test "each problem is put in words" {
  expect "{Problem.right_side_size}" == "the right side needs one number for each row"
  expect "{Problem.not_square(2)}" == "row 2 has a column that's past the last unknown"
  expect "{Problem.not_finite(2)}" == "equation 2 has a number that isn't finite"
  expect "{Problem.singular(2)}" == "the matrix is singular: column 2 has no pivot"
  expect "{Problem.overflow}" == "a number grew too large during elimination"
  expect "{Problem.workspace_too_small(9)}" == "the workspace needs room for at least 9 entries"
}
