// The places where a square matrix has stored entries, with their mirror images and the diagonal.

import ./sparse_row { Column, SparseRow, position_of }

// Each row's columns rise.
pub type Pattern { pub readonly rows: List<List<Column>> }

// The matrix has to be square.
pub fn Pattern.of(matrix: [SparseRow]) -> Pattern {
  var rows = matrix.map(row => copy row.columns), missing = List<(Column, Column)>()
  for row, entries in matrix {
    if not holds(entries.columns, row) { missing.push((Column(row), Column(row))) }
    for column in entries.columns {
      if not holds(matrix[column].columns, row) { missing.push((column, Column(row))) }
    }
  }

  for (row, column) in missing { rows[row].push(column) }
  for row, edit columns in rows {
    if columns.size > matrix[row].size() { columns.sort() }
  }

  Pattern { rows }
}

pub fn Pattern.size(self) -> Size { @rows.size }

// The lowest row that has an entry outside the pattern. The matrix has to be of the pattern's size.
pub fn Pattern.first_row_outside(self, matrix: [SparseRow]) -> Size? {
  for row, entries in matrix {
    if not entries.columns.all(column => holds(@rows[row], column)) { return row }
  }

  none
}

fn holds(columns: [Column], column: Size) -> Bool { position_of(columns, column) is not none }
