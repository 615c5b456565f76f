// The places where a square matrix has stored entries, with their mirror images and the diagonal.

import ./sparse_row { Column, SparseRow, is_rising, position_of }

pub type Pattern { pub readonly rows: List<List<Column>> }
  claim every columns in @rows { is_rising(columns) }

pub spec fn has_column(columns: [Column], column: Int) -> Bool {
  any stored in columns { stored == column }
}

pub spec fn Pattern.is_of(self, matrix: [SparseRow]) -> Bool {
  @rows.size == matrix.size
    and (every columns in @rows {
      every column in columns { column < matrix.size }
    })
    and every i in 0..matrix.size {
      every j in 0..matrix.size {
        has_column(@rows[i], j)
          == (i == j or has_column(matrix[i].columns, j) or has_column(matrix[j].columns, i))
      }
    }
}

pub spec fn Pattern.covers(self, row: Int, entries: SparseRow) -> Bool {
  0 <= row < @rows.size and every column in entries.columns { has_column(@rows[row], column) }
}

pub spec fn is_square(matrix: [SparseRow]) -> Bool {
  every row in matrix {
    every column in row.columns { column < matrix.size }
  }
}

pub fn Pattern.of(matrix: [SparseRow]) -> Pattern {
  proved require is_square(matrix)

  claim result.is_of(matrix)

  var rows = matrix.map(row => copy row.columns)
  for row, entries in matrix {
    invariant rows.size == matrix.size
    invariant every i, columns in rows { is_up_to(columns, matrix, i, row) }

    if not holds(entries.columns, row) { rows[row].push(Column(row)) }
    for at, column in entries.columns {
      invariant every i, columns in rows {
        is_done = i == row or has_column(entries.columns[..at], i)
        is_up_to(columns, matrix, i, if is_done { row + 1 } else { row })
      }

      if not holds(matrix[column].columns, row) and column != row { rows[column].push(Column(row)) }
    }
  }

  for row, edit columns in rows {
    invariant every i, each in rows { is_up_to(each, matrix, i, matrix.size) }
    invariant every i in 0..row { is_rising(rows[i]) }

    if not columns.is_sorted() { columns.sort() }
  }

  Pattern { rows }
}

// Whether these are row `i`'s own columns and those before `end` that it gains, each just once.
spec fn is_up_to(columns: [Column], matrix: [SparseRow], i: Int, end: Int) -> Bool {
  0 <= i < matrix.size
    and end <= matrix.size
    and columns.all_distinct(column => column)
    and every j: Int {
      has_column(columns, j)
        == (has_column(matrix[i].columns, j)
          or (0 <= j < end and (j == i or has_column(matrix[j].columns, i))))
    }
}

pub fn Pattern.size(self) -> Size { @rows.size }

// The lowest row that has an entry outside the pattern.
pub fn Pattern.first_row_outside(self, matrix: [SparseRow]) -> Size? {
  require matrix.size == @size()

  claim every row in 0..(result else matrix.size) { @covers(row, matrix[row]) }
  claim if result is some(row) { row < matrix.size and not @covers(row, matrix[row]) }

  for row, entries in matrix {
    if not entries.columns.all(column => holds(@rows[row], column)) { return row }
  }

  none
}

fn holds(columns: [Column], column: Size) -> Bool {
  claim if is_rising(columns) { result == has_column(columns, column) }

  position_of(columns, column) is not none
}
