// Systems whose first panel is shared among the cores, and meets some trouble there.

import fillrows { Column, SparseRow }

import ../elimination { Problem, Solution }

pub table Trouble       | outcome: Str {
  nothing               | "unknowns 11280890373971942216, needed 39204"
  no_room               | "the workspace needs room for at least 2159 entries"
  one_slot_short        | "the workspace needs room for at least 39204 entries"
  overflow_in_pivot_row | "a number grew too large during elimination"
  overflow_in_other_row | "a number grew too large during elimination"
  small_pivot           | "the matrix is singular: column 199 has no pivot"
  negative_zeros        | "unknowns 2075623778296287827, needed 38814"
}

const size = 200

// Column 0 takes long enough that a panel comes next, and fills nothing in. Row 1 is a hub, which
// then fills in every later row.
pub fn system(trouble: Trouble) -> (List<SparseRow>, List<F64>, Size?) {
  var matrix = List.filled_by(size, row => {
    columns = List.filled_by(size, column => Column(column)).filter(column => {
      column == 0 or column == row or row == 1 or (row > 1 and (column == 1 or column == size - 1))
    })

    SparseRow.new(columns, columns.map(column => entry(trouble, row, column)))
  })

  // Row 150 is a tenth of row 120, so only rounding is left of it for the last pivot.
  if trouble is :small_pivot {
    matrix[120] = SparseRow.new([0, 1, 120, 150, size - 1], [1.0, 1.0, 7.0, 3.0, 1.0])
    matrix[150] = SparseRow.new(matrix[120].columns, matrix[120].values.map(value => value / 10.0))
  }

  // Row 150 keeps its -0 unless a step that misses it adds 0, which mustn't decide an unknown's
  // sign.
  var right_side = List.filled(size, 1.0)
  if trouble is :negative_zeros {
    matrix[20] = SparseRow.new([20, 150, size - 1], [100.0, 1.0, -0.0])
    matrix[150] = SparseRow.new([20, 150, size - 1], [-1.0, 100.0, -0.0])
    (right_side[20], right_side[150]) = (-0.0, -0.0)
  }

  capacity: Size? = match trouble {
    :no_room => 10 * size
    :one_slot_short => (size - 2) * (size - 2) - 1
    else => none
  }

  (matrix, right_side, capacity)
}

fn entry(trouble: Trouble, row: Size, column: Size) -> F64 {
  plain = if column != row { 1.0 } else if row % 3 == 2 { -5.0 } else { 2.0 }
  last = match (trouble, row) {
    (:overflow_in_pivot_row | :overflow_in_other_row, 1) => 1.7e308
    (:overflow_in_pivot_row, 2) | (:overflow_in_other_row, 150) => -1.7e308
    else => return plain
  }

  // The rest of such a row is large too, or it would score too low to be a pivot row.
  if column == size - 1 { last } else { 1e200 * plain }
}

// The problem, or else a digest of every bit of the unknowns and the workspace that was needed.
pub fn outcome_of(solver: fn() -> Solution fails Problem) -> Text {
  solution = solver() catch problem { return "{problem}" }
  var digest: u64 = 0
  for unknown in solution.unknowns {
    digest = (digest.rotate_left(5) ^ unknown.bits()) *% 1_000_003
  }

  "unknowns {digest}, needed {solution.report.needed}"
}
