// The work that elimination does on long rows, which these tests watch a panel or a column at a
// time.

import ./comparisons { expect_panels_solve }

type Few = Int where 1 <= it <= 4

// A band, and then a hub for each spacing, which is tied to the unknowns that are that far apart.
fn band_with_hubs(size: Size, band: Few, spacings: [Int]) -> List<SparseRow> {
  var rows = List.filled(size + spacings.size, List<Column>())
  for row in 0..size {
    for column in max(row - band, 0)..min(row + band + 1, size) { rows[row].push(Column(column)) }
  }

  for number, spacing in spacings {
    for row in 0..size by spacing {
      rows[row].push(Column(size + number))
      rows[size + number].push(Column(row))
    }

    rows[size + number].push(Column(size + number))
  }

  List.filled_by(rows.size, row => {
    SparseRow.new(rows[row], rows[row].map(column => if column == row { 10.0 } else { -0.01 }))
  })
}

// `stats.copied` leaves out the entries that shift within a row, so this watches where rows end.
test "the far end of a hub's row seldom moves" (band: Few, extra_spacings: [Few; 2]) {
  size = 4000
  matrix = band_with_hubs(size, band, extra_spacings.map(extra => 1 + extra))
  var system = system_of(matrix, List.filled(matrix.size, 1.0), none)
  by_panels = each(false, true)
  var column = 0, ends = [0, 0], shifts = 0
  while column < size / 2 {
    if by_panels {
      column += system.eliminate_panel(column)
    } else {
      _ = system.eliminate_column(column)
      column += 1
    }

    for hub, edit end in ends {
      if replace(edit end, system.unfinished.workspace.extent(size + hub).1) != end { shifts += 1 }
    }
  }

  expect shifts <= 30
}

// What one of the first unknowns is like. The counts say how far apart its entries are.
type Role = lone | long_row(Few) | long_column(Few) | long_row_over_zeros(Few)

// None of these fills in much, since a long row is never added to another.
fn lopsided_system(size: Size, roles: [Role]) -> List<SparseRow> {
  var workspace = Workspace.new(2 * size * (roles.size + 1))
  for row in 0..size { _ = workspace.add_row(SparseRow.new([Column(row)], [4.0])) }
  for first, role in roles {
    for later in roles.size..size {
      (row_entry, column_entry): (F64?, F64?) = match role {
        :long_row(apart) if later % apart == 0 => (0.001, none)
        :long_column(apart) if later % apart == 0 => (none, 0.001)
        :long_row_over_zeros(apart) if later % apart == 0 => (0.001, 0.0)
        else => (none, none)
      }

      if row_entry is some(value) { workspace.set(first, Column(later), value) }
      if column_entry is some(value) { workspace.set(later, Column(first), value) }
    }

    workspace.set(first, Column(size - 1), 0.001)
  }

  List.filled_by(size, row => workspace.finish(row))
}

// Each row that a panel updates looks through the whole width of its pivot rows.
test "panels do work in proportion to a system's entries" (roles: [Role; 5]) {
  matrix = lopsided_system(5000, roles)
  right_side = List.filled(matrix.size, 1.0)
  var system = system_of(matrix, right_side, none), column = 0, work = 0
  while column < roles.size {
    column += system.eliminate_panel(column)
    work += system.updates.rows.size * system.pivot_rows.width
  }

  expect work <= 100 * entry_count(matrix)
  expect_panels_solve(matrix, right_side)
}
