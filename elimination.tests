import random

import ./comparisons { expect_panels_solve, expect_same_as_stepwise }
import ./fixtures/answers { bits, outcome_of }
import ./fixtures/matrices { matrix_of }
import ./fixtures/random_systems { Shape, odd_or_whole, random_system, whole_numbers }
import ./fixtures/structures
import ./fixtures/troubles { Trouble }
import ./pivot_rule { Pivoting }
import ./stepwise { solve_stepwise }

test "an arrow fills in completely, and reports what that took" {
  matrix = matrix_of([
    [8.0, 1.0, 1.0, 1.0, 1.0],
    [1.0, 8.0, 0.0, 0.0, 0.0],
    [1.0, 0.0, 8.0, 0.0, 0.0],
    [1.0, 0.0, 0.0, 8.0, 0.0],
    [1.0, 0.0, 0.0, 0.0, 8.0],
  ])

  right_side = [12.0, 9.0, 9.0, 9.0, 9.0]
  solution = solve(matrix, right_side, 16)
  expect solution.unknowns.all(unknown => (unknown - 1.0).abs() < 1e-15)
  expect solution.report is Report { needed: 16, capacity: 16, fill: 12, finished_entries: 15, .. }
  expect solve(matrix, right_side, 15) fails :workspace_too_small(16)
  expect solve(matrix, right_side, 0) fails :workspace_too_small(13)
}

test "an empty system needs no workspace" {
  solution = solve([], [])
  expect solution.unknowns.is_empty() and solution.report.needed == 0
}

fn rule_for(
  matrix: [SparseRow],
  right_side: [F64],
  tolerance: Tolerance,
  pivoting: Pivoting = :by_score,
) -> PivotRule fails Problem {
  checked = check_input(matrix, right_side, tolerance)
  PivotRule.new(pivoting, matrix, checked.tolerance, checked.largest_in_rows)
}

// Solves as `solve` does, or as a plan does once it has renumbered the system.
pub fn solve_with(
  pivoting: Pivoting,
  matrix: [SparseRow],
  right_side: [F64],
  capacity: Size?,
  tolerance: Tolerance,
) -> Solution fails Problem {
  if pivoting is :by_score { return solve(matrix, right_side, capacity, tolerance) }
  solve_by_rule(matrix, right_side, capacity, rule_for(matrix, right_side, tolerance, pivoting))
}

// Uses panels even where they don't pay. It returns none where `solve` would start again.
pub fn solve_by_panels(
  pivoting: Pivoting,
  matrix: [SparseRow],
  right_side: [F64],
  capacity: Size?,
  tolerance: Tolerance,
) -> Solution? fails Problem {
  rule = rule_for(matrix, right_side, tolerance, pivoting)
  solve_at(:panels, matrix, right_side, capacity, rule)
}

test "panels give the stepwise answers for real structures" {
  equations = match each(0..4) {
    0 => structures.frame(12, 5)
    1 => structures.frame(12, 5, meter: 1000.0)
    2 => structures.frame(0, 40)
    else => structures.mesh(13)
  }

  expect_same_as_stepwise(equations.matrix, equations.loads)
  expect_panels_solve(equations.matrix, equations.loads)
}

test "panels give the stepwise answers for any shape" (seed: u32, shape: Shape) {
  var rng = random.new(seed)
  (matrix, right_side) = random_system(edit rng, shape, rng.below(140), whole_numbers)
  tolerance = each(0.0, usual_tolerance)
  expect_same_as_stepwise(matrix, right_side, tolerance)
  expect_panels_solve(matrix, right_side, tolerance)
}

// Powers of two round nothing, so some pivots are exactly at the tolerance.
test "so they do with a wide tolerance, and rows and columns of unlike sizes" (
  seed: u32,
  shape: Shape,
) {
  var rng = random.new(seed)
  (plain, right_side) = random_system(edit rng, shape, rng.below(100), whole_numbers)
  column_units = List.filled_by(plain.size, _ => 0.5.powi(rng.below(3)))
  matrix = plain.map(row => {
    unit = 0.5.powi(rng.below(3))
    values = List.filled_by(row.size(), at => unit * row.values[at] * column_units[row.columns[at]])
    SparseRow.new(row.columns, values)
  })

  tolerance = 0.5.powi(1 + rng.below(8))
  expect_same_as_stepwise(matrix, right_side, tolerance)
  expect_panels_solve(matrix, right_side, tolerance)
}

// Only a panel with over a hundred rows and columns is divided among the cores.
test "so they do where the rows are updated in parallel" {
  set_time_limit(120s)
  var rng = random.new(each(1, 2))
  (matrix, right_side) = random_system(edit rng, each(Shape.arrow, :lower), 260, whole_numbers)
  for tolerance in [0.0, usual_tolerance] { expect_panels_solve(matrix, right_side, tolerance) }
  wide = structures.frame(45, 3, meter: 1000.0)
  expect_panels_solve(wide.matrix, wide.loads)
}

test "so they do with zeros of either sign, underflow and overflow" (seed: u32, shape: Shape) {
  var rng = random.new(seed)
  numbers: List<F64> = match rng.below(4) {
    0 => [0.0, -0.0, 1.0, -1.0]
    1 => [-0.0, -0.0, -0.0, -0.0, -0.0, 0.0, -1.0]
    2 => [1e-200, -1e-170, 5e-324, -0.0, 1.0, 1e150]
    else => [1.7e308, -1.7e308] + whole_numbers.repeat(1 + rng.below(9))
  }

  (matrix, right_side) = random_system(edit rng, shape, rng.below(80), numbers)
  expect_same_as_stepwise(matrix, right_side, each(0.0, usual_tolerance))
}

test "the sign of a stored zero doesn't reach an unknown whose right side is -0" {
  // The first step is of no concern to the second row, but a dense block adds 0 to its -0.
  matrix = [
    SparseRow.new([0, 2], [-1.0, 1.0]),
    SparseRow.new([1, 2], [1.0, -0.0]),
    SparseRow.new([2], [1.0]),
  ]

  expect solve(matrix, [1.0, -0.0, 1.0]).unknowns[1].bits() == 0
  expect_same_as_stepwise(matrix, [1.0, -0.0, 1.0])
}

test "-0 in the right side counts as 0" {
  unknowns = solve(matrix_of([[2.0, 1.0], [0.0, 4.0]]), [-0.0, -0.0]).unknowns
  expect bits(unknowns) == [0, 0]
}

test "a held frame is solved in one pass, whichever way it's loaded" {
  var frame = structures.free_frame(12, 5)
  frame.hold(unknown => unknown < 3 * 13)
  right_side = match each(0..3) {
    0 => frame.loads
    1 => frame.loads.map(load => -load)
    else => frame.loads.map(_ => -0.0)
  }

  rule = rule_for(frame.matrix, right_side, usual_tolerance)
  expect solve_at(:quickest, frame.matrix, right_side, none, rule) is not none
}

fn system_of(matrix: [SparseRow], right_side: [F64], capacity: Size?) -> System {
  System.new(matrix, right_side, capacity, rule_for(matrix, right_side, usual_tolerance))
}

// Whether the panel that begins at this column gets as far as sharing its work among the cores.
fn is_shared(matrix: [SparseRow], right_side: [F64], first: Size, capacity: Size?) -> Bool {
  var system = system_of(matrix, right_side, capacity)
  for column in 0..first { _ = system.eliminate_column(column) }
  _ = system.eliminate_panel(first) catch _ { 0 }
  updates.is_large(system.panel, system.pivot_rows)
}

// Every row is in the first panel, and fills in there. The odd numbers are to the right of it and
// in the right side, so that it's the shared work that meets them.
fn crowded_system(edit rng: random.Rng, odd: [F64], percent: Int) -> (List<SparseRow>, List<F64>) {
  size = 160
  var matrix = List<SparseRow>(), right_side = List<F64>()
  for row in 0..size {
    var columns = List<Column>(), values = List<F64>()
    for column in 0..size {
      if column != 0 and column != row and rng.below(2) > 0 { continue }
      columns.push(Column(column))
      values.push(
        if column == row {
          F64(1 + rng.below(3))
        } else if column < panel.max_width {
          whole_numbers[rng.below(whole_numbers.size)]
        } else {
          odd_or_whole(edit rng, odd, percent)
        }
      )
    }

    matrix.push(SparseRow.new(columns, values))
    right_side.push(odd_or_whole(edit rng, odd, percent))
  }

  (matrix, right_side)
}

test "rows that are updated in parallel can overflow, hold -0 or run out of room" {
  set_time_limit(120s)
  var rng = random.new(each(1, 2))
  (matrix, right_side) = match each(0..5) {
    0 => crowded_system(edit rng, [-0.0], 100)
    1 => crowded_system(edit rng, [0.0, -0.0], 70)
    2 => crowded_system(edit rng, [1e-200, -1e-170, 5e-324, -0.0], 90)
    3 => crowded_system(edit rng, [1.7e308, -1.7e308], 1)
    else => crowded_system(edit rng, [1.7e308, -1.7e308], 30)
  }

  expect is_shared(matrix, right_side, 0, none)
  expect is_shared(matrix, right_side, 0, entry_count(matrix))
  expect_same_as_stepwise(matrix, right_side, each(0.0, usual_tolerance))
}

test "the outcomes that test/threads.stet wants are the stepwise ones" {
  set_time_limit(120s)
  trouble = each(Trouble.all)
  (matrix, right_side, capacity) = troubles.system(trouble)
  expect is_shared(matrix, right_side, 1, capacity)
  expect outcome_of(() => solve_stepwise(matrix, right_side, capacity)) == trouble.outcome
  expect outcome_of(() => solve(matrix, right_side, capacity)) == trouble.outcome
  if trouble is :small_pivot { expect solve(matrix, right_side, capacity, 0.0) succeeds }
}

type Few = Int where 1 <= it <= 4

// A band, and then a hub for each spacing, which is tied to the unknowns that are that far apart.
fn band_with_hubs(size: Size, band: Few, spacings: [Int]) -> List<SparseRow> {
  var rows = List.filled(size + spacings.size, List<Column>())
  for row in 0..size {
    for column in max(row - band, 0)..min(row + band + 1, size) { rows[row].push(Column(column)) }
  }

  for number, spacing in spacings {
    for row in 0..size by spacing {
      rows[row].push(Column(size + number))
      rows[size + number].push(Column(row))
    }

    rows[size + number].push(Column(size + number))
  }

  List.filled_by(rows.size, row => {
    SparseRow.new(rows[row], rows[row].map(column => if column == row { 10.0 } else { -0.01 }))
  })
}

// `stats.copied` leaves out the entries that shift within a row, so this watches where rows end.
test "the far end of a hub's row seldom moves" (band: Few, extra_spacings: [Few; 2]) {
  size = 4000
  matrix = band_with_hubs(size, band, extra_spacings.map(extra => 1 + extra))
  var system = system_of(matrix, List.filled(matrix.size, 1.0), none)
  by_panels = each(false, true)
  var column = 0, ends = [0, 0], shifts = 0
  while column < size / 2 {
    if by_panels {
      column += system.eliminate_panel(column)
    } else {
      _ = system.eliminate_column(column)
      column += 1
    }

    for hub, edit end in ends {
      if replace(edit end, system.unfinished.workspace.extent(size + hub).1) != end { shifts += 1 }
    }
  }

  expect shifts <= 30
}

// What one of the first unknowns is like. The counts say how far apart its entries are.
type Role = lone | long_row(Few) | long_column(Few) | long_row_over_zeros(Few)

// None of these fills in much, since a long row is never added to another.
fn lopsided_system(size: Size, roles: [Role]) -> List<SparseRow> {
  var workspace = Workspace.new(2 * size * (roles.size + 1))
  for row in 0..size { _ = workspace.add_row(SparseRow.new([Column(row)], [4.0])) }
  for first, role in roles {
    for later in roles.size..size {
      (row_entry, column_entry): (F64?, F64?) = match role {
        :long_row(apart) if later % apart == 0 => (0.001, none)
        :long_column(apart) if later % apart == 0 => (none, 0.001)
        :long_row_over_zeros(apart) if later % apart == 0 => (0.001, 0.0)
        else => (none, none)
      }

      if row_entry is some(value) { workspace.set(first, Column(later), value) }
      if column_entry is some(value) { workspace.set(later, Column(first), value) }
    }

    workspace.set(first, Column(size - 1), 0.001)
  }

  List.filled_by(size, row => workspace.finish(row))
}

// Each row that a panel updates looks through the whole width of its pivot rows.
test "panels do work in proportion to a system's entries" (roles: [Role; 5]) {
  matrix = lopsided_system(5000, roles)
  right_side = List.filled(matrix.size, 1.0)
  var system = system_of(matrix, right_side, none), column = 0, work = 0
  while column < roles.size {
    column += system.eliminate_panel(column)
    work += system.updates.rows.size * system.pivot_rows.width
  }

  expect work <= 100 * entry_count(matrix)
  expect_panels_solve(matrix, right_side)
}
