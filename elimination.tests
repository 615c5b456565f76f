// A solve's report and its single pass, and the ways into its private parts that other tests use.

import ./fixtures/answers { bits }
import ./fixtures/matrices { matrix_of }
import ./fixtures/structures
import ./pivot_rule { Pivoting }

fn rule_for(
  matrix: [SparseRow],
  right_side: [F64],
  tolerance: Tolerance,
  pivoting: Pivoting = :by_score,
) -> PivotRule fails Problem {
  checked = check_input(matrix, right_side, tolerance)
  PivotRule.new(pivoting, matrix, checked.tolerance, checked.largest_in_rows)
}

// Solves as `solve` does, or as a plan does once it has renumbered the system.
pub fn solve_with(
  pivoting: Pivoting,
  matrix: [SparseRow],
  right_side: [F64],
  capacity: Size?,
  tolerance: Tolerance,
) -> Solution fails Problem {
  if pivoting is :by_score { return solve(matrix, right_side, capacity, tolerance) }
  solve_by_rule(matrix, right_side, capacity, rule_for(matrix, right_side, tolerance, pivoting))
}

// Uses panels even where they don't pay. It returns none where `solve` would start again.
pub fn solve_by_panels(
  pivoting: Pivoting,
  matrix: [SparseRow],
  right_side: [F64],
  capacity: Size?,
  tolerance: Tolerance,
) -> Solution? fails Problem {
  rule = rule_for(matrix, right_side, tolerance, pivoting)
  solve_at(:panels, matrix, right_side, capacity, rule)
}

fn system_of(matrix: [SparseRow], right_side: [F64], capacity: Size?) -> System {
  System.new(matrix, right_side, capacity, rule_for(matrix, right_side, usual_tolerance))
}

// Whether the panel that begins at this column gets as far as sharing its work among the cores.
pub fn is_shared(matrix: [SparseRow], right_side: [F64], first: Size, capacity: Size?) -> Bool
    fails Full | Problem {
  var system = system_of(matrix, right_side, capacity)
  for column in 0..first { _ = system.eliminate_column(column) }
  _ = system.eliminate_panel(first) catch _ { 0 }
  updates.is_large(system.panel, system.pivot_rows)
}

test "an arrow fills in completely, and reports what that took" {
  matrix = matrix_of([
    [8.0, 1.0, 1.0, 1.0, 1.0],
    [1.0, 8.0, 0.0, 0.0, 0.0],
    [1.0, 0.0, 8.0, 0.0, 0.0],
    [1.0, 0.0, 0.0, 8.0, 0.0],
    [1.0, 0.0, 0.0, 0.0, 8.0],
  ])

  right_side = [12.0, 9.0, 9.0, 9.0, 9.0]
  solution = solve(matrix, right_side, 16)
  expect solution.unknowns.all(unknown => (unknown - 1.0).abs() < 1e-15)
  expect solution.report is Report { needed: 16, capacity: 16, fill: 12, finished_entries: 15, .. }
  expect solve(matrix, right_side, 15) fails :workspace_too_small(16)
  expect solve(matrix, right_side, 0) fails :workspace_too_small(13)
}

test "an empty system needs no workspace" {
  solution = solve([], [])
  expect solution.unknowns.is_empty() and solution.report.needed == 0
}

test "-0 in the right side counts as 0" {
  unknowns = solve(matrix_of([[2.0, 1.0], [0.0, 4.0]]), [-0.0, -0.0]).unknowns
  expect bits(unknowns) == [0, 0]
}

test "a held frame is solved in one pass, whichever way it's loaded" {
  var frame = structures.free_frame(12, 5)
  frame.hold(unknown => unknown < 3 * 13)
  right_side = match each(0..3) {
    0 => frame.loads
    1 => frame.loads.map(load => -load)
    else => frame.loads.map(_ => -0.0)
  }

  rule = rule_for(frame.matrix, right_side, usual_tolerance)
  expect solve_at(:quickest, frame.matrix, right_side, none, rule) is not none
}
