// Solves a square sparse system by Gaussian elimination, and reports the workspace that it needed.
//
// Unknowns are eliminated in the order of their columns. So the rows that have an entry in the next
// column are those that begin with it, and no index of the columns is needed.
//
// It takes a panel of columns at a time where the rows have filled in (blocked.stet), and a single
// column where they're short or scattered (single.stet). The answers are the same either way.

pub module

part blocked, single

import parallel

import ./fillrows { Column, Full, SparseRow, Stats, Workspace }
import ./costs
import ./panel { Panel }
import ./pivot_rows { PivotRows }
import ./pivot_rule { Lead, PivotRule, Refusal, Tolerance }
import ./triangle { Triangle }
import ./updates { Updates }
import ./usage

pub data Solution { unknowns: List<F64>, report: Report }

pub data Report {
  needed: Size,            // The smallest capacity with which the same system can be solved.
  capacity: Size,          // The capacity that this run ended with.
  fill: Size,              // The entries that elimination added to rows.
  finished_entries: Size,  // The upper triangular factor, which is kept outside the workspace.
  stats: Stats,
}

pub type Problem =
  | invalid_tolerance      // It has to be at least 0, and less than 1.
  | right_side_size        // It needs one number for each row.
  | not_square(row: Int)   // This row has a column that's past the last unknown.
  | not_finite(row: Int)   // This row, or its right side, has an infinity or a NaN.
  | singular(column: Int)  // This column's pivot is missing, or too small for the tolerance.
  | overflow
  // It stopped when it first ran out, so the whole solution may need more than `at_least`.
  | workspace_too_small(at_least: Int)
  // The rest only come from making a plan, or solving by one.
  | invalid_order              // It has to name each unknown exactly once.
  | other_size                 // The matrix isn't of the plan's size.
  | outside_pattern(row: Int)  // This row has a stored entry that the plan has no place for.
  | not_symmetric(row: Int, column: Int)
  | unstable(unknown: Int)  // Its pivot is negative, so the matrix isn't positive definite.

Problem is Shown {
  fn text(self) -> Text {
    match self {
      :invalid_tolerance => "the tolerance has to be at least 0, and less than 1"
      :right_side_size => "the right side needs one number for each row"
      :not_square(row) => "row {row} has a column that's past the last unknown"
      :not_finite(row) => "equation {row} has a number that isn't finite"
      :singular(column) => "the matrix is singular: column {column} has no pivot"
      :overflow => "a number grew too large during elimination"
      :workspace_too_small(at_least) => "the workspace needs room for at least {at_least} entries"
      :invalid_order => "the order has to name each unknown exactly once"
      :other_size => "the matrix isn't of the plan's size"
      :outside_pattern(row) => "row {row} has an entry outside the plan's pattern"
      :not_symmetric(row, column) => "the matrix isn't symmetric at ({row}, {column})"
      :unstable(unknown) => "the structure is unstable at unknown {unknown}"
    }
  }
}

pub const usual_tolerance = 1e-10

// Solves `matrix * unknowns = right_side`. Given a capacity, it uses a workspace of just that size.
// Otherwise it enlarges the workspace as the rows fill in. The capacity has no effect on the
// unknowns.
//
// A column's pivot is the entry whose magnitude is largest once it's divided by the square root of
// the largest that `matrix` has in its row. A tie goes to the larger entry, then the earlier row.
//
// The matrix is singular where a pivot's magnitude is at most `tolerance` times its scale. That's
// the largest magnitude that `matrix` has in the pivot's row, or in its column if that's smaller.
pub fn solve(
  matrix: [SparseRow],
  right_side: [F64],
  capacity: Size? = none,
  tolerance: F64 = usual_tolerance,
) -> Solution fails Problem {
  checked = check_input(matrix, right_side, tolerance)
  rule = PivotRule.new(:by_score, matrix, checked.tolerance, checked.largest_in_rows)
  solve_by_rule(matrix, right_side, capacity, rule)
}

// Solves a system that has passed `check_input`.
internal fn solve_by_rule(
  matrix: [SparseRow],
  right_side: [F64],
  capacity: Size?,
  rule: PivotRule,
) -> Solution fails Problem {
  entries = entry_count(matrix)
  if capacity is some(limit) and limit < entries { fail :workspace_too_small(entries) }

  solve_at(:quickest, matrix, right_side, capacity, rule)
    else solve_at(:single_columns, matrix, right_side, capacity, rule)
    else panic("only panels leave a doubt")
}

// The pass that checks the entries also finds each row's largest magnitude, for the pivot rule.
internal data CheckedInput { tolerance: Tolerance, largest_in_rows: List<F64> }

internal fn check_input(matrix: [SparseRow], right_side: [F64], tolerance: F64) -> CheckedInput
    fails Problem {
  valid_tolerance = Tolerance.of(tolerance) else fail :invalid_tolerance
  if right_side.size != matrix.size { fail :right_side_size }

  var largest_in_rows = List.filled(matrix.size, 0.0)
  for number, row in matrix {
    check_width(row, number, matrix.size)
    largest = pivot_rule.largest_magnitude(row.values)
    if not right_side[number].is_finite() or not largest.is_finite() { fail :not_finite(number) }
    largest_in_rows[number] = largest
  }

  CheckedInput { tolerance: valid_tolerance, largest_in_rows }
}

// Refuses a row that doesn't fit in a square matrix of this size.
internal fn check_width(row: SparseRow, number: Size, size: Size) fails Problem {
  claim succeeds == every column in row.columns { column < size }

  if row.columns.last() is some(column) and column >= size { fail :not_square(number) }
}

fn problem_at(column: Size, refusal: Refusal) -> Problem {
  match refusal {
    :singular => :singular(column)
    :unstable => :unstable(column)
  }
}

fn entry_count(matrix: [SparseRow]) -> Size { matrix.sum(row => row.size()) }

// A capacity with enough to spare that compressions are rare.
fn ample_capacity(entries: Size) -> Size { entries + entries / 2 }

// Tests ask for `panels`, so that small systems reach them.
type Pace = quickest | single_columns | panels

// Returns none if it used a panel, and only single columns can say just how the call fails. That's
// when it runs out of room, or meets a number that has overflowed as it looks for a pivot.
fn solve_at(
  pace: Pace,
  matrix: [SparseRow],
  right_side: [F64],
  capacity: Size?,
  rule: PivotRule,
) -> Solution? fails Problem {
  var system = System.new(matrix, right_side, capacity, rule)
  system.triangulate(pace) catch failure {
    problem: Problem = match failure {
      Full(full) => :workspace_too_small(full.needed)
      Problem(other) => other
    }

    if system.has_used_panels and problem is not (:singular(_) | :unstable(_)) { return none }
    fail problem
  }

  report = system.report()
  unknowns = (take system.triangle).substitute_back() else fail :overflow
  Solution { unknowns, report }
}

type System {
  unfinished: UnfinishedRows,
  right_side: List<F64>,
  rule: PivotRule,
  waiting: Waiting,
  triangle: Triangle,
  has_used_panels: Bool = false,

  // These describe the latest column or panel, and are kept so that the next needn't allocate.
  leads: List<Lead> = [],
  panel: Panel = Panel.new(),
  pivot_rows: PivotRows = PivotRows.new(),
  lines: List<F64> = [],  // The values of `pivot_rows`.
  updates: Updates = Updates.new(),
}

fn System.new(
  matrix: [SparseRow],
  right_side: [F64],
  capacity: Size?,
  take rule: PivotRule,
) -> System {
  var system = System {
    unfinished: UnfinishedRows {
      workspace: Workspace.of_rows(matrix, capacity else ample_capacity(entry_count(matrix))),
      may_enlarge: capacity is none,
    },

    // Panels don't keep the sign of an entry that's zero. That could only show where a right side
    // is -0, and a sum is only -0 if it starts that way.
    right_side: right_side.map(value => if value == 0.0 { 0.0 } else { value }),
    rule,
    waiting: Waiting.new(matrix.size),
    triangle: Triangle.new(matrix.size),
  }

  for row, entries in matrix { system.waiting.add(row, entries.columns) }
  system
}

// The workspace that holds the rows until they're pivot rows, and counts of what it has had to
// hold.
type UnfinishedRows {
  workspace: Workspace,
  may_enlarge: Bool,
  fill: Size = 0,
  peak_in_panels: Size = 0,  // The workspace doesn't see the steps within a panel.
}

fn UnfinishedRows.needed(self) -> Size { max(@workspace.peak, @peak_in_panels) }

fn UnfinishedRows.enlarge_for(edit self, entries: Size) {
  if @may_enlarge and entries + entries / 4 > @workspace.capacity() {
    @workspace.enlarge(ample_capacity(entries))
  }
}

fn System.triangulate(edit self, pace: Pace) {
  var column = 0, account = costs.Account.new()
  while column < @right_side.size {
    if pace is :panels or (pace is :quickest and account.favors_panels()) {
      column += @eliminate_panel(column)
      account.note_panel(@panel, @pivot_rows, @updates)
    } else {
      pivot_size = @eliminate_column(column)
      account.note_column(@leads.size, pivot_size)
      column += 1
    }
  }
}

fn System.report(self) -> Report {
  Report {
    needed: @unfinished.needed(),
    capacity: @unfinished.workspace.capacity(),
    fill: @unfinished.fill,
    finished_entries: @triangle.entries,
    stats: @unfinished.workspace.stats,
  }
}

// For each column, a linked list of the rows that begin with it.
type Waiting { first: List<Size?>, next: List<Size?> }

fn Waiting.new(size: Size) -> Waiting {
  Waiting { first: List.filled<Size?>(size, none), next: List.filled<Size?>(size, none) }
}

// Has the row wait for its first column. An empty row is never a pivot, so it leaves some column
// without one, and the matrix is reported as singular there.
fn Waiting.add(edit self, row: Size, columns: [Column]) {
  column = columns.first() else return
  @next[row] = @first[column]
  @first[column] = row
}
