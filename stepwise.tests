// Elimination at its plainest, a column and a row at a time. This defines what a solve returns for
// valid input, with pivots by score or on the diagonal. It has its own statement of the pivot rule
// and the tolerance, and shares no code with elimination but the workspace. Keep it that way, or
// one slip would change both.

import ./elimination { Problem, Report, Solution }
import ./fillrows { Column, Full, SparseRow, Workspace }
import ./pivot_rule { Pivoting }

pub fn solve_stepwise(
  matrix: [SparseRow],
  right_side: [F64],
  capacity: Size?,
  tolerance: F64 = 1e-10,
  pivoting: Pivoting = :by_score,
) -> Solution fails Problem {
  entries = matrix.sum(row => row.size())
  if capacity is some(limit) and limit < entries { fail :workspace_too_small(entries) }

  var system = System {
    workspace: Workspace.new(capacity else ample_capacity(entries)),
    may_enlarge: capacity is none,
    right_side: right_side.map(value => value + 0.0),  // This turns -0 into 0.
    first_waiting: List.filled<Size?>(matrix.size, none),
    next_waiting: List.filled<Size?>(matrix.size, none),
  }

  system.triangulate(matrix, tolerance, pivoting) catch Full(full) {
    fail :workspace_too_small(full.needed)
  }

  Solution { unknowns: substitute_back(system.finished), report: system.report() }
}

// A capacity with enough to spare that compressions are rare.
fn ample_capacity(entries: Size) -> Size { entries + entries / 2 }

// A row's entry in the column that's being eliminated.
type Lead { row: Size, value: F64 }

// An equation that has served as the pivot: `pivot * unknown + rest * unknowns = right_side`.
type Finished { pivot: F64, rest: SparseRow, right_side: F64 }

type System {
  workspace: Workspace,
  may_enlarge: Bool,
  right_side: List<F64>,

  // For each column, a linked list of the rows that begin with it.
  first_waiting: List<Size?>,
  next_waiting: List<Size?>,
  finished: List<Finished> = [],
  fill: Size = 0,
}

fn System.triangulate(edit self, matrix: [SparseRow], tolerance: F64, pivoting: Pivoting) {
  var in_row = List.filled(matrix.size, 0.0), in_column = List.filled(matrix.size, 0.0)
  for row, entries in matrix {
    @enqueue(@workspace.add_row(entries))
    for at, column in entries.columns {
      in_row[row] = max(in_row[row], entries.values[at].abs())
      in_column[column] = max(in_column[column], entries.values[at].abs())
    }
  }

  var leads = List<Lead>()
  for column in 0..matrix.size {
    @take_leads(column, edit leads)
    pivot = choose_pivot(leads, column, pivoting, in_row)
    scale = min(in_column[column], in_row[pivot.row])
    if pivot.value.abs() <= tolerance * scale { fail Problem.singular(column) }
    if pivoting is :on_diagonal and pivot.value < 0.0 { fail Problem.unstable(column) }
    @eliminate(leads, pivot)
  }
}

// Has the row wait for its first column. An empty row is never a pivot, so it leaves some column
// without one, and the matrix is reported as singular there.
fn System.enqueue(edit self, row: Size) {
  column = @workspace.columns(row).first() else return
  @next_waiting[row] = @first_waiting[column]
  @first_waiting[column] = row
}

// Removes the column from every row that has it. Doing that before any row fills in means that the
// workspace that's needed doesn't depend on the order in which rows are updated.
fn System.take_leads(edit self, column: Size, edit leads: List<Lead>) {
  leads.clear()
  var cursor = @first_waiting[column]
  while cursor is some(row) {
    value = @workspace.remove(row, Column(column)) else panic("a row waits for its first column")
    leads.push(Lead { row, value })
    cursor = @next_waiting[row]
  }
}

// The entry of the highest score, then of the largest magnitude, and then in the earliest row. With
// a plan it's the one on the diagonal, which is a zero if it's missing.
fn choose_pivot(leads: [Lead], column: Size, pivoting: Pivoting, in_row: [F64]) -> Lead
    fails Problem {
  if not leads.all(lead => lead.value.is_finite()) { fail :overflow }
  if pivoting is :on_diagonal {
    return Lead {
      row: column,
      value: leads.sum(lead => if lead.row == column { lead.value } else { 0.0 }),
    }
  }

  nonzero = leads.filter(lead => lead.value != 0.0)
  nonzero.max_by(lead => (lead.value.abs() / in_row[lead.row].sqrt(), lead.value.abs(), -lead.row))
    else fail :singular(column)
}

fn System.eliminate(edit self, leads: [Lead], pivot: Lead) {
  // The pivot row leaves first, so that the others can fill in to its space.
  rest = @workspace.finish(pivot.row)
  right_side = @right_side[pivot.row]
  for lead in leads {
    if lead.row == pivot.row { continue }
    if lead.value != 0.0 {
      factor = -lead.value / pivot.value
      @update(lead.row, factor, rest)
      @right_side[lead.row] += factor * right_side
    }

    @enqueue(lead.row)
  }

  @finished.push(Finished { pivot: pivot.value, rest, right_side })
}

fn System.update(edit self, row: Size, factor: F64, pivot_row: SparseRow) {
  used = @workspace.used
  most = used + pivot_row.size()
  if @may_enlarge and most + most / 4 > @workspace.capacity() {
    @workspace.enlarge(ample_capacity(most))
  }

  @workspace.add_scaled(row, factor, pivot_row)
  @fill += @workspace.used - used
}

fn System.report(self) -> Report {
  Report {
    needed: @workspace.peak,
    capacity: @workspace.capacity(),
    fill: @fill,
    finished_entries: @finished.sum(equation => 1 + equation.rest.size()),
    stats: @workspace.stats,
  }
}

fn substitute_back(equations: [Finished]) -> List<F64> fails Problem {
  var unknowns = List.filled(equations.size, 0.0)
  for number, equation in reverse equations {
    var total = equation.right_side
    for at, column in equation.rest.columns { total -= equation.rest.values[at] * unknowns[column] }
    unknowns[number] = total / equation.pivot
    if not unknowns[number].is_finite() { fail :overflow }
  }

  unknowns
}
