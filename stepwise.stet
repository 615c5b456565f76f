// Elimination at its plainest, a column and a row at a time. This defines what `solve` returns.

part of elimination

fn solve_stepwise(matrix: [SparseRow], right_side: [F64], capacity: Size?) -> Solution
    fails Problem {
  var system = System {
    workspace: Workspace.new(capacity else roomy(entry_count(matrix))),
    may_enlarge: capacity is none,
    right_side: copy right_side,
    waiting: Waiting.new(matrix.size),
  }

  system.triangulate(matrix) catch Full(full) { fail :workspace_too_small(full.needed) }
  Solution { unknowns: substitute_back(system.finished), report: system.report() }
}

// A row's entry in the column that's being eliminated.
type Lead { row: Size, value: F64 }

// An equation that has served as the pivot: `pivot * unknown + rest * unknowns = right_side`.
type Finished { pivot: F64, rest: SparseRow, right_side: F64 }

type System {
  workspace: Workspace,
  may_enlarge: Bool,
  right_side: List<F64>,
  waiting: Waiting,
  finished: List<Finished> = [],
  fill: Size = 0,
}

fn System.triangulate(edit self, matrix: [SparseRow]) {
  for entries in matrix { @enqueue(@workspace.add_row(entries)) }

  var leads = List<Lead>()
  for column in 0..matrix.size {
    @take_leads(column, edit leads)
    @eliminate(leads, choose_pivot(leads, column))
  }
}

fn System.enqueue(edit self, row: Size) { @waiting.add(row, @workspace.columns(row)) }

// Removes the column from every row that has it. Doing that before any row fills in means that the
// workspace that's needed doesn't depend on the order in which rows are updated.
fn System.take_leads(edit self, column: Size, edit leads: List<Lead>) {
  leads.clear()
  var cursor = @waiting.first[column]
  while cursor is some(row) {
    value = @workspace.remove(row, Column(column)) else panic("a row waits for its first column")
    leads.push(Lead { row, value })
    cursor = @waiting.next[row]
  }
}

// The entry of the largest magnitude, and of those the one in the earliest row.
fn choose_pivot(leads: [Lead], column: Size) -> Lead fails Problem {
  if not leads.all(lead => lead.value.is_finite()) { fail :overflow }
  pivot = leads.max_by(lead => (lead.value.abs(), -lead.row)) else fail :singular(column)
  if pivot.value == 0.0 { fail :singular(column) }
  pivot
}

fn System.eliminate(edit self, leads: [Lead], pivot: Lead) {
  // The pivot row leaves first, so that the others can fill in to its space.
  rest = @workspace.finish(pivot.row)
  right_side = @right_side[pivot.row]
  for lead in leads {
    if lead.row == pivot.row { continue }
    if lead.value != 0.0 {
      factor = -lead.value / pivot.value
      @update(lead.row, factor, rest)
      @right_side[lead.row] += factor * right_side
    }

    @enqueue(lead.row)
  }

  @finished.push(Finished { pivot: pivot.value, rest, right_side })
}

fn System.update(edit self, row: Size, factor: F64, pivot_row: SparseRow) {
  used = @workspace.used
  most = used + pivot_row.size()
  if @may_enlarge and is_crowded(most, @workspace.capacity()) { @workspace.enlarge(roomy(most)) }
  @workspace.add_scaled(row, factor, pivot_row)
  @fill += @workspace.used - used
}

fn System.report(self) -> Report {
  Report {
    needed: @workspace.peak,
    capacity: @workspace.capacity(),
    fill: @fill,
    finished_entries: @finished.sum(equation => 1 + equation.rest.size()),
    stats: @workspace.stats,
  }
}

fn substitute_back(equations: [Finished]) -> List<F64> fails Problem {
  var unknowns = List.filled(equations.size, 0.0)
  for number, equation in reverse equations {
    var total = equation.right_side
    for at, column in equation.rest.columns { total -= equation.rest.values[at] * unknowns[column] }
    unknowns[number] = total / equation.pivot
    if not unknowns[number].is_finite() { fail :overflow }
  }

  unknowns
}
