// Eliminates a single column, updating a row at a time.

part of elimination

// Returns the number of entries that the pivot row has after the pivot.
fn System.eliminate_column(edit self, column: Size) -> Size {
  @take_leads(column)
  pivot = choose_pivot(@leads, column, edit @rule)

  // The pivot row leaves first, so that the others can fill in to its space.
  rest = @unfinished.workspace.finish(pivot.row)
  right_side = @right_side[pivot.row]
  for lead in @leads {
    if lead.row == pivot.row { continue }
    if lead.value != 0.0 {
      factor = -lead.value / pivot.value
      @unfinished.update(lead.row, factor, rest)
      @right_side[lead.row] += factor * right_side
    }

    @waiting.add(lead.row, @unfinished.workspace.columns(lead.row))
  }

  size = rest.size()
  @triangle.add_row(pivot.value, rest, right_side)
  size
}

// Removes the column from every row that has it. Doing that before any row fills in means that the
// workspace that's needed doesn't depend on the order in which rows are updated.
fn System.take_leads(edit self, column: Size) {
  @leads.clear()
  var cursor = @waiting.first[column]
  while cursor is some(row) {
    @leads.push(Lead { row, value: @unfinished.workspace.values(row)[0] })
    @unfinished.workspace.remove_first(row, 1)
    cursor = @waiting.next[row]
  }
}

fn choose_pivot(leads: [Lead], column: Size, edit rule: PivotRule) -> Lead fails Problem {
  if not leads.all(lead => lead.value.is_finite()) { fail :overflow }
  pivot = rule.choose(leads, column) else fail :singular(column)
  if rule.refusal(pivot, column) is some(refusal) { fail problem_at(column, refusal) }
  pivot
}

fn UnfinishedRows.update(edit self, row: Size, factor: F64, pivot_row: SparseRow) fails Full {
  used = @workspace.used
  @enlarge_for(used + pivot_row.size())
  @workspace.add_scaled(row, factor, pivot_row)
  @fill += @workspace.used - used
}
