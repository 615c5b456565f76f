// Elimination a panel of columns at a time. Its answers are those of stepwise.stet.

part of elimination

// Returns none where only going a step at a time can tell what the outcome is. That's when the
// workspace is too small, when a number overflows, and for one kind of zero (see triangle.stet).
fn solve_blocked(matrix: [SparseRow], right_side: [F64], capacity: Size?) -> Solution?
    fails Problem {
  entries = entry_count(matrix)
  var system = Blocked {
    workspace: Workspace.of_rows(matrix, capacity else roomy(entries)),
    may_enlarge: capacity is none,
    right_side: copy right_side,
    waiting: Waiting.new(matrix.size),
    pivot_rows: PivotRows.new(matrix.size),
    triangle: Triangle.new(matrix.size),
    needed: entries,
  }

  is_done = system.triangulate(matrix) catch Full(_) { false }
  if not is_done { return none }

  report = Report {
    needed: system.needed,
    capacity: system.workspace.capacity(),
    fill: system.fill,
    finished_entries: system.triangle.entries,
    stats: system.workspace.stats,
  }

  Solution { unknowns: try (take system.triangle).substitute_back(), report }
}

type Blocked {
  workspace: Workspace,
  may_enlarge: Bool,
  right_side: List<F64>,
  waiting: Waiting,
  panel: Panel = Panel.new(),
  pivot_rows: PivotRows,
  updates: Updates = Updates.new(),
  triangle: Triangle,
  needed: Size,
  fill: Size = 0,
}

// Returns false if a number overflowed.
fn Blocked.triangulate(edit self, matrix: [SparseRow]) -> Bool {
  for row, entries in matrix { @waiting.add(row, entries.columns) }

  var first = 0
  while first < matrix.size {
    outcome = @factor_panel(first, min(first + panel.max_width, matrix.size))
    if outcome is :not_finite { return false }
    if @panel.width() == 0 { fail Problem.singular(first) }
    @apply_panel()
    first += @panel.width()
  }

  true
}

// Takes as many of the columns as it can, and returns how the last attempt ended.
fn Blocked.factor_panel(edit self, first: Size, limit: Size) -> panel.Outcome {
  @panel.restart(first)
  for column in first..limit {
    members = @panel.members.size
    @add_members(column)

    outcome = @panel.step()
    if outcome is not :eliminated {
      @panel.keep_members(members)
      return outcome
    }
  }

  :eliminated
}

// Adds the rows that begin with the column. Each is fetched from memory a few turns ahead.
fn Blocked.add_members(edit self, column: Size) {
  var cursor = @waiting.first[column], ahead = cursor, lead = 0
  while cursor is some(row) {
    while lead < 6 and ahead is some(later) {
      @workspace.prefetch_first(later, panel.max_width)
      (ahead, lead) = (@waiting.next[later], lead + 1)
    }

    @panel.add(row, @workspace.columns(row), @workspace.values(row), @right_side[row])
    (cursor, lead) = (@waiting.next[row], lead - 1)
  }
}

fn Blocked.apply_panel(edit self) fails Full {
  (used, finished) = (@workspace.used, @triangle.entries)
  inside = panel.steps_before(@panel.width())
  for member in @panel.members {
    @workspace.remove_first(member.row, (member.given & inside).count_ones())
  }

  // The pivot rows leave first, so that the others can fill in to their space.
  for step, pivot in @panel.pivots {
    row = @panel.members[pivot.member].row
    @pivot_rows.add(step, @workspace.columns(row), @workspace.extent(row).0)
    @workspace.release(row)
  }

  @pivot_rows.build(@panel.pivots, @workspace.all_values())
  @triangle.add(@panel.pivots, @pivot_rows.segments, @pivot_rows.values, @pivot_rows.stride)
  @updates.plan(@workspace, @panel, @pivot_rows)

  // Every entry that was there or was added is now finished, eliminated or still to be stored.
  gone = @triangle.entries - finished + @panel.eliminated_entries()
  fill = gone + @workspace.used + @updates.fill - used
  @fill += fill
  if used + fill > @needed {
    @require_room(used + usage.highest(@panel, @pivot_rows, @updates))
  }

  @updates.apply(edit @workspace, @panel, @pivot_rows)
  for number, member in @panel.members {
    if member.is_pivot { continue }
    @right_side[member.row] = @panel.right_side(number)
    @waiting.add(member.row, @workspace.columns(member.row))
  }
}

// Entries that only exist in the middle of a panel count too, or what's needed would depend on
// where the panels happen to end.
fn Blocked.require_room(edit self, entries: Size) fails Full {
  @needed = max(@needed, entries)
  capacity = @workspace.capacity()
  if not @may_enlarge {
    if entries > capacity { fail Full { needed: entries, capacity } }
  } else if is_crowded(entries, capacity) {
    @workspace.enlarge(roomy(entries))
  }
}
