// Elimination a panel of columns at a time. Its answers are those of stepwise.stet.

part of elimination

// Returns none where only going a step at a time can tell what the outcome is. That's when the
// workspace is too small, when a number overflows, and for one kind of zero (see triangle.stet).
fn solve_blocked(matrix: [SparseRow], right_side: [F64], capacity: Size?) -> Solution?
    fails Problem {
  entries = entry_count(matrix)
  var system = Blocked {
    room: Room {
      workspace: Workspace.of_rows(matrix, capacity else roomy(entries)),
      may_enlarge: capacity is none,
      needed: entries,
    },
    right_side: copy right_side,
    waiting: Waiting.new(matrix.size),
    pivot_rows: PivotRows.new(matrix.size),
    triangle: Triangle.new(matrix.size),
  }

  is_done = system.triangulate(matrix) catch Full(_) { false }
  if not is_done { return none }

  report = Report {
    needed: system.room.needed,
    capacity: system.room.workspace.capacity(),
    fill: system.room.fill,
    finished_entries: system.triangle.entries,
    stats: system.room.workspace.stats,
  }

  Solution { unknowns: try (take system.triangle).substitute_back(), report }
}

type Blocked {
  room: Room,
  right_side: List<F64>,
  waiting: Waiting,
  panel: Panel = Panel.new(),
  pivot_rows: PivotRows,
  lines: List<F64> = [],  // The values of `pivot_rows`.
  updates: Updates = Updates.new(),
  triangle: Triangle,
}

// The workspace, and the account of what it has had to hold.
type Room { workspace: Workspace, may_enlarge: Bool, needed: Size, fill: Size = 0 }

// Returns false if a number overflowed.
fn Blocked.triangulate(edit self, matrix: [SparseRow]) -> Bool {
  for row, entries in matrix { @waiting.add(row, entries.columns) }

  var first = 0
  while first < matrix.size {
    outcome = @factor_panel(first, min(first + panel.max_width, matrix.size))
    if outcome is :not_finite { return false }
    if @panel.width() == 0 { fail Problem.singular(first) }
    @apply_panel()
    first += @panel.width()
  }

  true
}

// Takes as many of the columns as it can, and returns how the last attempt ended.
fn Blocked.factor_panel(edit self, first: Size, limit: Size) -> panel.Outcome {
  @panel.restart(first)
  for column in first..limit {
    members = @panel.members.size
    @add_members(column)

    outcome = @panel.step()
    if outcome is not :eliminated {
      @panel.keep_members(members)
      return outcome
    }
  }

  :eliminated
}

// Adds the rows that begin with the column. Each is fetched from memory a few turns ahead.
fn Blocked.add_members(edit self, column: Size) {
  var cursor = @waiting.first[column], ahead = cursor, lead = 0
  while cursor is some(row) {
    while lead < 6 and ahead is some(later) {
      @room.workspace.prefetch_first(later, panel.max_width)
      (ahead, lead) = (@waiting.next[later], lead + 1)
    }

    @panel.add(row, @room.workspace.columns(row), @room.workspace.values(row), @right_side[row])
    (cursor, lead) = (@waiting.next[row], lead - 1)
  }
}

fn Blocked.apply_panel(edit self) fails Full {
  used = @room.workspace.used
  @take_pivot_rows()
  if updates.is_large(@panel, @pivot_rows) {
    _ = parallel.both_complete(
      () => @room.make(edit @updates, @panel, @pivot_rows, used),
      () => finish_pivot_rows(edit @triangle, edit @lines, @panel, @pivot_rows),
    )
  } else {
    @room.make(edit @updates, @panel, @pivot_rows, used)
    finish_pivot_rows(edit @triangle, edit @lines, @panel, @pivot_rows)
  }

  @updates.apply(edit @room.workspace.all_values(), @panel, @pivot_rows, @lines)

  // These come out of their lists in the opposite order, so the next panel's are nearly sorted.
  for at in reverse 0..@updates.rows.size { @wait(@updates.rows[at].member) }
  for at in 0..@updates.unchanged.size { @wait(@updates.unchanged[at]) }
}

fn Blocked.wait(edit self, member: Size) {
  row = @panel.members[member].row
  @right_side[row] = @panel.right_side(member)
  @waiting.add(row, @room.workspace.columns(row))
}

// The panel's columns and pivot rows leave first, so that the others can fill in to their space.
fn Blocked.take_pivot_rows(edit self) {
  edit workspace = @room.workspace
  inside = panel.steps_before(@panel.width())
  for member in @panel.members {
    workspace.remove_first(member.row, (member.given & inside).count_ones())
  }

  for step, pivot in @panel.pivots {
    row = @panel.members[pivot.member].row
    @pivot_rows.add(step, workspace.columns(row), workspace.extent(row).0)
    workspace.release(row)
  }

  @pivot_rows.gather(@panel.pivots, workspace.all_values(), edit @lines)
}

fn finish_pivot_rows(edit triangle: Triangle, edit lines: [F64], panel: Panel, pivots: PivotRows) {
  pivots.apply_earlier_steps(edit lines, panel.pivots)
  triangle.add(panel.pivots, pivots.segments, lines, pivots.stride)
}

// Plans the updates and has the rows grow. `before` is what the workspace held before the panel.
fn Room.make(edit self, edit updates: Updates, panel: Panel, pivots: PivotRows, before: Size)
    fails Full {
  updates.plan(@workspace, panel, pivots)

  // Every entry that was there or is added has left the workspace, or will be in it afterward.
  left = panel.entry_count() + pivot_rows.entry_count(pivots.segments)
  fill = left + @workspace.used + updates.fill - before
  @fill += fill
  if before + fill > @needed { @ensure(before + usage.highest(panel, pivots, updates)) }
  updates.grow_rows(edit @workspace)
}

// Entries that only exist in the middle of a panel count too, or what's needed would depend on
// where the panels happen to end.
fn Room.ensure(edit self, entries: Size) fails Full {
  @needed = max(@needed, entries)
  capacity = @workspace.capacity()
  if not @may_enlarge {
    if entries > capacity { fail Full { needed: entries, capacity } }
  } else if is_crowded(entries, capacity) {
    @workspace.enlarge(roomy(entries))
  }
}
