// Eliminates a panel of columns, and then updates each row once for all of them.

part of elimination

// Takes as many columns as it can from `first` on, and returns how many that was.
fn System.eliminate_panel(edit self, first: Size) -> Size {
  @has_used_panels = true
  @take_steps(first, panel.max_width)
  while @panel.width() > 1 and costs.is_lopsided(@panel, @unfinished.workspace) {
    @take_steps(first, @panel.width() / 2)
  }

  @apply_panel()
  @panel.width()
}

// Starts the panel again, and takes up to `most` steps. That changes nothing outside the panel.
fn System.take_steps(edit self, first: Size, most: Size) {
  @panel.restart(first)
  for column in first..min(first + most, @right_side.size) {
    members = @panel.members.size
    @add_members(column)
    match @panel.step(edit @rule) {
      :eliminated => {}
      :overflow => fail Problem.overflow

      // The steps before a refused column come first, since they may run out of room.
      :refused(refusal) if column == first => fail problem_at(column, refusal)
      :refused(_) | :too_sparse => {
        @panel.keep_members(members)
        break
      }
    }
  }
}

// Adds the rows that begin with the column. Each is fetched from memory a few turns ahead.
fn System.add_members(edit self, column: Size) {
  var cursor = @waiting.first[column], ahead = cursor, distance = 0
  while cursor is some(row) {
    while distance < 6 and ahead is some(later) {
      @unfinished.workspace.prefetch_first(later, panel.max_width)
      (ahead, distance) = (@waiting.next[later], distance + 1)
    }

    (columns, values) = (@unfinished.workspace.columns(row), @unfinished.workspace.values(row))
    @panel.add(row, columns, values, @right_side[row], @rule.divisor(row))
    (cursor, distance) = (@waiting.next[row], distance - 1)
  }
}

fn System.apply_panel(edit self) fails Full {
  used = @unfinished.workspace.used
  @take_pivot_rows()

  // Making room needs only the pivot rows' columns, so another core can work on their values.
  if updates.is_large(@panel, @pivot_rows) {
    _ = parallel.both_complete(
      () => @unfinished.grow_for_panel(edit @updates, @panel, @pivot_rows, used),
      () => finish_pivot_rows(edit @triangle, edit @lines, @panel, @pivot_rows),
    )
  } else {
    @unfinished.grow_for_panel(edit @updates, @panel, @pivot_rows, used)
    finish_pivot_rows(edit @triangle, edit @lines, @panel, @pivot_rows)
  }

  @updates.apply(edit @unfinished.workspace.all_values(), @panel, @pivot_rows, @lines)

  // These come out of their lists in the opposite order, so the next panel's are nearly sorted.
  for at in reverse 0..@updates.rows.size { @wait(@updates.rows[at].member) }
  for at in 0..@updates.unchanged.size { @wait(@updates.unchanged[at]) }
}

fn System.wait(edit self, member: Size) {
  row = @panel.members[member].row
  @right_side[row] = @panel.right_side(member)
  @waiting.add(row, @unfinished.workspace.columns(row))
}

// The panel's columns and pivot rows leave first, so that the others can fill in to their space.
fn System.take_pivot_rows(edit self) {
  edit workspace = @unfinished.workspace
  inside = panel.steps_before(@panel.width())
  for member in @panel.members {
    workspace.remove_first(member.row, (member.given & inside).count_ones())
  }

  for step, pivot in @panel.pivots {
    row = @panel.members[pivot.member].row
    @pivot_rows.add(step, workspace.columns(row), workspace.extent(row).0)
    workspace.release(row)
  }

  @pivot_rows.gather(@panel.pivots, workspace.all_values(), edit @lines)
}

fn finish_pivot_rows(edit triangle: Triangle, edit lines: [F64], panel: Panel, pivots: PivotRows) {
  pivots.apply_earlier_steps(edit lines, panel.pivots)
  triangle.add_panel(panel.pivots, pivots.segments, lines, pivots.stride)
}

// Plans the updates and has the rows grow. `before` is what the workspace held before the panel.
fn UnfinishedRows.grow_for_panel(
  edit self,
  edit updates: Updates,
  panel: Panel,
  pivots: PivotRows,
  before: Size,
) fails Full {
  updates.plan(@workspace, panel, pivots)

  // Every entry that was there or is added has left the workspace, or will be in it afterward.
  left = panel.entry_count() + pivot_rows.entry_count(pivots.segments)
  fill = left + @workspace.used + updates.fill - before
  @fill += fill
  if before + fill > @needed() { @count_peak(before + usage.highest(panel, pivots, updates)) }
  updates.grow_rows(edit @workspace)
}

// Entries that only exist in the middle of a panel count too, or what's needed would depend on
// where the panels happen to end.
fn UnfinishedRows.count_peak(edit self, entries: Size) fails Full {
  @peak_in_panels = max(@peak_in_panels, entries)
  @enlarge_for(entries)
  capacity = @workspace.capacity()
  if entries > capacity { fail Full { needed: entries, capacity } }
}
