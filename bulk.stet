// The calls that only elimination makes: to load a whole matrix, to fetch rows ahead of their use,
// and to change many entries of a row at once.

part of fillrows

// Makes a workspace with these rows, which have to fit, and stores them last to first. Elimination
// mostly takes them in order, so those that it hasn't reached stay packed at the start, where no
// compression moves them.
internal fn Workspace.of_rows(rows: [SparseRow], capacity: Size) -> Workspace {
  claim result.capacity() == capacity
  claim every row: Int { result.has_row(row) == (0 <= row < rows.size) }
  claim every row in 0..rows.size { result.holds(row, rows[row]) }

  var workspace = Workspace.new(capacity)
  workspace.chain = Chain.new(rows.size)
  for row, entries in reverse rows {
    invariant every span in workspace.chain.spans {
      not span.is_finished and span.end() <= workspace.used
    }

    invariant every loaded in row..rows.size { workspace.holds(loaded, rows[loaded]) }

    (start, end) = (workspace.used, workspace.used + entries.size())
    workspace.slots.columns[start..end].copy_from(entries.columns)
    workspace.slots.values[start..end].copy_from(entries.values)
    workspace.chain.link_last(row, start, entries.size())
    (workspace.used, workspace.peak) = (end, end)
  }

  workspace
}

// Where the row starts and ends in `all_values`.
internal fn Workspace.extent(self, row: Size) -> (Size, Size) {
  (@chain.spans[row].start, @chain.spans[row].end())
}

internal fn Workspace.all_values(self) -> edit [F64] { @slots.values[..] }

// Fetches the columns at both ends of a row, and the slots that it would grow into.
internal inline fn Workspace.prefetch_ends(self, row: Size) {
  span = @chain.spans[row]
  for line in 0..2 { @slots.columns.prefetch(span.start + 16 * line) }
  for line in -1..3 { @slots.columns.prefetch(span.end() + 16 * line) }
}

// Fetches a row's first `count` entries.
internal inline fn Workspace.prefetch_first(self, row: Size, count: Size) {
  start = @chain.spans[row].start
  for at in 0..count + 1 by 16 { @slots.columns.prefetch(start + at) }
  for at in 0..count + 1 by 8 { @slots.values.prefetch(start + at) }
}

internal fn Workspace.remove_first(edit self, row: Size, count: Size) {
  require @has_row(row), count <= @columns(row).size

  claim @has_row(row) and @keeps_others(old self, row) and @moved_no_other(old self, row)
  claim @columns(row) == (old self).columns(row)[count..]
  claim identical(@values(row), (old self).values(row)[count..])

  if count == 0 { return }  // An empty row may have no place.
  span = @chain.spans[row]
  @chain.place(row, span.start + count, span.size - count)
  @used -= count
}

// Gives the row the columns of the gaps, which add up to `fill`. The caller has to open the same
// gaps in its values, which get `fill` spare slots somewhere after the place of the last gap. This
// returns where those begin.
internal simd fn Workspace.insert_columns(
  edit self,
  row: Size,
  gaps: [runs.Gap],
  fill: Size,
) -> Size fails Full {
  require @has_row(row), runs.check_fit(gaps, @columns(row), fill)

  claim fails == (old @used + fill > (old self).capacity())
  claim if fails { identical(self, old self) }
  claim @has_row(row) and @keeps_others(old self, row)
  claim if succeeds {
    @columns(row) == runs.opened_columns((old self).columns(row), gaps)
  }

  claim if succeeds {
    identical(@values(row)[..result] + @values(row)[result + fill..], (old self).values(row))
  }

  claim if succeeds { runs.end_of(gaps) <= result + fill }
  claim if succeeds { @grew_by_the_rules(old self, row, fill) }
  claim if succeeds { @kept_start_by_the_rules(old self, row, fill) }

  proof runs.opening_keeps_order(@columns(row), gaps)
  (start, head) = @find_room(row, fill, runs.end_of(gaps) - fill)
  spec roomy = self
  @slots.move(@chain.spans[row].start, start, head)
  runs.open_gaps(edit @slots.columns[start..start + head + fill], gaps, fill, runs.own_column)
  proof keeps_column_order(@slots, roomy, row, start, fill)
  @lengthen(row, start, fill)
  proof spares_others(self, roomy, row)
  head
}

// Finishes a row without returning its entries.
internal fn Workspace.release(edit self, row: Size) {
  require @has_row(row)

  claim not @has_row(row) and @keeps_others(old self, row) and @moved_no_other(old self, row)

  @used -= @chain.spans[row].size
  @chain.finish(row)
}
