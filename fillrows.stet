// A workspace for the rows of a sparse matrix, which lengthen during elimination.
//
// Rows are numbered from 0 in the order that they're added, and keep their numbers wherever they
// move. Naming a row that was never added, or that's finished, is a caller's bug, and panics.

pub module

part storage, compression, bulk, rules, proofs/storage

import ./chain { Chain, Span }
import ./merge
import ./placement
import ./runs
import ./slots { Slots }
import ./spacing
import ./sparse_row { is_rising, value_of }

pub type Column = sparse_row.Column
pub type SparseRow = sparse_row.SparseRow
pub type InvalidRow = sparse_row.InvalidRow

pub type Workspace {
  slots: Slots,
  chain: Chain = Chain.new(0),
  fills: List<merge.Fill> = [],  // Scratch space, kept so that an update needn't allocate.
  pub readonly used: Size = 0,   // The entries that it holds now.
  pub readonly peak: Size = 0,   // The most that it has held at once.
  pub readonly stats: Stats = Stats {},
}
  claim @slots.columns.size == @slots.values.size
  claim every span in @chain.spans { span.start + span.size <= @slots.columns.size }
  // Every row is in column order, whichever calls have changed it.
  claim every span in @chain.spans {
    is_rising(@slots.columns[span.start..span.start + span.size])
  }
  claim @used == @chain.spans.sum(span => span.size)
  claim @used <= @peak
  // It never takes more memory for slots than it was given, and no number is skipped or reused.
  claim every method except [enlarge, values, all_values] { @capacity() == (old self).capacity() }
  claim every method except [add_row, values, all_values] {
    @rows_added() == (old self).rows_added()
  }

// This counts the finished rows too.
pub spec fn Workspace.rows_added(self) -> Int { @chain.spans.size }

// The value that the row has in this column, if any.
pub spec fn Workspace.entry(self, row: Int, column: Column) -> F64? {
  if @has_row(row) { value_of(@columns(row), @values(row), column) } else { none }
}

// Whether the row has exactly these entries, down to each bit of their values.
pub spec fn Workspace.holds(self, row: Int, entries: SparseRow) -> Bool {
  @has_row(row) and @columns(row) == entries.columns and identical(@values(row), entries.values)
}

// Whether the row has exactly the entries that it had in `was`, or else is in neither workspace.
pub spec fn Workspace.keeps_row(self, was: Workspace, row: Int) -> Bool {
  if was.has_row(row) {
    @has_row(row) and @columns(row) == was.columns(row) and identical(@values(row), was.values(row))
  } else {
    not @has_row(row)
  }
}

// Whether that's so of every row but this one.
pub spec fn Workspace.keeps_others(self, was: Workspace, row: Int) -> Bool {
  every other: Int { other == row or @keeps_row(was, other) }
}

spec fn Workspace.keeps_rows(self, was: Workspace) -> Bool {
  @capacity() == was.capacity()
    and @used == was.used
    and @peak == was.peak
    and @chain.spans.size == was.chain.spans.size
    and every row in 0..@chain.spans.size { @keeps_row(was, row) }
}

// What it has taken to make room so far.
pub data Stats {
  borrows: Int = 0,
  moves_to_end: Int = 0,
  compressions: Int = 0,
  copied: Int = 0,  // The entries in the rows that were moved, counted once for each move.
}

// The call was refused, and changed nothing. It would succeed with a capacity of `needed`.
pub data Full { needed: Int, capacity: Int }

Full is Shown {
  fn text(self) -> Text { "{@needed} entries don't fit in a workspace of {@capacity}" }
}

// Where a row is stored. Its slack is the free slots between it and the next row.
pub data Place { row: Size, start: Size, size: Size, slack: Size }

// Makes a workspace that can hold `capacity` entries, however they're shared among its rows.
pub fn Workspace.new(capacity: Size) -> Workspace {
  claim result.capacity() == capacity and result.rows_added() == 0
  claim every row: Int { not result.has_row(row) }
  claim result.is_undisturbed() and result.total_allotted() == 0

  Workspace { slots: Slots.new(capacity) }
}

pub fn Workspace.capacity(self) -> Size { @slots.columns.size }

// Raises the capacity, by adding slots at the end. The workspace never does this by itself.
pub fn Workspace.enlarge(edit self, capacity: Size) {
  require capacity >= @capacity()

  claim @capacity() == capacity and @moved_nothing(old self)
  claim every row: Int { @keeps_row(old self, row) }

  @slots.columns.reserve_exact(capacity - @slots.columns.size)
  @slots.values.reserve_exact(capacity - @slots.values.size)
  @slots.columns.grow_to(capacity, 0)
  @slots.values.grow_to(capacity, 0.0)
}

// Whether the row has been added, and isn't finished.
pub fn Workspace.has_row(self, row: Int) -> Bool {
  0 <= row < @chain.spans.size and not @chain.spans[row].is_finished
}

// Stores a row after all the others, and returns its number.
//
// `expected_length` is an estimate of how many entries it will have in all. That many slots are
// reserved for it, or as many as there are at the end. Other rows take them only if they run short.
pub fn Workspace.add_row(edit self, entries: SparseRow, expected_length: Int = 0) -> Size
    fails Full {
  claim fails == (old @used + entries.size() > (old self).capacity())
  claim if fails { identical(self, old self) }
  claim if succeeds {
    not (old self).has_row(result) and @keeps_others(old self, result)
  }

  claim if succeeds {
    result == (old self).rows_added() and @rows_added() == result + 1
  }

  claim if succeeds { @holds(result, entries) }
  claim if succeeds { @grew_by_the_rules(old self, result, entries.size()) }
  claim if succeeds { @took_only_what_it_lacked(old self, entries.size()) }
  claim if succeeds {
    @added_by_the_rules(old self, result, max(entries.size(), expected_length))
  }

  size = entries.size()
  if size > @free() { fail @full(size) }

  row = @chain.add()
  start = @make_room(row, size)
  @slots.columns[start..start + size].copy_from(entries.columns)
  @slots.values[start..start + size].copy_from(entries.values)
  @lengthen(row, start, size)
  @chain.set_grown(row, false)  // Its first entries are no sign that it'll need more.
  prove if (old self).can_append(row, size) { @appended(old self, row) }
  prove @added_by_the_rules(old self, row, size)
  if expected_length > size {
    @chain.spacing.reserve(row, start + min(expected_length, @capacity() - start))
  }

  row
}

// The row's columns, in rising order.
pub fn Workspace.columns(self, row: Int) -> [Column] {
  require @has_row(row)

  @slots.columns[@chain.spans[row].start..@chain.spans[row].end()]
}

// The row's values, in the order of its columns. They can be edited in place.
pub fn Workspace.values(self, row: Int) -> edit [F64] {
  require @has_row(row)

  @slots.values[@chain.spans[row].start..@chain.spans[row].end()]
}

pub fn Workspace.get(self, row: Int, column: Column) -> F64? {
  require @has_row(row)

  claim identical(result, @entry(row, column))

  at = @position(row, column)
  if @columns(row).get(at) == column { @values(row)[at] } else { none }
}

// Overwrites the row's entry in a column, or inserts one. A zero is stored like any other value.
pub fn Workspace.set(edit self, row: Int, column: Column, value: F64) fails Full {
  require @has_row(row)

  spec columns = (old self).columns(row)
  spec values = (old self).values(row)
  spec from = (old self).position(row, column)
  spec to = if columns.get(from) == column { from + 1 } else { from }

  claim fails == (to == from and old @used == (old self).capacity())
  claim if fails { identical(self, old self) }
  claim @has_row(row) and @keeps_others(old self, row)
  claim if succeeds { @grew_by_the_rules(old self, row, @used - old @used) }
  claim if succeeds { @kept_start_by_the_rules(old self, row, @used - old @used) }
  claim if succeeds { @filled_by_the_rules(old self, row) }
  claim if succeeds { @columns(row) == columns[..from] + [column] + columns[to..] }
  claim if succeeds {
    identical(@values(row), values[..from] + [value] + values[to..])
  }

  at = @position(row, column)
  if @columns(row).get(at) == column {
    @values(row)[at] = value
    return
  }

  (start, head) = @find_room(row, 1, at)
  spec roomy = self
  @slots.move(@chain.spans[row].start, start, head)
  @slots.move(start + at, start + at + 1, head - at)
  @slots.columns[start + at] = column
  @slots.values[start + at] = value
  proof keeps_column_order(@slots, roomy, row, start, 1)
  @lengthen(row, start, 1)
  proof spares_others(self, roomy, row)
}

// Adds `factor * added` to the row, which gains an entry for each column that it lacked. An entry
// that cancels to zero stays.
pub fn Workspace.add_scaled(edit self, row: Int, factor: F64, added: SparseRow) fails Full {
  require @has_row(row)

  spec fill = merge.fill_count((old self).columns(row), added.columns)

  claim fails == (old @used + fill > (old self).capacity())
  claim if fails { identical(self, old self) }
  claim @has_row(row) and @keeps_others(old self, row)
  claim if succeeds { @grew_by_the_rules(old self, row, fill) }
  claim if succeeds { @kept_start_by_the_rules(old self, row, fill) }
  claim if succeeds { @filled_by_the_rules(old self, row) }
  claim if succeeds {
    every column: Column {
      term = value_of(added.columns, added.values, column)
      identical(@entry(row, column), merge.summed((old self).entry(row, column), factor, term))
    }
  }

  // A refusal has to come before any value changes. Counting costs a pass, so it's only done when
  // the workspace is nearly full.
  if added.size() > @free() {
    extra = merge.count_fills(@columns(row), added.columns)
    if extra > @free() { fail @full(extra) }
  }

  span = @chain.spans[row]
  merge.update_shared(
    @slots.columns[span.start..span.end()],
    edit @slots.values[span.start..span.end()],
    factor,
    added,
    edit @fills,
  )

  proof spares_others(self, old self, row)
  proof merge.passes_add_up(
    @columns(row),
    (old self).values(row),
    @values(row),
    @fills,
    factor,
    added,
  )
  last = @fills.last() else return

  proof merge.fills_keep_order(@columns(row), @fills, added.columns)
  (start, head) = @find_room(row, @fills.size, last.target)
  spec roomy = self
  @slots.move(@chain.spans[row].start, start, head)
  end = start + head + @fills.size
  merge.insert_fills(
    edit @slots.columns[start..end],
    edit @slots.values[start..end],
    factor,
    added,
    @fills,
  )

  spec stop = start + span.size + @fills.size
  spec products = merge.scaled(added.values, factor)
  proof merge.head_suffices(
    @slots.columns[start..stop],
    roomy.columns(row),
    head,
    @fills,
    added.columns,
  )
  proof merge.head_suffices(@slots.values[start..stop], roomy.values(row), head, @fills, products)
  proof keeps_column_order(@slots, roomy, row, start, @fills.size)
  @lengthen(row, start, @fills.size)
  proof spares_others(self, roomy, row)
}

// Removes the row's entry in a column, and returns its value. The gap is closed from the nearer end
// of the row, so removing the first entry or the last copies nothing.
pub fn Workspace.remove(edit self, row: Int, column: Column) -> F64? {
  require @has_row(row)

  spec columns = (old self).columns(row)
  spec values = (old self).values(row)
  spec from = (old self).position(row, column)
  spec to = if columns.get(from) == column { from + 1 } else { from }

  claim identical(result, (old self).entry(row, column))
  claim @has_row(row) and @keeps_others(old self, row) and @moved_no_other(old self, row)
  claim @columns(row) == columns[..from] + columns[to..]
  claim identical(@values(row), values[..from] + values[to..])

  at = @position(row, column)
  if @columns(row).get(at) != column { return none }
  value = @values(row)[at]

  span = @chain.spans[row]
  following = span.size - at - 1
  if at <= following {
    @slots.move(span.start, span.start + 1, at)
    @chain.place(row, span.start + 1, span.size - 1)
  } else {
    @slots.move(span.start + at + 1, span.start + at, following)
    @chain.place(row, span.start, span.size - 1)
  }

  @used -= 1
  value
}

// Where the column is in the row, or where it would go.
fn Workspace.position(self, row: Size, column: Column) -> Size {
  claim merge.is_place_of(column, @columns(row), result)

  merge.seek(@columns(row), 0, column)
}

// Takes a row out for good, and returns its entries. Its neighbors can grow into its space.
pub fn Workspace.finish(edit self, row: Int) -> SparseRow {
  require @has_row(row)

  claim (old self).holds(row, result)
  claim not @has_row(row) and @keeps_others(old self, row) and @moved_no_other(old self, row)

  entries = SparseRow.new(copy @columns(row), copy @values(row)) catch _ {
    panic("a stored row is in column order")
  }

  @release(row)
  entries
}

// Lists the unfinished rows in storage order. Empty rows that have given up their places come last.
pub fn Workspace.layout(self) -> List<Place> {
  var places = List<Place>(), cursor = @chain.first
  while cursor is some(row) {
    span = @chain.spans[row]
    places.push(Place { row, start: span.start, size: span.size, slack: @slack(row) })
    cursor = span.next
  }

  start = spacing.start_at_end(@chain, 0, @capacity())
  for row, span in @chain.spans {
    if span.is_linked or span.is_finished { continue }
    if edit places.last() is some(last) { last.slack = start - last.start - last.size }
    places.push(Place { row, start, size: 0, slack: @capacity() - start })
  }

  places
}
