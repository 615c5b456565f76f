// Works out an update by runs of consecutive columns, and not by single entries.
//
// Rows that have filled in are a few long runs. Columns rise strictly, so a run's two ends show
// that a row has all of it, and nothing between them has to be read.

import ./sparse_row { Column }

// Consecutive columns of an update, whose values begin at `source` in a dense buffer.
pub data Run { column: Size, count: Size, source: Size }

// Consecutive columns that a row lacks, and the position that they'll have in it.
pub data Gap { column: Size, count: Size, target: Size }

// Entries that are side by side both in the buffer and in the row, once it has its fill.
pub data Overlap { source: Size, target: Size, count: Size }

pub inline fn Overlap.source_end(self) -> Size { @source + @count }

// Searches end by testing this many columns at once, which takes no branch.
const window = 16

// Returns the first position in `from..to` that passes the test, or `to`. Those that pass have to
// come after those that don't. Most answers are near one end or the other.
inline fn first_passing(
  columns: [Column],
  from: Size,
  to: Size,
  passes: fn(Column, Int) -> Bool,
) -> Size {
  if columns.size < window {
    var at = from
    while at < to and not passes(columns[at], at) { at += 1 }
    return at
  }

  var low = from, high = to, probe = from + window - 1
  while high - low > window {
    is_first = low == from
    if passes(columns[probe], probe) { high = probe } else { low = probe + 1 }
    probe = if is_first and low > from { high - window - 1 } else { (low + high) >> 1 }
  }

  start = min(low, columns.size - window)
  tested = columns[start..start + window]
  var passing: u32 = 0
  for lane in 0..window {
    passing |= if passes(tested[lane], start + lane) { u32(1) << lane } else { 0 }
  }

  min(low + (passing >> (low - start)).trailing_zeros(), high)
}

// Counts the consecutive columns from position `from` on, up to `most`.
pub inline fn length_at(columns: [Column], from: Size, most: Size) -> Size {
  end = min(from + most, columns.size)
  skipped = Int(columns[from]) - from
  if Int(columns[end - 1]) - (end - 1) == skipped { return end - from }
  first_passing(columns, from, end, (column, at) => Int(column) - at > skipped) - from
}

// Returns the first position from `from` on whose column isn't below `wanted`.
inline fn seek(columns: [Column], from: Size, wanted: Column) -> Size {
  if from == columns.size or columns[from] >= wanted { return from }

  // Columns rise by at least one, so it can't be further off than the columns are apart.
  to = min(from + (wanted - columns[from]), columns.size)
  first_passing(columns, from, to, (column, _) => column >= wanted)
}

// Lists what an update with these rising runs does to a row, and returns the size of its fill.
pub inline fn plan(
  columns: [Column],
  runs: [Run],
  edit gaps: List<Gap>,
  edit overlaps: List<Overlap>,
) -> Size {
  first_overlap = overlaps.size
  var at: Size = 0, fill: Size = 0
  for run in runs {
    at = seek(columns, at, Column(run.column))
    target = at + fill
    if overlaps.size > first_overlap
        and edit overlaps.last() is some(last)
        and last.source_end() == run.source
        and last.target + last.count == target {
      last.count += run.count
    } else {
      overlaps.push(Overlap { source: run.source, target, count: run.count })
    }

    end = run.column + run.count
    var column = run.column
    while column < end {
      next = if at < columns.size { min(Int(columns[at]), end) } else { end }
      if next == column {
        count = length_at(columns, at, end - column)
        at += count
        column += count
      } else {
        gaps.push(Gap { column, count: next - column, target: at + fill })
        fill += next - column
        column = next
      }
    }
  }

  fill
}

// Opens the gaps in a row that ends with `fill` spare slots, and has `write` fill each. It works
// from the end, so an entry is shifted once at most, and those before the first gap aren't touched.
pub inline fn open_gaps<T: Plain>(
  edit items: [T],
  gaps: [Gap],
  fill: Size,
  write: fn(Gap, edit [T]),
) {
  var end = items.size, shift = fill
  for gap in reverse gaps {
    after = gap.target + gap.count
    if after < end { items.copy_items(after - shift, after, end - after) }
    write(gap, edit items[gap.target..after])
    shift -= gap.count
    end = gap.target
  }
}

pub inline fn count_from(first: Size, edit columns: [Column]) {
  require first + columns.size <= 1 << 32

  for at in 0..columns.size { columns[at] = Column(first + at) }
}
