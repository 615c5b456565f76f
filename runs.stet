// Works out an update by runs of consecutive columns, and not by single entries.
//
// Rows that have filled in are a few long runs. Columns rise strictly, so a run's two ends show
// that a row has all of it, and nothing between them has to be read.

import ./merge
import ./sparse_row { Column }

// Consecutive columns of an update, whose values begin at `source` in a dense buffer.
pub data Run { column: Size, count: Size, source: Size }

// Consecutive columns that a row lacks, and the position that they'll have in it.
pub data Gap { column: Size, count: Size, target: Size }

// Entries that are side by side both in the buffer and in the row, once it has its fill.
pub data Overlap { source: Size, target: Size, count: Size }

pub inline fn Overlap.source_end(self) -> Size { @source + @count }

// Counts the consecutive columns from position `from` on, up to `most`.
pub inline fn length_at(columns: [Column], from: Size, most: Size) -> Size {
  first = Int(columns[from])
  limit = min(most, columns.size - from)
  if Int(columns[from + limit - 1]) == first + limit - 1 { return limit }

  // The run includes the offset `inside`, and ends by `outside`. Most that get here are short.
  var inside = 0, outside = 1
  while Int(columns[from + outside]) == first + outside {
    inside = outside
    outside = min(2 * outside, limit - 1)
  }

  while outside - inside > 1 {
    middle = (inside + outside) / 2
    if Int(columns[from + middle]) == first + middle { inside = middle } else { outside = middle }
  }

  outside
}

// Lists what an update with these rising runs does to a row, and returns the size of its fill.
pub fn plan(
  columns: [Column],
  runs: [Run],
  edit gaps: List<Gap>,
  edit overlaps: List<Overlap>,
) -> Size {
  first_overlap = overlaps.size
  var at: Size = 0, fill: Size = 0
  for run in runs {
    at = merge.seek(columns, at, Column(run.column))
    target = at + fill
    if overlaps.size > first_overlap
        and edit overlaps.last() is some(last)
        and last.source_end() == run.source
        and last.target + last.count == target {
      last.count += run.count
    } else {
      overlaps.push(Overlap { source: run.source, target, count: run.count })
    }

    end = run.column + run.count
    var column = run.column
    while column < end {
      next = if at < columns.size { min(Int(columns[at]), end) } else { end }
      if next == column {
        count = length_at(columns, at, end - column)
        at += count
        column += count
      } else {
        gaps.push(Gap { column, count: next - column, target: at + fill })
        fill += next - column
        column = next
      }
    }
  }

  fill
}

// Opens the gaps in a row that ends with `fill` spare slots, and has `write` fill each. It works
// from the end, so an entry is shifted once at most, and those before the first gap aren't touched.
pub inline fn open_gaps<T: Plain>(
  edit items: [T],
  gaps: [Gap],
  fill: Size,
  write: fn(Gap, edit [T]),
) {
  var end = items.size, shift = fill
  for gap in reverse gaps {
    after = gap.target + gap.count
    if after < end { items.copy_items(after - shift, after, end - after) }
    write(gap, edit items[gap.target..after])
    shift -= gap.count
    end = gap.target
  }
}
