// Works out an update by runs of consecutive columns, and not by single entries.
//
// Rows that have filled in are a few long runs. Columns rise strictly, so a run's two ends show
// that a row has all of it, and nothing between them has to be read.

part proofs/runs

import ./sparse_row { Column, is_rising }

// Consecutive columns of an update, whose values begin at `source` in a dense buffer.
pub data Run { column: Size, count: Size, source: Size }

// Consecutive columns that a row lacks, and the position that they'll have in it.
pub data Gap { column: Size, count: Size, target: Size }

// Entries that are side by side both in the buffer and in the row, once it has its fill.
pub data Overlap { source: Size, target: Size, count: Size }

pub inline fn Overlap.source_end(self) -> Size { @source + @count }

// Searches end by testing this many columns at once, which takes no branch.
const window = 16

// Returns the first position in `from..to` that passes the test, or `to`. Those that pass have to
// come after those that don't. Most answers are near one end or the other.
inline fn first_passing(
  columns: [Column],
  from: Size,
  to: Size,
  passes: fn(Column, Int) -> Bool,
) -> Size {
  spec is_split = from <= to <= columns.size and every j in from..to {
    every i in from..j { not passes(columns[i], i) or passes(columns[j], j) }
  }

  claim if is_split {
    from <= result <= to and every at in from..to { passes(columns[at], at) == (at >= result) }
  }

  if columns.size < window {
    var at = from
    while at < to and not passes(columns[at], at) { at += 1 }
    return at
  }

  var low = from, high = to, probe = from + window - 1
  while high - low > window {
    invariant if is_split {
      from <= low <= high <= to and (high - low <= window or low <= probe < high)
    }

    invariant if is_split {
      every at in from..low { not passes(columns[at], at) }
    }

    invariant if is_split { high == to or passes(columns[high], high) }

    is_first = low == from
    if passes(columns[probe], probe) { high = probe } else { low = probe + 1 }
    probe = if is_first and low > from { high - window - 1 } else { (low + high) >> 1 }
  }

  start = min(low, columns.size - window)
  tested = columns[start..start + window]
  var passing: u32 = 0
  for lane in 0..window {
    invariant passing >> lane == 0
    invariant every done in 0..lane { has_bit(passing, done) == passes(tested[done], start + done) }

    passing |= if passes(tested[lane], start + lane) { u32(1) << lane } else { 0 }
  }

  min(low + zeros_from(passing, low - start), high)
}

// Counts the clear bits from this one on, up to the first that's set.
inline fn zeros_from(mask: u32, from: Size) -> Size {
  claim every bit in 0..32 { not (from <= bit < from + result and has_bit(mask, bit)) }
  claim result == 32 or has_bit(mask, from + result)

  (mask >> from).trailing_zeros()
}

// Counts the consecutive columns from position `from` on, up to `most`.
pub inline fn length_at(columns: [Column], from: Size, most: Size) -> Size {
  claim if is_rising(columns) and most > 0 {
    0 < result <= most
      and from + result <= columns.size
      and (every at in from..from + result { columns[at] == columns[from] + (at - from) })
      and (result == most
        or from + result == columns.size
        or columns[from + result] > columns[from] + result)
  }

  proof if is_rising(columns) { rise_steadily(columns) }
  end = min(from + most, columns.size)
  skipped = Int(columns[from]) - from
  if Int(columns[end - 1]) - (end - 1) == skipped { return end - from }
  first_passing(columns, from, end, (column, at) => Int(column) - at > skipped) - from
}

// Returns the first position from `from` on whose column isn't below `wanted`.
inline fn seek(columns: [Column], from: Size, wanted: Column) -> Size {
  claim if is_rising(columns) {
    from <= result <= columns.size
      and every at in from..columns.size { (at < result) == (columns[at] < wanted) }
  }

  proof if is_rising(columns) { rise_steadily(columns) }
  if from == columns.size or columns[from] >= wanted { return from }

  // Columns rise by at least one, so it can't be further off than the columns are apart.
  to = min(from + (wanted - columns[from]), columns.size)
  first_passing(columns, from, to, (column, _) => column >= wanted)
}

// Lists what an update with these rising runs does to a row, and returns the size of its fill.
pub inline fn plan(
  columns: [Column],
  runs: [Run],
  edit gaps: List<Gap>,
  edit overlaps: List<Overlap>,
) -> Size {
  spec earlier = old gaps
  spec are_sorted = is_rising(columns) and are_in_order(runs)

  claim earlier.is_prefix_of(gaps) and result == total(gaps[earlier.size..])
  claim if are_sorted { fit(gaps[earlier.size..], columns) }
  claim if are_sorted { are_lacked(gaps[earlier.size..], columns, runs, 1 << 32) }

  spec var planned: List<Gap> = []
  first_overlap = overlaps.size
  var at: Size = 0, fill: Size = 0
  for number, run in runs {
    spec done = if number == 0 { 0 } else { runs[number - 1].column + runs[number - 1].count }

    invariant gaps == earlier + planned and fill == total(planned)
    invariant if are_sorted { fit_before(planned, columns, done, at) }
    invariant if are_sorted { are_lacked(planned, columns, runs, done) }

    at = seek(columns, at, Column(run.column))
    target = at + fill
    if overlaps.size > first_overlap
        and edit overlaps.last() is some(last)
        and last.source_end() == run.source
        and last.target + last.count == target {
      last.count += run.count
    } else {
      overlaps.push(Overlap { source: run.source, target, count: run.count })
    }

    end = run.column + run.count
    var column = run.column
    while column < end {
      invariant gaps == earlier + planned and fill == total(planned)
      invariant if are_sorted {
        run.column <= column <= end and fit_before(planned, columns, column, at)
      }

      invariant if are_sorted { are_lacked(planned, columns, runs, column) }

      next = if at < columns.size { min(Int(columns[at]), end) } else { end }
      if next == column {
        count = length_at(columns, at, end - column)
        prove if are_sorted {
          every own in column..column + count {
            columns[at + (own - column)] == own and columns.has(Column(own))
          }
        }

        at += count
        column += count
      } else {
        gap = Gap { column, count: next - column, target: at + fill }
        gaps.push(gap)
        spec planned += [gap]
        fill += next - column
        column = next
      }
    }
  }

  fill
}

// Opens the gaps in a row that ends with `fill` spare slots, and fills them. It works from the end,
// so an entry is shifted once at most, and those before the first gap aren't touched.
pub inline fn open_gaps<T: Plain>(
  edit items: [T],
  gaps: [Gap],
  fill: Size,
  item_for: fn(Column) -> T,
) {
  spec was = old items

  claim if fill == total(gaps) and fill <= was.size {
    identical(items, opened(was[..was.size - fill], gaps, item_for))
  }

  var end = items.size, shift = fill
  for number, gap in reverse gaps {
    invariant if fill == total(gaps) and fill <= was.size {
      shift == total(gaps[..number])
        and shift <= end <= items.size
        and identical(items[..end], was[..end])
    }

    invariant if fill == total(gaps) and fill <= was.size {
      identical(
        opened(was[..was.size - fill], gaps, item_for),
        opened(was[..end - shift], gaps[..number], item_for) + items[end..],
      )
    }

    after = gap.target + gap.count
    if after != end { items.copy_items(after - shift, after, end - after) }
    fill_gap(edit items[gap.target..after], gap.column, item_for)
    shift -= gap.count
    end = gap.target
  }
}

// The position after the last gap, once they're all open.
pub inline fn end_of(gaps: [Gap]) -> Size {
  if gaps.last() is some(last) { last.target + last.count } else { 0 }
}

// What a gap is filled with, in a row's columns and in its values.
pub inline fn own_column(column: Column) -> Column { column }
pub inline fn zero(_column: Column) -> F64 { 0.0 }

inline fn fill_gap<T: Plain>(edit slots: [T], first: Size, item_for: fn(Column) -> T) {
  require first + slots.size <= 1 << 32
  claim identical(
    slots,
    range_list(0, slots.size).map(offset => item_for(Column.wrap(first + offset))),
  )

  for at in 0..slots.size { slots[at] = item_for(Column(first + at)) }
}

// Whether the gaps would keep the row in column order, and add up to `fill`. It reads just the two
// columns beside each gap.
pub inline fn check_fit(gaps: [Gap], columns: [Column], fill: Size) -> Bool {
  claim result == (fit(gaps, columns) and fill == total(gaps))

  var shift = 0, column_end = 0, target_end = 0
  for number, gap in gaps {
    invariant shift == total(gaps[..number])
      and every earlier in 0..number { fits(gaps, earlier, columns) }
    invariant if number == 0 {
      column_end == 0 and target_end == 0
    } else {
      column_end == gaps[number - 1].column + gaps[number - 1].count
        and target_end == gaps[number - 1].target + gaps[number - 1].count
    }

    at = gap.target - shift
    if gap.column < column_end or gap.target < target_end or not gap.fits_at(columns, at) {
      return false
    }

    (shift, column_end, target_end) =
      (shift + gap.count, gap.column + gap.count, gap.target + gap.count)
  }

  shift == fill
}

inline fn Gap.fits_at(self, columns: [Column], at: Int) -> Bool {
  end = @column + @count
  0 <= at <= columns.size
    and @count > 0
    and end <= 1 << 32
    and (at == 0 or columns[at - 1] < @column)
    and (at == columns.size or end <= columns[at])
}

pub spec fn are_in_order(runs: [Run]) -> Bool {
  (every run in runs { run.count > 0 and run.column + run.count <= 1 << 32 })
    and every j in 0..runs.size {
      every i in 0..j { runs[i].column + runs[i].count <= runs[j].column }
    }
}

pub spec fn is_in_runs(column: Int, runs: [Run]) -> Bool {
  any run in runs { run.column <= column < run.column + run.count }
}

pub spec fn is_in_gaps(column: Int, gaps: [Gap]) -> Bool {
  any gap in gaps { gap.column <= column < gap.column + gap.count }
}

// Whether the gaps hold just those columns below `limit` that the runs have and the row lacks.
pub spec fn are_lacked(gaps: [Gap], columns: [Column], runs: [Run], limit: Int) -> Bool {
  every column: Column {
    is_in_gaps(column, gaps)
      == (column < limit and is_in_runs(column, runs) and not columns.has(column))
  }
}

// The number of columns in these gaps.
pub spec fn total(gaps: [Gap]) -> Int { gaps.sum(gap => gap.count) }

// The position that a gap has among the row's own entries, before any is opened.
pub spec fn position(gaps: [Gap], number: Int) -> Int {
  require 0 <= number < gaps.size

  gaps[number].target - total(gaps[..number])
}

// Whether the gaps are in order, and each lies strictly between the row's columns on its two sides.
pub spec fn fit(gaps: [Gap], columns: [Column]) -> Bool {
  every number in 0..gaps.size { fits(gaps, number, columns) }
}

spec fn fits(gaps: [Gap], number: Int, columns: [Column]) -> Bool {
  require 0 <= number < gaps.size

  (gap, at) = (gaps[number], position(gaps, number))
  0 <= at <= columns.size
    and gap.count > 0
    and gap.column + gap.count <= 1 << 32
    and (at == 0 or columns[at - 1] < gap.column)
    and (at == columns.size or gap.column + gap.count <= columns[at])
    and (number == 0
      or (gaps[number - 1].column + gaps[number - 1].count <= gap.column
        and gaps[number - 1].target + gaps[number - 1].count <= gap.target))
}

// The items with each gap put in at its position, and filled with the items for its columns.
pub spec fn opened<T: Exact>(items: [T], gaps: [Gap], item_for: fn(Column) -> T) -> [T] {
  claim result.size == items.size + total(gaps)

  last = gaps.last() else return items
  at = max(0, min(position(gaps, gaps.size - 1), items.size))
  filling = range_list(0, last.count).map(offset => item_for(Column.wrap(last.column + offset)))
  opened(items[..at], gaps[..gaps.size - 1], item_for) + filling + items[at..]
}

pub spec fn opened_columns(columns: [Column], gaps: [Gap]) -> [Column] {
  opened(columns, gaps, own_column)
}
