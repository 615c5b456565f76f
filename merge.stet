// Adds a multiple of one sorted row to another, in place.
//
// Most updates in an elimination add few entries or none. So one pass updates the columns that the
// rows share, and lists the others. Only if there are any does a second pass open gaps for them.

import ./sparse_row { Column, SparseRow }

// This many columns fill a 32-byte vector.
const block = 8

// An entry that the target lacks. It's at `source` in the row that's being added, and belongs in
// front of the entry that's now at `target`.
pub data Fill { source: Size, target: Size }

// Returns the first position from `from` on whose column isn't below `column`. It's usually close,
// so the search starts there and doubles its stride. A short update needn't scan a long row.
pub inline fn seek(columns: [Column], from: Size, column: Column) -> Size {
  if from == columns.size or columns[from] >= column { return from }

  var below = from, stride = 1
  while below + stride < columns.size and columns[below + stride] < column {
    below += stride
    stride *= 2
  }

  between = columns[below + 1..min(below + stride, columns.size)]
  below + 1 + between.partition_point(stored => stored < column)
}

// Counts the columns of `added` that aren't in `columns`.
pub fn count_fills(columns: [Column], added: [Column]) -> Size {
  var target = 0, count = 0
  for column in added {
    target = seek(columns, target, column)
    if columns.get(target) != column { count += 1 }
  }

  count
}

// Adds `factor * added` in the columns that the target already has, and lists the rest in `fills`.
pub simd fn update_shared(
  columns: [Column],
  edit values: [F64],
  factor: F64,
  added: SparseRow,
  edit fills: List<Fill>,
) {
  require columns.size == values.size

  added_columns = added.columns[..]
  added_values = added.values[..added_columns.size]
  fills.clear()
  var source: Size = 0, target: Size = 0
  while source < added_columns.size {
    column = added_columns[source]
    target = seek(columns, target, column)
    if target == columns.size or columns[target] != column {
      fills.push(Fill { source, target })
      source += 1
      continue
    }

    // Rows that have filled in share long runs of columns, which are updated a block at a time.
    while source + block <= added_columns.size
        and target + block <= columns.size
        and is_same_block(columns[target..target + block], added_columns[source..source + block]) {
      add_block(edit values[target..target + block], factor, added_values[source..source + block])
      source += block
      target += block
    }

    while source < added_columns.size
        and target < columns.size
        and columns[target] == added_columns[source] {
      values[target] += factor * added_values[source]
      source += 1
      target += 1
    }
  }
}

inline fn is_same_block(a: [Column], b: [Column]) -> Bool {
  require a.size == block, b.size == block

  var differing: u32 = 0
  for lane in 0..block {
    differing |= if a[lane] != b[lane] { u32(1) << lane } else { 0 }
  }

  differing == 0
}

// A fused multiply-add would round differently from the entries that are updated singly.
inline fn add_block(edit values: [F64], factor: F64, added: [F64]) {
  require values.size == block, added.size == block

  var sums = [0.0; block]
  for lane in 0..block { sums[lane] = values[lane] + factor * added[lane] }
  for lane in 0..block { values[lane] = sums[lane] }
}

// Inserts the fills into a target that ends with a spare slot for each. It works from the end, so
// an entry is shifted once at most, and those before the first fill aren't touched.
pub fn insert_fills(
  edit columns: [Column],
  edit values: [F64],
  factor: F64,
  added: SparseRow,
  fills: [Fill],
) {
  require columns.size == values.size, fills.size <= columns.size

  var unshifted = columns.size - fills.size
  for earlier, fill in reverse fills {
    slot = fill.target + earlier
    if fill.target < unshifted {
      columns.copy_items(fill.target, slot + 1, unshifted - fill.target)
      values.copy_items(fill.target, slot + 1, unshifted - fill.target)
      unshifted = fill.target
    }

    columns[slot] = added.columns[fill.source]
    values[slot] = factor * added.values[fill.source]
  }
}
