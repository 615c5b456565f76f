// Adds a multiple of one sorted row to another, in place.
//
// Most updates in an elimination add few entries or none. So one pass updates the columns that the
// rows share, and lists the others. Only if there are any does a second pass open gaps for them.

import ./sparse_row { Column, SparseRow }

// An entry that the target lacks. It's at `source` in the row that's being added, and belongs in
// front of the entry that's now at `target`.
pub data Fill { source: Size, target: Size }

// Counts the columns of `added` that aren't in `columns`.
pub fn count_fills(columns: [Column], added: [Column]) -> Size {
  var target = 0, count = 0
  for column in added {
    while target < columns.size and columns[target] < column { target += 1 }
    if columns.get(target) != column { count += 1 }
  }

  count
}

// Adds `factor * added` in the columns that the target already has, and lists the rest in `fills`.
pub fn update_shared(
  columns: [Column],
  edit values: [F64],
  factor: F64,
  added: SparseRow,
  edit fills: List<Fill>,
) {
  require columns.size == values.size

  fills.clear()
  var target = 0
  for source, column in added.columns {
    while target < columns.size and columns[target] < column { target += 1 }
    if columns.get(target) == column {
      values[target] += factor * added.values[source]
      target += 1
    } else {
      fills.push(Fill { source, target })
    }
  }
}

// Inserts the fills into a target that ends with a spare slot for each. It works from the end, so
// an entry is shifted once at most, and those before the first fill aren't touched.
pub fn insert_fills(
  edit columns: [Column],
  edit values: [F64],
  factor: F64,
  added: SparseRow,
  fills: [Fill],
) {
  require columns.size == values.size, fills.size <= columns.size

  var unshifted = columns.size - fills.size
  for earlier, fill in reverse fills {
    slot = fill.target + earlier
    if fill.target < unshifted {
      columns.copy_items(fill.target, slot + 1, unshifted - fill.target)
      values.copy_items(fill.target, slot + 1, unshifted - fill.target)
      unshifted = fill.target
    }

    columns[slot] = added.columns[fill.source]
    values[slot] = factor * added.values[fill.source]
  }
}
