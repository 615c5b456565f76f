// Adds a multiple of one sorted row to another, in place.
//
// Most updates in an elimination add few entries or none. So one pass updates the columns that the
// rows share, and lists the others. Only if there are any does a second pass open gaps for them.

part proofs/merge

import ./sparse_row { Column, SparseRow, is_rising, value_of }

// This many columns fill a 32-byte vector.
const block = 8

// An entry that the target lacks. It's at `source` in the row that's being added, and belongs in
// front of the entry that's now at `target`.
pub data Fill { source: Size, target: Size }

// Returns the first position from `from` on whose column isn't below `column`. It's usually close,
// so the search starts there and doubles its stride. A short update needn't scan a long row.
pub inline fn seek(columns: [Column], from: Size, column: Column) -> Size {
  claim if is_rising(columns)
      and from <= columns.size
      and (from == 0 or columns[from - 1] < column) {
    is_place_of(column, columns, result)
  }

  if from == columns.size or columns[from] >= column { return from }

  var below = from, stride = 1
  while below + stride < columns.size and columns[below + stride] < column {
    below += stride
    stride *= 2
  }

  between = columns[below + 1..min(below + stride, columns.size)]
  below + 1 + between.partition_point(stored => stored < column)
}

// Counts the columns of `added` that aren't in `columns`.
pub fn count_fills(columns: [Column], added: [Column]) -> Size {
  claim if is_rising(columns) and is_rising(added) { result == fill_count(columns, added) }

  var target = 0, count = 0
  for at, column in added {
    invariant if is_rising(columns) and is_rising(added) {
      count == fill_count(columns, added[..at])
        and (if at == 0 { target == 0 } else { is_place_of(added[at - 1], columns, target) })
    }

    target = seek(columns, target, column)
    if columns.get(target) != column { count += 1 }
  }

  count
}

// Adds `factor * added` in the columns that the target already has, and lists the rest in `fills`.
pub simd fn update_shared(
  columns: [Column],
  edit values: [F64],
  factor: F64,
  added: SparseRow,
  edit fills: List<Fill>,
) {
  require columns.size == values.size
  proved require is_rising(columns)

  claim is_updated(values, old values, columns, factor, added, added.columns.size)
  claim are_fills(fills, columns, added.columns, added.columns.size)

  added_columns = added.columns[..]
  added_values = added.values[..added_columns.size]
  fills.clear()
  var source: Size = 0, target: Size = 0
  while source < added_columns.size {
    invariant is_behind(columns, target, added.columns, source)
    invariant is_updated(values, old values, columns, factor, added, source)
    invariant are_fills(fills, columns, added.columns, source)

    column = added_columns[source]
    target = seek(columns, target, column)
    if target == columns.size or columns[target] != column {
      fills.push(Fill { source, target })
      source += 1
      continue
    }

    // Rows that have filled in share long runs of columns, which are updated a block at a time.
    while source + block <= added_columns.size
        and target + block <= columns.size
        and is_same_block(columns[target..target + block], added_columns[source..source + block]) {
      invariant is_behind(columns, target, added.columns, source)
      invariant is_updated(values, old values, columns, factor, added, source)
      invariant are_fills(fills, columns, added.columns, source)

      add_block(edit values[target..target + block], factor, added_values[source..source + block])
      source += block
      target += block
    }

    while source < added_columns.size
        and target < columns.size
        and columns[target] == added_columns[source] {
      invariant is_behind(columns, target, added.columns, source)
      invariant is_updated(values, old values, columns, factor, added, source)
      invariant are_fills(fills, columns, added.columns, source)

      values[target] += factor * added_values[source]
      source += 1
      target += 1
    }
  }
}

inline fn is_same_block(a: [Column], b: [Column]) -> Bool {
  require a.size == block, b.size == block
  claim result == (a == b)

  var differing: u32 = 0
  for lane in 0..block {
    differing |= if a[lane] != b[lane] { u32(1) << lane } else { 0 }
  }

  differing == 0
}

// A fused multiply-add would round differently from the entries that are updated singly.
inline fn add_block(edit values: [F64], factor: F64, added: [F64]) {
  require values.size == block, added.size == block
  claim every lane in 0..block {
    identical(values[lane], (old values)[lane] + factor * added[lane])
  }

  var sums = [0.0; block]
  for lane in 0..block { sums[lane] = values[lane] + factor * added[lane] }
  for lane in 0..block { values[lane] = sums[lane] }
}

// Inserts the fills into a target that ends with a spare slot for each. It works from the end, so
// an entry is shifted once at most, and those before the first fill aren't touched.
pub fn insert_fills(
  edit columns: [Column],
  edit values: [F64],
  factor: F64,
  added: SparseRow,
  fills: [Fill],
) {
  require columns.size == values.size, fills.size <= columns.size

  spec own_columns = (old columns)[..(old columns).size - fills.size]
  spec own_values = (old values)[..(old values).size - fills.size]
  spec products = scaled(added.values, factor)

  proved require are_in_place(fills, own_columns, added.columns)

  claim columns == with_fills(own_columns, fills, added.columns)
  claim identical(values, with_fills(own_values, fills, products))

  var unshifted = columns.size - fills.size
  for earlier, fill in reverse fills {
    invariant 0 <= unshifted <= own_columns.size
      and every other in fills[..earlier] { other.target <= unshifted }
    invariant columns[..unshifted] == own_columns[..unshifted]
      and identical(values[..unshifted], own_values[..unshifted])
    invariant with_fills(own_columns, fills, added.columns)
      == with_fills(own_columns[..unshifted], fills[..earlier], added.columns)
        + columns[unshifted + earlier..]
    invariant identical(
      with_fills(own_values, fills, products),
      with_fills(own_values[..unshifted], fills[..earlier], products)
        + values[unshifted + earlier..],
    )

    slot = fill.target + earlier
    if fill.target < unshifted {
      columns.copy_items(fill.target, slot + 1, unshifted - fill.target)
      values.copy_items(fill.target, slot + 1, unshifted - fill.target)
      unshifted = fill.target
    }

    columns[slot] = added.columns[fill.source]
    values[slot] = factor * added.values[fill.source]
  }
}

// Whether the column is at this position, or would go there.
pub spec fn is_place_of(column: Column, columns: [Column], at: Int) -> Bool {
  0 <= at <= columns.size and every i in 0..columns.size { (i < at) == (columns[i] < column) }
}

// The number of columns that a row would gain.
pub spec fn fill_count(columns: [Column], added: [Column]) -> Int {
  added.count(column => not columns.has(column))
}

// Whether each fill is for an entry of `added`, in order, and belongs where it says in `columns`.
pub spec fn are_in_place(fills: [Fill], columns: [Column], added: [Column]) -> Bool {
  (every fill in fills {
    fill.source < added.size
      and is_place_of(added[fill.source], columns, fill.target)
      and columns.get(fill.target) != added[fill.source]
  })
    and every j in 0..fills.size {
      every i in 0..j { fills[i].source < fills[j].source }
    }
}

// Whether the fills are the first `count` entries of `added` whose columns the row lacks.
pub spec fn are_fills(fills: [Fill], columns: [Column], added: [Column], count: Int) -> Bool {
  0 <= count <= added.size
    and are_in_place(fills, columns, added)
    and fills.size == fill_count(columns, added[..count])
    and (every fill in fills { fill.source < count })
    and every source in 0..count {
      columns.has(added[source]) or any fill in fills { fill.source == source }
    }
}

// Whether the first `count` entries of `added` have been added to the values that `was` has in the
// same columns, and no other value has changed.
pub spec fn is_updated(
  values: [F64],
  was: [F64],
  columns: [Column],
  factor: F64,
  added: SparseRow,
  count: Int,
) -> Bool {
  values.size == columns.size
    and was.size == columns.size
    and 0 <= count <= added.columns.size
    and (every at in 0..columns.size {
      every source in 0..count {
        if columns[at] == added.columns[source] {
          identical(values[at], was[at] + factor * added.values[source])
        }
      }
    })
    and every at in 0..columns.size {
      added.columns[..count].has(columns[at]) or identical(values[at], was[at])
    }
}

// The items with each fill put in at its position. `added` has the item for each source.
pub spec fn with_fills<T: Exact>(items: [T], fills: [Fill], added: [T]) -> [T] {
  require every fill in fills { fill.source < added.size }
  claim result.size == items.size + fills.size

  last = fills.last() else return items
  at = min(last.target, items.size)
  with_fills(items[..at], fills[..fills.size - 1], added) + [added[last.source]] + items[at..]
}

pub spec fn scaled(values: [F64], factor: F64) -> [F64] { values.map(value => factor * value) }

// What a row has in a column, once `factor * added` has been added to what it had there.
pub spec fn summed(own: F64?, factor: F64, added: F64?) -> F64? {
  value = added else return own
  if own is some(start) { start + factor * value } else { factor * value }
}
