// Lemmas about fills, and terms for the loops in merge.stet.

part of merge

// Whether a merge can go on from these positions, with all that's before `target` behind it.
spec fn is_behind(columns: [Column], target: Int, added: [Column], source: Int) -> Bool {
  0 <= target <= columns.size
    and 0 <= source <= added.size
    and (source == added.size or target == 0 or columns[target - 1] < added[source])
    and (source == 0 or target == columns.size or added[source - 1] < columns[target])
}

// Putting the fills in leaves a row in column order, with its own columns and theirs.
pub proof fn fills_keep_order(columns: [Column], fills: [Fill], added: [Column]) {
  require is_rising(columns), is_rising(added), are_in_place(fills, columns, added)

  spec grown = with_fills(columns, fills, added)

  claim is_rising(grown)
  claim every column: Column {
    grown.has(column) == (columns.has(column) or any fill in fills { added[fill.source] == column })
  }

  if fills.last() is some(last) {
    others = fills[..fills.size - 1]

    fills_keep_order(columns[..last.target], others, added)
  }
}

// If every fill is among the first `head` items, then only those have to take part.
pub proof fn head_suffices<T: Exact>(now: [T], was: [T], head: Int, fills: [Fill], added: [T]) {
  require 0 <= head <= was.size, now.size == was.size + fills.size
  require every fill in fills { fill.source < added.size }
  require fills.last() is not some(last) or last.target <= head
  require identical(now[..head + fills.size], with_fills(was[..head], fills, added))
  require identical(now[head + fills.size..], was[head..])

  claim identical(now, with_fills(was, fills, added))
}

// Updating the shared columns and then inserting the fills gives the right sum in every column.
pub proof fn passes_add_up(
  columns: [Column],
  was: [F64],
  updated: [F64],
  fills: [Fill],
  factor: F64,
  added: SparseRow,
) {
  require is_rising(columns), are_fills(fills, columns, added.columns, added.columns.size)
  require is_updated(updated, was, columns, factor, added, added.columns.size)

  spec products = scaled(added.values, factor)
  spec new_columns = with_fills(columns, fills, added.columns)
  spec new_values = with_fills(updated, fills, products)

  claim every column: Column {
    wanted =
      summed(value_of(columns, was, column), factor, value_of(added.columns, added.values, column))
    identical(value_of(new_columns, new_values, column), wanted)
  }

  fills_keep_order(columns, fills, added.columns)
  fills_keep_values(columns, updated, fills, added.columns, products)
}

// Each value stays with its column when the same fills are put in both.
proof fn fills_keep_values(
  columns: [Column],
  values: [F64],
  fills: [Fill],
  added: [Column],
  products: [F64],
) {
  require values.size == columns.size, products.size == added.size
  require every fill in fills { fill.source < added.size }

  spec new_columns = with_fills(columns, fills, added)
  spec new_values = with_fills(values, fills, products)

  claim every at in 0..new_columns.size {
    (any was in 0..columns.size {
      new_columns[at] == columns[was] and identical(new_values[at], values[was])
    })
      or any fill in fills {
        new_columns[at] == added[fill.source] and identical(new_values[at], products[fill.source])
      }
  }

  if fills.last() is some(last) {
    at = min(last.target, columns.size)
    fills_keep_values(columns[..at], values[..at], fills[..fills.size - 1], added, products)
  }
}
