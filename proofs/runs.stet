// Lemmas about gaps, and terms for the loops in runs.stet.

part of runs

// Columns rise by at least one for each position.
proof fn rise_steadily(columns: [Column]) {
  require is_rising(columns)
  claim every j in 0..columns.size {
    every i in 0..j { columns[j] - columns[i] >= j - i }
  }
}

spec fn has_bit(mask: u32, bit: Int) -> Bool { 0 <= bit < 32 and (mask >> bit) & 1 == 1 }

// Whether the gaps fit, and end by this column, which the row's entries before `at` are below.
spec fn fit_before(gaps: [Gap], columns: [Column], column: Int, at: Int) -> Bool {
  0 <= at <= columns.size
    and (at == 0 or columns[at - 1] < column)
    and fit(gaps, columns)
    and (gaps.last() is not some(last)
      or (last.column + last.count <= column and last.target + last.count <= at + total(gaps)))
}

// Opening gaps that fit leaves a row in column order, with its own columns and theirs.
pub proof fn opening_keeps_order(columns: [Column], gaps: [Gap]) {
  require is_rising(columns), fit(gaps, columns)

  spec grown = opened_columns(columns, gaps)

  claim is_rising(grown)
  claim every column: Column {
    grown.has(column) == (columns.has(column) or is_in_gaps(column, gaps))
  }

  if gaps.last() is some(last) {
    (others, at) = (gaps[..gaps.size - 1], position(gaps, gaps.size - 1))
    earlier_gaps_fit(gaps, columns)
    opening_keeps_order(columns[..at], others)
    before = opened_columns(columns[..at], others)
    filling = range_list(0, last.count).map(offset => Column.wrap(last.column + offset))
    prove grown == before + filling + columns[at..]
    prove every column in before { column < last.column }
    prove every offset in 0..last.count { filling[offset] == last.column + offset }
    prove every column: Column {
      if last.column <= column < last.column + last.count {
        filling[column - last.column] == column
      }
    }
  }
}

// Each value stays with its column when the same gaps are opened in both, and the new ones are 0.
pub proof fn opening_keeps_values(columns: [Column], values: [F64], gaps: [Gap]) {
  require is_rising(columns), fit(gaps, columns), values.size == columns.size

  spec new_columns = opened_columns(columns, gaps)
  spec new_values = opened(values, gaps, zero)

  claim every at in 0..new_columns.size {
    (any was in 0..columns.size {
      new_columns[at] == columns[was] and identical(new_values[at], values[was])
    }) or (is_in_gaps(new_columns[at], gaps) and identical(new_values[at], 0.0))
  }

  if gaps.last() is some(last) {
    (others, at) = (gaps[..gaps.size - 1], position(gaps, gaps.size - 1))
    earlier_gaps_fit(gaps, columns)  // So the lemma applies to the rest of the row.
    opening_keeps_values(columns[..at], values[..at], others)
  }
}

// The gaps before the last one fit in the part of the row that's before it.
proof fn earlier_gaps_fit(gaps: [Gap], columns: [Column]) {
  require gaps.size > 0, fit(gaps, columns)

  spec last = gaps.size - 1

  claim fit(gaps[..last], columns[..position(gaps, last)])
  claim every gap in gaps[..last] { gap.column + gap.count <= gaps[last].column }

  // Each gap is only said to follow the one before it, so first extend that to all the earlier
  // ones.
  prove every number in 0..=last {
    every earlier in 0..number {
      position(gaps, earlier) <= position(gaps, number)
        and gaps[earlier].column + gaps[earlier].count <= gaps[number].column
    }
  }
}
