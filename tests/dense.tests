// Compares elimination with a plain version on a dense matrix, whose absent entries are none. That
// has its own statement of the pivot rule and the tolerance, and uses no workspace.

import random

import fillrows { Column, SparseRow }
import ../elimination { solve }

type Dense = List<List<F64?>>

data Plain { unknowns: List<F64>, needed: Int, fill: Int, finished_entries: Int }

fn entry_count(row: [F64?]) -> Int { row.count(entry => entry is not none) }

fn largest(entries: [F64?]) -> F64 { entries.map(entry => (entry else 0.0).abs()).max() else 0.0 }

type Singular { column: Int }

fn solve_plainly(given: Dense, take right_side: List<F64>, tolerance: F64) -> Plain {
  size = given.size
  var rows = copy given
  var unfinished = List.filled_by(size, row => row), pivots = List<Int>()
  var needed = rows.sum(row => entry_count(row)), fill = 0
  for column in 0..size {
    var pivot = unfinished[0], best_score = 0.0, best_magnitude = 0.0
    for row in unfinished {
      magnitude = (rows[row][column] else 0.0).abs()
      if magnitude == 0.0 { continue }
      score = magnitude / largest(given[row]).sqrt()
      if score > best_score or (score == best_score and magnitude > best_magnitude) {
        (pivot, best_score, best_magnitude) = (row, score, magnitude)
      }
    }

    pivot_value = rows[pivot][column] else 0.0
    scale = min(largest(given.map(row => row[column])), largest(given[pivot]))
    if pivot_value.abs() <= tolerance * scale { fail Singular { column } }
    unfinished.retain(row => row != pivot)
    pivots.push(pivot)

    for row in unfinished {
      lead = rows[row][column].take() else continue
      if lead == 0.0 { continue }
      for later in column + 1..size {
        value = rows[pivot][later] else continue
        if rows[row][later] is none { fill += 1 }
        rows[row][later] = (rows[row][later] else 0.0) - lead / pivot_value * value
      }

      right_side[row] -= lead / pivot_value * right_side[pivot]
    }

    needed = max(needed, unfinished.sum(row => entry_count(rows[row])))
  }

  var unknowns = List.filled(size, 0.0)
  for column, row in reverse pivots {
    var total = right_side[row]
    for later in column + 1..size { total -= (rows[row][later] else 0.0) * unknowns[later] }
    unknowns[column] = total / (rows[row][column] else panic("it was the pivot"))
  }

  Plain { unknowns, needed, fill, finished_entries: rows.sum(row => entry_count(row)) }
}

fn sparse(row: [F64?]) -> SparseRow {
  columns = List.filled_by(row.size, at => Column(at)).filter(at => row[at] is not none)
  SparseRow.new(columns, row.filter_map(entry => entry))
}

// Small whole numbers give plenty of ties between pivots, stored zeros and exact cancellation.
fn random_matrix(edit rng: random.Rng, size: Size, per_row: Int) -> Dense {
  var rows = List.filled(size, List.filled<F64?>(size, none))
  for number in 0..size {
    rows[number][number] = F64(1 + rng.below(3))
    for _ in 0..per_row { rows[number][rng.below(size)] = F64(rng.below(9) - 4) }
  }

  rng.shuffle(edit rows)
  rows
}

type Order = Int where 0 <= it <= 40
type PerRow = Int where 0 <= it <= 5

test "the answer and the report are those of the dense version" (
  seed: u32,
  size: Order,
  per_row: PerRow,
) {
  var rng = random.new(seed)
  dense = random_matrix(edit rng, size, per_row)
  right_side = List.filled_by(size, _ => rng.float())
  matrix = dense.map(row => sparse(row))
  tolerance = each(0.0, 1e-10, 0.25)
  plain = solve_plainly(dense, right_side, tolerance) catch singular {
    expect solve(matrix, right_side, none, tolerance) fails :singular(column)
      and column == singular.column
    return
  }

  for capacity in [none, some(plain.needed), some(plain.needed + size)] {
    solution = solve(matrix, right_side, capacity, tolerance)
    report = solution.report
    expect solution.unknowns == plain.unknowns
    expect report.needed == plain.needed and report.fill == plain.fill
    expect report.finished_entries == plain.finished_entries
    expect capacity is none or capacity == report.capacity
  }

  if plain.needed > 0 {
    expect solve(matrix, right_side, plain.needed - 1, tolerance) fails :workspace_too_small(asked)
      and asked == plain.needed
  }
}

// This doesn't depend on the dense version, which shares the code's idea of how to eliminate.
test "the unknowns satisfy the equations, to within rounding" (seed: u32, size: Order) {
  var rng = random.new(seed)
  dense = random_matrix(edit rng, size, 4)
  right_side = List.filled_by(size, _ => rng.float())
  matrix = dense.map(row => sparse(row))
  solution = solve(matrix, right_side, tolerance: each(0.0, 1e-10)) catch :singular(_) { return }
  scale = 1.0 + solution.unknowns.sum(unknown => unknown.abs())
  for number, row in dense {
    var residual = right_side[number]
    for column, entry in row { residual -= (entry else 0.0) * solution.unknowns[column] }
    expect residual.abs() <= 1e-13 * scale
  }
}
