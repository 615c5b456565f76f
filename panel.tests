import random

import ./sparse_row { SparseRow }

// Takes a step with no tolerance, so that the matrix as it was given doesn't matter.
fn Panel.step_exactly(edit self) -> Outcome {
  matrix = List.filled_by(@first + 101, row => SparseRow.new([Column(row)], [1.0]))
  var rule = PivotRule.new(:by_score, matrix, 0.0, matrix.map(_ => 1.0))
  @step(edit rule)
}

fn Panel.add_dense(edit self, row: Size, values: [F64]) {
  @add(row, List.filled_by(values.size, at => Column(@first + at)), values, 1.0, 1.0)
}

test "a whole panel has the textbook's pivots, factors and right sides" (seed: u32) {
  var rng = random.new(seed)
  count = each(max_width, 45)
  var rows = List.filled_by(count, _ => List.filled_by(max_width + 1, _ => rng.float() - 0.5))
  var panel = Panel.new(), left = List.filled_by(count, row => row)
  panel.restart(100)
  for row, edit values in rows {
    values[max_width] = 1.0  // The right side.
    panel.add_dense(row, values)
  }

  for step in 0..max_width {
    pivot = left.max_by(row => rows[row][step].abs()) else panic("there's a row for each step")
    left.retain(row => row != pivot)
    for row in left {
      rows[row][step] = -rows[row][step] / rows[pivot][step]
      for later in step + 1..=max_width { rows[row][later] += rows[row][step] * rows[pivot][later] }
    }

    expect panel.step_exactly() == :eliminated
    expect panel.pivots[step].member == pivot
    expect panel.pivots[step].entries[..] + [panel.pivots[step].right_side] == rows[pivot]
  }

  for row in left {
    expect panel.factors([row; lanes]).map(factors => factors[0]) == rows[row][..max_width]
    expect panel.right_side(row) == rows[row][max_width]
  }
}

test "a tie goes to the earlier row, and a stored zero brings no fill" {
  var panel = Panel.new()
  panel.add(7, [0, 1], [2.0, 1.0], 0.0, 1.0)
  panel.add(3, [0, 2, 99], [-2.0, 1.0, 1.0], 0.0, 1.0)
  panel.add(5, [0, 1], [0.0, 1.0], 0.0, 1.0)
  expect panel.step_exactly() == :eliminated and panel.pivots[0].member == 1
  expect panel.applied(0) == 1 and panel.present(0) == 0b111
  expect panel.applied(2) == 0 and panel.present(2) == 0b011
}

test "a step says why it can't be taken" {
  (lead, outcome) =
    each((0.0, Outcome.refused(:singular)), (0.0 / 0.0, :overflow), (-1.0 / 0.0, :overflow))
  var panel = Panel.new()
  panel.add_dense(0, [lead])
  expect panel.step_exactly() == outcome
}

test "a crowded panel ends at a column that few of its members have" {
  var panel = Panel.new()
  for row in 0..100 { panel.add_dense(row, [1.0]) }
  expect panel.step_exactly() == :eliminated
  panel.add(100, [1], [1.0], 0.0, 1.0)
  expect panel.step_exactly() == :too_sparse
}
