// Panels that are large enough for the cores to share. test/threads.stet runs some on real threads.

import random

import ./comparisons { expect_panels_solve, expect_same_as_stepwise }
import ./elimination { is_shared, solve, usual_tolerance }
import ./fillrows { Column, SparseRow }
import ./fixtures/answers { outcome_of }
import ./fixtures/random_systems { Shape, odd_or_whole, random_system, whole_numbers }
import ./fixtures/structures
import ./fixtures/troubles { Trouble }
import ./panel
import ./stepwise { solve_stepwise }

// Only a panel with over a hundred rows and columns is divided among the cores.
test "panels give the stepwise answers where the rows are updated in parallel" {
  set_time_limit(120s)
  var rng = random.new(each(1, 2))
  (matrix, right_side) = random_system(edit rng, each(Shape.arrow, :lower), 260, whole_numbers)
  for tolerance in [0.0, usual_tolerance] { expect_panels_solve(matrix, right_side, tolerance) }
  wide = structures.frame(45, 3, meter: 1000.0)
  expect_panels_solve(wide.matrix, wide.loads)
}

// Every row is in the first panel, and fills in there. The odd numbers are to the right of it and
// in the right side, so that it's the shared work that meets them.
fn crowded_system(edit rng: random.Rng, odd: [F64], percent: Int) -> (List<SparseRow>, List<F64>) {
  size = 160
  var matrix = List<SparseRow>(), right_side = List<F64>()
  for row in 0..size {
    var columns = List<Column>(), values = List<F64>()
    for column in 0..size {
      if column != 0 and column != row and rng.below(2) > 0 { continue }
      columns.push(Column(column))
      values.push(
        if column == row {
          F64(1 + rng.below(3))
        } else if column < panel.max_width {
          whole_numbers[rng.below(whole_numbers.size)]
        } else {
          odd_or_whole(edit rng, odd, percent)
        }
      )
    }

    matrix.push(SparseRow.new(columns, values))
    right_side.push(odd_or_whole(edit rng, odd, percent))
  }

  (matrix, right_side)
}

test "rows that are updated in parallel can overflow, hold -0 or run out of room" {
  set_time_limit(120s)
  var rng = random.new(each(1, 2))
  (matrix, right_side) = match each(0..5) {
    0 => crowded_system(edit rng, [-0.0], 100)
    1 => crowded_system(edit rng, [0.0, -0.0], 70)
    2 => crowded_system(edit rng, [1e-200, -1e-170, 5e-324, -0.0], 90)
    3 => crowded_system(edit rng, [1.7e308, -1.7e308], 1)
    else => crowded_system(edit rng, [1.7e308, -1.7e308], 30)
  }

  expect is_shared(matrix, right_side, 0, none)
  expect is_shared(matrix, right_side, 0, matrix.sum(row => row.size()))
  expect_same_as_stepwise(matrix, right_side, each(0.0, usual_tolerance))
}

test "the outcomes that test/threads.stet wants are the stepwise ones" {
  set_time_limit(120s)
  trouble = each(Trouble.all)
  (matrix, right_side, capacity) = troubles.system(trouble)
  expect is_shared(matrix, right_side, 1, capacity)
  expect outcome_of(() => solve_stepwise(matrix, right_side, capacity)) == trouble.outcome
  expect outcome_of(() => solve(matrix, right_side, capacity)) == trouble.outcome
  if trouble is :small_pivot { expect solve(matrix, right_side, capacity, 0.0) succeeds }
}
