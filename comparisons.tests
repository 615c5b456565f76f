// Compares the ways of solving with the plain one in stepwise.tests, to the last bit.

import ./elimination { Problem, Solution, solve_by_panels, solve_with, usual_tolerance }
import ./fillrows { SparseRow }
import ./fixtures/answers { bits }
import ./pivot_rule { Pivoting, Tolerance }
import ./stepwise { solve_stepwise }

// All that a caller can learn, apart from how the room was made. It tells -0 from 0.
type Answer = solved(List<u64>, needed: Size, fill: Size, finished: Size) | refused(Problem)

fn answer_of(solver: fn() -> Solution fails Problem) -> Answer {
  solution = solver() catch problem { return :refused(problem) }
  report = solution.report
  expect report.needed <= report.capacity
  :solved(bits(solution.unknowns), report.needed, report.fill, report.finished_entries)
}

// Tries the usual way and panels alone, with no capacity and on both sides of what's needed.
pub fn expect_same_as_stepwise(
  matrix: [SparseRow],
  right_side: [F64],
  tolerance: Tolerance = usual_tolerance,
  pivoting: Pivoting = :by_score,
) {
  plain = answer_of(() => solve_stepwise(matrix, right_side, none, tolerance, pivoting))
  entries = matrix.sum(row => row.size())
  needed = if plain is :solved(_, size, _, _) { size } else { entries + entries / 3 }
  capacities: List<Size?> = [none, needed, max(needed - 1, entries), (entries + needed) / 2]
  for capacity in capacities {
    wanted = if capacity is none {
      plain
    } else {
      answer_of(() => solve_stepwise(matrix, right_side, capacity, tolerance, pivoting))
    }

    expect answer_of(() => solve_with(pivoting, matrix, right_side, capacity, tolerance)) == wanted

    // Starting again takes many times as long, so panels may only give up on a call that fails.
    by_panels = answer_of(() => {
      solve_by_panels(pivoting, matrix, right_side, capacity, tolerance)
        else if wanted is :refused(problem) { fail problem } else { panic("panels gave up") }
    })

    expect by_panels == wanted
  }
}

// Here panels mayn't give up at all, even on a matrix that's refused. `solve` would hide a fault
// that made them do so, by starting again a column at a time.
pub fn expect_panels_solve(
  matrix: [SparseRow],
  right_side: [F64],
  tolerance: Tolerance = usual_tolerance,
) {
  plain = answer_of(() => solve_stepwise(matrix, right_side, none, tolerance))
  capacity: Size? = if plain is :solved(_, needed, _, _) { needed } else { none }
  by_panels = answer_of(() => {
    solve_by_panels(:by_score, matrix, right_side, capacity, tolerance) else panic("panels gave up")
  })

  expect by_panels == plain
}
