// Plans the solution of stiffness matrices, which are symmetric and positive definite. A plan has
// an order for the unknowns, and says what room they'll take. It goes by where entries are stored,
// and never by their values.

pub module

import ./elimination { Problem, Solution, usual_tolerance }
import ./fillrows { SparseRow }
import ./forecast { Forecast }
import ./minimum_degree
import ./numbering { Numbering, is_renumbered, names_each_once }
import ./pattern { Pattern, is_square }
import ./pivot_rule { PivotRule }
import ./symmetry

pub type Plan { pattern: Pattern, numbering: Numbering, forecast: Forecast }
  claim @numbering.order.size == @pattern.size()

// Makes a plan whose order keeps the fill small. It keeps the matrix's own numbering unless it
// finds one with a smaller factor.
pub fn Plan.new(matrix: [SparseRow]) -> Plan fails Problem {
  claim succeeds == is_square(matrix)
  claim if succeeds { result.pattern.is_of(matrix) }
  claim if succeeds { names_each_once(result.order(), matrix.size) }
  claim if succeeds {
    own = List.filled_by(matrix.size, unknown => unknown)
    as_numbered = Plan.with_order(matrix, own).factor_size()
    result.factor_size() < as_numbered
      or (result.factor_size() == as_numbered and result.order() == own)
  }

  pattern = pattern_of(matrix)
  own = numbering_of(List.filled_by(matrix.size, unknown => unknown))
  proposed = numbering_of(forecast.grouped(pattern, numbering_of(minimum_degree.order(pattern))))
  (with_own, with_proposed) = (Forecast.of(pattern, own), Forecast.of(pattern, proposed))
  if with_proposed.factor_size < with_own.factor_size {
    Plan { pattern, numbering: proposed, forecast: with_proposed }
  } else {
    Plan { pattern, numbering: own, forecast: with_own }
  }
}

fn numbering_of(order: [Int]) -> Numbering {
  Numbering.of(order, order.size) else panic("an order of ours names each unknown once")
}

// Makes a plan that eliminates the unknowns in just this order, which has to name each of them
// once.
pub fn Plan.with_order(matrix: [SparseRow], order: [Int]) -> Plan fails Problem {
  claim succeeds == (is_square(matrix) and names_each_once(order, matrix.size))
  claim if succeeds { result.pattern.is_of(matrix) and result.order() == order }

  pattern = pattern_of(matrix)
  numbering = Numbering.of(order, matrix.size) else fail :invalid_order
  Plan { forecast: Forecast.of(pattern, numbering), pattern, numbering }
}

fn pattern_of(matrix: [SparseRow]) -> Pattern fails Problem {
  for number, row in matrix { elimination.check_width(row, number, matrix.size) }
  Pattern.of(matrix)
}

// The unknowns, with the first to be eliminated first.
pub fn Plan.order(self) -> [Int] { @numbering.order }

// The entries of the triangular factor, with its diagonal, for the whole pattern with no zeros.
pub fn Plan.factor_size(self) -> Size { @forecast.factor_size }

// A capacity that's enough for any matrix that the plan fits, with at least a quarter to spare.
pub fn Plan.capacity(self) -> Size { @forecast.capacity }

// Solves `matrix * unknowns = right_side`, with every pivot on the diagonal and in the plan's
// order. The matrix has to be symmetric, with all of its stored entries in the plan's pattern. The
// capacity and the tolerance are as in `elimination.solve`. The unknowns, and any failure, go by
// the matrix's own numbering.
pub fn Plan.solve(
  self,
  matrix: [SparseRow],
  right_side: [F64],
  capacity: Size? = none,
  tolerance: F64 = usual_tolerance,
) -> Solution fails Problem {
  claim if succeeds {
    matrix.size == @pattern.size()
      and every row, entries in matrix { @pattern.covers(row, entries) }
  }

  // Elimination is given the system in the plan's order, and each answer goes back to its own
  // number.
  claim before elimination.solve_by_rule(rows, loads, given_capacity, _) {
    given_capacity == capacity
      and rows.size == matrix.size
      and loads.size == matrix.size
      and every place, unknown in @order() {
        is_renumbered(rows[place], matrix[unknown], @numbering.places)
          and identical(loads[place], right_side[unknown])
      }
  }

  claim if succeeds {
    last elimination.solve_by_rule returned solved
      and result.unknowns.size == matrix.size
      and every place, unknown in @order() {
        identical(result.unknowns[unknown], solved.unknowns[place])
      }
  }

  checked = elimination.check_input(matrix, right_side, tolerance)
  @check_fit(matrix)

  renumbered = @numbering.renumber(matrix)
  largest_in_rows = @numbering.by_place(checked.largest_in_rows)
  solution = elimination.solve_by_rule(
    renumbered,
    @numbering.by_place(right_side),
    capacity,
    PivotRule.new(:on_diagonal, renumbered, checked.tolerance, largest_in_rows),
  ) catch problem {
    fail @in_own_numbering(problem)
  }

  Solution { unknowns: @numbering.by_unknown(solution.unknowns), report: solution.report }
}

fn Plan.check_fit(self, matrix: [SparseRow]) fails Problem {
  if matrix.size != @pattern.size() { fail :other_size }
  if @pattern.first_row_outside(matrix) is some(row) { fail :outside_pattern(row) }
  if symmetry.first_unequal_pair(matrix, @pattern) is some((i, j)) { fail :not_symmetric(i, j) }
}

// Of the problems that elimination meets, only these name a row or a column.
fn Plan.in_own_numbering(self, problem: Problem) -> Problem {
  match problem {
    :singular(place) => :singular(@numbering.order[place])
    :unstable(place) => :unstable(@numbering.order[place])
    else => problem
  }
}
