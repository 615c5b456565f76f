// Plans the solution of stiffness matrices, which are symmetric and positive definite. A plan has
// an order for the unknowns, and says what room they'll take. It goes by where entries are stored,
// and never by their values.

pub module

import ./elimination { Problem }
import ./fillrows { SparseRow }
import ./forecast { Forecast }
import ./numbering { Numbering }
import ./pattern { Pattern }

pub type Plan { pattern: Pattern, numbering: Numbering, forecast: Forecast }

// Makes a plan that eliminates the unknowns in just this order, which has to name each of them
// once.
pub fn Plan.with_order(matrix: [SparseRow], order: [Int]) -> Plan fails Problem {
  pattern = pattern_of(matrix)
  numbering = Numbering.of(order, matrix.size) else fail :invalid_order
  Plan { forecast: Forecast.of(pattern, numbering), pattern, numbering }
}

fn pattern_of(matrix: [SparseRow]) -> Pattern fails Problem {
  for number, row in matrix {
    if row.columns.last() is some(column) and column >= matrix.size { fail :not_square(number) }
  }

  Pattern.of(matrix)
}

// The unknowns, with the first to be eliminated first.
pub fn Plan.order(self) -> [Int] { @numbering.order }

// The entries of the triangular factor, with its diagonal, for the whole pattern with no zeros.
pub fn Plan.factor_size(self) -> Size { @forecast.factor_size }

// A capacity that's enough for any matrix that the plan fits. It may not be the smallest.
pub fn Plan.capacity(self) -> Size { @forecast.capacity }
