// Copying and time stay low in the order and the capacity that a plan chose.

import ../bench/ties
import ../planning { Plan }

test "little is copied in a plan's own order, where a hub holds a chain or a grid" {
  size = each(1000, 8000)
  equations = if each(false, true) { ties.grid_with_hub(5, size) } else { ties.hung_chain(size, 1) }
  solution = Plan.new(equations.matrix).solve(equations.matrix, equations.loads)
  expect ties.are_ones(solution.unknowns)
  expect solution.report.stats.copied <= 10 * solution.report.fill
}
