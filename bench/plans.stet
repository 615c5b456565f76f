// Plans and solves some large structures, and panics if an answer, a size or a time is wrong.
// The answers go to standard output, so that two runs can be compared, and the times go to the log.

import fillrows { Column, SparseRow }

import ../elimination { Report, Solution }
import ../fixtures/answers { are_ones, largest_movement, outcome_of }
import ../fixtures/matrices { hub }
import ../fixtures/structures { Equations }
import ../fixtures/ties
import ../planning { Plan }
import ./checks { check, within }

// Times the planning and the solving together. Then it tries the plan's capacity, just what's
// needed and a slot fewer.
fn plan_and_solve(name: Str, equations: Equations, limit: Duration) -> (Plan, Solution) {
  (matrix, loads) = (equations.matrix[..], equations.loads[..])
  Log.line("{name}")
  solution = within(limit, () => Plan.new(matrix).solve(matrix, loads))
  plan = Plan.new(matrix)
  outcome = outcome_of(() => solution)
  Console.print("{name}: factor {plan.factor_size()}, capacity {plan.capacity()}, {outcome}")

  needed = solution.report.needed
  check(solution.report.finished_entries <= plan.factor_size(), "the factor is within the plan's")
  check(needed <= plan.capacity() <= needed + needed / 2, "the capacity is at most half over")
  for capacity in [plan.capacity(), needed] {
    check(outcome_of(() => plan.solve(matrix, loads, capacity)) == outcome, "it's enough")
  }

  refusal = outcome_of(() => plan.solve(matrix, loads, needed - 1))
  check(refusal == "the workspace needs room for at least {needed} entries", "a slot fewer isn't")
  check(is_balanced(equations, solution.unknowns), "the unknowns solve the equations")
  (plan, solution)
}

fn is_balanced(equations: Equations, unknowns: [F64]) -> Bool {
  for number, row in equations.matrix {
    var unbalanced = equations.loads[number], scale = 0.0
    for at, column in row.columns {
      unbalanced -= row.values[at] * unknowns[column]
      scale += (row.values[at] * unknowns[column]).abs()
    }

    if unbalanced.abs() > 1e-10 * scale { return false }
  }

  true
}

fn run_hub() {
  size = 200_000
  equations = Equations { matrix: hub(size), loads: List.filled(size, 1.0) }
  (plan, _) = plan_and_solve("hub", equations, 2s)
  check(plan.factor_size() == 399_999, "the hub gets no fill")
}

// Times the solving alone, of equations whose unknowns are all 1.
fn solve_tied(plan: Plan, equations: Equations, capacity: Size?, limit: Duration) -> Report {
  solution = within(limit, () => plan.solve(equations.matrix, equations.loads, capacity))
  Console.print("factor {plan.factor_size()}, {outcome_of(() => solution)}")
  check(are_ones(solution.unknowns), "every unknown is 1")
  check(solution.report.stats.copied <= 10 * solution.report.fill, "little is copied")
  solution.report
}

fn run_hung_chain(links: Size, per_joint: Size, largest_factor: Size) {
  Log.line("hung chain, with {per_joint} at a joint")
  chain = ties.hung_chain(links, per_joint)
  plan = Plan.new(chain.matrix)
  check(plan.factor_size() <= largest_factor, "the chain's factor is small")
  _ = solve_tied(plan, chain, none, 3s)
}

fn run_grid_with_hub() {
  Log.line("grid with a hub")
  grid = ties.grid_with_hub(5, 320_000)
  _ = solve_tied(Plan.new(grid.matrix), grid, none, 4s)
}

fn run_strip() {
  Log.line("braced strip")
  strip = ties.braced_strip(40_000)
  plan = Plan.new(strip.matrix)
  needed = solve_tied(plan, strip, plan.capacity(), 2s).needed
  check(plan.capacity() <= needed + needed / 2, "the capacity is at most half over")
}

fn frame(meter: F64, has_supports: Bool) -> Equations {
  structures.light_frame(100, 200, meter, has_supports).shuffled(3, 1)
}

fn run_frame() {
  (plan, in_meters) = plan_and_solve("frame", frame(1.0, true), 2s)
  check(plan.factor_size() < 8_000_000, "the frame's factor is under 8 million")
  check(largest_movement(in_meters.unknowns).to_fixed(4) == "0.4464", "it sways by 0.4464 m")

  small = frame(1000.0, true)
  in_millimeters = within(2s, () => plan.solve(small.matrix, small.loads))
  check(largest_movement(in_millimeters.unknowns).to_fixed(1) == "446.4", "it sways by 446.4 mm")

  // This unknown is met among the largest panels, which the cores share.
  weak = plan.order()[small.loads.size - 300]
  row = small.matrix[weak]
  values =
    List.filled_by(row.size(), at => if row.columns[at] == weak { 0.0 } else { row.values[at] })
  var matrix = copy small.matrix
  matrix[weak] = SparseRow.new(row.columns, values)
  for capacity in [plan.capacity(), in_millimeters.report.needed] {
    outcome = outcome_of(() => plan.solve(matrix, small.loads, capacity))
    check(outcome == "the structure is unstable at unknown {weak}", "a weak unknown is named")
  }

  for meter in [1.0, 1000.0] {
    free = frame(meter, false)
    outcome = outcome_of(() => Plan.new(free.matrix).solve(free.matrix, free.loads))
    Console.print("free frame: {outcome}")
    check(outcome.contains("singular") or outcome.contains("unstable"), "a free frame is refused")
  }
}

fn run_mesh() {
  dissected = structures.mesh(300)
  (of_shuffled, _) = plan_and_solve("shuffled mesh", dissected.shuffled(1, 1), 5s)
  check(of_shuffled.factor_size() < 28_000_000, "the mesh's factor is under 28 million")

  // This is the factor that test/load.sh has for that numbering.
  (of_dissected, _) = plan_and_solve("dissected mesh", dissected, 5s)
  check(of_dissected.factor_size() <= 14_778_180, "nested dissection isn't made worse")
}

fn main() {
  run_hub()
  run_hung_chain(500_000, 1, 3_000_000)
  run_hung_chain(100_000, 3, 4_799_997)
  run_grid_with_hub()
  run_strip()
  run_frame()
  run_mesh()
}
