// Solving by a plan: its answers, its room and what it refuses.

import random

import fillrows { Column, SparseRow }

import ../elimination { Problem, Solution }
import ../fixtures/answers { bits, is_about }
import ../fixtures/matrices { as_numbered, hub, matrix_of, shuffled }
import ../fixtures/random_places { Shape, random_places }
import ../planning { Plan }
import ../stepwise { solve_stepwise }

const hub_loads = [-9.0, 3.0, 5.0, 7.0, 9.0]

// Solves under a load of 1 on each unknown.
fn solve_in_order(rows: [List<F64>], order: [Int]) -> Solution {
  matrix = matrix_of(rows)
  Plan.with_order(matrix, order).solve(matrix, List.filled(rows.size, 1.0))
}

test "a hub's plan leaves it for the end" {
  plan = Plan.new(hub(5))
  solution = plan.solve(hub(5), hub_loads)
  expect plan.factor_size() == 9 and solution.report.needed == 13
  expect is_about(solution.unknowns, [1.0, 2.0, 3.0, 4.0, 5.0])
}

test "a planned solve that's given no capacity may end with more slots than the plan's" {
  plan = Plan.new(hub(3))
  solution = plan.solve(hub(3), [-2.0, 3.0, 5.0])
  expect plan.capacity() == 8 and solution.unknowns == [1.0, 2.0, 3.0]
  expect solution.report.needed == 7 and solution.report.capacity == 10
}

test "a plan serves once a member is removed, but not once one is added" {
  plan = Plan.new(hub(5))
  var matrix = hub(5)
  matrix[0] = SparseRow.new([0, 1, 2, 3], [5.0, -1.0, -1.0, -1.0])
  matrix[4] = SparseRow.new([4], [2.0])
  loads = [-4.0, 3.0, 5.0, 7.0, 10.0]
  expect is_about(plan.solve(matrix, loads).unknowns, [1.0, 2.0, 3.0, 4.0, 5.0])

  matrix[2] = SparseRow.new([0, 1, 2], [-1.0, 0.0, 2.0])
  expect plan.solve(matrix, loads) fails :outside_pattern(2)
  matrix[1] = SparseRow.new([0, 1, 2], [-1.0, 2.0, 0.0])
  expect plan.solve(matrix, loads) fails :outside_pattern(1)
  expect plan.solve(hub(4), loads[..4]) fails :other_size
}

test "a chain keeps its numbering, and the unknowns that it has without a plan" {
  size = 1000
  chain = List.filled_by(size, row => {
    columns = [row - 1, row, row + 1].filter(at => 0 <= at < size).map(at => Column(at))
    SparseRow.new(columns, columns.map(column => if column == row { 2.0 } else { -1.0 }))
  })

  plan = Plan.new(chain)
  expect plan.order() == as_numbered(size) and plan.factor_size() == 1999
  loads = List.filled_by(size, at => F64(at).sin())
  expect bits(plan.solve(chain, loads).unknowns) == bits(elimination.solve(chain, loads).unknowns)
}

test "an empty matrix has an empty plan, and no unknowns" {
  for plan in [Plan.new([]), Plan.with_order([], [])] {
    expect plan.order().is_empty() and plan.factor_size() == 0 and plan.capacity() == 0
    expect plan.solve([], [], 0).unknowns.is_empty()
  }
}

test "a hub is solved in the order that's given" {
  first = Plan.with_order(hub(5), [0, 1, 2, 3, 4]).solve(hub(5), hub_loads)
  expect is_about(first.unknowns, [1.0, 2.0, 3.0, 4.0, 5.0])
  expect first.report.finished_entries == 15 and first.report.needed == 16

  last = Plan.with_order(hub(5), [1, 2, 3, 4, 0]).solve(hub(5), hub_loads)
  expect last.unknowns == [1.0, 2.0, 3.0, 4.0, 5.0]
}

test "a negative pivot is unstable, and a small one singular, at the caller's own unknown" {
  expect solve_in_order([[1.0, 2.0], [2.0, 1.0]], [0, 1]) fails :unstable(1)
  expect solve_in_order([[1.0, 2.0], [2.0, 1.0]], [1, 0]) fails :unstable(0)
  expect solve_in_order(
    [[0.1, -0.1, 0.0], [-0.1, 0.4, -0.3], [0.0, -0.3, 0.3]],
    [2, 0, 1],
  ) fails :singular(1)
}

test "a negative pivot that's unstable by a plan gives -0 without one, under no load" {
  matrix = matrix_of([[-2.0]])
  expect bits(elimination.solve(matrix, [0.0]).unknowns) == bits([-0.0])
  expect Plan.new(matrix).solve(matrix, [0.0]) fails :unstable(0)
}

test "a very stiff link is refused with or without a plan, unless the tolerance is lower" {
  (matrix, loads) = (matrix_of([[1e10 + 1.0, -1e10], [-1e10, 1e10]]), [0.0, 1.0])
  plan = Plan.new(matrix)
  expect elimination.solve(matrix, loads) fails :singular(1)
  expect plan.solve(matrix, loads) fails :singular(1)
  expect is_about(elimination.solve(matrix, loads, tolerance: 1e-12).unknowns, [1.0, 1.0], 1e-5)
  expect is_about(plan.solve(matrix, loads, tolerance: 1e-12).unknowns, [1.0, 1.0], 1e-5)
}

test "a missing diagonal entry is a zero, until an earlier column fills it in" {
  expect solve_in_order([[0.0, 1.0], [1.0, 0.0]], [0, 1]) fails :singular(0)
  expect elimination.solve(matrix_of([[0.0, 1.0], [1.0, 0.0]]), [1.0, 2.0]).unknowns == [2.0, 1.0]
  expect solve_in_order([[1.0, 1.0], [1.0, 0.0]], [1, 0]) fails :singular(1)
  expect solve_in_order([[1.0, 1.0], [1.0, 0.0]], [0, 1]) fails :unstable(1)
}

test "the caller's tolerance applies, to the scale of the pivot's own row" {
  matrix = matrix_of([[1e6, 0.0, 0.0], [0.0, 1.0, 0.5], [0.0, 0.5, 1.0]])
  plan = Plan.with_order(matrix, [2, 1, 0])
  expect plan.solve(matrix, [1e6, 1.5, 1.5], tolerance: 0.7).unknowns == [1.0, 1.0, 1.0]
  expect plan.solve(matrix, [1e6, 1.5, 1.5], tolerance: 0.75) fails :singular(1)
}

test "a row's scale goes with it to its place in the plan's order" {
  matrix = matrix_of([[1e6, 5e5, 0.0], [5e5, 1e6, 0.0], [0.0, 0.0, 1.0]])
  plan = Plan.with_order(matrix, each([0, 1, 2], [0, 2, 1], [2, 0, 1]))
  expect plan.solve(matrix, [1.0; 3], tolerance: 0.7) succeeds
  expect plan.solve(matrix, [1.0; 3], tolerance: 0.75) fails :singular(1)
}

test "mirror entries may differ by rounding, and no more" {
  order = each([0, 1], [1, 0])
  near = matrix_of([[4.0, 1.0], [1.0 + 2.0.powi(-32), 4.0]])
  plan = Plan.with_order(near, order)
  expect is_about(plan.solve(near, [5.0, 5.0]).unknowns, [1.0, 1.0], 1e-10)
  expect plan.solve(matrix_of([[4.0, 1.0], [1.0 + 2.0.powi(-31), 4.0]]), [
    5.0, 5.0,
  ]) fails :not_symmetric(0, 1)
  expect solve_in_order([[1.0, 0.0], [-1.0, 2.0]], order) fails :not_symmetric(0, 1)
}

test "the limit on asymmetry goes by both diagonal entries, of any size or sign" {
  expect solve_in_order([[1.0, 1e-10], [0.0, 1.0]], [0, 1]) succeeds
  expect solve_in_order([[1.0, 1e-10.nextafter(1.0)], [0.0, 1.0]], [0, 1]) fails :not_symmetric(
    0,
    1,
  )
  expect solve_in_order([[1e-4, 0.9e-8], [0.0, 1e8]], [0, 1]) succeeds
  expect solve_in_order([[1e-4, 1.1e-8], [0.0, 1e8]], [0, 1]) fails :not_symmetric(0, 1)
  expect solve_in_order([[1e300, 1e291], [0.0, 1e300]], [0, 1]) fails :not_symmetric(0, 1)
  expect solve_in_order([[1e-300, 1e-311], [0.0, 1e-300]], [0, 1]) succeeds
  expect solve_in_order([[1.0, 1.7e308], [-1.7e308, 1.0]], [0, 1]) fails :not_symmetric(0, 1)
  expect solve_in_order([[-1.0, 1e-11], [0.0, 1.0]], [0, 1]) fails :unstable(0)
  expect solve_in_order([[-1.0, 1e-9], [0.0, 1.0]], [0, 1]) fails :not_symmetric(0, 1)
  expect solve_in_order([[0.0, 5e-324], [0.0, 1.0]], [0, 1]) fails :not_symmetric(0, 1)
}

test "the lowest asymmetric pair is named, even if only its lower entry is stored" {
  rows: List<List<F64>> = [
    [4.0, 0.0, 0.0, 1.0],
    [0.0, 4.0, 1.0, 0.0],
    [1.0, 0.0, 4.0, 0.0],
    [0.0, 0.0, 0.0, 4.0],
  ]
  expect solve_in_order(rows, [3, 2, 1, 0]) fails :not_symmetric(0, 2)
}

test "problems with the input come in their order, and ahead of any lack of room" {
  plan = Plan.with_order(hub(3), [2, 0, 1])
  var rows: List<List<F64>> = [[3.0, 9.0, -1.0], [-1.0, 2.0, 1.0], [-1.0, 1.0, 2.0], [1.0]]
  loads = [1.0, 1.0, 1.0, F64.nan()]
  expect plan.solve(matrix_of(rows), [], 0, 1.0) fails :invalid_tolerance
  expect plan.solve(matrix_of(rows), [], 0) fails :right_side_size
  expect plan.solve(matrix_of(rows[..2]), loads[..2], 0) fails :not_square(0)
  expect plan.solve(matrix_of(rows), loads, 0) fails :not_finite(3)
  expect plan.solve(matrix_of(rows[..3]), loads[1..], 0) fails :not_finite(2)
  expect plan.solve(matrix_of(rows), [1.0; 4], 0) fails :other_size
  expect plan.solve(matrix_of(rows[..3]), loads[..3], 0) fails :outside_pattern(1)
  (rows[1][2], rows[2][1]) = (0.0, 0.0)
  expect plan.solve(matrix_of(rows[..3]), loads[..3], 0) fails :not_symmetric(0, 1)
  expect plan.solve(hub(3), loads[..3], 0) fails :workspace_too_small(7)
}

// A symmetric matrix within the pattern of `places`. About `percent` of its ties are left out or
// stored as zeros. Its diagonal outweighs the rest of each row.
fn stiffness_at(edit rng: random.Rng, places: [SparseRow], percent: Int) -> List<Map<Int, F64>> {
  var rows = List.filled_by(places.size, row => Map.of_pairs([(row, 1.0)]))
  for row, entries in places {
    for column in entries.columns {
      if rows[row].has(column) { continue }
      value = if rng.below(100) < percent { 0.0 } else { -0.1 - rng.float() }
      if value == 0.0 and rng.below(2) == 0 { continue }
      for (from, to) in [(row, Int(column)), (Int(column), row)] {
        rows[from][to] = value
        rows[from].get_or_insert(from, 0.0) -= value
      }
    }
  }

  rows
}

// The matrix whose rows and columns are these ones, in this order.
fn in_order(rows: [Map<Int, F64>], order: [Int]) -> List<SparseRow> {
  order.map(row => {
    var columns = List<Column>(), values = List<F64>()
    for place, unknown in order {
      if rows[row].get(unknown) is some(value) {
        columns.push(Column(place))
        values.push(value)
      }
    }

    SparseRow.new(columns, values)
  })
}

fn any_plan(edit rng: random.Rng, places: [SparseRow]) -> Plan {
  if rng.below(2) == 0 { return Plan.new(places) }
  Plan.with_order(places, shuffled(edit rng, places.size))
}

// This knows nothing of how the unknowns are renumbered, or how the room is counted.
test "each answer comes back under its own number, in the room that the plan said" (
  seed: u32,
  shape: Shape,
) {
  var rng = random.new(seed)
  places = random_places(edit rng, shape, rng.below(70))
  plan = any_plan(edit rng, places)
  wanted = List.filled_by(places.size, unknown => F64(unknown))
  for percent in [0, 30] {
    rows = stiffness_at(edit rng, places, percent)
    loads = rows.map(row => row.entry_list().sum(entry => entry.value * wanted[entry.key]))
    solution = plan.solve(in_order(rows, as_numbered(rows.size)), loads, plan.capacity())
    expect is_about(solution.unknowns, wanted, 1e-10)
    expect solution.report.needed <= plan.capacity() == solution.report.capacity
    expect solution.report.finished_entries <= plan.factor_size()
    if percent == 0 {
      expect solution.report.finished_entries == plan.factor_size()
    }
  }
}

test "a planned solve is the stepwise elimination of the renumbered system, at any capacity" (
  seed: u32,
  shape: Shape,
) {
  var rng = random.new(seed)
  places = random_places(edit rng, shape, 1 + rng.below(70))
  var rows = stiffness_at(edit rng, places, 10)
  weak = rng.below(rows.size)
  match rng.below(5) {
    0 => rows[weak][weak] = -1.0
    1 => rows[weak].retain((column, _) => column != weak)
    else => {}
  }

  plan = any_plan(edit rng, places)
  (order, matrix) = (plan.order(), in_order(rows, as_numbered(rows.size)))
  (loads, renumbered) = (rows.map(_ => rng.float()), in_order(rows, order))
  capacities: List<Size?> = [none, plan.capacity(), rng.below(plan.capacity())]
  for capacity in capacities {
    plain = solve_stepwise(
      renumbered,
      order.map(at => loads[at]),
      capacity,
      pivoting: :on_diagonal,
    ) catch problem {
      wanted: Problem = match problem {
        :singular(place) => :singular(order[place])
        :unstable(place) => :unstable(order[place])
        else => problem
      }

      expect plan.solve(matrix, loads, capacity) fails found and found == wanted
      continue
    }

    solution = plan.solve(matrix, loads, capacity)
    expect order.map(at => solution.unknowns[at].bits()) == bits(plain.unknowns)
    expect solution.report.needed == plain.report.needed
    expect solution.report.fill == plain.report.fill
    expect solution.report.finished_entries == plain.report.finished_entries
  }
}
