import random

import ./comparisons { expect_panels_solve, expect_same_as_stepwise }
import ./fixtures/answers { bits, outcome_of }
import ./fixtures/matrices { matrix_of }
import ./fixtures/structures
import ./fixtures/troubles { Trouble }
import ./pivot_rule { Pivoting }
import ./stepwise { solve_stepwise }

test "a zero on the diagonal is no obstacle" {
  matrix = matrix_of([[0.0, 2.0, 1.0], [1.0, 0.0, 1.0], [2.0, 4.0, 0.0]])
  expect solve(matrix, [7.0, 4.0, 10.0]).unknowns == [1.0, 2.0, 3.0]
}

test "a tiny entry isn't used as a pivot" {
  expect solve(matrix_of([[1e-20, 1.0], [1.0, 1.0]]), [1.0, 2.0]).unknowns == [1.0, 1.0]
}

test "an arrow fills in completely, and reports what that took" {
  matrix = matrix_of([
    [8.0, 1.0, 1.0, 1.0, 1.0],
    [1.0, 8.0, 0.0, 0.0, 0.0],
    [1.0, 0.0, 8.0, 0.0, 0.0],
    [1.0, 0.0, 0.0, 8.0, 0.0],
    [1.0, 0.0, 0.0, 0.0, 8.0],
  ])

  right_side = [12.0, 9.0, 9.0, 9.0, 9.0]
  solution = solve(matrix, right_side, 16)
  expect solution.unknowns.all(unknown => (unknown - 1.0).abs() < 1e-15)
  expect solution.report is Report { needed: 16, capacity: 16, fill: 12, finished_entries: 15, .. }
  expect solve(matrix, right_side, 15) fails :workspace_too_small(16)
  expect solve(matrix, right_side, 0) fails :workspace_too_small(13)
}

test "an empty system needs no workspace" {
  solution = solve([], [])
  expect solution.unknowns.is_empty() and solution.report.needed == 0
}

test "a singular matrix is refused" {
  expect solve(matrix_of([[1.0, 2.0], [2.0, 4.0]]), [1.0, 2.0]) fails :singular(1)
  expect solve(matrix_of([[0.0, 2.0], [0.0, 4.0]]), [1.0, 2.0]) fails :singular(0)
  expect solve(matrix_of([[1.0, 2.0], [0.0, 0.0]]), [1.0, 0.0]) fails :singular(1)
}

test "a pivot has to be above the usual tolerance" {
  (above, below) = (2.0.powi(-33), 2.0.powi(-34))
  expect solve(matrix_of([[1.0, 1.0], [1.0, 1.0 + above]]), [2.0, 2.0 + above]).unknowns
    == [1.0, 1.0]
  expect solve(matrix_of([[1.0, 1.0], [1.0, 1.0 + below]]), [2.0, 2.0 + below]) fails :singular(1)
}

test "a pivot that's just at the caller's tolerance is refused" {
  matrix = matrix_of([[1.0, 0.75], [1.0, 1.0]])
  expect solve(matrix, [1.75, 2.0], tolerance: 0.2).unknowns == [1.0, 1.0]
  expect solve(matrix, [1.75, 2.0], tolerance: 0.25) fails :singular(1)
}

test "a tolerance is from 0 up to, but not including, 1" {
  matrix = matrix_of([[1.0, 0.75], [1.0, 1.0]])
  for tolerance in [-0.1, -5e-324, 1.0, F64.nan(), F64.infinity()] {
    expect solve(matrix, [1.75, 2.0], none, tolerance) fails :invalid_tolerance
    expect solve([], [1.0], none, tolerance) fails :invalid_tolerance
  }

  for tolerance in [0.0, -0.0, 1.0.nextafter(0.0)] {
    expect solve(matrix_of([[3.0]]), [6.0], none, tolerance).unknowns == [2.0]
    expect solve([SparseRow.new([0], [0.0])], [6.0], none, tolerance) fails :singular(0)
  }
}

test "a column or a row of small numbers is no reason to refuse" {
  t = 2.0.powi(-70)
  expect solve(matrix_of([[1.0, t], [1.0, 2.0 * t]]), [2.0, 3.0]).unknowns == [1.0, 2.0.powi(70)]
  expect solve(matrix_of([[1.0, 1.0], [t, 2.0 * t]]), [2.0, 3.0 * t]).unknowns == [1.0, 1.0]
}

test "malformed input is refused" {
  expect solve(matrix_of([[1.0]]), []) fails :right_side_size
  expect solve(matrix_of([[1.0, 1.0]]), [1.0]) fails :not_square(0)
  expect solve(matrix_of([[1.0], [0.0, 0.0 / 0.0]]), [1.0, 1.0]) fails :not_finite(1)
  expect solve(matrix_of([[1.0]]), [F64.infinity()]) fails :not_finite(0)
  for odd in [F64.nan(), -F64.nan(), F64.infinity(), -F64.infinity()] {
    expect solve(matrix_of([[odd, -1.7e308], [1.0]]), [1.0, 1.0]) fails :not_finite(0)
  }
}

test "the lowest malformed row is named, whether it's too wide or isn't finite" {
  (wide, odd) = (SparseRow.new([2], [1.0]), SparseRow.new([0], [F64.nan()]))
  expect solve([wide, odd], [1.0, 1.0]) fails :not_square(0)
  expect solve([odd, wide], [1.0, 1.0]) fails :not_finite(0)
  expect solve([wide, wide], [F64.nan(), 1.0]) fails :not_square(0)
}

test "overflow is reported, in the elimination or in the answer" {
  expect solve(matrix_of([[1.0, -1e308], [1.0, 1e308]]), [1.0, 1.0]) fails :overflow
  expect solve(matrix_of([[1e-200]]), [1e200]) fails :overflow
}

test "each problem is put in words" {
  expect "{Problem.invalid_tolerance}" == "the tolerance has to be at least 0, and less than 1"
  expect "{Problem.right_side_size}" == "the right side needs one number for each row"
  expect "{Problem.not_square(2)}" == "row 2 has a column that's past the last unknown"
  expect "{Problem.not_finite(2)}" == "equation 2 has a number that isn't finite"
  expect "{Problem.singular(2)}" == "the matrix is singular: column 2 has no pivot"
  expect "{Problem.overflow}" == "a number grew too large during elimination"
  expect "{Problem.workspace_too_small(9)}" == "the workspace needs room for at least 9 entries"
  expect "{Problem.invalid_order}" == "the order has to name each unknown exactly once"
  expect "{Problem.other_size}" == "the matrix isn't of the plan's size"
  expect "{Problem.outside_pattern(2)}" == "row 2 has an entry outside the plan's pattern"
  expect "{Problem.not_symmetric(2, 3)}" == "the matrix isn't symmetric at (2, 3)"
  expect "{Problem.unstable(2)}" == "the structure is unstable at unknown 2"
}

fn rule_for(
  matrix: [SparseRow],
  right_side: [F64],
  tolerance: Tolerance,
  pivoting: Pivoting = :by_score,
) -> PivotRule fails Problem {
  checked = check_input(matrix, right_side, tolerance)
  PivotRule.new(pivoting, matrix, checked.tolerance, checked.largest_in_rows)
}

// Solves as `solve` does, or as a plan does once it has renumbered the system.
pub fn solve_with(
  pivoting: Pivoting,
  matrix: [SparseRow],
  right_side: [F64],
  capacity: Size?,
  tolerance: Tolerance,
) -> Solution fails Problem {
  if pivoting is :by_score { return solve(matrix, right_side, capacity, tolerance) }
  solve_by_rule(matrix, right_side, capacity, rule_for(matrix, right_side, tolerance, pivoting))
}

// Uses panels even where they don't pay. It returns none where `solve` would start again.
pub fn solve_by_panels(
  pivoting: Pivoting,
  matrix: [SparseRow],
  right_side: [F64],
  capacity: Size?,
  tolerance: Tolerance,
) -> Solution? fails Problem {
  rule = rule_for(matrix, right_side, tolerance, pivoting)
  solve_at(:panels, matrix, right_side, capacity, rule)
}

test "a pivot has the highest score, then the largest magnitude, and then the earliest row" {
  // Row 0 scores 1 in column 0. If it's the pivot row, it fills in row 1's last column.
  (lead, largest, fill) =
    each((2.0, 4.5, 1), (2.0, 3.5, 0), (2.0, 4.0, 0), (-1.0, 1.0, 1), (1e5, 1e20, 1))
  matrix = matrix_of([[1.0, 1.0, 1.0], [lead, largest, 0.0], [0.0, 0.0, 1.0]])
  expect solve(matrix, [1.0; 3]).report.fill == fill
  expect_same_as_stepwise(matrix, [1.0; 3])
}

test "a score may round to 0, and a row may have only zeros" {
  tiny = [SparseRow.new([0, 1], [0.0, 1.0]), SparseRow.new([0, 1], [5e-324, 16.0])]
  expect solve(tiny, [0.0, 5e-324]).unknowns == [1.0, 0.0]
  expect_same_as_stepwise(tiny, [0.0, 5e-324])

  zeros = [SparseRow.new([0, 1], [0.0, 0.0]), SparseRow.new([0, 1], [1.0, 1.0])]
  expect solve(zeros, [1.0, 1.0]) fails :singular(1)
  expect_same_as_stepwise(zeros, [1.0, 1.0])
}

test "panels give the stepwise answers for real structures" {
  equations = match each(0..4) {
    0 => structures.frame(12, 5)
    1 => structures.frame(12, 5, meter: 1000.0)
    2 => structures.frame(0, 40)
    else => structures.mesh(13)
  }

  expect_same_as_stepwise(equations.matrix, equations.loads)
  expect_panels_solve(equations.matrix, equations.loads)
}

type Shape = scattered | banded | arrow | upper | lower | blocks

fn has_entry(edit rng: random.Rng, shape: Shape, size: Int, row: Int, column: Int) -> Bool {
  match shape {
    :scattered => rng.below(size) < 2
    :banded => -9 <= row - column <= 20 and rng.below(4) == 0
    :arrow => row % 50 == 45 or column % 60 == 3
    :upper => column > row and rng.below(8) == 0
    :lower => column < row and (column % 40 == 0 or rng.below(30) == 0)
    :blocks => row / 11 == column / 11
  }
}

// The rows are shuffled, so the pivots come from all over.
fn random_system(
  edit rng: random.Rng,
  shape: Shape,
  size: Size,
  numbers: [F64],
) -> (List<SparseRow>, List<F64>) {
  var matrix = List<SparseRow>()
  for row in 0..size {
    var columns = List<Column>(), values = List<F64>()
    for column in 0..size {
      if column != row and not has_entry(edit rng, shape, size, row, column) { continue }
      columns.push(Column(column))
      values.push(
        if column == row { F64(1 + rng.below(3)) } else { numbers[rng.below(numbers.size)] }
      )
    }

    matrix.push(SparseRow.new(columns, values))
  }

  rng.shuffle(edit matrix)
  (matrix, List.filled_by(size, _ => numbers[rng.below(numbers.size)]))
}

// Small whole numbers give ties between pivots, stored zeros and exact cancellation.
const whole_numbers: List<F64> = [-3.0, -2.0, -1.0, 0.0, 1.0, 2.0, 3.0]

test "panels give the stepwise answers for any shape" (seed: u32, shape: Shape) {
  var rng = random.new(seed)
  (matrix, right_side) = random_system(edit rng, shape, rng.below(140), whole_numbers)
  tolerance = each(0.0, usual_tolerance)
  expect_same_as_stepwise(matrix, right_side, tolerance)
  expect_panels_solve(matrix, right_side, tolerance)
}

// Powers of two round nothing, so some pivots are exactly at the tolerance.
test "so they do with a wide tolerance, and rows and columns of unlike sizes" (
  seed: u32,
  shape: Shape,
) {
  var rng = random.new(seed)
  (plain, right_side) = random_system(edit rng, shape, rng.below(100), whole_numbers)
  column_units = List.filled_by(plain.size, _ => 0.5.powi(rng.below(3)))
  matrix = plain.map(row => {
    unit = 0.5.powi(rng.below(3))
    values = List.filled_by(row.size(), at => unit * row.values[at] * column_units[row.columns[at]])
    SparseRow.new(row.columns, values)
  })

  tolerance = 0.5.powi(1 + rng.below(8))
  expect_same_as_stepwise(matrix, right_side, tolerance)
  expect_panels_solve(matrix, right_side, tolerance)
}

test "a refused pivot comes after an overflow or a lack of room before it, and ahead of any later" {
  // Column 0 fills the other rows in, and column 1 then has just a pivot of 2^-40.
  near = 1.0 + 2.0.powi(-40)
  var rows: List<List<F64>> = [
    [8.0, 8.0, 1.0, 1.0, 1.0, 1.0],
    [1.0, near, 0.0, 0.0, 0.0, 0.0],
    [1.0, 1.0, 8.0, 0.0, 0.0, 0.0],
    [1.0, 1.0, 0.0, 8.0, 0.0, 0.0],
    [1.0, 1.0, 0.0, 0.0, 8.0, 0.0],
    [1.0, 1.0, 0.0, 0.0, 0.0, 8.0],
  ]

  right_side = List.filled(6, 1e308)
  expect solve(matrix_of(rows), right_side, 24) fails :workspace_too_small(25)
  expect solve(matrix_of(rows), right_side, 25) fails :singular(1)
  expect solve(matrix_of(rows), right_side, 25, 0.0) fails :overflow
  expect_same_as_stepwise(matrix_of(rows), right_side)

  (rows[0][1], rows[5][1]) = (-1.7e308, 1.7e308)
  expect solve(matrix_of(rows), right_side) fails :overflow
  expect_same_as_stepwise(matrix_of(rows), right_side)
}

// Only a panel with over a hundred rows and columns is divided among the cores.
test "so they do where the rows are updated in parallel" {
  set_time_limit(120s)
  var rng = random.new(each(1, 2))
  (matrix, right_side) = random_system(edit rng, each(Shape.arrow, :lower), 260, whole_numbers)
  for tolerance in [0.0, usual_tolerance] { expect_panels_solve(matrix, right_side, tolerance) }
  wide = structures.frame(45, 3, meter: 1000.0)
  expect_panels_solve(wide.matrix, wide.loads)
}

test "so they do with zeros of either sign, underflow and overflow" (seed: u32, shape: Shape) {
  var rng = random.new(seed)
  numbers: List<F64> = match rng.below(4) {
    0 => [0.0, -0.0, 1.0, -1.0]
    1 => [-0.0, -0.0, -0.0, -0.0, -0.0, 0.0, -1.0]
    2 => [1e-200, -1e-170, 5e-324, -0.0, 1.0, 1e150]
    else => [1.7e308, -1.7e308] + whole_numbers.repeat(1 + rng.below(9))
  }

  (matrix, right_side) = random_system(edit rng, shape, rng.below(80), numbers)
  expect_same_as_stepwise(matrix, right_side, each(0.0, usual_tolerance))
}

test "the sign of a stored zero doesn't reach an unknown whose right side is -0" {
  // The first step is of no concern to the second row, but a dense block adds 0 to its -0.
  matrix = [
    SparseRow.new([0, 2], [-1.0, 1.0]),
    SparseRow.new([1, 2], [1.0, -0.0]),
    SparseRow.new([2], [1.0]),
  ]

  expect solve(matrix, [1.0, -0.0, 1.0]).unknowns[1].bits() == 0
  expect_same_as_stepwise(matrix, [1.0, -0.0, 1.0])
}

test "-0 in the right side counts as 0" {
  unknowns = solve(matrix_of([[2.0, 1.0], [0.0, 4.0]]), [-0.0, -0.0]).unknowns
  expect bits(unknowns) == [0, 0]
}

test "a held frame is solved in one pass, whichever way it's loaded" {
  var frame = structures.free_frame(12, 5)
  frame.hold(unknown => unknown < 3 * 13)
  right_side = match each(0..3) {
    0 => frame.loads
    1 => frame.loads.map(load => -load)
    else => frame.loads.map(_ => -0.0)
  }

  rule = rule_for(frame.matrix, right_side, usual_tolerance)
  expect solve_at(:quickest, frame.matrix, right_side, none, rule) is not none
}

fn system_of(matrix: [SparseRow], right_side: [F64], capacity: Size?) -> System {
  System.new(matrix, right_side, capacity, rule_for(matrix, right_side, usual_tolerance))
}

// Whether the panel that begins at this column gets as far as sharing its work among the cores.
fn is_shared(matrix: [SparseRow], right_side: [F64], first: Size, capacity: Size?) -> Bool {
  var system = system_of(matrix, right_side, capacity)
  for column in 0..first { _ = system.eliminate_column(column) }
  _ = system.eliminate_panel(first) catch _ { 0 }
  updates.is_large(system.panel, system.pivot_rows)
}

// Every row is in the first panel, and fills in there. The odd numbers are to the right of it and
// in the right side, so that it's the shared work that meets them.
fn crowded_system(edit rng: random.Rng, odd: [F64], percent: Int) -> (List<SparseRow>, List<F64>) {
  size = 160
  var matrix = List<SparseRow>(), right_side = List<F64>()
  for row in 0..size {
    var columns = List<Column>(), values = List<F64>()
    for column in 0..size {
      if column != 0 and column != row and rng.below(2) > 0 { continue }
      columns.push(Column(column))
      values.push(
        if column == row {
          F64(1 + rng.below(3))
        } else if column < panel.max_width {
          whole_numbers[rng.below(whole_numbers.size)]
        } else {
          odd_or_whole(edit rng, odd, percent)
        }
      )
    }

    matrix.push(SparseRow.new(columns, values))
    right_side.push(odd_or_whole(edit rng, odd, percent))
  }

  (matrix, right_side)
}

fn odd_or_whole(edit rng: random.Rng, odd: [F64], percent: Int) -> F64 {
  numbers = if rng.below(100) < percent { odd } else { whole_numbers[..] }
  numbers[rng.below(numbers.size)]
}

test "rows that are updated in parallel can overflow, hold -0 or run out of room" {
  set_time_limit(120s)
  var rng = random.new(each(1, 2))
  (matrix, right_side) = match each(0..5) {
    0 => crowded_system(edit rng, [-0.0], 100)
    1 => crowded_system(edit rng, [0.0, -0.0], 70)
    2 => crowded_system(edit rng, [1e-200, -1e-170, 5e-324, -0.0], 90)
    3 => crowded_system(edit rng, [1.7e308, -1.7e308], 1)
    else => crowded_system(edit rng, [1.7e308, -1.7e308], 30)
  }

  expect is_shared(matrix, right_side, 0, none)
  expect is_shared(matrix, right_side, 0, entry_count(matrix))
  expect_same_as_stepwise(matrix, right_side, each(0.0, usual_tolerance))
}

test "the outcomes that test/threads.stet wants are the stepwise ones" {
  set_time_limit(120s)
  trouble = each(Trouble.all)
  (matrix, right_side, capacity) = troubles.system(trouble)
  expect is_shared(matrix, right_side, 1, capacity)
  expect outcome_of(() => solve_stepwise(matrix, right_side, capacity)) == trouble.outcome
  expect outcome_of(() => solve(matrix, right_side, capacity)) == trouble.outcome
  if trouble is :small_pivot { expect solve(matrix, right_side, capacity, 0.0) succeeds }
}

type Few = Int where 1 <= it <= 4

// A band, and then a hub for each spacing, which is tied to the unknowns that are that far apart.
fn band_with_hubs(size: Size, band: Few, spacings: [Int]) -> List<SparseRow> {
  var rows = List.filled(size + spacings.size, List<Column>())
  for row in 0..size {
    for column in max(row - band, 0)..min(row + band + 1, size) { rows[row].push(Column(column)) }
  }

  for number, spacing in spacings {
    for row in 0..size by spacing {
      rows[row].push(Column(size + number))
      rows[size + number].push(Column(row))
    }

    rows[size + number].push(Column(size + number))
  }

  List.filled_by(rows.size, row => {
    SparseRow.new(rows[row], rows[row].map(column => if column == row { 10.0 } else { -0.01 }))
  })
}

// `stats.copied` leaves out the entries that shift within a row, so this watches where rows end.
test "the far end of a hub's row seldom moves" (band: Few, extra_spacings: [Few; 2]) {
  size = 4000
  matrix = band_with_hubs(size, band, extra_spacings.map(extra => 1 + extra))
  var system = system_of(matrix, List.filled(matrix.size, 1.0), none)
  by_panels = each(false, true)
  var column = 0, ends = [0, 0], shifts = 0
  while column < size / 2 {
    if by_panels {
      column += system.eliminate_panel(column)
    } else {
      _ = system.eliminate_column(column)
      column += 1
    }

    for hub, edit end in ends {
      if replace(edit end, system.unfinished.workspace.extent(size + hub).1) != end { shifts += 1 }
    }
  }

  expect shifts <= 30
}

// What one of the first unknowns is like. The counts say how far apart its entries are.
type Role = lone | long_row(Few) | long_column(Few) | long_row_over_zeros(Few)

// None of these fills in much, since a long row is never added to another.
fn lopsided_system(size: Size, roles: [Role]) -> List<SparseRow> {
  var workspace = Workspace.new(2 * size * (roles.size + 1))
  for row in 0..size { _ = workspace.add_row(SparseRow.new([Column(row)], [4.0])) }
  for first, role in roles {
    for later in roles.size..size {
      (row_entry, column_entry): (F64?, F64?) = match role {
        :long_row(apart) if later % apart == 0 => (0.001, none)
        :long_column(apart) if later % apart == 0 => (none, 0.001)
        :long_row_over_zeros(apart) if later % apart == 0 => (0.001, 0.0)
        else => (none, none)
      }

      if row_entry is some(value) { workspace.set(first, Column(later), value) }
      if column_entry is some(value) { workspace.set(later, Column(first), value) }
    }

    workspace.set(first, Column(size - 1), 0.001)
  }

  List.filled_by(size, row => workspace.finish(row))
}

// Each row that a panel updates looks through the whole width of its pivot rows.
test "panels do work in proportion to a system's entries" (roles: [Role; 5]) {
  matrix = lopsided_system(5000, roles)
  right_side = List.filled(matrix.size, 1.0)
  var system = system_of(matrix, right_side, none), column = 0, work = 0
  while column < roles.size {
    column += system.eliminate_panel(column)
    work += system.updates.rows.size * system.pivot_rows.width
  }

  expect work <= 100 * entry_count(matrix)
  expect_panels_solve(matrix, right_side)
}

// Each diagonal entry outweighs the rest of its row, but for about one in `odds`.
fn heavy_on_diagonal(
  edit rng: random.Rng,
  shape: Shape,
  size: Size,
  numbers: [F64],
  odds: Size,
) -> List<SparseRow> {
  List.filled_by(size, row => {
    is_heavy = rng.below(odds) > 0
    var columns = List<Column>(), values = List<F64>()
    for column in 0..size {
      if column == row and is_heavy {
        columns.push(Column(column))
        values.push(4.0 * F64(size))
      } else if has_entry(edit rng, shape, size, row, column) {
        columns.push(Column(column))
        values.push(numbers[rng.below(numbers.size)])
      }
    }

    SparseRow.new(columns, values)
  })
}

test "pivots on the diagonal give the stepwise answers for any shape" (seed: u32, shape: Shape) {
  var rng = random.new(seed)
  matrix = heavy_on_diagonal(edit rng, shape, rng.below(120), whole_numbers, 100)
  right_side = matrix.map(_ => odd_or_whole(edit rng, [-0.0], 10))
  tolerance = [0.0, usual_tolerance, 0.5][rng.below(3)]
  expect_same_as_stepwise(matrix, right_side, tolerance, :on_diagonal)
}

// A pivot needn't be the largest in its column, so here even a factor can overflow.
test "so they do where factors and entries overflow" (seed: u32, shape: Shape) {
  var rng = random.new(seed)
  numbers = [1e-300, 5e-324, -0.0, 1e150, -1.7e308] + whole_numbers.repeat(1 + rng.below(40))
  matrix = heavy_on_diagonal(edit rng, shape, rng.below(80), numbers, 20)
  expect_same_as_stepwise(matrix, matrix.map(_ => 1.0), 0.0, :on_diagonal)
}

test "a factor that overflows doesn't hide a later pivot that's refused" {
  // A panel multiplies the infinite factor by the zeros that stand for row 0's absent entries.
  (last, problem) = each((-1.0, Problem.unstable(1)), (0.0, :singular(1)), (1.0, :overflow))
  matrix = matrix_of([[1e-300, 0.0], [1e300, last]])
  expect solve_with(:on_diagonal, matrix, [1.0, 1.0], none, 0.0) fails found and found == problem
  expect_same_as_stepwise(matrix, [1.0, 1.0], 0.0, :on_diagonal)
}

test "a negative pivot on the diagonal is unstable, unless it's too small to tell" {
  (pivot, problem) =
    each((2.0.powi(-33), Problem.unstable(1)), (2.0.powi(-34), Problem.singular(1)))
  matrix = matrix_of([[1.0, 1.0], [1.0, 1.0 - pivot]])
  expect solve_with(:on_diagonal, matrix, [1.0, 1.0], none, usual_tolerance) fails found
    and found == problem
  expect_same_as_stepwise(matrix, [1.0, 1.0], pivoting: :on_diagonal)
}

test "an unstable unknown is found without starting again" {
  matrix = matrix_of([[1.0, 2.0], [2.0, 1.0]])
  expect solve_by_panels(:on_diagonal, matrix, [1.0, 1.0], none, usual_tolerance) fails :unstable(1)
}

test "a frame in millimeters is solved on its diagonal, by panels that the cores share" {
  set_time_limit(120s)
  wide = structures.frame(45, 3, meter: 1000.0)
  expect solve_with(:on_diagonal, wide.matrix, wide.loads, none, usual_tolerance) succeeds
  expect_same_as_stepwise(wide.matrix, wide.loads, pivoting: :on_diagonal)
}
