// Copying and shifting stay low in the order and the capacity that a plan chose. The times are
// checked by test/plans.sh.

import random

import fillrows { Column, SparseRow, Workspace }

import ../fixtures/answers { are_ones }
import ../fixtures/matrices { as_numbered }
import ../fixtures/structures { Equations }
import ../fixtures/ties { Tie }
import ../planning { Plan }

test "little is copied in a plan's own order, where a hub holds a chain or a grid" {
  size = each(1000, 8000)
  equations = if each(false, true) { ties.grid_with_hub(5, size) } else { ties.hung_chain(size, 1) }
  solution = Plan.new(equations.matrix).solve(equations.matrix, equations.loads)
  expect are_ones(solution.unknowns)
  expect solution.report.stats.copied <= 10 * solution.report.fill
}

type Deck = strip | ring | tree

// Up to three hubs hold a deck, directly or by hangers. They're numbered first, so the plan has to
// find an order of its own.
fn hung_deck(edit rng: random.Rng, deck: Deck, size: Size) -> Equations {
  width = 1 + rng.below(4)
  in_deck = match deck {
    :strip => ties.grid(width, size / width)
    :ring => List.filled_by<Tie>(size, at => (at, (at + 1) % size))
    :tree => List.filled_by<Tie>(size - 1, at => (at + 1, max(0, at - rng.below(4 * width))))
  }

  (hubs, hanger_joints, spacing) = (1 + rng.below(3), rng.below(3), 1 + rng.below(4))
  var all = in_deck.map(((a, b)) => (hubs + a, hubs + b)), joints = hubs + size
  for held in 0..size by spacing {
    var top = hubs + held
    for _ in 0..hanger_joints {
      all.push((replace(edit top, joints), joints))
      joints += 1
    }

    all.push((top, rng.below(hubs)))
  }

  ties.equations(joints, 1 + rng.below(2), all)
}

// Eliminates the pattern in this order. It counts the entries that are added to rows, and those
// that lie ahead of each update's fill. The latter may have to shift, which `stats.copied` leaves
// out.
fn added_and_passed(matrix: [SparseRow], order: [Int]) -> (Int, Int) {
  places = order.sorted_indexes((a, b) => a < b)
  var rows = Workspace.new(4 * matrix.sum(row => row.size())), added = 0, passed = 0
  for unknown in order {
    columns = matrix[unknown].columns.map(column => Column(places[column])).sorted()
    _ = rows.add_row(SparseRow.new(columns, columns.map(_ => 0.0)))
  }

  for place in 0..order.size {
    pivot = rows.finish(place)
    for row in pivot.columns[1..] {
      if pivot.columns.last_where(column => rows.get(row, column) is none) is some(fill) {
        passed += rows.columns(row).partition_point(column => column < fill)
      }

      added += pivot.size()
      rows.add_scaled(row, 1.0, pivot)
      _ = rows.remove(row, Column(place))
    }
  }

  (added, passed)
}

test "whatever hubs hold, a plan's own order copies little, and keeps fill near rows' fronts" (
  seed: u32,
  deck: Deck,
) {
  var rng = random.new(seed)
  tidy = hung_deck(edit rng, deck, 2400)
  equations = if rng.below(2) == 0 { tidy } else { tidy.shuffled(1, seed) }
  plan = Plan.new(equations.matrix)
  (added, passed) = added_and_passed(equations.matrix, plan.order())
  expect passed <= 3 * added

  solution = plan.solve(equations.matrix, equations.loads)
  expect are_ones(solution.unknowns)
  expect solution.report.stats.copied <= 10 * solution.report.fill
}

// An order that takes this unknown of every bay, and then the rest as they're numbered.
fn one_of_each_bay_first(size: Size, per_bay: Size, first: Size) -> List<Int> {
  as_numbered(size).sorted_by(unknown => unknown % per_bay != first)
}

fn expect_workable_capacity(plan: Plan, equations: Equations) {
  solution = plan.solve(equations.matrix, equations.loads, plan.capacity())
  expect are_ones(solution.unknowns)
  expect solution.report.stats.copied <= 5 * (solution.report.needed + solution.report.fill)
}

test "a braced strip is solved in its plan's capacity with little copying" {
  strip = ties.braced_strip(each(500, 4000))
  order = one_of_each_bay_first(strip.loads.size, 5, 3)
  expect_workable_capacity(Plan.new(strip.matrix), strip)
  expect_workable_capacity(Plan.with_order(strip.matrix, order), strip)
}

test "any strip is solved in its plan's capacity with little copying, whoever chose the order" (
  seed: u32,
) {
  var rng = random.new(seed)
  per_bay = 2 + rng.below(7)
  count = per_bay + rng.below(2 * per_bay)
  in_bay = List.filled_by<Tie>(count, _ => (rng.below(per_bay), rng.below(2 * per_bay)))
  strip = ties.strip(200, per_bay, in_bay)
  order = one_of_each_bay_first(strip.loads.size, per_bay, rng.below(per_bay))
  expect_workable_capacity(Plan.new(strip.matrix), strip)
  expect_workable_capacity(Plan.with_order(strip.matrix, order), strip)
}
