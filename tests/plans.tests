// What a plan says of a matrix, against a plain elimination of its pattern.

import random

import fillrows { Column, SparseRow }

import ../fixtures/grid
import ../fixtures/matrices { as_numbered, hub, matrix_of, shuffled }
import ../fixtures/random_places { Shape, random_places }
import ../planning { Plan }

// Returns the size of the factor, and the most entries that the unfinished rows have at once.
fn eliminate_pattern(matrix: [SparseRow], order: [Int]) -> (Int, Int) {
  var rows = List.filled_by(matrix.size, row => Set.of([row]))
  for row, entries in matrix {
    for column in entries.columns {
      rows[row].add(column)
      rows[column].add(row)
    }
  }

  var factor_size = 0, most = 0
  for unknown in order {
    most = max(most, rows.sum(row => row.size))
    finished = replace(edit rows[unknown], Set())
    factor_size += finished.size
    for other in finished {
      if other == unknown { continue }
      rows[other].add_all(finished)
      rows[other].retain(column => column != unknown)
    }
  }

  (factor_size, most)
}

fn plus_quarter(entries: Int) -> Int { entries + entries / 4 }

test "an order is used as it's given" {
  plan = Plan.with_order(hub(5), [0, 1, 2, 3, 4])
  expect plan.order() == [0, 1, 2, 3, 4] and plan.factor_size() == 15 and plan.capacity() == 20
  expect Plan.with_order(hub(5), [1, 2, 3, 4, 0]).factor_size() == 9
}

test "an order has to name each unknown exactly once" {
  orders: List<List<Int>> = [
    [0, 1, 2, 3],
    [0, 1, 2, 3, 3],
    [1, 2, 3, 4, 5],
    [-1, 1, 2, 3, 4],
    [0, 1, 2, 3, 4, 0],
    [],
  ]
  for order in orders { expect Plan.with_order(hub(5), order) fails :invalid_order }
}

test "a plan needs a square matrix, whatever the order" {
  wide = matrix_of([[1.0], [0.0, 1.0, 1.0]])
  expect Plan.with_order(wide, [each(0, 1), 1]) fails :not_square(1)
  expect Plan.new(wide) fails :not_square(1)
}

test "in any order, the factor's size is exact and the capacity has a quarter to spare" (
  seed: u32,
  shape: Shape,
) {
  var rng = random.new(seed)
  matrix = random_places(edit rng, shape, rng.below(50))
  for order in [as_numbered(matrix.size), shuffled(edit rng, matrix.size)] {
    plan = Plan.with_order(matrix, order)
    (factor_size, most) = eliminate_pattern(matrix, order)
    expect plan.order() == order and plan.factor_size() == factor_size
    expect plus_quarter(most) <= plan.capacity() <= plus_quarter(2 * factor_size - matrix.size)
  }
}

test "a factor that's far too large to make is still counted" {
  size = 200_000
  plan = Plan.with_order(hub(size), as_numbered(size))
  expect plan.factor_size() == size * (size + 1) / 2
  expect plan.capacity() == plus_quarter((size - 1) * (size - 1))
}

// The same places under other numbers, with one value in all of them.
fn renumbered(matrix: [SparseRow], numbers: [Int], value: F64 = 1.0) -> List<SparseRow> {
  var rows = List.filled(matrix.size, SparseRow.empty())
  for row, entries in matrix {
    columns = entries.columns.map(column => Column(numbers[column])).sorted()
    rows[numbers[row]] = SparseRow.new(columns, columns.map(_ => value))
  }

  rows
}

test "a chosen order is better than the caller's numbering, or else is that numbering" (
  seed: u32,
  shape: Shape,
) {
  var rng = random.new(seed)
  tidy = random_places(edit rng, shape, rng.below(60))
  own = as_numbered(tidy.size)
  for matrix in [tidy, renumbered(tidy, shuffled(edit rng, tidy.size))] {
    plan = Plan.new(matrix)
    expect plan.order().sorted() == own
    (factor_size, most) = eliminate_pattern(matrix, plan.order())
    expect plan.factor_size() == factor_size and plan.capacity() >= plus_quarter(most)
    expect factor_size < eliminate_pattern(matrix, own).0 or plan.order() == own

    // A second plan can't do worse than the first, whose order is now the numbering.
    places = plan.order().sorted_indexes((a, b) => a < b)
    expect Plan.new(renumbered(matrix, places)).factor_size() <= factor_size
  }
}

test "a plan never reads a value" (seed: u32, shape: Shape) {
  var rng = random.new(seed)
  matrix = random_places(edit rng, shape, rng.below(60))
  plan = Plan.new(matrix)
  for value in [0.0, F64.nan()] {
    other = Plan.new(renumbered(matrix, as_numbered(matrix.size), value))
    expect other.order() == plan.order() and other.factor_size() == plan.factor_size()
    expect other.capacity() == plan.capacity()
  }
}

test "a tree gets no fill, however it's numbered" (seed: u32) {
  var rng = random.new(seed)
  size = 1 + rng.below(400)
  tree = List.filled_by(size, row => SparseRow.new([Column(rng.below(max(row, 1)))], [1.0]))
  expect Plan.new(renumbered(tree, shuffled(edit rng, size))).factor_size() == 2 * size - 1
}

test "a shuffled mesh gets a factor near that of nested dissection, and little spare room" {
  var rng = random.new(each(1, 2))
  dissected = grid.stiffness(30, 2, :dissected)
  best = Plan.with_order(dissected, as_numbered(dissected.size)).factor_size()
  expect Plan.new(dissected).factor_size() <= best

  matrix = renumbered(dissected, shuffled(edit rng, dissected.size))
  plan = Plan.new(matrix)
  expect plan.factor_size() <= best + best / 5
  most = eliminate_pattern(matrix, plan.order()).1
  expect plan.capacity() <= most + most / 2
}

// A chain, and then hubs. Link `at` of the chain is tied to the hubs that `hubs_of` gives.
fn chain_with_hubs(links: Size, hubs: Size, hubs_of: fn(Int) -> List<Int>) -> List<SparseRow> {
  List.filled_by(links + hubs, row => {
    if row >= links { return SparseRow.empty() }
    columns = [Column(max(row - 1, 0))] + hubs_of(row).map(number => Column(links + number))
    SparseRow.new(columns, columns.map(_ => 1.0))
  })
}

// Reading a hub's lists for each of its neighbors would take minutes.
test "planning is quick with hubs, whether each is tied to all or to a stretch" {
  var rng = random.new(1)
  links = 200_000
  (hubs, each_link) = each((3, 3), (20, 1))
  tidy = chain_with_hubs(links, hubs, at => {
    List.filled_by(each_link, number => at * (hubs / each_link) / links + number)
  })

  plan = Plan.new(renumbered(tidy, shuffled(edit rng, tidy.size)))
  expect plan.factor_size() <= (2 + each_link) * links + 3 * hubs
}

test "hubs of any size leave the factor exact, and the capacity enough" (seed: u32) {
  var rng = random.new(seed)
  percents = List.filled_by(1 + rng.below(6), _ => [5, 50, 95, 100][rng.below(4)])
  tidy = chain_with_hubs(150 + rng.below(300), percents.size, _ => {
    as_numbered(percents.size).filter(number => rng.below(100) < percents[number])
  })

  matrix = renumbered(tidy, shuffled(edit rng, tidy.size))
  plan = Plan.new(matrix)
  (factor_size, most) = eliminate_pattern(matrix, plan.order())
  expect plan.factor_size() == factor_size <= (3 + percents.size) * matrix.size
  expect most <= plan.capacity() <= most + most / 2
}

test "long rows aren't taken for hubs where every row is long" {
  var rng = random.new(1)
  dissected = grid.stiffness(12, 30, :dissected)
  best = Plan.with_order(dissected, as_numbered(dissected.size)).factor_size()
  plan = Plan.new(renumbered(dissected, shuffled(edit rng, dissected.size)))
  expect plan.factor_size() <= best + best / 10
}
