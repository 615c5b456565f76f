// The ways of growing that make a naive allocator copy a whole row for each new entry. Most run at
// two sizes, since quadratic copying can hide under a limit at one.

import random

import fillrows { Column, SparseRow, Stats, Workspace }

import ../elimination
import ../fixtures/grid { Numbering }
import ../fixtures/workspaces { first_columns, ones, sized, starts, workspace_of }

fn append(edit workspace: Workspace, row: Int) {
  workspace.set(row, if workspace.columns(row).last() is some(last) { last + 1 } else { 0 }, 1.0)
}

fn copies_per_entry(workspace: Workspace) -> F64 {
  F64(workspace.stats.copied) / F64(workspace.peak)
}

test "little is copied when rows grow in turn" {
  (rows, size) = each((2, 500), (2, 20_000), (3, 20_000), (100, 50), (100, 1000))
  var workspace = workspace_of(rows * size * each(110, 150) / 100, sized(List.filled(rows, 0)))
  for _ in 0..size {
    for row in 0..rows { append(edit workspace, row) }
  }

  expect copies_per_entry(workspace) <= 15.0
}

test "little is copied when rows grow at random" {
  (rows, size) = each((2, 20_000), (1000, 10), (100, 50), (100, 1000))
  var workspace = workspace_of(rows * size * each(110, 150) / 100, sized(List.filled(rows, 0)))
  var rng = random.new(1)
  for _ in 0..rows * size { append(edit workspace, rng.below(rows)) }
  expect copies_per_entry(workspace) <= 15.0
}

test "little is copied when rows are loaded side by side, and then all grow by a tenth" {
  size = each(100, 1000)
  var workspace = workspace_of(120 * size, sized(List.filled(100, size)))
  for _ in 0..size / 10 {
    for row in 0..100 { append(edit workspace, row) }
  }

  expect copies_per_entry(workspace) <= 15.0
}

test "little is copied when a short row grows into a long neighbor" {
  size = each(500, 20_000)
  var workspace = workspace_of(3 * size, sized([1, size]))
  for _ in 0..size { append(edit workspace, 0) }
  expect copies_per_entry(workspace) <= 2.0
}

test "little is copied when a row loses its first entry for each that it gains, as in a band" {
  size = each(500, 20_000)
  var workspace = workspace_of(3 * size, sized([size, size]))
  for column in 0..size {
    _ = workspace.remove(0, Column(column))
    append(edit workspace, 0)
  }

  expect copies_per_entry(workspace) <= 2.0
}

test "little is copied when a hub gains an entry for every two rows that are added after it" {
  size = each(500, 5000)
  var workspace = workspace_of(3 * size * each(2, 100), sized([0]))
  for _ in 0..size {
    append(edit workspace, 0)
    for _ in 0..2 { _ = workspace.add_row(ones([0])) }
  }

  expect copies_per_entry(workspace) <= 15.0
}

test "little is copied when a long row is built while short ones are added and finished" {
  size = each(100, 2000, 500_000)
  (at_a_time, percent) = (each(2, 3), each(1000, 125))
  var workspace = workspace_of(size * percent / 100, sized([0]))
  short = ones([0])
  for _ in 0..size {
    passing = List.filled_by(at_a_time, _ => workspace.add_row(short))
    append(edit workspace, 0)
    for row in passing { _ = workspace.finish(row) }
  }

  expect workspace.columns(0) == first_columns(size)
  expect workspace.stats.copied <= 20 * size
}

test "little is copied when a long row grows through the small reservations of many empty rows" {
  size = each(500, 20_000)
  (before, after) = each((size, 0), (0, size), (size, size))
  var workspace = Workspace.new(5 * size)
  for _ in 0..before { _ = workspace.add_row(SparseRow.empty(), 1) }
  long = ones(first_columns(size))
  for _ in 0..2 { _ = workspace.add_row(long) }
  for _ in 0..after { _ = workspace.add_row(SparseRow.empty(), 1) }
  for _ in 0..size { append(edit workspace, before) }
  expect copies_per_entry(workspace) <= 4.0
}

test "expected lengths that are far too high cause little copying, and few compressions" {
  rows = each(500, 10_000)
  expected_length = each(30, 100, rows, Int.max_value())
  var workspace = Workspace.new(rows * 13), rng = random.new(1)
  for _ in 0..rows {
    row = workspace.add_row(SparseRow.empty(), expected_length)
    for _ in 0..=rng.below(19) { append(edit workspace, row) }
  }

  expect copies_per_entry(workspace) <= 15.0 and workspace.stats.compressions <= 20
}

test "passing rows that expect far too much cause few compressions, beside rows that have grown" {
  rows = each(500, 10_000)
  var workspace = workspace_of(rows * 5, sized(List.filled(rows, 0)))
  for row in 0..4 * rows { append(edit workspace, row / 4) }

  passing = ones([0])
  var previous = workspace.add_row(passing)
  for _ in 0..rows {
    _ = workspace.finish(replace(edit previous, workspace.add_row(passing, rows / 3)))
  }

  expect workspace.stats.compressions <= 20
}

type Count = Int where 1 <= it <= 4

// Three rows last for the whole test, and the first number of `lasting` picks one of them.
type Growth = lasting(u8, Count) | new_row(Count) | empty_row(Count) | newest_row(Count)

fn Growth.entries(self) -> Count {
  match self {
    :lasting(_, count) | :new_row(count) | :empty_row(count) | :newest_row(count) => count
  }
}

// No entry is removed here, so no row is handed the stray slots that force a slide (see NOTES.md).
// A lender gives up half of its slack at a time, which is where the logarithm comes from.
test "little is copied when rows grow and arrive in any pattern, with any room to spare" (
  pattern: [Growth; 5],
  start_long: [Bool; 3],
) {
  rounds = 2000
  sizes = start_long.map(is_long => if is_long { rounds } else { 0 })
  empty_rows = rounds * pattern.count(growth => growth is :empty_row(_))
  entries = sizes.sum() + rounds * pattern.sum(growth => growth.entries())
  (percent, expected_length) = (each(125, 5000), each(0, 2, 3 * rounds))
  row_sizes = sizes + List.filled(empty_rows, 0)
  var workspace =
    workspace_of(entries * percent / 100, sized(row_sizes), row_sizes.map(_ => expected_length))
  var next_empty = sizes.size, newest = 0
  for _ in 0..rounds {
    for growth in pattern {
      if growth is :new_row(_) {
        newest = workspace.add_row(SparseRow.empty(), expected_length)
      }

      if growth is :empty_row(_) { (newest, next_empty) = (next_empty, next_empty + 1) }
      row = if growth is :lasting(number, _) { Int(number) % sizes.size } else { newest }
      for _ in 0..growth.entries() { append(edit workspace, row) }
    }
  }

  expect copies_per_entry(workspace) <= 3.0 * F64(entries).log2()
}

table Estimate | length: Int {
  absent       | 0
  close        | 5
  high         | 100
  absurd       | 10_000_000
}

// The u8 picks one of the long rows, or one of the short ones that are there.
type Traffic =
  | long_grows(u8, Count)
  | short_comes(Count, Estimate)
  | empty_comes(Estimate)
  | short_grows(u8, Count)
  | short_goes(u8)

// Which short rows are left at the end of each round.
type Staying = no_rows | oldest(Count) | newest(Count)

// Repeats the pattern beside rows that start with these sizes. The workspace has `percent` of the
// slots that they could need.
fn expect_little_copying(
  pattern: [Traffic],
  staying: Staying,
  sizes: [Int],
  percent: Int,
) -> Stats {
  rounds = 2000
  long_gain = pattern.sum(traffic => if traffic is :long_grows(_, count) { count } else { 0 })
  most = sizes.sum() + rounds * long_gain + 12 * (4 + pattern.size)
  var workspace = workspace_of(most * percent / 100, sized(sizes)), shorts = List<Int>(), added = 0
  for _ in 0..rounds {
    for traffic in pattern {
      used = workspace.used
      traffic.run(edit workspace, sizes.size, edit shorts)
      added += max(0, workspace.used - used)
    }

    while shorts.size > (if staying is :oldest(count) | :newest(count) { count } else { 0 }) {
      _ = workspace.finish(shorts.remove(if staying is :oldest(_) { shorts.size - 1 } else { 0 }))
    }
  }

  entries = F64(sizes.sum() + added)
  expect F64(workspace.stats.copied) <= 3.0 * entries * (entries + 1.0).log2()
  workspace.stats
}

fn Traffic.run(self, edit workspace: Workspace, long_rows: Size, edit shorts: List<Int>) {
  match self {
    :long_grows(number, count) => for _ in 0..count {
      append(edit workspace, Int(number) % long_rows)
    }
    :short_comes(count, estimate) => {
      shorts.push(workspace.add_row(ones(first_columns(count)), estimate.length))
    }
    :empty_comes(estimate) => shorts.push(workspace.add_row(SparseRow.empty(), estimate.length))
    :short_grows(_, _) | :short_goes(_) if shorts.is_empty() => {}
    :short_grows(number, count) => {
      row = shorts[Int(number) % shorts.size]
      if workspace.columns(row).size > 8 { return }
      for _ in 0..count { append(edit workspace, row) }
    }
    :short_goes(number) => _ = workspace.finish(shorts.remove(Int(number) % shorts.size))
  }
}

test "little is copied when long rows grow while short ones come and go in any pattern" (
  pattern: [Traffic; 6],
  staying: Staying,
  start_long: [Bool; 2],
) {
  sizes = start_long.map(is_long => if is_long { 2000 } else { 1 })
  (long_rows, percent) = (each(1, 2), each(125, 1000))
  _ = expect_little_copying(
    pattern[..] + [Traffic.long_grows(0, 1)],
    staying,
    sizes[..long_rows],
    percent,
  )
}

test "little is copied when short rows leave just as fast as two long ones advance" {
  pattern = [Traffic.short_comes(3, :absent), :long_grows(0, 1), :long_grows(1, 2)]
  _ = expect_little_copying(pattern, each(Staying.newest(2), :oldest(1)), [1, 1], each(200, 1000))
}

test "little is copied when absurd estimates force compressions, and a long row can't go to the end" {
  pattern = [
    Traffic.short_comes(2, :absurd),
    :short_comes(3, :absent),
    :long_grows(0, 4),
    :short_comes(1, :absent),
  ]

  stats = expect_little_copying(pattern, :oldest(2), [2000], 125)
  expect stats.compressions <= 40
}

test "new rows keep clear of a long one that was cramped, until it's finished" {
  (size, clearance) = each((31, 0), (32, 20))
  var workspace = workspace_of(200, sized([1, size, 1]))
  append(edit workspace, 1)
  (tail_start, short) = (end_of(workspace, 2), ones([0]))
  row = workspace.add_row(short)
  expect end_of(workspace, row) == tail_start + clearance + 1

  for finished in 1..=row { _ = workspace.finish(finished) }
  next = workspace.add_row(short)
  expect end_of(workspace, next) == 2
}

test "a new row takes just the slots that it lacks from a long row's clearance" {
  var workspace = workspace_of(40, sized([1, 32, 1]))
  append(edit workspace, 1)
  expect starts(workspace) == [0, 1, 36]
  expect workspace.stats == Stats { borrows: 1, copied: 1 }

  (size, start) = each((1, 38), (2, 38), (3, 37))
  _ = workspace.add_row(ones(first_columns(size)))
  expect starts(workspace) == [0, 1, 36, start]
  expect workspace.stats == Stats { borrows: 1, copied: 1 }
}

// Each holds how far past the front the new columns are.
type FrontFill = set(Count) | add_scaled(Count, Count) | nothing

// `stats.copied` leaves out the entries that shift within a row, so this watches the row's end.
test "a long row seldom shifts when it fills in just ahead of the entries that it loses" (
  pattern: [FrontFill; 3],
) {
  size = 2000
  far = List.filled_by(size, at => Column(2 * size + at))
  var workspace = workspace_of(size * each(125, 1000) / 100, sized([5]))
  row = workspace.add_row(ones(far))
  for _ in 0..each(0, 2) { _ = workspace.add_row(ones([0])) }

  var end = end_of(workspace, row), shifts = 0
  for front in 0..size {
    _ = workspace.remove(row, Column(front))
    match pattern[front % pattern.size] {
      :set(ahead) => workspace.set(row, Column(front + ahead), 1.0)
      :add_scaled(ahead, more) => {
        columns = [Column(front + ahead), Column(front + ahead + more)]
        workspace.add_scaled(row, 1.0, ones(columns))
      }
      :nothing => {}
    }

    if replace(edit end, end_of(workspace, row)) != end { shifts += 1 }
  }

  expect shifts <= 15
}

fn end_of(workspace: Workspace, row: Int) -> Int {
  place = workspace.layout().first_where(place => place.row == row) else panic("it's unfinished")
  place.start + place.size
}

test "elimination copies little on a mesh, with the capacity left to it" {
  matrix = grid.stiffness(each(12, 36), 2, each(Numbering.all))
  report = elimination.solve(matrix, List.filled(matrix.size, 1.0)).report
  expect report.stats.copied <= 4 * report.fill
}

// The hub is numbered last, as it should be. Each column then takes its first entry and gives it
// the next, until the far half is reached.
test "elimination copies little on a chain, with a hub that's tied to its start and its far half" {
  size = each(500, 4000)
  tied = first_columns(size + 1).filter(at => at == 0 or at > size / 2)
  var matrix = List<SparseRow>()
  for row in 0..size {
    var columns = List<Column>()
    for column in max(row - 1, 0)..min(row + 2, size) { columns.push(Column(column)) }
    if tied.has(Column(row)) { columns.push(Column(size)) }
    matrix.push(SparseRow.new(columns, columns.map(at => if at == row { 2.0 } else { -0.9 })))
  }

  matrix.push(SparseRow.new(tied, tied.map(at => if at == size { 1.0 } else { -0.001 })))
  report = elimination.solve(matrix, List.filled(matrix.size, 1.0)).report
  expect report.stats.copied <= 4 * report.fill
}
