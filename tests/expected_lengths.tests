// Rows that are added with an expected length, and the slots that are reserved for them.

import random

import fillrows { Column, Full, Place, SparseRow, Stats, Workspace }

import ../fixtures/workspaces { first_columns, ones, sized, starts, workspace_of }

fn slacks(workspace: Workspace) -> List<Int> { workspace.layout().map(place => Int(place.slack)) }

// Sets each of these columns to its own number.
fn set_columns(edit workspace: Workspace, row: Int, columns: [Column]) {
  for column in columns { workspace.set(row, column, F64(column)) }
}

test "later rows begin beyond a row's reservation, and it fills where it lies" {
  var workspace = Workspace.new(20)
  expect workspace.add_row(ones([0, 1]), 5) == 0
  expect workspace.add_row(SparseRow.empty(), expected_length: 4) == 1
  expect workspace.add_row(ones([0, 1, 2])) == 2
  expect starts(workspace) == [0, 5, 9] and slacks(workspace) == [3, 4, 8]
  expect workspace.used == 5 and workspace.peak == 5

  set_columns(edit workspace, 1, [7, 2, 9, 0])
  workspace.add_scaled(0, 2.0, ones([1, 2, 3, 4]))
  expect workspace.columns(0) == [0, 1, 2, 3, 4]
  expect workspace.values(0) == [1.0, 3.0, 2.0, 2.0, 2.0]
  expect workspace.columns(1) == [0, 2, 7, 9] and workspace.values(1) == [0.0, 2.0, 7.0, 9.0]
  expect starts(workspace) == [0, 5, 9] and slacks(workspace) == [0, 0, 8]
  expect workspace.used == 12 and workspace.stats == Stats {}
}

test "a length that's no more than the row starts with sets nothing aside" {
  var workspace = Workspace.new(10)
  _ = workspace.add_row(ones([0, 1, 2]), each(0, 2, 3, -1, Int.min_value()))
  _ = workspace.add_row(ones([0]))
  expect starts(workspace) == [0, 3]
}

test "a row may grow longer than expected" {
  var workspace = Workspace.new(20)
  _ = workspace.add_row(SparseRow.empty(), 2)
  set_columns(edit workspace, 0, [0, 1, 2, 3, 4, 5])
  expect workspace.columns(0).size == 6 and starts(workspace) == [0]
  expect workspace.stats == Stats {}
}

test "a finished row gives back its reservation" {
  var workspace = workspace_of(12, sized([1; 3]), [4, 4, 4])
  expect starts(workspace) == [0, 4, 8]
  _ = workspace.finish(1)
  expect slacks(workspace)[0] == 7
  set_columns(edit workspace, 0, [1, 2, 3, 4, 5, 6, 7])
  expect starts(workspace) == [0, 8] and workspace.stats == Stats {}
}

test "once the last row is finished, a new one begins beyond the reservation of the row before" {
  var workspace = workspace_of(20, sized([1; 2]), [4, 9])
  _ = workspace.finish(1)
  _ = workspace.add_row(ones([0]))
  expect starts(workspace) == [0, 4]
}

test "an estimate that doesn't fit gets the slots that there are, and refuses no entry" {
  var workspace = workspace_of(10, sized([1; 2]), [3, each(7, 8, Int.max_value())])
  expect starts(workspace) == [0, 3] and slacks(workspace) == [2, 6]

  _ = workspace.add_row(ones([0, 1]), 5)
  expect starts(workspace) == [0, 3, 8] and workspace.stats == Stats {}

  expect workspace.add_row(ones([0, 1, 2, 3, 4, 5, 6]), 9) fails Full { needed: 11, capacity: 10 }
  expect workspace.add_row(ones([0, 1, 2, 3, 4, 5]), 9) == 3
}

test "enlarging the workspace doesn't add to the reservation that a row was given" {
  var workspace = workspace_of(10, sized([1]), [15])
  workspace.enlarge(20)
  _ = workspace.add_row(ones([0]))
  expect starts(workspace) == [0, 10] and workspace.stats == Stats {}
}

test "a row's reservation stays in the same slots when it loses its first entry" {
  var workspace = Workspace.new(20)
  _ = workspace.add_row(ones([0, 1, 2]), 6)
  _ = workspace.remove(0, 0)
  _ = workspace.add_row(ones([0]))
  expect starts(workspace) == [1, 6]
}

test "the workspace isn't compressed for the sake of an estimate" {
  var workspace = workspace_of(10, sized([1; 3]), [5, 1, 1])
  _ = workspace.finish(0)
  _ = workspace.add_row(ones([0]), 8)
  expect starts(workspace) == [5, 6, 7] and workspace.stats == Stats {}
}

test "a compression takes back the reservations, and later rows get theirs" {
  var workspace = workspace_of(12, sized([1; 3]), [11, 1, 3])
  expect starts(workspace) == [0, 1, 2] and workspace.stats == Stats { compressions: 1, copied: 1 }
  _ = workspace.add_row(ones([0]))
  expect starts(workspace) == [0, 1, 2, 5]

  for row in 1..4 { _ = workspace.finish(row) }
  _ = workspace.add_row(ones([0]))
  expect starts(workspace) == [0, 1]
}

test "after two compressions in quick succession, nothing is reserved until the second is paid for" {
  var workspace = workspace_of(45, sized([1; 6]), [99, 1, 99, 1, 99, 99])
  expect starts(workspace) == [0, 1, 2, 3, 4, 5] and workspace.stats.compressions == 2

  // It had 41 free slots, and so has to gain ten entries.
  _ = workspace.add_row(ones([0, 1, 2, 3, 4, 5, 6]), 9)
  for _ in 0..2 { _ = workspace.add_row(ones([0]), 9) }
  expect starts(workspace)[6..] == [6, 13, 22]
}

test "a row that goes to the end begins beyond the last row's reservation" {
  var workspace = workspace_of(40, sized([1; 4]), [1, 1, 1, 20])
  set_columns(edit workspace, 0, [1])
  expect starts(workspace) == [1, 2, 3, 23]
  expect workspace.stats == Stats { moves_to_end: 1, copied: 1 }
}

test "a row grows at its front into another's reservation only once its own slack is used up" {
  var workspace = workspace_of(12, sized([1]), [4])
  _ = workspace.add_row(ones([7, 8, 9]), 4)
  _ = workspace.add_row(ones([0]))
  set_columns(edit workspace, 1, [6])
  expect starts(workspace) == [0, 4, 8]
  set_columns(edit workspace, 1, [5])
  expect starts(workspace) == [0, 3, 8] and workspace.stats == Stats {}
}

test "a row still grows at its front into the slots that it has lost" {
  var workspace = workspace_of(20, sized([1]), [5])
  _ = workspace.add_row(ones([0, 7, 8, 9]), 10)
  for row in 0..2 { _ = workspace.remove(row, 0) }
  expect starts(workspace) == [1, 6]
  set_columns(edit workspace, 1, [1])
  expect starts(workspace) == [1, 5]
}

test "a row that outgrows its reservation takes just what it needs of the empty rows after it" {
  var workspace = workspace_of(16, sized([0; 4]), [4, 4, 4, 4])
  set_columns(edit workspace, 0, [0, 1, 2, 3, 4])
  expect starts(workspace) == [0, 5, 8, 12]

  workspace.add_scaled(0, 1.0, ones([5, 6, 7, 8, 9]))
  expect workspace.layout().map(place => place.row) == [0, 2, 3, 1]
  expect starts(workspace) == [0, 10, 12, 16] and slacks(workspace) == [0, 2, 4, 0]
  expect workspace.stats == Stats {}
}

test "a new row takes just the slots that it lacks, from however many empty rows" {
  lengths: List<List<Int>> = [[18, 2], [16, 1, 0, 3], [20, 5]]
  expected = each(lengths)
  var workspace = workspace_of(20, sized(expected.map(_ => 0)), expected)
  row = workspace.add_row(ones([0, 1, 2, 3, 4]))
  expect workspace.layout()[1] == Place { row, start: 15, size: 5, slack: 0 }

  set_columns(edit workspace, 0, first_columns(15))
  expect workspace.layout()[0] == Place { row: 0, start: 0, size: 15, slack: 0 }
  expect workspace.stats == Stats {}
}

test "a row borrows from an empty row's reservation, and the other empty rows keep theirs" {
  var workspace = workspace_of(30, sized([0; 6]), [4, 4, 4, 4, 4, 4])
  for row in [3, 2] { set_columns(edit workspace, row, [0, 1, 2, 3]) }
  set_columns(edit workspace, 2, [4])
  expect starts(workspace) == [0, 4, 6, 12, 16, 20]
  expect workspace.stats == Stats { borrows: 1, copied: 4 }
}

test "a row goes to the end in the reservations of empty rows, sooner than compress" {
  var workspace = workspace_of(9, sized([1; 3]), [1, 1, 1])
  for _ in 0..3 { _ = workspace.add_row(SparseRow.empty(), 2) }
  workspace.add_scaled(0, 1.0, ones([1, 2]))
  expect workspace.layout().map(place => place.row) == [1, 2, 3, 4, 0, 5]
  expect starts(workspace) == [1, 2, 3, 5, 6, 9]
  expect workspace.stats == Stats { moves_to_end: 1, copied: 1 }
}

type Length = Int where 0 <= it <= 12
type Spare = Int where 0 <= it <= 3

// Rows are added between the fills, and some start with entries. A second workspace is given no
// expected lengths.
test "with slots for every expected length, no row moves, in whatever order the entries come" (
  lengths: List<Length>,
  spare: Spare,
  seed: u32,
) {
  var rng = random.new(seed), waiting = List<List<Column>>(), wanted = List<Int>()
  var workspace = Workspace.new(lengths.sum() + spare), plain = Workspace.new(lengths.sum())
  while waiting.size < lengths.size or waiting.any(columns => not columns.is_empty()) {
    row = rng.below(min(waiting.size + 1, lengths.size))
    is_new = row == waiting.size
    if is_new {
      waiting.push(first_columns(lengths[row]))
      rng.shuffle(edit waiting[row])
      wanted.push(lengths[..row].sum())
    }

    entries = ones(waiting[row].split_off(max(0, waiting[row].size - rng.below(4))).sorted())
    if is_new {
      expect workspace.add_row(entries, lengths[row]) == row and plain.add_row(entries) == row
    } else if entries.size() == 1 {
      set_columns(edit workspace, row, entries.columns)
      set_columns(edit plain, row, entries.columns)
    } else {
      workspace.add_scaled(row, 0.3, entries)
      plain.add_scaled(row, 0.3, entries)
    }

    expect starts(workspace) == wanted and workspace.stats == Stats {}
    expect workspace.used == plain.used and workspace.peak == plain.peak
  }

  for row in 0..lengths.size { expect workspace.finish(row) == plain.finish(row) }
}
