// A structure that can move without straining is refused, and one that's held is solved.

import random

import fillrows { Column, SparseRow, Workspace }

import ../elimination { solve }
import ../fixtures/answers { outcome_of }
import ../fixtures/structures

// Two springs in a line, of stiffness 0.1 and 0.3. The first row says how their first end is held.
fn two_springs(first_row: SparseRow) -> List<SparseRow> {
  [first_row, SparseRow.new([0, 1, 2], [-0.1, 0.4, -0.3]), SparseRow.new([1, 2], [-0.3, 0.3])]
}

test "two springs with no support are refused, loaded or not" {
  free = two_springs(SparseRow.new([0, 1], [0.1, -0.1]))
  expect solve(free, [0.0, 0.0, each(1.0, 0.0)]) fails :singular(2)
}

test "with no tolerance, rounding hides that two springs are free" {
  free = two_springs(SparseRow.new([0, 1], [0.1, -0.1]))
  expect solve(free, [0.0, 0.0, 1.0], tolerance: 0.0).unknowns
    == [18014398509481984.0, 18014398509481984.0, 18014398509481988.0]
}

test "two springs are solved if a very stiff one holds them, or an equation of its own" {
  (support, first) =
    each((SparseRow.new([0, 1], [1e20, -0.1]), 1e-20), (SparseRow.new([0], [1.0]), 0.0))
  unknowns = solve(two_springs(support), [0.0, 0.0, 1.0]).unknowns
  for at, wanted in [first, 10.0, 40.0 / 3.0] {
    expect (unknowns[at] - wanted).abs() <= 1e-14 * wanted
  }
}

test "a frame that has no supports, or can slide sideways, is refused at its last joint" {
  (bays, storeys) = each((3, 5), (30, 40))
  var frame = structures.free_frame(bays, storeys)
  if each(false, true) {
    frame.hold(unknown => unknown < 3 * (bays + 1) and unknown % 3 == 1)
  }

  expect solve(frame.matrix, frame.loads) fails :singular(column)
    and frame.loads.size - 3 <= column < frame.loads.size
}

test "a light frame with no supports is refused, in meters and in millimeters" {
  frame = structures.light_frame(3, 5, each(1.0, 1000.0), false)
  expect solve(frame.matrix, frame.loads) fails :singular(_)
}

// The digest covers every bit of the unknowns.
test "a frame whose base is fixed is solved" {
  var frame = structures.free_frame(30, 40)
  frame.hold(unknown => unknown < 3 * 31)
  expect outcome_of(() => solve(frame.matrix, frame.loads))
    == "unknowns 10780020905994955244, needed 40250"
}

type PartSize = Int where 1 <= it <= 60

// Springs tie each part's nodes together, and nothing ties one part to another.
type Part { size: PartSize, is_supported: Bool }

// The nodes of each part, with their numbers dealt out at random.
fn deal_nodes(edit rng: random.Rng, parts: [Part]) -> List<List<Column>> {
  var nodes = List.filled_by(parts.sum(part => part.size), node => Column(node))
  rng.shuffle(edit nodes)
  var dealt = List<List<Column>>()
  for part in parts { dealt.push(nodes.split_off(nodes.size - part.size)) }
  dealt
}

fn add_spring(edit workspace: Workspace, ends: [Column], stiffness: F64) {
  for row in ends {
    for column in ends {
      sign = if column == row { 1.0 } else { -1.0 }
      workspace.add_scaled(row, sign, SparseRow.new([column], [stiffness]))
    }
  }
}

// The stiffnesses are from a tenth of `unit` to ten times it.
fn network(
  edit rng: random.Rng,
  parts: [Part],
  nodes: [List<Column>],
  unit: F64,
) -> List<SparseRow> {
  size = parts.sum(part => part.size)
  var workspace = Workspace.new(size * size)
  for _ in 0..size { _ = workspace.add_row(SparseRow.empty()) }
  for number, part in parts {
    own = nodes[number]
    var springs = List<List<Column>>()
    if part.is_supported { springs.push([own[0]]) }
    for at in 1..own.size {
      for _ in 0..1 + rng.below(3) { springs.push([own[at], own[rng.below(at)]]) }
    }

    for ends in springs {
      add_spring(edit workspace, ends, unit * (0.1 + 9.9 * rng.float()))
    }
  }

  List.filled_by(size, row => workspace.finish(row))
}

// This goes by the structure, and knows nothing of pivots.
test "springs are solved just if every part has a support, in any units" (
  seed: u32,
  parts: [Part; 2],
) {
  var rng = random.new(seed)
  nodes = deal_nodes(edit rng, parts)
  matrix = network(edit rng, parts, nodes, each(1e-30, 1.0, 2e11))
  loads = List.filled_by(matrix.size, _ => rng.float())

  // A part is found to be free once all of its other nodes have been eliminated.
  var last_nodes = List<Int>()
  for number, part in parts {
    if not part.is_supported {
      last_nodes.push(nodes[number].max() else panic("it has a node"))
    }
  }

  if last_nodes.min() is some(first_found) {
    expect solve(matrix, loads) fails :singular(column) and column == first_found
    return
  }

  unknowns = solve(matrix, loads).unknowns
  for number, row in matrix {
    var unbalanced = loads[number]
    for at, column in row.columns { unbalanced -= row.values[at] * unknowns[column] }
    expect unbalanced.abs() < 1e-9
  }
}
