// Shows each way that a row gets room, and then solves a small structure.

import fillrows { Column, SparseRow, Workspace }

import ../elimination

// Draws each slot as its row's letter, or as a dot if it's free.
fn show(workspace: Workspace, caption: Str) {
  var slots = List.filled(workspace.capacity(), u8('.'))
  for place in workspace.layout() {
    slots[place.start..place.start + place.size].fill('a' + u8(place.row))
  }

  Console.print("{slots.into_text_lossy()}  {caption}")
}

fn ones(take columns: List<Column>) -> SparseRow {
  values = List.filled(columns.size, 1.0)
  SparseRow.new(columns, values)
}

fn grow_rows() {
  var workspace = Workspace.new(20)
  a = workspace.add_row(ones([0, 1, 2]))
  b = workspace.add_row(ones([0, 1, 3]))
  c = workspace.add_row(ones([2, 4]))
  _ = workspace.add_row(ones([3, 4, 5]))
  _ = workspace.add_row(ones([5, 6]))
  show(workspace, "five rows")

  workspace.set(b, 6, 2.5)
  show(workspace, "b has no slack near it, and moves to the end")

  workspace.set(a, 5, 2.5)
  show(workspace, "a grows into its own slack")

  workspace.set(c, 0, 2.5)
  show(workspace, "c borrows from a")

  pivot = workspace.finish(a)
  show(workspace, "a is finished, and gives up its space")

  workspace.add_scaled(b, -1.0, pivot)
  show(workspace, "b takes fill from a")

  workspace.add_scaled(b, 1.0, ones([7, 8, 9]))
  show(workspace, "the room for three more is elsewhere, so the workspace is compressed")

  workspace.add_scaled(c, 1.0, ones([5, 6, 7, 8])) catch full {
    show(workspace, "c is refused: {full}")
  }
}

// Node 0 is a hub, joined to each other node by a spring of stiffness 1. Each of those is held to
// the ground by a spring of stiffness 3, and the hub carries a load of 15.
fn solve_hub() {
  spokes = 5
  every_node = List.filled_by(spokes + 1, node => Column(node))
  var matrix = List<SparseRow>()
  matrix.push(SparseRow.new(every_node, [F64(spokes)] + List.filled(spokes, -1.0)))
  for node in 1..=spokes { matrix.push(SparseRow.new([0, Column(node)], [-1.0, 4.0])) }

  solution = elimination.solve(matrix, [15.0] + List.filled(spokes, 0.0))
  report = solution.report
  Console.print("displacements: {solution.unknowns.map(x => x.to_fixed(3)).join(" ")}")
  Console.print("{matrix.sum(row => row.size())} entries needed a workspace of {report.needed}")
}

fn main() {
  grow_rows()
  Console.print("")
  solve_hub()
}
