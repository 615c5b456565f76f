// Stiffness matrices of a square mesh, in which each node is coupled to the eight around it.

import fillrows { Column, SparseRow }

// Row by row gives a band. Nested dissection gives less fill, in rows of very different lengths.
pub type Numbering = banded | dissected

pub fn stiffness(side: Size, unknowns_per_node: Size, numbering: Numbering) -> List<SparseRow> {
  nodes = match numbering {
    :banded => List.filled_by(side * side, node => node)
    :dissected => dissect(side, 0, side, 0, side)
  }

  var numbers = List.filled(nodes.size, 0)
  for number, node in nodes { numbers[node] = number }

  var matrix = List<SparseRow>()
  for node in nodes {
    columns = coupled(side, node)
      .map(other => numbers[other] * unknowns_per_node)
      .sorted()
      .flat_map(first => List.filled_by(unknowns_per_node, offset => Column(first + offset)))

    for _ in 0..unknowns_per_node {
      diagonal = matrix.size
      values = columns.map(column => {
        if column == diagonal { F64(9 * unknowns_per_node - 1) } else { -1.0 }
      })

      matrix.push(SparseRow.new(columns, values))
    }
  }

  matrix
}

// A node and those around it.
fn coupled(side: Size, node: Size) -> List<Int> {
  (x, y) = (node % side, node / side)
  var nodes = List<Int>()
  for other_y in max(y - 1, 0)..min(y + 2, side) {
    for other_x in max(x - 1, 0)..min(x + 2, side) { nodes.push(other_y * side + other_x) }
  }

  nodes
}

// Lists a rectangle's nodes: first each half, and then the line that separates them.
// allow(may-not-terminate): each call halves the rectangle's longer side.
pub fn dissect(side: Size, left: Int, right: Int, top: Int, bottom: Int) -> List<Int> {
  (width, height) = (right - left, bottom - top)
  if width == 0 or height == 0 { return [] }
  if width >= height {
    x = left + width / 2
    halves = dissect(side, left, x, top, bottom) + dissect(side, x + 1, right, top, bottom)
    halves + List.filled_by(height, offset => (top + offset) * side + x)
  } else {
    y = top + height / 2
    halves = dissect(side, left, right, top, y) + dissect(side, left, right, y + 1, bottom)
    halves + List.filled_by(width, offset => y * side + left + offset)
  }
}
