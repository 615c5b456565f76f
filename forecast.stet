// Says what eliminating a whole pattern on its diagonal would take, without doing it. The time goes
// by the pattern's entries, however large the factor is. Rows and columns are named by their
// places.

import ./numbering { Numbering }
import ./pattern { Pattern }

pub data Forecast { factor_size: Size, capacity: Size }

pub fn Forecast.of(pattern: Pattern, numbering: Numbering) -> Forecast {
  parents = parents_of(pattern, numbering)
  sizes = row_sizes(pattern, numbering, parents)

  // Without slots to spare, a workspace that stays full would be compressed every few entries.
  most = most_entries(pattern, numbering, parents, sizes)
  Forecast { factor_size: sizes.sum(), capacity: most + most / 4 }
}

// An order with the same factor, in which each part of the structure is finished before the next is
// begun. Rows with the same columns then come together, as panels need, and few wait half done.
pub fn grouped(pattern: Pattern, numbering: Numbering) -> List<Int> {
  postorder(parents_of(pattern, numbering)).map(row => numbering.order[row])
}

// Visits the row's columns, in no useful order.
inline fn each_column(pattern: Pattern, numbering: Numbering, row: Size, visit: fn(Size)) {
  for unknown in pattern.rows[numbering.order[row]] { visit(numbering.places[unknown]) }
}

// The elimination tree. A row's parent is its first column in the factor after the diagonal, and
// gains all of its others. Rows that have none share a root, which is one past the last row.
fn parents_of(pattern: Pattern, numbering: Numbering) -> List<Size> {
  root = pattern.size()
  var parents = List.filled<Size>(root, root), shortcuts = List.filled<Size>(root, root)
  for row in 0..root {
    each_column(pattern, numbering, row, column => {
      var at = column
      while at < row {
        next = replace(edit shortcuts[at], row)
        if next == root { parents[at] = row }
        at = next
      }
    })
  }

  parents
}

// Lists the rows so that each comes right after all of its descendants. Of the parts that meet at a
// row, the largest goes first. A small part that went ahead of it would fill in a hub's row beyond
// all of the large one's columns, and that long row would shift for each such part.
fn postorder(parents: [Size]) -> List<Size> {
  var counts = List.filled(parents.size + 1, 1)
  for row, parent in parents { counts[parent] += counts[row] }

  var rows = List.filled_by<Size>(parents.size, row => row)
  rows.sort_by_int(row => -counts[row])

  // Where each row's part starts: first within its parent's part, and then within the whole list.
  var starts = List.filled(parents.size + 1, 0), taken = List.filled(parents.size + 1, 0)
  for row in rows {
    starts[row] = taken[parents[row]]
    taken[parents[row]] += counts[row]
  }

  for row, parent in reverse parents {
    starts[row] += starts[parent]
    rows[starts[row] + counts[row] - 1] = row
  }

  rows
}

// The size of each row of the factor, by the method of Gilbert, Ng and Peyton. The rows that end up
// with a column are those on the paths up to its diagonal from the rows that begin with it. So a
// row counts 1 for each path that starts there, and -1 for each that joins another or has just
// ended, and its size is the total of itself and its descendants.
fn row_sizes(pattern: Pattern, numbering: Numbering, parents: [Size]) -> List<Int> {
  var sizes = List.filled(parents.size + 1, 0), latest = List.filled<Size?>(parents.size, none)
  var above = List.filled_by<Size>(parents.size + 1, row => row)
  for row in postorder(parents) {
    each_column(pattern, numbering, row, column => {
      if column < row { return }
      sizes[row] += 1
      if replace(edit latest[column], row) is some(earlier) {
        sizes[first_unfinished(edit above, earlier)] -= 1
      }
    })

    sizes[parents[row]] -= 1
    above[row] = parents[row]
  }

  for row, parent in parents { sizes[parent] += sizes[row] }
  sizes.truncate(parents.size)
  sizes
}

// Climbs to the first row that has nothing above it yet, and halves the path on the way.
fn first_unfinished(edit above: [Size], from: Size) -> Size {
  var row = from
  while above[row] != row {
    above[row] = above[above[row]]
    row = above[row]
  }

  row
}

// After each column, the unfinished rows have two limits on their entries, and the lower one
// counts:
// - Each is in the pattern, or in the square block that an earlier row filled in. That block is
//   left out once the row's parent is eliminated, since the parent's covers what remains of it.
// - Each is in the rest of the factor, or its mirror image. That's the closer limit where many
//   blocks overlap, as they do over a few unknowns that are tied to all the others.
fn most_entries(pattern: Pattern, numbering: Numbering, parents: [Size], sizes: [Int]) -> Size {
  var in_pattern = pattern.rows.sum(columns => columns.size), most = in_pattern
  var in_factor = sizes.sum(size => 2 * size - 1)
  var in_blocks = 0, in_children = List.filled(parents.size + 1, 0)
  for row, size in sizes {
    each_column(pattern, numbering, row, column => {
      in_pattern -= if column > row { 2 } else if column == row { 1 } else { 0 }
    })

    block = (size - 1) * (size - 2)  // This leaves out its diagonal, which the pattern has.
    in_blocks += block - in_children[row]
    in_children[parents[row]] += block
    in_factor -= 2 * size - 1
    most = max(most, min(in_pattern + in_blocks, in_factor))
  }

  most
}
