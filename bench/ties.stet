// Equations that only a structure's ties decide. A tie is -1 in both places, a diagonal entry is
// its row's number of entries, and the loads are the rows' sums, so every unknown is 1.

import fillrows { Column, SparseRow }

import ./structures { Equations }

pub type Tie = (Int, Int)

// A joint's unknowns are tied to each other, and to all those of the joints that it's tied to.
pub fn equations(joints: Size, per_joint: Size, ties: [Tie]) -> Equations {
  var neighbors = List.filled_by<List<Int>>(joints, joint => [joint])
  for (a, b) in ties {
    neighbors[a].push(b)
    neighbors[b].push(a)
  }

  var matrix = List<SparseRow>()
  for edit near in neighbors {
    near.sort()
    near.dedup()
    size = near.size * per_joint
    columns = List.filled_by(size, at => Column(near[at / per_joint] * per_joint + at % per_joint))
    for _ in 0..per_joint {
      values = columns.map(column => if column == matrix.size { F64(size) } else { -1.0 })
      matrix.push(SparseRow.new(copy columns, values))
    }
  }

  Equations { loads: matrix.map(row => row.values.sum()), matrix }
}

pub fn are_ones(unknowns: [F64]) -> Bool { unknowns.all(unknown => (unknown - 1.0).abs() < 1e-9) }

// Joint 0 is a hub. The hangers' middles come next, and then the chain that they hold.
pub fn hung_chain(links: Size, per_joint: Size) -> Equations {
  var ties = List<Tie>()
  for hanger in 1..=links {
    link = links + hanger
    ties.extend([(0, hanger), (hanger, link)])
    if hanger < links { ties.push((link, link + 1)) }
  }

  equations(2 * links + 1, per_joint, ties)
}

// The ties of a grid that's numbered across its width.
pub fn grid(width: Size, length: Size) -> List<Tie> {
  var ties = List<Tie>()
  for joint in 0..width * length {
    if joint % width > 0 { ties.push((joint - 1, joint)) }
    if joint >= width { ties.push((joint - width, joint)) }
  }

  ties
}

// The last unknown is a hub, which is tied to one long edge of a grid.
pub fn grid_with_hub(width: Size, length: Size) -> Equations {
  hub = width * length
  equations(hub + 1, 1, grid(width, length) + List.filled_by<Tie>(length, at => (at * width, hub)))
}

// Each bay has these ties, counting from its own first unknown, as far as the strip goes.
pub fn strip(bays: Size, per_bay: Size, in_bay: [Tie]) -> Equations {
  size = bays * per_bay
  var ties = List<Tie>()
  for first in 0..size by per_bay {
    for (a, b) in in_bay {
      if first + max(a, b) < size { ties.push((first + a, first + b)) }
    }
  }

  equations(size, 1, ties)
}

// In some orders, this fills in about as fast as its rows are finished.
pub fn braced_strip(bays: Size) -> Equations {
  strip(bays, 5, [(0, 1), (0, 2), (0, 4), (2, 3), (2, 4), (0, 9), (1, 8), (3, 7), (4, 6)])
}
