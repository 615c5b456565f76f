// The stiffness equations of two structures, assembled as a caller would: a member or an element at
// a time, into rows of a workspace that begin empty.

import random

import fillrows { Column, SparseRow, Workspace }

import ./grid

pub data Equations { matrix: List<SparseRow>, loads: List<F64> }

const steel_modulus = 200e9  // In pascals.

// These are in newtons and meters.
type Section { area: F64, inertia: F64 }
type Design { modulus: F64, beam: Section, post: Section, floor_load: F64 }

const office = Design {
  modulus: steel_modulus,
  beam: Section { area: 0.008, inertia: 3e-4 },
  post: Section { area: 0.02, inertia: 6e-4 },
  floor_load: -120e3,
}

const light_section = Section { area: 8.4e-3, inertia: 2.3e-4 }
const light = Design { modulus: 210e9, beam: light_section, post: light_section, floor_load: 0.0 }

// A steel plane frame with fixed feet, under wind and floor loads. Each joint can move in two
// directions and turn, and the joints are numbered storey by storey. `meter` is a meter in the unit
// of length. In meters the pivots are on the diagonal, and in millimeters many aren't.
pub fn frame(bays: Size, storeys: Size, meter: F64 = 1.0) -> Equations {
  assemble_frame(bays, storeys, meter, 0, office)
}

// The same frame with no supports. Its feet are joints too, and come first.
pub fn free_frame(bays: Size, storeys: Size) -> Equations {
  assemble_frame(bays, storeys, 1.0, bays + 1, office)
}

// A frame whose members are all alike, under wind alone. Without supports, its feet are joints too.
pub fn light_frame(bays: Size, storeys: Size, meter: F64, has_supports: Bool) -> Equations {
  assemble_frame(bays, storeys, meter, if has_supports { 0 } else { bays + 1 }, light)
}

// Deals out the nodes' numbers at random, as a mesher might. A node's unknowns stay together.
pub fn Equations.shuffled(self, per_node: Size, seed: u32) -> Equations {
  var rng = random.new(seed), nodes = List.filled_by(@loads.size / per_node, node => node)
  rng.shuffle(edit nodes)
  was = List.filled_by(@loads.size, at => nodes[at / per_node] * per_node + at % per_node)
  var now = List.filled(was.size, Column(0))
  for number, unknown in was { now[unknown] = Column(number) }

  matrix = was.map(unknown => {
    row = @matrix[unknown]
    rising = row.columns.sorted_indexes((a, b) => now[a] < now[b])
    SparseRow.new(rising.map(at => now[row.columns[at]]), rising.map(at => row.values[at]))
  })

  Equations { matrix, loads: was.map(unknown => @loads[unknown]) }
}

// Holds these unknowns at zero, by stored zeros over their rows and columns and 1 on their
// diagonal.
pub fn Equations.hold(edit self, is_held: fn(Int) -> Bool) {
  for row, edit entries in @matrix {
    var values = copy entries.values
    for at, column in entries.columns {
      if is_held(row) or is_held(column) {
        values[at] = if column == row { 1.0 } else { 0.0 }
      }
    }

    entries = SparseRow.new(copy entries.columns, values)
    if is_held(row) { @loads[row] = 0.0 }
  }
}

// Imposes a movement in the textbook way: a huge number on the unknown's diagonal, and that number
// times the movement as its load.
pub fn Equations.impose(edit self, unknown: Size, movement: F64, huge: F64) {
  edit entries = @matrix[unknown]
  var values = copy entries.values
  values[entries.columns.find(Column(unknown)) else panic("its diagonal is stored")] = huge
  entries = SparseRow.new(copy entries.columns, values)
  @loads[unknown] = huge * movement
}

// `feet` is the number of joints that come before the first storey's.
fn assemble_frame(bays: Size, storeys: Size, meter: F64, feet: Size, design: Design) -> Equations {
  (modulus, area, inertia) = (design.modulus / meter.powi(2), meter.powi(2), meter.powi(4))
  beam = member(modulus, design.beam.area * area, design.beam.inertia * inertia, 6.0 * meter)
  post =
    upright(member(modulus, design.post.area * area, design.post.inertia * inertia, 3.5 * meter))

  width = bays + 1
  joints = feet + width * storeys
  var workspace = empty_rows(3 * joints, 12), loads = List.filled(3 * joints, 0.0)
  for joint in feet..joints {
    add_element(edit workspace, post, [joint - width, joint], 3)
    if joint % width > 0 { add_element(edit workspace, beam, [joint - 1, joint], 3) }
    if joint % width == 0 { loads[3 * joint] = 10e3 }
    loads[3 * joint + 1] = design.floor_load
  }

  Equations { matrix: finish_rows(edit workspace, loads.size), loads }
}

// A square steel plate in plane stress, held by springs along one edge and loaded along the other.
// Each node can move in two directions, and the nodes are numbered by nested dissection.
pub fn mesh(side: Size) -> Equations {
  var numbers = List.filled(side * side, 0)
  for number, node in grid.dissect(side, 0, side, 0, side) { numbers[node] = number }

  element = square_element(0.01, 0.3)
  var workspace = empty_rows(2 * numbers.size, 22), loads = List.filled(2 * numbers.size, 0.0)
  for y in 0..side - 1 {
    for x in 0..side - 1 {
      corner = y * side + x
      corners = [corner, corner + 1, corner + side + 1, corner + side]
      add_element(edit workspace, element, corners.map(node => numbers[node]), 2)
    }
  }

  for x in 0..side {
    add_element(edit workspace, [1e12, 0.0, 0.0, 1e12], [numbers[x]], 2)
    loads[2 * numbers[numbers.size - 1 - x]] = 1e3
  }

  Equations { matrix: finish_rows(edit workspace, loads.size), loads }
}

fn empty_rows(count: Size, slots_for_each: Size) -> Workspace {
  var workspace = Workspace.new(count * slots_for_each)
  for _ in 0..count { _ = workspace.add_row(SparseRow.empty()) }
  workspace
}

fn finish_rows(edit workspace: Workspace, count: Size) -> List<SparseRow> {
  List.filled_by(count, row => workspace.finish(row))
}

// Adds a square matrix, apart from its zeros, to the rows of its nodes. A negative node is fixed.
fn add_element(edit workspace: Workspace, stiffness: [F64], nodes: [Int], per_node: Size) {
  size = nodes.size * per_node
  unknowns = List.filled_by(size, at => nodes[at / per_node] * per_node + at % per_node)
  rising = unknowns.sorted_indexes((a, b) => a < b).filter(at => unknowns[at] >= 0)
  for row in rising {
    entries = stiffness.chunk(row, size)
    kept = rising.filter(at => entries[at] != 0.0)
    added = SparseRow.new(kept.map(at => Column(unknowns[at])), kept.map(at => entries[at]))
    workspace.add_scaled(unknowns[row], 1.0, added)
  }
}

// The stiffness of a level member, for the two movements and the turn at each of its ends.
fn member(modulus: F64, area: F64, inertia: F64, length: F64) -> List<F64> {
  axial = modulus * area / length
  turn = 2.0 * modulus * inertia / length
  mixed = 3.0 * turn / length
  shear = 2.0 * mixed / length
  rows: List<List<F64>> = [
    [axial, 0.0, 0.0, -axial, 0.0, 0.0],
    [0.0, shear, mixed, 0.0, -shear, mixed],
    [0.0, mixed, 2.0 * turn, 0.0, -mixed, turn],
    [-axial, 0.0, 0.0, axial, 0.0, 0.0],
    [0.0, -shear, -mixed, 0.0, shear, -mixed],
    [0.0, mixed, turn, 0.0, -mixed, 2.0 * turn],
  ]

  rows.flatten()
}

// Turns a level member through a right angle.
fn upright(level: [F64]) -> List<F64> {
  (was, sign) = ([1, 0, 2, 4, 3, 5], [-1.0, 1.0, 1.0, -1.0, 1.0, 1.0])
  List.filled_by(36, at => sign[at / 6] * sign[at % 6] * level[6 * was[at / 6] + was[at % 6]])
}

// The stiffness of a bilinear square, whose corners go counterclockwise from the lower left.
fn square_element(thickness: F64, poisson: F64) -> List<F64> {
  scale = steel_modulus * thickness / (1.0 - poisson * poisson)
  shear = (1.0 - poisson) / 2.0
  (xs, ys) = ([-1.0, 1.0, 1.0, -1.0], [-1.0, -1.0, 1.0, 1.0])
  List.filled_by(64, at => {
    (row, column) = (at / 8, at % 8)
    (a, b) = (row / 2, column / 2)
    along_x = xs[a] * xs[b] * (3.0 + ys[a] * ys[b]) / 12.0
    along_y = ys[a] * ys[b] * (3.0 + xs[a] * xs[b]) / 12.0
    scale * match (row % 2, column % 2) {
      (0, 0) => along_x + shear * along_y
      (1, 1) => along_y + shear * along_x
      (0, _) => (poisson * xs[a] * ys[b] + shear * ys[a] * xs[b]) / 4.0
      else => (poisson * ys[a] * xs[b] + shear * xs[a] * ys[b]) / 4.0
    }
  })
}
