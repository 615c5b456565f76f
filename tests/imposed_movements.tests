// A movement that's imposed by a huge number on the diagonal doesn't spoil the other unknowns.

import random

import ../elimination { solve }
import ../fixtures/answers { is_about, largest_movement }
import ../fixtures/matrices { as_numbered, matrix_of, shuffled }
import ../fixtures/structures { Equations }
import ../planning { Plan }

test "a lever follows the end that's moved, whichever equation comes first" {
  (huge, order) = (each(1e20, 1e30, 1e50), each([0, 1], [1, 0]))
  (matrix, loads) = (matrix_of([[1.0, -3.0], [-3.0, huge]]), [0.0, huge])
  solution = solve(order.map(row => matrix[row]), order.map(row => loads[row]))
  expect is_about(solution.unknowns, [3.0, 1.0], 1e-12)
}

fn frame_in_millimeters(bays: Size, storeys: Size) -> Equations {
  structures.light_frame(bays, storeys, 1000.0, true)
}

test "the first floor sways by 4.352 mm when the roof is pushed by 10" {
  var frame = frame_in_millimeters(1, 2)
  frame.impose(9, 10.0, 1e20)
  unknowns = solve(frame.matrix, frame.loads).unknowns
  expect is_about([0, 6, 9].map(at => unknowns[at]), [4.352236, 9.958727, 10.0], 1e-6)
}

test "a frame whose roof is pushed or turned moves as a planned solve says" {
  var frame = frame_in_millimeters(each(1..=10), each(1..=10))
  (from_end, movement, huge) = each((3, 10.0, 1e20), (1, 0.001, 1e30))
  frame.impose(frame.loads.size - from_end, movement, huge)
  planned = Plan.new(frame.matrix).solve(frame.matrix, frame.loads).unknowns
  expect is_about(
    solve(frame.matrix, frame.loads).unknowns,
    planned,
    1e-9 * largest_movement(planned),
  )
}

type Structure = frame_in_meters | frame_in_millimeters | plate

// Returns a structure, and a movement of a likely size for each of its unknowns.
fn draw_structure(edit rng: random.Rng, structure: Structure) -> (Equations, List<F64>) {
  if structure is :plate {
    plate = structures.mesh(2 + rng.below(7))
    return (plate, plate.loads.map(_ => 0.001))
  }

  meter = if structure is :frame_in_meters { 1.0 } else { 1000.0 }
  var frame = structures.light_frame(rng.below(8), 1 + rng.below(8), meter, true)
  if rng.below(2) == 0 { frame = frame.shuffled(3, u32(rng.below(1000))) }
  sizes = List.filled_by(frame.loads.size, at => if at % 3 == 2 { 0.001 } else { 0.01 * meter })
  (frame, sizes)
}

// The loads are worked out from the answer, so this needs no other solver.
test "whichever movements are imposed, with whatever huge numbers, every unknown is right" (
  seed: u32,
  structure: Structure,
) {
  var rng = random.new(seed)
  (sound, sizes) = draw_structure(edit rng, structure)
  wanted = sizes.map(size => size * (rng.float() - 0.5))
  loads = sound.matrix.map(row => {
    as_numbered(row.size()).sum(at => row.values[at] * wanted[row.columns[at]])
  })

  var equations = Equations { matrix: sound.matrix, loads }
  for unknown in shuffled(edit rng, wanted.size).first_items(1 + rng.below(12)) {
    equations.impose(unknown, wanted[unknown], 10.0.powi([30, 40, 50, 300][rng.below(4)]))
  }

  for order in [as_numbered(wanted.size), shuffled(edit rng, wanted.size)] {
    solution =
      solve(order.map(row => equations.matrix[row]), order.map(row => equations.loads[row]))
    for at, unknown in solution.unknowns { expect (unknown - wanted[at]).abs() <= 1e-9 * sizes[at] }
  }
}
