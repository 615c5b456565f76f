// A structure that can move without straining is refused, and one that's held is solved.

import fillrows { SparseRow }

import ../bench/structures
import ../elimination { solve }
import ../test/hub

// Two springs in a line, of stiffness 0.1 and 0.3. The first row says how their first end is held.
fn two_springs(first_row: SparseRow) -> List<SparseRow> {
  [first_row, SparseRow.new([0, 1, 2], [-0.1, 0.4, -0.3]), SparseRow.new([1, 2], [-0.3, 0.3])]
}

test "two springs with no support are refused, loaded or not" {
  free = two_springs(SparseRow.new([0, 1], [0.1, -0.1]))
  expect solve(free, [0.0, 0.0, each(1.0, 0.0)]) fails :singular(2)
}

test "they're solved if a very stiff spring holds them, or an equation of its own" {
  (support, first) =
    each((SparseRow.new([0, 1], [1e20, -0.1]), 1e-20), (SparseRow.new([0], [1.0]), 0.0))
  unknowns = solve(two_springs(support), [0.0, 0.0, 1.0]).unknowns
  for at, wanted in [first, 10.0, 40.0 / 3.0] {
    expect (unknowns[at] - wanted).abs() <= 1e-14 * wanted
  }
}

test "a frame that has no supports, or can slide sideways, is refused at its last joint" {
  (bays, storeys) = each((3, 5), (30, 40))
  var frame = structures.free_frame(bays, storeys)
  if each(false, true) {
    frame.hold(unknown => unknown < 3 * (bays + 1) and unknown % 3 == 1)
  }

  expect solve(frame.matrix, frame.loads) fails :singular(column)
    and frame.loads.size - 3 <= column < frame.loads.size
}

// The digest covers every bit of the unknowns.
test "with its base fixed, the frame is solved" {
  var frame = structures.free_frame(30, 40)
  frame.hold(unknown => unknown < 3 * 31)
  expect hub.outcome_of(() => solve(frame.matrix, frame.loads))
    == "unknowns 14057363609872594762, needed 40250"
}
