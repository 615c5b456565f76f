// A movement that's imposed by a huge number on the diagonal doesn't spoil the other unknowns.

import ../bench/structures { Equations }
import ../elimination { solve }
import ../planning { Plan }
import ./plans { matrix_of }

fn expect_close(unknowns: [F64], wanted: [F64], limit: F64) {
  expect unknowns.size == wanted.size
  for at, unknown in unknowns { expect (unknown - wanted[at]).abs() <= limit }
}

fn largest(numbers: [F64]) -> F64 { numbers.map(number => number.abs()).max() else 0.0 }

test "a lever follows the end that's moved, whichever equation comes first" {
  (huge, order) = (each(1e20, 1e30, 1e50), each([0, 1], [1, 0]))
  (matrix, loads) = (matrix_of([[1.0, -3.0], [-3.0, huge]]), [0.0, huge])
  solution = solve(order.map(row => matrix[row]), order.map(row => loads[row]))
  expect_close(solution.unknowns, [3.0, 1.0], 1e-12)
}

fn frame_in_millimeters(bays: Size, storeys: Size) -> Equations {
  structures.light_frame(bays, storeys, 1000.0, true)
}

test "the first floor sways by 4.352 mm when the roof is pushed by 10" {
  var frame = frame_in_millimeters(1, 2)
  frame.impose(9, 10.0, 1e20)
  unknowns = solve(frame.matrix, frame.loads).unknowns
  expect_close([0, 6, 9].map(at => unknowns[at]), [4.352236, 9.958727, 10.0], 1e-6)
}

test "a frame whose roof is pushed or turned moves as a planned solve says" {
  var frame = frame_in_millimeters(each(1..=10), each(1..=10))
  (from_end, movement, huge) = each((3, 10.0, 1e20), (1, 0.001, 1e30))
  frame.impose(frame.loads.size - from_end, movement, huge)
  planned = Plan.new(frame.matrix).solve(frame.matrix, frame.loads).unknowns
  expect_close(solve(frame.matrix, frame.loads).unknowns, planned, 1e-9 * largest(planned))
}
