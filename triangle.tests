import ./panel { max_width }

fn pivot_of(present: Steps, given: [F64], right_side: F64) -> Pivot {
  var entries = [0.0; max_width]
  entries[..given.size].copy_from(given)
  Pivot { member: 0, present, applied: 0, right_side, entries }
}

// The first panel has two columns. The 9s are in places where no entry exists.
//
//   2 1 . 1
//   . 4 2 .
//   . . 1 .
//   . . . 2
fn solved(right_side: [F64; 4]) -> List<F64>? {
  var triangle = Triangle.new(4)
  triangle.add_panel(
    [
      pivot_of(0b1011, [2.0, 1.0, 9.0, 9.0], right_side[0]),
      pivot_of(0b11, [9.0, 4.0], right_side[1]),
    ],
    [Segment { column: 2, count: 1, steps: 0b10 }, Segment { column: 3, count: 1, steps: 0b01 }],
    [9.0, 1.0, 9.0, 2.0, 9.0, 9.0],
    3,
  )

  triangle.add_panel([pivot_of(0b01, [1.0, 9.0], right_side[2])], [], [], 0)
  triangle.add_row(2.0, SparseRow.empty(), right_side[3])
  expect triangle.entries == 7
  triangle.substitute_back()
}

test "only the entries that exist are kept and used" {
  expect solved([8.0, 14.0, 3.0, 8.0]) == [1.0, 2.0, 3.0, 4.0]
}

test "substitution gives no answer if an unknown overflows" {
  expect solved([0.0, -1e308, 1e308, 0.0]) is none
}

test "an unknown that's zero is an answer like any other" {
  expect solved([-0.0, 0.0, 0.0, 0.0]) == [0.0, 0.0, 0.0, 0.0]
  expect solved([-0.0, 4.0, -0.0, -0.0]) == [-0.5, 1.0, 0.0, 0.0]
}
