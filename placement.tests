// A row of 10 entries with no slack around it, in a workspace that has no free slot.
const hemmed_in = Surroundings {
  size: 10,
  before: 0,
  own: 0,
  next_size: 20,
  after_next: 0,
  last_size: 30,
  tail: 0,
  free: 0,
}

test "each choice is used up to its last slot before the next is tried" {
  around = Surroundings { ..hemmed_in, before: 2, own: 1, after_next: 3, tail: 18, free: 30 }
  expect choose(around, 1) == :stay
  expect choose(around, 6) == :borrow(2, 3)
  expect choose(around, 7) == :to_end(0)
  expect choose(around, 8) == :to_end(0)
  expect choose(around, 9) == :compress(10)
  expect choose(around, 30) == :compress(0)
  expect choose(around, 31) == :refuse
}

test "when either neighbor could lend, the slide that copies less for each slot is chosen" {
  around = Surroundings { ..hemmed_in, before: 3, after_next: 3, free: 6 }
  expect choose(around, 3) == :borrow(3, 0)
  expect choose(Surroundings { ..around, next_size: 9 }, 3) == :borrow(0, 3)
  expect choose(Surroundings { ..around, after_next: 50, free: 53 }, 3) == :borrow(0, 17)
}

test "a lender keeps at least half of its surplus" {
  expect choose(Surroundings { ..hemmed_in, before: 7, free: 7 }, 1) == :borrow(4, 0)
  expect choose(Surroundings { ..hemmed_in, after_next: 7, free: 7 }, 1) == :borrow(0, 4)
}

test "sliding a long neighbor buys slack in proportion to its length" {
  around = Surroundings { ..hemmed_in, next_size: 1000, after_next: 9000, free: 9000 }
  expect choose(around, 1) == :borrow(0, 505)
}

test "the row that was last keeps some room to grow" {
  expect choose(Surroundings { ..hemmed_in, tail: 500, free: 500 }, 1) == :to_end(19)
}

test "a long row that goes to the end has slack to borrow, in proportion to its own length" {
  around = Surroundings { ..hemmed_in, size: 1000, tail: 9000, free: 9000 }
  expect choose(around, 1) == :to_end(504)
}

test "a row that goes to the end leaves the last row as much of its reservation as it can" {
  around = Surroundings { ..hemmed_in, last_reserved: 100, tail: 500, free: 500 }
  expect choose(around, 1) == :to_end(100)
  expect choose(Surroundings { ..around, tail: 100 }, 1) == :to_end(89)
}

test share {
  10, 100, 50   => 5
  10, 100, 9    => 0
  10, 100, 5000 => 9
  0, 0, 50      => 0
}
