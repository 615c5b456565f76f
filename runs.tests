import random

const width = 120

// Alternates stretches of columns that are in and out, each up to `longest` long.
fn random_columns(edit rng: random.Rng, longest: Int) -> List<Column> {
  var columns = List<Column>(), column = rng.below(3)
  while column < width {
    end = column + 1 + rng.below(longest)
    for included in column..end { columns.push(Column(included)) }
    column = end + 1 + rng.below(longest)
  }

  columns
}

test "a run's length is what a scan finds" (seed: u32) {
  var rng = random.new(seed)
  columns = random_columns(edit rng, each(2, 40))
  for from in 0..columns.size {
    var length = 1
    while columns.get(from + length) == Column(columns[from] + length) { length += 1 }
    for most in [1, 2, 7, 1000] { expect length_at(columns, from, most) == min(length, most) }
  }
}

test "a plan leaves a row with the columns of both, and puts each source in its column" (
  seed: u32,
) {
  var rng = random.new(seed)
  row = random_columns(edit rng, each(1, 5, 40))
  buffer = random_columns(edit rng, each(1, 5, 40))

  // The update has most of the buffer's columns.
  var runs = List<Run>(), added = List<Column>(), source = 0
  while source < buffer.size {
    count = length_at(buffer, source, 1 + rng.below(30))
    if rng.below(4) > 0 {
      runs.push(Run { column: buffer[source], count, source })
      added.extend(buffer[source..source + count])
    }

    source += count
  }

  var gaps = List<Gap>(), overlaps = List<Overlap>(), columns = copy row
  fill = plan(row, runs, edit gaps, edit overlaps)
  expect check_fit(gaps, row, fill)
  columns.grow_by(fill, 0)
  open_gaps(edit columns, gaps, fill, own_column)

  expect columns == Set.of(row + added).keys().sorted()
  expect overlaps.flat_map(part => copy columns[part.target..part.target + part.count]) == added
  expect overlaps.flat_map(part => copy buffer[part.source..part.source + part.count]) == added
}

test "gaps that would put a row out of order don't pass the check" {
  good = Gap { column: 3, count: 2, target: 1 }
  expect check_fit([good], [2, 5, 9], 2)

  expect not check_fit([good], [2, 5, 9], 3)
  expect not check_fit([Gap { ..good, column: each(2, 4) }], [2, 5, 9], 2)
  expect not check_fit([Gap { ..good, target: each(0, 2, 4) }], [2, 5, 9], 2)
  expect not check_fit([good, Gap { column: 4, count: 1, target: 3 }], [2, 5, 9], 3)
  expect not check_fit([Gap { column: 0xffff_ffff, count: 2, target: 3 }], [2, 5, 9], 2)
}
