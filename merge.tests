import random

const width = 100

// Picks each column with the same chance.
fn random_row(edit rng: random.Rng, percent: Int) -> SparseRow {
  var columns = List<Column>()
  for column in 0..width {
    if rng.below(100) < percent { columns.push(Column(column)) }
  }

  SparseRow.new(columns, List.filled_by(columns.size, _ => rng.float()))
}

// Nearly full rows share runs of several blocks, which end at every offset within a block.
test "merging long rows gives exactly what a Map does" (seed: u32) {
  var rng = random.new(seed)
  target = random_row(edit rng, each(3, 50, 95, 100))
  added = random_row(edit rng, each(3, 50, 95, 100))

  var wanted = Map<Column, F64>()
  for at, column in target.columns { wanted[column] = target.values[at] }
  for at, column in added.columns { wanted.get_or_insert(column, 0.0) += 0.7 * added.values[at] }

  var columns = copy target.columns, values = copy target.values, fills = List<Fill>()
  update_shared(columns, edit values, 0.7, added, edit fills)
  expect count_fills(columns, added.columns) == fills.size
  columns.grow_by(fills.size, 0)
  values.grow_by(fills.size, 0.0)
  insert_fills(edit columns, edit values, 0.7, added, fills)

  expect columns == wanted.keys().sorted()
  expect values == columns.map(column => wanted[column])
}

test "seek agrees with a scan" {
  columns = List.filled_by(each(0..20), at => Column(2 * at + 1))
  for from in 0..=columns.size {
    for column in 0..42 {
      skipped = columns[from..].count(stored => stored < column)
      expect seek(columns, from, Column(column)) == from + skipped
    }
  }
}
