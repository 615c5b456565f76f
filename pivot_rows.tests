import random

const column_count = 90

test "each pivot row gets the entries of the earlier ones that were applied to it" (seed: u32) {
  var rng = random.new(seed), block = PivotRows.new(), selected = List<Run>()
  var lines = List<F64>()
  percent = each(2, 30, 97)

  // The block is used twice, as it is by one panel after another.
  for width in [max_width, 1 + rng.below(max_width)] {
    var pivots = List<Pivot>(), stored = List<F64>(), wanted = List<Map<Int, F64>>()
    for step in 0..width {
      var row = Map<Int, F64>(), entries = [0.0; max_width], applied: Steps = 0
      for column in 0..column_count {
        if rng.below(100) < percent { row[column] = rng.float() }
      }

      block.add(step, row.keys().map(column => Column(column)), stored.size)
      stored.extend(row.values())
      for earlier in 0..step {
        if rng.below(4) > 0 { continue }
        applied |= Steps(1) << earlier
        entries[earlier] = rng.float()
        for column, value in wanted[earlier] {
          row.get_or_insert(column, 0.0) += entries[earlier] * value
        }
      }

      pivots.push(Pivot { member: step, present: 0, applied, right_side: 0.0, entries })
      wanted.push(row)
    }

    block.gather(pivots, stored, edit lines)
    block.apply_earlier_steps(edit lines, pivots)
    for step, row in wanted {
      select(block.segments, Steps(1) << step, edit selected)
      var found = Map<Int, F64>()
      for run in selected {
        for at in 0..run.count {
          found[run.column + at] = lines[step * block.stride + run.source + at]
        }
      }

      expect found == row and found.keys().is_sorted()
    }
  }
}
