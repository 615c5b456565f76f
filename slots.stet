// The memory of a workspace. Columns and values are kept apart, which needs 12 bytes for an entry
// where a record would need 16, and lets a search read the columns alone.

import ./sparse_row { Column }

pub data Slots { columns: List<Column>, values: List<F64> }

pub fn Slots.new(capacity: Size) -> Slots {
  Slots { columns: List.filled(capacity, Column(0)), values: List.filled(capacity, 0.0) }
}

// Copies `count` entries to another place, which may overlap where they are.
pub fn Slots.move(edit self, from: Size, to: Size, count: Size) {
  require max(from, to) + count <= min(@columns.size, @values.size)

  claim @columns[to..to + count] == (old @columns)[from..from + count]
  claim identical(@values[to..to + count], (old @values)[from..from + count])

  claim @columns[..to] == (old @columns)[..to]
  claim @columns[to + count..] == (old @columns)[to + count..]
  claim identical(@values[..to], (old @values)[..to])
  claim identical(@values[to + count..], (old @values)[to + count..])

  if from == to { return }
  @columns.copy_items(from, to, count)
  @values.copy_items(from, to, count)
}

// Whether the slots before `from`, and those from `to` on, hold what they did in `was`.
pub spec fn Slots.is_same_outside(self, was: Slots, from: Int, to: Int) -> Bool {
  @columns.size == was.columns.size
    and @values.size == was.values.size
    and (every slot in 0..@columns.size {
      from <= slot < to or @columns[slot] == was.columns[slot]
    })
    and every slot in 0..@values.size {
      from <= slot < to or identical(@values[slot], was.values[slot])
    }
}
