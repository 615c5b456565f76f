// The room that's set aside for rows that were added with an expected length.
//
// It's kept apart from the spans, so that it costs other rows no memory and can all be taken back
// at once.

// Holds the slot where each row's room ends, for the rows from `first_row` on.
pub type Rooms { first_row: Size = 0, ends: List<Size> = [] }

pub fn Rooms.new() -> Rooms { Rooms {} }

// This is 0 for a row that has no room.
pub fn Rooms.end(self, row: Size) -> Size { @ends.get(row - @first_row) else 0 }

// Rows have to be given their room in the order of their numbers.
pub fn Rooms.set_aside(edit self, row: Size, end: Size) {
  if @ends.is_empty() { @first_row = row }
  @ends.grow_to(row - @first_row + 1, 0)
  @ends[row - @first_row] = end
}

// Takes away whatever room the row has from this slot on.
pub fn Rooms.cut(edit self, row: Size, slot: Size) {
  if slot < @end(row) { @ends[row - @first_row] = slot }
}

pub fn Rooms.clear(edit self) { @ends.clear() }
