// The room that's set aside for rows that were added with an expected length.
//
// It's kept apart from the spans, so that it costs other rows no memory and can all be taken back
// at once.

pub type Rooms {
  first_row: Size = 0,
  ends: List<Size> = [],  // The slot where each row's room ends, from `first_row` on.
  owed: Size = 0,         // The entries still to be gained before the last compression is paid for.

  // Whether that one took back room, or came in a pause, before the one before was paid for.
  was_early: Bool = false,
}

pub fn Rooms.new() -> Rooms { Rooms {} }

// This is 0 for a row that has no room.
pub fn Rooms.end(self, row: Size) -> Size { @ends.get(row - @first_row) else 0 }

// Rows have to be given their room in the order of their numbers.
pub fn Rooms.set_aside(edit self, row: Size, end: Size) {
  claim every other: Size {
    @end(other) == if other == row { end } else { (old self).end(other) }
  }

  if @ends.is_empty() { @first_row = row }
  @ends.grow_to(row - @first_row + 1, 0)
  @ends[row - @first_row] = end
}

// Takes away whatever room the row has from this slot on.
pub fn Rooms.cut(edit self, row: Size, slot: Size) {
  if slot < @end(row) { @ends[row - @first_row] = slot }
}

// Takes back all the room, for a compression of a workspace that has this many free slots.
pub fn Rooms.take_back(edit self, free: Size) {
  @was_early = @owed > 0 and (@was_early or not @ends.is_empty())
  @owed = free / 4
  @ends.clear()
}

pub fn Rooms.note_gain(edit self, entries: Size) { @owed = max(0, @owed - entries) }

// Estimates that are far too high would use up the end every few rows, and each time the whole
// workspace would be compressed. So after a compression that comes early, they're ignored for a
// while.
pub fn Rooms.is_paused(self) -> Bool { @was_early and @owed > 0 }
