// Says where a row begins when it's put last, and keeps the two things that hold it further off.
//
//   | ... | last row | its reservation | the rest of the clearance | where a new row begins
//
// - A reservation is the slots that are set aside for a row that was added with an expected length.
// - The clearance is the first of the free slots at the end, once a long row has been cramped.
//   Otherwise new rows would take the slots that it had just gained, and it would be copied again
//   for its next entry.
//
// Both are slack like any other to a row that runs short, and a compression takes both back.

import ./chain { Chain }
import ./placement

// Reservations are kept apart from the spans, so that they cost other rows no memory and can all be
// taken back at once.
pub type Spacing {
  first_row: Size = 0,
  ends: List<Size> = [],  // The slot where each row's reservation ends, from `first_row` on.
  owed: Size = 0,         // The entries still to be gained before the last compression is paid for.

  // Whether the last compression came before the one before it was paid for, and either took back
  // reservations or came in a pause.
  was_early: Bool = false,
  clearance: Clearance? = none,
}

// For the sake of this row, new rows begin no sooner than `end`, if they fit there.
type Clearance { row: Size, end: Size }

pub fn Spacing.new() -> Spacing { Spacing {} }

// Where a row of this size begins if it's put last. That's beyond the last row's reservation and
// the clearance, or as far into them as its entries have to be.
pub fn start_at_end(rows: Chain, size: Size, capacity: Size) -> Size {
  wanted = max(rows.beyond_reservation(rows.last), rows.spacing.clearance_end())
  max(rows.tail_start(), min(wanted, capacity - size))
}

// This is 0 for a row that has no reservation.
pub fn Spacing.reservation_end(self, row: Size) -> Size { @ends.get(row - @first_row) else 0 }

// This is 0 if there's no clearance.
pub fn Spacing.clearance_end(self) -> Size { @clearance?.end else 0 }

// Estimates that are far too high would use up the end every few rows, and each time the whole
// workspace would be compressed. So after a compression that comes early, they're ignored for a
// while.
pub fn Spacing.is_paused(self) -> Bool { @was_early and @owed > 0 }

// Sets aside the slots up to `end` for the newest row, unless reservations are paused.
pub fn Spacing.reserve(edit self, row: Size, end: Size) {
  claim every other: Size {
    is_given = other == row and not (old self).is_paused()
    @reservation_end(other) == if is_given { end } else { (old self).reservation_end(other) }
  }

  if @is_paused() { return }
  if @ends.is_empty() { @first_row = row }
  @ends.grow_to(row - @first_row + 1, 0)
  @ends[row - @first_row] = end
}

// Takes away whatever the row has reserved from this slot on.
pub fn Spacing.cut_reservation(edit self, row: Size, slot: Size) {
  if slot < @reservation_end(row) { @ends[row - @first_row] = slot }
}

pub fn Spacing.note_gain(edit self, entries: Size) { @owed = max(0, @owed - entries) }

pub fn Spacing.note_finished(edit self, row: Size) {
  if @clearance?.row == row { @clearance = none }
}

// Brings the spacing up to date once a row that had run out of slack has been helped by this move.
pub fn note_move(
  edit rows: Chain,
  row: Size,
  choice: placement.Choice,
  capacity: Size,
  free: Size,
) {
  if choice is :compress(_) { rows.spacing.take_back(free) }

  // A next row that was slid aside has been cramped too, and the longer one needs more clearance.
  slid = if choice is :borrow(_, up) and up > 0 { rows.spans[row].next else row } else { row }
  keep_clear_for(edit rows, longer_of(rows, slid, row), capacity)
}

// Takes back every reservation and the clearance, in a workspace that has this many free slots.
fn Spacing.take_back(edit self, free: Size) {
  @was_early = @owed > 0 and (@was_early or not @ends.is_empty())
  @owed = free / 4
  @ends.clear()
  @clearance = none
}

// Copying a row that's shorter than this costs about as much as the rest of a call.
const long_row = 32

// One clearance serves all the rows that need it, and lasts as long as the longest. The others may
// then be copied once more, which that row's entries have paid for.
fn keep_clear_for(edit rows: Chain, row: Size, capacity: Size) {
  size = rows.spans[row].size
  if size < long_row { return }

  end = rows.tail_start() + placement.headroom(size, capacity - rows.tail_start())
  earlier = rows.spacing.clearance else Clearance { row, end }
  rows.spacing.clearance = Clearance {
    row: longer_of(rows, earlier.row, row),
    end: max(end, earlier.end),
  }
}

// A tie goes to the second.
fn longer_of(rows: Chain, first: Size, second: Size) -> Size {
  if rows.spans[first].size > rows.spans[second].size { first } else { second }
}
