// Decides which empty rows give up their places, for a growing row, a new row or a compression.
//
// An empty row holds no slot, but while it's linked it splits the free slots around it in two. So
// it's unlinked once it's in the way, and is linked last when it grows itself. Leaving it linked
// would cost a walk over the same rows each time.

part of chain

// An empty row that has a reservation stays unless its slots are needed, or a single low estimate
// would cost every row that's still empty its reservation.
fn Chain.gives_way(self, row: Size, is_needed: Bool) -> Bool {
  @spans[row].size == 0 and (is_needed or @spacing.reservation_end(row) <= @spans[row].start)
}

// Uncovers the free slots that a row could use for `extra` more entries, in the order that it would
// try them.
pub fn Chain.make_way_for_growth(edit self, row: Size, extra: Size, capacity: Size) {
  proved require @links(row) and @ends_by(none, capacity)

  claim @has_same_slots(old self, row) and @ends_by(none, capacity)
  claim @hides_nothing(row, extra, capacity)

  (size, end) = (@spans[row].size, @spans[row].end() + extra)
  @uncover_own_slack(row, end, capacity)

  // A slide copies the row, so it should gain slots in proportion to that.
  wanted_nearby = if end <= @ceiling(row, capacity) { 0 } else { extra + size / 2 }
  @uncover_neighbors_slack(row, wanted_nearby, capacity)

  wanted_at_end = if extra <= @nearby(row, capacity) { 0 } else { size + extra }
  @uncover_tail(row, wanted_at_end, capacity)
}

// Gets the empty rows that follow this one out of its way, as far as `end`.
fn Chain.uncover_own_slack(edit self, row: Size, end: Size, capacity: Size) {
  proved require @links(row) and @ends_by(none, capacity)

  claim @has_same_slots(old self, row) and @ends_by(none, capacity)
  claim end <= @ceiling(row, capacity) or not @is_empty(@spans[row].next)

  while @spans[row].next is some(next) and @gives_way(next, @ceiling(next, capacity) <= end) {
    invariant @has_same_slots(old self, row) and @ends_by(none, capacity)

    @unlink(next)
  }

  // One that's still there just begins later, with a smaller reservation.
  if @spans[row].next is some(next) and @spans[next].size == 0 and @spans[next].start < end {
    @place(next, end, 0)
  }
}

// Unlinks the empty rows before this one and after its next neighbor, to have `wanted` slots
// nearby.
fn Chain.uncover_neighbors_slack(edit self, row: Size, wanted: Size, capacity: Size) {
  proved require @links(row) and @ends_by(none, capacity)

  claim @has_same_slots(old self, row) and @ends_by(none, capacity)
  claim @has_no_less_than(old self, row, capacity)
  claim @nearby(row, capacity) >= wanted or @is_empty(@spans[row].next) or @has_solid_neighbors(row)

  while @spans[row].previous is some(previous)
      and @gives_way(previous, @nearby(row, capacity) < wanted) {
    invariant @has_same_slots(old self, row) and @ends_by(none, capacity)
    invariant @has_no_less_than(old self, row, capacity)

    @unlink(previous)
  }

  while @spans[row].next is some(next)
      and @spans[next].next is some(after)
      and @gives_way(after, @nearby(row, capacity) < wanted) {
    invariant @has_same_slots(old self, row) and @ends_by(none, capacity)
    invariant @has_no_less_than(old self, row, capacity)
    invariant @nearby(row, capacity) >= wanted or not @is_empty(@spans[row].previous)

    @unlink(after)
  }
}

// Unlinks the empty rows at the end, other than this one, to have `wanted` slots there.
fn Chain.uncover_tail(edit self, row: Size, wanted: Size, capacity: Size) {
  proved require @links(row) and @ends_by(none, capacity)

  claim @has_same_slots(old self, row) and @ends_by(none, capacity)
  claim @has_no_less_than(old self, row, capacity)
  claim not (old self).has_solid_neighbors(row) or @has_solid_neighbors(row)
  claim @last == row or not @is_empty(@last) or @tail_start() + wanted <= capacity

  while @last is some(last)
      and last != row
      and @gives_way(last, capacity - @tail_start() < wanted) {
    invariant @has_same_slots(old self, row) and @ends_by(none, capacity)
    invariant @has_no_less_than(old self, row, capacity)
    invariant not (old self).has_solid_neighbors(row) or @has_solid_neighbors(row)

    @unlink(last)
  }
}

// A linked row's slack, and that of both of its neighbors.
fn Chain.nearby(self, row: Size, capacity: Size) -> Int {
  next = @spans[row].next else return capacity - @floor(row) - @spans[row].size
  @ceiling(next, capacity) - @floor(row) - @spans[row].size - @spans[next].size
}

// Unlinks the empty rows at the end that begin beyond this slot, so that a new row can begin there.
pub fn Chain.make_way_for_new_row(edit self, slot: Size) {
  claim @is_same_up_to(old self, slot)
  claim @last is not some(last) or @spans[last].size > 0 or @spans[last].start <= slot
  claim if (old self).tail_start() <= slot { identical(self, old self) }

  while @last is some(last) and @spans[last].size == 0 and @spans[last].start > slot {
    invariant @is_same_up_to(old self, slot)

    @unlink(last)
  }
}

// Unlinks the empty rows that a compression has packed, from `first` on, apart from `kept`.
// Otherwise each compression would pass over them again.
pub fn Chain.drop_packed_empty_rows(edit self, first: Size, kept: Size) {
  proved require @links(kept)

  claim @has_same_slots(old self, kept) and @has_same_ranks(old self)
  claim every row, span in @spans {
    not span.is_linked or span.start == (old self).spans[row].start
  }

  var cursor: Size? = first
  while cursor is some(row) {
    invariant every other, span in @spans {
      not span.is_linked or span.start == (old self).spans[other].start
    }

    cursor = @spans[row].next
    if row != kept and @spans[row].size == 0 { @unlink(row) }
  }
}
