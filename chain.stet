// Says where each row is, and links the rows in storage order. This moves no entries.
//
// Slack isn't recorded anywhere. It's whatever lies between one row's end and the next one's start,
// so a row that leaves gives its space to its neighbors just by being unlinked. A row's room is the
// part of its slack that other rows keep out of while they can. One that does begin there cuts it
// short.

part proofs/chain

import ./rooms { Rooms }

pub data Span {
  start: Size = 0,
  size: Size = 0,
  previous: Size? = none,
  next: Size? = none,
  is_linked: Bool = false,
  has_grown: Bool = false,
  is_finished: Bool = false,
  rank: ProofOnly<Rank> = proof_only(Rank { value: 0 }),
}

// Ranks rise along the chain. Starts wouldn't do for that, since empty rows can share one.
pub spec data Rank { value: Int }

pub fn Span.end(self) -> Size { @start + @size }

pub spec fn Span.precedes(self, other: Span) -> Bool {
  @is_linked and other.is_linked and @rank.value < other.rank.value
}

// For the sake of this row, new rows begin no sooner than `end`, if they fit there.
type Clearance { row: Size, end: Size }

pub type Chain {
  pub readonly spans: List<Span> = [],  // By row number.
  pub readonly first: Size? = none,
  pub readonly last: Size? = none,
  pub readonly grown_rows: Size = 0,
  pub rooms: Rooms = Rooms.new(),
  clearance: Clearance? = none,
}
  // No two rows overlap.
  claim every a in 0..@spans.size {
    every b in 0..@spans.size {
      if @spans[a].precedes(@spans[b]) { @spans[a].start + @spans[a].size <= @spans[b].start }
    }
  }
  claim are_ranked(@spans)
  // Only a row that's linked has entries, and a finished one isn't.
  claim every span in @spans {
    if span.is_linked {
      not span.is_finished
    } else {
      span.start + span.size == 0 and not span.has_grown
    }
  }
  // The links lead through the linked rows in that order, both ways.
  claim every row in 0..@spans.size {
    if @spans[row].is_linked {
      are_neighbors(@spans, @spans[row].previous, row)
        and are_neighbors(@spans, row, @spans[row].next)
    }
  }
  claim are_neighbors(@spans, none, @first) and are_neighbors(@spans, @last, none)
  claim @grown_rows == @spans.count(span => span.has_grown)

spec fn are_ranked(spans: [Span]) -> Bool {
  every a in 0..spans.size {
    every b in 0..spans.size {
      if a != b and spans[a].is_linked and spans[b].is_linked {
        spans[a].rank.value != spans[b].rank.value
      }
    }
  }
}

// Whether no linked row lies between these two. None stands for that end of the chain.
pub spec fn are_neighbors(spans: [Span], left: Size?, right: Size?) -> Bool {
  (left is not some(a) or (a < spans.size and spans[a].is_linked))
    and (right is not some(b) or (b < spans.size and spans[b].is_linked))
    and (left is not some(a) or right is not some(b) or spans[a].precedes(spans[b]))
    and every span in spans {
      not span.is_linked
        or (left is some(a) and not spans[a].precedes(span))
        or (right is some(b) and not span.precedes(spans[b]))
    }
}

// Makes a chain with this many rows, none of which is linked.
pub fn Chain.new(rows: Size) -> Chain { Chain { spans: List.filled(rows, Span {}) } }

// Returns the number of a new row, which isn't linked.
pub fn Chain.add(edit self) -> Size {
  @spans.push(Span {})
  @spans.size - 1
}

// Where the free slots after the last row begin.
pub fn Chain.tail_start(self) -> Size {
  if @last is some(last) { @spans[last].end() } else { 0 }
}

// Where the free slots before a linked row begin.
pub fn Chain.floor(self, row: Size) -> Size {
  if @spans[row].previous is some(previous) { @spans[previous].end() } else { 0 }
}

// Where the free slots after a linked row end.
pub fn Chain.ceiling(self, row: Size, capacity: Size) -> Size {
  if @spans[row].next is some(next) { @spans[next].start } else { capacity }
}

// Where the slots after a linked row's entries and its room begin. None is the start of the chain.
pub fn Chain.beyond_room(self, row: Size?) -> Size {
  if row is some(at) { max(@spans[at].end(), @rooms.end(at)) } else { 0 }
}

pub fn Chain.link_last(edit self, row: Size, start: Size, size: Size) {
  proved require row < @spans.size and not @spans[row].is_linked and not @spans[row].is_finished
  proved require @ends_by(none, start)

  @spans[row] = Span {
    start,
    size,
    previous: @last,
    is_linked: true,
    rank: proof_only(
      Rank { value: if @last is some(last) { @spans[last].rank.value + 1 } else { 0 } }
    ),
  }

  if @last is some(last) {
    @spans[last].next = row
    @rooms.cut(last, start)
  } else {
    @first = row
  }

  @last = row
}

// Gives a linked row other slots between the same neighbors.
pub fn Chain.place(edit self, row: Size, start: Size, size: Size) {
  proved require @has_space(row, start, size)

  if start < @spans[row].start and @spans[row].previous is some(previous) {
    @rooms.cut(previous, start)
  }

  @spans[row].start = start
  @spans[row].size = size
}

pub fn Chain.set_grown(edit self, row: Size, has_grown: Bool) {
  proved require @links(row)

  @grown_rows += Int(has_grown) - Int(replace(edit @spans[row].has_grown, has_grown))
}

// Leaves the row with no entries, no place and no room.
pub fn Chain.unlink(edit self, row: Size) {
  span = @spans[row]
  if not span.is_linked { return }

  if span.previous is some(previous) {
    @spans[previous].next = span.next
  } else {
    @first = span.next
  }

  if span.next is some(next) {
    @spans[next].previous = span.previous
  } else {
    @last = span.previous
  }

  @grown_rows -= Int(span.has_grown)
  @spans[row] = Span {}
  @rooms.cut(row, 0)
}

pub fn Chain.finish(edit self, row: Size) {
  @unlink(row)
  @spans[row].is_finished = true
  if @clearance?.row == row { @drop_clearance() }
}

pub fn Chain.beyond_clearance(self) -> Size { @clearance?.end else 0 }

// One clearance serves all the rows that need it, and lasts as long as the longest. The others may
// then be copied once more, which that row's entries have paid for.
pub fn Chain.keep_clear(edit self, row: Size, end: Size) {
  earlier = @clearance else Clearance { row, end }
  longer = if @spans[earlier.row].size > @spans[row].size { earlier.row } else { row }
  @clearance = Clearance { row: longer, end: max(end, earlier.end) }
}

pub fn Chain.drop_clearance(edit self) { @clearance = none }

// Unlinks the empty rows that would hide free slots from one that needs `extra` more: those on both
// sides of it, those after its next neighbor, and those at the end. One that has room stays unless
// its slots are needed, or a single low estimate would cost every row that's still empty its room.
pub fn Chain.unlink_empty_around(edit self, row: Size, extra: Size, capacity: Size) {
  proved require @links(row) and @ends_by(none, capacity)

  claim @has_same_slots(old self, row) and @ends_by(none, capacity)
  claim @hides_nothing(row, extra, capacity)

  (size, end) = (@spans[row].size, @spans[row].end() + extra)
  @clear_path(row, end, capacity)

  // A slide copies the row, so it should gain slots in proportion to that.
  @unlink_empty_beside(
    row,
    if end <= @ceiling(row, capacity) { 0 } else { extra + size / 2 },
    capacity,
  )

  needed = if extra <= @nearby(row, capacity) { 0 } else { size + extra }
  spec was = self
  while @last is some(last)
      and last != row
      and @gives_way(last, capacity - @tail_start() < needed) {
    invariant @has_same_slots(old self, row) and @ends_by(none, capacity)
    invariant @has_no_less_than(was, row, capacity)
    invariant not was.has_solid_neighbors(row) or @has_solid_neighbors(row)

    @unlink(last)
  }
}

// Gets the empty rows that follow this one out of its way, as far as `end`.
fn Chain.clear_path(edit self, row: Size, end: Size, capacity: Size) {
  proved require @links(row) and @ends_by(none, capacity)

  claim @has_same_slots(old self, row) and @ends_by(none, capacity)
  claim end <= @ceiling(row, capacity) or not @is_empty(@spans[row].next)

  while @spans[row].next is some(next) and @gives_way(next, @ceiling(next, capacity) <= end) {
    invariant @has_same_slots(old self, row) and @ends_by(none, capacity)

    @unlink(next)
  }

  // One that's still there just begins later, with less room.
  if @spans[row].next is some(next) and @spans[next].size == 0 and @spans[next].start < end {
    @place(next, end, 0)
  }
}

// Unlinks the empty rows before this one and after its next neighbor, to have `wanted` slots
// nearby.
fn Chain.unlink_empty_beside(edit self, row: Size, wanted: Size, capacity: Size) {
  proved require @links(row) and @ends_by(none, capacity)

  claim @has_same_slots(old self, row) and @ends_by(none, capacity)
  claim @has_no_less_than(old self, row, capacity)
  claim @nearby(row, capacity) >= wanted or @is_empty(@spans[row].next) or @has_solid_neighbors(row)

  while @spans[row].previous is some(previous)
      and @gives_way(previous, @nearby(row, capacity) < wanted) {
    invariant @has_same_slots(old self, row) and @ends_by(none, capacity)
    invariant @has_no_less_than(old self, row, capacity)

    @unlink(previous)
  }

  while @spans[row].next is some(next)
      and @spans[next].next is some(after)
      and @gives_way(after, @nearby(row, capacity) < wanted) {
    invariant @has_same_slots(old self, row) and @ends_by(none, capacity)
    invariant @has_no_less_than(old self, row, capacity)
    invariant @nearby(row, capacity) >= wanted or not @is_empty(@spans[row].previous)

    @unlink(after)
  }
}

// Unlinks the empty rows at the end that begin beyond this slot, so that a new row can begin there.
pub fn Chain.unlink_empty_beyond(edit self, slot: Size) {
  claim @is_same_up_to(old self, slot)
  claim @last is not some(last) or @spans[last].size > 0 or @spans[last].start <= slot
  claim if (old self).tail_start() <= slot { identical(self, old self) }

  while @last is some(last) and @spans[last].size == 0 and @spans[last].start > slot {
    invariant @is_same_up_to(old self, slot)

    @unlink(last)
  }
}

fn Chain.gives_way(self, row: Size, is_needed: Bool) -> Bool {
  @spans[row].size == 0 and (is_needed or @rooms.end(row) <= @spans[row].start)
}

// A linked row's slack, and that of both of its neighbors.
fn Chain.nearby(self, row: Size, capacity: Size) -> Int {
  next = @spans[row].next else return capacity - @floor(row) - @spans[row].size
  @ceiling(next, capacity) - @floor(row) - @spans[row].size - @spans[next].size
}

// Unlinks the empty rows from `first` on, apart from `kept`.
pub fn Chain.unlink_empty_from(edit self, first: Size, kept: Size) {
  proved require @links(kept)

  claim @has_same_slots(old self, kept) and @has_same_ranks(old self)
  claim every row, span in @spans {
    not span.is_linked or span.start == (old self).spans[row].start
  }

  var cursor: Size? = first
  while cursor is some(row) {
    invariant every other, span in @spans {
      not span.is_linked or span.start == (old self).spans[other].start
    }

    cursor = @spans[row].next
    if row != kept and @spans[row].size == 0 { @unlink(row) }
  }
}

// Whether the rows that are still linked are in the order that they had in `was`.
pub spec fn Chain.has_same_ranks(self, was: Chain) -> Bool {
  @spans.size == was.spans.size and every row, span in @spans {
    not span.is_linked or span.rank.value == was.spans[row].rank.value
  }
}

// Whether the only change from `was` is that some rows have slid along.
pub spec fn Chain.has_same_links(self, was: Chain) -> Bool {
  @spans.size == was.spans.size
    and @first == was.first
    and @last == was.last
    and every row in 0..@spans.size {
      identical(@spans[row], Span { ..was.spans[row], start: @spans[row].start })
    }
}

// Whether the span is linked somewhere before that row. None stands for the end of the chain.
pub spec fn Chain.is_before(self, span: Span, row: Size?) -> Bool {
  span.is_linked and (row is not some(at) or (at < @spans.size and span.precedes(@spans[at])))
}

// Whether every row that's before this one ends by that slot.
pub spec fn Chain.ends_by(self, row: Size?, slot: Int) -> Bool {
  every span in @spans { not @is_before(span, row) or span.start + span.size <= slot }
}

pub spec fn Chain.links(self, row: Int) -> Bool { 0 <= row < @spans.size and @spans[row].is_linked }

// Whether a linked row could have these slots, and still be clear of its neighbors.
pub spec fn Chain.has_space(self, row: Size, start: Int, size: Int) -> Bool {
  @links(row)
    and @ends_by(row, start)
    and (@spans[row].next is not some(next) or start + size <= @spans[next].start)
}

spec fn Chain.is_empty(self, row: Size?) -> Bool {
  row is some(at) and at < @spans.size and @spans[at].size == 0
}

// Whether the row has no less slack near it than in `was`, and any next row with entries still.
spec fn Chain.has_no_less_than(self, was: Chain, row: Size, capacity: Size) -> Bool {
  @ceiling(row, capacity) >= was.ceiling(row, capacity)
    and @nearby(row, capacity) >= was.nearby(row, capacity)
    and (was.is_empty(was.spans[row].next) or not @is_empty(@spans[row].next))
}

spec fn Chain.has_solid_neighbors(self, row: Size) -> Bool {
  row < @spans.size
    and not @is_empty(@spans[row].previous)
    and not @is_empty(@spans[row].next)
    and (@spans[row].next is not some(next)
      or (next < @spans.size and not @is_empty(@spans[next].next)))
}

// Whether each run of free slots that the row could use ends at an entry, and not at an empty row,
// until a way is reached that has room for `extra` more entries.
pub spec fn Chain.hides_nothing(self, row: Size, extra: Size, capacity: Size) -> Bool {
  @spans[row].end() + extra <= @ceiling(row, capacity)
    or (not @is_empty(@spans[row].next) and extra <= @nearby(row, capacity))
    or (@has_solid_neighbors(row)
      and (@last == row
        or not @is_empty(@last)
        or @tail_start() + @spans[row].size + extra <= capacity))
}

// Whether the only change from `was` is that some empty rows, other than `kept`, have been unlinked
// or begin later.
pub spec fn Chain.has_same_slots(self, was: Chain, kept: Size) -> Bool {
  @spans.size == was.spans.size
    and @links(kept)
    and @spans[kept].start == was.spans[kept].start
    and every row in 0..@spans.size { @spans[row].is_as(was.spans[row]) }
}

// Whether the only change from `was` is that some empty rows beyond this slot have been unlinked.
pub spec fn Chain.is_same_up_to(self, was: Chain, slot: Size) -> Bool {
  @spans.size == was.spans.size and every row, span in was.spans {
    @spans[row].is_as(span)
      and if span.is_linked and span.start <= slot {
        @links(row) and @spans[row].start == span.start and @rooms.end(row) == was.rooms.end(row)
      }
  }
}

spec fn Span.is_as(self, was: Span) -> Bool {
  @size == was.size
    and @is_finished == was.is_finished
    and (not @is_linked or (was.is_linked and (@size == 0 or @start == was.start)))
}
