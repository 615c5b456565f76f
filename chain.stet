// Says where each row is, and links the rows in storage order. This moves no entries.
//
// Slack isn't recorded anywhere. It's whatever lies between one row's end and the next one's start,
// so a row that leaves gives its space to its neighbors just by being unlinked. A row that begins
// in another's reservation (spacing.stet) cuts it short.

part empty_rows, proofs/chain, proofs/empty_rows

import ./spacing { Spacing }

pub data Span {
  start: Size = 0,
  size: Size = 0,
  previous: Size? = none,
  next: Size? = none,
  is_linked: Bool = false,
  has_grown: Bool = false,
  is_finished: Bool = false,
  rank: ProofOnly<Rank> = proof_only(Rank { value: 0 }),
}

// Ranks rise along the chain. Starts wouldn't do for that, since empty rows can share one.
pub spec data Rank { value: Int }

pub fn Span.end(self) -> Size { @start + @size }

pub spec fn Span.precedes(self, other: Span) -> Bool {
  @is_linked and other.is_linked and @rank.value < other.rank.value
}

pub type Chain {
  pub readonly spans: List<Span> = [],  // By row number.
  pub readonly first: Size? = none,
  pub readonly last: Size? = none,
  pub readonly grown_rows: Size = 0,
  pub spacing: Spacing = Spacing.new(),
}
  // No two rows overlap.
  claim every a in 0..@spans.size {
    every b in 0..@spans.size {
      if @spans[a].precedes(@spans[b]) { @spans[a].start + @spans[a].size <= @spans[b].start }
    }
  }
  claim are_ranked(@spans)
  // Only a row that's linked has entries, and a finished one isn't.
  claim every span in @spans {
    if span.is_linked {
      not span.is_finished
    } else {
      span.start + span.size == 0 and not span.has_grown
    }
  }
  // The links lead through the linked rows in that order, both ways.
  claim every row in 0..@spans.size {
    if @spans[row].is_linked {
      are_neighbors(@spans, @spans[row].previous, row)
        and are_neighbors(@spans, row, @spans[row].next)
    }
  }
  claim are_neighbors(@spans, none, @first) and are_neighbors(@spans, @last, none)
  claim @grown_rows == @spans.count(span => span.has_grown)

spec fn are_ranked(spans: [Span]) -> Bool {
  every a in 0..spans.size {
    every b in 0..spans.size {
      if a != b and spans[a].is_linked and spans[b].is_linked {
        spans[a].rank.value != spans[b].rank.value
      }
    }
  }
}

// Whether no linked row lies between these two. None stands for that end of the chain.
pub spec fn are_neighbors(spans: [Span], left: Size?, right: Size?) -> Bool {
  (left is not some(a) or (a < spans.size and spans[a].is_linked))
    and (right is not some(b) or (b < spans.size and spans[b].is_linked))
    and (left is not some(a) or right is not some(b) or spans[a].precedes(spans[b]))
    and every span in spans {
      not span.is_linked
        or (left is some(a) and not spans[a].precedes(span))
        or (right is some(b) and not span.precedes(spans[b]))
    }
}

// Makes a chain with this many rows, none of which is linked.
pub fn Chain.new(rows: Size) -> Chain { Chain { spans: List.filled(rows, Span {}) } }

// Returns the number of a new row, which isn't linked.
pub fn Chain.add(edit self) -> Size {
  @spans.push(Span {})
  @spans.size - 1
}

// Where the free slots after the last row begin.
pub fn Chain.tail_start(self) -> Size {
  if @last is some(last) { @spans[last].end() } else { 0 }
}

// Where the free slots before a linked row begin.
pub fn Chain.floor(self, row: Size) -> Size {
  if @spans[row].previous is some(previous) { @spans[previous].end() } else { 0 }
}

// Where the free slots after a linked row end.
pub fn Chain.ceiling(self, row: Size, capacity: Size) -> Size {
  if @spans[row].next is some(next) { @spans[next].start } else { capacity }
}

// Where the slots after a linked row's entries and its reservation begin. None is the start of the
// chain.
pub fn Chain.beyond_reservation(self, row: Size?) -> Size {
  if row is some(at) { max(@spans[at].end(), @spacing.reservation_end(at)) } else { 0 }
}

pub fn Chain.link_last(edit self, row: Size, start: Size, size: Size) {
  proved require row < @spans.size and not @spans[row].is_linked and not @spans[row].is_finished
  proved require @ends_by(none, start)

  @spans[row] = Span {
    start,
    size,
    previous: @last,
    is_linked: true,
    rank: proof_only(
      Rank { value: if @last is some(last) { @spans[last].rank.value + 1 } else { 0 } }
    ),
  }

  if @last is some(last) {
    @spans[last].next = row
    @spacing.cut_reservation(last, start)
  } else {
    @first = row
  }

  @last = row
}

// Gives a linked row other slots between the same neighbors.
pub fn Chain.place(edit self, row: Size, start: Size, size: Size) {
  proved require @has_space(row, start, size)

  if start < @spans[row].start and @spans[row].previous is some(previous) {
    @spacing.cut_reservation(previous, start)
  }

  @spans[row].start = start
  @spans[row].size = size
}

pub fn Chain.set_grown(edit self, row: Size, has_grown: Bool) {
  proved require @links(row)

  @grown_rows += Int(has_grown) - Int(replace(edit @spans[row].has_grown, has_grown))
}

// Leaves the row with no entries, no place and no reservation.
pub fn Chain.unlink(edit self, row: Size) {
  span = @spans[row]
  if not span.is_linked { return }

  if span.previous is some(previous) {
    @spans[previous].next = span.next
  } else {
    @first = span.next
  }

  if span.next is some(next) {
    @spans[next].previous = span.previous
  } else {
    @last = span.previous
  }

  @grown_rows -= Int(span.has_grown)
  @spans[row] = Span {}
  @spacing.cut_reservation(row, 0)
}

pub fn Chain.finish(edit self, row: Size) {
  @unlink(row)
  @spans[row].is_finished = true
  @spacing.note_finished(row)
}

// Whether the only change from `was` is that some rows have slid along.
pub spec fn Chain.has_same_links(self, was: Chain) -> Bool {
  @spans.size == was.spans.size
    and @first == was.first
    and @last == was.last
    and every row in 0..@spans.size {
      identical(@spans[row], Span { ..was.spans[row], start: @spans[row].start })
    }
}

// Whether the span is linked somewhere before that row. None stands for the end of the chain.
pub spec fn Chain.is_before(self, span: Span, row: Size?) -> Bool {
  span.is_linked and (row is not some(at) or (at < @spans.size and span.precedes(@spans[at])))
}

// Whether every row that's before this one ends by that slot.
pub spec fn Chain.ends_by(self, row: Size?, slot: Int) -> Bool {
  every span in @spans { not @is_before(span, row) or span.start + span.size <= slot }
}

pub spec fn Chain.links(self, row: Int) -> Bool { 0 <= row < @spans.size and @spans[row].is_linked }

// Whether a linked row could have these slots, and still be clear of its neighbors.
pub spec fn Chain.has_space(self, row: Size, start: Int, size: Int) -> Bool {
  @links(row)
    and @ends_by(row, start)
    and (@spans[row].next is not some(next) or start + size <= @spans[next].start)
}
