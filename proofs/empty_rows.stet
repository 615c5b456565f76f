// Terms for the claims in empty_rows.stet. None of this is compiled.

part of chain

// Whether the rows that are still linked are in the order that they had in `was`.
pub spec fn Chain.has_same_ranks(self, was: Chain) -> Bool {
  @spans.size == was.spans.size and every row, span in @spans {
    not span.is_linked or span.rank.value == was.spans[row].rank.value
  }
}

spec fn Chain.is_empty(self, row: Size?) -> Bool {
  row is some(at) and at < @spans.size and @spans[at].size == 0
}

// Whether the row has no less slack near it than in `was`, and any next row with entries still.
spec fn Chain.has_no_less_than(self, was: Chain, row: Size, capacity: Size) -> Bool {
  @ceiling(row, capacity) >= was.ceiling(row, capacity)
    and @nearby(row, capacity) >= was.nearby(row, capacity)
    and (was.is_empty(was.spans[row].next) or not @is_empty(@spans[row].next))
}

spec fn Chain.has_solid_neighbors(self, row: Size) -> Bool {
  row < @spans.size
    and not @is_empty(@spans[row].previous)
    and not @is_empty(@spans[row].next)
    and (@spans[row].next is not some(next)
      or (next < @spans.size and not @is_empty(@spans[next].next)))
}

// Whether each run of free slots that the row could use ends at an entry, and not at an empty row,
// until a way is reached that has room for `extra` more entries.
pub spec fn Chain.hides_nothing(self, row: Size, extra: Size, capacity: Size) -> Bool {
  @spans[row].end() + extra <= @ceiling(row, capacity)
    or (not @is_empty(@spans[row].next) and extra <= @nearby(row, capacity))
    or (@has_solid_neighbors(row)
      and (@last == row
        or not @is_empty(@last)
        or @tail_start() + @spans[row].size + extra <= capacity))
}

// Whether the only change from `was` is that some empty rows, other than `kept`, have been unlinked
// or begin later.
pub spec fn Chain.has_same_slots(self, was: Chain, kept: Size) -> Bool {
  @spans.size == was.spans.size
    and @links(kept)
    and @spans[kept].start == was.spans[kept].start
    and every row in 0..@spans.size { @spans[row].is_as(was.spans[row]) }
}

// Whether the only change from `was` is that some empty rows beyond this slot have been unlinked.
pub spec fn Chain.is_same_up_to(self, was: Chain, slot: Size) -> Bool {
  @spans.size == was.spans.size and every row, span in was.spans {
    @spans[row].is_as(span)
      and if span.is_linked and span.start <= slot {
        @links(row)
          and @spans[row].start == span.start
          and @spacing.reservation_end(row) == was.spacing.reservation_end(row)
      }
  }
}

spec fn Span.is_as(self, was: Span) -> Bool {
  @size == was.size
    and @is_finished == was.is_finished
    and (not @is_linked or (was.is_linked and (@size == 0 or @start == was.start)))
}
