// Lemmas about the workspace, and terms for its claims and a compression's loops.

part of fillrows

// Whether the row could have `extra` more slots from this start on, and keep all those that it has.
spec fn Workspace.has_room(self, row: Size, start: Int, extra: Int) -> Bool {
  span = @span(row)
  @chain.has_space(row, start, span.size + extra)
    and start <= span.start <= start + extra
    and start + span.size + extra <= @capacity()
}

// Whether there are this many free slots before the row, and after its next neighbor.
spec fn Workspace.can_borrow(self, row: Size, down: Size, up: Size) -> Bool {
  down <= @chain.spans[row].start - @chain.floor(row)
    and up <= if @chain.spans[row].next is some(next) { @slack(next) } else { 0 }
}

// Filling a row's slots and its extra ones with rising columns leaves every row in column order.
proof fn keeps_column_order(slots: Slots, was: Workspace, row: Size, start: Size, extra: Size) {
  spec end = start + was.span(row).size + extra

  require was.has_room(row, start, extra), end <= slots.columns.size
  require slots.is_same_outside(was.slots, start, end), is_rising(slots.columns[start..end])

  claim every span in was.chain.spans {
    is_rising(slots.columns[span.start..span.start + span.size])
  }
}

// Since rows don't overlap, a change that stays within one row's slots leaves the others alone.
proof fn spares_others(now: Workspace, was: Workspace, row: Size) {
  require now.has_row(row), now.chain.spans.size == was.chain.spans.size
  require every other in 0..now.chain.spans.size {
    other == row or identical(now.chain.spans[other], was.chain.spans[other])
  }

  require now.slots.is_same_outside(
    was.slots,
    now.chain.spans[row].start,
    now.chain.spans[row].end(),
  )
  claim now.keeps_others(was, row)
}

// Whatever room the rules find in `was` is among what's measured, once the slack is uncovered.
proof fn measures_all(
  now: Workspace,
  was: Workspace,
  row: Size,
  extra: Size,
  around: placement.Surroundings,
) {
  require now.chain.links(row), now.capacity() == was.capacity(), now.moved_nothing(was)
  require now.chain.spans.size == was.chain.spans.size,
    every other, span in was.chain.spans { now.chain.spans[other].size == span.size }
  require not was.chain.links(row) or now.span(row).start == was.span(row).start
  require around == now.surroundings(row), now.chain.hides_nothing(row, extra, now.capacity())

  spec nearby = around.before + around.own + around.after_next

  claim if was.fits_in_place(row, extra) { extra <= around.own }
  claim if was.fits_nearby(row, extra) { extra <= nearby }
  claim if was.fits_at_end(around.size + extra) {
    extra <= nearby or around.size + extra <= around.tail
  }
}

// Whether every row that has grown is among those to be packed, and the others are out of the way.
spec fn Packing.suits(self, rows: Chain) -> Bool {
  @first < rows.spans.size
    and rows.spans[@first].is_linked
    and @start == rows.total_before(@first, :entries)
    and @grown_entries == rows.total_before(none, :grown_entries)
    and (every span in rows.spans { not span.has_grown or span.size <= @grown_entries })
    and (every span in rows.spans { not (span.has_grown and rows.is_before(span, @first)) })
    and rows.ends_by(@first, @start)
}

// Whether it's one of the rows to be packed, or the end of the chain.
spec fn Packing.covers(self, rows: Chain, row: Size?) -> Bool {
  row is not some(at)
    or (at < rows.spans.size
      and rows.spans[at].is_linked
      and not rows.is_before(rows.spans[at], @first))
}

// Whether `slack` is within the part of `spare` that the rows before `cursor` have a right to.
spec fn Packing.can_spare(self, rows: Chain, cursor: Size?, slack: Int) -> Bool {
  slack * @grown_entries <= @spare * rows.total_before(cursor, :grown_entries)
    and (@grown_entries > 0 or slack == 0)
}

// A share that's in proportion to its row's size keeps that true.
proof fn Packing.spares_one_more(self, rows: Chain, row: Size, slack: Int, share: Int) {
  require rows.links(row), @can_spare(rows, row, slack)

  spec part = rows.spans[row].part_in(:grown_entries)

  require share * @grown_entries <= @spare * part, @grown_entries > 0 or share == 0

  claim @can_spare(rows, rows.spans[row].next, slack + share)

  rows.totals_step(row)

  // The total grows by the row's part, so the two products add up.
  prove rows.total_before(rows.spans[row].next, :grown_entries)
    == rows.total_before(row, :grown_entries) + part
}

// Whether the targets of the rows before `cursor` give each its slots, and end at `end`.
spec fn Packing.has_targets(self, rows: Chain, targets: [Int], cursor: Size?, end: Int) -> Bool {
  targets.size == rows.spans.size and every row in 0..targets.size {
    span = rows.spans[row]
    if @covers(rows, row) and rows.is_before(span, cursor) {
      limit = if span.next is some(next) and span.next != cursor { targets[next] } else { end }
      (not span.has_grown or span.size <= @grown_entries)
        and targets[row] + @slots_for(row, span.size, span.has_grown) == limit
        and limit <= end
    }
  }
}

// Whether the rows before `cursor` are at their targets. Those from `first_up` until `settled` may
// still have to go up to them.
spec fn Packing.has_moved(
  self,
  was: Chain,
  now: Chain,
  targets: [Int],
  cursor: Size?,
  first_up: Size?,
  settled: Size?,
) -> Bool {
  now.spans.size == was.spans.size
    and targets.size == was.spans.size
    and every row in 0..targets.size {
      (span, start) = (was.spans[row], now.spans[row].start)
      if @covers(was, row) and was.is_before(span, cursor) {
        may_wait = was.is_before(span, settled) and not was.is_before(span, first_up)
        start == targets[row] or (may_wait and start < targets[row])
      }
    }
}

// Whether the rows that were linked in `was` begin where they did, after the same rows, and every
// row's reservation ends where it did.
spec fn Workspace.keeps_places(self, was: Workspace) -> Bool {
  @stats == was.stats
    and (was.chain.spacing.is_paused() or not @chain.spacing.is_paused())
    and @chain.spacing.clearance_end() == was.chain.spacing.clearance_end()
    and (every row: Size {
      @chain.spacing.reservation_end(row) == was.chain.spacing.reservation_end(row)
    })
    and every row, span in was.chain.spans {
      now = @span(row)
      not span.is_linked
        or (now.is_linked and now.start == span.start and now.previous == span.previous)
    }
}

// Whether the row had no place, and is now last, just beyond the reservation of the row that was.
spec fn Workspace.appended(self, was: Workspace, row: Size) -> Bool {
  @keeps_places(was)
    and @chain.last == row
    and @span(row).previous == was.chain.last
    and @span(row).start == was.total_allotted()
}

spec fn Workspace.can_append(self, row: Size, size: Int) -> Bool {
  not @chain.links(row)
    and @chain.spacing.clearance_end() == 0
    and @total_allotted() + size <= @capacity()
}
