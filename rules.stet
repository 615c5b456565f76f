// The rules on how a row may get its room, for claims to use. The spec's rules on moves go by which
// slots hold entries, and not by the links or by anything that the workspace measures. Those on
// expected lengths, from `allotted` on, do go by the links and the reservations.

part of fillrows

// Whether `row` got room for `extra` more entries in a way that the spec allows.
pub spec fn Workspace.grew_by_the_rules(self, was: Workspace, row: Int, extra: Int) -> Bool {
  (not was.fits_in_place(row, extra) or @grew_in_place(was, row, extra))
    and (not was.fits_nearby(row, extra) or (@moved_locally(was, row) and @kept_order(was, row)))
    and (not was.fits_at_end(was.span(row).size + extra) or @moved_locally(was, row))
}

// Whether a row that had enough free slots right after it has kept its start, or else has gained
// entries only in its first third.
pub spec fn Workspace.kept_start_by_the_rules(self, was: Workspace, row: Int, extra: Int) -> Bool {
  not was.fits_in_place(row, extra)
    or @span(row).start == was.span(row).start
    or (@has_row(row)
      and was.has_row(row)
      and gains_only_in_first_third(was.columns(row), @columns(row)))
}

// Whether each column that's new comes after fewer than a third of the row's own.
spec fn gains_only_in_first_third(own: [Column], grown: [Column]) -> Bool {
  own.size > 0 and every column in grown { own.has(column) or column < own[(own.size - 1) / 3] }
}

spec fn Workspace.span(self, row: Int) -> Span { @chain.spans.get(row) else Span {} }

spec fn is_clear_of(span: Span, from: Int, to: Int) -> Bool {
  span.size == 0 or span.start + span.size <= from or span.start >= to
}

spec fn Workspace.is_free(self, from: Int, to: Int) -> Bool {
  0 <= from and to <= @capacity() and every span in @chain.spans { is_clear_of(span, from, to) }
}

spec fn Workspace.fits_in_place(self, row: Int, extra: Int) -> Bool {
  end = @span(row).start + @span(row).size
  @span(row).is_linked and @is_free(end, end + extra)
}

// Whether some stretch of slots has `extra` free ones, and holds just the row and perhaps one more
// after it. Then the row's own slack and its neighbors' add up to enough.
spec fn Workspace.fits_nearby(self, row: Int, extra: Int) -> Bool {
  any from in 0..=@capacity() {
    any to in 0..=@capacity() {
      any next in 0..@chain.spans.size { @is_stretch(from, to, row, next, extra) }
    }
  }
}

// `next` is `row` itself if the stretch holds no other.
spec fn Workspace.is_stretch(self, from: Int, to: Int, row: Int, next: Int, extra: Int) -> Bool {
  (span, other) = (@span(row), @span(next))
  span.is_linked
    and from <= span.start
    and other.start + other.size <= to
    and (next == row or span.start + span.size <= other.start)
    and to - from >= span.size + extra + (if next == row { 0 } else { other.size })
    and every number, rest in @chain.spans {
      number == row or number == next or is_clear_of(rest, from, to)
    }
}

spec fn Workspace.fits_at_end(self, size: Int) -> Bool { @is_free(@capacity() - size, @capacity()) }

pub spec fn Workspace.moved_nothing(self, was: Workspace) -> Bool {
  @stats == was.stats
    and every row, span in was.chain.spans { span.size == 0 or @span(row).start == span.start }
}

// Whether no other row moved, and this one either kept its start or took the slots just before it.
spec fn Workspace.grew_in_place(self, was: Workspace, row: Int, extra: Int) -> Bool {
  (span, start) = (was.span(row), @span(row).start)
  @stats == was.stats
    and (span.size == 0 or start == span.start or start == span.start - extra)
    and every other, rest in was.chain.spans {
      other == row or rest.size == 0 or @span(other).start == rest.start
    }
}

// For calls that need no room, and so have no reason to move anything.
pub spec fn Workspace.moved_no_other(self, was: Workspace, row: Int) -> Bool {
  @stats == was.stats
    and every other, span in was.chain.spans { other == row or @span(other).start == span.start }
}

// Whether there was no compression: no entries moved but the row's and its next neighbor's.
spec fn Workspace.moved_locally(self, was: Workspace, row: Int) -> Bool {
  end = was.span(row).start + was.span(row).size
  @stats.compressions == was.stats.compressions and every other, span in was.chain.spans {
    is_next = was.span(row).is_linked and end <= span.start and was.is_free(end, span.start)
    span.size == 0 or other == row or is_next or @span(other).start == span.start
  }
}

// Whether the row didn't go to the end: it has the same entries before it as it had.
spec fn Workspace.kept_order(self, was: Workspace, row: Int) -> Bool {
  @stats.moves_to_end == was.stats.moves_to_end and every other, span in was.chain.spans {
    span.size == 0 or (@span(other).start < @span(row).start) == (span.start < was.span(row).start)
  }
}

// The slots that the row has to itself, for its entries and its reservation.
pub spec fn Workspace.allotted(self, row: Size) -> Int {
  @chain.beyond_reservation(row) - @span(row).start
}

// The slots up to the end of the last row's reservation.
pub spec fn Workspace.total_allotted(self) -> Int { @chain.beyond_reservation(@chain.last) }

// Whether it's like a new workspace whose rows have all had their reservations, and kept within
// them. Each then begins just where the reservation of the one before it ends.
pub spec fn Workspace.is_undisturbed(self) -> Bool {
  not @chain.spacing.is_paused()
    and @chain.spacing.clearance_end() == 0
    and (every row: Size {
      row < @rows_added() or @chain.spacing.reservation_end(row) == 0
    })
    and every row, span in @chain.spans {
      span.is_linked
        and span.start == @chain.beyond_reservation(span.previous)
        and @chain.beyond_reservation(row) <= @capacity()
    }
}

// Whether nothing was copied, and each row of `was`, even an empty one, has the slots that it had.
pub spec fn Workspace.keeps_allotments(self, was: Workspace) -> Bool {
  @stats == was.stats and @is_undisturbed() and every row, span in was.chain.spans {
    @span(row).start == span.start and @allotted(row) == was.allotted(row)
  }
}

// Whether a row that has stayed within its reservation, in an undisturbed workspace, has filled in
// place.
pub spec fn Workspace.filled_by_the_rules(self, was: Workspace, row: Size) -> Bool {
  if was.is_undisturbed() and @span(row).size <= was.allotted(row) {
    @keeps_allotments(was) and @total_allotted() == was.total_allotted()
  }
}

// Whether a row that fits at the end of an undisturbed workspace was given `length` slots there.
pub spec fn Workspace.added_by_the_rules(self, was: Workspace, row: Size, length: Int) -> Bool {
  if was.is_undisturbed() and was.total_allotted() + length <= was.capacity() {
    @keeps_allotments(was)
      and @span(row).start == was.total_allotted()
      and @allotted(row) == length
      and @total_allotted() == was.total_allotted() + length
  }
}

// Whether a new row that fits in the last `size` slots has moved nothing, and has cost no other row
// any place or reservation before those.
pub spec fn Workspace.took_only_what_it_lacked(self, was: Workspace, size: Int) -> Bool {
  not was.fits_at_end(size) or @spares_before(was, was.capacity() - size)
}

spec fn Workspace.spares_before(self, was: Workspace, slot: Int) -> Bool {
  @stats == was.stats and every row, span in was.chain.spans {
    if span.is_linked and span.start <= slot {
      @span(row).is_linked
        and @span(row).start == span.start
        and @chain.spacing.reservation_end(row) >= min(was.chain.spacing.reservation_end(row), slot)
    }
  }
}
