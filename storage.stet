// Makes room for a row to grow, and moves rows to get it.
//
// An empty row is unlinked once it's in a growing row's way, and is linked last when it grows
// itself. Leaving it linked and looking past it would cost a walk over the same rows each time.

part of fillrows

fn Workspace.free(self) -> Size { @capacity() - @used }

fn Workspace.full(self, extra: Size) -> Full {
  Full { needed: @used + extra, capacity: @capacity() }
}

fn Workspace.slack(self, row: Size) -> Size {
  span = @chain.spans[row]
  limit = if span.next is some(next) { @chain.spans[next].start } else { @capacity() }
  limit - span.end()
}

// Leaves `extra` free slots after a row, and returns where the row then starts. Any row may move.
fn Workspace.make_room(edit self, row: Size, extra: Size) -> Size fails Full {
  claim fails == (extra > (old self).free())
  claim if fails { identical(self, old self) }
  claim @keeps_rows(old self)

  if extra > @free() { fail @full(extra) }

  @uncover_slack(row, extra)
  @chain.set_grown(row, true)
  match placement.choose(@surroundings(row), extra) {
    :stay => {}
    :borrow(down, up) => @borrow(row, down, up)
    :to_end(gap) => @move_to_end(row, gap)
    :compress(spare) => @compress(row, extra, spare)
    :refuse => panic("the entries were found to fit")
  }

  @chain.spans[row].start
}

// Adds the `extra` slots after a row to it, once the caller has filled them.
fn Workspace.lengthen(edit self, row: Size, extra: Size) {
  require @chain.spans[row].end() + extra <= @capacity()

  @chain.place(row, @chain.spans[row].start, @chain.spans[row].size + extra)
  @used += extra
  @peak = max(@peak, @used)
}

// Since rows don't overlap, a change that stays within one row's slots leaves the others alone.
proof fn spares_others(now: Workspace, was: Workspace, row: Size) {
  require now.has_row(row), now.chain.spans.size == was.chain.spans.size
  require every other in 0..now.chain.spans.size {
    other == row or identical(now.chain.spans[other], was.chain.spans[other])
  }

  require now.slots.is_same_outside(
    was.slots,
    now.chain.spans[row].start,
    now.chain.spans[row].end(),
  )
  claim now.keeps_others(was, row)
}

// Sees that the row is linked. If it needs more than its slack, this also unlinks the empty rows
// that would hide some of the free slots that it could have.
fn Workspace.uncover_slack(edit self, row: Size, extra: Size) {
  claim @keeps_rows(old self)

  if not @chain.spans[row].is_linked { @chain.link_last(row, @chain.tail_start(), 0) }
  if extra > @slack(row) { @chain.unlink_empty_around(row) }
}

fn Workspace.surroundings(self, row: Size) -> placement.Surroundings {
  span = @chain.spans[row]
  last = @chain.last else panic("a workspace that has a row has a last one")
  placement.Surroundings {
    size: span.size,
    before: span.start - @chain.floor(row),
    own: @slack(row),
    next_size: if span.next is some(next) { @chain.spans[next].size } else { 0 },
    after_next: if span.next is some(next) { @slack(next) } else { 0 },
    last_size: @chain.spans[last].size,
    tail: @slack(last),
    free: @free(),
  }
}

fn Workspace.borrow(edit self, row: Size, down: Size, up: Size) {
  claim @keeps_rows(old self)

  @stats.borrows += 1
  if down > 0 { @relocate(row, @chain.spans[row].start - down) }
  if up > 0 {
    next = @chain.spans[row].next else panic("only a next row can lend the slack that follows it")
    @relocate(next, @chain.spans[next].start + up)
  }
}

fn Workspace.move_to_end(edit self, row: Size, gap: Size) {
  claim @keeps_rows(old self)

  @stats.moves_to_end += 1
  (span, start) = (@chain.spans[row], @chain.tail_start() + gap)
  @slots.move(span.start, start, span.size)
  @stats.copied += span.size
  @chain.unlink(row)
  @chain.link_last(row, start, span.size)
  @chain.set_grown(row, span.has_grown)
}

fn Workspace.relocate(edit self, row: Size, start: Size) {
  claim @keeps_rows(old self)

  span = @chain.spans[row]
  @slots.move(span.start, start, span.size)
  @stats.copied += span.size
  @chain.place(row, start, span.size)
}

// Packs the rows toward the start, keeping their order. It leaves `extra` slots after `growing`,
// and shares `spare` more among the rows that have grown. The room is opened where the row is,
// since taking it to the end would need space for two copies of it. No row is copied twice.
fn Workspace.compress(edit self, growing: Size, extra: Size, spare: Size) {
  claim @keeps_rows(old self)

  @stats.compressions += 1

  // Rows that lie packed at the start and get no slack stay where they are. So going back from the
  // end, the search can stop once the entries that it hasn't seen leave no room for a hole.
  var grown_entries = 0
  var unseen = @used
  var grown_unseen = @chain.grown_rows
  var first = growing
  var cursor = @chain.last
  while cursor is some(row) and (grown_unseen > 0 or @chain.spans[row].end() > unseen) {
    span = @chain.spans[row]
    if span.has_grown {
      (grown_entries, grown_unseen) = (grown_entries + span.size, grown_unseen - 1)
    }

    unseen -= span.size
    (first, cursor) = (row, span.previous)
  }

  // The rows that go down move first to last, and then those that go up move last to first. That
  // way none lands on a row that has yet to move.
  var start = unseen, going_up = 0
  cursor = first
  while cursor is some(row) {
    invariant @keeps_rows(old self)

    if start < @chain.spans[row].start { @relocate(row, start) }
    if start > @chain.spans[row].start { going_up += 1 }
    start += packed_size(@chain.spans[row], grown_entries, spare)
      + if row == growing { extra } else { 0 }
    cursor = @chain.spans[row].next
  }

  cursor = @chain.last
  while going_up > 0 and cursor is some(row) {
    invariant @keeps_rows(old self)

    start -= packed_size(@chain.spans[row], grown_entries, spare)
      + if row == growing { extra } else { 0 }
    if start > @chain.spans[row].start {
      @relocate(row, start)
      going_up -= 1
    }

    cursor = @chain.spans[row].previous
  }
}

// The slots that a compression gives the row, for its entries and its slack.
fn packed_size(span: Span, grown_entries: Size, spare: Size) -> Size {
  span.size + if span.has_grown { placement.share(span.size, grown_entries, spare) } else { 0 }
}
