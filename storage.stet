// Keeps the rows linked in storage order, and moves them.
//
// Slack isn't recorded anywhere. It's whatever lies between one row's end and the next one's start,
// so a row that leaves gives its space to its neighbors just by being unlinked.
//
// An empty row is unlinked once it's in a growing row's way, and is linked last when it grows
// itself. Leaving it linked and looking past it would cost a walk over the same rows each time.

part of fillrows

type Span {
  start: Size,
  size: Size = 0,
  previous: Size? = none,
  next: Size? = none,
  is_linked: Bool = false,
  has_grown: Bool = false,
  is_finished: Bool = false,
}

fn Span.end(self) -> Size { @start + @size }

fn Workspace.free(self) -> Size { @capacity() - @used }

fn Workspace.full(self, extra: Size) -> Full {
  Full { needed: @used + extra, capacity: @capacity() }
}

// Where the free slots after the last row begin.
fn Workspace.tail_start(self) -> Size {
  if @last is some(last) { @spans[last].end() } else { 0 }
}

fn Workspace.slack(self, row: Size) -> Size {
  span = @spans[row]
  limit = if span.next is some(next) { @spans[next].start } else { @capacity() }
  limit - span.end()
}

// Adds `extra` slots to the end of a row, for the caller to fill. Any row may move.
fn Workspace.grow(edit self, row: Size, extra: Size) fails Full {
  if extra > @free() { fail @full(extra) }

  @uncover_slack(row, extra)
  @set_grown(row, true)
  match placement.choose(@surroundings(row), extra) {
    :stay => {}
    :borrow(down, up) => @borrow(row, down, up)
    :to_end(gap) => @move_to_end(row, gap)
    :compress(spare) => @compress(row, extra, spare)
    :refuse => panic("the entries were found to fit")
  }

  @spans[row].size += extra
  @used += extra
  @peak = max(@peak, @used)
}

// Sees that the row is linked. If it needs more than its slack, this also unlinks the empty rows
// that would hide some of the free slots that it could have.
fn Workspace.uncover_slack(edit self, row: Size, extra: Size) {
  if not @spans[row].is_linked {
    @spans[row].start = @tail_start()
    @link_last(row)
  }

  if extra <= @slack(row) { return }
  while @spans[row].previous is some(previous) and @spans[previous].size == 0 { @vacate(previous) }
  @vacate_empty_after(row)
  if @spans[row].next is some(next) { @vacate_empty_after(next) }
  while @last is some(last) and last != row and @spans[last].size == 0 { @vacate(last) }
}

fn Workspace.vacate_empty_after(edit self, row: Size) {
  while @spans[row].next is some(next) and @spans[next].size == 0 { @vacate(next) }
}

// Leaves the row with no entries and no place.
fn Workspace.vacate(edit self, row: Size) {
  if @spans[row].is_linked { @unlink(row) }
  @set_grown(row, false)
  @spans[row] = Span { start: 0 }
}

fn Workspace.set_grown(edit self, row: Size, has_grown: Bool) {
  @grown_rows += Int(has_grown) - Int(replace(edit @spans[row].has_grown, has_grown))
}

fn Workspace.surroundings(self, row: Size) -> placement.Surroundings {
  span = @spans[row]
  last = @last else panic("a workspace that has a row has a last one")
  placement.Surroundings {
    size: span.size,
    before: if span.previous is some(previous) { @slack(previous) } else { span.start },
    own: @slack(row),
    next_size: if span.next is some(next) { @spans[next].size } else { 0 },
    after_next: if span.next is some(next) { @slack(next) } else { 0 },
    last_size: @spans[last].size,
    tail: @slack(last),
    free: @free(),
  }
}

fn Workspace.borrow(edit self, row: Size, down: Size, up: Size) {
  @stats.borrows += 1
  if down > 0 { @relocate(row, @spans[row].start - down) }
  if up > 0 {
    next = @spans[row].next else panic("only a next row can lend the slack that follows it")
    @relocate(next, @spans[next].start + up)
  }
}

fn Workspace.move_to_end(edit self, row: Size, gap: Size) {
  @stats.moves_to_end += 1
  @relocate(row, @tail_start() + gap)
  @unlink(row)
  @link_last(row)
}

fn Workspace.link_last(edit self, row: Size) {
  @spans[row].is_linked = true
  @spans[row].previous = @last
  @spans[row].next = none
  if @last is some(last) { @spans[last].next = row } else { @first = row }
  @last = row
}

fn Workspace.unlink(edit self, row: Size) {
  span = @spans[row]
  if span.previous is some(previous) {
    @spans[previous].next = span.next
  } else {
    @first = span.next
  }

  if span.next is some(next) {
    @spans[next].previous = span.previous
  } else {
    @last = span.previous
  }
}

fn Workspace.relocate(edit self, row: Size, start: Size) {
  edit span = @spans[row]
  @slots.move(span.start, start, span.size)
  @stats.copied += span.size
  span.start = start
}

// Packs the rows toward the start, keeping their order. It leaves `extra` slots after `growing`,
// and shares `spare` more among the rows that have grown. The room is opened where the row is,
// since taking it to the end would need space for two copies of it. No row is copied twice.
fn Workspace.compress(edit self, growing: Size, extra: Size, spare: Size) {
  @stats.compressions += 1

  // Rows that lie packed at the start and get no slack stay where they are. So going back from the
  // end, the search can stop once the entries that it hasn't seen leave no room for a hole.
  var grown_entries = 0, unseen = @used, grown_unseen = @grown_rows, first = growing, cursor = @last
  while cursor is some(row) and (grown_unseen > 0 or @spans[row].end() > unseen) {
    span = @spans[row]
    if span.has_grown {
      (grown_entries, grown_unseen) = (grown_entries + span.size, grown_unseen - 1)
    }

    unseen -= span.size
    (first, cursor) = (row, span.previous)
  }

  // The rows that go down move first to last, and then those that go up move last to first. That
  // way none lands on a row that has yet to move.
  var start = unseen, going_up = 0
  cursor = first
  while cursor is some(row) {
    if start < @spans[row].start { @relocate(row, start) }
    if start > @spans[row].start { going_up += 1 }
    start += @spans[row].packed_size(grown_entries, spare) + if row == growing { extra } else { 0 }
    cursor = @spans[row].next
  }

  cursor = @last
  while going_up > 0 and cursor is some(row) {
    start -= @spans[row].packed_size(grown_entries, spare) + if row == growing { extra } else { 0 }
    if start > @spans[row].start {
      @relocate(row, start)
      going_up -= 1
    }

    cursor = @spans[row].previous
  }
}

// The slots that a compression gives the row, for its entries and its slack.
fn Span.packed_size(self, grown_entries: Size, spare: Size) -> Size {
  @size + if @has_grown { placement.share(@size, grown_entries, spare) } else { 0 }
}
