// Keeps the rows linked in storage order, and moves them.
//
// Slack isn't recorded anywhere. It's whatever lies between one row's end and the next one's start,
// so a row that leaves gives its space to its neighbors just by being unlinked.

part of fillrows

type Span {
  start: Size,
  size: Size = 0,
  previous: Size? = none,
  next: Size? = none,
  is_finished: Bool = false,
}

fn Span.end(self) -> Size { @start + @size }

fn Workspace.free(self) -> Size { @capacity() - @used }

fn Workspace.full(self, extra: Size) -> Full {
  Full { needed: @used + extra, capacity: @capacity() }
}

// Where the free slots after the last row begin.
fn Workspace.tail_start(self) -> Size {
  if @last is some(last) { @spans[last].end() } else { 0 }
}

fn Workspace.slack(self, row: Size) -> Size {
  span = @spans[row]
  limit = if span.next is some(next) { @spans[next].start } else { @capacity() }
  limit - span.end()
}

// Takes `extra` slots of the row's slack into use.
fn Workspace.lengthen(edit self, row: Size, extra: Size) {
  require extra <= @slack(row)

  @spans[row].size += extra
  @used += extra
  @peak = max(@peak, @used)
}

fn Workspace.link_last(edit self, row: Size) {
  @spans[row].previous = @last
  @spans[row].next = none
  if @last is some(last) { @spans[last].next = row } else { @first = row }
  @last = row
}

fn Workspace.unlink(edit self, row: Size) {
  span = @spans[row]
  if span.previous is some(previous) {
    @spans[previous].next = span.next
  } else {
    @first = span.next
  }

  if span.next is some(next) {
    @spans[next].previous = span.previous
  } else {
    @last = span.previous
  }
}

fn Workspace.relocate(edit self, row: Size, start: Size) {
  edit span = @spans[row]
  @slots.move(span.start, start, span.size)
  @stats.copied += span.size
  span.start = start
}

// Packs the rows toward the start, keeping their order, and leaves `slack` slots after `growing`.
// The room is opened where the row is, since taking it to the end would need space for two copies
// of it. No row is copied twice.
fn Workspace.compress(edit self, growing: Size, slack: Size) {
  @stats.compressions += 1

  var start = 0, cursor = @first
  while cursor is some(row) {
    if start < @spans[row].start { @relocate(row, start) }
    start += @spans[row].size
    if row == growing { start += slack }
    cursor = @spans[row].next
  }
}
