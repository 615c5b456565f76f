// Packs the rows toward the start, keeping their order.

part of fillrows

// A compression leaves `extra` slots after `growing`, and shares `spare` more among the rows that
// have grown, which hold `grown_entries`. The rows from `first` on are packed from `start`.
type Packing {
  growing: Size,
  extra: Size,
  spare: Size,
  grown_entries: Size,
  first: Size,
  start: Size,
}

// The slots that the row gets, for its entries and its slack.
fn Packing.slots_for(self, row: Size, size: Size, has_grown: Bool) -> Size {
  require not has_grown or size <= @grown_entries

  slack = if has_grown { placement.share(size, @grown_entries, @spare) } else { 0 }
  size + slack + if row == @growing { @extra } else { 0 }
}

// Rows that lie packed at the start and get no slack stay where they are. So going back from the
// end, the search can stop once the entries that it hasn't seen leave no slot for a hole.
fn Workspace.plan_packing(self, growing: Size, extra: Size, spare: Size) -> Packing {
  proved require growing < @chain.spans.size and @chain.spans[growing].has_grown

  claim result.growing == growing and result.extra == extra and result.spare == spare
  claim result.suits(@chain)

  var grown_entries = 0, unseen = @used, grown_unseen = @chain.grown_rows
  var first: Size? = none, cursor = @chain.last
  proof @chain.totals_at_the_end()
  while cursor is some(row) and (grown_unseen > 0 or @chain.spans[row].end() > unseen) {
    invariant chain.are_neighbors(@chain.spans, cursor, first)
    invariant unseen == @chain.total_before(first, :entries)
    invariant grown_unseen == @chain.total_before(first, :grown_rows)
    invariant grown_entries + @chain.total_before(first, :grown_entries)
      == @chain.total_before(none, :grown_entries)

    span = @chain.spans[row]
    prove span.next == first
    proof @chain.totals_step(row)
    if span.has_grown {
      (grown_entries, grown_unseen) = (grown_entries + span.size, grown_unseen - 1)
    }

    unseen -= span.size
    (first, cursor) = (row, span.previous)
  }

  proof @chain.totals_cover(first)
  proof @chain.totals_cover(none)
  prove every span in @chain.spans { not (span.has_grown and @chain.is_before(span, first)) }
  Packing {
    growing,
    extra,
    spare,
    grown_entries,
    first: first else panic("the growing row has grown"),
    start: unseen,
  }
}

// Leaves `extra` slots after `growing`, and shares `spare` more among the rows that have grown.
// The room is opened where the row is, since taking it to the end would need space for two copies
// of it. No row is copied twice. Returns the first of the rows that it packed.
fn Workspace.compress(edit self, growing: Size, extra: Size, spare: Size) -> Size {
  proved require growing < @chain.spans.size and @chain.spans[growing].has_grown
  proved require @used + extra + spare <= @capacity()

  claim @keeps_rows(old self) and @chain.has_same_links(old @chain)
  claim @slack(growing) >= extra

  @stats.compressions += 1
  packing = @plan_packing(growing, extra, spare)

  // The rows that go down move first to last, and then those that go up move last to first. That
  // way none lands on a row that has yet to move.
  var start = packing.start, cursor: Size? = packing.first, first_up: Size? = none
  spec was = @chain
  spec var targets = List.filled(was.spans.size, 0), slack = 0
  while cursor is some(row) {
    invariant @keeps_rows(old self) and @chain.has_same_links(was)
    invariant packing.covers(was, cursor) and packing.covers(was, first_up)
    invariant first_up is not some(up) or was.is_before(was.spans[up], cursor)
    invariant @chain.ends_by(cursor, start) and packing.can_spare(was, cursor, slack)
    invariant start
      == was.total_before(cursor, :entries)
        + slack
        + if was.is_before(was.spans[growing], cursor) { extra } else { 0 }
    invariant packing.has_targets(was, targets, cursor, start)
    invariant packing.has_moved(was, @chain, targets, cursor, first_up, cursor)

    span = @chain.spans[row]
    if start < span.start { @relocate(row, start) }
    if start > span.start and first_up is none { first_up = row }
    slots = packing.slots_for(row, span.size, span.has_grown)
    proof was.totals_step(row)
    spec share = slots - span.size - if row == growing { extra } else { 0 }
    proof packing.spares_one_more(was, row, slack, share)
    spec slack += share
    spec targets = targets.with_item_at(row, start)
    start += slots
    cursor = span.next
  }

  prove slack <= spare
  prove start <= @capacity()
  spec end = start
  spec var settled: Size? = none
  cursor = @chain.last
  while first_up is some(lowest) and cursor is some(row) {
    invariant @keeps_rows(old self) and @chain.has_same_links(was)
    invariant packing.covers(was, first_up) and chain.are_neighbors(was.spans, cursor, settled)
    invariant first_up is not some(up) or was.is_before(was.spans[up], settled)
    invariant start == if settled is some(next) { targets[next] } else { end }
    invariant packing.has_moved(was, @chain, targets, none, first_up, settled)

    span = @chain.spans[row]
    prove span.next == settled
    start -= packing.slots_for(row, span.size, span.has_grown)
    if start > span.start { @relocate(row, start) }
    if row == lowest { first_up = none }
    spec settled = row
    cursor = span.previous
  }

  packing.first
}
