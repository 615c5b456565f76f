// Makes room for a row to grow, and moves rows to get it.

part of fillrows

fn Workspace.free(self) -> Size { @capacity() - @used }

fn Workspace.full(self, extra: Size) -> Full {
  Full { needed: @used + extra, capacity: @capacity() }
}

fn Workspace.slack(self, row: Size) -> Size {
  @chain.ceiling(row, @capacity()) - @chain.spans[row].end()
}

// Finds room for `extra` new entries, none of which goes after more than `head` of the row's own.
// It returns where the row is to start, and how many of its entries are to come before the spare
// slots. The caller moves that many to the new start.
//
// Elimination frees slots at a row's front, and often fills in near there. Using those slots leaves
// the rest of a long row where it is. But while it has slack of its own, it leaves the previous
// row's reservation alone.
fn Workspace.find_room(edit self, row: Size, extra: Size, head: Size) -> (Size, Size) fails Full {
  proved require @has_row(row) and head <= @span(row).size

  claim fails == (extra > (old self).free())
  claim if fails { identical(self, old self) }
  claim @keeps_rows(old self)
  claim if succeeds {
    @has_room(row, result.0, extra) and head <= result.1 <= @span(row).size
  }

  claim if succeeds {
    if result.0 == @span(row).start {
      result.1 == @span(row).size and @grew_by_the_rules(old self, row, extra)
    } else {
      result.0 + extra == @span(row).start and @span(row).size > 0 and @moved_nothing(old self)
    }
  }

  claim if succeeds and (old self).fits_in_place(row, extra) {
    result.0 == (old self).span(row).start or 3 * head < @span(row).size
  }

  claim if succeeds
      and (old self).is_undisturbed()
      and @span(row).size + extra <= (old self).allotted(row) {
    result.0 == (old self).span(row).start
      and @keeps_places(old self)
      and @chain.last == (old @chain).last
  }

  if extra > @free() { fail @full(extra) }

  span = @chain.spans[row]
  if placement.is_near_front(head, span.size)
      and 0 < extra <= span.start - @chain.floor(row)
      and (extra <= span.start - @chain.beyond_reservation(span.previous) or extra > @slack(row)) {
    @chain.set_grown(row, true)
    return (span.start - extra, head)
  }

  // Most calls end here, and so needn't measure the row's surroundings.
  if span.is_linked and extra <= @slack(row) {
    @chain.set_grown(row, true)
    return (span.start, span.size)
  }

  (@make_room(row, extra), span.size)
}

// Leaves `extra` free slots after a row, and returns where the row then starts. Any row may move.
fn Workspace.make_room(edit self, row: Size, extra: Size) -> Size {
  proved require @has_row(row) and extra <= @free()

  claim @grew_by_the_rules(old self, row, extra) and @keeps_rows(old self)
  claim @chain.links(row) and result == @chain.spans[row].start and @slack(row) >= extra
  claim if (old self).fits_in_place(row, extra) { result == (old self).span(row).start }
  claim if (old self).can_append(row, extra) { @appended(old self, row) }
  claim (old @chain).links(row) or @took_only_what_it_lacked(old self, extra)

  @uncover_slack(row, extra)
  @chain.set_grown(row, true)
  around = @surroundings(row)
  proof measures_all(self, old self, row, extra, around)
  choice = placement.choose(around, extra)
  if choice is not :stay {
    @make_move(row, extra, choice)
    spacing.note_move(edit @chain, row, choice, @capacity(), @free())
  }

  @chain.spans[row].start
}

// Moves rows as was chosen, which leaves `extra` free slots after this one.
fn Workspace.make_move(edit self, row: Size, extra: Size, choice: placement.Choice) {
  proved require @chain.links(row) and @chain.spans[row].has_grown
  proved require match choice {
    :borrow(down, up) => @can_borrow(row, down, up) and extra <= @slack(row) + down + up
    :to_end(gap) => @chain.tail_start() + gap + @span(row).size + extra <= @capacity()
    :compress(spare) => @used + extra + spare <= @capacity()
    :stay | :refuse => true
  }

  claim @keeps_rows(old self) and @chain.links(row) and @slack(row) >= extra
  claim match choice {
    :borrow(_, _) => @moved_locally(old self, row) and @kept_order(old self, row)
    :to_end(_) => @moved_locally(old self, row)
    else => true
  }

  match choice {
    :borrow(down, up) => @borrow(row, down, up)
    :to_end(gap) => @move_to_end(row, gap)
    :compress(spare) => {
      first = @compress(row, extra, spare)
      spec packed = @chain
      @chain.drop_packed_empty_rows(first, row)
      prove @chain.ceiling(row, @capacity()) >= packed.ceiling(row, @capacity())
    }
    :stay | :refuse => panic("the row was short of slack, and its entries were found to fit")
  }
}

// Gives a row `extra` more slots and this start, once the caller has filled them.
fn Workspace.lengthen(edit self, row: Size, start: Size, extra: Size) {
  proved require @has_room(row, start, extra)
  proved require is_rising(@slots.columns[start..start + @span(row).size + extra])

  claim identical(@slots, old @slots) and @chain.spans.size == (old @chain).spans.size
  claim @has_row(row) and @chain.spans[row].start == start
  claim @used == old @used + extra and @used == @chain.spans.sum(span => span.size)
  claim @chain.spans[row].size == (old @chain).spans[row].size + extra
  claim every other, span in @chain.spans {
    other == row or identical(span, (old @chain).spans[other])
  }

  claim if start == (old self).span(row).start {
    @keeps_places(old self) and @chain.last == (old @chain).last
  }

  @chain.place(row, start, @chain.spans[row].size + extra)
  @chain.spacing.note_gain(extra)
  @used += extra
  @peak = max(@peak, @used)
}

// Sees that the row is linked. If it needs more than its slack, this also unlinks the empty rows
// that would hide some of the free slots that it could have.
fn Workspace.uncover_slack(edit self, row: Size, extra: Size) {
  proved require @has_row(row) and extra <= @capacity()

  claim @keeps_rows(old self) and @moved_nothing(old self) and @chain.links(row)
  claim @chain.hides_nothing(row, extra, @capacity())
  claim if (old self).can_append(row, extra) { @appended(old self, row) and extra <= @slack(row) }
  claim if not (old @chain).links(row) and (old self).fits_at_end(extra) {
    @spares_before(old self, @capacity() - extra) and extra <= @slack(row)
  }

  claim if (old @chain).links(row) {
    @span(row).start == (old self).span(row).start
  } else {
    @chain.ends_by(none, @span(row).start)
  }

  if not @chain.spans[row].is_linked {
    @chain.make_way_for_new_row(@capacity() - extra)
    @chain.link_last(row, spacing.start_at_end(@chain, extra, @capacity()), 0)
  }

  if extra > @slack(row) { @chain.make_way_for_growth(row, extra, @capacity()) }
}

fn Workspace.surroundings(self, row: Size) -> placement.Surroundings {
  span = @chain.spans[row]
  last = @chain.last else panic("a workspace that has a row has a last one")
  placement.Surroundings {
    size: span.size,
    before: span.start - @chain.floor(row),
    own: @slack(row),
    next_size: if span.next is some(next) { @chain.spans[next].size } else { 0 },
    after_next: if span.next is some(next) { @slack(next) } else { 0 },
    last_size: @chain.spans[last].size,
    last_reserved: @chain.beyond_reservation(last) - @chain.tail_start(),
    tail: @slack(last),
    free: @free(),
  }
}

fn Workspace.borrow(edit self, row: Size, down: Size, up: Size) {
  proved require @chain.links(row) and @can_borrow(row, down, up)

  claim @keeps_rows(old self) and @chain.has_same_links(old @chain)
  claim @slack(row) == (old self).slack(row) + down + up
  claim @moved_locally(old self, row) and @kept_order(old self, row)

  @stats.borrows += 1
  if down > 0 { @relocate(row, @chain.spans[row].start - down) }
  if up > 0 {
    next = @chain.spans[row].next else panic("only a next row can lend the slack that follows it")
    @relocate(next, @chain.spans[next].start + up)
  }
}

fn Workspace.move_to_end(edit self, row: Size, gap: Size) {
  proved require @chain.links(row)

  claim @keeps_rows(old self)
  claim @chain.last == row and @chain.spans[row].start == (old @chain).tail_start() + gap
  claim @moved_locally(old self, row)

  @stats.moves_to_end += 1
  (span, start) = (@chain.spans[row], @chain.tail_start() + gap)
  @slots.move(span.start, start, span.size)
  @stats.copied += span.size
  @chain.unlink(row)
  @chain.link_last(row, start, span.size)
  @chain.set_grown(row, span.has_grown)
}

fn Workspace.relocate(edit self, row: Size, start: Size) {
  proved require @chain.links(row) and @chain.has_space(row, start, @chain.spans[row].size)

  claim @keeps_rows(old self) and @chain.has_same_links(old @chain)
  claim every other, span in @chain.spans {
    span.start == if other == row { start } else { (old @chain).spans[other].start }
  }

  span = @chain.spans[row]
  @slots.move(span.start, start, span.size)
  @stats.copied += span.size
  @chain.place(row, start, span.size)
}
