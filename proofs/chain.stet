// Sums along the chain, for the proof of a compression. None of this is compiled.

part of chain

pub spec type Total = entries | grown_rows | grown_entries

pub spec fn Span.part_in(self, total: Total) -> Int {
  match total {
    :entries => @size
    :grown_rows => Int(@has_grown)
    :grown_entries => if @has_grown { @size } else { 0 }
  }
}

pub spec fn Chain.total_before(self, row: Size?, total: Total) -> Int {
  @spans.sum(span => if @is_before(span, row) { span.part_in(total) } else { 0 })
}

// Passing a row adds its part to each total.
pub proof fn Chain.totals_step(self, row: Size) {
  require @links(row)

  claim every total: Total {
    @total_before(@spans[row].next, total) == @total_before(row, total) + @spans[row].part_in(total)
  } by {
    @total_step(row, total)
  }
}

proof fn Chain.total_step(self, row: Size, total: Total) {
  require row < @spans.size and @spans[row].is_linked

  spec next = @spans[row].next

  claim @total_before(next, total) == @total_before(row, total) + @spans[row].part_in(total)

  sum_differs_at(
    @spans,
    row,
    span => if @is_before(span, next) { span.part_in(total) } else { 0 },
    span => if @is_before(span, row) { span.part_in(total) } else { 0 },
  )
}

pub proof fn Chain.totals_at_the_end(self) {
  claim @total_before(none, :entries) == @spans.sum(span => span.size)
  claim @total_before(none, :grown_rows) == @grown_rows
}

// A total is at least any one row's part in it, and is 0 if no row has a part.
pub proof fn Chain.totals_cover(self, row: Size?) {
  claim every span in @spans {
    if @is_before(span, row) and span.has_grown {
      @total_before(row, :grown_rows) > 0 and @total_before(row, :grown_entries) >= span.size
    }
  }

  claim @total_before(row, :grown_entries) >= 0
  claim if every span in @spans { not (@is_before(span, row) and span.has_grown) } {
    @total_before(row, :grown_entries) == 0
  }
}
