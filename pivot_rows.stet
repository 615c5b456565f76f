// What a panel's pivot rows have to the right of the panel, as a dense block with a line for each
// step. Its columns are those that any of the rows has, and masks say which entries really exist.

import ./panel { Pivot, Steps, lanes, max_width }
import ./runs { Run }
import ./sparse_row { Column, is_rising }

// Updates take this many of the block's columns at a time.
pub const strip = 2 * lanes

// Consecutive columns, which the pivot rows of just these steps have.
pub data Segment { column: Column, count: u32, steps: Steps }

pub fn Segment.end(self) -> Size { Size(@column) + @count }

pub fn entry_count(segments: [Segment]) -> Size {
  segments.sum(segment => Int(segment.count) * segment.steps.count_ones())
}

// Columns that the pivot rows of `given` had from the start, and those of `steps` have in the end.
pub data Origin { count: Size, given: Steps, steps: Steps }

// One run of a pivot row, whose values are at `from` in the workspace.
type Piece { step: Size, column: Size, count: Size, from: Size }

pub type PivotRows {
  pub readonly segments: List<Segment> = [],
  pub readonly origins: List<Origin> = [],
  pub readonly width: Size = 0,
  pub readonly stride: Size = 0,
  pub readonly strip_steps: List<Steps> = [],  // For each strip, the steps with an entry in it.
  pieces: List<Piece> = [],
  edges: List<Size> = [],  // The columns at which a piece begins or ends.

  // For each edge, the steps whose pieces begin or end there, and later its place in the block.
  // Other columns have 0.
  marks: List<u64> = [],
}

pub fn PivotRows.new() -> PivotRows { PivotRows {} }

// Notes the columns of a step's pivot row, and where its values will be found.
pub fn PivotRows.add(edit self, step: Size, columns: [Column], from: Size) {
  proved require is_rising(columns)

  if columns.last() is some(last) { @marks.grow_to(Size(last) + 2, 0) }

  var at: Size = 0
  while at < columns.size {
    count = runs.length_at(columns, at, columns.size)
    column = Size(columns[at])
    @pieces.push(Piece { step, column, count, from: from + at })
    for edge in [column, column + count] {
      if @marks[edge] == 0 { @edges.push(edge) }
      @marks[edge] |= Steps(1) << step
    }

    at += count
  }
}

// Lays out the block for the rows that were added, and copies their values to its lines.
pub fn PivotRows.gather(edit self, pivots: [Pivot], stored: [F64], edit lines: List<F64>) {
  @find_segments(pivots)
  @stride = @width.round_up(2 * strip)
  lines.clear()
  lines.grow_by(pivots.size * @stride, 0.0)
  for piece in @pieces {
    to = piece.step * @stride + Size(@marks[piece.column])
    lines[to..to + piece.count].copy_from(stored[piece.from..piece.from + piece.count])
  }

  for edge in @edges { @marks[edge] = 0 }
  @edges.clear()
  @pieces.clear()

  @strip_steps.clear()
  @strip_steps.grow_by(@stride / strip, 0)
  var source = 0
  for segment in @segments {
    end = source + segment.count
    for number in source / strip..end.ceil_div(strip) { @strip_steps[number] |= segment.steps }
    source = end
  }
}

fn PivotRows.find_segments(edit self, pivots: [Pivot]) {
  reach = reach_of(pivots)
  @edges.sort()
  @segments.clear()
  @origins.clear()
  @width = 0
  var given: Steps = 0
  for number, edge in @edges {
    given ^= replace(edit @marks[edge], u64(@width))
    if given == 0 { continue }

    var steps: Steps = 0
    while given & ~steps != 0 { steps |= reach[(given & ~steps).trailing_zeros()] }

    count = @edges[number + 1] - edge
    @origins.push(Origin { count, given, steps })
    @width += count
    if edit @segments.last() is some(last) and last.steps == steps and last.end() == edge {
      last.count += u32(count)
    } else {
      @segments.push(Segment { column: Column(edge), count: u32(count), steps })
    }
  }
}

// For each step, the pivot rows that end up with every column of its own, including itself.
simd fn reach_of(pivots: [Pivot]) -> [Steps; max_width] {
  var reach = [Steps(0); max_width]
  for step, pivot in pivots {
    bit = Steps(1) << step
    for earlier in 0..max_width {
      reach[earlier] |= if reach[earlier] & pivot.applied != 0 or earlier == step { bit } else { 0 }
    }
  }

  reach
}

// Brings each line up to date. It takes two strips at a time, since fewer sums would each have to
// wait for their last addition.
pub simd fn PivotRows.apply_earlier_steps(self, edit values: [F64], pivots: [Pivot]) {
  (stride, strip_steps) = (@stride, @strip_steps[..])
  for pair in 0..strip_steps.size / 2 {
    offset = pair * 2 * strip
    in_strips = strip_steps[2 * pair] | strip_steps[2 * pair + 1]
    for step, pivot in pivots {
      var pending = pivot.applied & in_strips
      if pending == 0 { continue }

      own = step * stride + offset
      var sums = load<4>(values, own)
      while pending != 0 {
        earlier = pending.trailing_zeros()
        pending &= pending - 1
        (factor, added) = (pivot.entries[earlier], load<4>(values, earlier * stride + offset))
        for vector in 0..4 {
          for lane in 0..lanes { sums[vector][lane] += factor * added[vector][lane] }
        }
      }

      store(edit values, own, sums)
    }
  }
}

pub inline fn load<n>(values: [F64], at: Size) -> [[F64; lanes]; n] {
  source = values[at..at + n * lanes]
  var vectors = [[0.0; lanes]; n]
  for vector in 0..n {
    for lane in 0..lanes { vectors[vector][lane] = source[vector * lanes + lane] }
  }

  vectors
}

pub inline fn store<n>(edit values: [F64], at: Size, vectors: [[F64; lanes]; n]) {
  edit target = values[at..at + n * lanes]
  for vector in 0..n {
    for lane in 0..lanes { target[vector * lanes + lane] = vectors[vector][lane] }
  }
}

// Lists the columns that the pivot row of any of these steps has.
pub fn select(segments: [Segment], steps: Steps, edit selected: List<Run>) {
  selected.clear()
  var source: Size = 0, end = -1
  for segment in segments {
    if segment.steps & steps != 0 {
      if segment.column == end {
        selected[selected.size - 1].count += segment.count
      } else {
        selected.push(Run { column: segment.column, count: segment.count, source })
      }

      end = segment.end()
    }

    source += segment.count
  }
}
