// The upper triangular factor. It's most of a solution's memory, so the pivot rows of a panel share
// one description of their columns, and an entry takes just the 8 bytes of its value.

import ./panel { Pivot, Steps, steps_before }
import ./pivot_rows { Segment }
import ./runs { Run }
import ./sparse_row { SparseRow }

type Part = row(pivot: F64, rest: SparseRow) | panel(Block)

// The pivot rows of one panel. Its values are each row's pivot and then its other entries, with the
// last row first.
type Block {
  inside: List<Steps>,      // For each row, the panel's columns that it has after its pivot.
  segments: List<Segment>,  // The columns to the right of the panel.
  page: Size,
  start: Size,
}

// A list of this many values gets huge pages, and goes back to the system as soon as it's freed.
const largest_page = 1 << 20

pub type Triangle {
  pub readonly entries: Size = 0,
  parts: List<Part> = [],
  pages: List<List<F64>> = [],
  page_left: Size = 0,  // The values that still fit in the last page.
  right_sides: List<F64> = [],
  selected: List<Run> = [],
}

pub fn Triangle.new(size: Size) -> Triangle {
  var triangle = Triangle {}
  triangle.right_sides.reserve_exact(size)
  triangle
}

// Adds the equation `pivot * unknown + rest * unknowns = right_side`.
pub fn Triangle.add_row(edit self, pivot: F64, take rest: SparseRow, right_side: F64) {
  @entries += 1 + rest.size()
  @right_sides.push(right_side)
  @parts.push(:row(pivot, rest))
}

// Adds the next panel's rows. `beyond` has a line of `stride` values for each, as `segments` says.
pub fn Triangle.add_panel(
  edit self,
  pivots: [Pivot],
  segments: [Segment],
  beyond: [F64],
  stride: Size,
) {
  inside = List.filled_by(pivots.size, step => {
    pivots[step].present & steps_before(pivots.size) & ~steps_before(step + 1)
  })

  count = inside.sum(steps => 1 + steps.count_ones()) + pivot_rows.entry_count(segments)
  if count > @page_left {
    @page_left = max(count, min(@entries, largest_page))
    @pages.push([])
    @pages[@pages.size - 1].reserve_exact(@page_left)
  }

  page = @pages.size - 1
  edit values = @pages[page]
  start = values.size
  for step, pivot in reverse pivots {
    var pending = inside[step] | (Steps(1) << step)
    while pending != 0 {
      values.push(pivot.entries[pending.trailing_zeros()])
      pending &= pending - 1
    }

    line = beyond.chunk(step, stride)
    pivot_rows.select(segments, Steps(1) << step, edit @selected)
    for run in @selected { values.extend(line[run.source..run.source + run.count]) }
  }

  for pivot in pivots { @right_sides.push(pivot.right_side) }
  @entries += count
  @page_left -= count
  @parts.push(:panel(Block { inside, segments: copy segments, page, start }))
}

// Returns none if an unknown isn't finite.
pub fn Triangle.substitute_back(take self) -> List<F64>? {
  var unknowns = take @right_sides, selected = List<Run>(), first = unknowns.size
  for part in reverse @parts {
    match part {
      :row(pivot, rest) => {
        first -= 1
        var total = unknowns[first]
        for at, column in rest.columns { total -= rest.values[at] * unknowns[column] }
        unknowns[first] = try divided(total, pivot)
      }
      :panel(block) => {
        first -= block.inside.size
        if not block.substitute(@pages[block.page], edit unknowns, first, edit selected) {
          return none
        }
      }
    }
  }

  unknowns
}

// Replaces the right sides of the block's rows, which begin at `first`, with their unknowns.
fn Block.substitute(
  self,
  page: [F64],
  edit unknowns: [F64],
  first: Size,
  edit selected: List<Run>,
) -> Bool {
  var at = @start
  for step, inside in reverse @inside {
    pivot = page[at]
    at += 1

    var total = unknowns[first + step], pending = inside
    while pending != 0 {
      total -= page[at] * unknowns[first + pending.trailing_zeros()]
      pending &= pending - 1
      at += 1
    }

    pivot_rows.select(@segments, Steps(1) << step, edit selected)
    for run in selected {
      known = unknowns[run.column..run.column + run.count]
      for offset, value in page[at..at + known.size] {
        page.prefetch(at + offset + 256)
        total -= value * known[offset]
      }

      at += run.count
    }

    unknown = divided(total, pivot) else return false
    unknowns[first + step] = unknown
  }

  true
}

inline fn divided(total: F64, pivot: F64) -> F64? {
  unknown = total / pivot
  if unknown.is_finite() { unknown } else { none }
}
