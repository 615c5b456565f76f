// Adds a panel's pivot rows to the other rows that it concerns, where they lie in the workspace.
// A row grows once, by the fill of all the steps, and each of its entries is read and written once.

import ./fillrows { Full, Workspace }
import ./panel { Lanes, Panel, Steps, lanes, max_width }
import ./pivot_rows { PivotRows, load, store, strip }
import ./runs { Gap, Overlap, Run }

// A row's part in the panel. Its gaps and overlaps are ranges in lists that all the rows share.
pub data Update {
  member: Size,
  row: Size,
  applied: Steps,
  fill: Size,
  gaps: (Size, Size),
  overlaps: (Size, Size),
  start: Size = 0,  // Where the row is, once all of them have grown.
  end: Size = 0,
}

pub type Updates {
  pub readonly rows: List<Update> = [],
  pub readonly fill: Size = 0,
  gaps: List<Gap> = [],
  overlaps: List<Overlap> = [],
  scratch: List<F64> = [],
}

pub fn Updates.new() -> Updates { Updates {} }

pub fn Updates.gaps_of(self, update: Update) -> [Gap] { @gaps[update.gaps.0..update.gaps.1] }

// Works out each row's fill, and changes nothing. The rows have already lost the panel's columns.
pub fn Updates.plan(edit self, workspace: Workspace, panel: Panel, pivots: PivotRows) {
  @rows.clear()
  @gaps.clear()
  @overlaps.clear()
  @fill = 0

  // Most rows have taken a step whose pivot row has every column, so they all share one selection.
  var complete = Steps.max_value()
  for segment in pivots.segments { complete &= segment.steps }

  var selected = List<Run>(), selected_for: Steps = 0
  for number, member in panel.members {
    applied = panel.applied(number)
    if member.is_pivot or applied == 0 { continue }

    steps = if applied & complete != 0 { complete } else { applied }
    if steps != selected_for { pivot_rows.select(pivots.segments, steps, edit selected) }
    selected_for = steps

    (first_gap, first_overlap) = (@gaps.size, @overlaps.size)
    fill = runs.plan(workspace.columns(member.row), selected, edit @gaps, edit @overlaps)
    @fill += fill
    @rows.push(Update {
      member: number,
      row: member.row,
      applied,
      fill,
      gaps: (first_gap, @gaps.size),
      overlaps: (first_overlap, @overlaps.size),
    })
  }
}

pub fn Updates.apply(edit self, edit workspace: Workspace, panel: Panel, pivots: PivotRows)
    fails Full {
  for update in @rows {
    if update.fill > 0 {
      workspace.insert_columns(update.row, @gaps_of(update), update.fill)
    }
  }

  for edit update in @rows { (update.start, update.end) = workspace.extent(update.row) }

  @scratch.grow_to(lanes * pivots.stride, 0.0)
  for group in @rows.chunks(lanes) {
    update_group(edit workspace.all_values(), group, @gaps, @overlaps, panel, pivots, edit @scratch)
  }
}

// Updates up to `lanes` rows, in a scratch block that has the pivot rows' columns.
simd fn update_group(
  edit values: [F64],
  group: [Update],
  gaps: [Gap],
  overlaps: [Overlap],
  panel: Panel,
  pivots: PivotRows,
  edit scratch: [F64],
) {
  require group.size <= lanes

  stride = pivots.stride
  var factors = [[0.0; lanes]; max_width], applied: Steps = 0
  for lane, update in group {
    edit row = values[update.start..update.end]
    own_gaps = gaps[update.gaps.0..update.gaps.1]
    runs.open_gaps(edit row, own_gaps, update.fill, (_, edit slots) => slots.fill(0.0))
    for part in overlaps[update.overlaps.0..update.overlaps.1] {
      to = lane * stride + part.source
      scratch[to..to + part.count].copy_from(row[part.target..part.target + part.count])
    }

    for step in 0..max_width { factors[step][lane] = panel.factor(update.member, step) }
    applied |= update.applied
  }

  for number, steps in pivots.strip_steps {
    if steps & applied == 0 { continue }
    add_products(edit scratch, pivots.values, stride, number * strip, factors, steps & applied)
  }

  for lane, update in group {
    edit row = values[update.start..update.end]
    for part in overlaps[update.overlaps.0..update.overlaps.1] {
      from = lane * stride + part.source
      row[part.target..part.target + part.count].copy_from(scratch[from..from + part.count])
    }
  }
}

// Adds the steps' pivot rows to one strip of the scratch block, which stays in registers meanwhile.
// A fused multiply-add would round differently from elimination a column at a time.
inline fn add_products(
  edit scratch: [F64],
  pivot_values: [F64],
  stride: Size,
  offset: Size,
  factors: [Lanes; max_width],
  steps: Steps,
) {
  var sums = [[[0.0; lanes]; 2]; lanes]
  for row in 0..lanes { sums[row] = load<2>(scratch, row * stride + offset) }

  var pending = steps
  while pending != 0 {
    step = pending.trailing_zeros()
    pending &= pending - 1
    added = load<2>(pivot_values, step * stride + offset)
    for row in 0..lanes {
      factor = factors[step][row]
      for vector in 0..2 {
        for lane in 0..lanes { sums[row][vector][lane] += factor * added[vector][lane] }
      }
    }
  }

  for row in 0..lanes { store(edit scratch, row * stride + offset, sums[row]) }
}
