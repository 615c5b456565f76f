// Adds a panel's pivot rows to the other rows that it concerns, where they lie in the workspace.
// A row grows once, by the fill of all the steps, and each of its entries is read and written once.

import ./fillrows { Full, Workspace }
import ./panel { Lanes, Panel, Steps, lanes, max_width }
import ./pivot_rows { PivotRows, load, store, strip }
import ./runs { Gap, Overlap, Run }

// A row's part in the panel. Its gaps and overlaps are ranges in lists that all the rows share.
pub data Update {
  member: Size,
  row: Size,
  applied: Steps,
  fill: Size,
  gaps: (Size, Size),
  overlaps: (Size, Size),
  start: Size = 0,  // Where the row is, once all of them have grown.
  end: Size = 0,
}

pub type Updates {
  pub readonly rows: List<Update> = [],
  pub readonly fill: Size = 0,
  gaps: List<Gap> = [],
  overlaps: List<Overlap> = [],
}

pub fn Updates.new() -> Updates { Updates {} }

pub fn Updates.gaps_of(self, update: Update) -> [Gap] { @gaps[update.gaps.0..update.gaps.1] }

// Works out each row's fill, and changes nothing. The rows have already lost the panel's columns.
pub fn Updates.plan(edit self, workspace: Workspace, panel: Panel, pivots: PivotRows) {
  @rows.clear()
  @gaps.clear()
  @overlaps.clear()
  @fill = 0

  // Most rows have taken a step whose pivot row has every column, so they all share one selection.
  var complete = Steps.max_value()
  for segment in pivots.segments { complete &= segment.steps }

  var selected = List<Run>(), selected_for: Steps = 0
  for number, member in panel.members {
    applied = panel.applied(number)
    if member.is_pivot or applied == 0 { continue }

    steps = if applied & complete != 0 { complete } else { applied }
    if steps != selected_for { pivot_rows.select(pivots.segments, steps, edit selected) }
    selected_for = steps

    (first_gap, first_overlap) = (@gaps.size, @overlaps.size)
    fill = runs.plan(workspace.columns(member.row), selected, edit @gaps, edit @overlaps)
    @fill += fill
    @rows.push(Update {
      member: number,
      row: member.row,
      applied,
      fill,
      gaps: (first_gap, @gaps.size),
      overlaps: (first_overlap, @overlaps.size),
    })
  }
}

pub fn Updates.apply(edit self, edit workspace: Workspace, panel: Panel, pivots: PivotRows)
    fails Full {
  for update in @rows {
    if update.fill > 0 {
      workspace.insert_columns(update.row, @gaps_of(update), update.fill)
    }
  }

  for edit update in @rows { (update.start, update.end) = workspace.extent(update.row) }

  work = Work { gaps: @gaps, overlaps: @overlaps, panel, pivots }
  update_rows(edit workspace.all_values(), 0, @rows, work)
}

// What the updates of all the rows read.
type Work { gaps: [Gap], overlaps: [Overlap], panel: read Panel, pivots: read PivotRows }

// `values` holds the workspace's slots from `base` on.
simd fn update_rows(edit values: [F64], base: Size, rows: [Update], work: Work) {
  for group in rows.chunks(lanes) {
    for update in group {
      gaps = work.gaps[update.gaps.0..update.gaps.1]
      edit row = values[update.start - base..update.end - base]
      runs.open_gaps(edit row, gaps, update.fill, (_, edit slots) => slots.fill(0.0))
    }

    update_group(edit values, base, group, work)
  }
}

// Where a row has got to, in its overlaps.
type Cursor { start: Size, next: Size, end: Size }

// Updates up to `lanes` rows, a strip at a time. The last row of a smaller group is also given the
// spare lanes, which then compute and store the same values as it does.
inline fn update_group(edit values: [F64], base: Size, group: [Update], work: Work) {
  require 0 < group.size <= lanes

  var factors = [[0.0; lanes]; max_width], applied: Steps = 0
  var cursors = [Cursor { start: 0, next: 0, end: 0 }; lanes]
  for lane in 0..lanes {
    update = group[min(lane, group.size - 1)]
    for step in 0..max_width { factors[step][lane] = work.panel.factor(update.member, step) }
    applied |= update.applied
    cursors[lane] = Cursor {
      start: update.start - base,
      next: update.overlaps.0,
      end: update.overlaps.1,
    }
  }

  // Up to `unbroken`, column `at` of the pivot rows meets `shifts[lane] + at` in each row.
  var shifts = [0; lanes], unbroken = 0, staged = [0.0; lanes * strip]
  for number, strip_steps in work.pivots.strip_steps {
    (at, steps) = (number * strip, strip_steps & applied)
    if steps == 0 { continue }
    if at + strip > unbroken {
      unbroken = advance(edit cursors, edit shifts, work.overlaps, at)
    }

    if at + strip <= unbroken {
      add_products(edit values, lane => shifts[lane] + at, factors, steps, work.pivots, at)
      continue
    }

    // Some row has other columns among these, or lacks some, so the strip is updated in a copy.
    each_piece(cursors, work.overlaps, at, (slot, place, count) => {
      staged[place..place + count].copy_from(values[slot..slot + count])
    })

    add_products(edit staged, lane => lane * strip, factors, steps, work.pivots, at)
    each_piece(cursors, work.overlaps, at, (slot, place, count) => {
      values[slot..slot + count].copy_from(staged[place..place + count])
    })
  }
}

// Passes the overlaps that end by `at`, and returns how far from there all the rows are unbroken.
inline fn advance(
  edit cursors: [Cursor; lanes],
  edit shifts: [Int; lanes],
  overlaps: [Overlap],
  at: Size,
) -> Int {
  var unbroken = Int.max_value()
  for lane, edit cursor in cursors {
    while cursor.next < cursor.end and overlaps[cursor.next].source_end() <= at { cursor.next += 1 }
    if cursor.next < cursor.end and overlaps[cursor.next].source <= at {
      overlap = overlaps[cursor.next]
      shifts[lane] = cursor.start + overlap.target - overlap.source
      unbroken = min(unbroken, overlap.source_end())
    } else {
      unbroken = at
    }
  }

  unbroken
}

// Visits the rows' entries in the strip that begins at `at`. It passes the slot of each piece, its
// place in a block with a strip for each lane, and its size.
inline fn each_piece(
  cursors: [Cursor; lanes],
  overlaps: [Overlap],
  at: Size,
  visit: fn(Int, Int, Int),
) {
  for lane, cursor in cursors {
    for overlap in overlaps[cursor.next..cursor.end] {
      if overlap.source >= at + strip { break }
      (from, to) = (max(overlap.source, at), min(overlap.source_end(), at + strip))
      visit(
        cursor.start + overlap.target + from - overlap.source,
        lane * strip + from - at,
        to - from,
      )
    }
  }
}

// Adds the steps' pivot rows to one strip of each row, which stays in registers meanwhile. A fused
// multiply-add would round differently from elimination a column at a time.
inline fn add_products(
  edit values: [F64],
  place_of: fn(Size) -> Int,
  factors: [Lanes; max_width],
  steps: Steps,
  pivots: PivotRows,
  at: Size,
) {
  var sums = [[[0.0; lanes]; 2]; lanes]
  for row in 0..lanes {
    sums[row] = load<2>(values, place_of(row))
    values.prefetch(place_of(row) + 2 * strip)
    values.prefetch(place_of(row) + 2 * strip + lanes)
  }

  (lines, stride) = (pivots.values[at..], pivots.stride)
  var pending = steps
  while pending != 0 {
    step = pending.trailing_zeros()
    pending &= pending - 1
    added = load<2>(lines, step * stride)
    for row in 0..lanes {
      factor = factors[step][row]
      for vector in 0..2 {
        for lane in 0..lanes { sums[row][vector][lane] += factor * added[vector][lane] }
      }
    }
  }

  for row in 0..lanes { store(edit values, place_of(row), sums[row]) }
}
