// Adds a panel's pivot rows to the other rows that it concerns, where they lie in the workspace.
// A row grows once, by the fill of all the steps, and each of its entries is read and written once.

import parallel

import ./fillrows { Full, Workspace }
import ./panel { Lanes, Panel, Steps, lanes, max_width }
import ./pivot_rows { PivotRows, load, store, strip }
import ./runs { Gap, Overlap, Run }

// A row's part in the panel. Its gaps and overlaps are ranges in lists that all the rows share.
pub data Update {
  member: Size,
  row: Size,
  applied: Steps,
  fill: Size,
  gaps: (Size, Size),
  overlaps: (Size, Size),
  start: Size = 0,  // Where the row is, once all of them have grown.
  end: Size = 0,
}

pub type Updates {
  pub readonly rows: List<Update> = [],
  pub readonly unchanged: List<Size> = [],  // The other members that aren't pivots.
  pub readonly fill: Size = 0,
  pub readonly pieces: Size = 0,  // The gaps and overlaps of all the rows.
  pub readonly runs_planned: Size = 0,
  gaps: List<Gap> = [],
  overlaps: List<Overlap> = [],
}

pub fn Updates.new() -> Updates { Updates {} }

pub fn Updates.gaps_of(self, update: Update) -> [Gap] { @gaps[update.gaps.0..update.gaps.1] }

// Works out each row's fill, and changes nothing. The rows have already lost the panel's columns.
pub simd fn Updates.plan(edit self, workspace: Workspace, panel: Panel, pivots: PivotRows) {
  @rows.clear()
  @unchanged.clear()
  @gaps.clear()
  @overlaps.clear()
  (@fill, @pieces, @runs_planned) = (0, 0, 0)

  // Most rows have taken a step whose pivot row has every column, so they all share one selection.
  var complete = Steps.max_value()
  for segment in pivots.segments { complete &= segment.steps }

  var selected = List<Run>(), selected_for: Steps = 0
  for number, member in panel.members {
    if panel.members.get(number + 4) is some(later) { workspace.prefetch_ends(later.row) }
    if member.is_pivot { continue }

    applied = panel.applied(number)
    steps = if applied & complete != 0 { complete } else { applied }
    is_same_selection = steps == replace(edit selected_for, steps)
    if not is_same_selection { pivot_rows.select(pivots.segments, steps, edit selected) }
    if selected.is_empty() {
      @unchanged.push(number)
      continue
    }

    // The unknowns of one node have the same columns, and so the same plan.
    columns = workspace.columns(member.row)
    if is_same_selection
        and columns.size <= longest_compared
        and @rows.last() is some(last)
        and workspace.columns(last.row) == columns {
      @add(Update { ..last, member: number, row: member.row, applied })
      continue
    }

    (first_gap, first_overlap) = (@gaps.size, @overlaps.size)
    fill = runs.plan(columns, selected, edit @gaps, edit @overlaps)
    @runs_planned += selected.size
    @add(Update {
      member: number,
      row: member.row,
      applied,
      fill,
      gaps: (first_gap, @gaps.size),
      overlaps: (first_overlap, @overlaps.size),
    })
  }
}

inline fn Updates.add(edit self, update: Update) {
  @fill += update.fill
  @pieces += update.gaps.1 - update.gaps.0 + update.overlaps.1 - update.overlaps.0
  @rows.push(update)
}

// It's quicker to plan for a longer row than to compare it with another.
const longest_compared = 200

// Gives each row the room and the columns for its fill. Its values are left for `apply`.
pub fn Updates.grow_rows(edit self, edit workspace: Workspace) fails Full {
  for update in @rows {
    if update.fill > 0 {
      workspace.insert_columns(update.row, @gaps_of(update), update.fill)
    }
  }

  for edit update in @rows { (update.start, update.end) = workspace.extent(update.row) }
}

// Whether the panel has enough multiplications that other cores could be of use.
pub fn is_large(panel: Panel, pivots: PivotRows) -> Bool {
  (panel.members.size - panel.width()) * pivots.width * panel.width() >= 400_000
}

pub fn Updates.apply(edit self, edit values: [F64], panel: Panel, pivots: PivotRows, lines: [F64]) {
  work = Work { gaps: @gaps, overlaps: @overlaps, panel, pivots, lines }
  if not is_large(panel, pivots) or @rows.is_empty() {
    update_rows(edit values, 0, @rows, work)
    return
  }

  // In storage order, each group of rows has a stretch of the workspace to itself.
  @rows.sort_by_int(update => update.start)
  var bounds = List.filled_by(@rows.size.ceil_div(lanes), group => Int(@rows[group * lanes].start))
  bounds.push(@rows[@rows.size - 1].end)
  parallel.parts(edit values, bounds, (group, edit stretch) => {
    update_rows(edit stretch, bounds[group], @rows.chunk_up_to(group, lanes), work)
  })
}

// What the updates of all the rows read.
type Work {
  gaps: [Gap],
  overlaps: [Overlap],
  panel: read Panel,
  pivots: read PivotRows,
  lines: [F64],
}

// `values` holds the workspace's slots from `base` on.
simd fn update_rows(edit values: [F64], base: Size, rows: [Update], work: Work) {
  for group in rows.chunks(lanes) {
    for update in group {
      gaps = work.gaps[update.gaps.0..update.gaps.1]
      edit row = values[update.start - base..update.end - base]
      runs.open_gaps(edit row, gaps, update.fill, (_, edit slots) => slots.fill(0.0))
    }

    update_group(edit values, base, group, work)
  }
}

// Where a row has got to, in its overlaps.
type Cursor { start: Size, next: Size, end: Size }

// Updates up to `lanes` rows, a strip at a time. The last row of a smaller group is also given the
// spare lanes, which then compute and store the same values as it does.
inline fn update_group(edit values: [F64], base: Size, group: [Update], work: Work) {
  require 0 < group.size <= lanes

  var members = [Size(0); lanes], applied: Steps = 0
  var cursors = [Cursor { start: 0, next: 0, end: 0 }; lanes]
  for lane in 0..lanes {
    update = group[min(lane, group.size - 1)]
    members[lane] = update.member
    applied |= update.applied
    cursors[lane] = Cursor {
      start: update.start - base,
      next: update.overlaps.0,
      end: update.overlaps.1,
    }
  }

  factors = work.panel.factors(members)

  // Up to `unbroken`, column `at` of the pivot rows meets `shifts[lane] + at` in each row.
  var shifts = [0; lanes], unbroken = 0, staged = [0.0; lanes * strip]
  for number, strip_steps in work.pivots.strip_steps {
    (at, steps) = (number * strip, strip_steps & applied)
    if steps == 0 { continue }
    if at + strip > unbroken {
      unbroken = advance(edit cursors, edit shifts, work.overlaps, at)
    }

    if at + strip <= unbroken {
      add_products(
        edit values,
        lane => shifts[lane] + at,
        factors,
        steps,
        work.lines[at..],
        work.pivots.stride,
      )
      continue
    }

    // Some row has other columns among these, or lacks some, so the strip is updated in a copy.
    each_piece(cursors, work.overlaps, at, (lane, slot, from, to) => {
      copy_part(edit staged, lane * strip, values, slot, from, to)
    })

    add_products(
      edit staged,
      lane => lane * strip,
      factors,
      steps,
      work.lines[at..],
      work.pivots.stride,
    )
    each_piece(cursors, work.overlaps, at, (lane, slot, from, to) => {
      copy_part(edit values, slot, staged, lane * strip, from, to)
    })
  }
}

// Passes the overlaps that end by `at`, and returns how far from there all the rows are unbroken.
inline fn advance(
  edit cursors: [Cursor; lanes],
  edit shifts: [Int; lanes],
  overlaps: [Overlap],
  at: Size,
) -> Int {
  var unbroken = Int.max_value()
  for lane, edit cursor in cursors {
    while cursor.next < cursor.end and overlaps[cursor.next].source_end() <= at { cursor.next += 1 }
    if cursor.next < cursor.end and overlaps[cursor.next].source <= at {
      overlap = overlaps[cursor.next]
      shifts[lane] = cursor.start + overlap.target - overlap.source
      unbroken = min(unbroken, overlap.source_end())
    } else {
      unbroken = at
    }
  }

  unbroken
}

// Visits the pieces that the rows have of the strip that begins at `at`. It passes a piece's lane,
// the slot at which the whole strip would begin, and the part of the strip that the piece is.
inline fn each_piece(
  cursors: [Cursor; lanes],
  overlaps: [Overlap],
  at: Size,
  visit: fn(Size, Int, Size, Size),
) {
  for lane, cursor in cursors {
    for overlap in overlaps[cursor.next..cursor.end] {
      if overlap.source >= at + strip { break }
      slot = cursor.start + overlap.target - overlap.source + at
      visit(lane, slot, max(overlap.source - at, 0), min(overlap.source_end() - at, strip))
    }
  }
}

// Copies the items `from..to` of one strip to another. Blending whole strips takes no branch on
// the size, but a strip can overhang the end of its slice.
inline fn copy_part(
  edit target: [F64],
  target_at: Int,
  source: [F64],
  source_at: Int,
  from: Size,
  to: Size,
) {
  if not (0 <= target_at <= target.size - strip and 0 <= source_at <= source.size - strip) {
    target[target_at + from..target_at + to].copy_from(source[source_at + from..source_at + to])
    return
  }

  var blended = load<2>(target, target_at)
  copied = load<2>(source, source_at)
  for vector in 0..2 {
    for lane in 0..lanes {
      item = vector * lanes + lane
      is_copied = (from <= item) & (item < to)
      blended[vector][lane] = if is_copied { copied[vector][lane] } else { blended[vector][lane] }
    }
  }

  store(edit target, target_at, blended)
}

// Adds the steps' pivot rows to one strip of each row, which stays in registers meanwhile. A fused
// multiply-add would round differently from elimination a column at a time.
inline fn add_products(
  edit values: [F64],
  place_of: fn(Size) -> Int,
  factors: [Lanes; max_width],
  steps: Steps,
  lines: [F64],
  stride: Size,
) {
  var sums = [[[0.0; lanes]; 2]; lanes]
  for row in 0..lanes {
    sums[row] = load<2>(values, place_of(row))
    values.prefetch(place_of(row) + 2 * strip)
    values.prefetch(place_of(row) + 2 * strip + lanes)
  }

  var pending = steps
  while pending != 0 {
    step = pending.trailing_zeros()
    pending &= pending - 1
    added = load<2>(lines, step * stride)
    lines.prefetch(step * stride + strip + lanes - 1)
    lines.prefetch(step * stride + 2 * strip - 1)
    for row in 0..lanes {
      factor = factors[step][row]
      for vector in 0..2 {
        for lane in 0..lanes { sums[row][vector][lane] += factor * added[vector][lane] }
      }
    }
  }

  for row in 0..lanes { store(edit values, place_of(row), sums[row]) }
}
