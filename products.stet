// The arithmetic of a panel's updates, which is most of the work of a large elimination.

import ./panel { Lanes, Panel, Steps, lanes, max_width }
import ./pivot_rows { PivotRows, load, store, strip }
import ./runs { Gap, Overlap }

// A row's part in the panel. Its gaps and overlaps are ranges in lists that all the rows share.
pub data Update {
  member: Size,
  row: Size,
  applied: Steps,
  fill: Size,
  gaps: (Size, Size),
  overlaps: (Size, Size),
  head: Size = 0,   // How many of its values come before the spare slots, once it has grown.
  start: Size = 0,  // Where the row is, once all of them have grown.
  end: Size = 0,
}

// What the updates of all the rows read.
pub data Work {
  gaps: [Gap],
  overlaps: [Overlap],
  panel: read Panel,
  pivots: read PivotRows,
  lines: [F64],
}

// `values` holds the workspace's slots from `base` on.
pub simd fn update_rows(edit values: [F64], base: Size, rows: [Update], work: Work) {
  for group in rows.chunks(lanes) {
    for update in group {
      gaps = work.gaps[update.gaps.0..update.gaps.1]
      start = update.start - base
      edit opened = values[start..start + update.head + update.fill]
      runs.open_gaps(edit opened, gaps, update.fill, runs.zero)
    }

    update_group(edit values, base, group, work)
  }
}

// Where a row has got to, in its overlaps.
type Cursor { start: Size, next: Size, end: Size }

// Updates up to `lanes` rows, a strip at a time. The last row of a smaller group is also given the
// spare lanes, which then compute and store the same values as it does.
inline fn update_group(edit values: [F64], base: Size, group: [Update], work: Work) {
  require 0 < group.size <= lanes

  var members = [Size(0); lanes], applied: Steps = 0
  var cursors = [Cursor { start: 0, next: 0, end: 0 }; lanes]
  for lane in 0..lanes {
    update = group[min(lane, group.size - 1)]
    members[lane] = update.member
    applied |= update.applied
    cursors[lane] = Cursor {
      start: update.start - base,
      next: update.overlaps.0,
      end: update.overlaps.1,
    }
  }

  factors = work.panel.factors(members)

  // Up to `unbroken`, column `at` of the pivot rows meets `shifts[lane] + at` in each row.
  var shifts = [0; lanes], unbroken = 0, staged = [0.0; lanes * strip]
  for number, strip_steps in work.pivots.strip_steps {
    (at, steps) = (number * strip, strip_steps & applied)
    if steps == 0 { continue }
    if at + strip > unbroken {
      unbroken = advance(edit cursors, edit shifts, work.overlaps, at)
    }

    (lines, stride) = (work.lines[at..], work.pivots.stride)
    if at + strip <= unbroken {
      add_products(edit values, lane => shifts[lane] + at, factors, steps, lines, stride)
      continue
    }

    // Some row has other columns among these, or lacks some, so the strip is updated in a copy.
    each_piece(cursors, work.overlaps, at, (lane, slot, from, to) => {
      copy_part(edit staged, lane * strip, values, slot, from, to)
    })

    add_products(edit staged, lane => lane * strip, factors, steps, lines, stride)
    each_piece(cursors, work.overlaps, at, (lane, slot, from, to) => {
      copy_part(edit values, slot, staged, lane * strip, from, to)
    })
  }
}

// Passes the overlaps that end by `at`, and returns how far from there all the rows are unbroken.
inline fn advance(
  edit cursors: [Cursor; lanes],
  edit shifts: [Int; lanes],
  overlaps: [Overlap],
  at: Size,
) -> Int {
  var unbroken = Int.max_value()
  for lane, edit cursor in cursors {
    while cursor.next < cursor.end and overlaps[cursor.next].source_end() <= at { cursor.next += 1 }
    if cursor.next < cursor.end and overlaps[cursor.next].source <= at {
      overlap = overlaps[cursor.next]
      shifts[lane] = cursor.start + overlap.target - overlap.source
      unbroken = min(unbroken, overlap.source_end())
    } else {
      unbroken = at
    }
  }

  unbroken
}

// Visits the pieces that the rows have of the strip that begins at `at`. It passes a piece's lane,
// the slot at which the whole strip would begin, and the part of the strip that the piece is.
inline fn each_piece(
  cursors: [Cursor; lanes],
  overlaps: [Overlap],
  at: Size,
  visit: fn(Size, Int, Size, Size),
) {
  for lane, cursor in cursors {
    for overlap in overlaps[cursor.next..cursor.end] {
      if overlap.source >= at + strip { break }
      slot = cursor.start + overlap.target - overlap.source + at
      visit(lane, slot, max(overlap.source - at, 0), min(overlap.source_end() - at, strip))
    }
  }
}

// Copies the items `from..to` of one strip to another. Blending whole strips takes no branch on
// the size, but a strip can overhang the end of its slice.
inline fn copy_part(
  edit target: [F64],
  target_at: Int,
  source: [F64],
  source_at: Int,
  from: Size,
  to: Size,
) {
  if not (0 <= target_at <= target.size - strip and 0 <= source_at <= source.size - strip) {
    target[target_at + from..target_at + to].copy_from(source[source_at + from..source_at + to])
    return
  }

  var blended = load<2>(target, target_at)
  copied = load<2>(source, source_at)
  for vector in 0..2 {
    for lane in 0..lanes {
      item = vector * lanes + lane
      is_copied = (from <= item) & (item < to)
      blended[vector][lane] = if is_copied { copied[vector][lane] } else { blended[vector][lane] }
    }
  }

  store(edit target, target_at, blended)
}

// Adds the steps' pivot rows to one strip of each row, which stays in registers meanwhile. A fused
// multiply-add would round differently from elimination a column at a time.
inline fn add_products(
  edit values: [F64],
  place_of: fn(Size) -> Int,
  factors: [Lanes; max_width],
  steps: Steps,
  lines: [F64],
  stride: Size,
) {
  var sums = [[[0.0; lanes]; 2]; lanes]
  for row in 0..lanes {
    sums[row] = load<2>(values, place_of(row))
    values.prefetch(place_of(row) + 2 * strip)
    values.prefetch(place_of(row) + 2 * strip + lanes)
  }

  var pending = steps
  while pending != 0 {
    step = pending.trailing_zeros()
    pending &= pending - 1
    added = load<2>(lines, step * stride)
    lines.prefetch(step * stride + strip + lanes - 1)
    lines.prefetch(step * stride + 2 * strip - 1)
    for row in 0..lanes {
      factor = factors[step][row]
      for vector in 0..2 {
        for lane in 0..lanes { sums[row][vector][lane] += factor * added[vector][lane] }
      }
    }
  }

  for row in 0..lanes { store(edit values, place_of(row), sums[row]) }
}
