// Replays a panel's masks, to count the entries that the unfinished rows have after each step.

import ./panel { Panel, Steps, max_width, steps_before }
import ./pivot_rows { PivotRows }
import ./updates { Updates }

// For each step, the entries that it adds to the unfinished rows, less those that it takes away.
type Changes = [Int; max_width]

// Returns how far that count gets above what it was before the panel.
pub fn highest(panel: Panel, pivots: PivotRows, updates: Updates) -> Size {
  var changes = [0; max_width]
  count_inside(edit changes, panel)
  count_pivot_rows(edit changes, panel, pivots)
  count_other_rows(edit changes, pivots, updates)

  var rise = 0, most = 0
  for change in changes {
    rise += change
    most = max(most, rise)
  }

  most
}

inline fn each_step(steps: Steps, visit: fn(Size)) {
  var pending = steps
  while pending != 0 {
    visit(pending.trailing_zeros())
    pending &= pending - 1
  }
}

// A row gains an entry at the first of its steps whose pivot row has that column.
inline fn fill_step(applied: Steps, pivots_with_column: Steps) -> Size {
  (applied & pivots_with_column).trailing_zeros()
}

// An entry in the panel's own columns goes when its column is eliminated, or its row is finished.
fn count_inside(edit changes: Changes, panel: Panel) {
  inside = steps_before(panel.width())
  var pivots_with = [Steps(0); max_width]
  for step, pivot in panel.pivots {
    each_step(pivot.present & inside, column => {
      changes[min(column, step)] -= 1
      if column > step { pivots_with[column] |= Steps(1) << step }
    })

    filled = pivot.present & inside & ~panel.members[pivot.member].given
    each_step(filled, column => { changes[fill_step(pivot.applied, pivots_with[column])] += 1 })
  }

  for number, member in panel.members {
    if member.is_pivot { continue }
    (present, applied) = (panel.present(number) & inside, panel.applied(number))
    each_step(present, column => { changes[column] -= 1 })
    each_step(present & ~member.given, column => {
      changes[fill_step(applied, pivots_with[column])] += 1
    })
  }
}

fn count_pivot_rows(edit changes: Changes, panel: Panel, pivots: PivotRows) {
  for origin in pivots.origins {
    each_step(origin.steps, step => { changes[step] -= origin.count })
    each_step(origin.steps & ~origin.given, step => {
      changes[fill_step(panel.pivots[step].applied, origin.steps)] += origin.count
    })
  }
}

fn count_other_rows(edit changes: Changes, pivots: PivotRows, updates: Updates) {
  segments = pivots.segments[..]
  for update in updates.rows {
    for gap in updates.gaps_of(update) {
      end = gap.column + gap.count
      var column = gap.column
      var at = segments.partition_point(segment => segment.end() <= gap.column)
      while column < end {
        next = min(segments[at].end(), end)
        changes[fill_step(update.applied, segments[at].steps)] += next - column
        (column, at) = (next, at + 1)
      }
    }
  }
}
