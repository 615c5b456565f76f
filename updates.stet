// Adds a panel's pivot rows to the other rows that it concerns, where they lie in the workspace.
// A row grows once, by the fill of all the steps, and each of its entries is read and written once.

import parallel

import ./fillrows { Full, Workspace }
import ./panel { Panel, Steps, lanes }
import ./pivot_rows { PivotRows }
import ./products { Update, Work, update_rows }
import ./runs { Gap, Overlap, Run }

pub type Updates {
  pub readonly rows: List<Update> = [],
  pub readonly unchanged: List<Size> = [],  // The other members that aren't pivots.
  pub readonly fill: Size = 0,
  pub readonly pieces: Size = 0,  // The gaps and overlaps of all the rows.
  pub readonly runs_planned: Size = 0,
  gaps: List<Gap> = [],
  overlaps: List<Overlap> = [],
}

pub fn Updates.new() -> Updates { Updates {} }

pub fn Updates.gaps_of(self, update: Update) -> [Gap] { @gaps[update.gaps.0..update.gaps.1] }

// It's quicker to plan for a longer row than to compare it with another.
const longest_compared = 200

// Works out each row's fill, and changes nothing. The rows have already lost the panel's columns.
pub simd fn Updates.plan(edit self, workspace: Workspace, panel: Panel, pivots: PivotRows) {
  @rows.clear()
  @unchanged.clear()
  @gaps.clear()
  @overlaps.clear()
  (@fill, @pieces, @runs_planned) = (0, 0, 0)

  // Most rows have taken a step whose pivot row has every column, so they all share one selection.
  var complete = Steps.max_value()
  for segment in pivots.segments { complete &= segment.steps }

  var selected = List<Run>(), selected_for: Steps = 0
  for number, member in panel.members {
    if panel.members.get(number + 4) is some(later) { workspace.prefetch_ends(later.row) }
    if member.is_pivot { continue }

    applied = panel.applied(number)
    steps = if applied & complete != 0 { complete } else { applied }
    is_same_selection = steps == replace(edit selected_for, steps)
    if not is_same_selection { pivot_rows.select(pivots.segments, steps, edit selected) }
    if selected.is_empty() {
      @unchanged.push(number)
      continue
    }

    // The unknowns of one node have the same columns, and so the same plan.
    columns = workspace.columns(member.row)
    if is_same_selection
        and columns.size <= longest_compared
        and @rows.last() is some(last)
        and workspace.columns(last.row) == columns {
      @add(Update { ..last, member: number, row: member.row, applied })
      continue
    }

    (first_gap, first_overlap) = (@gaps.size, @overlaps.size)
    fill = runs.plan(columns, selected, edit @gaps, edit @overlaps)
    @runs_planned += selected.size
    @add(Update {
      member: number,
      row: member.row,
      applied,
      fill,
      gaps: (first_gap, @gaps.size),
      overlaps: (first_overlap, @overlaps.size),
    })
  }
}

inline fn Updates.add(edit self, update: Update) {
  @fill += update.fill
  @pieces += update.gaps.1 - update.gaps.0 + update.overlaps.1 - update.overlaps.0
  @rows.push(update)
}

// Gives each row the room and the columns for its fill. Its values are left for `apply`.
pub fn Updates.grow_rows(edit self, edit workspace: Workspace) fails Full {
  for edit update in @rows {
    if update.fill > 0 {
      gaps = @gaps[update.gaps.0..update.gaps.1]

      // allow(slow-guard): it reads two columns for each gap, and keeps a bad plan out of the row.
      update.head = workspace.insert_columns(update.row, gaps, update.fill)
    }
  }

  for edit update in @rows { (update.start, update.end) = workspace.extent(update.row) }
}

// Whether the panel has enough multiplications that other cores could be of use.
pub fn is_large(panel: Panel, pivots: PivotRows) -> Bool {
  (panel.members.size - panel.width()) * pivots.width * panel.width() >= 400_000
}

// Updates the values of the rows, which have grown. `values` is the whole workspace's.
pub fn Updates.apply(edit self, edit values: [F64], panel: Panel, pivots: PivotRows, lines: [F64]) {
  work = Work { gaps: @gaps, overlaps: @overlaps, panel, pivots, lines }
  if not is_large(panel, pivots) or @rows.is_empty() {
    update_rows(edit values, 0, @rows, work)
    return
  }

  // In storage order, each group of rows has a stretch of the workspace to itself.
  @rows.sort_by_int(update => update.start)
  var bounds = List.filled_by(@rows.size.ceil_div(lanes), group => Int(@rows[group * lanes].start))
  bounds.push(@rows[@rows.size - 1].end)
  parallel.parts(edit values, bounds, (group, edit stretch) => {
    update_rows(edit stretch, bounds[group], @rows.chunk_up_to(group, lanes), work)
  })
}
