// Chooses between panels and single columns, by rough estimates of their times in nanoseconds.
//
// A panel is many times quicker where rows share long runs of columns, and many times slower where
// their entries are scattered. That's only known once it's done. So after one that didn't pay,
// columns are taken singly for so long that trying another is cheap by comparison.

import ./fillrows { Workspace }
import ./panel { Panel, Pivot }
import ./pivot_rows { PivotRows }
import ./updates { Updates }

// Single columns have to take this many times what a panel lost, before the next one is tried.
const patience = 16.0

// A tiny system is solved in the time that it takes to set up for a panel.
const setup = 3000.0

// Panels that paid can make up for a few that don't, but not for a long stretch of them.
const most_credit = 500_000.0

// A panel's members may look through this many entries for each that single columns would add.
const most_waste = 2.0 * F64(panel.max_width)

// The estimates are floats so that no size of input can overflow them.
pub type Account { credit: F64 }

pub fn Account.new() -> Account { Account { credit: -setup } }

pub fn Account.favors_panels(self) -> Bool { @credit >= 0.0 }

pub fn Account.note_column(edit self, leads: Size, pivot_size: Size) {
  @credit = min(@credit + singly(1, leads, F64(pivot_size)), 0.0)
}

pub fn Account.note_panel(edit self, panel: Panel, pivots: PivotRows, updates: Updates) {
  mean_size = F64(pivot_rows.entry_count(pivots.segments)) / F64(panel.width())
  saved = singly(panel.width(), panel.entry_count(), mean_size) - together(panel, pivots, updates)
  @credit = min(@credit + saved, most_credit)
  if @credit < 0.0 { @credit *= patience }
}

// Whether the panel has long pivot rows that are added to few of its many members. Each member
// looks through them all, so even one such panel could take longer than all the rest of the
// solution.
pub fn is_lopsided(panel: Panel, workspace: Workspace) -> Bool {
  entries = panel.pivots.sum(pivot => row_size(workspace, panel, pivot))
  var wasted = F64(panel.members.size) * entries
  for step, pivot in reverse panel.pivots {
    wasted -= most_waste * F64(1 + panel.count_applied(step)) * row_size(workspace, panel, pivot)
    if wasted <= 0.0 { return false }
  }

  true
}

fn row_size(workspace: Workspace, panel: Panel, pivot: Pivot) -> F64 {
  F64(workspace.columns(panel.members[pivot.member].row).size)
}

fn singly(columns: Size, leads: Size, pivot_size: F64) -> F64 {
  100.0 * F64(columns) + F64(leads) * (40.0 + pivot_size / 2.0)
}

fn together(panel: Panel, pivots: PivotRows, updates: Updates) -> F64 {
  (steps, rows) = (F64(panel.width()), F64(updates.rows.size))
  250.0 * steps
    + 100.0 * (rows + F64(pivots.origins.size))
    + 60.0 * F64(updates.pieces)
    + 12.0 * F64(updates.runs_planned)
    + 2.0 * F64(pivots.segments.size) * (rows + 2.0 * steps)
    + rows * F64(pivots.width) * steps / 20.0
}
