// Eliminates a few neighboring columns in a dense copy of just those columns. That settles their
// pivots and factors, so the rest of each row can then take all of their updates in one pass.
//
// Each entry gets the same sums, in the same order, as it would a column at a time. An absent entry
// is a zero here, and masks with a bit for each step say which entries really exist.

import ./pivot_rule { Lead, PivotRule, Refusal }
import ./sparse_row { Column }

pub const max_width = 32

// This many values fill a 64-byte vector.
pub const lanes = 8
pub type Lanes = [F64; lanes]

// A bit for each of a panel's steps, or for the columns that they eliminate.
pub type Steps = u64

pub inline fn steps_before(step: Size) -> Steps { (Steps(1) << step) - 1 }

// A row that has an entry in the panel is one of its members. A tile has a member in each lane.
type Tile {
  // Once a column is eliminated, its entries are replaced by the factors of that step.
  entries: [Lanes; max_width] = [[0.0; lanes]; max_width],
  right_sides: Lanes = [0.0; lanes],
  divisors: Lanes = [1.0; lanes],        // The members' divisors, for their entries' scores.
  present: [Steps; lanes] = [0; lanes],  // The entries that exist, including the fill.
  applied: [Steps; lanes] = [0; lanes],  // The steps whose pivot rows have been added.
}

pub data Member { row: Size, given: Steps, is_pivot: Bool = false }

pub data Pivot {
  member: Size,
  present: Steps,
  applied: Steps,
  right_side: F64,
  // Its factors for the earlier steps, then the pivot itself, and then its later entries.
  entries: [F64; max_width],
}

pub type Panel {
  pub readonly first: Size = 0,  // The column of its first step.
  pub readonly members: List<Member> = [],
  pub readonly pivots: List<Pivot> = [],
  tiles: List<Tile> = [],
}

pub type Outcome = eliminated | too_sparse | refused(Refusal) | overflow

pub fn Panel.new() -> Panel { Panel {} }

pub fn Panel.restart(edit self, first: Size) {
  @first = first
  @members.clear()
  @pivots.clear()
  @tiles.clear()
}

pub fn Panel.width(self) -> Size { @pivots.size }

// Adds a row that begins with the column that's to be eliminated next.
pub simd fn Panel.add(
  edit self,
  row: Size,
  columns: [Column],
  values: [F64],
  right_side: F64,
  divisor: F64,
) {
  require columns.size == values.size

  lane = @members.size % lanes
  if lane == 0 { @tiles.push(Tile {}) }
  edit tile = @tiles[@members.size / lanes]
  var given: Steps = 0
  if columns.size >= max_width and Int(columns[max_width - 1]) == @first + max_width - 1 {
    for step in 0..max_width { tile.entries[step][lane] = values[step] }
    given = steps_before(max_width)
  } else {
    for at, column in columns {
      step = Int(column) - @first
      if step >= max_width { break }
      tile.entries[step][lane] = values[at]
      given |= Steps(1) << step
    }
  }

  tile.right_sides[lane] = right_side
  tile.divisors[lane] = divisor
  tile.present[lane] = given
  @members.push(Member { row, given })
}

// Forgets the latest members, which were added for a step that wasn't taken.
pub fn Panel.keep_members(edit self, count: Size) { @members.truncate(count) }

// These describe a member that isn't a pivot.
pub fn Panel.applied(self, member: Size) -> Steps { @tiles[member / lanes].applied[member % lanes] }
pub fn Panel.present(self, member: Size) -> Steps { @tiles[member / lanes].present[member % lanes] }

pub fn Panel.right_side(self, member: Size) -> F64 {
  @tiles[member / lanes].right_sides[member % lanes]
}

// For each step, the factors of these members.
pub inline fn Panel.factors(self, members: [Size; lanes]) -> [Lanes; max_width] {
  var factors = [[0.0; lanes]; max_width]
  tiles = @tiles[..]
  for step in 0..@pivots.size {
    for lane in 0..lanes {
      factors[step][lane] = tiles[members[lane] / lanes].entries[step][members[lane] % lanes]
    }
  }

  factors
}

// Counts the entries in the eliminated columns, including the fill.
pub simd fn Panel.entry_count(self) -> Size {
  inside = steps_before(@pivots.size)
  var count = @pivots.sum(pivot => (pivot.present & inside).count_ones())
  for tile in @tiles {
    for present in tile.present { count += (present & inside).count_ones() }
  }

  count
}

// Counts the members that the step's pivot row is added to.
pub simd fn Panel.count_applied(self, step: Size) -> Size {
  require step < max_width

  var count = 0
  for tile in @tiles {
    for applied in tile.applied { count += Int((applied >> step) & 1) }
  }

  count
}

// A panel with this many members is cheap, however few of them a step concerns.
const few_members = 64

// Takes the next step. If it can't, the steps so far still stand, but the panel has to end.
pub simd fn Panel.step(edit self, edit rule: PivotRule) -> Outcome {
  require @pivots.size < max_width

  step = @pivots.size
  if step > 0 and @members.size > 2 * count_present(@tiles, step) + few_members {
    return :too_sparse
  }

  if step > 0 and step % lanes == 0 { update_block(edit @tiles, @pivots) }
  highest = update_column(edit @tiles, @pivots)
  if highest.is_nan() { return :overflow }

  column = @first + step
  chosen = match rule.pivoting {
    :by_score => break_tie(@tiles, @members, step, highest)
    :on_diagonal => @members.find_where(each => each.row == column)
  }

  member = chosen else return :refused(:singular)
  value = @tiles[member / lanes].entries[step][member % lanes]
  if rule.refusal(Lead { row: @members[member].row, value }, column) is some(refusal) {
    return :refused(refusal)
  }

  @members[member].is_pivot = true
  @pivots.push(take_pivot(edit @tiles[member / lanes], member, @pivots))
  divide(edit @tiles, step, @pivots[step])
  :eliminated
}

inline fn count_present(tiles: [Tile], step: Size) -> Int {
  require step < max_width

  var count = 0
  for tile in tiles {
    var found: u32 = 0
    for lane in 0..lanes {
      found |= if tile.present[lane] & (Steps(1) << step) != 0 { u32(1) << lane } else { 0 }
    }

    count += found.count_ones()
  }

  count
}

// Columns are brought up to date in two stages, so that a tile's factors are read once for a whole
// block of them. This applies all the steps so far to the next block.
inline fn update_block(edit tiles: [Tile], pivots: [Pivot]) {
  require pivots.size + lanes <= max_width

  block = pivots.size
  for edit tile in tiles {
    var sums = [[0.0; lanes]; lanes]
    for column in 0..lanes { sums[column] = tile.entries[block + column] }
    for step, pivot in pivots {
      factors = tile.entries[step]
      for column in 0..lanes {
        entry = pivot.entries[block + column]
        for lane in 0..lanes { sums[column][lane] += factors[lane] * entry }
      }
    }

    for column in 0..lanes { tile.entries[block + column] = sums[column] }
  }
}

// Applies its own block's steps to the next column, and returns the highest score there. That's NaN
// if any entry isn't finite.
inline fn update_column(edit tiles: [Tile], pivots: [Pivot]) -> F64 {
  require pivots.size < max_width

  column = pivots.size
  var highest = [0.0; lanes], zero_if_finite = [0.0; lanes]
  for edit tile in tiles {
    var leads = tile.entries[column]
    for step in column - column % lanes..column {
      entry = pivots[step].entries[column]
      for lane in 0..lanes { leads[lane] += tile.entries[step][lane] * entry }
    }

    tile.entries[column] = leads
    for lane in 0..lanes {
      magnitude = leads[lane].abs()
      score = pivot_rule.score(leads[lane], tile.divisors[lane])
      highest[lane] = if score > highest[lane] { score } else { highest[lane] }
      zero_if_finite[lane] += magnitude - magnitude
    }
  }

  var overall = 0.0
  for score in highest {
    overall = if score > overall { score } else { overall }
  }

  overall + zero_if_finite.sum()
}

// Of the members whose entry has this score and isn't zero, returns the one with the highest
// `Lead.tie_rank`.
inline fn break_tie(tiles: [Tile], members: [Member], step: Size, score: F64) -> Size? {
  require step < max_width

  var best: Size? = none, best_rank = (0.0, 0)
  for number, tile in tiles {
    var found: u32 = 0
    for lane in 0..lanes {
      has_score = pivot_rule.score(tile.entries[step][lane], tile.divisors[lane]) == score
      found |= if has_score { u32(1) << lane } else { 0 }
    }

    while found != 0 {
      lane = found.trailing_zeros()
      found &= found - 1
      (member, value) = (number * lanes + lane, tile.entries[step][lane])
      if value == 0.0 { continue }  // So are the lanes that have a pivot, or no member.

      rank = Lead { row: members[member].row, value }.tie_rank()
      if rank > best_rank { (best, best_rank) = (member, rank) }
    }
  }

  best
}

// Brings the rest of the member's entries up to date. It leaves zeros in its lane, so that later
// steps pass over it.
inline fn take_pivot(edit tile: Tile, member: Size, earlier: [Pivot]) -> Pivot {
  require earlier.size < max_width

  lane = member % lanes
  var entries = [0.0; max_width]
  for column in 0..max_width {
    entries[column] = replace(edit tile.entries[column][lane], 0.0)
  }

  step = earlier.size
  own_block = step - step % lanes
  for block in own_block..max_width by lanes {
    var sums = [0.0; lanes]
    for at in 0..lanes { sums[at] = entries[block + at] }
    for before in (if block == own_block { own_block } else { 0 })..step {
      factor = entries[before]
      for at in 0..lanes { sums[at] += factor * earlier[before].entries[block + at] }
    }

    for at in 0..lanes {
      entries[block + at] = if block + at > step { sums[at] } else { entries[block + at] }
    }
  }

  Pivot {
    member,
    present: replace(edit tile.present[lane], 0),
    applied: tile.applied[lane],
    right_side: tile.right_sides[lane],
    entries,
  }
}

// Turns the column's entries into factors. A member whose entry is zero gets nothing from the step.
inline fn divide(edit tiles: [Tile], step: Size, pivot: Pivot) {
  require step < max_width

  (pivot_value, right_side) = (pivot.entries[step], pivot.right_side)
  (bit, later) = (Steps(1) << step, pivot.present & ~steps_before(step + 1))
  for edit tile in tiles {
    leads = tile.entries[step]
    var factors = [0.0; lanes]
    var right_sides = tile.right_sides, present = tile.present, applied = tile.applied
    for lane in 0..lanes {
      factors[lane] = -leads[lane] / pivot_value
      is_updated = leads[lane] != 0.0
      updated = right_sides[lane] + factors[lane] * right_side
      right_sides[lane] = if is_updated { updated } else { right_sides[lane] }
      present[lane] |= if is_updated { later } else { 0 }
      applied[lane] |= if is_updated { bit } else { 0 }
    }

    tile.entries[step] = factors
    tile.right_sides = right_sides
    tile.present = present
    tile.applied = applied
  }
}
