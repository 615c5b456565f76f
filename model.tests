// Runs calls on a workspace and on a plain model, and checks the spec's rules after each one. The
// moves are judged by where the rows end up, and the workspace's counts are checked against that.

import random

import ./fillrows { Column, Full, Place, SparseRow, Stats, Workspace, placed_rows }
import ./runs { Gap, Overlap, Run }

const stretch_count = 12

// A row is given as a bit for each stretch of columns.
type Pattern = Int where 0 <= it < 1 << stretch_count

// The columns that a trial uses, in rising order, and the stretch that each is in.
type Palette = List<(Column, Size)>

const narrow: Palette = List.filled_by(stretch_count, at => (Column(at), Size(at)))

// Its stretches end on both sides of the blocks and windows that searches and updates use. Its
// columns are consecutive, at the bottom, across the sign bit, and up to the very largest.
const wide: Palette = wide_palette()

fn wide_palette() -> Palette {
  var palette: Palette = []
  for stretch, length in [1, 8, 17, 34, 7, 16, 2, 35, 9, 33, 15, 3] {
    for _ in 0..length {
      at = palette.size
      first = [0, (1 << 31) - 90, (1 << 32) - 180][at / 60]
      palette.push((Column(first + at), stretch))
    }
  }

  palette
}

expect wide.last()?.0 == Column.max_value()

// A leading u8 picks one of the unfinished rows, and a later one picks a column, a count or a
// length.
type Step =
  | add_row(Pattern)
  | add_expecting(Pattern, u8)
  | set(u8, u8)
  | add_scaled(u8, Pattern)
  | remove(u8, u8)
  | finish(u8)
  | enlarge
  // These are the calls that only elimination makes.
  | remove_first(u8, u8)
  | fill_in(u8, Pattern)
  | release(u8)

// It has an item for each column of the palette.
type DenseRow = List<F64?>

type Trial {
  palette: Palette,
  workspace: Workspace,
  rows: Map<Int, DenseRow> = Map(),
  grown: Set<Int> = Set(),
  reservation_ends: Map<Int, Int> = Map(),
  rows_added: Int = 0,
  peak: Int = 0,
  refusals: Int = 0,
  last_value: F64 = 0.0,

  // These are about the time since the last compression.
  clear_to: Int = 0,
  clear_for: Int? = none,
  has_reserved: Bool = false,
  entries_due: Int = 0,
  is_paused: Bool = false,
}

// Starts with as many of these rows as fit, loaded together as elimination loads them.
fn Trial.new(palette: Palette, capacity: Size, patterns: [Pattern]) -> Trial {
  var trial = Trial { palette, workspace: Workspace.new(capacity) }
  if patterns.is_empty() { return trial }

  for pattern in patterns {
    row = trial.fresh_row(pattern)
    if trial.used() + entry_count(row) > capacity { continue }
    trial.rows[trial.rows_added] = row
    trial.rows_added += 1
  }

  trial.workspace = Workspace.of_rows(trial.rows.values().map(row => trial.sparse(row)), capacity)
  trial.peak = trial.used()
  trial.check_contents()
  trial
}

// No two entries get the same value, so any that are mixed up show.
fn Trial.fresh_value(edit self) -> F64 {
  @last_value += 1.0
  @last_value
}

fn Trial.fresh_row(edit self, pattern: Pattern) -> DenseRow {
  var row = List.filled<F64?>(@palette.size, none)
  for at in 0..row.size {
    if (pattern >> @palette[at].1) % 2 == 1 { row[at] = @fresh_value() }
  }

  row
}

fn Trial.column(self, at: Size) -> Column { @palette[at].0 }

fn Trial.sparse(self, row: DenseRow) -> SparseRow {
  var columns = List<Column>(), values = List<F64>()
  for at, entry in row {
    value = entry else continue
    columns.push(@column(at))
    values.push(value)
  }

  SparseRow.new(columns, values) catch _ { panic("the columns were pushed in order") }
}

fn entry_count(row: DenseRow) -> Int { row.count(entry => entry is not none) }

fn Trial.used(self) -> Int { @rows.values().sum(row => entry_count(row)) }

fn Trial.pick(self, number: u8) -> Int? {
  if @rows.is_empty() { none } else { @rows.keys()[Int(number) % @rows.size] }
}

fn Trial.run(edit self, step: Step) {
  match step {
    :add_row(pattern) => @add_row(pattern, 0)
    :add_expecting(pattern, choice) => @add_row(pattern, Int(choice) % (@palette.size + 1))
    :set(number, choice) => {
      row = @pick(number) else return
      at = Int(choice) % @palette.size
      (column, value) = (@column(at), @fresh_value())
      var wanted = copy @rows[row]
      wanted[at] = value
      @change(row, wanted, (edit workspace) => workspace.set(row, column, value))
    }
    :add_scaled(number, pattern) => {
      row = @pick(number) else return
      added = @fresh_row(pattern)
      var wanted = copy @rows[row]
      for at, entry in added {
        if entry is some(value) { wanted[at] = (wanted[at] else 0.0) - 0.3 * value }
      }

      entries = @sparse(added)
      @change(row, wanted, (edit workspace) => workspace.add_scaled(row, -0.3, entries))
    }
    :remove(number, choice) => {
      row = @pick(number) else return
      at = Int(choice) % @palette.size
      expect @workspace.remove(row, @column(at)) == @rows[row][at]
      @rows[row][at] = none
    }
    :finish(number) => {
      row = @pick(number) else return
      expect @workspace.finish(row) == @sparse(@rows[row])
      _ = @rows.swap_remove(row)
    }
    :enlarge => @workspace.enlarge(@workspace.capacity() + 3)
    :remove_first(number, choice) => {
      row = @pick(number) else return
      count = Int(choice) % (entry_count(@rows[row]) + 1)
      @workspace.remove_first(row, count)
      for _ in 0..count {
        first = @rows[row].find_where(entry => entry is not none) else panic("it has that many")
        @rows[row][first] = none
      }
    }
    :fill_in(number, pattern) => {
      row = @pick(number) else return
      added = @fresh_row(pattern)
      var wanted = copy @rows[row]
      for at, entry in added {
        if entry is not none { wanted[at] = entry }
      }

      entries = @sparse(added)
      @change(row, wanted, (edit workspace) => fill_in(edit workspace, row, entries))
    }
    :release(number) => {
      row = @pick(number) else return
      @workspace.release(row)
      _ = @rows.swap_remove(row)
    }
  }

  @peak = max(@peak, @used())
  @check_contents()
}

fn Trial.add_row(edit self, pattern: Pattern, expected_length: Int) {
  row = @rows_added
  wanted = @fresh_row(pattern)
  entries = @sparse(wanted)
  @change(row, wanted, (edit workspace) => {
    number = workspace.add_row(entries, expected_length)
    expect number == row
  })

  place = @workspace.layout().first_where(place => place.row == row) else return
  @rows_added += 1
  if expected_length > entries.size() and not @is_paused {
    @has_reserved = true
    @reservation_ends[row] = min(place.start + expected_length, @workspace.capacity())
  }
}

// Sets these entries of the row, by the calls with which a panel updates one.
fn fill_in(edit workspace: Workspace, row: Size, entries: SparseRow) fails Full {
  var added = List<Run>(), gaps = List<Gap>(), overlaps = List<Overlap>(), source = 0
  while source < entries.size() {
    count = runs.length_at(entries.columns, source, entries.size())
    added.push(Run { column: entries.columns[source], count, source })
    source += count
  }

  fill = runs.plan(workspace.columns(row), added, edit gaps, edit overlaps)
  head = if fill > 0 { workspace.insert_columns(row, gaps, fill) } else { 0 }

  (start, end) = workspace.extent(row)
  edit values = workspace.all_values()[start..end]
  runs.open_gaps(edit values[..head + fill], gaps, fill, runs.zero)
  for overlap in overlaps {
    given = entries.values[overlap.source..overlap.source_end()]
    values[overlap.target..overlap.target + overlap.count].copy_from(given)
  }
}

// Makes a call that should leave `row` as `wanted`, if there's room for that.
fn Trial.change(edit self, row: Int, wanted: DenseRow, call: fn(edit Workspace) fails Full) {
  before = @workspace
  extra = entry_count(wanted) - if @rows.get(row) is some(now) { entry_count(now) } else { 0 }
  needed = @used() + extra
  capacity = before.capacity()
  if needed > capacity {
    var refusal: Full? = none
    call(edit @workspace) catch full { refusal = full }
    expect refusal == Full { needed, capacity }
    expect @workspace.layout() == before.layout() and @workspace.stats == before.stats
    @refusals += 1
    return
  }

  call(edit @workspace)
  if extra > 0 and @rows.has(row) { @grown.add(row) }
  @rows[row] = wanted
  if @clear_for is some(long) and not @rows.has(long) { (@clear_to, @clear_for) = (0, none) }
  @check_moves(before, row, extra)
  @take_back_reservations(before, row)
  @give_clearance(before, row, extra)
  @entries_due -= extra
  if @entries_due <= 0 { @is_paused = false }
}

fn Trial.take_back_reservations(edit self, before: Workspace, row: Int) {
  if @workspace.stats.compressions > before.stats.compressions {
    @reservation_ends.clear()
    @is_paused = (replace(edit @has_reserved, false) or @is_paused) and @entries_due > 0
    @entries_due = (before.capacity() - before.used) / 4
  }

  if @workspace.stats.moves_to_end > before.stats.moves_to_end {
    _ = @reservation_ends.swap_remove(row)
  }

  places = placed_rows(@workspace)
  @reservation_ends.retain((number, _) => places.any(place => place.row == number))
  for at in 1..places.size {
    if edit @reservation_ends.get(places[at - 1].row) is some(end) {
      end = min(end, places[at].start)
    }
  }
}

fn Trial.give_clearance(edit self, before: Workspace, row: Int, extra: Int) {
  if @workspace.stats == before.stats { return }
  is_compressed = @workspace.stats.compressions > before.stats.compressions
  if is_compressed { (@clear_to, @clear_for) = (0, none) }

  places = placed_rows(@workspace).map(place => {
    if place.row == row { Place { ..place, size: place.size - extra } } else { place }
  })

  tail = before.capacity() - end_of(places)
  for place in reverse places.filter(place => place.size >= 32) {
    if place.row == row or (not is_compressed and place.start != before.extent(place.row).0) {
      @clear_to = max(@clear_to, end_of(places) + min(place.size / 2 + 4, tail / 2))
      if not places.any(other => other.row == @clear_for and other.size > place.size) {
        @clear_for = place.row
      }
    }
  }
}

fn end_of(places: [Place]) -> Int { places.map(place => place.start + place.size).max() else 0 }

// Where the entries and the reservations of these rows end.
fn end_with_reservations(places: [Place], reservation_ends: Map<Int, Int>) -> Int {
  max(end_of(places), places.filter_map(place => reservation_ends.get(place.row)).max() else 0)
}

// Counts the row's old entries that come before the last of its new ones.
fn head_of(before: Workspace, after: Workspace, row: Int) -> Int {
  if not before.has_row(row) { return 0 }
  own = before.columns(row)
  last = after.columns(row).last_where(column => not own.has(column)) else panic("the row grew")
  own.count(column => column < last)
}

// Where the rows lay before and after a call that gave `row` `extra` more entries. In `was` and
// `now`, the other rows count only if they have entries, since an empty one takes up no slot.
type Growth {
  row: Int,
  extra: Int,
  head: Int,  // The row's old entries that come before the last of its new ones.
  capacity: Int,
  earlier: List<Place>,  // The rows that had places before its own, including the empty ones.
  later: List<Place>,    // And those that had places after it.
  was: List<Place>,
  now: List<Place>,
  at: Size,  // Where the row is in `was`.
}

// The places that the rows had. If this one had none, it's put where a new row begins.
fn Trial.places_with(self, before: Workspace, row: Int, extra: Int) -> List<Place> {
  var places = placed_rows(before)
  if places.any(place => place.row == row) { return places }

  latest = before.capacity() - extra
  places.retain(place => place.size > 0 or place.start <= latest)
  wanted = max(end_with_reservations(places, @reservation_ends), @clear_to)
  places.push(Place { row, start: max(end_of(places), min(wanted, latest)), size: 0, slack: 0 })
  places
}

fn Trial.growth_since(self, before: Workspace, row: Int, extra: Int) -> Growth {
  places = @places_with(before, row, extra)
  own = places.find_where(place => place.row == row) else panic("it was given a place")
  Growth {
    row,
    extra,
    head: if extra > 0 { head_of(before, @workspace, row) } else { 0 },
    capacity: before.capacity(),
    earlier: copy places[..own],
    later: copy places[own + 1..],
    was: places.filter(place => place.size > 0 or place.row == row),
    now: @workspace.layout().filter(place => place.size > 0 or place.row == row),
    at: places[..own].count(place => place.size > 0),
  }
}

// The row's new size, and where it would end if it kept its start.
fn Growth.size(self) -> Int { @was[@at].size + @extra }
fn Growth.end_in_place(self) -> Int { @was[@at].start + @size() }

fn Growth.moved(self) -> List<Place> {
  @was.filter(place => not @now.any(new => new.row == place.row and new.start == place.start))
}

type Way = at_front | in_place | borrow | to_end | compress

// The first way of growing that has room, which is the only one that the rules allow.
fn Trial.way_for(self, growth: Growth) -> Way {
  (was, at, capacity) = (growth.was[..], growth.at, growth.capacity)
  has_slack = growth.end_in_place() <= (growth.later.first()?.start else capacity)
  floor = if has_slack {
    end_with_reservations(growth.earlier, @reservation_ends)
  } else {
    end_of(growth.earlier)
  }

  nearby =
    (was.get(at + 2)?.start else capacity) - end_of(was[..at]) - (was.get(at + 1)?.size else 0)

  if 0 < growth.extra <= was[at].start - floor and 3 * growth.head < was[at].size {
    :at_front
  } else if growth.end_in_place() <= (was.get(at + 1)?.start else capacity) {
    :in_place
  } else if growth.size() <= nearby {
    :borrow
  } else if end_of(was) + growth.size() <= capacity {
    :to_end
  } else {
    :compress
  }
}

fn Trial.check_moves(self, before: Workspace, row: Int, extra: Int) {
  growth = @growth_since(before, row, extra)
  way = @way_for(growth)
  match way {
    :at_front => check_growth_at_front(growth)
    :in_place => @check_growth_in_place(growth)
    :borrow => check_borrow(growth)
    :to_end => @check_move_to_end(growth)
    :compress => @check_compression(growth)
  }

  var order = growth.was.map(place => place.row)
  if way is :to_end { order.push(order.remove(growth.at)) }
  expect growth.now.map(place => place.row) == order

  copied = if way is :at_front { 0 } else { growth.moved().sum(place => place.size) }
  expect @workspace.stats == Stats {
    borrows: before.stats.borrows + Int(way is :borrow),
    moves_to_end: before.stats.moves_to_end + Int(way is :to_end),
    compressions: before.stats.compressions + Int(way is :compress),
    copied: before.stats.copied + copied,
  }
}

fn check_growth_at_front(growth: Growth) {
  own = growth.was[growth.at]
  expect growth.moved() == [own] and growth.now[growth.at].start == own.start - growth.extra
}

fn Trial.check_growth_in_place(self, growth: Growth) {
  expect growth.moved().is_empty()
  @check_reservations_kept(growth.earlier, 0)
  @check_reservations_kept(growth.later, growth.end_in_place())
}

fn check_borrow(growth: Growth) {
  next = growth.was.get(growth.at + 1)?.row
  expect growth.moved().all(place => place.row == growth.row or place.row == next)
}

fn Trial.check_move_to_end(self, growth: Growth) {
  expect growth.moved().all(place => place.row == growth.row)
  others = placed_rows(@workspace).filter(place => place.row != growth.row)
  soonest = min(end_with_reservations(others, @reservation_ends), growth.capacity - growth.size())
  expect growth.now[growth.now.size - 1].start >= soonest
}

fn Trial.check_compression(self, growth: Growth) {
  (free, moved) = (growth.capacity - @workspace.used, growth.moved())
  expect growth.now[0].start == 0
  check_shares(growth.was, growth.now, @grown, free / 2)
  expect 2 * (growth.capacity - end_of(growth.now)) >= free
  check_empty_rows(
    @workspace.layout(),
    place => @grown.has(place.row) or moved.any(other => other.row == place.row),
  )
}

// Those of these rows that have a reservation beyond `taken` keep their places, and begin there at
// the soonest.
fn Trial.check_reservations_kept(self, was: [Place], taken: Int) {
  now = placed_rows(@workspace)
  for place in was {
    start = max(place.start, taken)
    if @reservation_ends.get(place.row) is some(end) and end > start {
      expect now.any(new => new.row == place.row and new.start == start)
    }
  }
}

// A compression shares the spare slots among all the rows that have grown, wherever they lie, and
// gives none to the others. The workspace finds those rows by keeping a count of them.
fn check_shares(was: [Place], now: [Place], grown: Set<Int>, spare: Int) {
  total = was.sum(place => if grown.has(place.row) { place.size } else { 0 })
  for at, place in was[..was.size - 1] {
    has_share = grown.has(place.row) and place.size > 0
    share = if has_share { min(spare * place.size / total, place.size / 2 + 4) } else { 0 }
    expect now[at + 1].start == now[at].start + now[at].size + share
  }
}

// A compression's work is paid for by slots, and empty rows have none. So it leaves none of them
// among the rows that it packed, for the next one to pass over again.
fn check_empty_rows(places: [Place], was_packed: fn(Place) -> Bool) {
  first = places.find_where(was_packed) else return
  last = places.find_last_where(place => place.size > 0) else panic("the growing row has entries")
  for at in first..last { expect places[at].size > 0 }
}

fn Trial.check_contents(self) {
  expect @workspace.used == @used() and @workspace.peak == @peak
  for row in 0..=@rows_added { expect @workspace.has_row(row) == @rows.has(row) }
  for row, dense in @rows {
    entries = @sparse(dense)
    expect @workspace.columns(row) == entries.columns and @workspace.values(row) == entries.values
    for at, entry in dense { expect @workspace.get(row, @column(at)) == entry }
  }

  // The rows are linked in the order that they're stored in, and none overlaps the next.
  places = @workspace.layout()
  expect places.map(place => Int(place.row)).sorted() == @rows.keys().sorted()
  for at, place in places {
    limit = places.get(at + 1)?.start else @workspace.capacity()
    expect place.start + place.size + place.slack == limit
  }
}

type SmallCapacity = Int where 0 <= it <= 48

test "any calls follow the rules" (
  capacity: SmallCapacity,
  loaded: List<Pattern>,
  steps: List<Step>,
) {
  var trial = Trial.new(narrow, capacity, if each(false, true) { loaded } else { [] })
  for step in steps { trial.run(step) }
}

type LargeCapacity = Int where 0 <= it <= 720

test "any calls follow the rules with long rows and the largest columns" (
  capacity: LargeCapacity,
  loaded: List<Pattern>,
  steps: List<Step>,
) {
  var trial = Trial.new(wide, capacity, if each(false, true) { loaded } else { [] })
  for step in steps { trial.run(step) }
}

fn random_pattern(edit rng: random.Rng) -> Pattern {
  rng.below(1 << stretch_count) & rng.below(1 << stretch_count)
}

fn random_step(edit rng: random.Rng, expects_lengths: Bool) -> Step {
  number = u8(rng.below(256))
  column = u8(rng.below(wide.size))
  pattern = random_pattern(edit rng)

  // Rows are added more often than they're finished, so that the workspace fills up.
  match rng.below(21) {
    0 if expects_lengths => :add_expecting(0, column)
    1..=2 if expects_lengths => :add_expecting(pattern, column)
    0..=4 => :add_row(pattern)
    5..=7 => :set(number, column)
    8..=10 => :add_scaled(number, pattern)
    11..=13 => :fill_in(number, pattern)
    14..=15 => :remove(number, column)
    16..=17 => :remove_first(number, column)
    18..=19 => :finish(number)
    else => :release(number)
  }
}

// Generated lists are short, and seldom leave a workspace crowded and full of holes.
test "long runs follow the rules, and reach every way of making room" {
  (palette, capacity) = each((narrow, 25), (narrow, 50), (narrow, 80), (wide, 700), (wide, 1200))
  var rng = random.new(each(1, 2, 3))
  var trial = Trial.new(palette, capacity, List.filled_by(8, _ => random_pattern(edit rng)))
  expects_lengths = each(false, true)
  for _ in 0..3000 { trial.run(random_step(edit rng, expects_lengths)) }

  stats = trial.workspace.stats
  expect stats.borrows > 10 and stats.moves_to_end > 10 and stats.compressions > 10
  expect trial.refusals > 10
}
