import ./fixtures/answers { bits }
import ./fixtures/workspaces { first_columns, row_of, workspace_of }

// Draws each slot as its row's letter, with a for row 0, or as a dot if it's free.
fn Workspace.picture(self) -> Text {
  var slots = List.filled(@capacity(), u8('.'))
  for place in @layout() {
    slots[place.start..place.start + place.size].fill('a' + u8(place.row))
  }

  slots.into_text_lossy()
}

// All that a refused call has to leave alone. `==` can't compare the ranks that only proofs have.
fn Workspace.state(self) -> Text {
  spans = @chain.spans.map(span => {
    links = (span.previous else -1, span.next else -1, span.is_linked)
    (span.start, span.size, links, span.has_grown, span.is_finished)
  })

  ends = (@chain.first else -1, @chain.last else -1)
  reserved = List.filled_by(spans.size, row => @chain.spacing.reservation_end(row))
  kept_off = (reserved, @chain.spacing.clearance_end(), @chain.spacing.is_paused())
  "{@slots} {spans} {ends} {kept_off} {@chain.grown_rows} {@fills} {@used} {@peak} {@stats}"
}

// Lists the rows that have places. `layout()` doesn't tell them from the empty rows that have none.
pub fn placed_rows(workspace: Workspace) -> List<Place> {
  workspace.layout().filter(place => workspace.chain.spans[place.row].is_linked)
}

test "rows are numbered and stored in the order that they're added" {
  var workspace = workspace_of(8, [[1, 4], []])
  expect workspace.add_row(row_of([0, 2, 9])) == 2
  expect workspace.picture() == "aaccc..."
  expect workspace.columns(2) == [0, 2, 9] and workspace.values(2) == [0.0, 2.0, 9.0]
  expect workspace.columns(1).is_empty()
  expect workspace.has_row(1) and not workspace.has_row(3) and not workspace.has_row(-1)
}

test "values can be edited in place" {
  var workspace = workspace_of(3, [[1], [2, 3]])
  for edit value in workspace.values(1) { value *= 2.0 }
  expect workspace.values(0) == [1.0] and workspace.values(1) == [4.0, 6.0]
}

test "a finished row's space becomes its neighbor's slack" {
  var workspace = workspace_of(6, [[1], [2, 3, 4], [5, 6]])
  expect workspace.finish(1) == row_of([2, 3, 4])
  expect workspace.layout()[0] == Place { row: 0, start: 0, size: 1, slack: 3 }
  expect not workspace.has_row(1)
  expect workspace.used == 3 and workspace.peak == 6 and workspace.stats == Stats {}
}

test "a new row that only fits in the holes compresses the workspace" {
  var workspace = workspace_of(7, [[1], [2, 3], [4, 5, 6]])
  _ = workspace.finish(1)
  _ = workspace.add_row(row_of([7, 8, 9]))
  expect workspace.picture() == "acccddd"
  expect workspace.stats == Stats { compressions: 1, copied: 3 }
  expect workspace.finish(2) == row_of([4, 5, 6])
}

test "a new row that can't fit is refused without compressing" {
  var workspace = workspace_of(4, [[1], [2, 3]])
  _ = workspace.finish(0)
  before = workspace.state()
  expect workspace.add_row(row_of([1, 2, 3])) fails Full { needed: 5, capacity: 4 }
  expect workspace.state() == before
}

expect "{Full { needed: 5, capacity: 4 }}" == "5 entries don't fit in a workspace of 4"

// Whether the rows are a, b, c and so on, each in one piece.
fn is_picture(text: Str) -> Bool {
  var next_letter = Int('a')
  for slot, letter in text.bytes {
    if letter == '.' or text.get(slot - 1) == letter { continue }
    if letter != next_letter { return false }
    next_letter += 1
  }

  true
}

// Builds the workspace that a picture shows. Each entry's column is the slot that it starts in.
fn drawn(picture: Str) -> Workspace {
  require is_picture(picture)

  var workspace = Workspace.new(picture.size)
  for slot, letter in picture.bytes {
    if letter == '.' { continue }
    row = Int(letter - 'a')
    if not workspace.has_row(row) {
      _ = workspace.add_row(SparseRow.empty())
      workspace.chain.place(row, slot, 0)
    }

    workspace.set(row, Column(slot), F64(slot))
  }

  workspace
}

// Gives row b one more entry, checks every row's entries, and draws the result.
fn after_b_grows(picture: Str) -> (Text, Stats) {
  require is_picture(picture), picture.has('b')

  original = drawn(picture)
  var workspace = copy original
  workspace.set(1, 99, 99.0)
  for place in original.layout() {
    var columns = copy original.columns(place.row)
    if place.row == 1 { columns.push(99) }
    expect workspace.columns(place.row) == columns
    expect workspace.values(place.row) == row_of(columns).values
  }

  (workspace.picture(), workspace.stats)
}

test "a row uses its own slack first" {
  expect after_b_grows("a.bb.c.....") == ("a.bbbc.....", Stats {})
}

test "a row borrows from either neighbor, though there's room at the end" {
  expect after_b_grows("a.bbcd.....") == ("abbbcd.....", Stats { borrows: 1, copied: 2 })
  expect after_b_grows("abbc.d.....") == ("abbbcd.....", Stats { borrows: 1, copied: 1 })
  expect after_b_grows("abbcccc.d...") == ("abbbccccd...", Stats { borrows: 1, copied: 4 })
}

test "a row with no adjacent slack goes to the end" {
  expect after_b_grows("abbcd...") == ("a..cdbbb", Stats { moves_to_end: 1, copied: 2 })
}

test "compression opens the room where the row is, moving other rows up or down" {
  expect after_b_grows("abbcd..") == ("abbbcd.", Stats { compressions: 1, copied: 2 })
  expect after_b_grows("abbcd.e.f") == ("abbbcdef.", Stats { compressions: 1, copied: 3 })
}

test "compression leaves slack to the rows that have grown, and packs the others" {
  var workspace = workspace_of(24, [[0, 1, 2, 3, 4, 5, 6, 7], [0], [0, 1, 2, 3], [0], [0, 1, 2, 3]])
  workspace.add_scaled(4, 1.0, row_of([4, 5, 6, 7]))
  _ = workspace.finish(0)
  expect workspace.picture() == "........bccccdeeeeeeee.."
  workspace.add_scaled(2, 1.0, row_of([4]))
  expect workspace.picture() == "bccccc.deeeeeeee........"
}

test "a full workspace refuses a new entry, but can overwrite one" {
  var workspace = drawn("abbc")
  before = workspace.state()
  expect workspace.set(1, 0, 5.0) fails Full { needed: 5, capacity: 4 }
  expect workspace.state() == before
  workspace.set(1, 2, 5.0)
  expect workspace.values(1) == [1.0, 5.0]
}

test "entries are kept in column order, whatever order they're set in" {
  var workspace = workspace_of(4, [[]])
  for column in [Column(5), 0xffff_ffff, 0, 3] { workspace.set(0, column, F64(column)) }
  expect workspace.get(0, 3) == 3.0 and workspace.get(0, 4) is none
  expect workspace.finish(0) == row_of([0, 3, 5, 0xffff_ffff])
}

test "removing an entry frees a slot at the nearer end of its row" {
  var workspace = drawn("aaaaaab")
  expect workspace.remove(0, 1) == 1.0 and workspace.picture() == ".aaaaab"
  expect workspace.remove(0, 4) == 4.0 and workspace.picture() == ".aaaa.b"
  expect workspace.remove(0, 4) is none and workspace.used == 5
  expect workspace.finish(0) == row_of([0, 2, 3, 5])
}

test "an entry in the first third of a row takes a free slot just before it, if there's one" {
  (picture, column, wanted) = each(
    ("a.bbbbbb.", 0, "abbbbbbb."),
    ("a.bbbbbb.", 9, "a.bbbbbbb"),
    (".abbbbbb.", 0, ".abbbbbbb"),
  )

  var workspace = drawn(picture)
  workspace.set(1, Column(column), F64(column))
  expect workspace.picture() == wanted and workspace.stats == Stats {}
  expect workspace.finish(1) == row_of([Column(column), 2, 3, 4, 5, 6, 7].sorted())
}

test "adding a multiple of a row updates shared columns, and fills in the others" {
  var workspace = workspace_of(8, [[2, 4, 6, 7]])
  workspace.add_scaled(0, -1.0, SparseRow.new([1, 4, 5, 7, 9], [1.0, 1.0, 2.0, 7.0, 3.0]))
  expect workspace.columns(0) == [1, 2, 4, 5, 6, 7, 9]
  expect workspace.values(0) == [-1.0, 2.0, 3.0, -2.0, 6.0, 0.0, -3.0]
}

test "adding 0 times a row still fills in its columns, and needs the slots for them" {
  (row, added) = (SparseRow.new([1], [2.0]), SparseRow.new([0, 1, 4], [3.0, 5.0, -1.0]))
  var workspace = Workspace.new(3), too_small = Workspace.new(2)
  workspace.add_scaled(workspace.add_row(row), 0.0, added)
  expect workspace.columns(0) == [0, 1, 4]
  expect bits(workspace.values(0)) == bits([0.0, 2.0, -0.0])

  _ = too_small.add_row(row)
  expect too_small.add_scaled(0, 0.0, added) fails Full { needed: 3, capacity: 2 }
}

test "the slack of both neighbors is added together" {
  var workspace = drawn("a.bb.c.d.........")
  workspace.add_scaled(1, 1.0, row_of([0, 8, 9]))
  expect workspace.picture() == "abbbbbcd........."
  expect workspace.stats == Stats { borrows: 1, copied: 3 }
  expect workspace.finish(1) == row_of([0, 2, 3, 8, 9])
}

test "an update needs room only for its fill, and changes no value if it's refused" {
  var workspace = workspace_of(4, [[1, 2, 3]])
  before = workspace.state()
  expect workspace.add_scaled(0, 1.0, row_of([0, 1, 2, 4])) fails Full { needed: 5, capacity: 4 }
  expect workspace.state() == before
  workspace.add_scaled(0, 1.0, row_of([1, 2, 3, 4]))
  expect workspace.values(0) == [2.0, 4.0, 6.0, 4.0]
}

test "a refused call succeeds once the workspace has the capacity that it asked for" {
  var workspace = drawn("a.bbc")
  workspace.add_scaled(0, 1.0, row_of([7, 8, 9])) catch Full(full) {
    workspace.enlarge(full.needed)
    expect workspace.picture() == "a.bbc.."
    workspace.add_scaled(0, 1.0, row_of([7, 8, 9]))
  }

  expect workspace.picture() == "aaaabbc"
}

test "rows that are loaded together lie last to first, and stay put until they grow" {
  var workspace = Workspace.of_rows([row_of([1]), row_of([2, 3]), row_of([4]), row_of([5, 6])], 7)
  expect workspace.picture() == "ddcbba." and workspace.used == 6
  expect workspace.columns(1) == [2, 3] and workspace.values(3) == [5.0, 6.0]
  _ = workspace.finish(1)
  _ = workspace.add_row(row_of([7, 8, 9]))
  expect workspace.picture() == "ddcaeee"
  expect workspace.stats == Stats { compressions: 1, copied: 1 }
}

test "empty rows hide no slack" {
  capacity = each(11, 20, 30)
  var workspace = workspace_of(capacity, [first_columns(10), [], []])
  workspace.set(0, 10, 10.0)
  expect workspace.picture() == "a".repeat(11) + ".".repeat(capacity - 11)
  expect workspace.stats == Stats {}
}

// Builds a picture's workspace, and then takes every entry out of the rows with these letters.
fn emptied(picture: Str, letters: Str) -> Workspace {
  require is_picture(picture)

  var workspace = drawn(picture)
  for place in workspace.layout() {
    if letters.has('a' + u8(place.row)) { workspace.remove_first(place.row, place.size) }
  }

  workspace
}

test "empty rows hide neither a neighbor's slack nor the room at the end" {
  (picture, empty_rows, row, wanted, stats) = each(
    ("abcddef....", "bc", 3, "a.dddef....", Stats { borrows: 1, copied: 2 }),
    ("aabcdef....", "cd", 0, "aaab.ef....", Stats { borrows: 1, copied: 1 }),
    ("aabcdef", "def", 0, "..bcaaa", Stats { moves_to_end: 1, copied: 2 }),
  )

  var workspace = emptied(picture, empty_rows)
  workspace.set(row, 99, 99.0)
  expect workspace.picture() == wanted and workspace.stats == stats
}

test "an empty row keeps its place until it's in the way, and then starts again at the end" {
  var workspace = emptied("a.bcd..", "b")
  workspace.set(0, 7, 7.0)
  workspace.set(0, 8, 8.0)
  expect workspace.layout().map(place => place.row) == [0, 1, 2, 3]

  _ = workspace.finish(2)
  workspace.set(0, 9, 9.0)
  expect workspace.layout().map(place => place.row) == [0, 3, 1]
  workspace.set(1, 9, 9.0)
  expect workspace.picture() == "aaaadb." and workspace.stats == Stats {}
}

test "a refused call leaves the empty rows where they are" {
  var workspace = emptied("abc", "b")
  before = workspace.state()
  expect workspace.add_scaled(0, 1.0, row_of([7, 8])) fails Full { needed: 4, capacity: 3 }
  expect workspace.state() == before

  // Now b has no place.
  workspace.set(0, 7, 7.0)
  full = workspace.state()
  expect workspace.set(1, 7, 7.0) fails Full { needed: 4, capacity: 3 }
  expect workspace.state() == full
}

// If each had to pass over all the others, this would take minutes.
test "a great many empty rows can each be given entries" {
  count = 200_000
  var workspace = workspace_of(count, List.filled<List<Column>>(count, []))
  for row in 0..count { workspace.set(row, 0, 1.0) }
  expect workspace.used == count and workspace.stats == Stats {}
}
