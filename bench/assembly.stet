// Assembles a large frame with and without expected lengths, and panics if an entry, a move or a
// time is wrong.

import random

import fillrows { Column, SparseRow, Stats, Workspace }

import ../fixtures/answers { bits }
import ./checks { check, within }

const bays = 100
const storeys = 200
const unknowns = 3 * (bays + 1) * storeys
const entries = 903_582

// The free joints at a member's ends, in rising order.
type Member = List<Int>

fn members_by_storey() -> List<Member> {
  var members = List<Member>()
  for joint in 0..unknowns / 3 {
    members.push([joint - bays - 1, joint].filter(end => end >= 0))
    if joint % (bays + 1) > 0 { members.push([joint - 1, joint]) }
  }

  members
}

fn row_lengths(members: [Member]) -> List<Int> {
  var lengths = List.filled(unknowns / 3, 3)
  for member in members {
    for joint in member { lengths[joint] += 3 * (member.size - 1) }
  }

  List.filled_by(unknowns, row => lengths[row / 3])
}

// Each member adds a whole block. A third of its values are zeros, and the others' sums round.
fn assemble(members: [Member], lengths: [Int], capacity: Size) -> Workspace {
  var workspace = Workspace.new(capacity), rng = random.new(1)
  for length in lengths { _ = workspace.add_row(SparseRow.empty(), length) }
  for member in members {
    columns = List.filled_by(3 * member.size, at => Column(3 * member[at / 3] + at % 3))
    for row in columns {
      values = columns.map(column => if (row + column) % 3 == 1 { 0.0 } else { rng.float() - 0.5 })
      workspace.add_scaled(row, 1.0, SparseRow.new(copy columns, values))
    }
  }

  workspace
}

fn run(name: Str, members: [Member]) {
  Log.line("{name}")
  lengths = row_lengths(members)
  check(lengths.size == 60_600 and lengths.sum() == entries, "the frame has its size")

  workspace = within(1s, () => assemble(members, lengths, entries))
  Log.line("  with lengths: {workspace.stats}")
  check(workspace.stats == Stats {}, "nothing is moved")
  check(workspace.layout().all(place => place.slack == 0), "every slack ends as 0")

  (started, no_lengths) = (Clock.monotonic(), List.filled(unknowns, 0))
  plain = assemble(members, no_lengths, entries)
  Log.line("  without, in {(Clock.monotonic() - started).ms()} ms: {plain.stats}")
  for row in 0..unknowns {
    check(workspace.columns(row) == plain.columns(row), "the columns are the same")
    check(bits(workspace.values(row)) == bits(plain.values(row)), "the values are the same")
  }

  // One row in a hundred is expected to be a joint shorter than it is.
  low = List.filled_by(unknowns, row => if row % 100 == 0 {
    lengths[row] - 3
  } else {
    lengths[row]
  })

  with_low = assemble(members, low, entries + entries / 4).stats
  with_none = assemble(members, no_lengths, entries + entries / 4).stats
  Log.line("  with a quarter to spare, and a few low estimates: {with_low}")
  Log.line("  with a quarter to spare, and none: {with_none}")
  check(2 * with_low.copied < with_none.copied, "a few low estimates still save most copying")
}

fn main() {
  var members = members_by_storey(), rng = random.new(1)
  run("storey by storey", members)
  rng.shuffle(edit members)
  run("shuffled", members)
}
