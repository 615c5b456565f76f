// Times elimination on a mesh, and shows how the copying depends on the room that's spare.

import fillrows { SparseRow }

import ../elimination { Report, solve }
import ../fixtures/grid { Numbering }

fn timed_solve(matrix: [SparseRow], capacity: Size?) -> Report {
  // With this right side, every unknown should be 1.
  right_side = matrix.map(row => row.values.sum())
  started = Clock.monotonic()
  solution = solve(matrix, right_side, capacity)
  elapsed = Clock.monotonic() - started
  if not solution.unknowns.all(unknown => (unknown - 1.0).abs() < 1e-8) { panic("a wrong answer") }

  report = solution.report
  stats = report.stats
  Console.print(
    "  capacity {report.capacity}: {elapsed.ms()} ms, {stats.copied} entries copied in "
      + "{stats.borrows} borrows, {stats.moves_to_end} moves to the end "
      + "and {stats.compressions} compressions"
  )

  report
}

fn main() -> u8 {
  [side_text, unknowns_text] = Env.args() else return usage()
  side = side_text.to_int() else return usage()
  unknowns_per_node = unknowns_text.to_int() else return usage()
  if side < 1 or unknowns_per_node < 1 { return usage() }

  for numbering in Numbering.all {
    matrix = grid.stiffness(side, unknowns_per_node, numbering)
    Console.print("{numbering.name}, {matrix.size} unknowns")
    report = timed_solve(matrix, none)
    for percent in [200, 125, 105, 100] { _ = timed_solve(matrix, report.needed * percent / 100) }
    Console.print("  needed {report.needed}, for a fill of {report.fill}")
  }

  0
}

fn usage() -> u8 {
  Log.line("usage: bench NODES_PER_SIDE UNKNOWNS_PER_NODE")
  2
}
