// Assembles a large frame and a large mesh, and solves each twice: with the capacity left to the
// package, and with a quarter more than it needed. The answers go to standard output, so that two
// builds can be compared, and the times go to the log.

import ../elimination { Report, solve }
import ../fixtures/answers { digest_of }
import ../fixtures/structures { Equations }

fn timed_solve(equations: Equations, capacity: Size?) -> Report {
  started = Clock.monotonic()
  solution = solve(equations.matrix, equations.loads, capacity)
  elapsed = Clock.monotonic() - started

  report = solution.report
  Console.print(
    "  unknowns {digest_of(solution.unknowns)}, needed {report.needed}, fill {report.fill}, "
      + "finished {report.finished_entries}"
  )

  Log.line("  solved in {elapsed.ms()} ms, with capacity {report.capacity} and {report.stats}")
  report
}

fn run<E>(name: Str, assemble: fn() -> Equations fails E) {
  started = Clock.monotonic()
  equations = assemble()
  Log.line("assembled in {(Clock.monotonic() - started).ms()} ms")

  entries = equations.matrix.sum(row => row.size())
  Console.print("{name}: {equations.matrix.size} unknowns, {entries} entries")
  needed = timed_solve(equations, none).needed
  _ = timed_solve(equations, needed + needed / 4)
}

fn main() {
  run("frame", () => structures.frame(100, 200))
  run("mesh", () => structures.mesh(300))
}
