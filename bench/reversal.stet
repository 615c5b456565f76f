// Solves a large frame, whose base is held by stored zeros, under a side load, that load reversed
// and a right side that's all -0. They should take about the same time.

import ../elimination { solve }
import ../fixtures/structures

// Other scripts run at the same time, so this goes by the best of a few rounds. Starting again by
// single columns would take some seven times as long.
const rounds = 3
const most_ratio = 3

fn main() -> u8 {
  var frame = structures.free_frame(100, 200)
  frame.hold(unknown => unknown < 3 * 101)
  wind = List.filled_by(frame.loads.size, at => if at % 3 == 0 { frame.loads[at] } else { 0.0 })
  right_sides = [wind, wind.map(load => -load), wind.map(_ => -0.0)]

  first = solve(frame.matrix, wind)
  var best = [Int.max_value(); 3]
  for _ in 0..rounds {
    for at, sign in [1.0, -1.0, 0.0] {
      started = Clock.monotonic()
      solution = solve(frame.matrix, right_sides[at])
      best[at] = min(best[at], (Clock.monotonic() - started).ms())
      if solution.unknowns != first.unknowns.map(unknown => sign * unknown)
          or solution.report != first.report {
        Log.line("the load times {sign} gave other unknowns, or another report")
        return 1
      }
    }
  }

  Log.line("the best times were {best[0]}, {best[1]} and {best[2]} ms")
  if best.all(time => time <= most_ratio * best[0]) { 0 } else { 1 }
}
