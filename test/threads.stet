// Has the built program overflow, meet -0, refuse a pivot and run out of room while real threads
// share a panel.

import ../elimination { solve }
import ../fixtures/answers { outcome_of }
import ../fixtures/troubles { Trouble }

fn main() -> u8 {
  for trouble in Trouble.all {
    (matrix, right_side, capacity) = troubles.system(trouble)
    for _ in 0..10 {
      outcome = outcome_of(() => solve(matrix, right_side, capacity))
      if outcome != trouble.outcome {
        Log.line("{trouble.name} gave: {outcome}")
        return 1
      }
    }
  }

  0
}
