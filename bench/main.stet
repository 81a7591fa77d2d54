// Times the planner on a million pieces of several kinds. The footage has eight settings a piece.

import rate_allocator { Buffer, Limits }
import ../demo/footage { footage }
import ./shapes
import ./timing { time }

const count = 1_000_000

fn main() {
  buffer = Buffer { capacity: 600_000, initial: 400_000, bytes_per_second: 60_000 }
  limits = Limits { budget: 50_000 * count, buffer, max_jump: 1 }

  var pieces = footage(1, count, 8, 8000.0, 0.05)
  time("budget alone", pieces, Limits { budget: limits.budget })
  time("budget and buffer", pieces, Limits { ..limits, max_jump: none })
  time("all limits", pieces, limits)
  time("bytes to spare", pieces, Limits { ..limits, budget: 99_000 * count })
  time("constant quality", pieces, Limits { ..limits, max_jump: 0 })

  pieces.clear()
  pieces = footage(2, count, 8, 8000.0, 0.6)
  for i in 500..count by 1000 { pieces[i].pin = 3 }
  time("noisy, with pins", pieces, limits)

  // Shapes that would take quadratic time if the planner were less careful.
  pieces.clear()
  steady = Buffer { capacity: 10 * count, initial: 10 * count, bytes_per_second: 1000 }
  time("forks", shapes.forks(count / 3), Limits {
    budget: count * count,
    buffer: steady,
    max_jump: 1,
  })

  time("staircase", shapes.staircase(count), Limits { budget: count / 2, max_jump: 1 })
}
