// Times the planner on a million pieces of several kinds. The footage has eight settings a piece.

import rate_allocator { Buffer, Limits, Piece, plan }
import ../demo/footage { footage }
import ./shapes

const count = 1_000_000

fn time(name: Str, pieces: [Piece], limits: Limits) {
  start = Clock.monotonic()
  found = plan(pieces, limits)
  elapsed = Clock.monotonic() - start
  spent = 100.0 * F64(found.total_size) / F64(limits.budget)
  Console.print(
    "{name.pad_end(24)} {elapsed.float_seconds().to_fixed(2)} s, spent {spent.to_fixed(3)}%, "
      + "mean error {(found.total_error / F64(count)).to_fixed(3)}"
  )
}

fn main() {
  buffer = Buffer { capacity: 600_000, initial: 400_000, bytes_per_second: 60_000 }
  limits = Limits { budget: 50_000 * count, buffer, max_jump: 1 }

  var pieces = footage(1, count, 8, 8000.0, 0.05)
  time("budget alone", pieces, Limits { budget: limits.budget })
  time("budget and buffer", pieces, Limits { ..limits, max_jump: none })
  time("all limits", pieces, limits)
  time("bytes to spare", pieces, Limits { ..limits, budget: 99_000 * count })
  time("constant quality", pieces, Limits { ..limits, max_jump: 0 })

  pieces.clear()
  pieces = footage(2, count, 8, 8000.0, 0.6)
  for i in 500..count by 1000 { pieces[i].pin = 3 }
  time("noisy, with pins", pieces, limits)

  // Shapes that would take quadratic time if the planner were less careful.
  pieces.clear()
  steady = Buffer { capacity: 10 * count, initial: 10 * count, bytes_per_second: 1000 }
  time("forks", shapes.forks(count / 3), Limits {
    budget: count * count,
    buffer: steady,
    max_jump: 1,
  })

  time("staircase", shapes.staircase(count), Limits { budget: count / 2, max_jump: 1 })
}
