// Compares the two planners on long recordings, with real threads and vector code.

import ../demo/footage { video }
import ../lanes/lanes
import ../planner/planner
import ../rate_allocator { Buffer, Limits }

const count = 60_001

data Mismatch { noise: F64, case: Int }

fn main() {
  buffer = Buffer { capacity: 400_000, initial: 300_000, bytes_per_second: 60_000 }
  limits = Limits { budget: 45_000 * count, buffer, max_jump: 1 }
  cases: List<Limits> = [
    limits,
    Limits { ..limits, budget: 14_000 * count },
    Limits { ..limits, budget: 70_000 * count },
    Limits { ..limits, max_jump: 3 },
    Limits { ..limits, max_jump: none },
    Limits { ..limits, buffer: Buffer { ..buffer, capacity: 50_000_000, ticks_per_second: 1001 } },
    Limits { ..limits, buffer: none },
    Limits { ..limits, buffer: none, budget: 900_000 * count },
    Limits { budget: limits.budget },
  ]

  for noise in [0.02, 0.2, 0.6] {
    pieces = video(4, count, noise)
    for case, tried in cases {
      if lanes.plan(pieces, tried, 128) != planner.plan(pieces, tried) {
        fail Mismatch { noise, case }
      }
    }
  }
}
