// Times the planner on a long video: first under limits that all bind, then at other budgets, and
// then with limits left out. To change the number of pieces and the noise, pass them as arguments.

import rate_allocator { Buffer, Limits }
import ../demo/footage { video }
import ./timing { timed }

fn main() {
  args = Env.args()
  count = Size(args.get(0)?.to_int() else 1_000_000)
  pieces = video(1, count, args.get(1)?.to_float() else 0.1)

  // The buffer holds five seconds of what the link delivers.
  buffer = Buffer { capacity: 300_000, initial: 300_000, bytes_per_second: 60_000 }
  limits = Limits { budget: 45_000 * count, buffer, max_jump: 1 }

  var total = timed("all limits", pieces, limits)
  for rate in [20_000, 30_000, 38_000, 50_000, 70_000] {
    total += timed("{rate} a piece", pieces, Limits { ..limits, budget: rate * count })
  }

  total += timed("no buffer", pieces, Limits { ..limits, buffer: none })
  total += timed("no jump limit", pieces, Limits { ..limits, max_jump: none })
  total += timed("budget alone", pieces, Limits { budget: limits.budget })
  Log.line("{total} in all")
}
