// Times the planner on a million pieces of eight settings, under a floor. To change the number of
// pieces, pass it as an argument.

import rate_allocator { Buffer, Limits }
import ../demo/footage { video, with_cuts }
import ./timing { time, time_holds }

fn main() {
  count = Size(Env.args().get(0)?.to_int() else 1_000_000)
  buffer = Buffer { capacity: 900_000, initial: 900_000, bytes_per_second: 60_000 }
  limits = Limits { budget: 35_000 * count, buffer, max_jump: 1, min_quality: 2 }

  // The video's own pins are too low for the floor, and too close together for a long hold.
  var pieces = video(1, count, 0.1)
  for i, edit piece in pieces {
    piece.pin = if i % 5000 == 2500 { 2 } else { none }
  }

  time("no floor", pieces, Limits { ..limits, min_quality: none })
  time("floor", pieces, limits)
  time("no other limit", pieces, Limits { budget: limits.budget, min_quality: 2 })
  time("too few bytes", pieces, Limits { ..limits, budget: 0 })
  time("pins under the floor", pieces, Limits { ..limits, min_quality: 3 })
  time_holds("floor", pieces, limits)

  pieces = with_cuts(pieces, 1, 1000)
  time("cuts", pieces, limits)
  time_holds("cuts", pieces, limits)
}
