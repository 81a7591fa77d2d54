// Times the planner on a million pieces of eight settings, under a hold and cuts. To change the
// number of pieces, pass it as an argument.

import rate_allocator { Buffer, Limits }
import ../demo/footage { footage, slide_show, video, with_cuts, with_twins }
import ./timing { time, time_holds }

fn main() {
  count = Size(Env.args().get(0)?.to_int() else 1_000_000)
  buffer = Buffer { capacity: 300_000, initial: 300_000, bytes_per_second: 60_000 }
  limits = Limits { budget: 40_000 * count, buffer, max_jump: 1 }
  deep = Limits {
    ..limits,
    budget: 59_000 * count,
    buffer: Buffer { ..buffer, capacity: 6_000_000 },
  }

  // The video's own pins are too close together for a long hold.
  var pieces = video(1, count, 0.1)
  for i, edit piece in pieces {
    piece.pin = if i % 5000 == 2500 { 1 } else { none }
  }

  time_holds("video", pieces, limits)
  time_holds("no buffer", pieces, Limits { ..limits, buffer: none })
  time_holds("deep buffer", pieces, deep)
  time_holds("deep, jumps of 3", pieces, Limits { ..deep, max_jump: 3 })
  time_holds("deep, any jump", pieces, Limits { ..deep, max_jump: none })
  time_holds("too few bytes", pieces, Limits { ..limits, budget: 0 })

  pieces = with_cuts(pieces, 1, 1000)
  time("cuts alone", pieces, limits)
  time_holds("cuts", pieces, limits)
  time_holds("cuts, no jumps", pieces, Limits { ..limits, max_jump: 0 })

  time_holds("slides", slide_show(footage(3, count, 8, 8000.0, 0.3), 1, 1000), deep)

  // Sizes often fall as quality rises, and the link barely keeps up.
  pieces = footage(2, count, 8, 8000.0, 0.6)
  slow = Buffer { capacity: 3_000_000, initial: 3_000_000, bytes_per_second: 14_000 }
  time_holds("noisy", pieces, limits)
  time_holds("noisy, slow link", pieces, Limits { ..limits, buffer: slow })
  time_holds("noisy, too few bytes", pieces, Limits { ..limits, budget: 0, buffer: slow })

  pieces = with_twins(pieces)
  time_holds("two of each quality", pieces, limits)

  (pieces[count - 2].pin, pieces[count - 1].pin) = (0, 2)
  time_holds("no way to hold", pieces, limits)
}
