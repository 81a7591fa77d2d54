// Times the planner on a long video: first under limits that all bind, then at other budgets, and
// then with limits left out. To change the number of pieces and the noise, pass them as arguments.

import rate_allocator { Buffer, Limits, Piece, Plan, plan }
import ../demo/footage { video }

// Stands for the whole plan, so that two builds' answers can be compared.
fn fingerprint(found: Plan) -> u64 {
  var hash = found.total_error.bits() ^ found.price.bits() ^ u64(found.total_size)
  for i, choice in found.choices {
    hash = (hash ^ u64(8 * choice + Int(found.constraints[i]))) *% 0x100_0000_01b3
  }

  hash
}

// The times go to standard error, which leaves the output the same from run to run.
fn time(name: Str, pieces: [Piece], limits: Limits) -> Duration {
  start = Clock.monotonic()
  found = plan(pieces, limits)
  elapsed = Clock.monotonic() - start
  Log.line("{elapsed}")
  Console.print(
    "{name.pad_end(16)} {found.total_size} bytes, error {found.total_error.to_fixed(0)}, "
      + "fingerprint {fingerprint(found)}"
  )

  _ = Stdout.flush()
  elapsed
}

fn main() {
  args = Env.args()
  count = Size(args.get(0)?.to_int() else 1_000_000)
  pieces = video(1, count, args.get(1)?.to_float() else 0.1)

  // The buffer holds five seconds of what the link delivers.
  buffer = Buffer { capacity: 300_000, initial: 300_000, bytes_per_second: 60_000 }
  limits = Limits { budget: 45_000 * count, buffer, max_jump: 1 }

  var total = time("all limits", pieces, limits)
  for rate in [20_000, 30_000, 38_000, 50_000, 70_000] {
    total += time("{rate} a piece", pieces, Limits { ..limits, budget: rate * count })
  }

  total += time("no buffer", pieces, Limits { ..limits, buffer: none })
  total += time("no jump limit", pieces, Limits { ..limits, max_jump: none })
  total += time("budget alone", pieces, Limits { budget: limits.budget })
  Log.line("{total} in all")
}
