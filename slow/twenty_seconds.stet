// Checks that a million pieces of eight settings are planned in 20 seconds. It needs an idle
// machine, so the gate doesn't run it. Use `stet build`, since `stet run` doesn't optimize.

import rate_allocator { Buffer, Limits, Piece, plan }
import ../demo/footage { footage }

const count = 1_000_000

data TooSlow { names: List<Text> }

fn is_in_time(name: Str, pieces: [Piece], limits: Limits) -> Bool {
  start = Clock.monotonic()
  outcome = "error {plan(pieces, limits).total_error.to_fixed(0)}" catch refusal { "{refusal}" }
  elapsed = Clock.monotonic() - start
  Console.print("{name}: {elapsed.float_seconds().to_fixed(1)} s, {outcome}")
  _ = Stdout.flush()
  elapsed <= 20s
}

fn main() {
  var late = List<Text>()
  buffer = Buffer { capacity: 6_000_000, initial: 6_000_000, bytes_per_second: 60_000 }
  limits = Limits { budget: 1 << 50, buffer, min_hold: 3000 }
  if not is_in_time("a full link", footage(1, count, 8, 8000.0, 0.1), limits) {
    late.push("a full link")
  }

  if not late.is_empty() { fail TooSlow { names: late } }
}
