// Plans or refuses a million pieces under every limit, with a short and a long hold.

import rate_allocator { Buffer, Limits, Piece, PlanError, plan, replay }
import ../demo/footage { footage, with_cuts }
import ../tests/helpers { Fault, insist }

const count = 1_000_000

fn check(pieces: [Piece], limits: Limits) {
  start = Clock.monotonic()
  found = plan(pieces, limits)
  Console.print("planned {count} pieces in {Clock.monotonic() - start}")
  insist(replay(pieces, limits, found.choices) is none, "the plan breaks a rule")
  is_spent = limits.budget - found.total_size < 1_000_000
  insist(is_spent == (found.price > 0.0), "bytes were left over, though they have a price")

  // The footage is alike throughout, so neither end should have paid for the other.
  (head, tail) = (found.choices[..50_000].sum(), found.choices[count - 50_000..].sum())
  insist((head - tail).abs() < head / 5, "one end of the recording was starved")

  some(:budget_too_small(needed)) = refusal(pieces, Limits { ..limits, budget: 0 })
    else fail Fault { what: "a budget of 0 wasn't refused" }
  short = Limits { ..limits, budget: needed - 1 }
  insist(refusal(pieces, short) == :budget_too_small(needed), "the least budget isn't the least")
}

fn refusal(pieces: [Piece], limits: Limits) -> PlanError? {
  _ = plan(pieces, limits) catch reason { return reason }
  none
}

fn main() {
  var pieces = footage(2, count, 8, 8000.0, 0.3)
  for i in 2500..count by 5000 { pieces[i].pin = 2 }
  buffer = Buffer { capacity: 600_000, initial: 400_000, bytes_per_second: 60_000 }
  limits = Limits { budget: 35_000 * count, buffer, max_jump: 1 }

  check(pieces, Limits { ..limits, min_hold: 3000 })
  check(pieces, Limits { ..limits, min_hold: 3000, min_quality: 2 })

  // Under the long hold, the buffer leaves a little of the first budget unspent.
  pieces = with_cuts(pieces, 3, 2000)
  check(pieces, Limits { ..limits, min_hold: 300_000 })
  check(pieces, Limits { ..limits, min_hold: 300_000, budget: 28_000 * count })
}
