// Plans a million pieces under every limit but the hold, without a floor and then with one.

import rate_allocator { Buffer, Limits, plan }
import ../demo/footage { footage }
import ../tests/helpers { insist }

const count = 1_000_000

fn main() {
  var pieces = footage(2, count, 8, 8000.0, 0.3)
  for i in 500..count by 1000 { pieces[i].pin = 2 }
  buffer = Buffer { capacity: 600_000, initial: 400_000, bytes_per_second: 60_000 }
  limits = Limits { budget: 50_000 * count, buffer, max_jump: 1 }

  start = Clock.monotonic()
  found = plan(pieces, limits)
  Console.print("planned {count} pieces in {Clock.monotonic() - start}")

  insist(limits.budget - found.total_size <= 100_000, "bytes were left over")

  // The footage is alike throughout, so neither end should have paid for a slip in the prices.
  for part in [found.choices[..1000], found.choices[count - 1000..]] {
    insist(part.sum() >= 3000, "one end of the recording was starved")
  }

  tight = Limits { ..limits, budget: 30_000 * count, min_quality: 2 }
  again = Clock.monotonic()
  floored = plan(pieces, tight)
  Console.print("and with a floor in {Clock.monotonic() - again}")

  insist(floored.choices.min() == 2, "the lowest quality isn't the floor")
  insist(floored.constraints.has(:raised_by_floor), "nothing was raised")
  insist(tight.budget - floored.total_size <= 100_000, "the floor left bytes")
}
