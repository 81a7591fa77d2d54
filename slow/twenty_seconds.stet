// Checks that a million pieces of eight settings are planned in 20 seconds. It needs an idle
// machine, so the gate doesn't run it. Use `stet build`, since `stet run` doesn't optimize. To
// search further, pass a seed and a number of rounds.

import random
import rate_allocator { Buffer, Limits }
import ../bench/timing { timed }
import ../demo/footage { footage, slide_show, in_runs, with_cuts, with_twins }
import ../tests/helpers { one_of }
import ../tests/model { Problem }

const count = 1_000_000
const time_limit = 20s

data TooSlow { names: List<Text> }

// Short holds, wide jumps and budgets near what the link delivers leave the most to choose from.
fn drawn(seed: Int) -> Problem {
  var rng = random.new(seed), pieces = footage(seed, count, 8, 8000.0, 0.6 * rng.float())
  if rng.chance(0.2) { pieces = slide_show(pieces, seed, 100) }
  if rng.chance(0.3) { pieces = in_runs(pieces, seed, one_of(edit rng, [4, 1000])) }
  if rng.chance(0.7) {
    pieces = with_cuts(pieces, seed, one_of(edit rng, [100, 100_000]))
  }

  if rng.chance(0.2) { pieces = with_twins(pieces) }

  capacity = 60_000 * one_of(edit rng, [2, 5, 30, 100, 10_000])
  limits = Limits {
    budget: count * one_of(edit rng, [30_000, 50_000, 58_000, 66_000, 1 << 30]),
    buffer: Buffer { capacity, initial: capacity, bytes_per_second: 60_000 },
    max_jump: one_of(edit rng, [0, 1, 3, 3, 5, 7]),
    min_hold: 1000 * one_of(edit rng, [0, 2, 3, 3, 30, 300]),
  }

  Problem { pieces, limits }
}

fn main() {
  var late = List<Text>()
  buffer = Buffer { capacity: 6_000_000, initial: 6_000_000, bytes_per_second: 60_000 }
  limits = Limits { budget: 1 << 50, buffer, min_hold: 3000 }
  if timed("a full link", footage(1, count, 8, 8000.0, 0.1), limits) > time_limit {
    late.push("a full link")
  }

  args = Env.args()
  (first, rounds) = (args.get(0)?.to_int() else 0, args.get(1)?.to_int() else 20)
  for seed in first..first + rounds {
    problem = drawn(seed)
    if timed("seed {seed}", problem.pieces, problem.limits) > time_limit {
      late.push("seed {seed}")
    }
  }

  if not late.is_empty() { fail TooSlow { names: late } }
}
