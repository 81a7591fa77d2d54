// Draws long recordings, and checks that a tighter limit never gets one a much better plan. To
// search further, pass a seed and a number of rounds.

import parallel
import random
import rate_allocator { Buffer, Limits, Piece, plan }
import ../demo/footage { footage, slide_show, in_runs, looped }
import ../tests/helpers { one_of }
import ../tests/model { Problem }

data Shortfall { seed: Int, limit: Text, ratio: F64 }

// The link delivers 60,000 bytes a second, and the buffer holds from 5 seconds to 3 hours of that.
fn drawn(seed: Int, count: Size) -> Problem {
  var rng = random.new(seed), pieces = footage(seed, count, 8, 8000.0, 0.3 * rng.float())
  if rng.chance(0.2) { pieces = slide_show(pieces, seed, 300) }
  if rng.chance(0.8) {
    pieces = in_runs(pieces, seed, one_of(edit rng, [3, 6, 3000, 20_000]))
  }

  if rng.chance(0.4) {
    pieces = looped(in_runs(copy pieces[..8 + rng.below(20)], seed, 4), count)
  }

  capacity = 60_000 * one_of(edit rng, [5, 100, 1000, 10_000])
  buffer = Buffer { capacity, initial: capacity, bytes_per_second: 60_000 }
  limits = Limits {
    budget: count * one_of(edit rng, [30_000, 55_000, 80_000, 120_000]),
    buffer: if rng.chance(0.7) { buffer } else { none },
    max_jump: 1,
  }

  Problem { pieces, limits }
}

// Each pair is what's been tightened, and the problem so far.
fn tightenings(take problem: Problem) -> List<(Text, Problem)> {
  middle = problem.pieces.size / 2
  problem.pieces[middle].cut = true
  var all: List<(Text, Problem)> = [("nothing", copy problem)]
  problem.pieces[middle].cut = false
  all.push(("no cut", copy problem))
  problem.limits.min_hold = 2000
  all.push(("a hold", copy problem))
  problem.limits.budget -= problem.limits.budget / 25
  all.push(("a smaller budget", copy problem))
  problem.limits.min_quality = 1
  all.push(("a floor", problem))
  all
}

fn check(seed: Int) {
  // That's over a million settings, which get the least effort.
  var worst = 0.0
  for (limit, problem) in tightenings(drawn(seed, 126_000)) {
    error = plan(problem.pieces, problem.limits).total_error catch _ { break }
    if worst > 1.03 * error { fail Shortfall { seed, limit, ratio: worst / error } }
    worst = max(worst, error)
  }
}

fn main() {
  args = Env.args()
  (first, rounds) = (args.get(0)?.to_int() else 0, args.get(1)?.to_int() else 16)
  _ = parallel.filled_by(rounds, round => check(first + round))
}
