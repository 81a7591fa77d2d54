// Recordings that offer a last resort, which is to skip a piece. That's free, but looks terrible.

import random { Rng }
import rate_allocator { Buffer, Limits, Piece, Plan, PlanError, Setting, plan }
import ../demo/footage { footage, looped }
import ./bound { error_bound, tightest_bound }
import ./model { Problem }
import ./samples { loop_limits, loop_of_seven, skippable }

const limits = loop_limits(7000)

fn skips(pieces: [Piece], found: Plan) -> List<Int> {
  List.filled_by(pieces.size, i => i).filter(i => pieces[i].settings[found.choices[i]].size == 0)
}

test "a loop that can play without skips has none, however bad they are" {
  set_time_limit(120s)
  pieces = loop_of_seven(7000, F32(each(1000, 10_000, 1_000_000)))
  found = plan(pieces, limits)
  expect skips(pieces, found).size == 0 and found.total_error <= 1.03 * 399_970.0
}

test "only a piece that can't play is skipped" {
  set_time_limit(120s)
  var pieces = loop_of_seven(7000, 10_000)
  pieces[3500] = skippable(1000, 1, 10_000)
  found = plan(pieces, limits)
  expect skips(pieces, found).size == 1 and found.choices[3500] == 0
  expect found.total_error <= 1.03 * 409_970.0
}

test "a floor that rules out a needed skip leaves the buffer to starve" {
  var pieces = loop_of_seven(7000, 10_000)
  pieces[3500] = skippable(1000, 1, 10_000)
  expect plan(pieces, Limits { ..limits, min_quality: 1 }) fails :starvation_unavoidable(3500)
  expect "{PlanError.starvation_unavoidable(3500)}"
    == "every choice of settings empties the buffer by piece 3500"
}

test "irregular footage has no needless skip" {
  set_time_limit(120s)
  var pieces = footage(1270, 3600, 8, 8000.0, 0.3)
  for edit piece in pieces {
    piece.settings.push(Setting { quality: -1, size: 0, error: 1e9 })
  }

  buffer = Buffer { capacity: 200_000, initial: 200_000, bytes_per_second: 20_000 }
  found = plan(pieces, Limits { budget: 720_000_000, buffer, max_jump: 1 })
  expect found.total_error <= 1.03 * 1_908_502.0
}

// Each loop has up to 14 pieces, whose sizes are a few bytes so that the bound can track every
// level.
fn drawn_loop(edit rng: Rng) -> Problem {
  skip_error = F32([100, 1000, 1_000_000][rng.below(3)])
  once = List.filled_by(3 + rng.below(12), _ => {
    skippable(1 + rng.below(6), F32([1, 1, 1, 3, 10][rng.below(5)]), skip_error)
  })

  count = [70, 700][rng.below(2)]
  capacity = [7, 10, 10, 15][rng.below(4)]
  Problem {
    pieces: looped(once, count),
    limits: Limits {
      budget: count * [43, 47, 100][rng.below(3)] / 10,
      buffer: Buffer { capacity, initial: capacity, bytes_per_second: 5 },
      max_jump: [1, 1, 2, 3][rng.below(4)],
      min_hold: [0, 0, 0, 1][rng.below(4)],
    },
  }
}

// A skip may be the best buy in these, or the only way on.
test "any loop that offers a skip gets close to a bound that no plan can beat" {
  set_time_limit(120s)
  var rng = random.new(43 + each(0..4))
  for _ in 0..30 {
    problem = drawn_loop(edit rng)
    found = plan(problem.pieces, problem.limits)

    // Where skips are for sale, the price can be beyond those that `tightest_bound` tries. And the
    // bound can buy part of a piece, whose size is up to 6.
    bound = max(tightest_bound(problem), error_bound(problem, found.price))
    expect found.total_error <= 1.03 * bound + 6.0 * found.price
  }
}
