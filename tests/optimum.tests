// Compares plans for recordings that are too long to search with a bound that no plan can beat.

import rate_allocator { Buffer, Limits, Piece, plan }
import ../demo/footage { footage, slide_show }
import ./bound { error_bound, tightest_bound }
import ./model { Problem }

// How much more error the plan has than the bound, as a fraction.
fn gap(pieces: [Piece], capacity: Size, max_jump: Size, budget: Size) -> F64 {
  buffer = Buffer { capacity, initial: capacity, bytes_per_second: 25 }
  problem = Problem { pieces, limits: Limits { budget, buffer, max_jump } }
  plan(pieces, problem.limits).total_error / tightest_bound(problem) - 1.0
}

// These buffers hold under 4 and 10 seconds, which is where rounding to whole settings costs most.
test "plans have close to the least possible error" {
  set_time_limit(120s)
  var total = 0.0, count = 0
  for capacity in [90, 240] {
    for budget in [3600, 4800, 9000] {
      for (max_jump, noise) in [(1, 0.05), (1, 0.4), (2, 0.05), (2, 0.4)] {
        pieces = footage(capacity + max_jump + budget, 200, 6, 6.0, noise)
        found = gap(pieces, capacity, max_jump, budget)
        expect -1e-9 <= found <= 0.05
        total += found
        count += 1
      }
    }
  }

  expect total / F64(count) <= 0.015
}

// At any one price, equal pieces all make the same choice, but the best plan mixes two.
test "slide shows get close to the least error" {
  set_time_limit(120s)
  (length, max_jump) = (each(30, 100), each(1, 5))
  var gaps = List<F64>()
  for seed in 0..8 {
    pieces = slide_show(footage(seed, 400, 6, 6.0, 0.05), seed, length)
    for budget in [7200, 9200, 18_000] { gaps.push(gap(pieces, 240, max_jump, budget)) }
  }

  for found in gaps { expect -1e-9 <= found <= 0.05 }
  expect gaps.sum() / F64(gaps.size) <= 0.015
}

// The noise makes some of a slide's levels worse than the one below, and the flaw does that to one
// level throughout. Either way, the jump limit leaves no way around it.
test "a level that's a poor bargain for many pieces in a row adds little to the least error" {
  set_time_limit(120s)
  flawed_level: Size? = each(none, some(1), some(3))
  var gaps = List<F64>()
  for seed in 0..8 {
    var pieces = footage(seed, 400, 6, 6.0, if flawed_level is none { 0.5 } else { 0.05 })
    if flawed_level is some(level) {
      for edit piece in pieces {
        piece.settings[level].error = piece.settings[level - 1].error
      }
    } else {
      pieces = slide_show(pieces, seed, 100)
    }

    for budget in [7200, 9200, 18_000] { gaps.push(gap(pieces, 240, 1, budget)) }
  }

  // Each bufferful takes a ramp up and down, and the planner doesn't search for their best places.
  for found in gaps { expect -1e-9 <= found <= 0.06 }
  expect gaps.sum() / F64(gaps.size) <= 0.025
}

test "with no jumps allowed, the plan is the best level that fits" {
  buffer = Buffer { capacity: 700, initial: 700, bytes_per_second: each(15, 25, 60) }
  limits = Limits { budget: each(2500, 3600, 4800, 9000), buffer, max_jump: 0 }
  problem = Problem { pieces: footage(each(0..5), 200, 6, 6.0, 0.05), limits }

  fitting =
    List.filled_by(6, level => List<Size>.filled(200, level)).filter(c => problem.is_valid(c))
  expect plan(problem.pieces, limits).choices == fitting.min_by(c => problem.error(c))
}

// The bound is tightest at the price that a byte is really worth, and falls away on both sides. A
// slide show's has a sharp peak, which takes more steps to find.
test "the price is about what a byte is worth, in a slide show too" {
  set_time_limit(120s)
  (seed, length, rate) = (each(0..6), each(1, 60, 1000), each(14, 22, 28, 33))
  buffer = Buffer { capacity: 150, initial: 150, bytes_per_second: 25 }
  pieces = slide_show(footage(seed, 200, 6, 6.0, 0.05), seed, length)
  problem = Problem { pieces, limits: Limits { budget: rate * 200, buffer, max_jump: 2 } }
  found = plan(pieces, problem.limits)
  expect error_bound(problem, found.price) >= 0.99 * tightest_bound(problem, steps: 18)
}
