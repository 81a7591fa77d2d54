import random { Rng }
import ../tests/ladders { extreme_problem, ladder_problem }
import ../tests/model { Problem, small_problem }
import ./draft { Draft }
import ./explain
import ./market
import ./walk { walk }

// A small problem whose pieces repeat no quality. It fits in one row of a grid.
fn one_row_problem(edit rng: Rng) -> Problem {
  var problem = small_problem(edit rng)
  for edit piece in problem.pieces {
    for quality, edit setting in piece.settings { setting.quality = i32(quality) }
  }

  problem
}

// From an eighth to 8, which is about what a small problem's bytes save.
fn any_prices(edit rng: Rng, blanks: Size) -> Prices {
  common = price.rung_of(0.125) + rng.below(3 * price.rungs_per_doubling)
  var rungs: Ints = [0; lanes], rung = common
  for lane in 0..lanes {
    if (lane == 0 or lane > blanks) and rng.chance(0.5) {
      rung = common + rng.below(3 * price.rungs_per_doubling)
    }

    rungs[lane] = i32(rung)
  }

  Prices { common: i32(common), rungs: [rungs] }
}

test "at any prices, the bound for a valid plan's picks isn't above its error" {
  set_time_limit(120s)
  var rng = random.new(12), close_calls = 0
  for _ in 0..2000 {
    var problem = one_row_problem(edit rng)
    choices = problem.pieces.map(piece => Size(piece.pin else rng.below(piece.settings.size)))

    // Bytes that were left over would only loosen the bound.
    problem.limits.budget = problem.size(choices)
    if not problem.is_valid(choices) { continue }
    grid = Grid.of(problem.pieces, problem.limits, 1) else continue
    stretches = reach.explore(grid) else continue
    var picks: Ints = [0; lanes]
    for i, choice in choices { picks[grid.blanks + i] = i32(choice) }

    for _ in 0..20 {
      prices = any_prices(edit rng, grid.blanks)
      least = least_error(grid, stretches, prices)
      bound = least + excess_of(grid, stretches, prices, 0, [picks]).sum()
      expect least <= bound <= problem.error(choices)
      if bound > problem.error(choices) - 0.01 { close_calls += 1 }
    }
  }

  // The bound is often exact, so one that was a little too high would be caught.
  expect close_calls > 100
}

// The error of the plan that's walked at `rungs`, and topped up at `prices`.
fn error_of_walk(
  problem: Problem,
  grid: Grid,
  stretches: [Stretch],
  rungs: [Ints],
  prices: Prices,
) -> F64 {
  filled = trellis.fill(grid, stretches, rungs, 0)
  picks = walk(problem.pieces, problem.limits, grid, stretches, rungs, filled)
  var draft = Draft(grid, picks, prices.rungs)
  draft.top_up(grid, prices.rungs)
  explain.plan_of(problem.pieces, grid, draft, prices.rungs, 0).total_error
}

test "the greedy plan is never said to have more error than it does" {
  set_time_limit(120s)
  var rng = random.new(13), skipped = 0
  for round in 0..300 {
    problem = if round % 3 == 0 {
      extreme_problem(edit rng, 100)
    } else {
      ladder_problem(edit rng, 400)
    }

    grid = Grid.of(problem.pieces, problem.limits, 1 << rng.below(3)) else continue
    allocation = market.allocate(grid) else continue
    stretches = reach.explore(grid) else continue
    (prices, _) = repair.find_prices(grid, stretches, allocation.range)

    zeros = Prices.uniform(grid, 0).rungs
    free = trellis.fill(grid, stretches, zeros, 0)
    error = error_of_walk(problem, grid, stretches, zeros, prices)
    expect not is_worse_than(error, grid, stretches, prices, zeros, free)

    priced = error_of_walk(problem, grid, stretches, prices.rungs, prices)
    expect least_error(grid, stretches, prices) <= priced
    if is_worse_than(priced, grid, stretches, prices, zeros, free) { skipped += 1 }
  }

  // A bound that never decided anything would pass too, and only be slow.
  expect skipped > 30
}
