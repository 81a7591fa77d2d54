// Compares plans that have a hold or cuts with a bound that no plan can beat.

import random
import rate_allocator { Buffer, Limits, plan }
import ../demo/footage { footage, slide_show, in_runs, with_cuts, with_twins }
import ./bound { error_bound, footage_problem, gaps, tightest_bound }
import ./model { Problem, piece }

test "the bound at a price is what trying every choice finds" {
  var rng = random.new(28)
  for seed in 0..200 {
    var problem = footage_problem(seed, 6, rng.below(5), 40 * rng.below(3))
    problem.pieces = with_cuts(problem.pieces, seed, 4)
    problem.limits.budget = 999
    for edit piece in problem.pieces { piece.settings.truncate(3) }

    costs = problem.all_choices(6)
      .filter(c => problem.is_valid(c))
      .map(c => problem.error(c) + 9.0 * F64(problem.size(c) - 999))
    least = costs.min_by(cost => cost) else F64.infinity()
    bound = error_bound(problem, 9.0)
    expect bound == least or (bound - least).abs() < 1e-6
  }
}

// Both efforts are held to the same limits.
fn expect_close(problems: [Problem], mean: F64, worst: F64) {
  found = problems.filter_map(problem => gaps(problem))
  expect found.size >= problems.size / 2
  for all in [found.map(pair => pair.0), found.map(pair => pair.1)] {
    for gap in all { expect -1e-9 <= gap <= worst }
    expect all.sum() / F64(all.size) <= mean
  }
}

test "plans with a hold or cuts have close to the least possible error" {
  set_time_limit(120s)
  (hold, capacity) = (each(0, 3, 10), each(0, 125, 300))
  expect_close(List.filled_by(12, seed => footage_problem(seed, 400, hold, capacity)), 0.01, 0.025)
}

test "plans with a long hold and no buffer have close to the least error" {
  set_time_limit(120s)
  expect_close(List.filled_by(12, seed => footage_problem(seed, 4000, 100, 0)), 0.01, 0.025)
}

test "slide shows with a hold get close to the least error" {
  set_time_limit(120s)
  capacity = each(0, 125)
  problems = List.filled_by(12, seed => {
    problem = footage_problem(seed, 600, 3, capacity)
    Problem { ..problem, pieces: slide_show(problem.pieces, seed, 100) }
  })

  expect_close(problems, 0.01, 0.025)
}

// The jump limit and the hold tie such runs together, so a byte is worth nothing like what it would
// be to pieces that were free.
test "calm and busy runs that take turns get close to the least error, with a hold or cuts" {
  set_time_limit(120s)
  (hold, capacity) = (each(0, 2, 10), each(0, 300))
  problems = List.filled_by(12, seed => {
    var problem = footage_problem(seed, 600, hold, capacity)
    problem.pieces = in_runs(problem.pieces, seed, 2 + seed % 5)
    if capacity == 0 { problem.limits.budget = (20 + 3 * seed) * 600 }
    problem
  })

  expect_close(problems, 0.01, 0.025)
}

test "pieces with a hold and two settings of each quality get close to the least error" {
  set_time_limit(120s)
  (hold, capacity) = (each(3, 20), each(0, 125))
  var problems = List.filled_by(12, seed => footage_problem(seed, 600, hold, capacity))
  for edit problem in problems { problem.pieces = with_twins(problem.pieces) }
  expect_close(problems, 0.015, 0.03)
}

test "plans that only change at cuts have close to the least error" {
  set_time_limit(120s)
  capacity = each(0, 300)
  var problems = List.filled_by(6, seed => footage_problem(seed, 1500, 0, capacity))
  for edit problem in problems { problem.limits.max_jump = 0 }
  expect_close(problems, 0.015, 0.03)
}

test "plans with a hold and little more than the least budget have close to the least error" {
  set_time_limit(120s)
  var problems = List.filled_by(12, seed => footage_problem(seed, 600, 5, 125))
  for edit problem in problems {
    for i in 50..600 by 100 { problem.pieces[i].pin = 2 }
    problem.limits.budget = 0
    if problem.refusal() is some(:budget_too_small(needed)) {
      problem.limits.budget = needed + needed / 10
    }
  }

  expect_close(problems, 0.01, 0.025)
}

test "a still picture ramps across a poor bargain, and uses up the budget" {
  still = piece([(10, 100), (20, 101), (29, 20), (40, 21), (100, 19)])
  found = plan(List.filled(1000, still), Limits { budget: 20_000, max_jump: 1, min_hold: 10_000 })
  expect found.choices.count(choice => choice == 2) == (10_000 - 10 * 10) / 19
}

test "with a hold, the price is about what a byte is worth, or 0 if the budget has some to spare" {
  problem = footage_problem(each(0..12), 300, 3, 125)
  found = plan(problem.pieces, problem.limits) catch _ { return }
  expect error_bound(problem, found.price) >= 0.99 * tightest_bound(problem)
  if found.total_size < problem.limits.budget * 9 / 10 { expect found.price == 0.0 }
}
