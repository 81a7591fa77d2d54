import random
import ../demo/footage { slide_show, video }
import ../planner/planner
import ../rate_allocator { Buffer }
import ../tests/ladders { ladder_problem }
import ../tests/model { Problem, small_problem, with_floor }
import ../tests/samples { loop_limits, loop_of_seven }

// Expects any plan that's made in lanes to be the plain planner's. Returns whether there's one.
fn check_plan(problem: Problem, height: Size) -> Bool {
  found = plan(problem.pieces, problem.limits, height) else return false
  expect found == planner.plan(problem.pieces, problem.limits)
  true
}

test "a plan made in lanes is the plain planner's, down to the last bit" {
  set_time_limit(120s)
  var rng = random.new(8), compared = 0
  for _ in 0..600 {
    problem = ladder_problem(edit rng, 200)
    if check_plan(problem, 1 << rng.below(4)) { compared += 1 }
  }

  expect compared > 300
}

test "lanes give a video the plain planner's plan, under each mix of limits" {
  set_time_limit(120s)
  pieces = video(3, 1500, each(0.1, 0.5))
  buffer = Buffer { capacity: 400_000, initial: 300_000, bytes_per_second: 60_000 }
  (rate, has_buffer, has_jumps) = each(
    (20_000, true, true),
    (45_000, true, true),
    (70_000, true, true),
    (45_000, false, true),
    (45_000, true, false),
    (45_000, false, false),
  )

  limits = Limits {
    budget: rate * pieces.size,
    buffer: if has_buffer { buffer } else { none },
    max_jump: if has_jumps { 1 } else { none },
  }

  expect plan(pieces, limits, 8) == planner.plan(pieces, limits)
}

test "lanes give a slide show the plain planner's plan" {
  set_time_limit(120s)
  var rng = random.new(14), compared = 0
  for seed in 0..400 {
    problem = ladder_problem(edit rng, 200)
    pieces = slide_show(problem.pieces, seed, 2 + rng.below(60))
    if check_plan(Problem { ..problem, pieces }, 1 << rng.below(4)) { compared += 1 }
  }

  expect compared > 200
}

test "lanes give a ladder with a floor the plain planner's plan" {
  set_time_limit(120s)
  var rng = random.new(35), compared = 0
  for seed in 0..600 {
    problem = with_floor(ladder_problem(edit rng, 200), edit rng)
    pieces = slide_show(problem.pieces, seed, [1, 30][seed % 2])
    if check_plan(Problem { ..problem, pieces }, 1 << rng.below(4)) { compared += 1 }
  }

  expect compared > 200
}

test "lanes give a video the plain planner's plan, under a floor that raises many pieces" {
  set_time_limit(120s)
  var pieces = video(3, 1500, each(0.1, 0.5))
  for edit piece in pieces { piece.pin = piece.pin.map(pin => max(pin, 2)) }
  buffer = Buffer { capacity: 600_000, initial: 600_000, bytes_per_second: 60_000 }
  limits = Limits {
    budget: 32_000 * pieces.size,
    buffer: each(none, some(buffer)),
    max_jump: each(none, some(1)),
    min_quality: 2,
  }

  found = planner.plan(pieces, limits)
  expect found.constraints.count(constraint => constraint == :raised_by_floor) > 100
  expect plan(pieces, limits, 8) == found
}

test "lanes mend a loop's plan just as the plain planner does" {
  set_time_limit(120s)
  count = each(70, 1000)
  (pieces, limits) = (loop_of_seven(count, 10_000), loop_limits(count))
  found = planner.plan(pieces, limits)
  expect not found.choices.has(0)
  expect plan(pieces, limits, 8) == found
}

test "a small problem gets the plain planner's plan, or is left to it" {
  set_time_limit(120s)
  var rng = random.new(10)
  problems = List.filled_by(3000, _ => small_problem(edit rng))
  expect problems.count(problem => check_plan(problem, 1)) > 50
}
