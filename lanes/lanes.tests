import random
import ../planner/planner
import ../tests/ladders { ladder_problem }

test "a plan made in lanes is the plain planner's, down to the last bit" {
  set_time_limit(120s)
  var rng = random.new(8), compared = 0
  for _ in 0..600 {
    problem = ladder_problem(edit rng, 200)
    found = plan(problem.pieces, problem.limits, 1 << rng.below(4)) else continue
    expect found == planner.plan(problem.pieces, problem.limits)
    compared += 1
  }

  expect compared > 300
}
