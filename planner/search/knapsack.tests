// A plan that the knapsack gets wrong is only dropped, so its slips wouldn't show in what `plan`
// returns.

import random
import ../../tests/ladders { ladder_problem }
import ../../tests/model { in_scenes, small_problem }
import ../scenes/smallest { smallest_plan }
import ./legs { legs_of }

test "what the knapsack finds keeps the limits, and has no more error than it began with" {
  var rng = random.new(42), improved = 0
  for round in 0..1500 {
    problem = if round % 10 > 0 {
      in_scenes(small_problem(edit rng), edit rng, 4, 0.2)
    } else {
      in_scenes(ladder_problem(edit rng, 120), edit rng, 50, 0.05)
    }

    menu = Menu(problem.pieces, problem.limits)
    smallest = smallest_plan(menu, legs_of(menu)) catch _ { continue }
    error = menu.error_of(smallest)
    first = pack(menu, [smallest], rng.float() * error.abs() / F64(menu.budget + 1)) else continue
    second = pack(menu, [smallest, first], 0.0) else continue
    for picks in [first, second] {
      expect menu.allows(picks) and menu.error_of(picks) <= error + 1e-9 * error.abs()
    }

    if menu.error_of(first) < error { improved += 1 }
  }

  expect improved > 200
}
