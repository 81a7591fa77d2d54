// A plan that the mend gets wrong is only dropped, so its slips wouldn't show in what `plan`
// returns.

import random
import ../../tests/ladders { ladder_problem }
import ../../tests/model { with_floor }
import ../scenes/smallest { smallest_plan }

// The smallest plan is poor throughout, so every excerpt changes, and they have to fit together.
test "a mended plan keeps the limits, the pins and the floor, and has less error" {
  set_time_limit(120s)
  var rng = random.new(44), improved = 0
  for round in 0..60 {
    var problem = ladder_problem(edit rng, 900)
    if round % 3 == 0 { problem = with_floor(problem, edit rng) }
    menu = Menu(problem.pieces, problem.limits) catch _ { continue }
    smallest = smallest_plan(menu, legs_of(menu)) catch _ { continue }
    chosen = smallest.map(pick => menu.settings[pick])
    better = mended(problem.pieces, problem.limits, chosen, 0.0) else continue
    picks = menu.picks_of(better) else panic("a setting isn't on the menu")
    expect menu.allows(picks) and menu.error_of(picks) < menu.error_of(smallest)
    improved += 1
  }

  expect improved > 20
}
