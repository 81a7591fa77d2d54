// A plan that a search gets wrong is only dropped, so its slips wouldn't show in what `plan`
// returns.

import random
import rate_allocator { Limits }
import ../planner/common/menu { Menu }
import ../planner/scenes/smallest { smallest_plan }
import ../planner/search/course { Course }
import ../planner/search/legs { legs_of }
import ../planner/search/search { Request }
import ../planner/search/survey { Survey }
import ./ladders { ladder_problem }
import ./model { Problem, in_scenes, small_problem }

fn without_budget(problem: Problem) -> Problem {
  Problem { ..problem, limits: Limits { ..problem.limits, budget: 1 << 56 } }
}

test "what a search finds keeps the limits, wherever it looks" {
  var rng = random.new(26), joined = 0
  for round in 0..1800 {
    problem = if round % 3 > 0 {
      in_scenes(small_problem(edit rng), edit rng, 4, 0.2)
    } else {
      in_scenes(ladder_problem(edit rng, 80), edit rng, 50, 0.05)
    }

    menu = Menu(problem.pieces, problem.limits)
    unlimited = Menu(problem.pieces, without_budget(problem).limits)
    legs = legs_of(menu)
    smallest = smallest_plan(menu, legs) catch _ { continue }
    if smallest.is_empty() { continue }

    var courses: List<Course> = [Course.of(menu, smallest) else panic("it's valid")]
    width = u16(1 + rng.below(64))
    survey = Survey(menu, legs)
    for guide in [none, some(1), some(0)] {
      price = rng.float() * menu.error_of(smallest).abs() / F64(menu.budget + 1)
      var joinable = List<read Course>()
      for course in courses { joinable.push(course) }
      near = guide.map(i => courses[i].picks[..])
      request = Request { menu, legs, survey, price, width, courses: joinable, guide: near }
      found = search.run(request) else panic("there's a plan")
      expect unlimited.allows(found.cheapest)
      if found.fitting is some(picks) {
        expect menu.allows(picks)
        if not menu.allows(found.cheapest) { joined += 1 }
      }

      courses.push(Course.of(menu, found.cheapest) else panic("it plays"))
    }
  }

  expect joined > 200
}

test "a wide search finds the cheapest plan of all, if no piece repeats a quality" {
  var rng = random.new(27), searched = 0
  for _ in 0..3000 {
    var problem = without_budget(in_scenes(small_problem(edit rng), edit rng, 4, 0.2))
    for edit piece in problem.pieces {
      for i, edit setting in piece.settings { setting.quality = i32(i) }
    }

    menu = Menu(problem.pieces, problem.limits)
    legs = legs_of(menu)
    smallest = smallest_plan(menu, legs) catch _ { continue }
    if smallest.is_empty() { continue }

    course = Course.of(menu, smallest) else panic("it's valid")
    survey = Survey(menu, legs)
    courses: List<read Course> = [course]
    request = Request { menu, legs, survey, price: 0.5, width: 1000, courses, guide: smallest }
    found = search.run(request) else panic("there's a plan")
    costs = problem.all_choices(smallest.size)
      .filter(c => problem.is_valid(c))
      .map(c => problem.error(c) + 0.5 * F64(problem.size(c)))
    expect menu.error_of(found.cheapest) + 0.5 * F64(menu.size_of(found.cheapest))
      == costs.min_by(cost => cost)
    searched += 1
  }

  expect searched > 1000
}
