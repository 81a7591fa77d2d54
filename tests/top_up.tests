import random
import rate_allocator { Constraint }
import ../planner/common/draft { Draft }
import ../planner/common/explain { constraint_on }
import ../planner/common/menu { Menu }
import ./model { in_scenes, small_problem }

test "any valid plan is topped up within the hold, and then explained truly" {
  var rng = random.new(23), seen = Set<Constraint>()
  for _ in 0..3000 {
    problem = in_scenes(small_problem(edit rng), edit rng, 4, 0.2)
    valid = problem.all_choices(problem.pieces.size).filter(c => problem.is_valid(c))
    start = rng.choice(valid) else continue

    menu = Menu(problem.pieces, problem.limits)
    var draft = Draft(menu, problem.picks(menu, start))
    draft.top_up(menu, List.filled(start.size, 0))
    choices = valid.first_where(c => problem.picks(menu, c) == draft.picks)
      else panic("the top-up broke a rule")

    for i, piece in problem.pieces {
      if piece.pin is not none { continue }
      expect not problem.improvements(choices, i).any(other => problem.is_valid(other))
      constraint = constraint_on(menu, draft, i, 1.0)
      expect problem.bears_out(choices, i, constraint)
      seen.add(constraint)
    }
  }

  expect seen == Set.of(Constraint.all.filter(c => c is not :pinned | :floor | :raised_by_floor))
}
