import random
import ./planner/planner
import ./tests/ladders { ladder_problem }
import ./tests/model { in_scenes, piece, small_problem, with_floor }

// That it passes no false constraint is proved. If it refused a true one, lanes/ would go to waste.
test "the check passes just the constraints that the model bears out" {
  set_time_limit(120s)
  var rng = random.new(14), passed = Set<Constraint>()
  for round in 0..3000 {
    var problem = if round % 10 == 0 {
      ladder_problem(edit rng, 40)
    } else {
      small_problem(edit rng)
    }

    if 1000 <= round < 2000 { problem = in_scenes(problem, edit rng, 0, 0.3) }
    if round >= 1500 { problem = with_floor(problem, edit rng) }
    var found = planner.plan(problem.pieces, problem.limits) catch _ { continue }
    expect is_sound(problem.pieces, problem.limits, found)
    if problem.pieces.is_empty() { continue }

    i = rng.below(problem.pieces.size)
    for constraint in Constraint.all {
      found.constraints[i] = constraint
      is_fair = problem.bears_out(found.choices, i, constraint)
      expect is_sound(problem.pieces, problem.limits, found) == is_fair
      if is_fair { passed.add(constraint) }
    }
  }

  expect passed == Set.of(Constraint.all.filter(c => c is not :hold | :raised_by_hold))
}

test "the check refuses wrong totals, a missing constraint and a broken rule" {
  pieces = List.filled(2, piece([(10, 5), (20, 3)]))
  limits = Limits { budget: 40 }
  found = planner.plan(pieces, limits)
  expect is_sound(pieces, limits, found)
  expect not is_sound(pieces, Limits { budget: 39 }, found)
  expect not is_sound(
    pieces,
    limits,
    each(
      Plan { ..found, total_size: 39 },
      Plan { ..found, total_size: 41 },
      Plan { ..found, total_error: 6.5 },
      Plan { ..found, constraints: [:nothing_better] },
      Plan { ..found, choices: [1, 2] },
    ),
  )
}
