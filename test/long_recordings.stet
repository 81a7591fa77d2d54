// Checks both planners against the model, on generated recordings that fill several tiles of the
// real height. To search further, pass a seed and a number of rounds.

import random { Rng }
import ../demo/footage { slide_show }
import ../lanes/lanes
import ../planner/planner
import ../rate_allocator { Limits, plan }
import ../report
import ../tests/helpers { Fault, insist }
import ../tests/ladders { extreme_problem, ladder_problem }
import ../tests/model { Problem, in_scenes, with_floor }

// How the problems turned out, to show that each way was tried.
data Tally { refused: Int = 0, in_lanes: Int = 0, left_to_planner: Int = 0, in_scenes: Int = 0 }

fn check(problem: Problem, edit rng: Rng, edit tally: Tally) {
  found = planner.plan(problem.pieces, problem.limits) catch refusal {
    insist(problem.refusal() == refusal, "the refusal is wrong")
    insist(lanes.plan(problem.pieces, problem.limits, 128) is none, "lanes/ planned the impossible")
    _ = plan(problem.pieces, problem.limits) catch told {
      insist(told == refusal, "the caller is given another reason")
      tally.refused += 1
      return
    }

    fail Fault { what: "the caller is given a plan" }
  }

  insist(problem.is_valid(found.choices), "the plan breaks a rule")
  insist(found.total_size == problem.size(found.choices), "the total size is wrong")
  insist(found.total_error == problem.error(found.choices), "the total error is wrong")
  insist(found.constraints.size == problem.pieces.size, "a constraint is missing")
  if not found.constraints.any(constraint => constraint is :hold | :raised_by_hold) {
    insist(report.is_sound(problem.pieces, problem.limits, found), "the proved check refuses it")
  }

  // The model replays the whole recording for each piece, so it gets a few with each constraint.
  for constraint, blamed in List
      .filled_by(found.choices.size, i => i)
      .group_by(i => found.constraints[i]) {
    for i in [blamed[0], blamed[rng.below(blamed.size)], blamed[blamed.size - 1]] {
      insist(problem.bears_out(found.choices, i, constraint), "a constraint is wrong")
    }
  }

  insist(plan(problem.pieces, problem.limits) == found, "the caller is given another plan")
  if lanes.plan(problem.pieces, problem.limits, 128) is some(fast) {
    insist(fast == found, "the two planners differ")
    tally.in_lanes += 1
  } else {
    tally.left_to_planner += 1
  }
}

// Tries the problem's own budget, then the least that has a plan, and a byte less.
fn check_budgets(take problem: Problem, edit rng: Rng, edit tally: Tally) {
  check(problem, edit rng, edit tally)
  problem.limits.budget = 0
  some(:budget_too_small(needed)) = problem.refusal() else return
  for budget in [needed, needed - 1] {
    problem.limits.budget = budget
    check(problem, edit rng, edit tally)
  }
}

fn main() {
  args = Env.args()
  (first, rounds) = (args.get(0)?.to_int() else 0, args.get(1)?.to_int() else 100)
  var tally = Tally {}
  for seed in first..first + rounds {
    // A pass only gives a thread several tiles from 16,385 pieces on.
    most = if seed % 10 == 0 { 40_000 } else { 6000 }
    var rng = random.new(seed)
    (ladder, extreme) = (ladder_problem(edit rng, most), extreme_problem(edit rng, most))
    slides = Problem { ..ladder, pieces: slide_show(ladder.pieces, seed, 300) }

    // The model's work grows with the hold, which is of up to 30 pieces.
    scenes = in_scenes(ladder_problem(edit rng, 2000), edit rng, 200, 0.01)
    if scenes.refusal() is none { tally.in_scenes += 1 }
    extreme_scenes = in_scenes(extreme_problem(edit rng, 1000), edit rng, 1 << 31, 0.01)
    problems: List<Problem> = [ladder, extreme, slides, scenes, extreme_scenes]
    floored = with_floor(problems[rng.below(problems.size)], edit rng)
    for problem in problems + [floored] {
      check_budgets(problem, edit rng, edit tally) catch e {
        fail Fault { what: "{e}, with seed {seed}" }
      }
    }
  }

  Console.print("{tally}")
  insist(tally.in_lanes > 3 * rounds, "too few plans were made in lanes")
  insist(tally.in_scenes > rounds / 5, "too few problems with a hold or cuts had a plan")
  insist(tally.refused > 3 * rounds, "too few problems were refused")
}
