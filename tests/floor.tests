// The floor on quality, mostly on calm and busy pieces of three settings.

import random
import rate_allocator { Buffer, Constraint, Limits, Piece, Setting, plan, replay }
import ../demo/footage { footage, slide_show }
import ./ladders { extreme_problem, ladder_problem }
import ./model { in_scenes, piece, small_problem, with_floor }

const calm = piece([(100, 30), (300, 28), (900, 27)])
const busy = piece([(300, 900), (600, 400), (1200, 100)])

const floored = Limits { budget: 10_000, min_quality: 1 }

test "a replay names the floor after the budget, and before the jump limit" {
  pieces = List.filled(3, calm)
  limits = Limits { ..floored, max_jump: 1 }
  expect replay(pieces, limits, [2, 1, 1]) is none
  expect replay(pieces, limits, [2, 0, 1]) == :under_floor(1)
  expect replay(pieces, Limits { ..limits, budget: 999 }, [2, 0, 1]) == :over_budget(1)
}

test "the floor keeps one piece from being given up for another" {
  found = plan([calm, busy], Limits { ..floored, budget: 1300 })
  expect found.choices == [1, 1] and found.total_size == 900 and found.total_error == 428.0
  expect found.constraints == [:raised_by_floor, :budget]

  free = plan([calm, busy], Limits { budget: 1300 })
  expect free.choices == [0, 2] and free.total_size == 1300 and free.total_error == 130.0
}

test "the least budget pays for the floor" {
  expect plan([calm, busy], Limits { ..floored, budget: 899 }) fails :budget_too_small(900)
  expect plan([calm, busy], Limits { ..floored, budget: 900 }).choices == [1, 1]
}

test "the earliest piece that can't meet the floor is named, in any scene" {
  low = piece([(100, 30)])
  pieces = [calm, Piece { ..low, cut: each(false, true) }, low]
  expect plan(pieces, Limits { ..floored, budget: 0 }) fails :floor_unavoidable(1)
}

test "a pin under the floor is refused, ahead of an earlier jump" {
  pieces = [Piece { ..calm, pin: 2 }, Piece { ..calm, pin: 1 }, Piece { ..calm, pin: 0 }]
  expect plan(pieces, Limits { ..floored, max_jump: 0 }) fails :floor_unavoidable(2)
  expect plan(pieces[..2], floored).choices == [2, 1]
}

test "the floor can starve the buffer" {
  buffer = Buffer { capacity: 700, initial: 700, bytes_per_second: 400 }
  expect plan([busy, busy], Limits { ..floored, buffer }) fails :starvation_unavoidable(1)
  expect plan([busy, busy], Limits { budget: 10_000, buffer }).choices.size == 2
}

test "the floor can leave no quality to hold" {
  var pieces: List<Piece> = [calm, busy]
  _ = pieces[0].settings.remove(2)
  _ = pieces[1].settings.remove(1)
  limits = Limits { ..floored, min_hold: 2000 }
  expect plan(pieces, limits) fails :hold_unavoidable(1)

  pieces[1].cut = true
  found = plan(pieces, limits)
  expect found.choices == [1, 1] and found.total_size == 1500 and found.total_error == 128.0
}

test "a floor may be 0 or negative, and choices keep the caller's numbering" {
  settings: List<Setting> = [
    Setting { quality: 1, size: 900, error: 27 },
    Setting { quality: -1, size: 100, error: 30 },
    Setting { quality: 0, size: 300, error: 28 },
  ]

  pieces = [Piece { duration: 1000, settings }]
  expect plan(pieces, Limits { budget: 299, min_quality: 0 }) fails :budget_too_small(300)
  expect plan(pieces, Limits { budget: 300, min_quality: 0 }).choices == [2]
  expect plan(pieces, Limits { budget: 299, min_quality: -1 }).choices == [1]
}

// So what the other tests show about the error and the price holds with a floor too.
test "the plan and its price are those that stripping out the low settings would give" {
  set_time_limit(120s)
  var rng = random.new(33), compared = 0
  for round in 0..1200 {
    var problem = match round % 6 {
      0 => ladder_problem(edit rng, 100)
      1 => extreme_problem(edit rng, 30)
      else => small_problem(edit rng)
    }

    if rng.chance(0.5) { problem.pieces = slide_show(problem.pieces, round, 20) }
    if rng.chance(0.3) { problem = in_scenes(problem, edit rng, 20, 0.1) }
    problem = with_floor(problem, edit rng)
    found = plan(problem.pieces, problem.limits) catch refusal {
      expect problem.refusal() == refusal
      continue
    }

    stripped = problem.stripped()
    by_hand = plan(stripped.pieces, stripped.limits)
    expect problem.chosen(found.choices) == stripped.chosen(by_hand.choices)
    expect found.price == by_hand.price
    for i, constraint in found.constraints {
      expect constraint == by_hand.constraints[i]
        or constraint == :raised_by_floor
        or (constraint == :floor and by_hand.constraints[i] == :nothing_better)
    }

    if stripped.pieces != problem.pieces { compared += 1 }
  }

  expect compared > 100
}

test "a detour doesn't take a setting under the floor that's the same size as its goal" {
  still = piece([(29, 0), (10, 100), (20, 101), (29, 20), (40, 21), (100, 19)])
  count = each(100, 1000)
  limits = Limits { budget: 28 * count, max_jump: 1, min_quality: 1 }
  found = plan(List.filled(count, still), limits)
  expect found.choices.count(choice => choice == 3) >= 9 * count / 10
}

test "the floor isn't blamed for a piece that would be above it anyway" {
  expect plan([calm, busy], floored).constraints == [:nothing_better, :nothing_better]
  expect plan([busy, busy], Limits { ..floored, budget: 1799 }).constraints == [:budget, :budget]
}

test "the floor isn't blamed for a piece that a neighbor holds higher still" {
  steps = piece([(100, 30), (200, 29), (300, 28), (400, 27)])
  pieces = [steps, steps, Piece { ..steps, pin: 3 }, Piece { ..busy, cut: true }]
  found = plan(pieces, Limits { ..floored, budget: 1500, max_jump: 1 })
  expect found.choices == [1, 2, 3, 1]
  expect found.constraints == [:raised_by_floor, :raised_by_jump, :pinned, :budget]
}

test "the floor isn't blamed for a piece that has passed a better buy that the floor allows" {
  pieces = [calm, piece([(300, 900), (600, 400), (2200, 100)])]
  found = plan(pieces, Limits { ..floored, budget: 1500 })
  expect found.choices == [2, 1] and found.constraints == [:nothing_better, :budget]

  tight = plan(pieces, Limits { ..floored, budget: 1300 })
  expect tight.choices == [1, 1] and tight.constraints == [:raised_by_floor, :budget]
}

test "the floor is named where a setting under it has less error" {
  (size, error, constraint) = each(
    (300, 10.0, Constraint.floor),
    (200, 10.0, Constraint.floor),
    (20_000, 10.0, Constraint.floor),
    (199, 10.0, Constraint.raised_by_floor),
    (100, 10.0, Constraint.raised_by_floor),
    (300, 20.0, Constraint.nothing_better),
  )

  found = plan([piece([(size, F32(error)), (200, 20)])], Limits { ..floored, budget: 1000 })
  expect found.choices == [1] and found.constraints == [constraint]
}

test "the floor is named on both sides of the length at which lanes take over" {
  count = each(599, 600)
  pieces = List.filled(count, piece([(300, 10), (200, 20)]))
  found = plan(pieces, Limits { ..floored, budget: 1_000_000 })
  expect found.choices == List.filled(count, 1) and found.price == 0.0
  expect found.constraints == List.filled(count, Constraint.floor)
  expect found.constraints[0].description == "a better setting would be under the floor"
}

fn cost_of(setting: Setting, price: F64) -> F64 { F64(setting.error) + price * F64(setting.size) }

// With no buffer, every piece is planned at the plan's own price.
test "the floor is blamed just where it keeps a piece from going down to the best buy" {
  var rng = random.new(34), raised = 0
  for round in 0..1000 {
    var problem = small_problem(edit rng)
    if round % 5 == 0 { problem.pieces = footage(round, 40, 6, 6.0, rng.float()) }
    problem = with_floor(problem, edit rng)
    problem.limits = Limits { budget: 0, min_quality: problem.limits.min_quality }
    some(:budget_too_small(needed)) = problem.refusal() else continue

    // A low floor is only in the way if the budget is tight.
    problem.limits.budget = needed + rng.below(needed)
    found = plan(problem.pieces, problem.limits)
    for i, chosen in problem.chosen(found.choices) {
      if problem.pieces[i].pin is not none { continue }
      settings = problem.pieces[i].settings
      rivals =
        settings.filter(other => other.size < chosen.size or not problem.is_under_floor(other))
      best = rivals.min_by(other => (cost_of(other, found.price), -other.quality))
        else panic("the chosen setting is one")

      // A piece that has passed up a better buy on its way up isn't resting on the floor.
      could_drop = settings.any(other => {
        not problem.is_under_floor(other)
          and other.size < chosen.size
          and cost_of(other, found.price) < cost_of(chosen, found.price)
      })

      is_beaten = settings.any(other => other.size < chosen.size and other.error <= chosen.error)
      has_better = rivals.any(other => other.error < chosen.error and other.size >= chosen.size)
      is_raised =
        (problem.is_under_floor(best) and not could_drop) or (is_beaten and not has_better)
      expect (found.constraints[i] == :raised_by_floor) == is_raised
      raised += Int(is_raised)
    }
  }

  expect raised > 200
}
