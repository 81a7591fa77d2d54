import random
import ../../tests/model { in_scenes, small_problem }

test "the refusal is the one that trying every choice finds" {
  var rng = random.new(21), held_up = 0
  for _ in 0..2000 {
    problem = in_scenes(small_problem(edit rng), edit rng, 5, 0.25)
    refusal = refusal_of(Menu(problem.pieces, problem.limits))
    if refusal is some(:hold_unavoidable(_)) { held_up += 1 }

    starts = List.filled_by(problem.pieces.size, i => problem.all_choices(i + 1))
    if starts.find_where(all => all.all(c => problem.lurches(c))) is some(i) {
      expect refusal == :jump_unavoidable(i)
    } else {
      stuck = starts.find_where(all => all.all(c => problem.lurches(c) or problem.flickers(c)))
      expect refusal == stuck.map(i => PlanError.hold_unavoidable(i))
    }
  }

  expect held_up > 200
}

test "a menu allows just the choices that the model does" {
  var rng = random.new(22)
  for _ in 0..500 {
    problem = in_scenes(small_problem(edit rng), edit rng, 5, 0.25)
    menu = Menu(problem.pieces, problem.limits)
    for choices in problem.all_choices(problem.pieces.size) {
      expect menu.allows(problem.picks(menu, choices)) == problem.is_valid(choices)
    }
  }
}
