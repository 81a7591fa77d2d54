import random
import ../planner/common/menu { Menu }
import ../tests/ladders { ladder_problem }

test "the allocation is the one that every piece's hull gives" {
  var rng = random.new(7), compared = 0
  for _ in 0..300 {
    problem = ladder_problem(edit rng, 150)
    grid = Grid.of(problem.pieces, problem.limits, 4) else panic("a ladder fits")
    menu = Menu(problem.pieces, problem.limits)
    plain = bargains.allocate(menu)
    found = allocate(grid) else {
      expect plain.range is none or menu.size_of(plain.picks) > menu.budget
      continue
    }

    var qualities = List<i32>()
    for lane in 0..lanes {
      for rows in found.picks { qualities.extend(rows.map(row => grid.qualities[row[lane]])) }
    }

    expect qualities[grid.blanks..] == plain.picks.map(pick => menu.settings[pick].quality)
    expect found.rung == plain.rung and (found.range.worst, found.range.best) == plain.range
    expect found.is_allowed(grid) == menu.allows(plain.picks)
    compared += 1
  }

  expect compared > 200
}
