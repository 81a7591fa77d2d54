import ../../tests/bound { error_bound, footage_problem }
import ./legs { legs_of }

test "with no buffer, the survey's price is the one that gives the tightest bound" {
  problem = footage_problem(each(0..6), 300, each(0, 3), 0)
  menu = Menu(problem.pieces, problem.limits)
  rung = Survey(menu, legs_of(menu)).rung_for(F64(menu.budget))
  bound = error_bound(problem, price.at(rung))
  for other in [rung - 100, rung - 30, rung + 30, rung + 100] {
    expect error_bound(problem, price.at(other)) <= 1.002 * bound
  }
}
