import random
import ../planner/common/bargains
import ../planner/common/menu { Menu }
import ../planner/plain/reach as plain_reach
import ../planner/plain/trellis as plain_trellis
import ../tests/ladders { ladder_problem }
import ./market
import ./reach

test "the search ends at the plain planner's prices" {
  set_time_limit(120s)
  var rng = random.new(9), compared = 0
  for _ in 0..120 {
    problem = ladder_problem(edit rng, 200)
    grid = Grid.of(problem.pieces, problem.limits, 1 << rng.below(4)) else panic("a ladder fits")
    allocation = market.allocate(grid) else continue
    stretches = reach.explore(grid) else continue
    (prices, _) = find_prices(grid, stretches, allocation.range)
    var rungs = List<Int>()
    for lane in 0..lanes { rungs.extend(prices.rungs.map(row => Int(row[lane]))) }

    menu = Menu(problem.pieces, problem.limits)
    var costs = plain_trellis.Trellis(menu)
    wanted = plain.find_prices(menu, plain_reach.Reach(menu), edit costs, bargains.allocate(menu))
    expect rungs[grid.blanks..] == wanted.rungs
    expect (if prices.is_slack { 0 } else { prices.common }) == wanted.common
    compared += 1
  }

  expect compared > 50
}
