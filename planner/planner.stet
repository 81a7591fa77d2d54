// The planner's stages, in order.

import ../rate_allocator { PlanError }
import ./bargains
import ./draft { Draft }
import ./menu { Menu }
import ./reach { Reach }
import ./repair { Prices }
import ./trellis { Trellis }

pub fn solve(menu: Menu) -> (Draft, Prices) fails PlanError {
  reach = Reach(menu)
  allocation = bargains.allocate(menu)
  if menu.allows(allocation.picks) {
    prices = Prices.uniform(allocation.rung, menu.piece_count())
    return (topped_up(menu, allocation.picks, prices), prices)
  }

  var trellis = Trellis(menu)
  prices = repair.find_prices(menu, reach, edit trellis, allocation)
  priced = topped_up(menu, reach.walk(menu, trellis.costs), prices)

  // A price is a poor guide if the jump limit ties the whole recording together, as a limit of 0
  // does. Taking the least error that fits is then better, as it is if there are bytes to spare.
  trellis.fill(menu, reach, List.filled(menu.piece_count(), 0))
  greedy = topped_up(menu, reach.walk(menu, trellis.costs), prices)
  (if menu.error_of(greedy.picks) < menu.error_of(priced.picks) { greedy } else { priced }, prices)
}

fn topped_up(menu: Menu, take picks: List<Size>, prices: Prices) -> Draft {
  var draft = Draft(menu, picks)
  draft.top_up(menu, prices.rungs)
  draft
}
