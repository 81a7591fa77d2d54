// The plain planner's stages, in order. It takes any recording, and lanes/ is tested against it.

import ../rate_allocator { Constraint, Limits, Piece, Plan, PlanError, Setting }
import ../refusal
import ./bargains
import ./draft { Draft }
import ./explain
import ./menu { Menu }
import ./picks as model
import ./price
import ./reach { Reach }
import ./repair { Prices }
import ./trellis { Trellis }

pub fn plan(pieces: [Piece], limits: Limits) -> Plan fails PlanError {
  claim if fails reason { refusal.is_deserved(pieces, limits, reason) }

  menu = Menu(pieces, limits)
  prove every reason: PlanError {
    if model.is_deserved(menu, reason) { refusal.is_deserved(pieces, limits, reason) }
  } by {
    model.refusals_agree(menu, pieces, limits, reason)
  }

  (draft, prices) = solve(menu)
  choices = List.filled_by(pieces.size, i => index_of(pieces[i], menu.settings[draft.picks[i]]))

  constraints = List<Constraint>.filled_by(pieces.size, i => {
    if pieces[i].pin is not none { return :pinned }
    explain.constraint_on(menu, draft, i, price.at(prices.rungs[i]))
  })

  Plan {
    choices,
    constraints,
    total_size: menu.size_of(draft.picks),
    total_error: menu.error_of(draft.picks),
    price: price.at(prices.common),
  }
}

fn index_of(piece: Piece, setting: Setting) -> Size {
  piece.pin else piece.settings.find(setting) else panic("the menu only has offered settings")
}

fn solve(menu: Menu) -> (Draft, Prices) fails PlanError {
  claim if fails reason { model.is_deserved(menu, reason) }
  claim if succeeds { result.0.is_topped_up(menu) }

  reach = Reach(menu)
  allocation = bargains.allocate(menu)
  if menu.allows(allocation.picks) {
    prices = Prices.uniform(allocation.rung, menu.piece_count())
    return (topped_up(menu, allocation.picks, prices), prices)
  }

  var trellis = Trellis(menu)
  prices = repair.find_prices(menu, reach, edit trellis, allocation)
  priced = topped_up(menu, reach.walk(menu, trellis.costs), prices)

  // A price is a poor guide if the jump limit ties the whole recording together, as a limit of 0
  // does. Taking the least error that fits is then better, as it is if there are bytes to spare.
  trellis.fill(menu, reach, List.filled(menu.piece_count(), 0))
  greedy = topped_up(menu, reach.walk(menu, trellis.costs), prices)
  (if menu.error_of(greedy.picks) < menu.error_of(priced.picks) { greedy } else { priced }, prices)
}

fn topped_up(menu: Menu, take picks: List<Size>, prices: Prices) -> Draft {
  proved require model.is_valid(menu, picks)
  claim result.is_topped_up(menu)

  var draft = Draft(menu, picks)
  draft.top_up(menu, prices.rungs)
  draft
}
