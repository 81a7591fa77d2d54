// The stages for a plain recording, in order. Each piece's quality is only tied to its neighbors',
// by the same jump limit throughout. lanes/ has a faster form of these stages.

import ../../rate_allocator { Limits, Piece, PlanError }
import ../common/bargains
import ../common/draft { Draft }
import ../common/menu { Menu }
import ../common/pick_rules
import ../common/price { Prices }
import ./blend { Route, Stop }
import ./mend
import ./reach { Reach }
import ./repair
import ./trellis { Trellis }

pub fn solve(pieces: [Piece], limits: Limits, menu: Menu) -> (Draft, Prices) fails PlanError {
  proved require menu.is_plain() and pieces.size == menu.piece_count()
  claim if fails reason { pick_rules.is_deserved(menu, reason) }
  claim if succeeds {
    result.0.is_topped_up(menu) and result.1.fit(menu, price.top_rung)
  }

  claim never panics

  reach = Reach(menu)
  allocation = bargains.allocate(menu)
  if bargains.is_final(allocation.rung, limits) and menu.allows(allocation.picks) {
    prices = Prices.uniform(allocation.rung, menu.piece_count())
    return (Draft.topped_up(menu, allocation.picks, prices), prices)
  }

  var trellis = Trellis(menu)
  prices = repair.find_prices(menu, reach, edit trellis, allocation)
  walked = reach.walk(menu, trellis.costs)
  trellis.fill(menu, reach, prices.rungs.map(rung => max(rung, 1) - 1))
  picks = blended(pieces, menu, walked, prices, trellis.cheapest_sizes(menu))
  priced = Draft.topped_up(menu, picks, prices)

  // A price is a poor guide if the jump limit ties the whole recording together, as a limit of 0
  // does. Taking the least error that fits is then better, as it is if there are bytes to spare.
  trellis.fill(menu, reach, List.filled(menu.piece_count(), 0))
  greedy = Draft.topped_up(menu, reach.walk(menu, trellis.costs), prices)
  best = if menu.error_of(greedy.picks) < menu.error_of(priced.picks) { greedy } else { priced }
  better = mended(pieces, limits, menu, best.picks, prices) else return (best, prices)
  (Draft.topped_up(menu, better, prices), prices)
}

// `wanted` is the size that each piece would take at a price one rung lower.
fn blended(
  pieces: [Piece],
  menu: Menu,
  picks: [Size],
  prices: Prices,
  wanted: [Size],
) -> List<Size> {
  proved require pick_rules.is_valid(menu, picks) and prices.fit(menu, price.top_rung)
  proved require pieces.size == picks.size and wanted.size == picks.size
  claim pick_rules.is_valid(menu, result)
  claim never panics

  var stops = List<Stop>()
  stops.reserve_exact(picks.size)
  for i, pick in picks {
    stops.push(Stop {
      setting: menu.settings[pick],
      wanted: wanted[i],
      refill: menu.refills[i],
      rung: prices.rungs[i],
    })
  }

  route = Route {
    stops,
    bytes_left: menu.budget - menu.size_of(picks),
    capacity: menu.capacity,
    initial: menu.initial,
    max_jump: menu.max_jump,
    min_quality: menu.min_quality,
  }

  // Only a slip in the blend could lead back to the old picks, and then lanes/ would differ.
  var changed = copy picks
  for change in blend.changes_to(route, pieces, prices.common) {
    offer = menu.offers(change.piece).find(change.setting) else return picks
    changed[change.piece] = menu.starts[change.piece] + offer
  }

  if menu.allows(changed) { changed } else { picks }
}

// Returns none if there's little to gain, or after a slip.
fn mended(
  pieces: [Piece],
  limits: Limits,
  menu: Menu,
  picks: [Size],
  prices: Prices,
) -> List<Size>? {
  proved require pick_rules.are_picks(menu, picks) and pieces.size == picks.size
  proved require prices.fit(menu, price.top_rung)
  claim if result is some(better) { pick_rules.is_valid(menu, better) }
  claim never panics

  chosen = picks.map(pick => menu.settings[pick])
  settings = try mend.mended(pieces, limits, chosen, price.at(prices.common))
  better = try menu.picks_of(settings)
  if menu.allows(better) { better } else { none }
}
