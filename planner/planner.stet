// The plain planner's stages, in order. It takes any recording, and lanes/ is tested against it.

import ../rate_allocator { Constraint, Limits, Piece, Plan, PlanError, Setting }
import ../refusal
import ../report
import ../rules
import ./bargains
import ./blend { Route, Stop }
import ./draft { Draft }
import ./explain
import ./haggle { Effort }
import ./legs { legs_of }
import ./mend
import ./menu { Menu }
import ./pick_rules
import ./price
import ./reach { Reach }
import ./repair { Prices }
import ./smallest { smallest_plan }
import ./trellis { Trellis }

pub fn plan(pieces: [Piece], limits: Limits) -> Plan fails PlanError {
  claim if succeeds { rules.all_hold(pieces, limits, result.choices) }
  claim if succeeds { report.is_true(pieces, limits, result) }
  claim if fails reason { refusal.is_deserved(pieces, limits, reason) }
  claim never panics
  claim terminates

  menu = Menu(pieces, limits)
  prove every reason: PlanError {
    if pick_rules.is_deserved(menu, reason) { refusal.is_deserved(pieces, limits, reason) }
  } by {
    pick_rules.refusals_agree(menu, pieces, limits, reason)
  }

  (draft, prices) = solve(pieces, limits, menu)
  plan_of(pieces, limits, menu, draft, prices)
}

// Puts a draft that's topped up in the caller's terms.
fn plan_of(pieces: [Piece], limits: Limits, menu: Menu, draft: Draft, prices: Prices) -> Plan {
  proved require menu.stands_for(pieces, limits)
    and draft.is_topped_up(menu)
    and prices.fit(menu, price.top_rung)
  claim never panics
  claim rules.all_hold(pieces, limits, result.choices) and report.is_true(pieces, limits, result)

  var choices = List<Size>(), constraints = List<Constraint>()
  choices.reserve_exact(pieces.size)
  constraints.reserve_exact(pieces.size)
  for i, piece in pieces {
    invariant every j in 0..i {
      if pieces[j].pin is none {
        explain.explains_with_floor(menu, draft, pieces[j], limits, j, constraints[j])
      } else {
        constraints[j] == :pinned
      }
    }

    prove identical(menu.offers(i)[draft.picks[i] - menu.starts[i]], menu.settings[draft.picks[i]])
    choices.push(index_of(piece, menu.settings[draft.picks[i]]))
    if piece.pin is not none {
      constraints.push(:pinned)
      continue
    }

    (current, per_byte) = (menu.settings[draft.picks[i]], price.at(prices.rungs[i]))
    var constraint = explain.constraint_on(menu, draft, i, per_byte)
    if limits.min_quality is some(floor) {
      constraint = explain.with_floor(constraint, piece.settings, current, floor, per_byte)
    }

    constraints.push(constraint)
  }

  proof pick_rules.rules_agree(menu, draft.picks, pieces, limits, choices, pieces.size)
  prove every i in 0..pieces.size {
    if pieces[i].pin is none {
      report.is_true_of(pieces, limits, choices, i, constraints[i])
    }
  } by {
    explain.explanation_is_true(menu, draft, pieces, limits, choices, i, constraints[i])
  }

  Plan {
    choices,
    constraints,
    total_size: menu.size_of(draft.picks),
    total_error: error_of(pieces, choices),
    price: price.at(prices.common),
  }
}

fn index_of(piece: Piece, setting: Setting) -> Size {
  proved require refusal.allowed(piece).has(setting) and (piece.pin else 0) < piece.settings.size
  claim result < piece.settings.size
    and piece.settings[result] == setting
    and result == (piece.pin else result)
  claim never panics

  piece.pin else piece.settings.find(setting) else panic("the menu only has offered settings")
}

fn error_of(pieces: [Piece], choices: [Size]) -> F64 {
  proved require every i in 0..pieces.size { rules.is_offered(pieces, choices, i) }
  claim identical(result, report.total_error(pieces, choices, pieces.size))

  var total = 0.0
  for i, piece in pieces { total += F64(piece.settings[choices[i]].error) }

  total
}

fn solve(pieces: [Piece], limits: Limits, menu: Menu) -> (Draft, Prices) fails PlanError {
  proved require pieces.size == menu.piece_count()
  claim if fails reason { pick_rules.is_deserved(menu, reason) }
  claim if succeeds {
    result.0.is_topped_up(menu) and result.1.fit(menu, price.top_rung)
  }

  claim never panics

  // With no jumps and a choice among twins, the whole recording is one long scene.
  if not menu.is_plain() or (menu.max_jump == 0 and menu.has_twins()) {
    return solve_in_scenes(menu, haggle.effort_for(menu.settings.size, limits.buffer is not none))
  }

  reach = Reach(menu)
  allocation = bargains.allocate(menu)
  if bargains.is_final(allocation.rung, limits) and menu.allows(allocation.picks) {
    prices = Prices.uniform(allocation.rung, menu.piece_count())
    return (topped_up(menu, allocation.picks, prices), prices)
  }

  var trellis = Trellis(menu)
  prices = repair.find_prices(menu, reach, edit trellis, allocation)
  walked = reach.walk(menu, trellis.costs)
  trellis.fill(menu, reach, prices.rungs.map(rung => max(rung, 1) - 1))
  picks = blended(pieces, menu, walked, prices, trellis.cheapest_sizes(menu))
  priced = topped_up(menu, picks, prices)

  // A price is a poor guide if the jump limit ties the whole recording together, as a limit of 0
  // does. Taking the least error that fits is then better, as it is if there are bytes to spare.
  trellis.fill(menu, reach, List.filled(menu.piece_count(), 0))
  greedy = topped_up(menu, reach.walk(menu, trellis.costs), prices)
  best = if menu.error_of(greedy.picks) < menu.error_of(priced.picks) { greedy } else { priced }
  better = mended(pieces, limits, menu, best.picks, prices) else return (best, prices)
  (topped_up(menu, better, prices), prices)
}

// Returns none if there's little to gain, or after a slip.
fn mended(
  pieces: [Piece],
  limits: Limits,
  menu: Menu,
  picks: [Size],
  prices: Prices,
) -> List<Size>? {
  proved require pick_rules.are_picks(menu, picks) and pieces.size == picks.size
  proved require prices.fit(menu, price.top_rung)
  claim if result is some(better) { pick_rules.is_valid(menu, better) }
  claim never panics

  chosen = picks.map(pick => menu.settings[pick])
  settings = try mend.mended(pieces, limits, chosen, price.at(prices.common))
  better = try menu.picks_of(settings)
  if menu.allows(better) { better } else { none }
}

// The stages for a menu with a hold or cuts.
fn solve_in_scenes(menu: Menu, effort: Effort) -> (Draft, Prices) fails PlanError {
  claim if fails reason { pick_rules.is_deserved(menu, reason) }
  claim if succeeds {
    result.0.is_topped_up(menu) and result.1.fit(menu, price.top_rung)
  }

  claim never panics

  legs = legs_of(menu)
  smallest = smallest_plan(menu, legs)
  deal = haggle.improve(menu, legs, smallest, effort)
  prices = Prices.uniform(deal.rung, menu.piece_count())
  (topped_up(menu, deal.picks, prices), prices)
}

// `wanted` is the size that each piece would take at a price one rung lower.
fn blended(
  pieces: [Piece],
  menu: Menu,
  picks: [Size],
  prices: Prices,
  wanted: [Size],
) -> List<Size> {
  proved require pick_rules.is_valid(menu, picks) and prices.fit(menu, price.top_rung)
  proved require pieces.size == picks.size and wanted.size == picks.size
  claim pick_rules.is_valid(menu, result)
  claim never panics

  var stops = List<Stop>()
  stops.reserve_exact(picks.size)
  for i, pick in picks {
    stops.push(Stop {
      setting: menu.settings[pick],
      wanted: wanted[i],
      refill: menu.refills[i],
      rung: prices.rungs[i],
    })
  }

  route = Route {
    stops,
    bytes_left: menu.budget - menu.size_of(picks),
    capacity: menu.capacity,
    initial: menu.initial,
    max_jump: menu.max_jump,
    min_quality: menu.min_quality,
  }

  // Only a slip in the blend could lead back to the old picks, and then lanes/ would differ.
  var changed = copy picks
  for change in blend.changes_to(route, pieces, prices.common) {
    offer = menu.offers(change.piece).find(change.setting) else return picks
    changed[change.piece] = menu.starts[change.piece] + offer
  }

  if menu.allows(changed) { changed } else { picks }
}

fn topped_up(menu: Menu, take picks: List<Size>, prices: Prices) -> Draft {
  proved require pick_rules.is_valid(menu, picks) and prices.fit(menu, price.top_rung)
  claim result.is_topped_up(menu)
  claim never panics

  var draft = Draft(menu, picks)
  draft.top_up(menu, prices.rungs)
  draft
}
