// The stages for a recording in scenes, in order. Those take any menu, but more slowly than the
// stages for a plain one.

import ../../rate_allocator { Limits, PlanError }
import ../common/draft { Draft }
import ../common/menu { Menu }
import ../common/pick_rules
import ../common/price { Prices }
import ../search/haggle
import ../search/legs { legs_of }
import ./smallest { smallest_plan }

// A hold needs these stages, and so does a cut that lifts a limit. With no jumps and a choice among
// twins, the whole recording is one long scene, for which a price alone is a poor guide.
pub fn are_needed_for(menu: Menu) -> Bool {
  claim result or menu.is_plain()

  not menu.is_plain() or (menu.max_jump == 0 and menu.has_twins())
}

pub fn solve(limits: Limits, menu: Menu) -> (Draft, Prices) fails PlanError {
  claim if fails reason { pick_rules.is_deserved(menu, reason) }
  claim if succeeds {
    result.0.is_topped_up(menu) and result.1.fit(menu, price.top_rung)
  }

  claim never panics

  legs = legs_of(menu)
  smallest = smallest_plan(menu, legs)
  effort = haggle.effort_for(menu.settings.size, limits.buffer is not none)
  deal = haggle.improve(menu, legs, smallest, effort)
  prices = Prices.uniform(deal.rung, menu.piece_count())
  (Draft.topped_up(menu, deal.picks, prices), prices)
}
