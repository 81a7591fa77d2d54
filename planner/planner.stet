// Plans any recording. lanes/ is tested against it.
//
// plain/ has the stages for a plain recording, and scenes/ those for one with a hold or cuts, or
// that's all one scene. Both use search/, which improves a valid plan, and common/, which has the
// menu, the rules and the last stages.

import ../rate_allocator { Constraint, Limits, Piece, Plan, PlanError, Setting }
import ../refusal
import ../report
import ../rules
import ./common/draft { Draft }
import ./common/explain
import ./common/menu { Menu }
import ./common/pick_rules
import ./common/price { Prices }
import ./plain/plain
import ./scenes/scenes

pub fn plan(pieces: [Piece], limits: Limits) -> Plan fails PlanError {
  claim if succeeds { rules.all_hold(pieces, limits, result.choices) }
  claim if succeeds { report.is_true(pieces, limits, result) }
  claim if fails reason { refusal.is_deserved(pieces, limits, reason) }
  claim never panics
  claim terminates

  menu = Menu(pieces, limits)
  prove every reason: PlanError {
    if pick_rules.is_deserved(menu, reason) { refusal.is_deserved(pieces, limits, reason) }
  } by {
    pick_rules.refusals_agree(menu, pieces, limits, reason)
  }

  (draft, prices) = if scenes.are_needed_for(menu) {
    scenes.solve(limits, menu)
  } else {
    plain.solve(pieces, limits, menu)
  }

  plan_of(pieces, limits, menu, draft, prices)
}

// Puts a draft that's topped up in the caller's terms.
fn plan_of(pieces: [Piece], limits: Limits, menu: Menu, draft: Draft, prices: Prices) -> Plan {
  proved require menu.stands_for(pieces, limits)
    and draft.is_topped_up(menu)
    and prices.fit(menu, price.top_rung)
  claim never panics
  claim rules.all_hold(pieces, limits, result.choices) and report.is_true(pieces, limits, result)

  var choices = List<Size>(), constraints = List<Constraint>()
  choices.reserve_exact(pieces.size)
  constraints.reserve_exact(pieces.size)
  for i, piece in pieces {
    invariant every j in 0..i {
      if pieces[j].pin is none {
        explain.explains_with_floor(menu, draft, pieces[j], limits, j, constraints[j])
      } else {
        constraints[j] == :pinned
      }
    }

    prove identical(menu.offers(i)[draft.picks[i] - menu.starts[i]], menu.settings[draft.picks[i]])
    choices.push(index_of(piece, menu.settings[draft.picks[i]]))
    if piece.pin is not none {
      constraints.push(:pinned)
      continue
    }

    (current, per_byte) = (menu.settings[draft.picks[i]], price.at(prices.rungs[i]))
    var constraint = explain.constraint_on(menu, draft, i, per_byte)
    if limits.min_quality is some(floor) {
      constraint = explain.with_floor(constraint, piece.settings, current, floor, per_byte)
    }

    constraints.push(constraint)
  }

  proof pick_rules.rules_agree(menu, draft.picks, pieces, limits, choices, pieces.size)
  prove every i in 0..pieces.size {
    if pieces[i].pin is none {
      report.is_true_of(pieces, limits, choices, i, constraints[i])
    }
  } by {
    explain.explanation_is_true(menu, draft, pieces, limits, choices, i, constraints[i])
  }

  Plan {
    choices,
    constraints,
    total_size: menu.size_of(draft.picks),
    total_error: error_of(pieces, choices),
    price: price.at(prices.common),
  }
}

fn index_of(piece: Piece, setting: Setting) -> Size {
  proved require refusal.allowed(piece).has(setting) and (piece.pin else 0) < piece.settings.size
  claim result < piece.settings.size
    and piece.settings[result] == setting
    and result == (piece.pin else result)
  claim never panics

  piece.pin else piece.settings.find(setting) else panic("the menu only has offered settings")
}

fn error_of(pieces: [Piece], choices: [Size]) -> F64 {
  proved require every i in 0..pieces.size { rules.is_offered(pieces, choices, i) }
  claim identical(result, report.total_error(pieces, choices, pieces.size))

  var total = 0.0
  for i, piece in pieces { total += F64(piece.settings[choices[i]].error) }

  total
}
