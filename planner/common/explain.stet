// Says what decided each piece's setting.

import ../../rate_allocator { Constraint, Limits, Piece, Setting }
import ../../refusal { allowed }
import ../../report
import ../../rules
import ./bargains
import ./draft { Draft, flickering_is_real, starving_is_real }
import ./menu { Menu, floor_of }
import ./pick_rules { agree, agree_at, is_picked }

// The constraint is true of the piece, in the planner's terms.
pub spec fn explains(menu: Menu, draft: Draft, piece: Int, constraint: Constraint) -> Bool {
  if not is_picked(menu, draft.picks, piece) { return false }
  current = menu.settings[draft.picks[piece]]
  if constraint == :nothing_better {
    every other in menu.offers(piece) { not (other.error < current.error) }
  } else {
    any other in menu.offers(piece) { rules_out(menu, draft, piece, current, other, constraint) }
  }
}

// The same, counting the `given` piece's settings that the menu lacks for being under the floor.
pub spec fn explains_with_floor(
  menu: Menu,
  draft: Draft,
  given: Piece,
  limits: Limits,
  piece: Int,
  constraint: Constraint,
) -> Bool {
  if not is_picked(menu, draft.picks, piece) { return false }
  (constraint is :floor | :raised_by_floor or explains(menu, draft, piece, constraint))
    and suits_floor(constraint, given.settings, menu.settings[draft.picks[piece]], floor_of(limits))
}

spec fn suits_floor(
  constraint: Constraint,
  settings: [Setting],
  current: Setting,
  floor: i32,
) -> Bool {
  match constraint {
    :raised_by_floor => any other in settings {
      other.quality < floor and other.size < current.size
    }
    :floor => any other in settings { other.quality < floor and other.error < current.error }
    :nothing_better => every other in settings {
      if other.quality < floor { not (other.error < current.error) }
    }
    else => true
  }
}

spec fn rules_out(
  menu: Menu,
  draft: Draft,
  piece: Int,
  current: Setting,
  other: Setting,
  constraint: Constraint,
) -> Bool {
  match constraint {
    :pinned | :nothing_better | :floor | :raised_by_floor => false
    :budget => other.error < current.error and draft.overspends(menu, piece, other)
    :buffer => other.error < current.error and draft.starves(piece, other)
    :jump => other.error < current.error and draft.lurches(menu, piece, other)
    :raised_by_jump => other.size < current.size and draft.lurches(menu, piece, other)
    :hold => other.error < current.error and draft.flickers(menu, piece, other)
    :raised_by_hold => other.size < current.size and draft.flickers(menu, piece, other)
  }
}

// The draft has to be topped up, so that something blocks every setting with less error. The piece
// mustn't be pinned, and `price` is the one that it was planned at. A menu has no settings under
// the floor, so `with_floor` has the last word.
pub fn constraint_on(menu: Menu, draft: Draft, piece: Size, price: F64) -> Constraint {
  proved require draft.is_topped_up(menu) and piece < menu.piece_count()
  claim explains(menu, draft, piece, result)

  current = menu.settings[draft.picks[piece]]
  offers = menu.offers(piece)

  favorite = offers.min_by(offer => cost_of(offer, price)) else panic("every piece has a setting")
  if favorite.size < current.size {
    in_the_way = draft.obstacles(menu, piece, favorite)
    if in_the_way.jump { return :raised_by_jump }
    if in_the_way.hold { return :raised_by_hold }
  }

  wanted = best_bargain(offers, current) else return :nothing_better
  blocked = draft.obstacles(menu, piece, wanted)

  // Several limits may be in the way. Once the budget is spent it blocks everything, so it comes
  // late. The jump limit and the hold only come first if the bytes would have been found.
  if (blocked.jump or blocked.hold) and bargains.saving_per_byte(current, wanted) > price {
    return if blocked.jump { :jump } else { :hold }
  }

  if blocked.buffer { return :buffer }
  if blocked.budget { return :budget }
  if blocked.jump { return :jump }
  if blocked.hold { return :hold }
  panic("the top-up missed a change")
}

fn cost_of(setting: Setting, price: F64) -> F64 { F64(setting.error) + price * F64(setting.size) }

// Blames the floor in place of a piece's `constraint`, if the piece would prefer a setting under
// it. Both planners use this code.
pub fn with_floor(
  constraint: Constraint,
  settings: [Setting],
  current: Setting,
  floor: i32,
  price: F64,
) -> Constraint {
  claim result == constraint or result is :floor | :raised_by_floor
  claim if constraint is not :floor | :raised_by_floor {
    suits_floor(result, settings, current, floor)
  }

  // The jump limit or the hold would keep such a piece up even without the floor.
  if constraint is :raised_by_jump | :raised_by_hold { return constraint }

  // A piece that has passed a better buy on its way up isn't resting on the floor.
  var least = F64.infinity(), could_drop = false
  for other in settings {
    if other.quality < floor { continue }
    least = min(least, cost_of(other, price))
    if other.size < current.size and cost_of(other, price) < cost_of(current, price) {
      could_drop = true
    }
  }

  // Whatever the best buy is, a smaller setting with no more error is better than the chosen one.
  is_raised = settings.any(other => {
    other.quality < floor
      and other.size < current.size
      and ((cost_of(other, price) < least and not could_drop)
        or (constraint == :nothing_better and other.error <= current.error))
  })

  if is_raised { return :raised_by_floor }
  if constraint != :nothing_better { return constraint }
  is_beaten = settings.any(other => other.quality < floor and other.error < current.error)
  if is_beaten { :floor } else { :nothing_better }
}

// Of the settings with less error than this one, the one that saves the most for each extra byte.
fn best_bargain(offers: [Setting], current: Setting) -> Setting? {
  claim if result is some(found) {
    found.error < current.error and any offer in offers { identical(offer, found) }
  } else {
    every offer in offers { not (offer.error < current.error) }
  }

  var best: Setting? = none, best_saving = 0.0
  for i, offer in offers {
    invariant if best is some(found) {
      found.error < current.error and any other in offers { identical(other, found) }
    } else {
      best_saving == 0.0 and every j in 0..i { not (offers[j].error < current.error) }
    }

    if not (offer.error < current.error) { continue }
    saving = bargains.saving_per_byte(current, offer)
    if saving > best_saving { (best, best_saving) = (offer, saving) }
  }

  best
}

// What's true in the planner's terms is true in the caller's.
pub proof fn explanation_is_true(
  menu: Menu,
  draft: Draft,
  pieces: [Piece],
  limits: Limits,
  choices: [Size],
  i: Int,
  constraint: Constraint,
) {
  require menu.stands_for(pieces, limits), draft.is_topped_up(menu)
  require agree(menu, draft.picks, pieces, choices, pieces.size)
  require 0 <= i < pieces.size, pieces[i].pin is none
  require explains_with_floor(menu, draft, pieces[i], limits, i, constraint)
  claim report.is_true_of(pieces, limits, choices, i, constraint)

  prove agree_at(menu, draft.picks, pieces, choices, i)

  (offers, settings) = (menu.offers(i), pieces[i].settings)
  current = menu.settings[draft.picks[i]]
  prove every setting in settings {
    if rules.meets_floor(limits, setting) { offers.has(setting) }
  }

  prove every offer in offers { settings.has(offer) and rules.meets_floor(limits, offer) }
  if offers.find_where(offer => rules_out(menu, draft, i, current, offer, constraint)) is some(at)
      and settings.find_where(setting => setting == offers[at]) is some(other) {
    if constraint == :buffer {
      starving_is_real(draft, menu, pieces, limits, choices, i, menu.starts[i] + at)
    }

    if constraint is :hold | :raised_by_hold {
      flickering_is_real(draft, menu, pieces, limits, choices, i, menu.starts[i] + at, other)
    } else {
      report.blame_is_fair(pieces, limits, choices, i, other, constraint)
    }
  }
}
