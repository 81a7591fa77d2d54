// The rules in the planner's own terms, and the proof that they're the same as those in rules.stet.

import ../../rate_allocator { Limits, Piece, PlanError }
import ../../refusal { allowed }
import ../../rules
import ./menu { Menu, buffer_of, is_laid_out }
import ./seams { is_seam, scene_start, ticks_between, time_passes }

pub spec fn is_offer(menu: Menu, piece: Int, pick: Int) -> Bool {
  0 <= piece < menu.piece_count() and menu.starts[piece] <= pick < menu.starts[piece + 1]
}

pub spec fn is_picked(menu: Menu, picks: [Size], i: Int) -> Bool {
  0 <= i < picks.size and is_offer(menu, i, picks[i])
}

// There's one pick for each piece.
pub spec fn are_picks(menu: Menu, picks: [Size]) -> Bool {
  picks.size == menu.piece_count() and every i in 0..picks.size { is_picked(menu, picks, i) }
}

pub spec fn size_at(menu: Menu, picks: [Size], i: Int) -> Int {
  if is_picked(menu, picks, i) { menu.settings[picks[i]].size } else { 0 }
}

pub spec fn quality_at(menu: Menu, picks: [Size], i: Int) -> Int {
  if is_picked(menu, picks, i) { menu.settings[picks[i]].quality } else { 0 }
}

// The size of the first `count` pieces.
pub spec fn spent_on(menu: Menu, picks: [Size], count: Int) -> Int {
  claim result >= 0

  if count <= 0 {
    0
  } else {
    spent_on(menu, picks, count - 1) + size_at(menu, picks, count - 1)
  }
}

// The buffer's level just before piece i is taken out.
pub spec fn level_at(menu: Menu, picks: [Size], i: Int) -> Int {
  claim result <= menu.capacity

  if not (0 < i <= menu.piece_count()) { return menu.initial }
  left = level_at(menu, picks, i - 1) - size_at(menu, picks, i - 1)
  min(left + menu.refills[i - 1], menu.capacity)
}

// Piece i differs in quality from the one before, whether or not it's a cut.
pub spec fn differs(menu: Menu, picks: [Size], i: Int) -> Bool {
  i > 0 and quality_at(menu, picks, i) != quality_at(menu, picks, i - 1)
}

// The piece that the quality of the first `count` pieces' last goes back to.
pub spec fn steady_since(menu: Menu, picks: [Size], count: Int) -> Int {
  claim 0 <= result <= max(count - 1, 0)

  if count <= 1 { return 0 }
  if differs(menu, picks, count - 1) { count - 1 } else { steady_since(menu, picks, count - 1) }
}

pub spec fn max_jump_at(menu: Menu, i: Int) -> Int {
  if 0 <= i < menu.piece_count() { menu.seam(i).max_jump } else { 0 }
}

pub spec fn anchor_at(menu: Menu, i: Int) -> Int {
  if 0 <= i < menu.piece_count() { menu.seam(i).anchor } else { -1 }
}

// The first `count` pieces have picks of their own, which keep to the jump limit.
pub spec fn is_smooth(menu: Menu, picks: [Size], count: Int) -> Bool {
  (every i in 0..count { is_picked(menu, picks, i) }) and every i in 1..count {
    (quality_at(menu, picks, i) - quality_at(menu, picks, i - 1)).abs() <= max_jump_at(menu, i)
  }
}

pub spec fn keeps_hold(menu: Menu, picks: [Size], i: Int) -> Bool {
  if differs(menu, picks, i) { steady_since(menu, picks, i) <= anchor_at(menu, i) }
}

// They keep the hold too.
pub spec fn is_steady(menu: Menu, picks: [Size], count: Int) -> Bool {
  is_smooth(menu, picks, count) and every i in 0..count { keeps_hold(menu, picks, i) }
}

// And they keep to the buffer.
pub spec fn plays(menu: Menu, picks: [Size], count: Int) -> Bool {
  is_steady(menu, picks, count)
    and every i in 0..count { size_at(menu, picks, i) <= level_at(menu, picks, i) }
}

pub spec fn is_valid(menu: Menu, picks: [Size]) -> Bool {
  picks.size == menu.piece_count()
    and plays(menu, picks, picks.size)
    and spent_on(menu, picks, picks.size) <= menu.budget
}

pub spec fn is_deserved(menu: Menu, reason: PlanError) -> Bool {
  count = menu.piece_count()
  match reason {
    :jump_unavoidable(i) => i < count
      and every picks: List<Size> { not is_smooth(menu, picks, i + 1) }
    :hold_unavoidable(i) => i < count
      and every picks: List<Size> { not is_steady(menu, picks, i + 1) }
    :starvation_unavoidable(i) => i < count
      and every picks: List<Size> { not plays(menu, picks, i + 1) }
    :budget_too_small(needed) => needed > menu.budget and every picks: List<Size> {
      if plays(menu, picks, count) { spent_on(menu, picks, count) >= needed }
    }
    else => false
  }
}

pub proof fn no_total_overflows(menu: Menu, picks: [Size], count: Int) {
  require 0 <= count <= menu.piece_count()
  claim spent_on(menu, picks, count) <= menu.ceilings[count]
    and spent_on(menu, picks, count) < 1 << 56

  if count > 0 { no_total_overflows(menu, picks, count - 1) }
}

// For each of the first `count` pieces, the pick and the choice name the same setting.
pub spec fn agree(menu: Menu, picks: [Size], pieces: [Piece], choices: [Size], count: Int) -> Bool {
  every i in 0..count { agree_at(menu, picks, pieces, choices, i) }
}

pub spec fn agree_at(menu: Menu, picks: [Size], pieces: [Piece], choices: [Size], i: Int) -> Bool {
  is_picked(menu, picks, i)
    and rules.is_offered(pieces, choices, i)
    and rules.keeps_pin(pieces, choices, i)
    and menu.settings[picks[i]] == pieces[i].settings[choices[i]]
}

pub proof fn rules_agree(
  menu: Menu,
  picks: [Size],
  pieces: [Piece],
  limits: Limits,
  choices: [Size],
  count: Int,
) {
  require menu.stands_for(pieces, limits), 0 <= count <= pieces.size
  require agree(menu, picks, pieces, choices, count)
  claim spent_on(menu, picks, count) == rules.total_size(pieces, choices, count)
  claim level_at(menu, picks, count)
      == if limits.buffer is some(buffer) {
        rules.level_before(pieces, buffer, choices, count) - 1
      } else {
        menu.initial - spent_on(menu, picks, count)
      }
    or not plays(menu, picks, count)
  claim is_smooth(menu, picks, count) == refusal.is_smooth(pieces, limits, choices, count)
  claim is_steady(menu, picks, count) == refusal.is_steady(pieces, limits, choices, count)
  claim plays(menu, picks, count) == refusal.plays(pieces, limits, choices, count)

  if count > 0 {
    last = count - 1
    rules_agree(menu, picks, pieces, limits, choices, last)
    no_total_overflows(menu, picks, count)
    prove agree_at(menu, picks, pieces, choices, last)
    if last > 0 { seam_agrees(menu, picks, pieces, limits, choices, last) }
  }
}

// Keeping to a piece's seam is keeping the jump limit and the hold there.
pub proof fn seam_agrees(
  menu: Menu,
  picks: [Size],
  pieces: [Piece],
  limits: Limits,
  choices: [Size],
  i: Int,
) {
  require menu.stands_for(pieces, limits), 0 < i < pieces.size
  require agree(menu, picks, pieces, choices, i + 1)
  claim keeps_hold(menu, picks, i) == rules.keeps_hold(pieces, limits, choices, i)
  claim ((quality_at(menu, picks, i) - quality_at(menu, picks, i - 1)).abs()
      <= max_jump_at(menu, i))
    == rules.keeps_jump(pieces, limits, choices, i)

  prove is_seam(pieces, limits, i, menu.seam(i))

  lasted_agrees(menu, picks, pieces, choices, i)

  // The further back a quality goes, the longer it has lasted, so the anchor is the dividing line.
  anchor = menu.seam(i).anchor
  since = max(steady_since(menu, picks, i), scene_start(pieces, i - 1))
  if since <= anchor {
    time_passes(pieces, since, anchor)
  } else {
    time_passes(pieces, anchor + 1, since)
  }
}

proof fn lasted_agrees(menu: Menu, picks: [Size], pieces: [Piece], choices: [Size], count: Int) {
  require 0 < count <= pieces.size, agree(menu, picks, pieces, choices, count)
  claim rules.lasted(pieces, choices, count) == ticks_between(
    pieces,
    max(steady_since(menu, picks, count), scene_start(pieces, count - 1)),
    count,
  )

  if count > 1 { lasted_agrees(menu, picks, pieces, choices, count - 1) }
}

// The pick that stands for piece i's choice.
spec fn pick_for(menu: Menu, pieces: [Piece], choices: [Size], i: Int) -> Size {
  if not rules.is_offered(pieces, choices, i) or i >= menu.piece_count() { return 0 }
  offers = menu.settings[menu.starts[i]..menu.starts[i + 1]]
  menu.starts[i] + (offers.find_where(offer => offer == pieces[i].settings[choices[i]]) else 0)
}

spec fn picks_for(menu: Menu, pieces: [Piece], choices: [Size], count: Int) -> List<Size> {
  claim result.size == max(count, 0)
  claim every i in 0..count { result[i] == pick_for(menu, pieces, choices, i) }

  if count <= 0 { return [] }
  picks_for(menu, pieces, choices, count - 1) + [pick_for(menu, pieces, choices, count - 1)]
}

// The menu leaves out no choices, so a reason that rules out all picks rules them out too.
pub proof fn refusals_agree(menu: Menu, pieces: [Piece], limits: Limits, reason: PlanError) {
  require menu.stands_for(pieces, limits), is_deserved(menu, reason)
  claim refusal.is_deserved(pieces, limits, reason)

  count = match reason {
    :jump_unavoidable(i) | :hold_unavoidable(i) | :starvation_unavoidable(i) => i + 1
    else => pieces.size
  }

  prove every choices: List<Size> {
    if refusal.is_smooth(pieces, limits, choices, count) {
      reason is not :jump_unavoidable(_)
        and (if refusal.is_steady(pieces, limits, choices, count) {
          reason is not :hold_unavoidable(_)
        })
        and if refusal.plays(pieces, limits, choices, count) {
          reason is :budget_too_small(needed) and rules.total_size(pieces, choices, count) >= needed
        }
    }
  } by {
    picks = picks_for(menu, pieces, choices, count)
    prove every i in 0..count { agree_at(menu, picks, pieces, choices, i) } by {
      prove allowed(pieces[i]).has(pieces[i].settings[choices[i]])
    }

    rules_agree(menu, picks, pieces, limits, choices, count)
  }
}
