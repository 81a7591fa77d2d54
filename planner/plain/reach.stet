// Works out exactly which states a valid start of a plan can be in. That says whether there's any
// plan, and lets a walk back from the last piece follow its preferences without getting stuck.
//
// It isn't enough to try the lowest quality everywhere, since pins force ramps, and a measured size
// can fall as quality rises.

part proofs/reach

import ../../rate_allocator { PlanError }
import ../common/bridges
import ../common/front { State, covers, is_step, keeps_the_best }
import ../common/menu { Menu, Window, is_laid_out }
import ../common/pick_rules {
  is_deserved, is_offer, is_picked, is_smooth, is_valid, level_at, plays, quality_at, spent_on,
}

// For each pick, the states that no other beats on both counts, cheapest first. If sizes rise with
// quality, there's at most one. Pick p has those from starts[p] up to starts[p + 1].
pub type Reach { states: List<State>, starts: List<Size> }
  claim @starts.size > 0 and @starts[@starts.size - 1] == @states.size
  claim every j in 0..@starts.size {
    @starts[j] <= @states.size and every i in 0..j { @starts[i] <= @starts[j] }
  }

// It has states for each of the menu's picks.
pub fn Reach.fits(self, menu: Menu) -> Bool { @starts.size == menu.settings.size + 1 }

// Fails if the menu has no valid plan. scenes/smallest.stet takes the menus that aren't plain.
pub fn Reach.new(menu: Menu) -> Reach fails PlanError {
  proved require menu.is_plain()
  claim if succeeds { result.has_plan(menu) }
  claim if fails reason { is_deserved(menu, reason) }
  claim never panics
  claim terminates

  // Contrived sizes can give each pick as many states as there are pieces before it. A few are
  // nearly always enough to find a plan, so the rest are only kept if the budget calls for them.
  var width = 4
  loop {
    decreases (1 << 50) - width

    (reach, is_complete) = explore(menu, width)
    needed = reach.least_size(menu)
    if needed <= menu.budget { return reach }
    if is_complete { fail :budget_too_small(needed) }
    width *= 4
  }
}

fn Reach.least_size(self, menu: Menu) -> Size {
  spec count = menu.piece_count()
  proved require menu.is_plain()
    and @fits(menu)
    and (count == 0 or @starts[menu.starts[count - 1]] < @states.size)
  claim if result <= menu.budget and @is_right(menu, false) {
    @leads_to(menu, count, Ending.of(menu))
  }

  claim every picks: List<Size> {
    if @is_right(menu, true) and plays(menu, picks, count) {
      spent_on(menu, picks, count) >= result
    }
  }

  if menu.piece_count() == 0 { return 0 }
  first = @starts[menu.starts[menu.piece_count() - 1]]
  cheapest = first
    + (@states[first..].find_min_by(state => state.spent)
      else panic("explore leaves no piece without a state"))

  spec owner = @owner_of(cheapest, menu.starts[count - 1])
  prove if @is_right(menu, false) and @states[cheapest].spent <= menu.budget {
    @can_precede(menu, count - 1, owner, Ending.of(menu))
  }

  prove every picks: List<Size> {
    if @is_right(menu, true) and plays(menu, picks, count) {
      spent_on(menu, picks, count) >= @states[cheapest].spent
    }
  } by {
    no_start_is_missed(self, menu, picks, count - 1, true)
  }

  @states[cheapest].spent
}

// Keeps up to `width` states for each pick, and says whether that was all of them. The one with the
// fullest buffer is always kept, so a failure here doesn't depend on the width.
fn explore(menu: Menu, width: Size) -> (Reach, Bool) fails PlanError {
  require width > 0
  proved require menu.is_plain()
  spec count = menu.piece_count()
  claim if succeeds {
    result.0.fits(menu)
      and (count == 0 or result.0.starts[menu.starts[count - 1]] < result.0.states.size)
  }

  claim if succeeds { result.0.is_right(menu, false) }
  claim if succeeds {
    if result.1 { result.0.is_right(menu, true) } else { width < 1 << 48 }
  }

  claim if fails reason { is_deserved(menu, reason) }
  claim never panics

  var reach = Reach { states: [], starts: [0] }, entering = List<State>(), is_complete = true
  reach.states.reserve(menu.settings.size)
  reach.starts.reserve(menu.settings.size)
  for piece in 0..menu.piece_count() {
    invariant reach.starts.size == menu.starts[piece] + 1
    invariant piece == 0 or reach.starts[menu.starts[piece - 1]] < reach.states.size
    invariant reach.is_right(menu, false)
    invariant if is_complete { reach.is_right(menu, true) } else { width < 1 << 48 }
    invariant every state in reach.states { state.spent <= menu.ceilings[piece] }

    first_state = reach.states.size
    if not reach.add_piece(menu, piece, width, edit entering) { is_complete = false }
    if reach.states.size == first_state {
      if bridges.refusal_of(menu) is some(reason) { fail reason }
      prove every picks: List<Size> {
        if plays(menu, picks, piece + 1) { false }
      } by {
        no_start_is_missed(reach, menu, picks, piece, false)
      }

      fail :starvation_unavoidable(piece)
    }
  }

  (reach, is_complete)
}

// Adds the states of each of a piece's picks, and returns whether it kept them all. `entering` is
// only passed in for its memory.
fn Reach.add_piece(
  edit self,
  menu: Menu,
  piece: Size,
  width: Size,
  edit entering: List<State>,
) -> Bool {
  proved require width > 0 and piece < menu.piece_count() and @starts.size == menu.starts[piece] + 1
  proved require @is_right(menu, false)
  proved require every state in @states { state.spent <= menu.ceilings[piece] }
  claim @starts.size == menu.starts[piece + 1] + 1
    and @starts[menu.starts[piece]] == old @states.size
  claim @is_right(menu, false)
  claim if result {
    if (old self).is_right(menu, true) { @is_right(menu, true) }
  } else {
    width < 1 << 48
  }

  claim every state in @states { state.spent <= menu.ceilings[piece + 1] }
  claim never panics

  prove is_laid_out(menu.settings, menu.starts, menu.ceilings, piece)
  first = menu.starts[piece]
  prove menu.ceilings[piece] + menu.settings[first].size <= menu.ceilings[piece + 1]
  var is_complete = true, window = Window {}
  for pick in first..menu.starts[piece + 1] {
    invariant @starts.size == pick + 1 and @extends(old self)
    invariant @is_right(menu, false)
    invariant if is_complete {
      if (old self).is_right(menu, true) { @is_right(menu, true) }
    } else {
      width < 1 << 48
    }

    invariant every state in @states { state.spent <= menu.ceilings[piece + 1] }

    // The window and the entering states are still those of the last pick.
    invariant if pick == first {
      window == Window {}
    } else if piece > 0 {
      window.is_below(menu.offers(piece - 1), menu.settings[pick - 1].quality, menu.max_jump)
        and (window.start, window.end)
          == Window.around(menu.offers(piece - 1), menu.settings[pick - 1].quality, menu.max_jump)
    }

    invariant if pick > first {
      keeps_the_best(
        (old self).sources(menu, piece, pick - 1),
        refill_before(menu, piece),
        menu.capacity,
        entering,
        is_complete,
      ) and every state in entering { state.spent <= menu.ceilings[piece] }
    }

    spec sources = (old self).sources(menu, piece, pick)
    proof sources_stay(old self, self, menu, piece, pick)
    if piece == 0 {
      entering.clear()
      entering.push(State { level: menu.initial, spent: 0 })
    } else {
      before = window
      window.slide(menu.offers(piece - 1), menu.settings[pick].quality, menu.max_jump)
      prove (window.start, window.end)
        == Window.around(menu.offers(piece - 1), menu.settings[pick].quality, menu.max_jump)
      if pick == first or window != before {
        base = menu.starts[piece - 1]
        states = @states[@starts[base + window.start]..@starts[base + window.end]]
        prove states == sources
        prove every state in sources { state.spent <= menu.ceilings[piece] }
        if not front.gather(states, menu.refills[piece - 1], menu.capacity, width, edit entering) {
          is_complete = false
        }
      }
    }

    prove keeps_the_best(sources, refill_before(menu, piece), menu.capacity, entering, is_complete)
    prove every state in entering { state.spent <= menu.ceilings[piece] }
    spec earlier = self
    @add_pick(entering, menu.settings[pick].size)
    proof pick_is_right(earlier, self, menu, piece, entering, is_complete, false)
    proof pick_is_right(earlier, self, menu, piece, entering, is_complete, is_complete)
  }

  is_complete
}

// Adds the next pick, which takes `size` bytes out of each state that has them.
fn Reach.add_pick(edit self, entering: [State], size: Size) {
  proved require every state in entering { state.spent + size < 1 << 56 }
  spec pick = old @starts.size - 1
  claim @extends(old self) and @starts.size == pick + 2
  claim front.takes_out(entering, size, @states_of(pick, pick + 1))
  claim every k in old @states.size..@states.size {
    any state in entering { @states[k].spent == state.spent + size }
  }

  claim never panics

  front.take_out(entering, size, edit @states)
  @starts.push(@states.size)
}

// Whether some start that keeps to the buffer and the jump limit ends in this pick.
pub fn Reach.has(self, pick: Size) -> Bool { @starts[pick] < @starts[pick + 1] }

// Returns a valid plan. From the last piece back, it takes the pick of least cost among those that
// some valid start leads to. The costs decide how good the plan is, but can't make it invalid.
pub fn Reach.walk(self, menu: Menu, costs: [F64]) -> List<Size> {
  proved require @has_plan(menu) and costs.size == menu.settings.size
  claim is_valid(menu, result)
  claim never panics

  @walk_to(menu, costs, Ending.of(menu))
    else panic("every state comes from one of the piece before")
}

// What the pieces after a menu's leave of the budget, need in the buffer, and start at.
pub data Ending { bytes_left: Int, needed: Int, quality: i32? } where needed >= 0

// The end of the whole recording.
fn Ending.of(menu: Menu) -> Ending { Ending { bytes_left: menu.budget, needed: 0, quality: none } }

// The ending that starts one piece earlier, with this pick.
fn Ending.with_pick(self, menu: Menu, piece: Size, pick: Size) -> Ending {
  setting = menu.settings[pick]
  Ending {
    bytes_left: @bytes_left - setting.size,
    needed: menu.reserve_for(piece, @needed) + setting.size,
    quality: setting.quality,
  }
}

// Returns none if no start leads to the ending.
pub fn Reach.walk_to(self, menu: Menu, costs: [F64], ending: Ending) -> List<Size>? {
  require @fits(menu), costs.size == menu.settings.size
  spec count = menu.piece_count()
  spec is_possible = menu.is_plain() and @is_right(menu, false) and @leads_to(menu, count, ending)
  claim if is_possible {
    result is some(picks)
      and picks.size == count
      and plays(menu, picks, count)
      and spent_on(menu, picks, count) <= ending.bytes_left
  }

  claim never panics
  claim terminates

  var picks = List<Size>.filled(menu.piece_count(), 0), rest = ending
  spec var endings = range_list(0, count + 1).map(_ => ending)
  for piece in reverse 0..picks.size {
    invariant endings[piece] == rest and endings[count] == ending
    invariant if is_possible { @leads_to(menu, piece, rest) }
    invariant if is_possible {
      every i in piece..count { is_link(menu, i, picks[i], endings[i], endings[i + 1]) }
    }

    pick = try @cheapest_before(menu, costs, piece, rest)
    earlier = rest.with_pick(menu, piece, pick)
    prove if is_possible {
      @leads_to(menu, piece, earlier) and earlier.needed <= menu.capacity
    } by {
      walk_goes_on(self, menu, piece, pick, earlier, rest)
    }

    picks[piece] = pick
    rest = earlier
    spec endings = endings.with_item_at(piece, rest)
  }

  prove if is_possible and count > 0 {
    plays(menu, picks, count) and spent_on(menu, picks, count) <= ending.bytes_left
  } by {
    links_play(menu, picks, endings, count)
  }

  picks
}

// Of a piece's picks that can go on to the ending, the one of least cost.
inline fn Reach.cheapest_before(
  self,
  menu: Menu,
  costs: [F64],
  piece: Size,
  ending: Ending,
) -> Size? {
  proved require @fits(menu) and costs.size == menu.settings.size and piece < menu.piece_count()
  claim if result is some(pick) {
    @can_precede(menu, piece, pick, ending)
  } else {
    not @leads_to(menu, piece + 1, ending)
  }

  claim never panics

  reserve = menu.reserve_for(piece, ending.needed)
  var best: Size? = none
  for pick in menu.starts[piece]..menu.starts[piece + 1] {
    if best is some(other) and costs[other] <= costs[pick] { continue }
    if ending.quality is some(next)
        and (Int(next) - menu.settings[pick].quality).abs() > menu.max_jump {
      continue
    }

    states = @states[@starts[pick]..@starts[pick + 1]]
    if states.any(state => state.level >= reserve and state.spent <= ending.bytes_left) {
      best = pick
    }
  }

  best
}
