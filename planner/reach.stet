// Works out exactly which states a valid start of a plan can be in. That says whether there's any
// plan, and lets a walk back from the last piece follow its preferences without getting stuck.
//
// It isn't enough to try the lowest quality everywhere, since pins force ramps, and a measured size
// can fall as quality rises.

import ../rate_allocator { PlanError }
import ./menu { Menu, Window }

// The buffer's level just after a piece is taken out, and the bytes spent up to and including it.
data State { level: Int, spent: Int }

// For each pick, the states that no other beats on both counts, cheapest first. If sizes rise with
// quality, there's at most one. Pick p has those from starts[p] up to starts[p + 1].
pub type Reach { states: List<State>, starts: List<Size> }

// Fails if the menu has no valid plan.
pub fn Reach.new(menu: Menu) -> Reach fails PlanError {
  // Contrived sizes can give each pick as many states as there are pieces before it. A few are
  // nearly always enough to find a plan, so the rest are only kept if the budget calls for them.
  var width = 4
  loop {
    (reach, is_complete) = explore(menu, width)
    needed = reach.least_size(menu)
    if needed <= menu.budget { return reach }
    if is_complete { fail :budget_too_small(needed) }
    width *= 4
  }
}

fn Reach.least_size(self, menu: Menu) -> Int {
  if menu.piece_count() == 0 { return 0 }
  last = @states[@starts[menu.starts[menu.piece_count() - 1]]..]
  last.min_by(state => state.spent)?.spent else panic("explore leaves no piece without a state")
}

// Keeps up to `width` states for each pick, and says whether that was all of them. The one with the
// fullest buffer is always kept, so a failure here doesn't depend on the width.
fn explore(menu: Menu, width: Size) -> (Reach, Bool) fails PlanError {
  var is_complete = true
  var states = List<State>(), starts: List<Size> = [0], entering = List<State>()
  states.reserve(menu.settings.size)
  starts.reserve(menu.settings.size)
  entering.push(State { level: menu.initial, spent: 0 })

  for piece in 0..menu.piece_count() {
    first_state = states.size
    var window = Window {}
    for i, setting in menu.offers(piece) {
      if piece > 0 {
        before = window
        window.slide(menu.offers(piece - 1), setting.quality, menu.max_jump)
        if i == 0 or window != before {
          base = menu.starts[piece - 1]
          entering.clear()
          for state in states[starts[base + window.start]..starts[base + window.end]] {
            add_state(edit entering, State {
              ..state,
              level: menu.refilled(piece - 1, state.level),
            })
          }

          if entering.size > width {
            entering.remove_range(width - 1, entering.size - 1)
            is_complete = false
          }
        }
      }

      for state in entering {
        if state.level >= setting.size {
          states.push(State {
            level: state.level - setting.size,
            spent: state.spent + setting.size,
          })
        }
      }

      starts.push(states.size)
    }

    if states.size == first_state {
      if first_unbridged_piece(menu) is some(unbridged) { fail :jump_unavoidable(unbridged) }
      fail :starvation_unavoidable(piece)
    }
  }

  (Reach { states, starts }, is_complete)
}

// Adds a state unless another beats it, and drops those that it beats. Along the list, both the
// bytes spent and the level rise.
fn add_state(edit front: List<State>, state: State) {
  var at = front.size
  while at > 0 and front[at - 1].spent > state.spent { at -= 1 }
  if at > 0 and front[at - 1].level >= state.level { return }
  if at > 0 and front[at - 1].spent == state.spent { at -= 1 }

  var end = at
  while end < front.size and front[end].level <= state.level { end += 1 }
  if end == at {
    front.insert(at, state)
  } else {
    front[at] = state
    front.remove_range(at + 1, end)
  }
}

// The first piece that the jump limit alone cuts off from the start.
fn first_unbridged_piece(menu: Menu) -> Size? {
  var reached = copy menu.offers(0)
  for piece in 1..menu.piece_count() {
    reached = menu.offers(piece).filter(next => reached.any(last => menu.can_follow(last, next)))
    if reached.is_empty() { return piece }
  }

  none
}

// Whether some start that keeps to the buffer and the jump limit ends in this pick.
pub fn Reach.has(self, pick: Size) -> Bool { @starts[pick] < @starts[pick + 1] }

// Returns a valid plan. From the last piece back, it takes the pick of least cost among those that
// some valid start leads to. The costs decide how good the plan is, but can't make it invalid.
pub fn Reach.walk(self, menu: Menu, costs: [F64]) -> List<Size> {
  @walk_to(menu, costs, Ending { bytes_left: menu.budget, needed: 0, quality: none })
}

// What the pieces after a menu's leave of the budget, need in the buffer, and start at.
pub data Ending { bytes_left: Int, needed: Int, quality: i32? }

pub fn Reach.walk_to(self, menu: Menu, costs: [F64], ending: Ending) -> List<Size> {
  var picks = List<Size>.filled(menu.piece_count(), 0)
  var bytes_left = ending.bytes_left, needed = ending.needed, quality = ending.quality
  for piece in reverse 0..picks.size {
    reserve = menu.reserve_for(piece, needed)
    var best: Size? = none
    for pick in menu.starts[piece]..menu.starts[piece + 1] {
      if best is some(other) and costs[other] <= costs[pick] { continue }
      if quality is some(next) and (Int(next) - menu.settings[pick].quality).abs() > menu.max_jump {
        continue
      }

      states = @states[@starts[pick]..@starts[pick + 1]]
      if states.any(state => state.level >= reserve and state.spent <= bytes_left) { best = pick }
    }

    picks[piece] = best else panic("every state comes from one of the piece before")
    size = menu.settings[picks[piece]].size
    bytes_left -= size
    needed = reserve + size
    quality = menu.settings[picks[piece]].quality
  }

  picks
}
