// A front is a set of states, none of which beats another on both counts.

import ./menu { Level }

// The buffer's level, and the bytes that have been spent so far.
pub data State { level: Level, spent: Size }

// Some state has at least this level. If the states are complete, it has also spent no more.
pub spec fn covers(states: [State], level: Int, spent: Int, is_complete: Bool) -> Bool {
  any state in states {
    state.level >= level and (not is_complete or state.spent <= spent)
  }
}

// One of the sources comes to this level and total, once it's refilled.
pub spec fn leads_to(sources: [State], refill: Int, capacity: Int, level: Int, spent: Int) -> Bool {
  any source in sources {
    level == min(source.level + refill, capacity) and spent == source.spent
  }
}

// The front is the refilled sources, less some that it covers.
pub spec fn keeps_the_best(
  sources: [State],
  refill: Int,
  capacity: Int,
  front: [State],
  is_complete: Bool,
) -> Bool {
  (every state in front {
    leads_to(sources, refill, capacity, state.level, state.spent)
  })
    and every source in sources {
      covers(front, min(source.level + refill, capacity), source.spent, is_complete)
    }
}

// `left` is what becomes of the states that have `size` bytes to take out.
pub spec fn takes_out(front: [State], size: Int, left: [State]) -> Bool {
  (every after in left {
    after.level >= 0 and any state in front {
      after.level == state.level - size and after.spent == state.spent + size
    }
  })
    and every state in front {
      if state.level >= size { covers(left, state.level - size, state.spent + size, true) }
    }
}

// `left` is the best that the sources come to, when they're refilled and `size` bytes are taken
// out.
pub spec fn is_step(
  sources: [State],
  refill: Int,
  capacity: Int,
  size: Int,
  left: [State],
  is_complete: Bool,
) -> Bool {
  opaque

  (every after in left {
    after.level >= 0 and leads_to(sources, refill, capacity, after.level + size, after.spent - size)
  })
    and every source in sources {
      level = min(source.level + refill, capacity)
      if level >= size { covers(left, level - size, source.spent + size, is_complete) }
    }
}

pub proof fn make_a_step(
  sources: [State],
  refill: Int,
  capacity: Int,
  front: [State],
  size: Int,
  left: [State],
  is_complete: Bool,
) {
  require keeps_the_best(sources, refill, capacity, front, is_complete),
    takes_out(front, size, left)
  claim is_step(sources, refill, capacity, size, left, is_complete)
}

// Sets `front` to the best of the refilled sources. If that's more than `width`, it keeps the
// cheapest few and the fullest, and returns false.
pub fn gather(
  sources: [State],
  refill: Size,
  capacity: Level,
  width: Size,
  edit front: List<State>,
) -> Bool {
  require width > 0
  claim keeps_the_best(sources, refill, capacity, front, result)
  claim result or width < 1 << 48
  claim never panics

  front.clear()
  for source in sources {
    add_state(edit front, State { ..source, level: min(source.level + refill, capacity) })
  }

  if front.size <= width { return true }
  front.remove_range(width - 1, front.size - 1)
  false
}

// Along the list, both the bytes spent and the level rise.
spec fn rises(front: [State]) -> Bool {
  every j in 0..front.size {
    every i in 0..j {
      front[i].spent < front[j].spent and front[i].level < front[j].level
    }
  }
}

// Adds a state unless another beats it, and drops those that it beats.
fn add_state(edit front: List<State>, state: State) {
  proved require rises(front)
  claim rises(front)
  claim every kept in front { kept == state or (old front).has(kept) }
  claim covers(front, state.level, state.spent, true)
  claim every other in old front { covers(front, other.level, other.spent, true) }

  var at = front.size
  while at > 0 and front[at - 1].spent > state.spent { at -= 1 }
  if at > 0 and front[at - 1].level >= state.level { return }
  if at > 0 and front[at - 1].spent == state.spent { at -= 1 }

  var end = at
  while end < front.size and front[end].level <= state.level { end += 1 }
  if end == at {
    front.insert(at, state)
  } else {
    front[at] = state
    front.remove_range(at + 1, end)
  }

  // Either way, the state has taken the place of the run that it beats.
  prove front == (old front)[..at] + [state] + (old front)[end..]
}

// Takes `size` bytes out of each state that has them, and adds what's left to `states`.
pub fn take_out(front: [State], size: Size, edit states: List<State>) {
  proved require every state in front { state.spent + size < 1 << 56 }
  claim (old states).is_prefix_of(states) and takes_out(front, size, states[old states.size..])
  claim never panics

  for state in front {
    if state.level >= size {
      states.push(State { level: state.level - size, spent: state.spent + size })
    }
  }
}
