// A bound that no plan can beat, for recordings that are too long to search. It takes the pieces to
// last a second, with qualities that count up from 0.

import rate_allocator { Buffer, Limits, Piece, plan }
import ../demo/footage { footage, with_cuts }
import ../planner/common/menu { Menu }
import ../planner/scenes/smallest { smallest_plan }
import ../planner/search/haggle
import ../planner/search/legs { legs_of }
import ./model { Problem }

// For each level of the buffer, the least that error + price * size has added up to. With no buffer
// there's just one.
type Costs = List<F64>

fn cheaper(these: [F64], those: [F64]) -> Costs {
  List.filled_by(these.size, i => if those[i] < these[i] { those[i] } else { these[i] })
}

fn play(problem: Problem, take costs: Costs, pieces: [Piece], quality: Int, price: F64) -> Costs {
  var next = copy costs
  for piece in pieces {
    next.fill(F64.infinity())
    for choice, setting in piece.settings {
      if setting.quality != quality or (piece.pin else choice) != choice { continue }
      cost = F64(setting.error) + price * F64(setting.size)
      buffer = problem.limits.buffer else {
        next[0] = min(next[0], costs[0] + cost)
        continue
      }

      for level in setting.size + 1..=buffer.capacity {
        after = min(level - setting.size + buffer.bytes_per_second, buffer.capacity)
        if costs[level] + cost < next[after] { next[after] = costs[level] + cost }
      }
    }

    swap(edit costs, edit next)
  }

  costs
}

// Each stretch of a scene is one hold long, or the whole scene if that's shorter, and then any
// number of pieces longer.
fn play_scene(problem: Problem, entry: Costs, scene: [Piece], price: F64) -> Costs {
  levels = 1 + Int(scene[0].settings.map(setting => setting.quality).max() else 0)
  max_jump = problem.limits.max_jump else levels
  hold = (problem.limits.min_hold else 0).ceil_div(1000).clamp(1, scene.size)
  unreached = List.filled(entry.size, F64.infinity())

  // ends[i][quality] is for the first i pieces, if their last stretch is long enough.
  var ends = List.filled(hold, List.filled(levels, unreached))
  ends[0] = List.filled(levels, entry)
  for end in hold..=scene.size {
    ends.push(List.filled_by(levels, quality => {
      var before = copy unreached
      for last in max(quality - max_jump, 0)..min(quality + max_jump + 1, levels) {
        before = cheaper(before, ends[end - hold][last])
      }

      cheaper(
        play(problem, before, scene[end - hold..end], quality, price),
        play(problem, ends[end - 1][quality], scene[end - 1..end], quality, price),
      )
    }))

    ends[end - hold].clear()
  }

  var exit = unreached
  for costs in ends[scene.size] { exit = cheaper(exit, costs) }
  exit
}

// The least that error + price * size can add up to within the other limits, less the price of the
// budget. No valid plan has less error than that, whatever the price.
pub fn error_bound(problem: Problem, price: F64) -> F64 {
  var costs = List.filled((problem.limits.buffer?.capacity else 0) + 1, F64.infinity())
  costs[problem.limits.buffer?.initial else 0] = 0.0
  var first = 0
  for end in 1..=problem.pieces.size {
    if problem.pieces.get(end)?.cut else true {
      costs = play_scene(problem, costs, problem.pieces[first..end], price)
      first = end
    }
  }

  var least = F64.infinity()
  for cost in costs { least = min(least, cost) }
  least - price * F64(problem.limits.budget)
}

// The bound is concave in the price, so a golden-section search finds the tightest. It goes by the
// price's logarithm, from about 0.1 to 1,000.
pub fn tightest_bound(problem: Problem, steps: Size = 10) -> F64 {
  var far = -2.0, near = 7.0
  var middle = far + 0.618 * (near - far), best = error_bound(problem, middle.exp())
  for _ in 0..steps {
    trial = middle + 0.382 * (far - middle)
    bound = error_bound(problem, trial.exp())
    if bound > best {
      (near, middle, best) = (middle, trial, bound)
    } else {
      (far, near) = (near, trial)
    }
  }

  max(best, error_bound(problem, 0.0))
}

// How much more error the plan has than the bound, as a fraction, if there's a plan. The first is
// for the effort that a short recording gets, and the second for that of a very long one.
pub fn gaps(problem: Problem) -> (F64, F64)? {
  found = plan(problem.pieces, problem.limits) catch _ { return none }
  menu = Menu(problem.pieces, problem.limits)
  legs = legs_of(menu)
  effort = haggle.effort_for(1 << 56, problem.limits.buffer is not none)
  deal = haggle.improve(menu, legs, smallest_plan(menu, legs), effort)
  bound = tightest_bound(problem)
  (found.total_error / bound - 1.0, deal.error / bound - 1.0)
}

// Footage of six levels, for a link of 25 bytes a second. The seed also picks its noise, its
// budget, its jump limit and whether it has cuts. The hold is in pieces, and a capacity of 0 is no
// buffer.
pub fn footage_problem(seed: Int, count: Size, hold: Size, capacity: Size) -> Problem {
  var pieces = footage(seed, count, 6, 6.0, if seed % 2 == 0 { 0.05 } else { 0.4 })
  if hold == 0 or seed % 4 >= 2 { pieces = with_cuts(pieces, seed, 5 * hold + 50) }
  buffer = Buffer { capacity, initial: capacity, bytes_per_second: 25 }
  limits = Limits {
    budget: [14, 21, 30][seed % 3] * count,
    buffer: if capacity > 0 { buffer } else { none },
    max_jump: if seed % 12 < 8 { 1 } else { 2 },
    min_hold: 1000 * hold,
  }

  Problem { pieces, limits }
}
