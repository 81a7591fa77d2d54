import random
import rate_allocator { Buffer, Limits, Piece, PlanError, Setting, Violation, plan, replay }
import ../bench/shapes { forks }
import ./helpers { one_of }
import ./model { Problem, in_scenes, piece, small_problem, with_floor }

fn above_floor(problem: Problem, count: Size) -> List<List<Size>> {
  problem.all_choices(count).filter(c => not problem.sinks(c))
}

// The refusal that a problem deserves, found by trying every choice.
fn expected_refusal(problem: Problem) -> PlanError? {
  count = problem.pieces.size
  for i in 0..count {
    if above_floor(problem, i + 1).is_empty() { return :floor_unavoidable(i) }
  }

  for i in 0..count {
    if above_floor(problem, i + 1).all(c => problem.lurches(c)) { return :jump_unavoidable(i) }
  }

  for i in 0..count {
    if above_floor(problem, i + 1).all(c => problem.lurches(c) or problem.flickers(c)) {
      return :hold_unavoidable(i)
    }
  }

  var sizes: List<Int> = [0]
  for i in 0..count {
    playable = above_floor(problem, i + 1)
      .filter(c => not (problem.lurches(c) or problem.flickers(c) or problem.starves(c)))
    if playable.is_empty() { return :starvation_unavoidable(i) }
    sizes = playable.map(c => problem.size(c))
  }

  needed = sizes.min() else panic("there's a playable choice")
  if needed > problem.limits.budget { :budget_too_small(needed) } else { none }
}

// Expects a valid plan if one exists, and otherwise the exact reason. Returns whether there's one.
fn check_answer(problem: Problem) -> Bool {
  deserved = expected_refusal(problem)
  expect problem.refusal() == deserved
  found = plan(problem.pieces, problem.limits) catch refusal {
    expect deserved == refusal
    return false
  }

  expect problem.is_valid(found.choices)
  expect found.total_size == problem.size(found.choices)
  expect found.total_error == problem.error(found.choices)
  true
}

test "there's a valid plan whenever one exists, and otherwise the exact reason" {
  var rng = random.new(1)
  problems = List.filled_by(3000, _ => small_problem(edit rng))
  expect 1000 < problems.count(check_answer) < 2500
}

test "with a hold and cuts, there's a valid plan or the exact reason for none" {
  var rng = random.new(25)
  problems = List.filled_by(4000, _ => in_scenes(small_problem(edit rng), edit rng, 4, 0.25))
  expect 1000 < problems.count(check_answer) < 3000
}

test "with a floor, there's a valid plan or the exact reason for none" {
  var rng = random.new(32)
  problems = List.filled_by(6000, round => {
    problem = with_floor(small_problem(edit rng), edit rng)
    if round % 2 == 1 { in_scenes(problem, edit rng, 4, 0.25) } else { problem }
  })

  expect 1500 < problems.count(check_answer) < 4500
}

test "the model for long problems refuses just as trying every choice does" {
  var rng = random.new(11)
  for _ in 0..1500 {
    problem = small_problem(edit rng)
    expect problem.refusal() == expected_refusal(problem)
  }
}

const extreme_sizes: List<Size> = [0, 1, 2, 1 << 32, (1 << 53) + 1]
const extreme_counts: List<Size> = [0, 1, 3, 1 << 32, 1 << 54, 1 << 56]
const extreme_errors: List<F32> = [F32.min_value(), -1, 0, 1e-45, 1, 1e30, F32.max_value()]
const extreme_qualities: List<i32> = [i32.min_value(), 0, 1, i32.max_value()]

test "numbers at the ends of their ranges are planned or refused like any others" {
  has_scenes = each(false, true)
  var rng = random.new(5), planned = 0
  for _ in 0..3000 {
    var pieces = List<Piece>()
    for _ in 0..4 {
      settings = List.filled_by(3, _ => Setting {
        quality: one_of(edit rng, extreme_qualities),
        size: one_of(edit rng, extreme_sizes),
        error: one_of(edit rng, extreme_errors),
      })

      cut = has_scenes and rng.chance(0.3)
      pieces.push(Piece { duration: one_of(edit rng, extreme_counts), settings, cut })
    }

    capacity = one_of(edit rng, extreme_counts)
    buffer = Buffer {
      capacity,
      initial: one_of(edit rng, [capacity, capacity / 2]),
      bytes_per_second: one_of(edit rng, extreme_counts),
      ticks_per_second: one_of(edit rng, [1, 1 << 56]),
    }

    limits = Limits {
      budget: one_of(edit rng, extreme_counts),
      buffer,
      max_jump: one_of(edit rng, extreme_counts),
      min_hold: if has_scenes { one_of(edit rng, extreme_counts) } else { none },
    }

    problem = Problem { pieces, limits }
    found = plan(pieces, limits) catch refusal {
      expect expected_refusal(problem) == refusal
      continue
    }

    expect problem.is_valid(found.choices)
      and found.total_error.is_finite()
      and found.price.is_finite()
    planned += 1
  }

  expect planned > 300
}

test "any input gets a valid plan or a refusal" (pieces: List<Piece>, limits: Limits) {
  found = plan(pieces, limits) catch _ { return }
  expect found.choices.size == pieces.size
}

test "an empty recording has an empty plan" {
  expect plan([], Limits { budget: 0 }).choices.is_empty()
}

test "an empty recording has an empty plan under limits that no piece could meet" {
  buffer = Buffer { capacity: 0, initial: 0, bytes_per_second: 0 }
  found = plan([], Limits { budget: 0, buffer, max_jump: 0, min_hold: 5000, min_quality: 3 })
  expect found.choices.is_empty() and found.constraints.is_empty()
  expect found.total_size == 0 and found.total_error == 0.0 and found.price == 0.0
}

test "an overfilled buffer is replayed as a full one, but refused by the planner" {
  pieces = List.filled(2, piece([(10, 1)]))
  (capacity, violation) = each((20, some(Violation.buffer_empty(1))), (21, none))
  limits = Limits { budget: 100, buffer: Buffer { capacity, initial: 100, bytes_per_second: 0 } }
  expect replay(pieces, limits, [0, 0]) == violation
  expect plan(pieces, limits) fails :buffer_overfilled
}

test "only its pinned setting counts toward a recording being too large" {
  var pieces = List.filled(2, piece([(1, 5), (1 << 55, 0)]))
  limits = Limits { budget: 1 << 41 }
  expect plan(pieces, limits) fails :too_large

  pieces[0].pin = 0
  found = plan(pieces, limits)
  expect found.choices == [0, 0] and found.total_size == 2 and found.total_error == 10.0
  expect found.constraints == [:pinned, :budget]
}

test "malformed input is refused" {
  good = piece([(1, 1)])
  limits = Limits { budget: 9 }
  expect plan([good, piece([])], limits) fails :no_settings(1)
  expect plan([piece([(1, 1)], pin: 1)], limits) fails :pin_not_offered(0)
  expect plan(
    [good, piece([(1, each(F32.nan(), F32.infinity()))])],
    limits,
  ) fails :error_not_finite(1)
  expect plan(List.filled(2, piece([(1 << 55, 0)])), limits) fails :too_large

  buffer = Buffer { capacity: 5, initial: 6, bytes_per_second: 1 }
  expect plan([good], Limits { budget: 9, buffer }) fails :buffer_overfilled
}

test "malformed input outranks the floor, even in a later piece or under the floor" {
  low = List.filled(each(1, 700), piece([(1, 1)]))
  limits = Limits { budget: 9999, min_quality: 1 }
  expect plan(low, limits) fails :floor_unavoidable(0)
  expect plan(low + [piece([])], limits) fails :no_settings(low.size)
  expect plan(low + [piece([(1, 1)], pin: 1)], limits) fails :pin_not_offered(low.size)
  expect plan(low + [piece([(1, F32.nan()), (1, 1)])], limits) fails :error_not_finite(low.size)
  expect plan(low + [piece([(1 << 56, 1), (1, 1)])], limits) fails :too_large

  buffer = Buffer { capacity: 5, initial: 6, bytes_per_second: 1 }
  expect plan(low, Limits { ..limits, buffer }) fails :buffer_overfilled
}

test "malformed input is refused in a recording that's long enough for lanes" {
  good = List.filled(700, piece([(1, 2), (2, 1)]))
  limits = Limits { budget: 1000 }
  expect plan(good + [piece([])], limits) fails :no_settings(700)
  expect plan(good + [piece([(1, 2), (2, 1)], pin: 2)], limits) fails :pin_not_offered(700)
  expect plan(good + [piece([(1, 2), (2, F32.nan())], pin: 0)], limits) fails :error_not_finite(700)
  expect plan(good + [piece([(1, 2), (1 << 56, 1)])], limits) fails :too_large

  buffer = Buffer { capacity: 5, initial: 6, bytes_per_second: 9 }
  expect plan(good, Limits { ..limits, buffer }) fails :buffer_overfilled
}

test "a long recording is planned whether its numbers just fit a lane or just don't" {
  (size, duration, capacity) = (each(-1, 0), each(-1, 0), each(0, 1))
  huge = Piece { ..piece([(0, 1e9), ((1 << 30) + size, 0)]), duration: (1 << 30) + duration }
  pieces = [huge] + List.filled(700, piece([(1, 2), (2, 1)]))
  full = (1 << 30) + capacity
  buffer = Buffer { capacity: full, initial: full, bytes_per_second: 1 << 56 }

  found = plan(pieces, Limits { budget: 1 << 31, buffer })
  expect found.constraints[0] == if size < capacity { :nothing_better } else { :buffer }
  expect found.choices[1..].all(choice => choice == 1)
}

test "a pin forces a ramp, which the budget has to pay for" {
  offers: List<(Size, F32)> = [(10, 9), (20, 5), (30, 3), (40, 2)]
  pieces = [piece(offers), piece(offers), piece(offers, pin: 3), piece(offers)]
  expect plan(pieces, Limits { budget: 120, max_jump: 1 }).choices == [1, 2, 3, 2]
  expect plan(pieces, Limits { budget: 119, max_jump: 1 }) fails :budget_too_small(120)
}

// Each fork saves a byte if it takes the burst. Bursting in the last m of them saves m bytes and
// leaves the buffer 2m low, so every m is a different trade, and the last piece decides which fit.
test "the least budget is exact when there are many ways to trade bytes for buffer" {
  (count, bursts) = (40, each(0, 1, 3, 4, 17, 39, 40))
  last_size = 999 - 2 * bursts
  pieces = forks(count) + [piece([(last_size, 0)])]
  needed = 9 * count * (count + 1) / 2 - bursts + last_size

  buffer = Buffer { capacity: 1000, initial: 1000, bytes_per_second: 1000 }

  // A hold of one tick rules nothing out, but takes the search that a longer one would.
  limits = Limits { budget: needed, buffer, max_jump: 1, min_hold: each(0, 1) }
  expect plan(pieces, limits).total_size == needed
  expect plan(pieces, Limits { ..limits, budget: needed - 1 }) fails :budget_too_small(needed)
}
