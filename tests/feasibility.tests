import random
import rate_allocator { Buffer, Limits, Piece, PlanError, Setting, plan }
import ./model { Problem, piece, small_problem }

// The refusal that a problem deserves, found by trying every choice.
fn expected_refusal(problem: Problem) -> PlanError? {
  count = problem.pieces.size
  for i in 0..count {
    if problem.all_choices(i + 1).all(c => problem.lurches(c)) { return :jump_unavoidable(i) }
  }

  var sizes: List<Int> = [0]
  for i in 0..count {
    playable =
      problem.all_choices(i + 1).filter(c => not problem.lurches(c) and not problem.starves(c))
    if playable.is_empty() { return :starvation_unavoidable(i) }
    sizes = playable.map(c => problem.size(c))
  }

  needed = sizes.min() else panic("there's a playable choice")
  if needed > problem.limits.budget { :budget_too_small(needed) } else { none }
}

test "there's a valid plan whenever one exists, and otherwise the exact reason" {
  var rng = random.new(1), planned = 0
  for _ in 0..3000 {
    problem = small_problem(edit rng)
    found = plan(problem.pieces, problem.limits) catch refusal {
      expect expected_refusal(problem) == refusal
      continue
    }

    expect problem.is_valid(found.choices)
    expect found.total_size == problem.size(found.choices)
    expect found.total_error == problem.error(found.choices)
    planned += 1
  }

  expect 1000 < planned < 2500
}

test "any input gets a valid plan or a refusal" (pieces: List<Piece>, limits: Limits) {
  found = plan(pieces, limits) catch _ { return }
  expect found.choices.size == pieces.size
}

test "an empty recording has an empty plan" {
  expect plan([], Limits { budget: 0 }).choices.is_empty()
}

test "malformed input is refused" {
  good = piece([(1, 1)])
  limits = Limits { budget: 9 }
  expect plan([good, piece([])], limits) fails :no_settings(1)
  expect plan([piece([(1, 1)], pin: 1)], limits) fails :pin_not_offered(0)
  expect plan(
    [good, piece([(1, each(F32.nan(), F32.infinity()))])],
    limits,
  ) fails :error_not_finite(1)
  expect plan(List.filled(2, piece([(1 << 55, 0)])), limits) fails :too_large

  buffer = Buffer { capacity: 5, initial: 6, bytes_per_second: 1 }
  expect plan([good], Limits { budget: 9, buffer }) fails :buffer_overfilled
}

test "a pin forces a ramp, which the budget has to pay for" {
  offers: List<(Size, F32)> = [(10, 9), (20, 5), (30, 3), (40, 2)]
  pieces = [piece(offers), piece(offers), piece(offers, pin: 3), piece(offers)]
  expect plan(pieces, Limits { budget: 120, max_jump: 1 }).choices == [1, 2, 3, 2]
  expect plan(pieces, Limits { budget: 119, max_jump: 1 }) fails :budget_too_small(120)
}

// With a jump limit of 1 and `rate` bytes a second, there are two ways through these pieces. The
// steady one leaves the buffer as it was. The other saves a byte, but ends in a burst, so a buffer
// that was full is left low.
fn fork(rate: Size) -> List<Piece> {
  offer = Setting { quality: 1, size: rate, error: 1 }
  steady = Setting { ..offer, quality: 2 }
  [
    Piece { duration: 1000, settings: [Setting { ..offer, quality: 0, size: 0 }, steady] },
    Piece {
      duration: 1000,
      settings: [Setting { ..offer, quality: 0, size: 2 * rate - 1 }, steady],
    },
    Piece { duration: 1000, settings: [offer] },
  ]
}

test "a dearer start is kept when the cheaper one would starve later" {
  buffer = Buffer { capacity: 30, initial: 30, bytes_per_second: 10 }
  limits = Limits { budget: 0, buffer, max_jump: 1 }
  expect plan(fork(10) + [piece([(20, 0)])], limits) fails :budget_too_small(29 + 20)
  expect plan(fork(10) + [piece([(21, 0)])], limits) fails :budget_too_small(30 + 21)
}
