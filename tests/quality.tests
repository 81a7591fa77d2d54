import random
import rate_allocator { Buffer, Limits, plan }
import ./model { Problem, in_scenes, piece, small_problem }
import ./samples { halving }

test "bytes go where they save the most error" {
  pieces = [
    piece([(10, 100), (20, 90), (30, 85)]),
    piece([(10, 100), (20, 40), (30, 20)]),
    piece([(10, 100), (20, 70), (30, 68)]),
  ]
  expect plan(pieces, Limits { budget: 30 }).choices == [0, 0, 0]
  expect plan(pieces, Limits { budget: 40 }).choices == [0, 1, 0]
  expect plan(pieces, Limits { budget: 50 }).choices == [0, 1, 1]
  expect plan(pieces, Limits { budget: 60 }).choices == [0, 2, 1]
  expect plan(pieces, Limits { budget: 99 }).choices == [2, 2, 2]
}

test "a poor first step doesn't hide a good second one" {
  pieces = [piece([(0, 100), (10, 99), (20, 0)]), piece([(0, 100), (10, 80), (20, 70)])]
  expect plan(pieces, Limits { budget: 20 }).choices == [2, 0]
}

test "no bytes are spent on a setting that's no better" {
  expect plan([piece([(10, 5), (20, 5), (30, 6)])], Limits { budget: 99 }).choices == [0]
}

test "a repaired plan spends no bytes on a setting that's no better" {
  pieces = [piece([(1, 0)]), piece([(20, 5), (10, 5), (1, 0)])]
  expect plan(pieces, Limits { budget: 99, max_jump: 1 }).choices == [0, 1]
}

test "a poor bargain is used as a step between two good ones" {
  flat = piece([(10, 0), (11, 1), (12, 2)])
  busy = piece([(10, 900), (50, 899), (60, 0)])
  expect plan([flat, flat, busy, flat], Limits { budget: 999, max_jump: 1 }).choices == [0, 1, 2, 1]
}

test "with bytes to spare and no buffer, no plan within the jump limit has less error" {
  var rng = random.new(2)
  for _ in 0..1000 {
    drawn = small_problem(edit rng)
    problem = Problem { ..drawn, limits: Limits { budget: 999, max_jump: drawn.limits.max_jump } }
    least = problem.least_error() else continue
    expect plan(problem.pieces, problem.limits).total_error == least
  }
}

test "with bytes to spare and no buffer, no plan within the hold has less error" {
  var rng = random.new(29)
  for _ in 0..1500 {
    var problem = in_scenes(small_problem(edit rng), edit rng, 4, 0.2)
    (problem.limits.budget, problem.limits.buffer) = (999, none)
    least = problem.least_error() else continue
    expect plan(problem.pieces, problem.limits).total_error == least
  }
}

test "a stretch that would drain the buffer shares the loss, and the rest is left alone" {
  quiet = piece([(1, 9), (2, 0)])
  pieces = [quiet, quiet] + List.filled(4, piece(halving)) + [quiet, quiet]

  // The four busy pieces have 60 bytes from the buffer and 60 from the link.
  buffer = Buffer { capacity: 61, initial: 61, bytes_per_second: 20 }
  expect plan(pieces, Limits { budget: 999, buffer }).choices == [1, 1, 2, 2, 2, 2, 1, 1]
}

test "bytes that the buffer denies one stretch are spent on another" {
  busy = piece(halving)
  calm = piece([(0, 3), (5, 2), (10, 1.5)])
  buffer = Buffer { capacity: 31, initial: 31, bytes_per_second: 10 }
  expect plan([busy, busy, calm, calm], Limits { budget: 60 }).choices == [2, 2, 0, 0]
  expect plan([busy, busy, calm, calm], Limits { budget: 60, buffer }).choices == [1, 1, 2, 2]
}

test "the cost of a ramp is spread over the recording" {
  pieces = List.filled(6, piece(halving)) + [piece(halving, pin: 4)]
  expect plan(pieces, Limits { budget: 200, max_jump: 1 }).choices == [1, 1, 1, 1, 2, 3, 4]
}

test "equal bargains are bought until the budget runs out" {
  found = plan(List.filled(100, piece(halving)), Limits { budget: 2375 })
  expect found.total_size == 2370 and found.total_error == F64(63 * 80 + 37 * 40)
}

test "equal bargains are bought until the buffer runs out" {
  buffer = Buffer { capacity: 101, initial: 101, bytes_per_second: 25 }
  found = plan(List.filled(101, piece(halving)), Limits { budget: 9999, buffer })
  expect found.total_size == 2600 and found.total_error == F64(43 * 80 + 58 * 40)
}

test "no single piece could have had less error" {
  var rng = random.new(3)
  for _ in 0..3000 {
    problem = small_problem(edit rng)
    found = plan(problem.pieces, problem.limits) catch _ { continue }
    for i in 0..problem.pieces.size {
      expect not problem.improvements(found.choices, i).any(other => problem.is_valid(other))
    }
  }
}

test "a long still picture gets its bytes before one on which they'd save far less" {
  count = each(100, 1000)
  plain = List.filled(count, piece([(10, 20), (20, 10)]))
  detailed = List.filled(count, piece([(10, 1000), (30, 0)]))

  // The buffer and the link can pay for the better setting on this many of the detailed pieces, and
  // the budget for those and 20 plain ones.
  most = count / 2 + 4
  buffer = Buffer { capacity: 101, initial: 101, bytes_per_second: 20 }
  found = plan(plain + detailed + plain, Limits { budget: 30 * count + 20 * most + 200, buffer })
  expect found.choices[count..2 * count].sum() == most
  expect found.choices.sum() == most + 20
}

test "a still picture crosses a poor bargain to get to a good one" {
  // The budget can pay for the third setting on about 18 pieces in 19.
  count = each(100, 1000)
  still = piece([(10, 100), (20, 101), (29, 20), (40, 21), (100, 19)])
  found = plan(List.filled(count, still), Limits { budget: 28 * count, max_jump: 1 })
  expect found.choices.count(choice => choice == 2) >= 9 * count / 10
}
