import random
import rate_allocator { Buffer, Constraint, Limits, Piece, plan }
import ./model { in_scenes, piece, small_problem, with_floor }
import ./samples { halving }

test "a limit that's blamed is really in the way" {
  var rng = random.new(4), seen = Set<Constraint>()
  for round in 0..9000 {
    var problem = small_problem(edit rng)
    if 3000 <= round < 7500 { problem = in_scenes(problem, edit rng, 4, 0.25) }
    if round >= 6000 { problem = with_floor(problem, edit rng) }
    found = plan(problem.pieces, problem.limits) catch _ { continue }
    expect found.constraints.size == problem.pieces.size
    for i, constraint in found.constraints {
      expect problem.bears_out(found.choices, i, constraint)
      seen.add(constraint)
    }
  }

  expect seen == Set.of(Constraint.all)
}

test "the budget is blamed, at the price of the first bargain that it can't afford" {
  found = plan([piece(halving), piece([(5, 90), (10, 0)])], Limits { budget: 35 })
  expect found.constraints == [:budget, :nothing_better]
  expect 4.0 < found.price < 4.02
}

test "the buffer is blamed only in the stretch that drains it" {
  calm = piece([(1, 9), (9, 8)])
  buffer = Buffer { capacity: 41, initial: 41, bytes_per_second: 20 }
  found = plan([calm, piece(halving), piece(halving), calm], Limits { budget: 62, buffer })
  expect found.constraints == [:budget, :buffer, :buffer, :budget]
}

// The link delivers 341 and a third bytes during each piece.
test "the parts of a byte that the link carries over buy every third piece a better setting" {
  audio = Piece { ..piece([(341, 2), (342, 1)]), duration: 1024 }
  buffer = Buffer {
    capacity: 343,
    initial: 343,
    bytes_per_second: 16_000,
    ticks_per_second: 48_000,
  }

  found = plan(List.filled(6, audio), Limits { budget: 10_000, buffer })
  expect found.choices == [1, 0, 0, 1, 0, 0]
  expect found.total_size == 2048 and found.total_error == 10.0
  expect found.constraints == [:nothing_better, :buffer, :buffer, :nothing_better, :buffer, :buffer]
}

test "a low pin holds its neighbors down" {
  pieces = [piece(halving, pin: 0)] + List.filled(2, piece(halving))
  found = plan(pieces, Limits { budget: 999, max_jump: 2 })
  expect found.choices == [0, 2, 4]
  expect found.constraints == [:pinned, :jump, :nothing_better]
}

test "a high pin holds its neighbors up" {
  pieces = List.filled(4, piece(halving)) + [piece(halving, pin: 4)]
  found = plan(pieces, Limits { budget: 160, max_jump: 1 })
  expect found.choices == [1, 1, 2, 3, 4]
  expect found.constraints == [:budget, :budget, :raised_by_jump, :raised_by_jump, :pinned]
}

test "bytes have no price if the budget isn't what holds the plan back" {
  buffer = Buffer { capacity: 31, initial: 31, bytes_per_second: 20 }
  limits = Limits { budget: 999, buffer: each(none, some(buffer)) }
  expect plan(List.filled(3, piece(halving)), limits).price == 0.0
}

// The budget can't buy every piece its third setting, but the buffer stops them first.
test "bytes have no price if the buffer keeps equal bargains from using the budget" {
  buffer = Buffer { capacity: 101, initial: 101, bytes_per_second: 25 }
  count = each(100, 1000)
  found = plan(List.filled(count, piece(halving)), Limits { budget: 29 * count, buffer })
  expect not found.constraints.has(:budget)
  expect found.price == 0.0
}
