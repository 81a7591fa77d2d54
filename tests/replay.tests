import random
import rate_allocator { Buffer, Limits, Piece, Setting, Violation, replay }
import ./model { in_scenes, small_problem, with_floor }

// A piece of one second, whose settings have qualities 0, 1 and 2, and sizes 10, 20 and 30.
fn piece(pin: Size? = none) -> Piece {
  settings = List.filled_by(3, i => Setting { quality: i32(i), size: 10 * (i + 1), error: 0 })
  Piece { duration: 1000, settings, pin }
}

fn with_buffer(capacity: Size, initial: Size, bytes_per_second: Size) -> Limits {
  Limits { budget: 1000, buffer: Buffer { capacity, initial, bytes_per_second } }
}

test "each piece needs one offered setting" {
  limits = Limits { budget: 100 }
  expect replay([], limits, []) is none
  expect replay([piece()], limits, []) == :wrong_count
  expect replay([piece()], limits, [0, 0]) == :wrong_count
  expect replay([piece(), piece()], limits, [2, 3]) == :not_offered(1)
}

test "a pin has to be kept" {
  expect replay([piece(pin: 1)], Limits { budget: 100 }, [1]) is none
  expect replay([piece(pin: 1)], Limits { budget: 100 }, [2]) == :pin_ignored(0)
}

test "the budget may be spent to the last byte" {
  expect replay([piece(), piece()], Limits { budget: 50 }, [1, 2]) is none
  expect replay([piece(), piece()], Limits { budget: 49 }, [1, 2]) == :over_budget(1)
}

test "jumps are limited in both directions" {
  pieces = List.filled(3, piece())
  limits = Limits { budget: 100, max_jump: 1 }
  expect replay(pieces, limits, [2, 1, 0]) is none
  expect replay(pieces, limits, [0, 2, 2]) == :jump_too_large(1)
  expect replay(pieces, limits, [1, 2, 0]) == :jump_too_large(2)
}

test "quality has to hold on both sides of a change" {
  pieces = List.filled(5, piece())
  limits = Limits { budget: 10_000, max_jump: 1, min_hold: 2000 }
  expect replay(pieces, limits, [0, 0, 1, 1, 1]) is none
  expect replay(pieces, limits, [0, 1, 1, 1, 1]) == :hold_too_short(1)
  expect replay(pieces, limits, [0, 0, 0, 0, 1]) == :hold_too_short(4)
  expect replay(pieces, limits, [0, 0, 1, 2, 2]) == :hold_too_short(3)
  expect replay(pieces, limits, [0, 2, 2, 2, 2]) == :jump_too_large(1)
  expect replay(pieces, Limits { ..limits, min_hold: 0 }, [0, 1, 0, 1, 2]) is none
}

test "a cut lifts the jump limit and the hold, and starts the hold again" {
  pieces = List.filled_by(7, i => Piece { ..piece(), cut: i == 3 })
  limits = Limits { budget: 10_000, max_jump: 1, min_hold: 2000 }
  expect replay(pieces, limits, [0, 0, 0, 2, 2, 1, 1]) is none
  expect replay(pieces, limits, [0, 0, 1, 1, 1, 1, 1]) == :hold_too_short(2)
  expect replay(pieces, limits, [0, 0, 0, 0, 1, 1, 1]) == :hold_too_short(4)
}

test "replaying agrees with the model on the hold and cuts" {
  var rng = random.new(20)
  for _ in 0..500 {
    problem = in_scenes(small_problem(edit rng), edit rng, 5, 0.25)
    hold_alone = Limits { budget: 999, min_hold: problem.limits.min_hold }
    for choices in problem.all_choices(problem.pieces.size) {
      expect (replay(problem.pieces, problem.limits, choices) is none) == problem.is_valid(choices)
      expect replay(problem.pieces, hold_alone, choices)
        == problem.first_flicker(choices).map(i => Violation.hold_too_short(i))
    }
  }
}

test "no piece may be under the floor, and one may be right at it" {
  pieces = List.filled(3, Piece { ..piece(), cut: each(false, true) })
  limits = Limits { budget: 100, max_jump: 1, min_quality: 1 }
  expect replay(pieces, limits, [2, 1, 1]) is none
  expect replay(pieces, limits, [0, 1, 1]) == :under_floor(0)
  expect replay(pieces, limits, [1, 1, 0]) == :under_floor(2)
  expect replay([piece(pin: 0)], limits, [0]) == :under_floor(0)
}

test "replaying agrees with the model on the floor" {
  var rng = random.new(31)
  for _ in 0..500 {
    problem = with_floor(in_scenes(small_problem(edit rng), edit rng, 5, 0.25), edit rng)
    floor_alone = Limits { budget: 999, min_quality: problem.limits.min_quality }
    for choices in problem.all_choices(problem.pieces.size) {
      expect (replay(problem.pieces, problem.limits, choices) is none) == problem.is_valid(choices)
      lowest = problem.chosen(choices).find_where(setting => problem.is_under_floor(setting))
      expect replay(problem.pieces, floor_alone, choices)
        == lowest.map(i => Violation.under_floor(i))
    }
  }
}

test "a piece has to leave a byte in the buffer" {
  expect replay([piece(), piece()], with_buffer(100, 11, 10), [0, 0]) is none
  expect replay([piece(), piece()], with_buffer(100, 10, 99), [0, 0]) == :buffer_empty(0)
  expect replay([piece(), piece()], with_buffer(100, 11, 9), [0, 0]) == :buffer_empty(1)
}

test "a full buffer can't save up for later" {
  pieces = List.filled(4, piece())
  expect replay(pieces, with_buffer(41, 41, 20), [0, 0, 2, 2]) is none
  expect replay(pieces, with_buffer(40, 40, 20), [0, 0, 2, 2]) == :buffer_empty(3)
}

test "parts of a byte add up" {
  // The link delivers 9.5 bytes during each piece, so the buffer loses a byte every two pieces.
  pieces = List.filled(12, Piece { ..piece(), duration: 500 })
  expect replay(pieces, with_buffer(99, 17, 19), List.filled(12, 0)) is none
  expect replay(pieces, with_buffer(99, 16, 19), List.filled(12, 0)) == :buffer_empty(11)
}

test "a piece that breaks several rules is blamed for them in a fixed order" {
  pieces = [piece(), piece()]
  limits = Limits { ..with_buffer(11, 11, 10), budget: 10, max_jump: 1 }
  expect replay([piece(), piece(pin: 0)], limits, [0, 3]) == :not_offered(1)
  expect replay([piece(), piece(pin: 0)], limits, [0, 2]) == :pin_ignored(1)
  expect replay(pieces, limits, [0, 2]) == :over_budget(1)
  expect replay(pieces, Limits { ..limits, budget: 99 }, [0, 2]) == :jump_too_large(1)
  held = Limits { ..with_buffer(11, 11, 10), min_hold: 1001 }
  expect replay(pieces, held, [0, 2]) == :hold_too_short(1)
  expect replay(pieces, with_buffer(11, 11, 10), [0, 2]) == :buffer_empty(1)
}
