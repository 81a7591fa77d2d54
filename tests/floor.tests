// The floor on quality, mostly on calm and busy pieces of three settings.

import rate_allocator { Limits, replay }
import ./model { piece }

const calm = piece([(100, 30), (300, 28), (900, 27)])

const floored = Limits { budget: 10_000, min_quality: 1 }

test "a replay names the floor after the budget, and before the jump limit" {
  pieces = List.filled(3, calm)
  limits = Limits { ..floored, max_jump: 1 }
  expect replay(pieces, limits, [2, 1, 1]) is none
  expect replay(pieces, limits, [2, 0, 1]) == :under_floor(1)
  expect replay(pieces, Limits { ..limits, budget: 999 }, [2, 0, 1]) == :over_budget(1)
}
