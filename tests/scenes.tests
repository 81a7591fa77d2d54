// The hold and cuts, on pieces that all offer the same three settings.

import rate_allocator { Buffer, Limits, Piece, plan }
import ./model { piece }

const offers: List<(Size, F32)> = [(100, 90), (200, 40), (400, 10)]

// Each pair is a piece and the setting that it's pinned to.
fn recording(count: Size, pins: [(Size, Size)]) -> List<Piece> {
  var pieces = List.filled(count, piece(offers))
  for (i, pin) in pins { pieces[i].pin = pin }
  pieces
}

test "the least budget pays for holding a pin" {
  pieces = recording(5, [(4, 2)])
  expect plan(pieces, Limits { budget: 1099, min_hold: 2000 }) fails :budget_too_small(1100)
  expect plan(pieces, Limits { budget: 1100, min_hold: 2001 }) fails :budget_too_small(2000)

  found = plan(pieces, Limits { budget: 1100, min_hold: 2000 })
  expect found.choices == [0, 0, 0, 2, 2]
  expect found.constraints[3] == :raised_by_hold
}

test "the hold's refusal comes after the jump limit's, and a cut lifts both" {
  var pieces = recording(4, [(0, 0), (3, 1)])
  limits = Limits { budget: 10_000, min_hold: 3000 }
  expect plan(pieces, limits) fails :hold_unavoidable(3)
  expect plan(pieces, Limits { ..limits, max_jump: 0 }) fails :jump_unavoidable(3)

  pieces[3].cut = true
  expect plan(pieces, Limits { ..limits, max_jump: 0 }).choices == [0, 0, 0, 1]
}

test "holding a pin can starve the buffer" {
  buffer = Buffer { capacity: 500, initial: 500, bytes_per_second: 300 }
  limits = Limits { budget: 10_000, buffer, min_hold: 2000 }
  expect plan(recording(4, [(0, 2)]), limits) fails :starvation_unavoidable(1)
}
