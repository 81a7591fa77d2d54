// The hold and cuts, on pieces that all offer the same three settings.

import rate_allocator { Buffer, Limits, Piece, plan }
import ../demo/footage { footage, with_twins }
import ./model { piece }

const offers: List<(Size, F32)> = [(100, 90), (200, 40), (400, 10)]

// Each pair is a piece and the setting that it's pinned to.
fn recording(count: Size, pins: [(Size, Size)]) -> List<Piece> {
  var pieces = List.filled(count, piece(offers))
  for (i, pin) in pins { pieces[i].pin = pin }
  pieces
}

test "a pin's quality is held, and the hold is blamed" {
  pieces = recording(6, [(2, 0)])
  found = plan(pieces, Limits { budget: 10_000, min_hold: 3000 })
  expect found.choices == [0, 0, 0, 2, 2, 2]
  expect found.total_size == 1500 and found.total_error == 300.0
  expect found.constraints
    == [:hold, :hold, :pinned, :nothing_better, :nothing_better, :nothing_better]
  expect plan(pieces, Limits { budget: 10_000, min_hold: 0 }).choices == [2, 2, 0, 2, 2, 2]
}

test "the hold is in ticks, however long the pieces are" {
  var pieces = recording(4, [(0, 0)])
  for i, duration in [3000, 500, 500, 1000] { pieces[i].duration = duration }
  found = plan(pieces, Limits { budget: 10_000, max_jump: 1, min_hold: 2000 })
  expect found.choices == [0, 1, 1, 1]
}

test "a quality that only a piece of no duration has doesn't last the hold" {
  var pieces = recording(3, [(0, 0), (1, 1), (2, 2)])
  for i, duration in [2000, 0, 2000] { pieces[i].duration = duration }
  limits = Limits { budget: 10_000, min_hold: 2000 }
  expect plan(pieces, limits) fails :hold_unavoidable(2)

  pieces[2].pin = 1
  found = plan(pieces, limits)
  expect found.choices == [0, 1, 1] and found.total_size == 500 and found.total_error == 170.0
}

test "quality is free to change at a cut" {
  var pieces = recording(4, [(0, 0)])
  pieces[2].cut = true
  found = plan(pieces, Limits { budget: 10_000, max_jump: 0, min_hold: each(0, 5000) })
  expect found.choices == [0, 0, 2, 2]
}

test "neither the jump limit nor the hold is blamed for a neighbor across a cut" {
  var pieces = recording(3, [(0, 0), (2, 0)])
  (pieces[1].cut, pieces[2].cut) = (true, true)
  found = plan(pieces, Limits { budget: 400, max_jump: 0, min_hold: each(0, 5000) })
  expect found.choices == [0, 1, 0]
  expect found.constraints[1] == :budget
}

test "moving between two settings of one quality isn't a change" {
  var pieces = recording(3, [(0, 0), (2, 0)])
  pieces[1].settings[2].quality = 0
  expect plan(pieces, Limits { budget: 10_000, min_hold: 5000 }).choices == [0, 2, 0]
}

test "a jump limit of 0 leaves a choice between two settings of one quality" {
  pieces = with_twins(recording(3, []))
  short = plan(pieces, Limits { budget: 1199, max_jump: 0 })
  expect short.choices == [1, 1, 1] and short.total_size == 600 and short.total_error == 120.0

  enough = plan(pieces, Limits { budget: 1200, max_jump: 0 })
  expect enough.choices == [2, 2, 2] and enough.total_error == 30.0
}

test "a hold of 0, or a cut that lifts no limit, changes nothing" {
  pieces = footage(1, each(50, 2000), 6, 6.0, 0.3)
  buffer = Buffer { capacity: 200, initial: 200, bytes_per_second: 25 }
  limits = Limits { budget: 20 * pieces.size, buffer, max_jump: each(none, some(1)) }

  var marked = copy pieces
  for i, edit piece in marked {
    piece.cut = i == 0 or (limits.max_jump is none and i % 9 == 0)
  }

  expect plan(marked, Limits { ..limits, min_hold: 0 }) == plan(pieces, limits)
}

test "a recording that's long enough for lanes is still free to change at a cut" {
  var pieces = recording(1000, [(0, 0)])
  cut = each(1, 500, 999)
  pieces[cut].cut = true
  found = plan(pieces, Limits { budget: 1_000_000, max_jump: 0 })
  expect found.choices == List.filled_by(1000, i => if i < cut { 0 } else { 2 })
}

test "the least budget pays for holding a pin" {
  pieces = recording(5, [(4, 2)])
  expect plan(pieces, Limits { budget: 1099, min_hold: 2000 }) fails :budget_too_small(1100)
  expect plan(pieces, Limits { budget: 1100, min_hold: 2001 }) fails :budget_too_small(2000)

  found = plan(pieces, Limits { budget: 1100, min_hold: 2000 })
  expect found.choices == [0, 0, 0, 2, 2]
  expect found.constraints[3] == :raised_by_hold
}

test "the hold's refusal comes after the jump limit's, and a cut lifts both" {
  var pieces = recording(4, [(0, 0), (3, 1)])
  limits = Limits { budget: 10_000, min_hold: 3000 }
  expect plan(pieces, limits) fails :hold_unavoidable(3)
  expect plan(pieces, Limits { ..limits, max_jump: 0 }) fails :jump_unavoidable(3)

  pieces[3].cut = true
  expect plan(pieces, Limits { ..limits, max_jump: 0 }).choices == [0, 0, 0, 1]
}

test "holding a pin can starve the buffer" {
  buffer = Buffer { capacity: 500, initial: 500, bytes_per_second: 300 }
  limits = Limits { budget: 10_000, buffer, min_hold: 2000 }
  var pieces = recording(4, [(0, 2)])
  expect plan(pieces, limits) fails :starvation_unavoidable(1)

  pieces[1].cut = true
  expect plan(pieces, limits).choices == [2, 1, 1, 1]
}
