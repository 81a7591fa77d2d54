// Long recordings whose least error is known, or that of a plan that's close to it.

import rate_allocator { Limits, Piece, plan }
import ../demo/footage { footage }
import ./model { piece }

// Four calm pieces and four busy ones take turns. They have just over a million settings in all.
fn calm_and_busy() -> List<Piece> {
  List.filled_by(125_008, i => {
    scale = if i % 8 < 4 { 1 } else { 100 }
    piece(List.filled_by(8, level => (Size(1000 * (level + 1)), F32(scale * (128 >> level)))))
  })
}

test "a hold doesn't ruin a very long recording, or its price" {
  set_time_limit(120s)
  found = plan(calm_and_busy(), Limits { budget: 875_056_000, max_jump: 1, min_hold: 2000 })
  expect found.total_error <= 1.03 * 9_563_112.0
  expect 0.04 <= found.price <= 0.06
}

test "a cut doesn't ruin a very long recording" {
  set_time_limit(120s)
  var pieces = calm_and_busy()
  pieces[62_504].cut = true
  expect plan(pieces, Limits { budget: 875_056_000, max_jump: 1 }).total_error <= 1.03 * 7_542_044.0
}

// Each level has twice the size and half the error of the one below.
fn scene(size: Size, error: F32) -> List<Piece> {
  still = piece(List.filled_by(4, level => (Size(size << level), error / F32(1 << level))))
  [Piece { ..still, cut: true }] + List.filled(2399, still)
}

test "three long scenes of one quality each use up the budget" {
  pieces = scene(5000, 576) + scene(2000, 64) + scene(9000, 384)
  found = plan(pieces, Limits { budget: 187_200_000, max_jump: 0 })
  expect found.choices == List.filled_by(7200, i => Size([3, 0, 2][i / 2400]))
  expect found.total_size == 187_200_000 and found.total_error == 556_800.0
}

test "three scenes of footage get the best of their 512 choices" {
  var pieces = footage(2, 7200, 8, 8000.0, 0.05)
  (pieces[2400].cut, pieces[4800].cut) = (true, true)
  found = plan(pieces, Limits { budget: 36_000 * 7200, max_jump: 0 })
  expect found.choices == List.filled_by(7200, i => Size([4, 3, 3][i / 2400]))
}
