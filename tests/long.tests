// Long recordings whose least error is known, or that of a plan that's close to it.

import rate_allocator { Limits, Piece, plan }
import ./model { piece }

// Four calm pieces and four busy ones take turns. They have just over a million settings in all.
fn calm_and_busy() -> List<Piece> {
  List.filled_by(125_008, i => {
    scale = if i % 8 < 4 { 1 } else { 100 }
    piece(List.filled_by(8, level => (Size(1000 * (level + 1)), F32(scale * (128 >> level)))))
  })
}

test "a hold doesn't ruin a very long recording, or its price" {
  set_time_limit(120s)
  found = plan(calm_and_busy(), Limits { budget: 875_056_000, max_jump: 1, min_hold: 2000 })
  expect found.total_error <= 1.03 * 9_563_112.0
  expect 0.04 <= found.price <= 0.06
}

test "nor does a cut" {
  set_time_limit(120s)
  var pieces = calm_and_busy()
  pieces[62_504].cut = true
  expect plan(pieces, Limits { budget: 875_056_000, max_jump: 1 }).total_error <= 1.03 * 7_542_044.0
}
