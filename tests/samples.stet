// Pieces that several files of tests use.

import rate_allocator { Buffer, Limits, Piece }
import ../demo/footage { looped }
import ./model { piece }

// Each step up takes ten more bytes, and halves the error.
pub const halving: List<(Size, F32)> = [(10, 160), (20, 80), (30, 40), (40, 20), (50, 10)]

// Quality 0 skips the piece. The others take one, two and three times its base size.
pub fn skippable(size: Size, weight: F32, skip_error: F32) -> Piece {
  piece([(0, skip_error), (size, 40 * weight), (2 * size, 20 * weight), (3 * size, 10 * weight)])
}

// Under `loop_limits` it can play without skips, but prices alone lead to one in each loop.
pub fn loop_of_seven(count: Size, skip_error: F32) -> List<Piece> {
  sizes: List<Size> = [300, 300, 600, 600, 400, 100, 300]
  looped(sizes.map(size => skippable(size, if size == 100 { 10 } else { 1 }, skip_error)), count)
}

pub fn loop_limits(count: Size) -> Limits {
  buffer = Buffer { capacity: 1000, initial: 1000, bytes_per_second: 500 }
  Limits { budget: 1000 * count, buffer, max_jump: 1 }
}
