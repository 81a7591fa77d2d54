// Contrived recordings that are hard on the planner.

import rate_allocator { Piece, Setting }

// For a jump limit of 1 and a link that delivers a byte each tick. There are two ways through each
// fork's three pieces. The steady one leaves the buffer as it was. The other saves a byte, but
// ends in a burst, so a buffer that was full is left low. Each fork is shorter than the last.
pub fn forks(count: Size) -> List<Piece> {
  var pieces = List<Piece>()
  for left in reverse 1..count + 1 {
    duration = 3 * left
    steady = Setting { quality: 2, size: duration, error: 1 }
    burst = Setting { quality: 0, size: 2 * duration - 1, error: 1 }
    pieces.push(Piece { duration, settings: [Setting { ..burst, size: 0 }, steady] })
    pieces.push(Piece { duration, settings: [burst, steady] })
    pieces.push(Piece { duration, settings: [Setting { ..steady, quality: 1 }] })
  }

  pieces
}

// For a jump limit of 1. The qualities run downhill, so a piece can only take its better setting
// once the next one has.
pub fn staircase(count: Size) -> List<Piece> {
  List.filled_by(count, i => Piece {
    duration: 1000,
    settings: [
      Setting { quality: i32(-i), size: 0, error: 1 },
      Setting { quality: i32(1 - i), size: 1, error: 0 },
    ],
  })
}
