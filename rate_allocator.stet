// Picks one quality level for each piece of a recording, so that the whole fits a budget, playback
// never starves and quality doesn't lurch.

pub module

import ./rules

// One way to encode a piece, as you measured it. Its size is in bytes. Its error may be in any unit
// that can be added up over the pieces. Its quality level is only used to measure jumps.
pub data Setting { quality: i32, size: Size, error: F32 }

// A piece plays for `duration` ticks. Its settings may be in any order. To force one of them on it,
// set `pin` to that setting's index.
pub data Piece { duration: Size, settings: List<Setting>, pin: Size? = none }

pub type TickRate = Size where it > 0

// A player's buffer, which holds `initial` bytes when playback starts. Each piece is taken out
// whole as it starts to play, and has to leave at least one byte behind. Bytes arrive at a steady
// rate, except that the link pauses while the buffer is full.
pub data Buffer {
  capacity: Size,
  initial: Size,
  bytes_per_second: Size,
  ticks_per_second: TickRate = 1000,
}

// The budget is in bytes. `max_jump` is the most that two neighbors' quality levels may differ by.
pub data Limits { budget: Size, buffer: Buffer? = none, max_jump: Size? = none }

// A rule that some choices break. The number is the index of the piece that breaks it.
pub type Violation =
  | wrong_count
  | not_offered(Size)
  | pin_ignored(Size)
  | over_budget(Size)
  | jump_too_large(Size)
  | buffer_empty(Size)

// Plays the recording with setting `choices[i]` for piece i, and returns the first rule that this
// breaks, if any. Use it on a plan that you've edited or made some other way.
pub fn replay(pieces: [Piece], limits: Limits, choices: [Size]) -> Violation? {
  claim (result is none) == rules.all_hold(pieces, limits, choices)

  rules.first_violation(pieces, limits, choices)
}
