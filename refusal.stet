// What it means for each of `plan`'s refusals to be deserved. These are only definitions.

import ./rate_allocator { Limits, Piece, PlanError, Setting }
import ./rules {
  hold_at, is_offered, keeps_floor, keeps_hold, keeps_jump, keeps_pin, meets_floor, total_size,
}

pub spec fn is_deserved(pieces: [Piece], limits: Limits, reason: PlanError) -> Bool {
  match reason {
    :no_settings(i) => i < pieces.size and pieces[i].settings.size == 0
    :error_not_finite(i) => i < pieces.size
      and any setting in pieces[i].settings { not setting.error.is_finite() }
    :pin_not_offered(i) =>
      i < pieces.size and pieces[i].pin is some(pin) and pin >= pieces[i].settings.size
    :buffer_overfilled => limits.buffer is some(buffer) and buffer.initial > buffer.capacity
    :too_large => largest_total(pieces, pieces.size) >= 1 << 56
    :floor_unavoidable(i) => i < pieces.size
      and not can_meet_floor(limits, pieces[i])
      and every j in 0..i { can_meet_floor(limits, pieces[j]) }
    :jump_unavoidable(i) => i < pieces.size
      and every choices: List<Size> { not is_smooth(pieces, limits, choices, i + 1) }
    :hold_unavoidable(i) => i < pieces.size
      and every choices: List<Size> { not is_steady(pieces, limits, choices, i + 1) }
    :starvation_unavoidable(i) => i < pieces.size
      and every choices: List<Size> { not plays(pieces, limits, choices, i + 1) }
    :budget_too_small(needed) => needed > limits.budget and every choices: List<Size> {
      if plays(pieces, limits, choices, pieces.size) {
        total_size(pieces, choices, pieces.size) >= needed
      }
    }
  }
}

pub spec fn is_well_formed(pieces: [Piece], limits: Limits) -> Bool {
  largest_total(pieces, pieces.size) < 1 << 56
    and (if limits.buffer is some(buffer) { buffer.initial <= buffer.capacity })
    and every piece in pieces {
      (piece.pin else 0) < piece.settings.size
        and every setting in piece.settings { setting.error.is_finite() }
    }
}

pub spec fn can_meet_floor(limits: Limits, piece: Piece) -> Bool {
  any setting in allowed(piece) { meets_floor(limits, setting) }
}

// The first `count` choices are offered, and keep the pins, the floor and the jump limit.
pub spec fn is_smooth(pieces: [Piece], limits: Limits, choices: [Size], count: Int) -> Bool {
  every i in 0..count {
    is_offered(pieces, choices, i)
      and keeps_pin(pieces, choices, i)
      and keeps_floor(pieces, limits, choices, i)
      and keeps_jump(pieces, limits, choices, i)
  }
}

// They keep the hold too.
pub spec fn is_steady(pieces: [Piece], limits: Limits, choices: [Size], count: Int) -> Bool {
  is_smooth(pieces, limits, choices, count)
    and every i in 0..count { keeps_hold(pieces, limits, choices, i) }
}

// The first `count` choices keep every rule but the budget.
pub spec fn plays(pieces: [Piece], limits: Limits, choices: [Size], count: Int) -> Bool {
  every i in 0..count { hold_at(pieces, limits, choices, i) }
}

// The most that the first `count` pieces can take if they keep their pins.
pub spec fn largest_total(pieces: [Piece], count: Int) -> Int {
  claim result >= 0

  if not (0 < count <= pieces.size) { return 0 }
  largest_total(pieces, count - 1) + largest_size(allowed(pieces[count - 1]))
}

// The settings that a piece's pin leaves it.
pub spec fn allowed(piece: Piece) -> [Setting] {
  if piece.pin is some(pin) and pin < piece.settings.size {
    piece.settings[pin..pin + 1]
  } else {
    piece.settings
  }
}

pub spec fn largest_size(settings: [Setting]) -> Int {
  claim result >= 0 and every setting in settings { setting.size <= result }
  claim result == 0 or any setting in settings { setting.size == result }

  last = settings.last() else return 0
  max(largest_size(settings[..settings.size - 1]), last.size)
}
