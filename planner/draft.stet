// A valid plan that's being improved one piece at a time. A price leaves some bytes unspent, since
// settings come in steps and equal bargains are bought all together or not at all.

import ../rate_allocator { Setting }
import ./bargains
import ./menu { Menu }
import ./price

// Each sweep takes the changes that save this share of their piece's price, so that the bytes that
// are left go to the best ones first.
pub const sweep_shares = [0.99, 0.9, 0.75, 0.5, 0.25]

pub type Draft {
  pub readonly picks: List<Size>,
  bytes_left: Int,

  // The buffer's level before each piece, and what has to be left after it for the rest to play. A
  // change makes the later levels and the earlier reserves stale, and a sweep mends them as it
  // goes.
  levels: List<Int>,
  reserves: List<Int>,
}

// The limits that would be broken if one piece changed its setting.
pub data Obstacles { budget: Bool, buffer: Bool, jump: Bool }

pub fn Draft.new(menu: Menu, take picks: List<Size>) -> Draft {
  Draft {
    bytes_left: menu.budget - menu.size_of(picks),
    levels: List.filled(picks.size, menu.initial),
    reserves: List.filled(picks.size, 0),
    picks,
  }
}

// Spends what's left, until no one piece can change to a setting with less error, or to a smaller
// one with the same error.
pub fn Draft.top_up(edit self, menu: Menu, rungs: [Int]) {
  for share in sweep_shares { _ = @sweep(menu, piece => share * price.at(rungs[piece])) }
  while @sweep(menu, _ => 0.0) {}
}

// Makes every change that fits and saves at least `threshold` per byte. Returns whether it made
// any.
fn Draft.sweep(edit self, menu: Menu, threshold: fn(Size) -> F64) -> Bool {
  for piece in reverse 1..@picks.size { @mend_reserve_before(menu, piece) }

  var has_changed = false, piece = 0
  while piece < @picks.size {
    size = menu.settings[@picks[piece]].size
    if @best_change(menu, piece, threshold(piece)) is some(pick) {
      @picks[piece] = pick
      @bytes_left -= menu.settings[pick].size - size
      has_changed = true

      // Step back, since this piece may have been holding its neighbor to the jump limit.
      if piece > 0 {
        @mend_reserve_before(menu, piece)
        piece -= 1
      }
    } else {
      if piece + 1 < @picks.size {
        @levels[piece + 1] = menu.refilled(piece, @levels[piece] - size)
      }

      piece += 1
    }
  }

  has_changed
}

fn Draft.mend_reserve_before(edit self, menu: Menu, piece: Size) {
  needed = @reserves[piece] + menu.settings[@picks[piece]].size
  @reserves[piece - 1] = menu.reserve_for(piece - 1, needed)
}

fn Draft.best_change(self, menu: Menu, piece: Size, threshold: F64) -> Size? {
  current = menu.settings[@picks[piece]]
  var best: Size? = none, best_saving = threshold
  for pick in menu.starts[piece]..menu.starts[piece + 1] {
    other = menu.settings[pick]
    if (other.error, other.size) >= (current.error, current.size) { continue }
    blocked = @obstacles(menu, piece, other)
    if blocked.budget or blocked.buffer or blocked.jump { continue }

    saving = bargains.saving_per_byte(current, other)
    if saving > best_saving { (best, best_saving) = (pick, saving) }
  }

  best
}

pub fn Draft.obstacles(self, menu: Menu, piece: Size, other: Setting) -> Obstacles {
  Obstacles {
    budget: other.size - menu.settings[@picks[piece]].size > @bytes_left,
    buffer: @levels[piece] - other.size < @reserves[piece],
    jump: (piece > 0 and not menu.can_follow(menu.settings[@picks[piece - 1]], other))
      or (piece + 1 < @picks.size and not menu.can_follow(other, menu.settings[@picks[piece + 1]])),
  }
}
