// A valid plan that's being improved one piece at a time. A price leaves some bytes unspent, since
// settings come in steps and equal bargains are bought all together or not at all.

part proofs/draft

import ../../rate_allocator { Buffer, Limits, Piece, Setting }
import ../../report
import ../../rules
import ./bargains
import ./menu { Level, Menu, is_laid_out }
import ./pick_rules {
  agree, agree_at, anchor_at, differs, is_offer, is_picked, is_smooth, is_valid, level_at,
  max_jump_at, quality_at, size_at, spent_on, steady_since,
}
import ./price { Prices }

// Each sweep takes the changes that save this share of their piece's price, so that the bytes that
// are left go to the best ones first.
pub const sweep_shares = [0.99, 0.9, 0.75, 0.5, 0.25]

pub type Draft {
  pub readonly picks: List<Size>,
  bytes_left: Int,

  // The buffer's level before each piece, and what has to be left after it for the rest to play. A
  // change makes the later levels and the earlier reserves stale, and a sweep mends them as it
  // goes.
  levels: List<Level>,
  reserves: List<Size>,

  // The same for the hold: the piece that the quality before each one goes back to, and the anchor
  // of the first change beyond the next one.
  sinces: List<Size>,
  anchors: List<Int>,
}

// The limits that would be broken if one piece changed its setting.
pub data Obstacles { budget: Bool, buffer: Bool, jump: Bool, hold: Bool }

pub fn Draft.new(menu: Menu, take picks: List<Size>) -> Draft {
  proved require is_valid(menu, picks)
  claim result.is_whole(menu) and is_valid(menu, result.picks)

  Draft {
    bytes_left: menu.budget - menu.size_of(picks),
    levels: List.filled(picks.size, menu.initial),
    reserves: List.filled(picks.size, 0),
    sinces: List.filled(picks.size, 0),
    anchors: List.filled(picks.size, picks.size),
    picks,
  }
}

pub fn Draft.topped_up(menu: Menu, take picks: List<Size>, prices: Prices) -> Draft {
  proved require is_valid(menu, picks) and prices.fit(menu, price.top_rung)
  claim result.is_topped_up(menu)
  claim never panics

  var draft = Draft(menu, picks)
  draft.top_up(menu, prices.rungs)
  draft
}

// Spends what's left, until no one piece can change to a setting with less error, or to a smaller
// one with the same error.
pub fn Draft.top_up(edit self, menu: Menu, rungs: [Int]) {
  proved require @is_whole(menu) and is_valid(menu, @picks)
  proved require price.are_rungs(rungs, @picks.size, price.top_rung)
  claim @is_topped_up(menu)
  claim never panics
  claim terminates

  for share in sweep_shares { _ = @sweep(menu, rungs, share) }

  loop {
    decreases room_to_improve(menu, @picks)

    if not @sweep(menu, rungs, none) { return }
  }
}

// Makes every change that fits, and saves more than any `share` of its piece's price. Returns
// whether it made any.
fn Draft.sweep(edit self, menu: Menu, rungs: [Int], share: F64?) -> Bool {
  proved require @is_whole(menu) and is_valid(menu, @picks)
  proved require price.are_rungs(rungs, @picks.size, price.top_rung)
  claim @is_whole(menu) and is_valid(menu, @picks)
  claim if result {
    room_to_improve(menu, @picks) < room_to_improve(menu, old @picks)
  }

  claim if not result and share is none { @is_topped_up(menu) }
  claim never panics

  @mend_reserves(menu)
  var has_changed = false, piece = 0
  while piece < @picks.size {
    invariant 0 <= piece <= @picks.size and @is_ready_at(menu, piece)
    invariant room_to_improve(menu, @picks) <= room_to_improve(menu, old @picks) - Int(has_changed)
    invariant if not has_changed and share is none {
      every i in 0..piece { @is_stuck_at(menu, i) }
    }

    decreases (room_to_improve(menu, @picks), @picks.size - piece)

    threshold = if share is some(part) { part * price.at(rungs[piece]) } else { 0.0 }
    if @best_change(menu, piece, threshold) is some(pick) {
      @change(menu, piece, pick)
      has_changed = true

      // Step back, since this piece may have been holding its neighbor to the jump limit or the
      // hold.
      if piece > 0 {
        @step_back(menu, piece)
        piece -= 1
      }
    } else {
      @step_on(menu, piece)
      piece += 1
    }
  }

  prove every i in 0..@picks.size { size_at(menu, @picks, i) <= level_at(menu, @picks, i) } by {
    levels_are_right(self, menu, i)
  }

  prove every i in 0..@picks.size { pick_rules.keeps_hold(menu, @picks, i) } by {
    sinces_are_right(self, menu, i)
  }

  has_changed
}

fn Draft.mend_reserves(edit self, menu: Menu) {
  proved require @is_whole(menu) and is_valid(menu, @picks)
  claim @is_ready_at(menu, 0)
  claim never panics

  if @picks.is_empty() { return }
  for piece in reverse 1..@picks.size {
    invariant @reserves.size == @picks.size and @reserves[@picks.size - 1] == 0
    invariant are_reserves(menu, @picks, @reserves, piece - 1)
    invariant level_at(menu, @picks, piece - 1)
      >= size_at(menu, @picks, piece - 1) + @reserves[piece - 1]
    invariant @anchors.size == @picks.size and @anchors[@picks.size - 1] == @picks.size
    invariant are_anchors(menu, @picks, @anchors, piece - 1)
    invariant steady_since(menu, @picks, min(piece + 1, @picks.size)) <= @anchors[piece - 1]

    @mend_reserve_before(menu, piece)
  }
}

inline fn Draft.mend_reserve_before(edit self, menu: Menu, piece: Size) {
  needed = @reserves[piece] + menu.settings[@picks[piece]].size
  @reserves[piece - 1] = menu.reserve_for(piece - 1, needed)
  is_change = @differs_from(menu, piece + 1, menu.settings[@picks[piece]])
  @anchors[piece - 1] = if is_change { menu.seam(piece + 1).anchor } else { @anchors[piece] }
}

fn Draft.step_back(edit self, menu: Menu, piece: Size) {
  proved require 0 < piece < @picks.size and @is_ready_at(menu, piece)
  claim @is_ready_at(menu, piece - 1)

  @mend_reserve_before(menu, piece)
}

fn Draft.step_on(edit self, menu: Menu, piece: Size) {
  proved require piece < @picks.size and @is_ready_at(menu, piece)
  claim @is_ready_at(menu, piece + 1)
  claim every i in 0..=piece {
    if (old self).is_stuck_at(menu, i) { @is_stuck_at(menu, i) }
  }

  if piece + 1 < @picks.size {
    setting = menu.settings[@picks[piece]]
    @levels[piece + 1] = menu.refilled(piece, @levels[piece] - setting.size)
    @sinces[piece + 1] = if @differs_from(menu, piece - 1, setting) {
      piece
    } else {
      @sinces[piece]
    }
  }
}

fn Draft.change(edit self, menu: Menu, piece: Size, pick: Size) {
  proved require is_offer(menu, piece, pick)
    and is_picked(menu, @picks, piece)
    and @is_ready_at(menu, piece)
  proved require is_better(menu.settings[pick], menu.settings[@picks[piece]])
  proved require not @blocks(menu, piece, menu.settings[pick])
  claim @is_ready_at(menu, piece)
  claim room_to_improve(menu, @picks) < room_to_improve(menu, old @picks)

  proof spent_after_change(menu, @picks, piece, pick, @picks.size)
  proof fewer_are_better(menu.settings, menu.settings[pick], menu.settings[@picks[piece]])
  @bytes_left -= menu.settings[pick].size - menu.settings[@picks[piece]].size
  @picks[piece] = pick
}

fn is_better(other: Setting, current: Setting) -> Bool {
  other.error < current.error or (other.error == current.error and other.size < current.size)
}

fn Draft.best_change(self, menu: Menu, piece: Size, threshold: F64) -> Size? {
  proved require @is_whole(menu) and is_picked(menu, @picks, piece)
  claim if result is some(pick) {
    is_offer(menu, piece, pick)
      and is_better(menu.settings[pick], menu.settings[@picks[piece]])
      and not @blocks(menu, piece, menu.settings[pick])
  }

  claim if result is none and threshold == 0.0 { @is_stuck_at(menu, piece) }

  current = menu.settings[@picks[piece]]
  var best: Size? = none, best_saving = threshold
  for pick in menu.starts[piece]..menu.starts[piece + 1] {
    invariant if best is none and threshold == 0.0 {
      best_saving == 0.0 and every seen in menu.starts[piece]..pick {
        if menu.settings[seen].error < current.error { @blocks(menu, piece, menu.settings[seen]) }
      }
    }

    other = menu.settings[pick]
    if not is_better(other, current) { continue }
    blocked = @obstacles(menu, piece, other)
    if blocked.budget or blocked.buffer or blocked.jump or blocked.hold { continue }

    saving = bargains.saving_per_byte(current, other)
    if saving > best_saving { (best, best_saving) = (pick, saving) }
  }

  best
}

pub fn Draft.obstacles(self, menu: Menu, piece: Size, other: Setting) -> Obstacles {
  proved require @is_whole(menu) and piece < @picks.size
  claim result.budget == @overspends(menu, piece, other)
  claim result.buffer == @starves(piece, other)
  claim result.jump == @lurches(menu, piece, other)
  claim result.hold == @flickers(menu, piece, other)
  claim never panics

  Obstacles {
    budget: other.size - menu.settings[@picks[piece]].size > @bytes_left,
    buffer: @levels[piece] - other.size < @reserves[piece],
    jump: (piece > 0
        and not menu.seam(piece).spans(menu.settings[@picks[piece - 1]].quality, other.quality))
      or (piece + 1 < @picks.size
        and not menu.seam(piece + 1)
          .spans(other.quality, menu.settings[@picks[piece + 1]].quality)),
    hold: @breaks_hold(menu, piece, other),
  }
}

// Whether a change would come too soon at this piece, at the next one, or at the first after that.
inline fn Draft.breaks_hold(self, menu: Menu, piece: Size, other: Setting) -> Bool {
  var since = @sinces[piece]
  if @differs_from(menu, piece - 1, other) {
    if since > menu.seam(piece).anchor { return true }
    since = piece
  }

  if @differs_from(menu, piece + 1, other) {
    if since > menu.seam(piece + 1).anchor { return true }
    since = piece + 1
  }

  since > @anchors[piece]
}

// Whether there's such a piece, and it has another quality.
inline fn Draft.differs_from(self, menu: Menu, piece: Int, other: Setting) -> Bool {
  @picks.get(piece) is some(pick) and menu.settings[pick].quality != other.quality
}
