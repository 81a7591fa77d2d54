// A valid plan that's being improved one piece at a time. A price leaves some bytes unspent, since
// settings come in steps and equal bargains are bought all together or not at all.

import ../rate_allocator { Buffer, Limits, Piece, Setting }
import ../report
import ../rules
import ./bargains
import ./menu { Level, Menu, is_laid_out }
import ./picks as model {
  agree, agree_at, is_offer, is_picked, is_smooth, is_valid, level_at, size_at, spent_on,
}
import ./price

// Each sweep takes the changes that save this share of their piece's price, so that the bytes that
// are left go to the best ones first.
pub const sweep_shares = [0.99, 0.9, 0.75, 0.5, 0.25]

pub type Draft {
  pub readonly picks: List<Size>,
  bytes_left: Int,

  // The buffer's level before each piece, and what has to be left after it for the rest to play. A
  // change makes the later levels and the earlier reserves stale, and a sweep mends them as it
  // goes.
  levels: List<Level>,
  reserves: List<Size>,
}

// The limits that would be broken if one piece changed its setting.
pub data Obstacles { budget: Bool, buffer: Bool, jump: Bool }

// The picks keep to the jump limit and the budget, and the count of bytes is right.
pub spec fn Draft.is_whole(self, menu: Menu) -> Bool {
  count = menu.piece_count()
  @picks.size == count
    and @levels.size == count
    and @reserves.size == count
    and is_smooth(menu, @picks, count)
    and 0 <= @bytes_left
    and @bytes_left == menu.budget - spent_on(menu, @picks, count)
    and (count == 0 or (@levels[0] == menu.initial and @reserves[count - 1] == 0))
}

// The first `count` pieces play, and the levels that they lead to are right.
spec fn are_levels(menu: Menu, picks: [Size], levels: [Level], count: Int) -> Bool {
  every i in 0..min(count, min(levels.size, menu.piece_count())) {
    left = levels[i] - size_at(menu, picks, i)
    left >= 0
      and (i + 1 == levels.size or levels[i + 1] == min(left + menu.refills[i], menu.capacity))
  }
}

// The reserves from piece `first` on are right, and the buffer can hold them.
spec fn are_reserves(menu: Menu, picks: [Size], reserves: [Size], first: Int) -> Bool {
  every i in max(first, 0) + 1..min(reserves.size, menu.piece_count()) {
    needed = reserves[i] + size_at(menu, picks, i)
    needed <= menu.capacity and reserves[i - 1] == max(needed - menu.refills[i - 1], 0)
  }
}

// The plan is valid, and nothing that a sweep reads at this piece is stale.
spec fn Draft.is_ready_at(self, menu: Menu, piece: Int) -> Bool {
  @is_whole(menu)
    and are_levels(menu, @picks, @levels, piece)
    and are_reserves(menu, @picks, @reserves, piece)
    and if 0 <= piece < @picks.size {
      @levels[piece] >= size_at(menu, @picks, piece) + @reserves[piece]
    }
}

// Something blocks each of the piece's settings that have less error.
pub spec fn Draft.is_stuck_at(self, menu: Menu, piece: Int) -> Bool {
  is_picked(menu, @picks, piece) and every pick in menu.starts[piece]..menu.starts[piece + 1] {
    if menu.settings[pick].error < menu.settings[@picks[piece]].error {
      @blocks(menu, piece, menu.settings[pick])
    }
  }
}

pub spec fn Draft.is_topped_up(self, menu: Menu) -> Bool {
  @is_whole(menu)
    and is_valid(menu, @picks)
    and are_levels(menu, @picks, @levels, @picks.size)
    and are_reserves(menu, @picks, @reserves, 0)
    and every piece in 0..@picks.size { @is_stuck_at(menu, piece) }
}

pub fn Draft.new(menu: Menu, take picks: List<Size>) -> Draft {
  proved require is_valid(menu, picks)
  claim result.is_whole(menu) and is_valid(menu, result.picks)

  Draft {
    bytes_left: menu.budget - menu.size_of(picks),
    levels: List.filled(picks.size, menu.initial),
    reserves: List.filled(picks.size, 0),
    picks,
  }
}

// Spends what's left, until no one piece can change to a setting with less error, or to a smaller
// one with the same error.
pub fn Draft.top_up(edit self, menu: Menu, rungs: [Int]) {
  proved require @is_whole(menu) and is_valid(menu, @picks)
  proved require price.are_rungs(rungs, @picks.size, price.top_rung)
  claim @is_topped_up(menu)
  claim never panics except [bargains.saving_was_rounded_away]
  claim terminates

  for share in sweep_shares { _ = @sweep(menu, rungs, share) }

  loop {
    decreases room_to_improve(menu, @picks)

    if not @sweep(menu, rungs, none) { return }
  }
}

// Makes every change that fits, and saves more than any `share` of its piece's price. Returns
// whether it made any.
fn Draft.sweep(edit self, menu: Menu, rungs: [Int], share: F64?) -> Bool {
  proved require @is_whole(menu) and is_valid(menu, @picks)
  proved require price.are_rungs(rungs, @picks.size, price.top_rung)
  claim @is_whole(menu) and is_valid(menu, @picks)
  claim if result {
    room_to_improve(menu, @picks) < room_to_improve(menu, old @picks)
  }

  claim if not result and share is none { @is_topped_up(menu) }
  claim never panics except [bargains.saving_was_rounded_away]

  @mend_reserves(menu)
  var has_changed = false, piece = 0
  while piece < @picks.size {
    invariant 0 <= piece <= @picks.size and @is_ready_at(menu, piece)
    invariant room_to_improve(menu, @picks) <= room_to_improve(menu, old @picks) - Int(has_changed)
    invariant if not has_changed and share is none {
      every i in 0..piece { @is_stuck_at(menu, i) }
    }

    decreases (room_to_improve(menu, @picks), @picks.size - piece)

    threshold = if share is some(part) { part * price.at(rungs[piece]) } else { 0.0 }
    if @best_change(menu, piece, threshold) is some(pick) {
      @change(menu, piece, pick)
      has_changed = true

      // Step back, since this piece may have been holding its neighbor to the jump limit.
      if piece > 0 {
        @step_back(menu, piece)
        piece -= 1
      }
    } else {
      @step_on(menu, piece)
      piece += 1
    }
  }

  prove every i in 0..@picks.size { size_at(menu, @picks, i) <= level_at(menu, @picks, i) } by {
    levels_are_right(self, menu, i)
  }

  has_changed
}

fn Draft.mend_reserves(edit self, menu: Menu) {
  proved require @is_whole(menu) and is_valid(menu, @picks)
  claim @is_ready_at(menu, 0)
  claim never panics

  if @picks.is_empty() { return }
  for piece in reverse 1..@picks.size {
    invariant @reserves.size == @picks.size and @reserves[@picks.size - 1] == 0
    invariant are_reserves(menu, @picks, @reserves, piece - 1)
    invariant level_at(menu, @picks, piece - 1)
      >= size_at(menu, @picks, piece - 1) + @reserves[piece - 1]

    @mend_reserve_before(menu, piece)
  }
}

inline fn Draft.mend_reserve_before(edit self, menu: Menu, piece: Size) {
  needed = @reserves[piece] + menu.settings[@picks[piece]].size
  @reserves[piece - 1] = menu.reserve_for(piece - 1, needed)
}

fn Draft.step_back(edit self, menu: Menu, piece: Size) {
  proved require 0 < piece < @picks.size and @is_ready_at(menu, piece)
  claim @is_ready_at(menu, piece - 1)

  @mend_reserve_before(menu, piece)
}

fn Draft.step_on(edit self, menu: Menu, piece: Size) {
  proved require piece < @picks.size and @is_ready_at(menu, piece)
  claim @is_ready_at(menu, piece + 1)
  claim every i in 0..=piece {
    if (old self).is_stuck_at(menu, i) { @is_stuck_at(menu, i) }
  }

  if piece + 1 < @picks.size {
    @levels[piece + 1] = menu.refilled(piece, @levels[piece] - menu.settings[@picks[piece]].size)
  }
}

fn Draft.change(edit self, menu: Menu, piece: Size, pick: Size) {
  proved require is_offer(menu, piece, pick)
    and is_picked(menu, @picks, piece)
    and @is_ready_at(menu, piece)
  proved require is_better(menu.settings[pick], menu.settings[@picks[piece]])
  proved require not @blocks(menu, piece, menu.settings[pick])
  claim @is_ready_at(menu, piece)
  claim room_to_improve(menu, @picks) < room_to_improve(menu, old @picks)

  proof spent_after_change(menu, @picks, piece, pick, @picks.size)
  proof fewer_are_better(menu.settings, menu.settings[pick], menu.settings[@picks[piece]])
  @bytes_left -= menu.settings[pick].size - menu.settings[@picks[piece]].size
  @picks[piece] = pick
}

fn is_better(other: Setting, current: Setting) -> Bool {
  other.error < current.error or (other.error == current.error and other.size < current.size)
}

fn Draft.best_change(self, menu: Menu, piece: Size, threshold: F64) -> Size? {
  proved require @is_whole(menu) and is_picked(menu, @picks, piece)
  claim if result is some(pick) {
    is_offer(menu, piece, pick)
      and is_better(menu.settings[pick], menu.settings[@picks[piece]])
      and not @blocks(menu, piece, menu.settings[pick])
  }

  claim if result is none and threshold == 0.0 { @is_stuck_at(menu, piece) }

  current = menu.settings[@picks[piece]]
  var best: Size? = none, best_saving = threshold
  for pick in menu.starts[piece]..menu.starts[piece + 1] {
    invariant if best is none and threshold == 0.0 {
      best_saving == 0.0 and every seen in menu.starts[piece]..pick {
        if menu.settings[seen].error < current.error { @blocks(menu, piece, menu.settings[seen]) }
      }
    }

    other = menu.settings[pick]
    if not is_better(other, current) { continue }
    blocked = @obstacles(menu, piece, other)
    if blocked.budget or blocked.buffer or blocked.jump { continue }

    saving = bargains.saving_per_byte(current, other)
    if saving > best_saving { (best, best_saving) = (pick, saving) }
  }

  best
}

pub fn Draft.obstacles(self, menu: Menu, piece: Size, other: Setting) -> Obstacles {
  proved require @is_whole(menu) and piece < @picks.size
  claim result.budget == @overspends(menu, piece, other)
  claim result.buffer == @starves(piece, other)
  claim result.jump == @lurches(menu, piece, other)
  claim never panics

  Obstacles {
    budget: other.size - menu.settings[@picks[piece]].size > @bytes_left,
    buffer: @levels[piece] - other.size < @reserves[piece],
    jump: (piece > 0 and not menu.can_follow(menu.settings[@picks[piece - 1]], other))
      or (piece + 1 < @picks.size and not menu.can_follow(other, menu.settings[@picks[piece + 1]])),
  }
}

pub spec fn Draft.overspends(self, menu: Menu, piece: Int, other: Setting) -> Bool {
  other.size - size_at(menu, @picks, piece) > @bytes_left
}

pub spec fn Draft.starves(self, piece: Int, other: Setting) -> Bool {
  0 <= piece < min(@levels.size, @reserves.size) and @levels[piece] - other.size < @reserves[piece]
}

pub spec fn Draft.lurches(self, menu: Menu, piece: Int, other: Setting) -> Bool {
  (piece > 0 and (model.quality_at(menu, @picks, piece - 1) - other.quality).abs() > menu.max_jump)
    or (piece + 1 < @picks.size
      and (model.quality_at(menu, @picks, piece + 1) - other.quality).abs() > menu.max_jump)
}

pub spec fn Draft.blocks(self, menu: Menu, piece: Int, other: Setting) -> Bool {
  @overspends(menu, piece, other) or @starves(piece, other) or @lurches(menu, piece, other)
}

// Every change lowers this, so a top-up comes to an end.
spec fn room_to_improve(menu: Menu, picks: [Size]) -> Int {
  claim result >= 0

  picks.sum(pick => if pick < menu.settings.size {
    count_better(menu.settings, menu.settings[pick])
  } else {
    0
  })
}

spec fn count_better(settings: [Setting], current: Setting) -> Int {
  claim result >= 0

  last = settings.last() else return 0
  count_better(settings[..settings.size - 1], current) + Int(is_better(last, current))
}

proof fn fewer_are_better(settings: [Setting], chosen: Setting, current: Setting) {
  require is_better(chosen, current)
  claim count_better(settings, chosen) + Int(settings.has(chosen))
    <= count_better(settings, current)

  if settings.size > 0 {
    fewer_are_better(settings[..settings.size - 1], chosen, current)
  }
}

proof fn spent_after_change(menu: Menu, picks: [Size], piece: Int, pick: Size, count: Int) {
  require is_picked(menu, picks, piece), is_offer(menu, piece, pick)
  claim spent_on(menu, picks.with_item_at(piece, pick), count)
    == spent_on(menu, picks, count)
      + if piece < count { menu.settings[pick].size - size_at(menu, picks, piece) } else { 0 }

  if count > 0 { spent_after_change(menu, picks, piece, pick, count - 1) }
}

proof fn levels_are_right(draft: Draft, menu: Menu, piece: Int) {
  require draft.is_whole(menu), 0 <= piece < draft.picks.size
  require are_levels(menu, draft.picks, draft.levels, draft.picks.size)
  claim draft.levels[piece] == level_at(menu, draft.picks, piece)

  if piece > 0 { levels_are_right(draft, menu, piece - 1) }
}

// If the draft says that a pick would starve, there's a buffer, and it would have too little.
pub proof fn starving_is_real(
  draft: Draft,
  menu: Menu,
  pieces: [Piece],
  limits: Limits,
  choices: [Size],
  i: Int,
  pick: Int,
) {
  require menu.stands_for(pieces, limits), draft.is_topped_up(menu)
  require agree(menu, draft.picks, pieces, choices, pieces.size)
  require is_offer(menu, i, pick), draft.starves(i, menu.settings[pick])

  spec extra = menu.settings[pick].size - rules.size(pieces, choices, i)
  claim limits.buffer is some(buffer)
    and rules.level_before(pieces, buffer, choices, i) - extra
      <= report.needed(pieces, buffer, choices, i)

  levels_are_right(draft, menu, i)
  model.rules_agree(menu, draft.picks, pieces, limits, choices, i)
  if limits.buffer is some(buffer) {
    reserves_are_right(draft, menu, pieces, limits, buffer, choices, i)
  } else {
    model.no_total_overflows(menu, draft.picks, i)
    reserves_are_bounded(draft, menu, i)
  }
}

proof fn reserves_are_right(
  draft: Draft,
  menu: Menu,
  pieces: [Piece],
  limits: Limits,
  buffer: Buffer,
  choices: [Size],
  i: Int,
) {
  require menu.stands_for(pieces, limits), limits.buffer == buffer, 0 <= i < pieces.size
  require draft.is_whole(menu), are_reserves(menu, draft.picks, draft.reserves, 0)
  require agree(menu, draft.picks, pieces, choices, pieces.size)
  claim draft.reserves[i] + rules.size(pieces, choices, i)
    == report.needed(pieces, buffer, choices, i)
  decreases pieces.size - i

  if i + 1 < pieces.size {
    reserves_are_right(draft, menu, pieces, limits, buffer, choices, i + 1)
  }
}

proof fn reserves_are_bounded(draft: Draft, menu: Menu, i: Int) {
  require draft.is_whole(menu),
    are_reserves(menu, draft.picks, draft.reserves, 0),
    0 <= i < menu.piece_count()
  claim menu.ceilings[i + 1] + draft.reserves[i] < 1 << 56
  decreases menu.piece_count() - i

  if i + 1 < menu.piece_count() { reserves_are_bounded(draft, menu, i + 1) }
}
