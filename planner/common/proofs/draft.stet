// What a draft keeps true as it changes, and the lemmas that its proofs use.

part of draft

// The picks keep to the jump limit and the budget, and the count of bytes is right.
pub spec fn Draft.is_whole(self, menu: Menu) -> Bool {
  count = menu.piece_count()
  @picks.size == count
    and @levels.size == count
    and @reserves.size == count
    and @sinces.size == count
    and @anchors.size == count
    and is_smooth(menu, @picks, count)
    and 0 <= @bytes_left
    and @bytes_left == menu.budget - spent_on(menu, @picks, count)
    and (count == 0 or (@levels[0] == menu.initial and @reserves[count - 1] == 0))
    and (count == 0 or (@sinces[0] == 0 and @anchors[count - 1] == count))
}

// The first `count` pieces play, and the levels that they lead to are right.
spec fn are_levels(menu: Menu, picks: [Size], levels: [Level], count: Int) -> Bool {
  every i in 0..min(count, min(levels.size, menu.piece_count())) {
    left = levels[i] - size_at(menu, picks, i)
    left >= 0
      and (i + 1 == levels.size or levels[i + 1] == min(left + menu.refills[i], menu.capacity))
  }
}

// The reserves from piece `first` on are right, and the buffer can hold them.
spec fn are_reserves(menu: Menu, picks: [Size], reserves: [Size], first: Int) -> Bool {
  every i in max(first, 0) + 1..min(reserves.size, menu.piece_count()) {
    needed = reserves[i] + size_at(menu, picks, i)
    needed <= menu.capacity and reserves[i - 1] == max(needed - menu.refills[i - 1], 0)
  }
}

// The first `count` pieces keep the hold, and what they lead to is right.
spec fn are_sinces(menu: Menu, picks: [Size], sinces: [Size], count: Int) -> Bool {
  every i in 0..min(count, sinces.size) {
    (if differs(menu, picks, i) { sinces[i] <= anchor_at(menu, i) })
      and (i + 1 == sinces.size
        or sinces[i + 1] == if differs(menu, picks, i) { i } else { sinces[i] })
  }
}

// The anchors from piece `first` on are right, and no change among them comes too late for the
// next.
spec fn are_anchors(menu: Menu, picks: [Size], anchors: [Int], first: Int) -> Bool {
  every i in max(first, 0) + 1..anchors.size {
    if i + 1 < anchors.size and differs(menu, picks, i + 1) {
      anchors[i - 1] == anchor_at(menu, i + 1) and i + 1 <= anchors[i]
    } else {
      anchors[i - 1] == anchors[i]
    }
  }
}

// The plan is valid, and nothing that a sweep reads at this piece is stale.
spec fn Draft.is_ready_at(self, menu: Menu, piece: Int) -> Bool {
  @is_whole(menu)
    and are_levels(menu, @picks, @levels, piece)
    and are_reserves(menu, @picks, @reserves, piece)
    and are_sinces(menu, @picks, @sinces, piece)
    and are_anchors(menu, @picks, @anchors, piece)
    and if is_picked(menu, @picks, piece) {
      @levels[piece] >= size_at(menu, @picks, piece) + @reserves[piece]
        and not @flickers(menu, piece, menu.settings[@picks[piece]])
    }
}

// Something blocks each of the piece's settings that have less error.
pub spec fn Draft.is_stuck_at(self, menu: Menu, piece: Int) -> Bool {
  is_picked(menu, @picks, piece) and every pick in menu.starts[piece]..menu.starts[piece + 1] {
    if menu.settings[pick].error < menu.settings[@picks[piece]].error {
      @blocks(menu, piece, menu.settings[pick])
    }
  }
}

pub spec fn Draft.is_topped_up(self, menu: Menu) -> Bool {
  @is_whole(menu)
    and is_valid(menu, @picks)
    and are_levels(menu, @picks, @levels, @picks.size)
    and are_reserves(menu, @picks, @reserves, 0)
    and are_sinces(menu, @picks, @sinces, @picks.size)
    and are_anchors(menu, @picks, @anchors, 0)
    and every piece in 0..@picks.size { @is_stuck_at(menu, piece) }
}

pub spec fn Draft.overspends(self, menu: Menu, piece: Int, other: Setting) -> Bool {
  other.size - size_at(menu, @picks, piece) > @bytes_left
}

pub spec fn Draft.starves(self, piece: Int, other: Setting) -> Bool {
  0 <= piece < min(@levels.size, @reserves.size) and @levels[piece] - other.size < @reserves[piece]
}

pub spec fn Draft.lurches(self, menu: Menu, piece: Int, other: Setting) -> Bool {
  (piece > 0
      and (quality_at(menu, @picks, piece - 1) - other.quality).abs() > max_jump_at(menu, piece))
    or (piece + 1 < @picks.size
      and (quality_at(menu, @picks, piece + 1) - other.quality).abs()
        > max_jump_at(menu, piece + 1))
}

pub spec fn Draft.flickers(self, menu: Menu, piece: Int, other: Setting) -> Bool {
  if not (0 <= piece < min(@sinces.size, @anchors.size)) { return false }
  starts = piece > 0 and quality_at(menu, @picks, piece - 1) != other.quality
  ends = piece + 1 < @picks.size and quality_at(menu, @picks, piece + 1) != other.quality
  since = if starts { piece } else { @sinces[piece] }
  (starts and @sinces[piece] > anchor_at(menu, piece))
    or (ends and since > anchor_at(menu, piece + 1))
    or (if ends { piece + 1 } else { since }) > @anchors[piece]
}

pub spec fn Draft.blocks(self, menu: Menu, piece: Int, other: Setting) -> Bool {
  @overspends(menu, piece, other)
    or @starves(piece, other)
    or @lurches(menu, piece, other)
    or @flickers(menu, piece, other)
}

// Every change lowers this, so a top-up comes to an end.
spec fn room_to_improve(menu: Menu, picks: [Size]) -> Int {
  claim result >= 0

  picks.sum(pick => if pick < menu.settings.size {
    count_better(menu.settings, menu.settings[pick])
  } else {
    0
  })
}

spec fn count_better(settings: [Setting], current: Setting) -> Int {
  claim result >= 0

  last = settings.last() else return 0
  count_better(settings[..settings.size - 1], current) + Int(is_better(last, current))
}

proof fn fewer_are_better(settings: [Setting], chosen: Setting, current: Setting) {
  require is_better(chosen, current)
  claim count_better(settings, chosen) + Int(settings.has(chosen))
    <= count_better(settings, current)

  if settings.size > 0 {
    fewer_are_better(settings[..settings.size - 1], chosen, current)
  }
}

proof fn spent_after_change(menu: Menu, picks: [Size], piece: Int, pick: Size, count: Int) {
  require is_picked(menu, picks, piece), is_offer(menu, piece, pick)
  claim spent_on(menu, picks.with_item_at(piece, pick), count)
    == spent_on(menu, picks, count)
      + if piece < count { menu.settings[pick].size - size_at(menu, picks, piece) } else { 0 }

  if count > 0 { spent_after_change(menu, picks, piece, pick, count - 1) }
}

proof fn levels_are_right(draft: Draft, menu: Menu, piece: Int) {
  require draft.is_whole(menu), 0 <= piece < draft.picks.size
  require are_levels(menu, draft.picks, draft.levels, draft.picks.size)
  claim draft.levels[piece] == level_at(menu, draft.picks, piece)

  if piece > 0 { levels_are_right(draft, menu, piece - 1) }
}

proof fn sinces_are_right(draft: Draft, menu: Menu, piece: Int) {
  require draft.is_whole(menu), 0 <= piece < draft.picks.size
  require are_sinces(menu, draft.picks, draft.sinces, draft.picks.size)
  claim draft.sinces[piece] == steady_since(menu, draft.picks, piece)

  if piece > 0 { sinces_are_right(draft, menu, piece - 1) }
}

// If the draft says that a pick would break the hold, it would.
pub proof fn flickering_is_real(
  draft: Draft,
  menu: Menu,
  pieces: [Piece],
  limits: Limits,
  choices: [Size],
  i: Int,
  pick: Size,
  other: Size,
) {
  require menu.stands_for(pieces, limits), draft.is_topped_up(menu)
  require agree(menu, draft.picks, pieces, choices, pieces.size)
  require is_offer(menu, i, pick), draft.flickers(menu, i, menu.settings[pick])
  require pieces[i].pin is none, other < pieces[i].settings.size
  require pieces[i].settings[other] == menu.settings[pick]
  claim report.flickers(pieces, limits, choices.with_item_at(i, other))

  (picks, changed) = (draft.picks.with_item_at(i, pick), choices.with_item_at(i, other))
  sinces_are_right(draft, menu, i)
  earlier_since_stays(menu, draft.picks, i, pick, i)
  if pick_rules.keeps_hold(menu, picks, i)
      and (i + 1 == picks.size or pick_rules.keeps_hold(menu, picks, i + 1)) {
    late_change_flickers(draft, menu, picks, i)
  }

  prove every j in 1..picks.size {
    pick_rules.keeps_hold(menu, picks, j) == rules.keeps_hold(pieces, limits, changed, j)
  } by {
    pick_rules.seam_agrees(menu, picks, pieces, limits, changed, j)
  }
}

proof fn earlier_since_stays(menu: Menu, picks: [Size], i: Int, pick: Size, count: Int) {
  require 0 <= count <= i < picks.size
  claim steady_since(menu, picks.with_item_at(i, pick), count) == steady_since(menu, picks, count)

  if count > 0 { earlier_since_stays(menu, picks, i, pick, count - 1) }
}

// Picks that are the draft's after some piece break the hold, if their quality goes back less far
// than that piece's anchor.
proof fn late_change_flickers(draft: Draft, menu: Menu, picks: [Size], piece: Int) {
  require draft.is_whole(menu), are_anchors(menu, draft.picks, draft.anchors, 0)
  require picks.size == draft.picks.size, 0 <= piece < picks.size
  require every j in piece + 1..picks.size { picks[j] == draft.picks[j] }
  require steady_since(menu, picks, min(piece + 2, picks.size)) > draft.anchors[piece]
  claim any j in 1..picks.size { not pick_rules.keeps_hold(menu, picks, j) }
  decreases picks.size - piece

  if piece + 2 < picks.size and differs(menu, draft.picks, piece + 2) {
    // This is the change whose anchor it is.
    prove not pick_rules.keeps_hold(menu, picks, piece + 2)
  } else if piece + 1 < picks.size {
    late_change_flickers(draft, menu, picks, piece + 1)
  }
}

// If the draft says that a pick would starve, there's a buffer, and it would have too little.
pub proof fn starving_is_real(
  draft: Draft,
  menu: Menu,
  pieces: [Piece],
  limits: Limits,
  choices: [Size],
  i: Int,
  pick: Int,
) {
  require menu.stands_for(pieces, limits), draft.is_topped_up(menu)
  require agree(menu, draft.picks, pieces, choices, pieces.size)
  require is_offer(menu, i, pick), draft.starves(i, menu.settings[pick])

  spec extra = menu.settings[pick].size - rules.size(pieces, choices, i)
  claim limits.buffer is some(buffer)
    and rules.level_before(pieces, buffer, choices, i) - extra
      <= report.needed(pieces, buffer, choices, i)

  levels_are_right(draft, menu, i)
  pick_rules.rules_agree(menu, draft.picks, pieces, limits, choices, i)
  if limits.buffer is some(buffer) {
    reserves_are_right(draft, menu, pieces, limits, buffer, choices, i)
  } else {
    pick_rules.no_total_overflows(menu, draft.picks, i)
    reserves_are_bounded(draft, menu, i)
  }
}

proof fn reserves_are_right(
  draft: Draft,
  menu: Menu,
  pieces: [Piece],
  limits: Limits,
  buffer: Buffer,
  choices: [Size],
  i: Int,
) {
  require menu.stands_for(pieces, limits), limits.buffer == buffer, 0 <= i < pieces.size
  require draft.is_whole(menu), are_reserves(menu, draft.picks, draft.reserves, 0)
  require agree(menu, draft.picks, pieces, choices, pieces.size)
  claim draft.reserves[i] + rules.size(pieces, choices, i)
    == report.needed(pieces, buffer, choices, i)
  decreases pieces.size - i

  if i + 1 < pieces.size {
    reserves_are_right(draft, menu, pieces, limits, buffer, choices, i + 1)
  }
}

proof fn reserves_are_bounded(draft: Draft, menu: Menu, i: Int) {
  require draft.is_whole(menu),
    are_reserves(menu, draft.picks, draft.reserves, 0),
    0 <= i < menu.piece_count()
  claim menu.ceilings[i + 1] + draft.reserves[i] < 1 << 56
  decreases menu.piece_count() - i

  if i + 1 < menu.piece_count() { reserves_are_bounded(draft, menu, i + 1) }
}
