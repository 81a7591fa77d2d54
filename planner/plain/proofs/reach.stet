// What the search and the walk keep true, and the lemmas that their proofs use.

part of reach

// The states of the picks from `first` up to `end`.
spec fn Reach.states_of(self, first: Int, end: Int) -> [State] {
  if 0 <= first <= end < @starts.size { @states[@starts[first]..@starts[end]] } else { [] }
}

// The states that a pick can follow.
spec fn Reach.sources(self, menu: Menu, piece: Int, pick: Int) -> [State] {
  if piece == 0 or not is_offer(menu, piece, pick) {
    return [State { level: menu.initial, spent: 0 }]
  }

  (start, end) = Window.around(menu.offers(piece - 1), menu.settings[pick].quality, menu.max_jump)
  @states_of(menu.starts[piece - 1] + start, menu.starts[piece - 1] + end)
}

spec fn refill_before(menu: Menu, piece: Int) -> Int { menu.refills.get(piece - 1) else 0 }

// The pick's states are the best that its sources lead to.
spec fn Reach.is_right_at(self, menu: Menu, piece: Int, pick: Int, is_complete: Bool) -> Bool {
  is_offer(menu, piece, pick)
    and is_step(
      @sources(menu, piece, pick),
      refill_before(menu, piece),
      menu.capacity,
      menu.settings[pick].size,
      @states_of(pick, pick + 1),
      is_complete,
    )
}

// So are those of every pick that has been added.
spec fn Reach.is_right(self, menu: Menu, is_complete: Bool) -> Bool {
  every piece in 0..menu.piece_count() {
    every pick in menu.starts[piece]..menu.starts[piece + 1] {
      if pick + 1 < @starts.size { @is_right_at(menu, piece, pick, is_complete) }
    }
  }
}

// A walk back from the last piece will find a valid plan.
pub spec fn Reach.has_plan(self, menu: Menu) -> Bool {
  menu.is_plain()
    and @fits(menu)
    and @is_right(menu, false)
    and @leads_to(menu, menu.piece_count(), Ending.of(menu))
}

// The pick that a state belongs to, which is no earlier than `pick`.
spec fn Reach.owner_of(self, state: Int, pick: Int) -> Int {
  require 0 <= pick < @starts.size, @starts[pick] <= state < @states.size
  claim pick <= result < @starts.size - 1 and @starts[result] <= state < @starts[result + 1]
  decreases @starts.size - pick

  if state < @starts[pick + 1] { pick } else { @owner_of(state, pick + 1) }
}

// Every start that plays ends in a state that was kept, or a worse one.
proof fn no_start_is_missed(
  reach: Reach,
  menu: Menu,
  picks: [Size],
  piece: Int,
  is_complete: Bool,
) {
  require 0 <= piece < menu.piece_count(), menu.starts[piece + 1] < reach.starts.size
  require menu.is_plain(), reach.is_right(menu, is_complete), plays(menu, picks, piece + 1)
  claim is_picked(menu, picks, piece)
    and covers(
      reach.states_of(picks[piece], picks[piece] + 1),
      level_at(menu, picks, piece) - menu.settings[picks[piece]].size,
      spent_on(menu, picks, piece + 1),
      is_complete,
    )

  pick = picks[piece]

  if piece > 0 {
    no_start_is_missed(reach, menu, picks, piece - 1, is_complete)
  }

  prove reach.is_right_at(menu, piece, pick, is_complete)
}

spec fn Reach.extends(self, earlier: Reach) -> Bool {
  earlier.starts.is_prefix_of(@starts) and earlier.states.is_prefix_of(@states)
}

proof fn sources_stay(earlier: Reach, reach: Reach, menu: Menu, piece: Int, pick: Int) {
  require reach.extends(earlier),
    is_offer(menu, piece, pick),
    menu.starts[piece] < earlier.starts.size
  claim reach.sources(menu, piece, pick) == earlier.sources(menu, piece, pick)
}

// Adding a pick's best states keeps the whole right.
proof fn pick_is_right(
  earlier: Reach,
  reach: Reach,
  menu: Menu,
  piece: Int,
  entering: [State],
  kept_all: Bool,
  is_complete: Bool,
) {
  spec pick = earlier.starts.size - 1

  require reach.extends(earlier), reach.starts.size == pick + 2, is_offer(menu, piece, pick)
  require keeps_the_best(
    earlier.sources(menu, piece, pick),
    refill_before(menu, piece),
    menu.capacity,
    entering,
    kept_all,
  )
  require front.takes_out(entering, menu.settings[pick].size, reach.states_of(pick, pick + 1))
  require kept_all or not is_complete

  claim if earlier.is_right(menu, is_complete) { reach.is_right(menu, is_complete) }

  sources_stay(earlier, reach, menu, piece, pick)
  front.make_a_step(
    earlier.sources(menu, piece, pick),
    refill_before(menu, piece),
    menu.capacity,
    entering,
    menu.settings[pick].size,
    reach.states_of(pick, pick + 1),
    is_complete,
  )
  prove every i in 0..menu.piece_count() {
    every other in menu.starts[i]..menu.starts[i + 1] {
      if other < pick and earlier.is_right_at(menu, i, other, is_complete) {
        reach.is_right_at(menu, i, other, is_complete)
      }
    }
  }
}

// Some state of this pick can go on to the ending.
spec fn Reach.can_precede(self, menu: Menu, piece: Int, pick: Int, ending: Ending) -> Bool {
  is_offer(menu, piece, pick)
    and (if ending.quality is some(next) {
      (Int(next) - menu.settings[pick].quality).abs() <= menu.max_jump
    })
    and covers(
      @states_of(pick, pick + 1),
      max(ending.needed - menu.refills[piece], 0),
      ending.bytes_left,
      true,
    )
}

// Some start of `count` pieces can.
spec fn Reach.leads_to(self, menu: Menu, count: Int, ending: Ending) -> Bool {
  if not (0 < count <= menu.piece_count()) {
    return ending.bytes_left >= 0 and (menu.piece_count() == 0 or ending.needed <= menu.initial)
  }

  any pick in menu.starts[count - 1]..menu.starts[count] {
    @can_precede(menu, count - 1, pick, ending)
  }
}

// `own` is the ending that has piece i at this pick, and then goes on to `next`.
spec fn is_link(menu: Menu, i: Int, pick: Int, own: Ending, next: Ending) -> Bool {
  is_offer(menu, i, pick)
    and own.bytes_left == next.bytes_left - menu.settings[pick].size
    and own.needed == max(next.needed - menu.refills[i], 0) + menu.settings[pick].size
    and own.needed <= menu.capacity
    and own.quality == menu.settings[pick].quality
    and if next.quality is some(quality) {
      (Int(quality) - menu.settings[pick].quality).abs() <= menu.max_jump
    }
}

// Every state comes from one of the piece before, so a walk never gets stuck.
proof fn walk_goes_on(reach: Reach, menu: Menu, piece: Int, pick: Int, own: Ending, next: Ending) {
  require reach.fits(menu), reach.is_right(menu, false), reach.can_precede(menu, piece, pick, next)
  require own.bytes_left == next.bytes_left - menu.settings[pick].size
  require own.needed == max(next.needed - menu.refills[piece], 0) + menu.settings[pick].size
  require own.quality == menu.settings[pick].quality
  claim reach.leads_to(menu, piece, own) and own.needed <= menu.capacity

  sources = reach.sources(menu, piece, pick)
  reserve = own.needed - refill_before(menu, piece)
  prove covers(sources, reserve, own.bytes_left, true) and own.needed <= menu.capacity
  if piece > 0
      and sources.find_where(state => state.level >= reserve and state.spent <= own.bytes_left)
        is some(k) {
    quality = menu.settings[pick].quality
    first = menu.starts[piece - 1] + Window.around(menu.offers(piece - 1), quality, menu.max_jump).0
    owner = reach.owner_of(reach.starts[first] + k, first)
    prove reach.is_right_at(menu, piece - 1, owner, false)
  }
}

// Picks that link the start of the recording to an ending keep to the limits.
proof fn links_play(menu: Menu, picks: [Size], endings: [Ending], count: Int) {
  require menu.is_plain(), 0 <= count <= picks.size, picks.size < endings.size
  require every i in 0..picks.size { is_link(menu, i, picks[i], endings[i], endings[i + 1]) }
  require endings[0].needed <= menu.initial, endings[0].bytes_left >= 0
  claim plays(menu, picks, count)
  claim level_at(menu, picks, count) >= min(endings[count].needed, menu.capacity)
  claim spent_on(menu, picks, count) <= endings[count].bytes_left

  if count > 0 { links_play(menu, picks, endings, count - 1) }
}
