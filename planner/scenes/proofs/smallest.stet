// What the search for the smallest plan keeps true, and the lemmas that its proofs use.

part of smallest

spec fn Entry.after(self, menu: Menu, first: Int, end: Int) -> State? {
  played(menu, @quality, @state, first, end)
}

// `later` is what the entries of piece `first` come to as piece `end` starts.
spec fn are_played(menu: Menu, column: [Entry], first: Int, end: Int, later: [Entry]) -> Bool {
  (every entry in later {
    any source in column {
      source.quality == entry.quality and source.after(menu, first, end) == entry.state
    }
  })
    and every source in column {
      if source.after(menu, first, end) is some(state) { later.has(Entry { ..source, state }) }
    }
}

// Some entry of this quality has at least this level. If the column is complete, it has also spent
// no more.
spec fn covers(column: [Entry], quality: Int, level: Int, spent: Int, is_complete: Bool) -> Bool {
  any entry in column {
    entry.quality == quality
      and entry.state.level >= level
      and (not is_complete or entry.state.spent <= spent)
  }
}

spec fn is_fed(seam: Seam, stayed: [Entry], held: [Entry], entry: Entry) -> Bool {
  stayed.has(entry) or any source in held {
    seam.spans(source.quality, entry.quality) and source.state == entry.state
  }
}

// The column covers all that may go on at this quality.
spec fn takes_in(
  seam: Seam,
  stayed: [Entry],
  held: [Entry],
  quality: i32,
  column: [Entry],
  is_complete: Bool,
) -> Bool {
  (every source in stayed {
    if source.quality == quality {
      covers(column, quality, source.state.level, source.state.spent, is_complete)
    }
  })
    and every source in held {
      if seam.spans(source.quality, quality) {
        covers(column, quality, source.state.level, source.state.spent, is_complete)
      }
    }
}

// The column is the best that those of the piece before and of the anchor lead to.
spec fn is_column(
  menu: Menu,
  piece: Int,
  before: [Entry],
  anchored: [Entry],
  column: [Entry],
  is_complete: Bool,
) -> Bool {
  opaque

  if not (0 < piece < menu.piece_count()) { return false }
  seam = menu.seam(piece)
  (every entry in column {
    (any source in before {
      source.quality == entry.quality and source.after(menu, piece - 1, piece) == entry.state
    })
      or any source in anchored {
        seam.spans(source.quality, entry.quality)
          and source.after(menu, seam.anchor, piece) == entry.state
      }
  })
    and every pick in menu.starts[piece]..menu.starts[piece + 1] {
      quality = menu.settings[pick].quality
      (every source in before {
        if source.quality == quality and source.after(menu, piece - 1, piece) is some(state) {
          covers(column, quality, state.level, state.spent, is_complete)
        }
      })
        and every source in anchored {
          if seam.spans(source.quality, quality)
              and source.after(menu, seam.anchor, piece) is some(state) {
            covers(column, quality, state.level, state.spent, is_complete)
          }
        }
    }
}

// The first column has the start for each quality, and the others follow from it.
spec fn are_columns(menu: Menu, columns: [List<Entry>], is_complete: Bool) -> Bool {
  0 < columns.size <= menu.piece_count()
    and (every entry in columns[0] { entry.state == State { level: menu.initial, spent: 0 } })
    and (every pick in menu.starts[0]..menu.starts[1] {
      any entry in columns[0] { entry.quality == menu.settings[pick].quality }
    })
    and every piece in 1..columns.size {
      is_column(
        menu,
        piece,
        columns[piece - 1],
        columns[max(anchor_at(menu, piece), 0)],
        columns[piece],
        is_complete,
      )
    }
}

proof fn column_is_right(
  menu: Menu,
  columns: [List<Entry>],
  stayed: [Entry],
  held: [Entry],
  column: [Entry],
  is_complete: Bool,
) {
  spec piece = columns.size
  spec anchor = anchor_at(menu, piece)

  require 0 < piece < menu.piece_count()
  require are_played(menu, columns[piece - 1], piece - 1, piece, stayed)
  require are_played(menu, columns[max(anchor, 0)], anchor, piece, held)
  require every entry in column { is_fed(menu.seam(piece), stayed, held, entry) }
  require every pick in menu.starts[piece]..menu.starts[piece + 1] {
    takes_in(menu.seam(piece), stayed, held, menu.settings[pick].quality, column, is_complete)
  }

  claim is_column(menu, piece, columns[piece - 1], columns[max(anchor, 0)], column, is_complete)
}

proof fn playing_is_bounded(menu: Menu, entry: Entry, first: Int, end: Int) {
  require 0 <= first <= end <= menu.piece_count()
  claim if entry.after(menu, first, end) is some(state) {
    state.spent - entry.state.spent <= menu.ceilings[end] - menu.ceilings[first]
  }

  if first < end { playing_is_bounded(menu, entry, first, end - 1) }
}

// So no total is too large to keep.
proof fn entries_are_bounded(menu: Menu, columns: [List<Entry>], piece: Int, is_complete: Bool) {
  require are_columns(menu, columns, is_complete), 0 <= piece < columns.size
  claim every entry in columns[piece] { entry.state.spent <= menu.ceilings[piece] }
  decreases piece

  if piece > 0 {
    anchor = max(anchor_at(menu, piece), 0)
    entries_are_bounded(menu, columns, piece - 1, is_complete)
    entries_are_bounded(menu, columns, anchor, is_complete)
    prove is_column(menu, piece, columns[piece - 1], columns[anchor], columns[piece], is_complete)
    prove every source in columns[piece - 1] {
      if source.after(menu, piece - 1, piece) is some(state) { state.spent <= menu.ceilings[piece] }
    } by {
      playing_is_bounded(menu, source, piece - 1, piece)
    }
  }
}

// Where some picks keep one quality, an entry that starts as full as they do gets through too, and
// spends no more.
proof fn entry_keeps_up(menu: Menu, picks: [Size], entry: Entry, first: Int, end: Int) {
  require 0 <= first < end <= menu.piece_count(), plays(menu, picks, end)
  require steady_since(menu, picks, end) <= first, entry.quality == quality_at(menu, picks, first)
  require entry.state.level >= level_at(menu, picks, first),
    entry.state.spent <= menu.ceilings[first]
  claim entry.quality == quality_at(menu, picks, end - 1)
  claim entry.after(menu, first, end) is some(state)
    and state.level >= level_at(menu, picks, end)
    and state.spent - entry.state.spent <= spent_on(menu, picks, end) - spent_on(menu, picks, first)

  playing_is_bounded(menu, entry, first, end - 1)
  if first < end - 1 { entry_keeps_up(menu, picks, entry, first, end - 1) }
}

// The column has an entry that does as well as the picks do from `first` up to `end`.
spec fn keeps_up(
  menu: Menu,
  picks: [Size],
  column: [Entry],
  first: Int,
  end: Int,
  is_complete: Bool,
) -> Bool {
  any entry in column {
    entry.quality == quality_at(menu, picks, end - 1)
      and entry.after(menu, first, end) is some(state)
      and state.level >= level_at(menu, picks, end)
      and (not is_complete or state.spent <= spent_on(menu, picks, end))
  }
}

proof fn column_keeps_up(
  menu: Menu,
  columns: [List<Entry>],
  picks: [Size],
  first: Int,
  end: Int,
  is_complete: Bool,
) {
  require are_columns(menu, columns, is_complete), 0 <= first < end <= columns.size
  require plays(menu, picks, end), steady_since(menu, picks, end) <= first
  require covers(
    columns[first],
    quality_at(menu, picks, first),
    level_at(menu, picks, first),
    spent_on(menu, picks, first),
    is_complete,
  )
  claim keeps_up(menu, picks, columns[first], first, end, is_complete)

  entries_are_bounded(menu, columns, first, is_complete)
  if columns[first].find_where(entry => {
    entry.quality == quality_at(menu, picks, first)
      and entry.state.level >= level_at(menu, picks, first)
      and (not is_complete or entry.state.spent <= spent_on(menu, picks, first))
  }) is some(k) {
    entry_keeps_up(menu, picks, columns[first][k], first, end)
  }
}

// Every start that plays passes through an entry that was kept, or a worse one.
proof fn no_start_is_missed(
  menu: Menu,
  columns: [List<Entry>],
  picks: [Size],
  piece: Int,
  is_complete: Bool,
) {
  require are_columns(menu, columns, is_complete), 0 <= piece < columns.size
  require plays(menu, picks, piece + 1)
  claim covers(
    columns[piece],
    quality_at(menu, picks, piece),
    level_at(menu, picks, piece),
    spent_on(menu, picks, piece),
    is_complete,
  )

  prove is_picked(menu, picks, piece) and pick_rules.keeps_hold(menu, picks, piece)

  if piece > 0 {
    anchor = anchor_at(menu, piece)
    first = if pick_rules.differs(menu, picks, piece) { anchor } else { piece - 1 }
    no_start_is_missed(menu, columns, picks, first, is_complete)
    column_keeps_up(menu, columns, picks, first, piece, is_complete)
    prove is_column(
      menu,
      piece,
      columns[piece - 1],
      columns[max(anchor, 0)],
      columns[piece],
      is_complete,
    )
  }
}

proof fn no_end_is_missed(
  menu: Menu,
  columns: [List<Entry>],
  picks: [Size],
  piece: Int,
  is_complete: Bool,
) {
  require are_columns(menu, columns, is_complete), 0 <= piece < columns.size
  require plays(menu, picks, piece + 1)
  claim keeps_up(menu, picks, columns[piece], piece, piece + 1, is_complete)

  no_start_is_missed(menu, columns, picks, piece, is_complete)
  column_keeps_up(menu, columns, picks, piece, piece + 1, is_complete)
}

spec fn Origin.comes_from(self, menu: Menu, source: Origin) -> Bool {
  source.piece < @piece
    and source.entry.after(menu, source.piece, @piece) == @entry.state
    and (source.entry.quality == @entry.quality
      or (source.piece == anchor_at(menu, @piece)
        and (Int(source.entry.quality) - @entry.quality).abs() <= max_jump_at(menu, @piece)))
}

// Piece i is reached from the origin `own`, and the piece before it from `earlier`.
spec fn is_link(menu: Menu, i: Int, pick: Size, earlier: Origin, own: Origin) -> Bool {
  own.piece <= i < menu.piece_count()
    and pick_of(menu, i, own.entry.quality) == pick
    and own.entry.after(menu, own.piece, i + 1) is not none
    and if own.piece < i {
      earlier == own
    } else if i > 0 {
      own.comes_from(menu, earlier)
    } else {
      own.entry.state == State { level: menu.initial, spent: 0 }
    }
}

// Picks that are linked to the start keep to the limits, and pass through just the states that the
// search said.
proof fn links_play(menu: Menu, picks: [Size], origins: [Origin], count: Int) {
  require 0 < count <= picks.size, picks.size < origins.size
  require every i in 0..picks.size { is_link(menu, i, picks[i], origins[i], origins[i + 1]) }

  spec own = origins[count]
  claim plays(menu, picks, count)
  claim own.entry.quality == quality_at(menu, picks, count - 1)
    and steady_since(menu, picks, count) <= own.piece
  claim own.entry.after(menu, own.piece, count) is some(state)
    and state.level == level_at(menu, picks, count)
    and state.spent == spent_on(menu, picks, count)

  prove is_link(menu, count - 1, picks[count - 1], origins[count - 1], origins[count])
  if count > 1 { links_play(menu, picks, origins, count - 1) }
}
