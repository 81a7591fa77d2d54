// What the table of legs keeps true as it's filled, and the lemmas that its proofs use.

part of legs

// The pieces from `first` up to `end`, each at its smallest setting of a quality.
spec fn span_of(menu: Menu, quality: i32, first: Int, end: Int) -> Span? {
  if not (0 <= first < end <= menu.piece_count()) { return none }
  pick = try pick_of(menu, end - 1, quality)
  last = Span.of(menu.settings[pick].size, menu.refills[end - 1], menu.capacity)
  if end == first + 1 { last } else { (try span_of(menu, quality, first, end - 1)).then(last) }
}

spec fn stands_for(leg: Leg?, menu: Menu, quality: i32, first: Int, end: Int) -> Bool {
  leg?.span == span_of(menu, quality, first, end) and (leg?.quality else quality) == quality
}

spec fn are_true(menu: Menu, piece: Int, legs: [Leg]) -> Bool {
  every leg in legs {
    span_of(menu, leg.quality, anchor_at(menu, piece), piece) == leg.span
  }
}

// If a leg of this quality could play, it's among them.
spec fn has_leg(menu: Menu, piece: Int, legs: [Leg], quality: i32) -> Bool {
  if span_of(menu, quality, anchor_at(menu, piece), piece) is not none {
    any leg in legs { leg.quality == quality }
  }
}

// No leg is false, and the first `count` pieces lack none.
spec fn are_right_up_to(menu: Menu, table: [List<Leg>], count: Int) -> Bool {
  every piece in 0..table.size {
    are_true(menu, piece, table[piece]) and every quality: i32 {
      piece >= count or has_leg(menu, piece, table[piece], quality)
    }
  }
}

// The table has only had true legs added.
spec fn only_gains(menu: Menu, earlier: [List<Leg>], table: [List<Leg>]) -> Bool {
  earlier.size == table.size and every piece in 0..table.size {
    (if are_true(menu, piece, earlier[piece]) { are_true(menu, piece, table[piece]) })
      and every quality: i32 {
        if has_leg(menu, piece, earlier[piece], quality) {
          has_leg(menu, piece, table[piece], quality)
        }
      }
  }
}

spec fn joined(first: Span?, second: Span?) -> Span? { (try first).then(try second) }

proof fn spans_join(menu: Menu, quality: i32, first: Int, middle: Int, end: Int) {
  require end <= menu.piece_count()
  claim if 0 <= first < middle < end {
    span_of(menu, quality, first, end)
      == joined(span_of(menu, quality, first, middle), span_of(menu, quality, middle, end))
  }

  if 0 <= first < middle < end - 1 { spans_join(menu, quality, first, middle, end - 1) }
}

proof fn span_plays(menu: Menu, quality: i32, state: State, first: Int, end: Int) {
  require first < end
  claim span_of(menu, quality, first, end)?.after(state) == played(menu, quality, state, first, end)
  decreases end - first

  if first < end - 1 { span_plays(menu, quality, state, first, end - 1) }
}

proof fn every_piece_offers(menu: Menu, quality: i32, first: Int, end: Int, piece: Int) {
  require 0 <= piece, first <= piece < end, span_of(menu, quality, first, end) is not none
  claim pick_of(menu, piece, quality) is not none

  if piece < end - 1 { every_piece_offers(menu, quality, first, end - 1, piece) }
}

// A leg can only be of a quality that the pivot offers.
proof fn no_leg_is_missed(menu: Menu, piece: Int, legs: [Leg], pivot: Int, qualities: [i32]) {
  require anchor_at(menu, piece) <= pivot, 0 <= pivot < piece < menu.piece_count()
  require every pick in menu.starts[pivot]..menu.starts[pivot + 1] {
    qualities.has(menu.settings[pick].quality)
  }

  require every j in 0..qualities.size { has_leg(menu, piece, legs, qualities[j]) }
  claim every quality: i32 { has_leg(menu, piece, legs, quality) }

  prove every quality: i32 { has_leg(menu, piece, legs, quality) } by {
    if span_of(menu, quality, anchor_at(menu, piece), piece) is not none {
      every_piece_offers(menu, quality, anchor_at(menu, piece), piece, pivot)
    }
  }
}
