// A leg is the pieces from a seam's anchor up to the seam, all at one quality. A plan may only
// change quality at the end of one. With every leg summed up in a span, a search takes no longer
// for a long hold than for a short one.

part proofs/legs

import ../../rate_allocator { Setting }
import ../common/front { State }
import ../common/menu { Menu, is_laid_out }
import ../common/pick_rules { anchor_at, is_offer }
import ./span { Span }

// `last` is the pick of its last piece.
pub data Leg { quality: i32, last: Size, span: Span, error: F64 }

// Of a piece's picks of this quality, the best buy at a price, or without one, the smallest.
pub fn pick_of(menu: Menu, piece: Size, quality: i32, price: F64? = none) -> Size? {
  require piece < menu.piece_count()
  claim if result is some(pick) {
    is_offer(menu, piece, pick) and menu.settings[pick].quality == quality
  }

  claim every other in menu.starts[piece]..menu.starts[piece + 1] {
    if menu.settings[other].quality == quality {
      result is some(pick)
        and (price is not none or menu.settings[pick].size <= menu.settings[other].size)
    }
  }

  claim never panics
  claim terminates

  var best: Size? = none
  for pick in menu.starts[piece]..menu.starts[piece + 1] {
    if menu.settings[pick].quality != quality { continue }
    if best is some(other) and not is_preferred(menu.settings[pick], menu.settings[other], price) {
      continue
    }

    best = pick
  }

  best
}

fn is_preferred(a: Setting, b: Setting, price: F64?) -> Bool {
  per_byte = price else return a.size < b.size or (a.size == b.size and a.error < b.error)
  F64(a.error) + per_byte * F64(a.size) < F64(b.error) + per_byte * F64(b.size)
}

// One piece at one of its picks.
pub fn Leg.of(menu: Menu, piece: Size, pick: Size) -> Leg {
  setting = menu.settings[pick]
  span = Span.of(setting.size, menu.refills[piece], menu.capacity)
  Leg { quality: setting.quality, last: pick, span, error: F64(setting.error) }
}

fn step_at(menu: Menu, piece: Size, quality: i32, price: F64? = none) -> Leg? {
  require piece < menu.piece_count()

  Leg.of(menu, piece, try pick_of(menu, piece, quality, price))
}

inline fn join(first: Leg?, second: Leg?) -> Leg? {
  (a, b) = (try first, try second)
  Leg { quality: a.quality, last: b.last, span: try a.span.then(b.span), error: a.error + b.error }
}

// What a state comes to as piece `end` starts, if each piece from `first` on takes its smallest
// setting of a quality.
pub spec fn played(menu: Menu, quality: i32, state: State, first: Int, end: Int) -> State? {
  if end == first { return state }
  if not (0 <= first < end <= menu.piece_count()) { return none }
  before = try played(menu, quality, state, first, end - 1)
  size = menu.settings[try pick_of(menu, end - 1, quality)].size
  if before.level < size { return none }
  State {
    level: min(before.level - size + menu.refills[end - 1], menu.capacity),
    spent: try Size.of(before.spent + size),
  }
}

// The table has just the legs of the smallest settings.
pub spec fn are_legs(menu: Menu, table: [List<Leg>]) -> Bool {
  table.size == menu.piece_count() and every piece in 0..table.size {
    are_true(menu, piece, table[piece])
      and every quality: i32 { has_leg(menu, piece, table[piece], quality) }
  }
}

// What a state comes to at the end of the leg of its quality.
pub fn crossed(menu: Menu, table: [List<Leg>], piece: Size, quality: i32, state: State) -> State? {
  proved require are_legs(menu, table) and piece < table.size
  claim result == played(menu, quality, state, anchor_at(menu, piece), piece)
  claim never panics

  if menu.seam(piece).anchor < 0 { return none }
  proof span_plays(menu, quality, state, anchor_at(menu, piece), piece)
  (try table[piece].first_where(leg => leg.quality == quality)).span.after(state)
}

// The same for one piece.
pub fn stepped(menu: Menu, piece: Size, quality: i32, state: State) -> State? {
  require piece < menu.piece_count()
  claim result == played(menu, quality, state, piece, piece + 1)
  claim never panics

  (try step_at(menu, piece, quality)).span.after(state)
}

// For each piece, the legs that end at its seam and could play, in order of quality.
pub fn legs_of(menu: Menu, price: F64? = none) -> List<List<Leg>> {
  claim result.size == menu.piece_count()
  claim if price is none { are_legs(menu, result) }
  claim never panics
  claim terminates

  // The legs of the seams from pivot + 1 up to `end` all pass through the pivot.
  var table = List.filled(menu.piece_count(), List<Leg>()), pivot = 0
  while pivot + 1 < table.size {
    invariant table.size == menu.piece_count() and pivot >= 0
    invariant if price is none { are_right_up_to(menu, table, pivot + 1) }

    var end = pivot + 2
    while end < table.size and menu.seam(end).anchor <= pivot {
      invariant pivot + 2 <= end <= table.size

      end += 1
    }

    qualities = menu.qualities(pivot)
    for i, quality in qualities {
      invariant if price is none {
        are_right_up_to(menu, table, pivot + 1) and every piece in pivot + 1..end {
          every j in 0..i { has_leg(menu, piece, table[piece], qualities[j]) }
        }
      }

      add_legs(menu, quality, price, pivot, end, edit table)
    }

    prove every piece in pivot + 1..end {
      if price is none {
        every quality: i32 { has_leg(menu, piece, table[piece], quality) }
      }
    } by {
      no_leg_is_missed(menu, piece, table[piece], pivot, qualities)
    }

    pivot = end - 1
  }

  table
}

// Each leg is a tail, which ends before the pivot, and a head, which starts at it. Those only grow,
// so no piece has to be taken off a span.
fn add_legs(
  menu: Menu,
  quality: i32,
  price: F64?,
  pivot: Size,
  end: Size,
  edit table: [List<Leg>],
) {
  proved require table.size == menu.piece_count() and pivot < end <= table.size
  proved require every piece in pivot + 1..end { anchor_at(menu, piece) <= pivot }
  claim if price is none {
    only_gains(menu, old table, table)
      and every piece in pivot + 1..end { has_leg(menu, piece, table[piece], quality) }
  }

  claim never panics
  claim terminates

  var tails = List<Leg?>(), head: Leg? = none
  for piece in pivot + 1..end {
    invariant if price is none {
      only_gains(menu, old table, table)
        and (every done in pivot + 1..piece { has_leg(menu, done, table[done], quality) })
        and (piece == pivot + 1 or stands_for(head, menu, quality, pivot, piece - 1))
        and every i in 0..tails.size { stands_for(tails[i], menu, quality, pivot - 1 - i, pivot) }
    }

    last = step_at(menu, piece - 1, quality, price)
    head = if piece == pivot + 1 { last } else { join(head, last) }

    anchor = menu.seam(piece).anchor
    if anchor < 0 { continue }
    while tails.size < pivot - anchor {
      invariant if price is none {
        every i in 0..tails.size { stands_for(tails[i], menu, quality, pivot - 1 - i, pivot) }
      }

      proof spans_join(menu, quality, pivot - 1 - tails.size, pivot - tails.size, pivot)
      first = step_at(menu, pivot - 1 - tails.size, quality, price)
      tails.push(if tails.is_empty() { first } else { join(first, tails[tails.size - 1]) })
    }

    proof spans_join(menu, quality, anchor, pivot, piece)
    whole = if anchor == pivot { head } else { join(tails[pivot - anchor - 1], head) }
    if whole is some(leg) { table[piece].push(leg) }
  }
}
