// A leg is the pieces from a seam's anchor up to the seam, all at one quality. A plan may only
// change quality at the end of one. With every leg summed up in a span, a search takes no longer
// for a long hold than for a short one.

import ../rate_allocator { Setting }
import ./menu { Menu }
import ./span { Span }

// `last` is the pick of its last piece.
pub data Leg { quality: i32, last: Size, span: Span, error: F64 }

// Of a piece's picks of this quality, the best buy at a price, or without one, the smallest.
pub fn pick_of(menu: Menu, piece: Size, quality: i32, price: F64? = none) -> Size? {
  require piece < menu.piece_count()

  var best: Size? = none
  for pick in menu.starts[piece]..menu.starts[piece + 1] {
    if menu.settings[pick].quality != quality { continue }
    if best is some(other) and not is_preferred(menu.settings[pick], menu.settings[other], price) {
      continue
    }

    best = pick
  }

  best
}

fn is_preferred(a: Setting, b: Setting, price: F64?) -> Bool {
  per_byte = price else return a.size < b.size or (a.size == b.size and a.error < b.error)
  F64(a.error) + per_byte * F64(a.size) < F64(b.error) + per_byte * F64(b.size)
}

// One piece at one of its picks.
pub fn Leg.of(menu: Menu, piece: Size, pick: Size) -> Leg {
  setting = menu.settings[pick]
  span = Span.of(setting.size, menu.refills[piece], menu.capacity)
  Leg { quality: setting.quality, last: pick, span, error: F64(setting.error) }
}

pub fn step_at(menu: Menu, piece: Size, quality: i32, price: F64? = none) -> Leg? {
  require piece < menu.piece_count()

  Leg.of(menu, piece, try pick_of(menu, piece, quality, price))
}

inline fn join(first: Leg?, second: Leg?) -> Leg? {
  (a, b) = (try first, try second)
  Leg { quality: a.quality, last: b.last, span: try a.span.then(b.span), error: a.error + b.error }
}

// For each piece, the legs that end at its seam and could play, in order of quality.
pub fn legs_of(menu: Menu, price: F64? = none) -> List<List<Leg>> {
  claim result.size == menu.piece_count()
  claim never panics
  claim terminates

  // The legs of the seams from pivot + 1 up to `end` all pass through the pivot.
  var table = List.filled(menu.piece_count(), List<Leg>()), pivot = 0
  while pivot + 1 < table.size {
    var end = pivot + 2
    while end < table.size and menu.seam(end).anchor <= pivot { end += 1 }
    for quality in menu.qualities(pivot) { add_legs(menu, quality, price, pivot, end, edit table) }
    pivot = end - 1
  }

  table
}

// Each leg is a tail, which ends before the pivot, and a head, which starts at it. Those only grow,
// so no piece has to be taken off a span.
fn add_legs(
  menu: Menu,
  quality: i32,
  price: F64?,
  pivot: Size,
  end: Size,
  edit table: [List<Leg>],
) {
  var tails = List<Leg?>(), head: Leg? = none
  for piece in pivot + 1..end {
    last = step_at(menu, piece - 1, quality, price)
    head = if piece == pivot + 1 { last } else { join(head, last) }

    anchor = menu.seam(piece).anchor
    if anchor < 0 { continue }
    while tails.size < pivot - anchor {
      first = step_at(menu, pivot - 1 - tails.size, quality, price)
      tails.push(if tails.is_empty() { first } else { join(first, tails[tails.size - 1]) })
    }

    whole = if anchor == pivot { head } else { join(tails[pivot - anchor - 1], head) }
    if whole is some(leg) { table[piece].push(leg) }
  }
}
