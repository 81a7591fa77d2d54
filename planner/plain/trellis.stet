// Repairs jumps. Given a price for each piece, it finds the picks that keep to the jump limit at
// the least cost, where a pick costs its error plus the price of its bytes (Viterbi's algorithm).
//
// Poor bargains take part, since one may be the only step between two good ones.

import ../common/menu { Menu, Window }
import ../common/price
import ./reach { Reach }

pub type Trellis {
  // For each pick, the least cost of a start that ends in it. It's infinite if no valid one does.
  // Only the costs of one piece's picks can be compared.
  pub readonly costs: List<F64>,
}

pub fn Trellis.new(menu: Menu) -> Trellis {
  Trellis { costs: List.filled(menu.settings.size, 0.0) }
}

// Works out the costs, with a rung of the price ladder for each piece.
pub fn Trellis.fill(edit self, menu: Menu, reach: Reach, rungs: [Int], raised_by: Int = 0) {
  require @costs.size == menu.settings.size, reach.fits(menu), rungs.size == menu.piece_count()
  require 0 <= raised_by <= price.top_rung
  require every rung in rungs { 0 <= rung <= price.top_rung - raised_by }
  claim never panics

  var scratch = List<F64>(), least = 0.0
  for piece, rung in rungs {
    (start, end) = (menu.starts[piece], menu.starts[piece + 1])
    if piece == 0 {
      @costs[start..end].fill(0.0)
    } else {
      previous = menu.starts[piece - 1]
      scratch.grow_to(start - previous, 0.0)
      carry_over(menu, piece, @costs[previous..start], edit @costs[start..end], edit scratch)
    }

    // Taking off the last piece's least cost keeps a long recording from using up the precision.
    offset = least
    per_byte = price.at(rung + raised_by)
    least = F64.infinity()
    for pick in start..end {
      setting = menu.settings[pick]
      cost = if reach.has(pick) {
        @costs[pick] - offset + F64(setting.error) + per_byte * F64(setting.size)
      } else {
        F64.infinity()
      }

      @costs[pick] = cost
      least = lesser(least, cost)
    }
  }
}

// The sizes of the picks that cost least, whether or not they fit the buffer and the budget.
pub fn Trellis.cheapest_sizes(self, menu: Menu) -> List<Size> {
  require @costs.size == menu.settings.size
  claim result.size == menu.piece_count()
  claim never panics

  var sizes = List<Size>.filled(menu.piece_count(), 0), next = 0
  for piece in reverse 0..sizes.size {
    var best = 0, least = F64.infinity()
    for pick in menu.starts[piece]..menu.starts[piece + 1] {
      fits = piece + 1 == sizes.size or menu.can_follow(menu.settings[pick], menu.settings[next])
      if fits and @costs[pick] < least { (best, least) = (pick, @costs[pick]) }
    }

    sizes[piece] = menu.settings[best].size
    next = best
  }

  sizes
}

// Sets each of a piece's costs to the least among the last piece's picks that it can follow.
//
// The window is split in two: tails[j] is the least cost from j up to the split, and `head` is the
// least beyond it. So the work doesn't grow with the window's width.
fn carry_over(menu: Menu, piece: Size, before: [F64], edit costs: [F64], edit tails: [F64]) {
  proved require 0 < piece < menu.piece_count() and costs.size == menu.offers(piece).size
  proved require before.size == menu.offers(piece - 1).size and tails.size >= before.size
  claim never panics

  offers_before = menu.offers(piece - 1)
  var window = Window {}, split = 0, head = F64.infinity()
  for i, setting in menu.offers(piece) {
    old_end = window.end
    window.slide(offers_before, setting.quality, menu.max_jump)
    if window.start < split {
      for j in old_end..window.end { head = lesser(head, before[j]) }
      costs[i] = lesser(tails[window.start], head)
    } else {
      var tail = F64.infinity()
      for j in reverse window.start..window.end {
        tail = lesser(tail, before[j])
        tails[j] = tail
      }

      (split, head) = (window.end, F64.infinity())
      costs[i] = tail
    }
  }
}

// No cost is NaN, so this can skip the work that `min` does for one.
fn lesser(a: F64, b: F64) -> F64 {
  if a < b { a } else { b }
}
