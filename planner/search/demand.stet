// Works out what the pieces would take at 16 prices at once, within the jump limit and the hold but
// whatever the buffer. It makes the moves that search.stet does, with one node for each price.

import parallel
import ../common/menu { Menu }
import ./legs { Leg }

pub const lanes = 16
pub type TrialPrices = [F64; lanes]

// For each piece and price, how much larger the cheapest start is with that piece than without it.
// These add up to the size of the cheapest plan, and don't stray far from its running total.
pub type Demands = List<[F32; lanes]>

// A long recording is split into parts for the cores, as if there were cuts between them.
const shortest_part = 20_000
const most_parts = 8

// `legs` are those of the smallest settings.
pub fn demands_of(menu: Menu, legs: [List<Leg>], prices: TrialPrices) -> Demands {
  proved require legs.size == menu.piece_count()
  claim result.size == menu.piece_count()
  claim never panics
  claim terminates

  var demands: Demands = List.filled(legs.size, [F32(0); lanes])
  count = (legs.size / shortest_part).clamp(1, most_parts)
  bounds = List.filled_by(count + 1, part => legs.size * part / count)
  parallel.parts(edit demands, bounds, (part, edit own) => {
    fill(menu, legs, prices, bounds[part], edit own)
  })

  demands
}

// At each price, the cheapest start that has this quality.
data Cheapest { quality: i32, costs: [F64; lanes], sizes: [F64; lanes] }

fn Cheapest.new(quality: i32, cost: F64) -> Cheapest {
  Cheapest { quality, costs: [cost; lanes], sizes: [0.0; lanes] }
}

inline fn Cheapest.after(self, size: Size, error: F64, prices: TrialPrices) -> Cheapest {
  var next = self
  for lane in 0..lanes {
    next.costs[lane] += error + prices[lane] * F64(size)
    next.sizes[lane] += F64(size)
  }

  next
}

inline fn Cheapest.take_in(edit self, other: Cheapest) {
  var costs = @costs, sizes = @sizes
  for lane in 0..lanes {
    sizes[lane] = if other.costs[lane] < costs[lane] { other.sizes[lane] } else { sizes[lane] }
    costs[lane] = if other.costs[lane] < costs[lane] { other.costs[lane] } else { costs[lane] }
  }

  (@costs, @sizes) = (costs, sizes)
}

// Fills in the demands of the pieces from `first` on.
simd fn fill(
  menu: Menu,
  legs: [List<Leg>],
  prices: TrialPrices,
  first: Size,
  edit demands: [[F32; lanes]],
) {
  proved require legs.size == menu.piece_count() and first + demands.size <= legs.size
  claim never panics

  // A column has a start for each of a piece's offers, and is only kept until its last use.
  var columns = List.filled(demands.size, List<Cheapest>())
  var last_uses = List.filled(demands.size, 0)
  for i in 0..demands.size {
    anchor = menu.seam(first + i).anchor - first
    if 0 <= anchor < i - 1 { last_uses[anchor] = i }
  }

  var stayed = List<Cheapest>(), held = List<Cheapest>(), column = List<Cheapest>()
  var sizes = [0.0; lanes], is_fresh = true
  for i in 0..demands.size {
    (seam, offers) = (menu.seam(first + i), menu.offers(first + i))
    anchor = seam.anchor - first
    held.clear()
    if 0 <= anchor < i - 1 {
      for leg in legs[first + i] {
        start = columns[anchor].first_where(start => start.quality == leg.quality) else continue
        held.push(start.after(leg.span.size, leg.error, prices))
      }

      if last_uses[anchor] == i { column = columns[anchor].take() }
    }

    column.clear()
    for offer in offers {
      var best = Cheapest(offer.quality, if is_fresh { 0.0 } else { F64.infinity() })
      for start in stayed {
        is_free = anchor == i - 1 and seam.spans(start.quality, offer.quality)
        if is_free or start.quality == offer.quality { best.take_in(start) }
      }

      for start in held {
        if seam.spans(start.quality, offer.quality) { best.take_in(start) }
      }

      column.push(best)
    }

    var cheapest = Cheapest(0, F64.infinity())
    stayed.clear()
    for k, offer in offers {
      if offer.size > menu.capacity { continue }
      next = column[k].after(offer.size, F64(offer.error), prices)
      cheapest.take_in(next)
      stayed.push(next)
    }

    if last_uses[i] > 0 { columns[i] = column.take() }

    // A part can't make a change whose leg begins before it does, and pins may call for one.
    is_fresh = cheapest.costs[0] == F64.infinity()
    if not is_fresh {
      for lane in 0..lanes { demands[i][lane] = F32(cheapest.sizes[lane] - sizes[lane]) }
    }

    sizes = cheapest.sizes
  }
}
