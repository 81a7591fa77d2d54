// Lagrangian allocation: drops each piece's poor bargains, and finds the one price at which the
// rest use up the budget. It pays no attention to the buffer or to jumps.

import ../rate_allocator { Setting }
import ./menu { Menu }
import ./price

pub data Allocation {
  picks: List<Size>,

  // The common price. It's 0 if the budget covers every bargain.
  rung: Int,

  // The rungs of the worst and the best bargain. There are none if no piece has a choice to make.
  span: (Int, Int)?,
}

// A setting on a piece's hull, and the highest price at which the step up to it is worth taking.
data Bargain { pick: Size, rung: Int }

// Marks a piece's smallest setting, which it gets at any price.
const any_price = Int.max_value()

// The error that each extra byte saves. It's infinite if `to` takes no extra bytes.
pub fn saving_per_byte(from: Setting, to: Setting) -> F64 {
  if to.size <= from.size { return F64.infinity() }
  (F64(from.error) - F64(to.error)) / F64(to.size - from.size)
}

pub fn allocate(menu: Menu) -> Allocation {
  var bargains = List<Bargain>(), hull = List<Size>(), bytes_by_rung = Map<Int, Int>(), spent = 0
  bargains.reserve(menu.settings.size)
  for piece in 0..menu.piece_count() {
    find_hull(menu.settings, menu.starts[piece], menu.starts[piece + 1], edit hull)
    bargains.push(Bargain { pick: hull[0], rung: any_price })
    spent += menu.settings[hull[0]].size
    for i in 1..hull.size {
      (from, to) = (menu.settings[hull[i - 1]], menu.settings[hull[i]])
      rung = price.rung_of(saving_per_byte(from, to))
      bargains.push(Bargain { pick: hull[i], rung })
      bytes_by_rung.get_or_insert(rung, 0) += to.size - from.size
    }
  }

  // Lower the price until the next rung's bargains no longer fit.
  rungs = bytes_by_rung.keys().sorted()
  var common = 0
  for rung in reverse rungs {
    spent += bytes_by_rung.get(rung) else panic("the rungs are the map's keys")
    if spent > menu.budget {
      common = rung + 1
      break
    }
  }

  var picks = List<Size>()
  for bargain in bargains {
    if bargain.rung == any_price {
      picks.push(bargain.pick)
    } else if bargain.rung >= common {
      picks[picks.size - 1] = bargain.pick
    }
  }

  span: (Int, Int)? = if rungs.is_empty() { none } else { (rungs[0], rungs[rungs.size - 1]) }
  Allocation { picks, rung: common, span }
}

// Sets `hull` to the picks in start..end that are the best at some price, smallest first. They form
// the lower convex hull of size against error, so each step saves no more per byte than the last.
pub fn find_hull(settings: [Setting], start: Size, end: Size, edit hull: List<Size>) {
  hull.clear()
  for pick in start..end { hull.push(pick) }
  hull.sort_with(
    (a, b) => (settings[a].size, settings[a].error) < (settings[b].size, settings[b].error)
  )

  var kept = 1
  for i in 1..hull.size {
    next = settings[hull[i]]
    if next.error >= settings[hull[kept - 1]].error { continue }
    while kept > 1 {
      (before, last) = (settings[hull[kept - 2]], settings[hull[kept - 1]])
      if saving_per_byte(before, last) >= saving_per_byte(last, next) { break }
      kept -= 1
    }

    hull[kept] = hull[i]
    kept += 1
  }

  hull.truncate(kept)
}
