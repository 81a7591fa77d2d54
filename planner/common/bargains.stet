// Lagrangian allocation: drops each piece's poor bargains, and finds the one price at which the
// rest use up the budget. It pays no attention to the buffer or to jumps.

import ../../rate_allocator { Limits, Setting }
import ./menu { Menu, is_laid_out }
import ./pick_rules
import ./price

pub data Allocation {
  picks: List<Size>,

  // The common price. It's 0 if the budget covers every bargain.
  rung: Int,

  // The rungs of the worst and the best bargain. There are none if no piece has a choice to make.
  range: (Int, Int)?,
}

// Any saving's rung is well inside the ladder, which leaves a search room on both sides.
pub spec fn Allocation.has_sane_range(self) -> Bool {
  if @range is some((worst, best)) { is_sane(worst) and is_sane(best) and worst <= best }
}

// Whether an allocation's price is the right one, given that its picks break no limit. A price
// above 0 assumes that the first bargains that it turns down could use up the budget. There can be
// any number of those, and another limit may be in their way.
pub fn is_final(rung: Int, limits: Limits) -> Bool {
  rung == 0 or (limits.buffer is none and limits.max_jump is none)
}

pub fn is_sane(rung: Int) -> Bool { 200_000 <= rung <= 300_000 }

// A setting on a piece's hull, and the highest price at which the step up to it is worth taking.
data Bargain { pick: Size, rung: Int }

// An F32 of error over a Size of bytes always comes to between these.
pub const least_saving = 1e-62
pub const most_saving = 1e39

// The rungs between which to look for a price, given those of the worst and the best bargain.
// The jump limit makes pieces move together, and such a move can be a better or worse buy than any
// one bargain, so the range has a margin.
pub fn search_range(range: (Int, Int)?) -> (Int, Int) {
  // With no bargains to go by, cover all that an F32 of error can come to for each byte.
  (worst, best) = range else (price.rung_of(least_saving), price.rung_of(most_saving))
  (worst - 2 * price.rungs_per_doubling, best + 8 * price.rungs_per_doubling)
}

// The error that each extra byte saves. It's infinite if `to` takes no extra bytes.
pub fn saving_per_byte(from: Setting, to: Setting) -> F64 {
  claim if to.size <= from.size or to.error < from.error { result >= least_saving }
  claim if to.size > from.size and from.error.is_finite() and to.error.is_finite() {
    result <= most_saving
  }

  if to.size <= from.size { return F64.infinity() }
  saving = (F64(from.error) - F64(to.error)) / F64(to.size - from.size)

  // Two F32s that differ are at least 2^-149 apart, so this is only here for the prover.
  if to.error < from.error and not (saving >= least_saving) { return least_saving }
  saving
}

pub fn allocate(menu: Menu) -> Allocation {
  claim pick_rules.are_picks(menu, result.picks)
  claim 0 <= result.rung <= price.top_rung and result.has_sane_range()
  claim never panics

  // Each piece gets its smallest setting at any price.
  var picks = List<Size>(), spent = 0
  var bargains = List<Bargain>(), hull = List<Size>(), bytes_by_rung = Map<Int, Int>()
  bargains.reserve(menu.settings.size)
  for piece in 0..menu.piece_count() {
    invariant picks.size == piece and every i in 0..piece { pick_rules.is_picked(menu, picks, i) }
    invariant 0 <= spent and spent + bytes_by_rung.values().sum() <= menu.ceilings[piece]
    invariant every rung, bytes in bytes_by_rung { is_sane(rung) and bytes >= 0 }

    prove is_laid_out(menu.settings, menu.starts, menu.ceilings, piece)
    find_hull(menu.settings, menu.starts[piece], menu.starts[piece + 1], edit hull)
    picks.push(hull[0])
    spent += menu.settings[hull[0]].size
    for i in 1..hull.size {
      invariant spent + bytes_by_rung.values().sum()
        <= menu.ceilings[piece] + menu.settings[hull[i - 1]].size
      invariant every rung, bytes in bytes_by_rung { is_sane(rung) and bytes >= 0 }

      (from, to) = (menu.settings[hull[i - 1]], menu.settings[hull[i]])
      rung = rung_of_step(from, to)
      bargains.push(Bargain { pick: hull[i], rung })
      bytes_by_rung.get_or_insert(rung, 0) += to.size - from.size
    }
  }

  // Lower the price until the next rung's bargains no longer fit.
  rungs = bytes_by_rung.keys().sorted()
  var common = 0
  for rung in reverse rungs {
    spent += bytes_by_rung.get(rung) else panic("the rungs are the map's keys")
    if spent > menu.budget {
      common = rung + 1
      break
    }
  }

  buy(menu, bargains, common, edit picks)
  range: (Int, Int)? = if rungs.is_empty() { none } else { (rungs[0], rungs[rungs.size - 1]) }
  Allocation { picks, rung: common, range }
}

fn rung_of_step(from: Setting, to: Setting) -> Int {
  proved require from.error.is_finite() and to.error.is_finite() and is_step_up(from, to)
  claim is_sane(result)

  saving = saving_per_byte(from, to)
  price.rung_of(saving)
}

spec fn is_step_up(from: Setting, to: Setting) -> Bool {
  to.size > from.size and to.error < from.error
}

// Takes the bargains that are worth it at a rung. They're in the order of their pieces.
fn buy(menu: Menu, bargains: [Bargain], rung: Int, edit picks: [Size]) {
  proved require pick_rules.are_picks(menu, picks)
  claim pick_rules.are_picks(menu, picks)

  var next = 0
  for piece in 0..picks.size {
    while bargains.get(next) is some(bargain)
        and menu.starts[piece] <= bargain.pick < menu.starts[piece + 1] {
      if bargain.rung >= rung { picks[piece] = bargain.pick }
      next += 1
    }
  }
}

// Sets `hull` to the picks in start..end that are the best at some price, smallest first. They form
// the lower convex hull of size against error, so each step saves no more per byte than the last.
pub fn find_hull(settings: [Setting], start: Size, end: Size, edit hull: List<Size>) {
  require start < end <= settings.size
  claim hull.size > 0 and every pick in hull { start <= pick < end }
  spec is_finite = every pick in start..end { settings[pick].error.is_finite() }
  claim if is_finite {
    every i in 1..hull.size { is_step_up(settings[hull[i - 1]], settings[hull[i]]) }
  }

  claim never panics

  hull.clear()
  for pick in start..end {
    invariant hull.size == pick - start and every other in hull { start <= other < end }

    hull.push(pick)
  }

  hull.sort_with((a, b) => comes_before(settings[a], settings[b]))

  var kept = 1
  for i in 1..hull.size {
    invariant 1 <= kept <= i and every pick in hull { start <= pick < end }
    invariant if is_finite {
      (every b in 0..kept {
        every a in 0..b { is_step_up(settings[hull[a]], settings[hull[b]]) }
      })
        and (every b in i..hull.size {
          not comes_before(settings[hull[b]], settings[hull[kept - 1]])
        })
        and every b in i..hull.size {
          every a in i..b { not comes_before(settings[hull[b]], settings[hull[a]]) }
        }
    }

    next = settings[hull[i]]
    if next.error >= settings[hull[kept - 1]].error { continue }

    while kept > 1 {
      (before, last) = (settings[hull[kept - 2]], settings[hull[kept - 1]])
      if saving_per_byte(before, last) >= saving_per_byte(last, next) { break }
      kept -= 1
    }

    hull[kept] = hull[i]
    kept += 1
  }

  hull.truncate(kept)
}

fn comes_before(a: Setting, b: Setting) -> Bool {
  a.size < b.size or (a.size == b.size and a.error < b.error)
}
