// Turns an allocation that breaks a limit into a valid plan, by changing the prices.
//
// The best plan has the common price everywhere, except in stretches that drain the buffer from
// full to empty. Each of those has the higher price at which it just gets through. All the prices
// are found by one bisection: every piece has a range that its price lies in, and a round plans the
// recording at the middles of the ranges, plays it, and keeps the upper or lower half of each.

import ./bargains { Allocation }
import ./menu { Menu }
import ./price
import ./reach { Reach }
import ./trellis { Trellis }

// Rungs of the price ladder. No piece's is below the common one.
pub data Prices { common: Int, rungs: List<Int> }

pub fn Prices.uniform(rung: Int, piece_count: Size) -> Prices {
  Prices { common: rung, rungs: List.filled(piece_count, rung) }
}

// What the buffer did while a piece played. If it ran out and then filled up, it `starved`.
type Event = steady | starved | filled

// Returns valid picks, and the prices that they were chosen at.
pub fn repair(menu: Menu, reach: Reach, allocation: Allocation) -> (List<Size>, Prices) {
  (lowest, highest) = search_range(allocation)
  var trellis = Trellis(menu), sizes = List<Size>.filled(menu.piece_count(), 0)

  // Each range runs from the rung in `prices` for `width` rungs.
  var prices = Prices.uniform(lowest, menu.piece_count())
  var width = 1 << (highest - lowest).bit_width()
  while width > 1 {
    width /= 2
    trellis.fill(menu, reach, prices.rungs, raised_by: width - 1)
    trellis.cheapest_sizes(menu, edit sizes)
    prices.narrow(menu, sizes, width)
  }

  // The jump limit lets one stretch's price pull on the next, so the total may still be a little
  // over. Left to the walk, all of that would come out of the first few pieces.
  var step = 1
  loop {
    trellis.fill(menu, reach, prices.rungs)
    trellis.cheapest_sizes(menu, edit sizes)
    if sizes.sum() <= menu.budget or prices.common >= highest { break }
    prices.common += step
    for edit rung in prices.rungs { rung = max(rung, prices.common) }
    step *= 2
  }

  (reach.walk(menu, trellis.costs), prices)
}

// The jump limit makes pieces move together, and such a move can be a better or worse buy than any
// one bargain, so the range has a margin.
fn search_range(allocation: Allocation) -> (Int, Int) {
  margin = 8 * price.rungs_per_doubling

  // Any F32 ratio.
  (worst, best) = allocation.span else (price.rung_of(1e-62), price.rung_of(1e39))
  (worst - margin, best + margin)
}

// Given the sizes at the middles of the ranges, moves a range up by `half` if its price was too
// low.
fn Prices.narrow(edit self, menu: Menu, sizes: [Size], half: Int) {
  (events, total) = @play(menu, sizes)
  is_over_budget = total > menu.budget

  // A price was too low if the buffer starves before it next fills.
  var is_too_low = false, next_rung = @common
  for piece in reverse 0..sizes.size {
    rung = @rungs[piece]
    if next_rung != rung { is_too_low = next_rung > rung }
    match events[piece] {
      :steady => {}
      :starved => is_too_low = true
      :filled => is_too_low = false
    }

    if is_too_low or (is_over_budget and rung == @common) { @rungs[piece] += half }
    next_rung = rung
  }

  if is_over_budget { @common += half }
}

// Plays the sizes through the buffer. It also returns the bytes that the plan would take if the
// common price stayed at its middle, and every dearer stretch came to use just what it's sent.
fn Prices.play(self, menu: Menu, sizes: [Size]) -> (List<Event>, i128) {
  var events = List<Event>.filled(sizes.size, :steady), level = menu.initial, total = i128(0)
  for piece, size in sizes {
    rung = @rungs[piece]
    next_rung = @rungs.get(piece + 1) else @common

    // The price only falls where the buffer ends up empty, so that's where the next stretch starts.
    if size > level { events[piece] = :starved }
    taken = if size > level or next_rung < rung { level } else { size }
    total += taken
    level += menu.refills[piece] - taken

    // And it only rises where the buffer ends up full.
    if level >= menu.capacity and events[piece] is :steady { events[piece] = :filled }
    if level >= menu.capacity or next_rung > rung {
      if rung > @common and next_rung >= rung { total += level - menu.capacity }
      level = menu.capacity
    }
  }

  (events, total)
}
