// Repairs an allocation that may run into a limit, by changing the prices.
//
// The best plan has the common price everywhere, except in stretches that drain the buffer from
// full to empty. Each of those has the higher price at which it just gets through. One search finds
// all the prices: each round plans the recording at a trial price for every piece, plays it, and
// raises the prices that turn out to be too low.

import ../common/bargains { Allocation, search_range }
import ../common/menu { Menu }
import ../common/price { Prices }
import ./reach { Reach }
import ./trellis { Trellis }

const shortest_stride = 2 * price.rungs_per_doubling
const most_strides = 32

// What the buffer did while a piece played. If it ran out and then filled up, it `starved`.
type Event = steady | starved | filled

// Leaves the trellis filled at the prices that it returns.
pub fn find_prices(
  menu: Menu,
  reach: Reach,
  edit trellis: Trellis,
  allocation: Allocation,
) -> Prices {
  proved require trellis.costs.size == menu.settings.size
    and reach.fits(menu)
    and allocation.has_sane_range()
  claim trellis.costs.size == old trellis.costs.size and result.fit(menu, price.top_rung)
  claim never panics
  claim terminates

  (lowest, highest) = search_range(allocation.range)
  var prices = Prices.uniform(lowest, menu.piece_count())

  // The prices climb in strides before they're bisected. Bisecting from the start would give
  // neighbors wildly different trial prices, and the jump limit would let one distort the other.
  var step = stride(lowest, highest)
  prove 0 < step <= 8192
  for rung in lowest..highest by step {
    invariant prices.fit(menu, min(rung, highest + step))
      and trellis.costs.size == menu.settings.size

    if not raise_if_too_low(edit prices, menu, reach, edit trellis, step) { break }
  }

  while step > 1 {
    invariant 0 < step <= 8192
      and prices.fit(menu, highest + 16_384 - step)
      and trellis.costs.size == menu.settings.size

    step /= 2
    _ = raise_if_too_low(edit prices, menu, reach, edit trellis, step)
  }

  // The jump limit lets one stretch's price pull on the next, so the total may still be a little
  // over. Left to the walk, all of that would come out of the first few pieces.
  loop {
    invariant 0 < step <= prices.common + 1
      and prices.fit(menu, price.top_rung)
      and trellis.costs.size == menu.settings.size
    decreases price.top_rung - prices.common

    trellis.fill(menu, reach, prices.rungs)
    if fit_within(trellis.cheapest_sizes(menu), menu.budget) or prices.common >= highest { break }
    prices.common += step
    for edit rung in prices.rungs { rung = max(rung, prices.common) }
    step *= 2
  }

  // If the budget never pushed the price up, more bytes would be worth nothing.
  if prices.common == lowest { prices.common = 0 }
  prices
}

fn fit_within(sizes: [Size], budget: Size) -> Bool {
  var left = budget
  for size in sizes {
    if size > left { return false }
    left -= size
  }

  true
}

pub fn stride(lowest: Int, highest: Int) -> Int {
  max(1 << ((highest - lowest) / most_strides).bit_width(), shortest_stride)
}

// Tries each piece at `step - 1` rungs above its price, and raises by `step` those for which even
// that is too low. Returns whether there were any.
fn raise_if_too_low(
  edit prices: Prices,
  menu: Menu,
  reach: Reach,
  edit trellis: Trellis,
  step: Int,
) -> Bool {
  proved require trellis.costs.size == menu.settings.size and reach.fits(menu)
  proved require step > 0 and prices.fit(menu, price.top_rung - step)
  claim every top: Int {
    if (old prices).fit(menu, top) { prices.fit(menu, top + step) }
  }

  claim trellis.costs.size == menu.settings.size
  claim never panics

  trellis.fill(menu, reach, prices.rungs, raised_by: step - 1)
  sizes = trellis.cheapest_sizes(menu)
  (events, total) = play(prices, menu, sizes)
  is_over_budget = total > menu.budget

  // A price was too low if the buffer starves before it next fills.
  var is_too_low = false, next_rung = prices.common, has_raised = false
  for piece in reverse 0..sizes.size {
    invariant every i in 0..sizes.size {
      (old prices.rungs)[i]
        <= prices.rungs[i]
        <= (old prices.rungs)[i] + if i < piece { 0 } else { step }
    }

    rung = prices.rungs[piece]
    if next_rung != rung { is_too_low = next_rung > rung }
    match events[piece] {
      :steady => {}
      :starved => is_too_low = true
      :filled => is_too_low = false
    }

    if is_too_low or (is_over_budget and rung == prices.common) {
      prices.rungs[piece] += step
      has_raised = true
    }

    next_rung = rung
  }

  if is_over_budget { prices.common += step }
  has_raised
}

// Plays the sizes through the buffer. It also returns the bytes that the plan would take if the
// common price stayed as it was tried, and every dearer stretch came to use just what it's sent.
fn play(prices: Prices, menu: Menu, sizes: [Size]) -> (List<Event>, i128) {
  require sizes.size == menu.piece_count(), prices.rungs.size == sizes.size
  claim result.0.size == sizes.size
  claim never panics

  var events = List<Event>.filled(sizes.size, :steady), level = menu.initial, total = i128(0)
  for piece, size in sizes {
    rung = prices.rungs[piece]
    next_rung = prices.rungs.get(piece + 1) else prices.common

    // The price only falls where the buffer ends up empty, so that's where the next stretch starts.
    if size > level { events[piece] = :starved }
    taken = if size > level or next_rung < rung { level } else { size }
    total += taken
    level += menu.refills[piece] - taken

    // And it only rises where the buffer ends up full.
    if level >= menu.capacity and events[piece] is :steady { events[piece] = :filled }
    if level >= menu.capacity or next_rung > rung {
      if rung > prices.common and next_rung >= rung { total += level - menu.capacity }
      level = menu.capacity
    }
  }

  (events, total)
}
