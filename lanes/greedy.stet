// The plain planner also makes a greedy plan, at a price of 0, and returns it if it has less error.
// That's rare, and the last few percent of the greedy walk are usually enough to show that it
// won't.
//
// Say that a setting costs its error plus the price of its bytes. No valid plan's bytes can come to
// more than the worth of the budget and the link at those prices. So a plan's error is at least its
// cost less that worth. Each piece costs at least what its best buy does. And once the walk has
// chosen for a piece, it costs at least the best buy with no more error, as a top-up never adds
// any.
//
// `bytes_are_worth_no_more` proves the first step in exact numbers. The floats here are only
// tested.

import parallel
import ../planner/common/price
import ../rate_allocator { Buffer, Limits, Piece }
import ../rules
import ./exact { bit_of }
import ./grid {
  Floats, Grid, Ints, are_between, fetch_ahead, floats_of, lanes, picked, prices_at, widened,
}
import ./reach { Stretch }
import ./repair { Prices }
import ./trellis { Trellis }
import ./walk { Chart, no_sequel }

// Far more than rounding can take from a sum, as a share of the size of its terms.
const rounding = 1e-6

// The tiles that are walked between looks at the bound.
const batch = 16

// Whether the greedy plan is sure to have more error than `error`. `filled` is the trellis at
// `zeros`.
pub fn is_worse_than(
  error: F64,
  grid: Grid,
  reach: [Stretch],
  prices: Prices,
  zeros: [Ints],
  filled: Trellis,
) -> Bool {
  proved require prices.fit(price.top_rung) and are_between(zeros, 0, 0)

  // Where bytes have no price, wasting them costs nothing, and the bound rises too slowly.
  if prices.is_slack { return false }

  var bound = least_error(grid, reach, prices), sequel = no_sequel, bytes_left: Int = grid.budget
  for lane in reverse 0..lanes {
    var end = filled.size
    while end > 0 {
      // Only the walk itself has to go in order.
      start = max(end - batch, 0)
      charts = parallel.filled_by(end - start, i => {
        Chart(grid, reach, zeros, start + i, filled[start + i].entry)
      })

      var picks = List<List<Ints>>()
      for tile in reverse start..end {
        (exit, walked) = charts[tile - start].walk(grid, tile, sequel)
        sequel = exit
        bytes_left -= walked.sizes[lane]
        if bytes_left < reach[tile].most_spent[lane] { return false }
        picks.push(walked.picks)
      }

      excess = parallel.filled_by(picks.size, i => {
        excess_of(grid, reach, prices, end - 1 - i, picks[i])[lane]
      })

      bound += (1.0 - rounding) * excess.sum()
      if bound > error { return true }
      end = start
    }

    sequel = sequel.turned()
  }

  false
}

// No valid plan has less error than this, as long as no piece's price is below the common one.
fn least_error(grid: Grid, reach: [Stretch], prices: Prices) -> F64 {
  proved require prices.fit(price.top_rung)

  common = price.at(prices.common)
  var worth = common * F64(grid.budget)
  worth += (price.at(prices.rungs[0][0]) - common) * F64(grid.initial)
  var bound = -worth - rounding * worth
  for part in parallel.filled_by(reach.size, tile => bound_for(grid, reach, prices, tile)) {
    bound += part
  }

  bound
}

// The cost of a tile's best buys, less the worth of its link above the common price.
simd fn bound_for(grid: Grid, reach: [Stretch], prices: Prices, tile: Size) -> F64 {
  proved require prices.fit(price.top_rung)

  var totals = [0.0; lanes]
  (common, capacity) = (price.at(prices.common), F64(grid.capacity))
  for row, refills in grid.tiles[tile].refills {
    own = prices_at(prices.rungs[tile * grid.height + row])
    next = prices_at(prices.after(tile * grid.height + row))
    offers = grid.row(tile, row)
    least = least_costs(grid, reach, tile, row, own, [F32.infinity(); lanes])

    // Rounding goes by the largest error, which may be far from the least cost if it's negative.
    var largest = [F32(0); lanes]
    for offer in offers {
      for lane in 0..lanes {
        size = offer.errors[lane].abs()
        largest[lane] = if (size < F32.infinity()) & (size > largest[lane]) {
          size
        } else {
          largest[lane]
        }
      }
    }

    (arriving, scale) = (floats_of(refills), widened(largest))

    // Bytes arrive at the lower of two neighbors' prices, and a rise can start with a full buffer.
    for lane in 0..lanes {
      lower = if own[lane] < next[lane] { own[lane] } else { next[lane] }
      worth = (lower - common) * arriving[lane] + (next[lane] - lower) * capacity
      totals[lane] += least[lane] - worth - rounding * (least[lane].abs() + worth + scale[lane])
    }
  }

  totals.sum()
}

// By how much some picks are sure to raise each strip's cost above that of its best buys.
simd fn excess_of(
  grid: Grid,
  reach: [Stretch],
  prices: Prices,
  tile: Size,
  picks: [Ints],
) -> Floats {
  proved require prices.fit(price.top_rung)

  var totals = [0.0; lanes]
  for row, levels in picks {
    own = prices_at(prices.rungs[tile * grid.height + row])
    least = least_costs(grid, reach, tile, row, own, [F32.infinity(); lanes])
    left = least_costs(grid, reach, tile, row, own, picked(grid.row(tile, row), levels).errors)
    for lane in 0..lanes { totals[lane] += left[lane] - least[lane] }
  }

  totals
}

// The least cost of a level that can be reached, and has no more error than `most`.
inline fn least_costs(
  grid: Grid,
  reach: [Stretch],
  tile: Size,
  row: Size,
  prices: Floats,
  most: [F32; lanes],
) -> Floats {
  reached = reach[tile].reached[row]
  var least = [F64.infinity(); lanes]
  offers = grid.row(tile, row)
  for level, offer in offers {
    fetch_ahead(offers, level)
    (errors, sizes) = (widened(offer.errors), floats_of(offer.sizes))
    bit = bit_of(level)
    for lane in 0..lanes {
      cost = errors[lane] + prices[lane] * sizes[lane]
      counts = (reached[lane] & bit != 0) & (offer.errors[lane] <= most[lane])
      least[lane] = if counts & (cost < least[lane]) { cost } else { least[lane] }
    }
  }

  least
}

// How far piece i's price is above the common one. Any prices are whole numbers of some small unit.
spec fn premium(premiums: [Int], i: Int) -> Int {
  claim result >= 0

  max(premiums.get(i) else 0, 0)
}

// What the first `count` pieces' bytes come to at their premiums.
spec fn paid(pieces: [Piece], choices: [Size], premiums: [Int], count: Int) -> Int {
  if count <= 0 { return 0 }
  paid(pieces, choices, premiums, count - 1)
    + premium(premiums, count - 1) * rules.size(pieces, choices, count - 1)
}

// The link's worth over those pieces, as `least_error` and `bound_for` add it up.
spec fn link_worth(pieces: [Piece], buffer: Buffer, premiums: [Int], count: Int) -> Int {
  if count <= 0 { return premium(premiums, 0) * (buffer.initial - 1) }
  lower = min(premium(premiums, count - 1), premium(premiums, count))
  link_worth(pieces, buffer, premiums, count - 1)
    + lower * min(rules.arrived(pieces, buffer, count - 1), buffer.capacity)
    + (premium(premiums, count) - lower) * (buffer.capacity - 1)
}

// At any prices, a valid plan's bytes come to no more than the worth of the budget and the link.
pub proof fn bytes_are_worth_no_more(
  pieces: [Piece],
  limits: Limits,
  buffer: Buffer,
  choices: [Size],
  common: Int,
  premiums: [Int],
) {
  require rules.all_hold(pieces, limits, choices), limits.buffer == buffer
  require 0 < buffer.initial <= buffer.capacity, common >= 0
  claim common * rules.total_size(pieces, choices, pieces.size)
      + paid(pieces, choices, premiums, pieces.size)
    <= common * limits.budget + link_worth(pieces, buffer, premiums, pieces.size)

  link_pays_for_start(pieces, limits, buffer, choices, premiums, pieces.size)
}

// The link's worth covers the bytes that have been played, and those that are still in the buffer.
proof fn link_pays_for_start(
  pieces: [Piece],
  limits: Limits,
  buffer: Buffer,
  choices: [Size],
  premiums: [Int],
  count: Int,
) {
  require rules.all_hold(pieces, limits, choices), limits.buffer == buffer
  require 0 < buffer.initial <= buffer.capacity, 0 <= count <= pieces.size

  spec spare = rules.level_before(pieces, buffer, choices, count) - 1
  claim spare >= 0
  claim paid(pieces, choices, premiums, count) + premium(premiums, count) * spare
    <= link_worth(pieces, buffer, premiums, count)

  if count > 0 {
    link_pays_for_start(pieces, limits, buffer, choices, premiums, count - 1)
    (own, next) = (premium(premiums, count - 1), premium(premiums, count))
    lower = min(own, next)
    left = rules.level_before(pieces, buffer, choices, count - 1)
      - 1
      - rules.size(pieces, choices, count - 1)
    refill = min(rules.arrived(pieces, buffer, count - 1), buffer.capacity)
    prove left >= 0 and spare <= left + refill and spare <= buffer.capacity - 1

    // What was left and what arrives are worth the lower price, and a rise is paid on a full
    // buffer.
    prove lower * spare <= lower * (left + refill)
    prove lower * left <= own * left
    prove (next - lower) * spare <= (next - lower) * (buffer.capacity - 1)
  }
}
