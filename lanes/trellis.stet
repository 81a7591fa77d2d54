// The costs of planner/plain/trellis.stet, bit for bit. They're only kept where each tile starts.

import ../planner/common/price
import ./exact { bit_of, narrow, plus, shifted }
import ./grid {
  Floats, Grid, Ints, Offers, Window, add_row, are_between, are_totals, fetch_ahead, floats_of,
  is_between, lanes, largest, most_levels, prices_at, widened,
}
import ./reach { Stretch }
import ./relay { Lap, from_earlier, from_later, relay }

// A row's costs, by level.
pub type Costs = List<Floats>

// For each lane, the level before that each level is cheapest to reach from, in four bits each.
type Links = [u64; lanes]

// The sizes of a tile's cheapest picks, which hold if the row after the tile has the picks `next`.
pub type Path { pub readonly sizes: List<Ints>, pub readonly total: Int, first: Ints, next: Ints }
  claim are_between(@sizes, 0, largest - 1)

pub type Trellis = List<Lap<Costs, Path>>

// Stands for the pick after the last piece.
pub const no_pick: i32 = -1

// How many rows beyond a tile are worked out, to guess the picks that follow it.
const lookahead = 6

// `rungs` has each row's, and `raised_by` is added to them all.
pub fn fill(grid: Grid, reach: [Stretch], rungs: [Ints], raised_by: i32) -> Trellis {
  proved require raised_by >= 0 and are_between(rungs, 0, price.top_rung - raised_by)

  count = grid.tiles.size
  var laps = relay(
    count,
    List.filled(grid.levels(), [0.0; lanes]),
    exit => exit.map(row => from_earlier(row, 0.0)),
    (tile, entry) => fill_tile(grid, reach, rungs, raised_by, tile, entry, none),
  )

  // Now mend the paths whose guess was wrong.
  loop {
    for tile in reverse 0..count {
      next = next_picks(laps, tile)
      if next != laps[tile].output.next {
        laps[tile].output = fill_tile(grid, reach, rungs, raised_by, tile, laps[tile].entry, next).1
      }
    }

    if next_picks(laps, count - 1) == laps[count - 1].output.next { return laps }
  }
}

fn next_picks(laps: Trellis, tile: Size) -> Ints {
  laps.get(tile + 1)?.output.first else from_later(laps[0].output.first, no_pick)
}

simd fn fill_tile(
  grid: Grid,
  reach: [Stretch],
  rungs: [Ints],
  raised_by: i32,
  tile: Size,
  entry: Costs,
  known_next: Ints?,
) -> (Costs, Path) {
  proved require raised_by >= 0 and are_between(rungs, 0, price.top_rung - raised_by)

  height = grid.height
  beyond = if known_next is none and tile + 1 < grid.tiles.size {
    min(lookahead, height)
  } else {
    0
  }

  var costs = copy entry, scratch = copy entry, exit = List<Floats>(), links = List<Links>()
  links.reserve_exact(height + beyond)
  for row in 0..height + beyond {
    (at, within) = if row < height { (tile, row) } else { (tile + 1, row - height) }
    rungs.prefetch(tile * height + row + 8)
    reach[at].reached.prefetch(within + 8)
    tried = raised(rungs[tile * height + row], raised_by)
    reached = reach[at].reached[within]
    links.push(step(grid.windows, grid.row(at, within), reached, tried, costs, edit scratch))
    swap(edit costs, edit scratch)
    if row == height - 1 { exit = copy costs }
  }

  var next = known_next else [no_pick; lanes]
  if beyond > 0 {
    next = cheapest_before(grid, costs, next)
    for row in reverse height + 1..height + beyond { next = follow(links[row], next) }
  }

  var picks = if beyond > 0 {
    follow(links[height], next)
  } else {
    cheapest_before(grid, exit, next)
  }

  var sizes = List<Ints>.filled(height, [0; lanes]), totals = [0; lanes]
  for row in reverse 0..height {
    own = sizes_at(grid.row(tile, row), picks)
    add_row(edit totals, own, proof_only(height - 1 - row))
    sizes[row] = own
    if row > 0 { picks = follow(links[row], picks) }
  }

  (exit, Path { sizes, total: totals.sum(), first: picks, next })
}

inline fn raised(rungs: Ints, rise: i32) -> Ints {
  proved require rise >= 0 and is_between(rungs, 0, price.top_rung - rise)
  claim is_between(result, 0, price.top_rung)

  var higher: Ints = [0; lanes]
  for lane in 0..lanes { higher[lane] = plus(rungs[lane], rise) }
  higher
}

inline fn sizes_at(row: [Offers], picks: Ints) -> Ints {
  proved require row.size <= most_levels
  claim is_between(result, 0, largest - 1)

  var sizes = row[0].sizes
  for level in 1..row.size {
    other = row[level].sizes
    for lane in 0..lanes {
      sizes[lane] = if picks[lane] == narrow(level) { other[lane] } else { sizes[lane] }
    }
  }

  sizes
}

// Works out a row's costs from those of the row before.
pub inline fn step(
  windows: [Window],
  offers: [Offers],
  reached: Ints,
  rungs: Ints,
  before: [Floats],
  edit costs: [Floats],
) -> Links {
  proved require is_between(rungs, 0, price.top_rung)
  proved require windows.size <= most_levels

  prices = prices_at(rungs)
  var offset = before[0]
  for level in 1..before.size {
    other = before[level]
    for lane in 0..lanes {
      offset[lane] = if other[lane] < offset[lane] { other[lane] } else { offset[lane] }
    }
  }

  var links: Links = [0; lanes], from: Links = [0; lanes], least = [0.0; lanes]
  var last = Window { start: 0, end: 0 }
  for level, window in windows {
    invariant every earlier in from { earlier < most_levels }

    fetch_ahead(offers, level)
    if window != last {
      last = window
      least = before[window.start]
      from = [u64(window.start); lanes]
      for earlier in window.start + 1..window.end {
        other = before[earlier]
        for lane in 0..lanes {
          from[lane] = if other[lane] < least[lane] { u64(earlier) } else { from[lane] }
          least[lane] = if other[lane] < least[lane] { other[lane] } else { least[lane] }
        }
      }
    }

    (offer, bit, shift) = (offers[level], bit_of(level), 4 * (level & 15))
    var errors = offer.errors, cost = [0.0; lanes]
    for lane in 0..lanes {
      errors[lane] = if reached[lane] & bit != 0 { errors[lane] } else { F32.infinity() }
    }

    // A price has 9 significant bits and a size 30, so their product is exact, fused or not.
    (wide, sizes) = (widened(errors), floats_of(offer.sizes))
    for lane in 0..lanes {
      cost[lane] = prices[lane].mul_add(sizes[lane], least[lane] - offset[lane] + wide[lane])
      links[lane] |= shifted(from[lane], shift)
    }

    costs[level] = cost
  }

  links
}

inline fn follow(links: Links, picks: Ints) -> Ints {
  var earlier: Ints = [0; lanes]
  for lane in 0..lanes {
    earlier[lane] = narrow(Int((links[lane] >> (4 * Int(picks[lane] & 15))) & 15))
  }

  earlier
}

// Whether a level is within the jump limit of each lane's next pick.
pub inline fn can_precede(window: Window, next: i32) -> Bool {
  (next == no_pick) | ((narrow(window.start) <= next) & (next < narrow(window.end)))
}

inline fn cheapest_before(grid: Grid, costs: [Floats], next: Ints) -> Ints {
  var picks: Ints = [0; lanes], least = [F64.infinity(); lanes]
  for level, window in grid.windows {
    cost = costs[level]
    for lane in 0..lanes {
      is_best = can_precede(window, next[lane]) & (cost[lane] < least[lane])
      picks[lane] = if is_best { narrow(level) } else { picks[lane] }
      least[lane] = if is_best { cost[lane] } else { least[lane] }
    }
  }

  picks
}
