// The walk of planner/plain/reach.stet, which settles on a valid plan from the last piece back.

import ../planner/common/menu { Menu }
import ../planner/common/price
import ../planner/plain/reach as plain_reach
import ../planner/plain/trellis as plain_trellis
import ../rate_allocator { Limits, Piece }
import ./exact { minus, narrow, plus }
import ./grid {
  Floats, Grid, Ints, add_row, are_between, are_totals, is_between, lanes, largest, picked,
}
import ./reach { Stretch, are_buffered, is_buffered, left_after, refilled }
import ./relay { from_later, relay }
import ./slip { Slip }
import ./trellis { Costs, Trellis, can_precede, no_pick, step }

// The pieces that follow a row: their picks, and the bytes that they need in the buffer.
pub type Sequel { picks: Ints, needed: Ints }
  claim is_between(@needed, 0, largest)

pub const no_sequel = Sequel { picks: [no_pick; lanes], needed: [0; lanes] }

pub fn Sequel.turned(self) -> Sequel {
  Sequel { picks: from_later(@picks, no_pick), needed: from_later(@needed, 0) }
}

pub data Walked { picks: List<Ints>, sizes: [Int; lanes] }

// Returns the picks by tile and row. `filled` is the trellis at these rungs.
pub fn walk(
  pieces: [Piece],
  limits: Limits,
  grid: Grid,
  reach: [Stretch],
  rungs: [Ints],
  take filled: Trellis,
) -> List<List<Ints>> {
  proved require are_between(rungs, 0, price.top_rung)

  last = grid.tiles.size - 1
  var laps = relay(
    last + 1,
    no_sequel,
    exit => exit.turned(),
    (i, sequel) => {
      Chart(grid, reach, rungs, last - i, filled[last - i].entry).walk(grid, last - i, sequel)
    },
  )

  laps.reverse()
  var picks = List<List<Ints>>()
  for edit lap in laps { picks.push(lap.output.picks.take()) }

  // That walk ignored the budget, which is right until the bytes that are left get close to what
  // the pieces before could have spent. From there, the plain planner walks the rest.
  var bytes_left: Int = grid.budget
  for lane in reverse 0..lanes {
    for tile in reverse 0..=last {
      lap = laps[tile]
      count = grid.start_of(tile, lane) + grid.height
      if count <= 0 { return picks }
      if bytes_left - lap.output.sizes[lane] >= reach[tile].most_spent[lane] {
        bytes_left -= lap.output.sizes[lane]
        continue
      }

      next = lap.entry.picks[lane]
      ending = plain_reach.Ending {
        bytes_left,
        needed: lap.entry.needed[lane],
        quality: if next == no_pick { none } else { grid.qualities[next] },
      }

      walk_start(pieces[..count], limits, grid, rungs, ending, edit picks)
      return picks
    }
  }

  picks
}

fn walk_start(
  pieces: [Piece],
  limits: Limits,
  grid: Grid,
  rungs: [Ints],
  ending: plain_reach.Ending,
  edit picks: [List<Ints>],
) {
  menu = Menu(pieces, limits) catch _ { fail Slip { what: "a grid's pieces are malformed" } }
  if not menu.is_plain() { fail Slip { what: "a grid has a hold or cuts" } }
  states = plain_reach.Reach(menu) catch _ {
    fail Slip { what: "the recording's start has no plan" }
  }

  own_rungs = List.filled_by(pieces.size, i => {
    (tile, row, lane) = grid.place_of(i)
    Int(rungs[tile * grid.height + row][lane])
  })

  var costs = plain_trellis.Trellis(menu)
  costs.fill(menu, states, own_rungs)
  walked = states.walk_to(menu, costs.costs, ending)
    else fail Slip { what: "no start leads to the ending" }
  for i, pick in walked {
    (tile, row, lane) = grid.place_of(i)
    picks[tile][row][lane] = grid.level_of(menu.settings[pick].quality)
  }
}

// For each row and level of a tile, the cost, and the most that can be left in the buffer.
pub data Chart { costs: List<Floats>, lefts: List<Ints> }

// `entry` is the costs of the row before the tile.
pub simd fn Chart.new(
  grid: Grid,
  reach: [Stretch],
  rungs: [Ints],
  tile: Size,
  entry: Costs,
) -> Chart {
  proved require are_between(rungs, 0, price.top_rung)

  (height, levels, capacity) = (grid.height, grid.levels(), grid.capacity)
  refills = grid.tiles[tile].refills[..]
  var costs = List<Floats>(), lefts = List<Ints>()
  costs.reserve_exact(height * levels)
  lefts.reserve_exact(height * levels)
  var before = copy entry, own = copy entry, fullest = copy reach[tile].entry
  for row in 0..height {
    invariant are_buffered(fullest) and are_between(lefts, -largest, largest - 1)

    offers = grid.row(tile, row)
    reached = reach[tile].reached[row]
    _ = step(grid.windows, offers, reached, rungs[tile * height + row], before, edit own)
    costs.extend(own)
    swap(edit before, edit own)
    for level, window in grid.windows {
      var best = copy fullest[window.start]
      for from in window.start + 1..window.end {
        other = fullest[from]
        for lane in 0..lanes { best[lane] = max(best[lane], other[lane]) }
      }

      lefts.push(left_after(best, offers[level]))
    }

    for level in 0..levels {
      fullest[level] = refilled(lefts[row * levels + level], refills[row], capacity)
    }
  }

  Chart { costs, lefts }
}

// Walks one tile, whatever the budget.
pub simd fn Chart.walk(self, grid: Grid, tile: Size, sequel: Sequel) -> (Sequel, Walked) {
  (height, levels, refills) = (grid.height, grid.levels(), grid.tiles[tile].refills[..])
  var next = copy sequel.picks, needed = copy sequel.needed
  var picks = List<Ints>.filled(height, [0; lanes]), totals = [0; lanes]
  for row in reverse 0..height {
    invariant is_between(needed, 0, largest) and are_totals(totals, height - row)

    var reserves: Ints = [0; lanes], best: Ints = [0; lanes], least = [F64.infinity(); lanes]
    arriving = refills[row]
    for lane in 0..lanes { reserves[lane] = max(minus(needed[lane], arriving[lane]), 0) }
    for level, window in grid.windows {
      (cost, left) = (@costs[row * levels + level], @lefts[row * levels + level])
      for lane in 0..lanes {
        is_best = can_precede(window, next[lane])
          & (left[lane] >= reserves[lane])
          & (cost[lane] < least[lane])
        best[lane] = if is_best { narrow(level) } else { best[lane] }
        least[lane] = if is_best { cost[lane] } else { least[lane] }
      }
    }

    sizes = picked(grid.row(tile, row), best).sizes

    // Only a walk that had lost its way could need more than `largest`, and its plan would fail the
    // final check. The cap just keeps that from wrapping.
    for lane in 0..lanes {
      needed[lane] = min(plus(reserves[lane], sizes[lane]), largest)
    }

    add_row(edit totals, sizes, proof_only(height - 1 - row))
    picks[row] = best
    next = best
  }

  (Sequel { picks: next, needed }, Walked { picks, sizes: totals })
}
