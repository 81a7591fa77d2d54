// A faster way to the very plan that planner/ makes, for a recording whose pieces share a ladder of
// qualities. Each stage here gives the answers of the one that it names there.

import parallel
import ../planner/common/bargains
import ../planner/common/price
import ../planner/plain/mend
import ../rate_allocator { Limits, Piece, Plan, Setting }
import ./blend { blend }
import ./draft { Draft }
import ./explain
import ./greedy
import ./grid { Grid, Ints, lanes }
import ./market
import ./reach
import ./repair { Prices }
import ./slip { Slip }
import ./trellis
import ./walk { walk }

// Returns none to leave a recording to planner/, as it does any that has no plan. `height` is the
// number of rows in a tile, which has to be a power of two and doesn't affect the plan.
pub fn plan(pieces: [Piece], limits: Limits, height: Size) -> Plan? fails Slip {
  grid = try Grid.of(pieces, limits, height)
  allocation = try market.allocate(grid)
  if bargains.is_final(allocation.rung, limits) and allocation.is_allowed(grid) {
    return finish(pieces, grid, take allocation.picks, Prices.uniform(grid, allocation.rung))
  }

  range = allocation.range
  _ = take allocation.picks
  stretches = try reach.explore(grid)
  (prices, filled) = repair.find_prices(grid, stretches, range)
  var picks = walk(pieces, limits, grid, stretches, prices.rungs, filled)
  blend(pieces, limits, grid, stretches, prices, edit picks)
  var best = finish(pieces, grid, picks, prices)

  zeros = Prices.uniform(grid, 0).rungs
  free = trellis.fill(grid, stretches, zeros, 0)
  if not greedy.is_worse_than(best.total_error, grid, stretches, prices, zeros, free) {
    other = finish(pieces, grid, walk(pieces, limits, grid, stretches, zeros, free), prices)
    if other.total_error < best.total_error { best = other }
  }

  chosen = parallel.filled_by(pieces.size, i => pieces[i].settings[best.choices[i]])
  better = mend.mended(pieces, limits, chosen, best.price) else return best
  finish(pieces, grid, picks_of(grid, better), prices)
}

// The levels of the pieces' settings, by tile and row.
fn picks_of(grid: Grid, settings: [Setting]) -> List<List<Ints>> {
  parallel.filled_by(grid.tiles.size, tile => {
    var rows = List<Ints>.filled(grid.height, [0; lanes])
    for lane in 0..lanes {
      for row in 0..grid.height {
        setting = settings.get(grid.start_of(tile, lane) + row) else continue
        rows[row][lane] = grid.level_of(setting.quality)
      }
    }

    rows
  })
}

fn finish(pieces: [Piece], grid: Grid, take picks: List<List<Ints>>, prices: Prices) -> Plan {
  proved require prices.fit(price.top_rung)

  var draft = Draft(grid, picks, prices.rungs)
  draft.top_up(grid, prices.rungs)
  explain.plan_of(pieces, grid, draft, prices.rungs, prices.reported())
}
