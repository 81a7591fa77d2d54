// Hands a walk's picks to planner/plain/blend.stet in the recording's order, and makes its changes.

import parallel
import ../planner/common/menu { floor_of }
import ../planner/common/price
import ../planner/common/seams { any_jump }
import ../planner/plain/blend as plain { Route, Stop }
import ../rate_allocator { Limits, Piece, Setting }
import ./grid { Grid, Ints, lanes }
import ./reach { Stretch }
import ./repair { Prices }
import ./trellis

// The picks are by tile and row.
pub fn blend(
  pieces: [Piece],
  limits: Limits,
  grid: Grid,
  reach: [Stretch],
  prices: Prices,
  edit picks: [List<Ints>],
) {
  proved require prices.fit(price.top_rung)

  lowered = prices.rungs.map(row => one_lower(row))
  wanted = trellis.fill(grid, reach, lowered, 0)
  stops = parallel.filled_by(pieces.size, i => {
    (tile, row, lane) = grid.place_of(i)
    level = picks[tile][row][lane]
    offer = grid.row(tile, row)[level]
    Stop {
      setting: Setting {
        quality: grid.qualities[level],
        size: offer.sizes[lane],
        error: offer.errors[lane],
      },
      wanted: wanted[tile].output.sizes[row][lane],
      refill: grid.tiles[tile].refills[row][lane],
      rung: prices.rungs[tile * grid.height + row][lane],
    }
  })

  route = Route {
    bytes_left: grid.budget - stops.sum(stop => stop.setting.size),
    stops,
    capacity: grid.capacity,
    initial: grid.initial,
    max_jump: limits.max_jump else any_jump,
    min_quality: floor_of(limits),
  }

  for change in plain.changes_to(route, pieces, prices.reported()) {
    (tile, row, lane) = grid.place_of(change.piece)
    picks[tile][row][lane] = grid.level_of(change.setting.quality)
  }
}

fn one_lower(rungs: Ints) -> Ints {
  var lower: Ints = [0; lanes]
  for lane in 0..lanes { lower[lane] = max(rungs[lane], 1) - 1 }
  lower
}
