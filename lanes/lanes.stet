// A faster way to the very plan that planner/ makes, for a recording whose pieces share a ladder of
// qualities. Each stage here gives the answers of the one that it names there.

import parallel
import ../rate_allocator { Limits, Piece, Plan }
import ./draft { Draft }
import ./explain
import ./grid { Grid, lanes }
import ./market

// Returns none to leave a recording to planner/, as it does any that has no plan. `height` is the
// number of rows in a tile, which has to be a power of two and doesn't affect the plan.
pub fn plan(pieces: [Piece], limits: Limits, height: Size) -> Plan? {
  grid = try Grid.of(pieces, limits, height)
  allocation = try market.allocate(grid)
  if not allocation.is_allowed(grid) { return none }

  rungs = parallel.filled_by(grid.tiles.size * height, _ => [i32(allocation.rung); lanes])
  var draft = Draft(grid, take allocation.picks, rungs)
  draft.top_up(grid, rungs)
  explain.plan_of(pieces, grid, draft, rungs, allocation.rung)
}
