// The search for prices of planner/plain/repair.stet, round for round.

import parallel
import ../planner/common/bargains { is_sane }
import ../planner/common/price
import ../planner/plain/repair as plain
import ./exact { byte_of, minus, narrow, plus }
import ./grid { Grid, Ints, add_row, are_between, are_totals, is_between, lanes, largest }
import ./market { RungRange }
import ./reach { Stretch }
import ./relay { Lap, from_earlier, from_later, relay }
import ./trellis { Trellis }

// The rungs are by row. `is_slack` says that the budget never pushed the common price up.
pub data Prices { common: i32, rungs: List<Ints>, is_slack: Bool = false }

// No price is off the ladder, or above the rung `top`.
pub spec fn Prices.fit(self, top: Int) -> Bool {
  0 <= @common <= top and are_between(@rungs, 0, top)
}

pub fn Prices.uniform(grid: Grid, rung: Int) -> Prices {
  require 0 <= rung <= price.top_rung
  claim result.fit(rung) and result.common == rung

  rungs = parallel.filled_by(grid.tiles.size * grid.height, _ => [i32(rung); lanes])
  Prices { common: i32(rung), rungs }
}

// The common rung as planner/ has it.
pub fn Prices.reported(self) -> Int {
  if @is_slack { 0 } else { @common }
}

// The rungs of the pieces that follow a row's.
pub inline fn Prices.after(self, row: Size) -> Ints {
  if row + 1 < @rungs.size { @rungs[row + 1] } else { from_later(@rungs[0], @common) }
}

// Also returns the trellis at those prices.
pub fn find_prices(grid: Grid, reach: [Stretch], range: RungRange) -> (Prices, Trellis) {
  require is_sane(range.worst), is_sane(range.best), range.worst <= range.best
  claim result.0.fit(price.top_rung)

  (lowest, highest) = bargains.search_range((range.worst, range.best))
  var prices = Prices.uniform(grid, lowest), step = i32(plain.stride(lowest, highest))
  prove 0 < step <= 8192
  for rung in lowest..highest by Int(step) {
    invariant prices.fit(min(rung, highest + step))

    if not prices.raise_if_too_low(grid, reach, step) { break }
  }

  while step > 1 {
    invariant 0 < step <= 8192 and prices.fit(highest + 16_384 - step)

    step /= 2
    _ = prices.raise_if_too_low(grid, reach, step)
  }

  loop {
    invariant 0 < step <= prices.common + 1 and prices.fit(price.top_rung)

    filled = trellis.fill(grid, reach, prices.rungs, 0)
    if total_of(filled) <= grid.budget or prices.common >= highest {
      prices.is_slack = prices.common == lowest
      return (prices, filled)
    }

    prices.common += step
    common = prices.common
    prices.rungs.parallel_each((_, edit row) => {
      for lane in 0..lanes { row[lane] = max(row[lane], common) }
    })

    step *= 2
  }
}

fn total_of(filled: Trellis) -> Int { filled.sum(lap => lap.output.total) }

// Whether a piece's price was too low. It's `like_next` if nothing in its strip decides that.
const enough: u8 = 0
const too_low: u8 = 1
const like_next: u8 = 2
type Verdicts = [u8; lanes]

// The bytes in each lane's buffer.
type Buffers { buffered: Ints }
  claim is_between(@buffered, 0, largest - 1)

data Playback { verdicts: List<Verdicts>, first: Verdicts, total: Int }

fn Prices.raise_if_too_low(edit self, grid: Grid, reach: [Stretch], step: i32) -> Bool {
  proved require step > 0 and @fit(price.top_rung - step)
  claim every top: Int {
    if (old self).fit(top) { @fit(top + step) }
  }

  filled = trellis.fill(grid, reach, @rungs, step - 1)
  if not grid.has_buffer {
    // Nothing starves, so every piece keeps the common price.
    if total_of(filled) <= grid.budget { return false }
    self = Prices.uniform(grid, @common + step)
    return true
  }

  played = relay(
    filled.size,
    Buffers { buffered: [grid.capacity; lanes] },
    exit => Buffers { buffered: from_earlier(exit.buffered, grid.initial) },
    (tile, buffered) => @play(grid, tile, filled[tile].output.sizes, buffered),
  )

  // For each strip, the verdict on the piece after it.
  var after = List<Verdicts>.filled(played.size, [enough; lanes]), verdict = enough
  for lane in reverse 0..lanes {
    for tile in reverse 0..played.size {
      after[tile][lane] = verdict
      first = played[tile].output.first[lane]
      if first != like_next { verdict = first }
    }
  }

  is_over_budget = played.sum(lap => lap.output.total) > grid.budget
  dragged: i32 = if is_over_budget { @common } else { -1 }
  has_raised = raise_all(edit @rungs, grid.height, played, after, dragged, step)
  if is_over_budget { @common += step }
  has_raised
}

// Calls `raise` on each tile, on all cores.
fn raise_all(
  edit rungs: [Ints],
  height: Size,
  played: [Lap<Buffers, Playback>],
  after: [Verdicts],
  dragged: i32,
  step: i32,
) -> Bool {
  proved require step > 0 and are_between(rungs, 0, price.top_rung - step)
  claim every row in 0..rungs.size { has_risen((old rungs)[row], rungs[row], step) }

  bounds = List.filled_by(played.size + 1, tile => tile * height)
  raised = parallel.map_parts(edit rungs, bounds, (tile, edit part) => {
    invariant every row in bounds[tile]..rungs.size { rungs[row] == (old rungs)[row] }

    raise(edit part, played[tile].output.verdicts, after[tile], dragged, step)
  })

  raised.has(true)
}

spec fn has_risen(before: Ints, after: Ints, most: Int) -> Bool {
  every lane in 0..lanes { before[lane] <= after[lane] <= before[lane] + most }
}

// Raises the rungs that were too low, and those equal to `dragged`. Returns whether there were any.
simd fn raise(
  edit rungs: [Ints],
  verdicts: [Verdicts],
  after: Verdicts,
  dragged: i32,
  step: i32,
) -> Bool {
  proved require step > 0 and are_between(rungs, 0, price.top_rung - step)
  claim every row in 0..rungs.size { has_risen((old rungs)[row], rungs[row], step) }

  var raised: Ints = [0; lanes]
  for row, own in verdicts {
    var next = rungs[row]
    for lane in 0..lanes {
      verdict = if own[lane] == like_next { after[lane] } else { own[lane] }
      rise = if (i32(verdict) == i32(too_low)) | (next[lane] == dragged) { step } else { 0 }
      next[lane] = plus(next[lane], rise)
      raised[lane] |= rise
    }

    rungs[row] = next
  }

  raised.any(rise => rise != 0)
}

// Plays a tile's sizes from the buffers `entry`, and returns the buffers after it.
simd fn Prices.play(
  self,
  grid: Grid,
  tile: Size,
  sizes: [Ints],
  entry: Buffers,
) -> (Buffers, Playback) {
  require sizes.size == grid.height
  proved require are_between(sizes, 0, largest - 1)

  var buffered = entry.buffered
  var totals = [0; lanes]
  var verdicts = List<Verdicts>()
  var blanks: Ints = [0; lanes]
  verdicts.reserve_exact(sizes.size)
  for lane in 0..lanes {
    blanks[lane] = i32((-grid.start_of(tile, lane)).clamp(0, grid.height))
  }

  (capacity, common) = (grid.capacity, @common)
  for row, size in sizes {
    invariant is_between(buffered, 0, largest - 1) and are_totals(totals, row)

    (rungs, next) = (@rungs[tile * grid.height + row], @after(tile * grid.height + row))
    refills = grid.tiles[tile].refills[row]
    var found: Ints = [0; lanes], bytes: Ints = [0; lanes]
    for lane in 0..lanes {
      invariant is_between(buffered, 0, largest - 1) and is_between(found, enough, like_next)

      (rises, falls) = (next[lane] > rungs[lane], next[lane] < rungs[lane])
      starves = size[lane] > buffered[lane]
      taken = if starves | falls { buffered[lane] } else { size[lane] }
      refilled = plus(minus(buffered[lane], taken), refills[lane])
      fills = refilled >= capacity
      spills = (fills | rises) & (rungs[lane] > common) & (not falls)
      bytes[lane] = plus(taken, if spills { minus(refilled, capacity) } else { 0 })
      buffered[lane] = if fills | rises { capacity } else { refilled }

      // Blanks keep the price of the first piece.
      var verdict = i32(like_next)
      verdict = if rises { i32(too_low) } else { verdict }
      verdict = if falls | (fills & (narrow(row) >= blanks[lane])) { i32(enough) } else { verdict }

      found[lane] = if starves { i32(too_low) } else { verdict }
    }

    var packed: Verdicts = [0; lanes]
    for lane in 0..lanes { packed[lane] = byte_of(found[lane]) }
    add_row(edit totals, bytes, proof_only(row))
    verdicts.push(packed)
  }

  var later = [like_next; lanes]
  for row in reverse 0..verdicts.size {
    own = verdicts[row]
    for lane in 0..lanes {
      later[lane] = if own[lane] == like_next { later[lane] } else { own[lane] }
    }

    verdicts[row] = later
  }

  (Buffers { buffered }, Playback { verdicts, first: later, total: totals.sum() })
}
