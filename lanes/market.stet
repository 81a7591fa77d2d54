// Gives the allocation of planner/common/bargains.stet, but only finds a few pieces' hulls.
//
// A piece's best buy at one price takes no hull to find. If it's the same at two prices, the piece
// has no bargain between them. So a sample narrows the common price to a few rungs, and only the
// pieces with a bargain near those rungs need a closer look.

import parallel
import ../planner/common/bargains
import ../planner/common/price
import ../rate_allocator { Setting }
import ./exact { narrow }
import ./grid {
  Grid, Ints, Offers, lanes, most_levels, setting_at, floats_of, widened, fetch_ahead,
}

pub data Allocation {
  // The level of each piece, by tile and row.
  picks: List<List<Ints>>,
  rung: Int,
  range: RungRange,
}

// The rungs of the worst and the best bargain.
pub data RungRange { worst: Int, best: Int }

// Every bargain saves more than the first of these for each byte, and less than the second.
const no_price = 1e-100
const any_price = 1e60

// A price is moved by this share where rounding mustn't hide a bargain that's right at it.
const margin = 1.0 / 4096.0

// Returns none if no piece has a choice to make, or the smallest settings go over the budget.
pub fn allocate(grid: Grid) -> Allocation? {
  sample = sample_of(grid)
  first_guess = rung_for(sample, grid.levels(), F64(grid.budget) / F64(grid.height))
  (total, range) = survey(grid, price.at(first_guess))
  if range.worst > range.best { return none }

  // The survey shows by how much the sample was off.
  sampled = F64(size_at(sample, grid.levels(), price.at(first_guess)))
  guess = rung_for(sample, grid.levels(), F64(grid.budget) * sampled / F64(max(total, 1)))
    .clamp(range.worst, range.best)

  var width = 4
  loop {
    (low, high) = (max(guess - width, range.worst), min(guess + width, range.best + 1))
    var parts = parallel.filled_by(grid.tiles.size, tile => buy_between(grid, tile, low, high))
    if common_rung(parts, low, high, grid.budget, range) is some(rung) {
      var picks = List<List<Ints>>()
      for edit part in parts {
        for step in part.steps {
          if step.rung >= rung { part.picks[step.row][step.lane] = step.level }
        }

        picks.push(part.picks.take())
      }

      return Allocation { picks, rung, range }
    }

    if low == range.worst and high > range.best { return none }
    width *= 4
  }
}

// One row of each tile.
fn sample_of(grid: Grid) -> List<Offers> {
  var sample = List<Offers>()
  for tile in 0..grid.tiles.size { sample.extend(grid.row(tile, tile % grid.height)) }
  sample
}

// About the lowest rung at which some rows fit a budget.
fn rung_for(rows: [Offers], levels: Size, budget: F64) -> Int {
  var low = price.rung_of(no_price), high = price.rung_of(any_price)
  while low < high {
    middle = (low + high) / 2
    if F64(size_at(rows, levels, price.at(middle))) > budget {
      low = middle + 1
    } else {
      high = middle
    }
  }

  low
}

simd fn size_at(rows: [Offers], levels: Size, per_byte: F64) -> Int {
  require levels <= most_levels

  var total = 0
  for row in rows.chunks(levels) { total += sum_of(best_buys(row, per_byte).sizes) }
  total
}

inline fn sum_of(sizes: Ints) -> Int {
  var total = 0
  for lane in 0..lanes { total += sizes[lane] }
  total
}

data Buys { levels: Ints, sizes: Ints }

// It compares differences, and not costs, so that a large error doesn't round the price away.
inline fn best_buys(row: [Offers], per_byte: F64) -> Buys {
  proved require row.size <= most_levels

  var levels: Ints = [0; lanes], sizes = row[0].sizes
  var bytes = floats_of(sizes), errors = widened(row[0].errors)
  fetch_ahead(row, 0)
  for level in 1..row.size {
    fetch_ahead(row, level)
    other = row[level]
    (other_bytes, other_errors) = (floats_of(other.sizes), widened(other.errors))
    for lane in 0..lanes {
      is_better = errors[lane] - other_errors[lane] > per_byte * (other_bytes[lane] - bytes[lane])
      levels[lane] = if is_better { narrow(level) } else { levels[lane] }
      sizes[lane] = if is_better { other.sizes[lane] } else { sizes[lane] }
      bytes[lane] = if is_better { other_bytes[lane] } else { bytes[lane] }
      errors[lane] = if is_better { other_errors[lane] } else { errors[lane] }
    }
  }

  Buys { levels, sizes }
}

// A bit for each lane in which they differ.
inline fn differences(a: Ints, b: Ints) -> u32 {
  var found: u32 = 0
  for lane in 0..lanes {
    found |= if a[lane] != b[lane] { u32(1) << lane } else { 0 }
  }

  found
}

// Returns about how many bytes the recording takes at a price, and the exact range.
fn survey(grid: Grid, per_byte: F64) -> (Int, RungRange) {
  parallel.fold(
    grid.tiles.size,
    8,
    (0, RungRange { worst: price.rung_of(any_price), best: price.rung_of(no_price) }),
    (edit found, tile) => { found.0 += survey_tile(grid, tile, per_byte, edit found.1) },
    (edit found, take part) => {
      found.0 += part.0
      found.1.worst = min(found.1.worst, part.1.worst)
      found.1.best = max(found.1.best, part.1.best)
    },
  )
}

simd fn survey_tile(grid: Grid, tile: Size, per_byte: F64, edit range: RungRange) -> Int {
  var total = 0, hull = Hull {}
  for row in grid.tiles[tile].offers.chunks(grid.levels()) {
    total += sum_of(best_buys(row, per_byte).sizes)
    cheap = best_buys(row, price.at(range.worst) * (1.0 + margin))
    dear = best_buys(row, price.at(range.best + 1) * (1.0 - margin))
    var outside = differences(cheap.levels, best_buys(row, no_price).levels)
      | differences(dear.levels, best_buys(row, any_price).levels)
    while outside != 0 {
      hull.find(row, outside.trailing_zeros())
      outside &= outside - 1
      for i in 1..hull.picks.size {
        range = RungRange {
          worst: min(range.worst, hull.rung(i)),
          best: max(range.best, hull.rung(i)),
        }
      }
    }
  }

  total
}

// One piece's hull. It's kept from piece to piece for its memory.
data Hull { settings: List<Setting> = [], picks: List<Size> = [] }

fn Hull.find(edit self, row: [Offers], lane: Size) {
  @settings.clear()
  for level in 0..row.size {
    if row[level].errors[lane].is_finite() { @settings.push(setting_at(row, level, lane)) }
  }

  bargains.find_hull(@settings, 0, @settings.size, edit @picks)
}

fn Hull.at(self, i: Size) -> Setting { @settings[@picks[i]] }

// The highest price at which the step up to the hull's setting i is worth taking.
fn Hull.rung(self, i: Size) -> Int { price.rung_of(bargains.saving_per_byte(@at(i - 1), @at(i))) }

// A tile's picks at one price, and the steps that prices a little lower would buy.
data Part { picks: List<Ints>, size: Int, steps: List<Step> }
data Step { row: Size, lane: Size, level: i32, bytes: Int, rung: Int }

simd fn buy_between(grid: Grid, tile: Size, low: Int, high: Int) -> Part {
  var picks = List<Ints>(), size = 0, steps = List<Step>(), hull = Hull {}
  picks.reserve_exact(grid.height)
  for row in 0..grid.height {
    offers = grid.row(tile, row)
    dear = best_buys(offers, price.at(high) * (1.0 + margin))
    cheap = best_buys(offers, price.at(low) * (1.0 - margin))
    picks.push(dear.levels)
    size += sum_of(dear.sizes)

    var unsure = differences(dear.levels, cheap.levels)
    while unsure != 0 {
      lane = unsure.trailing_zeros()
      unsure &= unsure - 1
      hull.find(offers, lane)
      var bought = hull.at(0)
      for i in 1..hull.picks.size {
        rung = hull.rung(i)
        if rung < low { break }
        if rung >= high {
          bought = hull.at(i)
        } else {
          bytes = hull.at(i).size - hull.at(i - 1).size
          steps.push(Step { row, lane, level: hull.at(i).quality, bytes, rung })
        }
      }

      size += bought.size - offers[picks[row][lane]].sizes[lane]
      picks[row][lane] = bought.quality
    }
  }

  Part { picks, size, steps }
}

// Returns none if the common price isn't between the two rungs.
fn common_rung(parts: [Part], low: Int, high: Int, budget: Size, range: RungRange) -> Int? {
  var spent = parts.sum(part => part.size), bytes_by_rung = List.filled(high - low, 0)
  if spent > budget { return none }
  for part in parts {
    for step in part.steps { bytes_by_rung[step.rung - low] += step.bytes }
  }

  for rung in reverse low..high {
    spent += bytes_by_rung[rung - low]
    if spent > budget { return rung + 1 }
  }

  if low == range.worst { 0 } else { none }
}

// Whether the picks keep to the buffer and the jump limit.
pub fn Allocation.is_allowed(self, grid: Grid) -> Bool {
  if not grid.has_buffer and not grid.has_jumps() { return true }

  var buffered = grid.initial, window = grid.all_levels()
  for lane in 0..lanes {
    for tile, picks in @picks {
      for row in max(-grid.start_of(tile, lane), 0)..grid.height {
        pick = picks[row][lane]
        size = grid.row(tile, row)[pick].sizes[lane]
        if size > buffered or not (window.start <= pick < window.end) { return false }
        buffered = min(buffered - size + grid.tiles[tile].refills[row][lane], grid.capacity)
        window = grid.windows[pick]
      }
    }
  }

  true
}
