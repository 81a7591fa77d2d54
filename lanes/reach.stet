// Of the states that planner/plain/reach.stet keeps for a pick, this follows just the one with the
// fullest buffer. That says exactly which picks can be reached, and with how many bytes in the
// buffer. No state that's left out has spent more, so it also says where the budget can't be in a
// walk's way.

import ./exact { bit_of, minus, plus }
import ./grid {
  Floats, Grid, Ints, Offers, are_between, is_between, lanes, largest, floats_of, fetch_ahead,
}
import ./relay { from_earlier, relay }
import ./slip { Slip }

// Each lane has the bytes in its buffer, or -1.
pub spec fn is_buffered(row: Ints) -> Bool { is_between(row, -1, largest - 1) }

pub spec fn are_buffered(rows: [Ints]) -> Bool { are_between(rows, -1, largest - 1) }

// For each level, the buffer as the next piece starts, or -1 if the level can't be reached, and the
// bytes spent beyond those of the lane's cheapest level.
type Front { buffered: List<Ints>, spent: List<Floats> }
  claim are_buffered(@buffered)

// The bytes by which a strip raises the cheapest level, and the most that any level spends in it.
data Run { reached: List<Ints>, growth: Floats, peak: Floats }

pub type Stretch {
  // For each level, the buffer as the tile starts.
  pub readonly entry: List<Ints>,

  // For each row, the levels that can be reached, as bits.
  pub readonly reached: List<Ints>,

  // No state in a strip has spent more than this since the recording began.
  pub readonly most_spent: [Int; lanes],
}
  claim are_buffered(@entry)

// Returns a Stretch for each tile, or none unless there's sure to be a valid plan.
pub fn explore(grid: Grid) -> List<Stretch>? {
  guess = Front {
    buffered: List.filled(grid.levels(), [grid.capacity; lanes]),
    spent: List.filled(grid.levels(), [0.0; lanes]),
  }

  var laps = relay(
    grid.tiles.size,
    guess,
    exit => Front {
      buffered: exit.buffered.map(row => from_earlier(row, grid.initial)),
      spent: exit.spent.map(row => from_earlier(row, 0.0)),
    },
    (tile, entry) => explore_tile(grid, tile, entry),
  )

  // A lane that dies stays dead, and so do those after it.
  if laps[laps.size - 1].exit.buffered.all(row => row[lanes - 1] < 0) { return none }

  var stretches = List<Stretch>(), spent = 0
  for edit lap in laps {
    stretches.push(Stretch {
      entry: lap.entry.buffered.take(),
      reached: lap.output.reached.take(),
      most_spent: [0; lanes],
    })
  }

  for lane in 0..lanes {
    for tile, lap in laps {
      stretches[tile].most_spent[lane] = spent + whole(lap.output.peak[lane])
      spent += whole(lap.output.growth[lane])
    }
  }

  if spent > grid.budget { none } else { stretches }
}

fn whole(bytes: F64) -> Int {
  bytes.to_int() else fail Slip { what: "a total isn't a number of bytes" }
}

simd fn explore_tile(grid: Grid, tile: Size, entry: Front) -> (Front, Run) {
  var front = copy entry, next = copy entry
  var reached = List<Ints>(), growth = [0.0; lanes], peak = [0.0; lanes]
  reached.reserve_exact(grid.height)
  capacity = grid.capacity
  for row, refills in grid.tiles[tile].refills {
    offers = grid.row(tile, row)
    var bits: Ints = [0; lanes], least = [F64.infinity(); lanes], most = [0.0; lanes]
    var best: Ints = [0; lanes], spent = [0.0; lanes]
    for level, window in grid.windows {
      invariant is_buffered(best) and are_buffered(next.buffered)

      if level == 0 or window != grid.windows[level - 1] {
        (best, spent) = (copy front.buffered[window.start], copy front.spent[window.start])
        for from in window.start + 1..window.end {
          (other, bytes) = (front.buffered[from], front.spent[from])
          for lane in 0..lanes {
            wins = (other[lane] > best[lane])
              | ((other[lane] == best[lane]) & (bytes[lane] < spent[lane]))
            spent[lane] = if wins { bytes[lane] } else { spent[lane] }
            best[lane] = max(best[lane], other[lane])
          }
        }
      }

      fetch_ahead(offers, level)
      bit = bit_of(level)
      left = left_after(best, offers[level])
      sizes = floats_of(offers[level].sizes)
      var total = [0.0; lanes]
      for lane in 0..lanes {
        is_reached = left[lane] >= 0
        bytes = spent[lane] + sizes[lane]
        total[lane] = if is_reached { bytes } else { F64.infinity() }
        bits[lane] |= if is_reached { bit } else { 0 }
        least[lane] = if total[lane] < least[lane] { total[lane] } else { least[lane] }
        most[lane] = if is_reached & (bytes > most[lane]) { bytes } else { most[lane] }
      }

      next.buffered[level] = refilled(left, refills, capacity)
      next.spent[level] = total
    }

    for lane in 0..lanes {
      least[lane] = if bits[lane] == 0 { 0.0 } else { least[lane] }
      top = growth[lane] + most[lane]
      peak[lane] = if top > peak[lane] { top } else { peak[lane] }
      growth[lane] += least[lane]
    }

    for edit total in next.spent {
      for lane in 0..lanes { total[lane] -= least[lane] }
    }

    reached.push(bits)
    swap(edit front, edit next)
  }

  (front, Run { reached, growth, peak })
}

// It's negative where the level isn't offered, or doesn't fit.
pub inline fn left_after(buffered: Ints, offer: Offers) -> Ints {
  proved require is_buffered(buffered)
  claim is_between(result, -largest, largest - 1)

  var left: Ints = [0; lanes]
  for lane in 0..lanes {
    left[lane] = if offer.errors[lane] < F32.infinity() {
      minus(buffered[lane], offer.sizes[lane])
    } else {
      -1
    }
  }

  left
}

pub inline fn refilled(left: Ints, refills: Ints, capacity: i32) -> Ints {
  proved require is_between(left, -largest, largest - 1) and is_between(refills, 0, largest)
  proved require 0 <= capacity < largest
  claim is_buffered(result)

  var buffered: Ints = [0; lanes]
  for lane in 0..lanes {
    buffered[lane] = if left[lane] < 0 {
      -1
    } else {
      min(plus(left[lane], refills[lane]), capacity)
    }
  }

  buffered
}
