// Turns a draft that's topped up into a plan, with the constraints of planner/common/explain.stet.

import parallel
import ../planner/common/explain { with_floor }
import ../planner/common/price
import ../rate_allocator { Constraint, Piece, Plan }
import ./draft { Draft }
import ./exact { bit_of, minus }
import ./grid {
  Grid, Ints, Offers, are_between, floats_of, is_between, lanes, most_levels, picked, prices_at,
  widened,
}
import ./slip { Slip }

// What the plan says about one piece.
data Verdict { error: F32, pick: u8, constraint: Constraint }

pub fn plan_of(pieces: [Piece], grid: Grid, take draft: Draft, rungs: [Ints], common: Int) -> Plan {
  proved require are_between(rungs, 0, price.top_rung)

  total_size = grid.budget - draft.bytes_left
  var tiles = parallel.filled_by(grid.tiles.size, tile => judge_tile(grid, draft, rungs, tile))
  _ = take draft.strips

  // The errors are added in the recording's order, since another would round differently.
  var constraints = List<Constraint>(), levels = List<u8>(), total_error = 0.0
  constraints.reserve_exact(pieces.size)
  levels.reserve_exact(pieces.size)
  for lane in 0..lanes {
    for tile, verdicts in tiles {
      blanks = (-grid.start_of(tile, lane)).clamp(0, grid.height)
      strip = verdicts[lane * grid.height + blanks..(lane + 1) * grid.height]
      for verdict in strip { total_error += F64(verdict.error) }
      for verdict in strip { constraints.push(verdict.constraint) }
      for verdict in strip { levels.push(verdict.pick) }
    }
  }

  tiles.clear()
  for tile in grid.tiles {
    for i in tile.pins { constraints[i] = :pinned }
  }

  choices = if grid.is_in_order {
    parallel.map(levels, level => Size(level))
  } else {
    parallel.filled_by(pieces.size, i => choice_of(grid, pieces, i, levels[i]))
  }

  // A grid has no settings under the floor, so they're read from the pieces.
  if grid.min_quality is some(floor) {
    constraints.parallel_each((i, edit constraint) => {
      if constraint == :pinned { return }
      (settings, (tile, row, lane)) = (pieces[i].settings[..], grid.place_of(i))
      per_byte = price.at(rungs[tile * grid.height + row][lane])
      constraint = with_floor(constraint, settings, settings[choices[i]], floor, per_byte)
    })
  }

  Plan { choices, constraints, total_size, total_error, price: price.at(common) }
}

inline fn choice_of(grid: Grid, pieces: [Piece], i: Size, level: u8) -> Size {
  pieces[i].settings.find_where(setting => setting.quality == grid.qualities[level])
    else fail Slip { what: "a level wasn't offered" }
}

// A row's picks, the levels within the jump limit as bits, and the extra bytes that the buffer has.
data Standing { picks: Ints, allowed: Ints, rooms: Ints }

fn standings_of(grid: Grid, draft: Draft, tile: Size) -> List<Standing> {
  zeros: Ints = [0; lanes]
  var rows = List.filled(grid.height, Standing { picks: zeros, allowed: zeros, rooms: zeros })
  for lane in 0..lanes {
    index = lane * grid.tiles.size + tile
    slots = draft.strips[index].slots[..]
    if draft.strips.get(index + grid.tiles.size) is some(next) { next.fetch() }
    for row, slot in slots {
      rows[row].picks[lane] = slot.pick
      rows[row].rooms[lane] = slot.buffered - slot.size - slot.reserve
      rows[row].allowed[lane] = if 0 < row < slots.size - 1 and index * grid.height > grid.blanks {
        grid.window_bits[slots[row - 1].pick] & grid.window_bits[slots[row + 1].pick]
      } else {
        draft.within_jump(grid, index * grid.height + row)
      }
    }
  }

  rows
}

// Returns one strip after another.
fn judge_tile(grid: Grid, draft: Draft, rungs: [Ints], tile: Size) -> List<Verdict> {
  proved require are_between(rungs, 0, price.top_rung)

  standings = standings_of(grid, draft, tile)
  rows = judge_rows(grid, tile, standings, rungs, i32(min(draft.bytes_left, i32.max_value())))
  var verdicts = List<Verdict>()
  verdicts.reserve_exact(lanes * grid.height)
  for lane in 0..lanes {
    for row, (errors, codes) in rows {
      verdicts.push(Verdict {
        error: errors[lane],
        pick: u8(standings[row].picks[lane]),
        constraint: Constraint.all.get(codes[lane])
          else fail Slip { what: "the top-up missed a change" },
      })
    }
  }

  verdicts
}

// Returns each row's errors and constraints.
simd fn judge_rows(
  grid: Grid,
  tile: Size,
  standings: [Standing],
  rungs: [Ints],
  bytes_left: i32,
) -> List<([F32; lanes], Ints)> {
  proved require are_between(rungs, 0, price.top_rung)

  var rows = List<([F32; lanes], Ints)>()
  rows.reserve_exact(standings.size)
  for row, standing in standings {
    offers = grid.row(tile, row)
    own = picked(offers, standing.picks)
    rows.push(
      (own.errors, judge_row(offers, own, standing, rungs[tile * grid.height + row], bytes_left))
    )
  }

  rows
}

inline fn code(constraint: Constraint) -> i32 { i32(Int(constraint)) }

// Returns each constraint's position, or -1 where nothing is in the way of a better setting.
inline fn judge_row(
  row: [Offers],
  own: Offers,
  at: Standing,
  rungs: Ints,
  bytes_left: i32,
) -> Ints {
  proved require is_between(rungs, 0, price.top_rung) and row.size <= most_levels

  prices = prices_at(rungs)

  // The favorite is the best buy at the price, and the wanted one the best step to less error.
  var least = [F64.infinity(); lanes]
  var favorite_extra: Ints = [0; lanes]
  var favorite: Ints = [0; lanes]
  var savings = [0.0; lanes], wanted_extra: Ints = [0; lanes], wanted: Ints = [0; lanes]
  (own_errors, own_sizes) = (widened(own.errors), floats_of(own.sizes))
  for level, other in row {
    (errors, sizes) = (widened(other.errors), floats_of(other.sizes))
    bit = bit_of(level)
    for lane in 0..lanes {
      extra = minus(other.sizes[lane], own.sizes[lane])
      cost = errors[lane] + prices[lane] * sizes[lane]
      is_cheaper = cost < least[lane]
      least[lane] = if is_cheaper { cost } else { least[lane] }
      favorite[lane] = if is_cheaper { bit } else { favorite[lane] }
      favorite_extra[lane] = if is_cheaper { extra } else { favorite_extra[lane] }

      gain = own_errors[lane] - errors[lane]
      ratio = gain / (sizes[lane] - own_sizes[lane])
      saving = if extra <= 0 { F64.infinity() } else { ratio }
      is_wanted = (gain > 0.0) & (saving > savings[lane])
      savings[lane] = if is_wanted { saving } else { savings[lane] }
      wanted[lane] = if is_wanted { bit } else { wanted[lane] }
      wanted_extra[lane] = if is_wanted { extra } else { wanted_extra[lane] }
    }
  }

  // Each line overrules those before it.
  var codes: Ints = [0; lanes]
  for lane in 0..lanes {
    is_too_far = wanted[lane] & at.allowed[lane] == 0
    is_raised = (favorite_extra[lane] < 0) & (favorite[lane] & at.allowed[lane] == 0)
    var found: i32 = if is_too_far { code(:jump) } else { -1 }
    found = if wanted_extra[lane] > bytes_left { code(:budget) } else { found }
    found = if wanted_extra[lane] > at.rooms[lane] { code(:buffer) } else { found }
    found = if is_too_far & (savings[lane] > prices[lane]) { code(:jump) } else { found }
    found = if wanted[lane] == 0 { code(:nothing_better) } else { found }
    codes[lane] = if is_raised { code(:raised_by_jump) } else { found }
  }

  codes
}
