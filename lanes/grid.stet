// A recording that's laid out so that vector code can work on 16 parts of it at once.
//
// The recording is cut into 16 equal lanes, which lie side by side. So a row has one piece from
// each lane, and the next row has the pieces that follow them. The rows are grouped into tiles,
// which threads share out. One lane of one tile is a strip.
//
// Blank pieces in front of the recording fill out the first lane. They offer every level, with no
// size or error, and no bytes arrive while they play.

import parallel
import ../planner/common/price
import ../rate_allocator { Buffer, Limits, Piece, Setting }
import ./exact { narrow, plus_wide, shifted, unsigned }
import ./slip { Slip }

pub const lanes = 16
pub type Ints = [i32; lanes]
pub type Floats = [F64; lanes]

// A set of levels fits in 16 bits.
pub const most_levels = 16

// Sizes, durations and the buffer have to be under this, so that two add up within an i32.
pub const largest = 1 << 30

// How many pieces the ladder is read from.
const surveyed = 256

pub spec fn is_between(row: Ints, least: Int, most: Int) -> Bool {
  every lane in 0..lanes { least <= row[lane] <= most }
}

pub spec fn are_between(rows: [Ints], least: Int, most: Int) -> Bool {
  every row in rows { is_between(row, least, most) }
}

// One level of one row. A piece that doesn't offer the level has an infinite error there.
pub type Offers { pub readonly sizes: Ints, pub readonly errors: [F32; lanes] }
  claim is_between(@sizes, 0, largest - 1)

pub type Tile {
  // Each row's levels, in order. A pinned piece offers only the pinned one, and no piece offers one
  // that's under the floor.
  pub readonly offers: List<Offers>,

  // The bytes that arrive while each piece plays.
  pub readonly refills: List<Ints>,

  // The indexes of the pinned pieces.
  pub readonly pins: List<Size>,
}
  claim are_between(@refills, 0, largest)

// The levels from `start` up to `end`.
pub data Window { start: Size, end: Size } where start < most_levels and end <= most_levels

pub type Grid {
  pub readonly tiles: List<Tile>,

  // The rows in a tile, which is 2 to the power of `shift`, and the blank pieces.
  pub readonly height: Size,
  pub readonly shift: Int where 0 <= it < 32,
  pub readonly blanks: Size,

  // The ladder of qualities that the pieces share. In lanes/, a level is always an index into it.
  pub readonly qualities: List<i32>,

  // For each level, those that are within the jump limit of it.
  pub readonly windows: List<Window>,
  pub readonly window_bits: List<i32>,

  // Whether every piece lists the whole ladder in order, so that a level is also a choice.
  pub readonly is_in_order: Bool,

  pub readonly has_buffer: Bool,

  // These two leave out the byte that has to stay in the buffer, so 0 is still safe.
  pub readonly capacity: i32,
  pub readonly initial: i32,

  pub readonly budget: Size,
  pub readonly min_quality: i32?,
}
  claim 0 <= @initial <= @capacity < largest
  claim 0 < @height <= largest
  claim 0 < @qualities.size <= most_levels and @windows.size == @qualities.size

// A tile as it's first read, with durations in place of its refills.
data Reading { tile: Tile, ticks: [Size; lanes], is_in_order: Bool }

data DoesNotFit {}

// Returns none if the pieces don't share a short ladder, a number is too large for a lane, there's
// a hold or a cut that lifts a limit, a piece can't meet the floor, or the input is malformed.
pub fn Grid.of(pieces: [Piece], limits: Limits, height: Size) -> Grid? {
  require height.is_power_of_two(), 0 < height <= largest

  if (limits.min_hold else 0) > 0 { return none }

  // Having no buffer is like having one that holds any piece, and refills at once.
  buffer = limits.buffer else Buffer { capacity: largest, initial: largest, bytes_per_second: 0 }
  if not (0 < buffer.initial <= buffer.capacity <= largest) { return none }

  qualities = ladder_of(pieces.first_items(surveyed))
  if not (0 < qualities.size <= most_levels) { return none }

  // Totals have to be exact in an F64.
  size_limit = min(largest, (1 << 53) / pieces.size)
  count = pieces.size.ceil_div(lanes * height)
  blanks = count * lanes * height - pieces.size
  var readings = parallel.filled_by(count, tile => {
    read_tile(pieces, qualities, tile * height - blanks, count * height, height, size_limit, limits)
  }) catch _ {
    return none
  }

  if limits.buffer is none {
    for edit reading in readings { reading.tile.refills.fill([largest - 1; lanes]) }
  } else {
    turn_into_refills(edit readings, buffer)
  }

  windows = qualities.map(quality => window_of(qualities, quality, limits.max_jump))
  is_in_order = readings.all(reading => reading.is_in_order)
  var tiles = List<Tile>()
  for reading in take readings { tiles.push(take reading.tile) }
  Grid {
    tiles,
    height,
    blanks,
    shift: height.bit_width() - 1,
    window_bits: windows.map(window => i32((1 << window.end) - (1 << window.start))),
    windows,
    qualities,
    is_in_order,
    has_buffer: limits.buffer is not none,
    capacity: i32(buffer.capacity - 1),
    initial: i32(buffer.initial - 1),
    budget: limits.budget,
    min_quality: limits.min_quality,
  }
}

fn ladder_of(pieces: [Piece]) -> List<i32> {
  var qualities = List<i32>()
  for piece in pieces {
    for setting in piece.settings {
      if qualities.size <= most_levels { qualities.push_unique(setting.quality) }
    }
  }

  qualities.sorted()
}

fn window_of(qualities: [i32], quality: Int, max_jump: Size?) -> Window {
  jump = max_jump else return Window { start: 0, end: qualities.size }
  Window {
    start: qualities.count(other => other < quality - jump),
    end: qualities.count(other => other <= quality + jump),
  }
}

// The first lane starts at piece `first`, which is negative for a blank.
fn read_tile(
  pieces: [Piece],
  qualities: [i32],
  first: Int,
  lane_length: Size,
  height: Size,
  size_limit: Int,
  limits: Limits,
) -> Reading fails DoesNotFit {
  proved require size_limit <= largest

  levels = qualities.size
  var offers = List.filled(height * levels, Offers { sizes: [0; lanes], errors: [0; lanes] })
  var durations = List<Ints>.filled(height, [0; lanes]), ticks: [Size; lanes] = [0; lanes]
  var pins = List<Size>(), is_in_order = true
  for row in 0..height {
    invariant are_between(durations, 0, largest)

    edit slots = offers[row * levels..(row + 1) * levels]
    for lane in 0..lanes {
      index = first + lane * lane_length + row
      if index < 0 { continue }
      pieces.prefetch(index + 6)
      if pieces.get(index + 2) is some(later) {
        for k in 0..later.settings.size by 4 { later.settings.prefetch(k) }
      }

      piece = pieces[index]
      if piece.duration >= largest { fail DoesNotFit {} }
      if piece.cut and limits.max_jump is not none and index > 0 { fail DoesNotFit {} }
      durations[row][lane] = i32(piece.duration)
      ticks[lane] += piece.duration

      if not place_in_order(piece.settings, qualities, size_limit, edit slots, lane) {
        place_by_quality(piece.settings, qualities, size_limit, edit slots, lane)
        is_in_order = false
      }

      if piece.pin is some(pin) {
        pinned = piece.settings.get(pin) else fail DoesNotFit {}
        for level, quality in qualities {
          if quality != pinned.quality { slots[level].errors[lane] = F32.infinity() }
        }

        pins.push(index)
      }

      if limits.min_quality is some(floor) {
        for level, quality in qualities {
          if quality < floor { slots[level].errors[lane] = F32.infinity() }
        }

        if not slots.any(slot => slot.errors[lane].is_finite()) { fail DoesNotFit {} }
      }
    }
  }

  Reading { tile: Tile { offers, refills: durations, pins }, ticks, is_in_order }
}

// Returns false, and leaves the lane half done, unless the settings are just the ladder's.
inline fn place_in_order(
  settings: [Setting],
  qualities: [i32],
  size_limit: Int,
  edit slots: [Offers],
  lane: Size,
) -> Bool {
  proved require size_limit <= largest

  if settings.size != qualities.size { return false }
  for level, setting in settings {
    if setting.quality != qualities[level] or not fits(setting, size_limit) { return false }
    slots[level].sizes[lane] = i32(setting.size)
    slots[level].errors[lane] = setting.error
  }

  true
}

fn place_by_quality(
  settings: [Setting],
  qualities: [i32],
  size_limit: Int,
  edit slots: [Offers],
  lane: Size,
) fails DoesNotFit {
  proved require size_limit <= largest

  if settings.is_empty() { fail DoesNotFit {} }
  for edit slot in slots { slot.errors[lane] = F32.infinity() }
  for setting in settings {
    edit slot = slots[qualities.find(setting.quality) else fail DoesNotFit {}]
    if slot.errors[lane].is_finite() or not fits(setting, size_limit) { fail DoesNotFit {} }
    slot.sizes[lane] = i32(setting.size)
    slot.errors[lane] = setting.error
  }
}

fn fits(setting: Setting, size_limit: Int) -> Bool {
  setting.size < size_limit and setting.error.is_finite()
}

fn turn_into_refills(edit readings: [Reading], buffer: Buffer) {
  proved require buffer.capacity <= largest
  claim never panics

  // First, each strip's ticks become the tick at which it starts. Whole seconds deliver whole
  // bytes, so it's counted from the start of its second, which keeps it small.
  var now: Size = 0
  for lane in 0..lanes {
    for edit reading in readings {
      now = (now + replace(edit reading.ticks[lane], now)) % buffer.ticks_per_second
    }
  }

  readings.parallel_each((_, edit reading) => {
    for lane, start in reading.ticks { reading.tile.deliver(buffer, lane, start) }
  })
}

// Turns a strip's durations into refills. It starts at the tick `start`.
fn Tile.deliver(edit self, buffer: Buffer, lane: Size, start: Size) {
  proved require buffer.capacity <= largest and lane < lanes

  var remainder: Int = delivery(buffer, start).1, duration = 0, bytes = 0, fraction = 0
  for row in 0..@refills.size {
    invariant bytes >= 0 and are_between(@refills, 0, largest)

    if @refills[row][lane] != duration {
      duration = @refills[row][lane]
      (bytes, fraction) = delivery(buffer, duration)
    }

    carry = Int(remainder + fraction >= buffer.ticks_per_second)
    remainder += fraction - carry * buffer.ticks_per_second
    @refills[row][lane] = i32(min(bytes + carry, buffer.capacity))
  }
}

// The whole bytes that arrive in some ticks, up to a bufferful, and the part of one that's left.
fn delivery(buffer: Buffer, ticks: Size) -> (Size, Size) {
  due = i128(ticks) * buffer.bytes_per_second
  bytes = due / buffer.ticks_per_second
  (Int(min(bytes, buffer.capacity)), Int(due - bytes * buffer.ticks_per_second))
}

pub fn Grid.levels(self) -> Size { @qualities.size }

// The level of a quality that one of the pieces offers.
pub inline fn Grid.level_of(self, quality: i32) -> i32 {
  i32(@qualities.find(quality) else fail Slip { what: "a quality is off the ladder" })
}

pub fn Grid.all_levels(self) -> Window { Window { start: 0, end: @levels() } }

// Whether the jump limit rules anything out.
pub fn Grid.has_jumps(self) -> Bool { @windows.any(window => window != @all_levels()) }

// The index in the recording of a strip's first piece. It's negative for a blank.
pub fn Grid.start_of(self, tile: Size, lane: Size) -> Int {
  (lane * @tiles.size + tile) * @height - @blanks
}

// The tile, row and lane of one of the recording's pieces.
pub inline fn Grid.place_of(self, piece: Size) -> (Size, Size, Size) { @place_at(piece + @blanks) }

// The same for a position, which counts the pieces from the first blank.
pub inline fn Grid.place_at(self, position: Size) -> (Size, Size, Size) {
  strip = position >> @shift
  (strip % @tiles.size, position & (@height - 1), strip / @tiles.size)
}

pub inline fn Grid.row(self, tile: Size, row: Size) -> [Offers] {
  claim result.size == @qualities.size

  @tiles[tile].offers[row * @qualities.size..(row + 1) * @qualities.size]
}

// One piece's setting at a level. Its quality is the level.
pub inline fn setting_at(row: [Offers], level: Size, lane: Size) -> Setting {
  Setting { quality: i32(level), size: row[level].sizes[lane], error: row[level].errors[lane] }
}

// Passes wait for memory unless they ask for each level of a row well before they get to it.
pub inline fn fetch_ahead(row: [Offers], level: Size) { row.prefetch(level + 40) }

// Each lane's offer at its own level.
pub inline fn picked(row: [Offers], picks: Ints) -> Offers {
  proved require row.size <= most_levels

  var sizes = row[0].sizes, errors = row[0].errors
  fetch_ahead(row, 0)
  for level in 1..row.size {
    fetch_ahead(row, level)
    other = row[level]
    for lane in 0..lanes {
      is_picked = picks[lane] == narrow(level)
      sizes[lane] = if is_picked { other.sizes[lane] } else { sizes[lane] }
      errors[lane] = if is_picked { other.errors[lane] } else { errors[lane] }
    }
  }

  Offers { sizes, errors }
}

// Each lane's total is no further from 0 than `count` rows can take it.
pub spec fn are_totals(totals: [Int; lanes], count: Int) -> Bool {
  every lane in 0..lanes { -(count << 31) <= totals[lane] <= count << 31 }
}

// Adds a row to totals that have `count` rows so far.
pub inline fn add_row(edit totals: [Int; lanes], row: Ints, count: ProofOnly<Int>) {
  proved require 0 <= count <= largest and are_totals(totals, count)
  claim are_totals(totals, count + 1)

  for lane in 0..lanes { totals[lane] = plus_wide(totals[lane], row[lane]) }
}

// `price.at` for each lane.
pub inline fn prices_at(rungs: Ints) -> Floats {
  proved require is_between(rungs, 0, price.top_rung)

  var prices = [0.0; lanes]
  for lane in 0..lanes {
    prices[lane] = F64.from_bits(shifted(unsigned(rungs[lane]), price.dropped_bits))
  }

  prices
}

// A conversion is only sure to be vectorized in a loop of its own.
pub inline fn widened(errors: [F32; lanes]) -> Floats {
  var wide = [0.0; lanes]
  for lane in 0..lanes { wide[lane] = F64(errors[lane]) }
  wide
}

pub inline fn floats_of(sizes: Ints) -> Floats {
  var wide = [0.0; lanes]
  for lane in 0..lanes { wide[lane] = F64(sizes[lane]) }
  wide
}
