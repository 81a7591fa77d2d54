// Makes the same changes as planner/common/draft.stet, in the same order.
//
// Each change affects the next, so this can't be done in lanes. But few pieces change. So vector
// code notes what each piece could gain, and a sweep only looks closely where a change may fit.

import parallel
import ../planner/common/bargains
import ../planner/common/draft { sweep_shares }
import ../planner/common/price
import ./exact { bit_of, minus, plus }
import ./grid {
  Grid, Ints, Offers, are_between, floats_of, is_between, lanes, most_levels, picked, prices_at,
  setting_at, widened,
}

// The sweeps with a threshold are numbered from 0, and all the later ones have this number.
const last_sweep = sweep_shares.size

pub data Slot {
  size: i32,
  refill: i32,

  // The buffer's bytes before the piece, and what has to be left after it for the rest to play.
  buffered: i32,
  reserve: i32,

  // The better levels, as bits. The fewest extra bytes that one takes, and the first sweep whose
  // threshold one of them passes.
  better: u16,
  need: i32,
  due: u8,

  pick: u8,
}

pub data Strip {
  slots: List<Slot>,

  // The buffer before the first slot, and the reserve after the last, when they were worked out.
  buffered: i32 = -1,
  reserve: i32 = 0,

  // The buffer after the last slot, and the reserve before the first.
  next_buffered: i32 = 0,
  needed: i32 = 0,

  has_changed: Bool = false,

  // For each sweep, no change here takes fewer bytes than this.
  needs: [i32; last_sweep + 1] = [i32.min_value(); last_sweep + 1],
}

// The strips are in the recording's order.
pub data Draft { strips: List<Strip>, bytes_left: Int }

// `picks` are by tile and row, and `rungs` by row.
pub fn Draft.new(grid: Grid, take picks: List<List<Ints>>, rungs: [Ints]) -> Draft {
  proved require are_between(rungs, 0, price.top_rung)

  var tiles = parallel.filled_by(picks.size, tile => strips_of(grid, tile, picks[tile], rungs))
  var strips = List<Strip>()
  for lane in 0..lanes {
    for edit tile in tiles { strips.push(replace(edit tile.0[lane], Strip { slots: [] })) }
  }

  Draft { strips, bytes_left: grid.budget - tiles.sum(tile => tile.1) }
}

// What a row's pieces could gain, as in a Slot.
data Wishes { sizes: Ints, better: Ints, needs: Ints, dues: Ints }

inline fn wishes_of(row: [Offers], picks: Ints, rungs: Ints) -> Wishes {
  proved require is_between(rungs, 0, price.top_rung)
  proved require row.size <= most_levels

  own = picked(row, picks)
  var better: Ints = [0; lanes], needs = [i32.max_value(); lanes], savings = [0.0; lanes]
  (own_errors, own_sizes) = (widened(own.errors), floats_of(own.sizes))
  for level, other in row {
    (errors, sizes) = (widened(other.errors), floats_of(other.sizes))
    bit = bit_of(level)
    for lane in 0..lanes {
      extra = minus(other.sizes[lane], own.sizes[lane])
      gain = own_errors[lane] - errors[lane]
      is_better = (gain > 0.0) | ((gain == 0.0) & (extra < 0))
      ratio = gain / (sizes[lane] - own_sizes[lane])
      saving = if extra <= 0 { F64.infinity() } else { ratio }
      better[lane] |= if is_better { bit } else { 0 }
      needs[lane] = if is_better { min(needs[lane], extra) } else { needs[lane] }
      savings[lane] = if is_better & (saving > savings[lane]) { saving } else { savings[lane] }
    }
  }

  var dues: Ints = [0; lanes]
  prices = prices_at(rungs)
  for sweep, share in sweep_shares {
    invariant every due in dues { 0 <= due <= sweep }

    for lane in 0..lanes {
      dues[lane] = plus(dues[lane], if savings[lane] > share * prices[lane] { 0 } else { 1 })
    }
  }

  Wishes { sizes: own.sizes, better, needs, dues }
}

// Also returns the size of the tile's picks.
simd fn strips_of(grid: Grid, tile: Size, picks: [Ints], rungs: [Ints]) -> (List<Strip>, Int) {
  proved require are_between(rungs, 0, price.top_rung)

  var rows = List<Wishes>(), strips = List<Strip>(), total = 0
  rows.reserve_exact(grid.height)
  for row, levels in picks {
    rows.push(wishes_of(grid.row(tile, row), levels, rungs[tile * grid.height + row]))
  }

  refills = grid.tiles[tile].refills[..]
  for lane in 0..lanes {
    var strip = Strip {
      slots: List.filled_by(rows.size, row => Slot {
        size: rows[row].sizes[lane],
        refill: refills[row][lane],
        buffered: 0,
        reserve: 0,
        better: u16(rows[row].better[lane]),
        need: rows[row].needs[lane],
        due: u8(rows[row].dues[lane]),
        pick: u8(picks[row][lane]),
      }),
    }

    total += strip.slots.sum(slot => Int(slot.size))
    strip.mend_reserves(0, is_stale: true)
    strips.push(strip)
  }

  (strips, total)
}

// `needed` is the bytes that the next strip has to start with in the buffer.
fn Strip.mend_reserves(edit self, needed: i32, is_stale: Bool) {
  var bytes = needed
  @reserve = needed
  for row in reverse 0..@slots.size {
    edit slot = @slots[row]
    reserve = max(bytes - slot.refill, 0)
    if not is_stale and reserve == slot.reserve { return }
    slot.reserve = reserve
    bytes = reserve + slot.size
  }

  @needed = bytes
}

// Spends what's left, until no one piece can change for the better.
pub fn Draft.top_up(edit self, grid: Grid, rungs: [Ints]) {
  for sweep in 0..last_sweep { _ = @sweep(grid, rungs, sweep) }
  while @sweep(grid, rungs, last_sweep) {}
}

// Returns whether it changed anything. If not, it leaves each slot's buffer and reserve right.
fn Draft.sweep(edit self, grid: Grid, rungs: [Ints], sweep: Size) -> Bool {
  var needed: i32 = 0
  for index in reverse 0..@strips.size {
    if index > 0 and @strips[index - 1].has_changed { @strips[index - 1].fetch() }
    edit strip = @strips[index]
    if strip.has_changed or strip.reserve != needed {
      strip.mend_reserves(needed, is_stale: strip.has_changed)
      strip.has_changed = false
      strip.needs = [i32.min_value(); last_sweep + 1]
    }

    needed = strip.needed
  }

  var buffered = grid.initial, has_changed = false
  for index in 0..@strips.size {
    if @strips[index].buffered != buffered or @strips[index].needs[sweep] <= @bytes_left {
      if @strips.get(index + 1) is some(next) { next.fetch() }
      @strips[index].buffered = buffered
      @strips[index].needs = [i32.max_value(); last_sweep + 1]
      var row = 0
      loop {
        row = @strips[index].skip(row, edit buffered, sweep, @bytes_left, grid.capacity)
        if row == grid.height { break }
        position = index * grid.height + row
        if @improve_around(grid, rungs, sweep, position) { has_changed = true }
        slot = @strips[index].slots[row]
        @strips[index].note(slot)
        buffered = min(slot.buffered - slot.size + slot.refill, grid.capacity)
        row += 1
      }

      @strips[index].next_buffered = buffered
    }

    buffered = @strips[index].next_buffered
  }

  has_changed
}

pub inline fn Strip.fetch(self) {
  for row in 0..@slots.size by 2 { @slots.prefetch(row) }
}

inline fn Slot.has_room(self) -> Bool { @need <= @buffered - @size - @reserve }

inline fn Strip.note(edit self, slot: Slot) {
  if slot.has_room() {
    for sweep in slot.due..=last_sweep { @needs[sweep] = min(@needs[sweep], slot.need) }
  }
}

// Plays the slots from `start` on, and stops at the first that might change in this sweep.
fn Strip.skip(
  edit self,
  start: Size,
  edit next_buffered: i32,
  sweep: Size,
  bytes_left: Int,
  capacity: i32,
) -> Size {
  var buffered = next_buffered, row = start, needs = [i32.max_value(); last_sweep + 1]
  while row < @slots.size {
    edit slot = @slots[row]
    slot.buffered = buffered
    need = max(slot.need, if slot.has_room() { i32.min_value() } else { i32.max_value() })
    if (slot.due <= sweep) & (need <= min(bytes_left, i32.max_value() - 1)) { break }
    needs[slot.due] = min(needs[slot.due], need)
    buffered = min(buffered - slot.size + slot.refill, capacity)
    row += 1
  }

  var least = i32.max_value()
  for later in 0..=last_sweep {
    least = min(least, needs[later])
    @needs[later] = min(@needs[later], least)
  }

  next_buffered = buffered
  row
}

// A position counts the pieces from the first blank.
inline fn Draft.strip(self, grid: Grid, position: Size) -> edit Strip {
  @strips[position >> grid.shift]
}

pub inline fn Draft.slot(self, grid: Grid, position: Size) -> edit Slot {
  @strip(grid, position).slots[position & (grid.height - 1)]
}

// Goes on as a sweep would from this position, until it's about to move beyond it.
fn Draft.improve_around(edit self, grid: Grid, rungs: [Ints], sweep: Size, last: Size) -> Bool {
  var position = last, has_changed = false
  loop {
    if @improve(grid, rungs, sweep, position) {
      has_changed = true

      // Step back, since this piece may have been holding its neighbor to the jump limit.
      if position > grid.blanks {
        needed = @slot(grid, position).reserve + @slot(grid, position).size
        position -= 1
        edit before = @slot(grid, position)
        before.reserve = max(needed - before.refill, 0)

        // A strip that the sweep passed over has the right buffers, but its notes are now stale.
        @strip(grid, position).has_changed = true
      }
    } else {
      if position == last { return has_changed }
      slot = @slot(grid, position)
      buffered = min(slot.buffered - slot.size + slot.refill, grid.capacity)
      position += 1
      @slot(grid, position).buffered = buffered
    }
  }
}

// The levels that are within the jump limit of both of a piece's neighbors, as bits.
pub inline fn Draft.within_jump(self, grid: Grid, position: Size) -> i32 {
  var allowed: i32 = 0xffff
  if position > grid.blanks { allowed &= grid.window_bits[@slot(grid, position - 1).pick] }
  if position + 1 < @strips.size * grid.height {
    allowed &= grid.window_bits[@slot(grid, position + 1).pick]
  }

  allowed
}

// Makes one piece's best change, if it has one that fits and passes the sweep's threshold.
fn Draft.improve(edit self, grid: Grid, rungs: [Ints], sweep: Size, position: Size) -> Bool {
  slot = @slot(grid, position)
  room = min(slot.buffered - slot.size - slot.reserve, @bytes_left)
  if slot.due > sweep or slot.need > room { return false }
  allowed = @within_jump(grid, position) & slot.better
  if allowed == 0 { return false }

  (tile, row, lane) = grid.place_at(position)
  offers = grid.row(tile, row)
  per_byte = price.at(rungs[tile * grid.height + row][lane])
  var best: Size? = none
  var best_saving = if sweep == last_sweep { 0.0 } else { sweep_shares[sweep] * per_byte }
  current = setting_at(offers, slot.pick, lane)
  for level in 0..offers.size {
    if (allowed >> level) & 1 == 0 { continue }
    other = setting_at(offers, level, lane)
    saving = bargains.saving_per_byte(current, other)
    if other.size - current.size <= room and saving > best_saving {
      (best, best_saving) = (level, saving)
    }
  }

  pick = best else return false
  chosen = setting_at(offers, pick, lane)
  var changed = Slot {
    ..slot,
    size: i32(chosen.size),
    better: 0,
    need: i32.max_value(),
    pick: u8(pick),
  }

  // Whatever is better than the new pick was better than the old one.
  best_saving = 0.0
  for level in 0..offers.size {
    if (slot.better >> level) & 1 == 0 { continue }
    other = setting_at(offers, level, lane)
    if (other.error, other.size) >= (chosen.error, chosen.size) { continue }
    changed.better |= u16(1 << level)
    changed.need = min(changed.need, i32(other.size - chosen.size))
    best_saving = max(best_saving, bargains.saving_per_byte(chosen, other))
  }

  changed.due = u8(sweep_shares.count(share => best_saving <= share * per_byte))
  @slot(grid, position) = changed
  @bytes_left -= chosen.size - current.size
  @strip(grid, position).has_changed = true
  true
}
