// Mixes a valid plan with the one that prices just below its own would give.
//
// At any one price, equal pieces all make the same choice. So the price at which a still picture
// fits its limits can be far from using them up, while one rung lower it doesn't fit at all. The
// top-up would then hand its bytes to whichever pieces came first. Here the plan takes detours
// through the settings of the lower price instead, as far as the limits allow. A detour ramps up
// and down within the jump limit, so it can also cross a poor bargain, which the top-up can't.
//
// lanes/ uses this code too.

import ../../rate_allocator { Piece, Setting }
import ../common/menu { Level }

// One piece's setting in the plan, the size that it would take at the lower price, the bytes that
// arrive while it plays, and its price.
pub data Stop { setting: Setting, wanted: Size, refill: Size, rung: Int }

pub data Route {
  stops: List<Stop>,
  bytes_left: Size,
  capacity: Level,
  initial: Level,
  max_jump: Size,
  min_quality: i32,
}

pub data Change { piece: Size, setting: Setting }

// Returns the changes in the order that they're made. They're meant to keep the plan valid, which
// isn't proved, so check the result.
pub fn changes_to(take route: Route, pieces: [Piece], common: Int) -> List<Change> {
  require pieces.size == route.stops.size
  claim every change in result { change.piece < pieces.size }
  claim never panics
  claim terminates

  // The stretches with a higher price go first, since the budget was set aside for them.
  var changes = List<Change>()
  route.take_detours(pieces, common, edit changes)
  route.take_detours(pieces, -1, edit changes)
  changes
}

// Whether a pass over the pieces whose rungs are over `base_rung` would like to change this one.
fn Stop.is_open(self, base_rung: Int) -> Bool { @rung > base_rung and @wanted != @setting.size }

fn Route.take_detours(edit self, pieces: [Piece], base_rung: Int, edit changes: List<Change>) {
  proved require pieces.size == @stops.size
  claim @stops.size == old @stops.size
  claim if (old changes).all(change => change.piece < pieces.size) {
    changes.all(change => change.piece < pieces.size)
  }

  claim never panics

  margins = @margins(base_rung)
  var level = @initial, resume = 0
  for i in 0..@stops.size {
    if i >= resume and @stops[i].is_open(base_rung) and level >= margins[i].ample {
      found = @detour(pieces, margins, base_rung, i, level)
      for k, setting in found.settings {
        @stops[i + k].setting = setting
        changes.push(Change { piece: i + k, setting })
      }

      (@bytes_left, resume) = (found.bytes_left, found.horizon)
    }

    // Only a slip could make the plan starve, and the check of the result will find it too.
    level = @level_after(@stops[i], @stops[i].setting.size, level) else return
  }
}

// The level as the next piece starts, if this one can take `size` bytes.
fn Route.level_after(self, stop: Stop, size: Size, level: Level) -> Level? {
  if size > level { none } else { min(level - size + stop.refill, @capacity) }
}

// Two levels of the buffer as a piece starts. The plan needs the first to go on from there. A
// detour waits for the second, at which it could last as long as it would like, or the buffer is
// full.
data Margins { needed: Int, ample: Int }

// Each piece has its margins, and so does the end.
fn Route.margins(self, base_rung: Int) -> List<Margins> {
  claim result.size == @stops.size + 1

  var margins = List.filled(@stops.size + 1, Margins { needed: 0, ample: 0 })
  for i, stop in reverse @stops {
    next = margins[i + 1]
    needed = @level_for(stop, stop.setting.size, next.needed)

    // Bytes aren't worth saving up for cheaper pieces.
    is_last = (@stops.get(i + 1)?.rung else 0) < stop.rung
    ample = @level_for(stop, stop.wanted, if is_last { next.needed } else { next.ample })

    // And dearer pieces get a full buffer.
    margins[i] = if i > 0 and @stops[i - 1].rung < stop.rung {
      Margins { needed: @capacity, ample: @capacity }
    } else {
      Margins { needed, ample: if stop.is_open(base_rung) { ample } else { needed } }
    }
  }

  margins
}

// The level from which a piece can take `size` bytes and leave the next `level`, up to a full one.
fn Route.level_for(self, stop: Stop, size: Size, level: Int) -> Int {
  min(size + max(level - stop.refill, 0), @capacity)
}

// The settings for some pieces in a row. `horizon` is the first piece that wasn't looked at.
data Detour { settings: List<Setting>, bytes_left: Size, horizon: Size }

// Follows the lower price from piece `start`, and returns to the plan where that saves the most
// error. The detour is empty if none would save any.
fn Route.detour(
  self,
  pieces: [Piece],
  margins: [Margins],
  base_rung: Int,
  start: Size,
  level: Level,
) -> Detour {
  proved require start < @stops.size and pieces.size == @stops.size and margins.size > @stops.size
  claim start + result.settings.size <= @stops.size
  claim never panics

  last = @stops.get(start - 1)?.setting.quality
  var trip = Trip { level, bytes_left: @bytes_left, quality: last, saved: 0.0 }
  var settings = List<Setting>(), best = Ramp { settings: [], trip }, length = 0
  for i in start..@stops.size {
    if not @stops[i].is_open(base_rung) { break }
    goal = @best_of_size(pieces[i], @stops[i].wanted) else break
    setting = @toward(goal, pieces[i], trip) else break
    trip = @step(trip, @stops[i], setting) else break
    settings.push(setting)
    if trip.level < margins[i + 1].needed { break }

    if @way_back(pieces, margins, i + 1, trip) is some(ramp) and ramp.trip.saved > best.trip.saved {
      (best, length) = (ramp, settings.size)
    }
  }

  horizon = start + max(settings.size, length + best.settings.size)
  settings.truncate(length)
  settings.extend(best.settings)
  Detour { settings, bytes_left: best.trip.bytes_left, horizon }
}

// The settings that lead from a detour back to the plan, and the trip once they're taken.
data Ramp { settings: List<Setting>, trip: Trip }

// Each piece of a detour tries a ramp, so this keeps the work in proportion to the recording.
const longest_ramp = 64

// Returns none if heading straight for the plan from piece `start` on would break a limit.
fn Route.way_back(self, pieces: [Piece], margins: [Margins], start: Size, trip: Trip) -> Ramp? {
  proved require start <= @stops.size and pieces.size == @stops.size and margins.size > @stops.size
  claim if result is some(ramp) { start + ramp.settings.size <= @stops.size }
  claim never panics

  var ramp = Ramp { settings: [], trip }
  for i in start..=start + longest_ramp {
    if i == @stops.size or @can_follow(ramp.trip, @stops[i].setting) {
      return if ramp.trip.level >= margins[i].needed { ramp } else { none }
    }

    setting = try @toward(@stops[i].setting, pieces[i], ramp.trip)
    if setting.quality == ramp.trip.quality { return none }
    ramp.trip = try @step(ramp.trip, @stops[i], setting)
    ramp.settings.push(setting)
  }

  none
}

// Where a detour has got to, and the error that it has saved so far.
data Trip { level: Level, bytes_left: Size, quality: i32?, saved: F64 }

// Gives the next piece a setting in place of the plan's. Returns none if it lacks the bytes.
fn Route.step(self, trip: Trip, stop: Stop, setting: Setting) -> Trip? {
  Trip {
    level: try @level_after(stop, setting.size, trip.level),
    bytes_left: try Size.of(trip.bytes_left + stop.setting.size - setting.size),
    quality: setting.quality,
    saved: trip.saved + (F64(stop.setting.error) - F64(setting.error)),
  }
}

fn Route.can_follow(self, trip: Trip, setting: Setting) -> Bool {
  (Int(trip.quality else setting.quality) - setting.quality).abs() <= @max_jump
}

// The goal if it's within the jump limit, and otherwise the setting that's nearest to it and is.
fn Route.toward(self, goal: Setting, piece: Piece, trip: Trip) -> Setting? {
  if @can_follow(trip, goal) { return goal }
  @best_by(piece, setting => {
    if @can_follow(trip, setting) { (Int(setting.quality) - goal.quality).abs() } else { none }
  })
}

fn Route.best_of_size(self, piece: Piece, size: Size) -> Setting? {
  @best_by(piece, setting => if setting.size == size { 0 } else { none })
}

// Of the settings that have a rank and keep the pin and the floor, the one with the lowest, and
// then least error.
inline fn Route.best_by(self, piece: Piece, rank_of: fn(Setting) -> Int?) -> Setting? {
  var best: Setting? = none, least = (Int.max_value(), F32(0))
  for choice, setting in piece.settings {
    if (piece.pin else choice) != choice or setting.quality < @min_quality { continue }
    rank = rank_of(setting) else continue
    if (rank, setting.error) < least { (best, least) = (setting, (rank, setting.error)) }
  }

  best
}
