// What makes a plan valid, first as definitions and then as code that's proved to agree with them.
// The planner shares no code with this module, so a slip in the planner can't hide from it.

import ./rate_allocator { Buffer, Limits, Piece, Setting, Violation }

pub spec fn all_hold(pieces: [Piece], limits: Limits, choices: [Size]) -> Bool {
  choices.size == pieces.size
    and total_size(pieces, choices, pieces.size) <= limits.budget
    and every i in 0..pieces.size { hold_at(pieces, limits, choices, i) }
}

pub spec fn hold_at(pieces: [Piece], limits: Limits, choices: [Size], i: Int) -> Bool {
  is_offered(pieces, choices, i)
    and keeps_pin(pieces, choices, i)
    and keeps_floor(pieces, limits, choices, i)
    and keeps_jump(pieces, limits, choices, i)
    and keeps_hold(pieces, limits, choices, i)
    and keeps_buffer(pieces, limits, choices, i)
}

pub spec fn keeps_pin(pieces: [Piece], choices: [Size], i: Int) -> Bool {
  if is_offered(pieces, choices, i) and pieces[i].pin is some(pin) { choices[i] == pin }
}

pub spec fn keeps_floor(pieces: [Piece], limits: Limits, choices: [Size], i: Int) -> Bool {
  if is_offered(pieces, choices, i) { meets_floor(limits, pieces[i].settings[choices[i]]) }
}

pub spec fn meets_floor(limits: Limits, setting: Setting) -> Bool {
  if limits.min_quality is some(floor) { setting.quality >= floor }
}

pub spec fn keeps_jump(pieces: [Piece], limits: Limits, choices: [Size], i: Int) -> Bool {
  if continues_scene(pieces, i) and limits.max_jump is some(max_jump) {
    (quality(pieces, choices, i) - quality(pieces, choices, i - 1)).abs() <= max_jump
  }
}

pub spec fn keeps_hold(pieces: [Piece], limits: Limits, choices: [Size], i: Int) -> Bool {
  if is_change(pieces, choices, i) and limits.min_hold is some(min_hold) {
    lasted(pieces, choices, i) >= min_hold and remaining(pieces, i) >= min_hold
  }
}

// Piece i is in the same scene as the one before it.
pub spec fn continues_scene(pieces: [Piece], i: Int) -> Bool {
  0 < i < pieces.size and not pieces[i].cut
}

pub spec fn is_change(pieces: [Piece], choices: [Size], i: Int) -> Bool {
  continues_scene(pieces, i) and quality(pieces, choices, i) != quality(pieces, choices, i - 1)
}

// The ticks before piece i, since the last change or the start of a scene.
pub spec fn lasted(pieces: [Piece], choices: [Size], i: Int) -> Int {
  claim result >= 0

  if not (0 < i <= pieces.size) { return 0 }
  goes_on = continues_scene(pieces, i - 1) and not is_change(pieces, choices, i - 1)
  pieces[i - 1].duration + if goes_on { lasted(pieces, choices, i - 1) } else { 0 }
}

// The ticks that remain of piece i's scene, counting that piece.
pub spec fn remaining(pieces: [Piece], i: Int) -> Int {
  claim result >= 0
  decreases max(pieces.size - i, 0)

  if not (0 <= i < pieces.size) { return 0 }
  pieces[i].duration + if continues_scene(pieces, i + 1) { remaining(pieces, i + 1) } else { 0 }
}

pub spec fn keeps_buffer(pieces: [Piece], limits: Limits, choices: [Size], i: Int) -> Bool {
  if limits.buffer is some(buffer) {
    level_before(pieces, buffer, choices, i) - size(pieces, choices, i) > 0
  }
}

// The choices break this rule at this piece, and no rule at an earlier one.
pub spec fn is_first_broken(
  pieces: [Piece],
  limits: Limits,
  choices: [Size],
  violation: Violation,
) -> Bool {
  (at, is_broken) = match violation {
    :wrong_count => return choices.size != pieces.size
    :not_offered(i) => (i, not is_offered(pieces, choices, i))
    :pin_ignored(i) => (i, not keeps_pin(pieces, choices, i))
    :over_budget(i) => (i, total_size(pieces, choices, i + 1) > limits.budget)
    :under_floor(i) => (i, not keeps_floor(pieces, limits, choices, i))
    :jump_too_large(i) => (i, not keeps_jump(pieces, limits, choices, i))
    :hold_too_short(i) => (i, not keeps_hold(pieces, limits, choices, i))
    :buffer_empty(i) => (i, not keeps_buffer(pieces, limits, choices, i))
  }

  is_broken
    and at < pieces.size
    and choices.size == pieces.size
    and (violation is :not_offered(_) or is_offered(pieces, choices, at))
    and total_size(pieces, choices, at) <= limits.budget
    and every i in 0..at { hold_at(pieces, limits, choices, i) }
}

pub spec fn is_offered(pieces: [Piece], choices: [Size], i: Int) -> Bool {
  0 <= i < pieces.size and i < choices.size and choices[i] < pieces[i].settings.size
}

pub spec fn size(pieces: [Piece], choices: [Size], i: Int) -> Int {
  claim result >= 0

  if is_offered(pieces, choices, i) { pieces[i].settings[choices[i]].size } else { 0 }
}

pub spec fn quality(pieces: [Piece], choices: [Size], i: Int) -> Int {
  if is_offered(pieces, choices, i) { pieces[i].settings[choices[i]].quality } else { 0 }
}

// The size of the first `count` pieces.
pub spec fn total_size(pieces: [Piece], choices: [Size], count: Int) -> Int {
  if count <= 0 {
    0
  } else {
    total_size(pieces, choices, count - 1) + size(pieces, choices, count - 1)
  }
}

// The tick at which piece i starts to play.
pub spec fn start_time(pieces: [Piece], i: Int) -> Int {
  claim result >= 0

  if 0 < i <= pieces.size { start_time(pieces, i - 1) + pieces[i - 1].duration } else { 0 }
}

// The whole bytes that the link could have delivered by the time piece i starts.
spec fn delivered(pieces: [Piece], buffer: Buffer, i: Int) -> Int {
  start_time(pieces, i) * buffer.bytes_per_second / buffer.ticks_per_second
}

// The part of a byte that's still on its way then, out of `ticks_per_second`.
pub spec fn in_transit(pieces: [Piece], buffer: Buffer, i: Int) -> Int {
  opaque

  claim 0 <= result < buffer.ticks_per_second
  claim if i == 0 { result == 0 }

  start_time(pieces, i) * buffer.bytes_per_second % buffer.ticks_per_second
}

// The bytes that the link can deliver while piece i plays.
pub spec fn arrived(pieces: [Piece], buffer: Buffer, i: Int) -> Int {
  opaque

  claim if 0 <= i < pieces.size { result >= 0 }
  claim if buffer.bytes_per_second == 0 { result == 0 }

  delivered(pieces, buffer, i + 1) - delivered(pieces, buffer, i)
}

// The bytes in the buffer just before piece i is taken out.
pub spec fn level_before(pieces: [Piece], buffer: Buffer, choices: [Size], i: Int) -> Int {
  if i <= 0 { return min(buffer.initial, buffer.capacity) }
  left = level_before(pieces, buffer, choices, i - 1) - size(pieces, choices, i - 1)
  min(left + arrived(pieces, buffer, i - 1), buffer.capacity)
}

// Carrying the part of a byte from piece to piece gives the same bytes, so rounding never adds up.
pub proof fn link_carries_over(pieces: [Piece], buffer: Buffer, i: Int) {
  require 0 <= i < pieces.size

  spec due = pieces[i].duration * buffer.bytes_per_second + in_transit(pieces, buffer, i)
  claim arrived(pieces, buffer, i) == due / buffer.ticks_per_second
  claim in_transit(pieces, buffer, i + 1) == due % buffer.ticks_per_second
}

// The buffer as a piece starts, and the part of a byte that's in transit.
pub data Player { level: Size, fraction: Size = 0 }

pub spec fn Player.is_at(self, pieces: [Piece], limits: Limits, choices: [Size], i: Int) -> Bool {
  if limits.buffer is some(buffer) {
    @level == level_before(pieces, buffer, choices, i)
      and @fraction == in_transit(pieces, buffer, i)
  }
}

pub fn Player.new(limits: Limits) -> Player {
  Player { level: limits.buffer.map(buffer => min(buffer.initial, buffer.capacity)) else 0 }
}

// Takes piece i out and plays it. Returns the bytes that the link could deliver, up to a bufferful.
pub inline fn Player.play(
  edit self,
  pieces: [Piece],
  buffer: Buffer,
  i: Size,
  bytes: Size,
) -> Size {
  require i < pieces.size, bytes < @level
  claim if old @fraction == in_transit(pieces, buffer, i) {
    @fraction == in_transit(pieces, buffer, i + 1)
      and result == min(arrived(pieces, buffer, i), buffer.capacity)
  }

  proof link_carries_over(pieces, buffer, i)
  due = i128(pieces[i].duration) * buffer.bytes_per_second + @fraction
  refill = Int(min(due / buffer.ticks_per_second, buffer.capacity))
  @level = min(@level - bytes + refill, buffer.capacity)
  @fraction = Int(due % buffer.ticks_per_second)
  refill
}

// How far ahead a chosen setting is fetched, since each is in a block of its own.
const lookahead = 24

pub fn first_violation(pieces: [Piece], limits: Limits, choices: [Size]) -> Violation? {
  claim (result is none) == all_hold(pieces, limits, choices)
  claim if result is some(violation) { is_first_broken(pieces, limits, choices, violation) }
  claim never panics

  if choices.size != pieces.size { return :wrong_count }

  min_hold = limits.min_hold else 0
  var spent = 0, previous = 0, held: Size = 0, player = Player(limits)
  for i, piece in pieces {
    // Every piece so far has kept the rules, and the variables match their definitions above.
    invariant every j in 0..i { hold_at(pieces, limits, choices, j) }
    invariant 0 <= spent <= limits.budget and spent == total_size(pieces, choices, i)
    invariant if i > 0 { previous == quality(pieces, choices, i - 1) }
    invariant held == min(lasted(pieces, choices, i), min_hold)
    invariant player.is_at(pieces, limits, choices, i)

    if i + lookahead < pieces.size {
      pieces[i + lookahead].settings.prefetch(choices[i + lookahead])
    }

    setting = piece.settings.get(choices[i]) else return :not_offered(i)
    if piece.pin is some(pin) and choices[i] != pin { return :pin_ignored(i) }

    spent += setting.size
    if spent > limits.budget { return :over_budget(i) }
    if limits.min_quality is some(floor) and setting.quality < floor { return :under_floor(i) }

    if i == 0 or piece.cut {
      held = 0
    } else {
      jump = (setting.quality - previous).abs()
      if limits.max_jump is some(max_jump) and jump > max_jump { return :jump_too_large(i) }
      if min_hold > 0 and jump > 0 {
        if held < min_hold or not scene_lasts(pieces, i, min_hold) { return :hold_too_short(i) }
        held = 0
      }
    }

    (previous, held) = (setting.quality, min(held + piece.duration, min_hold))

    if limits.buffer is some(buffer) {
      if player.level <= setting.size { return :buffer_empty(i) }
      _ = player.play(pieces, buffer, i, setting.size)
    }
  }

  none
}

// Whether this many ticks of a piece's scene remain. Changes are at least a hold apart, so a replay
// doesn't count any piece twice.
fn scene_lasts(pieces: [Piece], first: Size, ticks: Size) -> Bool {
  require first < pieces.size
  claim result == (remaining(pieces, first) >= ticks)

  var left = ticks, i = first
  while pieces[i].duration < left {
    invariant remaining(pieces, i) - left == remaining(pieces, first) - ticks

    left -= pieces[i].duration
    i += 1
    if i == pieces.size or pieces[i].cut { return false }
  }

  true
}

// What the buffer's rule is for, said without simulating it: a valid plan never plays bytes that
// can't have arrived, either since playback began or since any earlier piece started.
pub proof fn only_plays_what_arrived(
  pieces: [Piece],
  limits: Limits,
  buffer: Buffer,
  choices: [Size],
  first: Int,
  last: Int,
) {
  require all_hold(pieces, limits, choices),
    limits.buffer == buffer,
    0 <= first <= last < pieces.size
  claim total_size(pieces, choices, last + 1) - total_size(pieces, choices, first)
    < (if first == 0 { buffer.initial } else { buffer.capacity })
      + delivered(pieces, buffer, last)
      - delivered(pieces, buffer, first)

  level_is_bounded(pieces, buffer, choices, first, last)
}

proof fn level_is_bounded(pieces: [Piece], buffer: Buffer, choices: [Size], first: Int, last: Int) {
  require 0 <= first <= last
  claim level_before(pieces, buffer, choices, last)
    <= level_before(pieces, buffer, choices, first)
      + delivered(pieces, buffer, last)
      - delivered(pieces, buffer, first)
      - (total_size(pieces, choices, last) - total_size(pieces, choices, first))

  if first < last { level_is_bounded(pieces, buffer, choices, first, last - 1) }
}

// What the hold is for, said without counting from each change: in a valid plan, a stretch of one
// quality lasts the hold, unless it's a whole scene.
pub proof fn stretches_last(
  pieces: [Piece],
  limits: Limits,
  choices: [Size],
  first: Int,
  end: Int,
) {
  require all_hold(pieces, limits, choices), is_level(pieces, choices, first, end)
  require every edge in [first, end] {
    edge == 0
      or edge == pieces.size
      or pieces[edge].cut
      or quality(pieces, choices, edge) != quality(pieces, choices, edge - 1)
  }

  claim start_time(pieces, end) - start_time(pieces, first) >= (limits.min_hold else 0)
    or ((first == 0 or pieces[first].cut) and (end == pieces.size or pieces[end].cut))

  level_is_timed(pieces, choices, first, end)
}

// The pieces from `first` up to `end` have one quality, and no cut between them.
pub spec fn is_level(pieces: [Piece], choices: [Size], first: Int, end: Int) -> Bool {
  0 <= first < end <= pieces.size and every i in first + 1..end {
    not pieces[i].cut and quality(pieces, choices, i) == quality(pieces, choices, first)
  }
}

proof fn level_is_timed(pieces: [Piece], choices: [Size], first: Int, end: Int) {
  require is_level(pieces, choices, first, end)
  require not continues_scene(pieces, first) or is_change(pieces, choices, first)

  spec ticks = start_time(pieces, end) - start_time(pieces, first)
  claim lasted(pieces, choices, end) == ticks
  claim remaining(pieces, first)
    == ticks + if continues_scene(pieces, end) { remaining(pieces, end) } else { 0 }

  if first < end - 1 { level_is_timed(pieces, choices, first, end - 1) }
}
