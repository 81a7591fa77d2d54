// What it means for a plan's totals and constraints to be true, first as definitions and then as a
// check that's proved to pass no false ones. Like rules.stet, it shares no code with the planners.

import parallel
import ./rate_allocator { Buffer, Constraint, Limits, Piece, Plan, Setting }
import ./rules {
  Player, arrived, continues_scene, is_offered, keeps_buffer, keeps_hold, keeps_jump, level_before,
  meets_floor, quality, size, total_size,
}

pub spec fn is_true(pieces: [Piece], limits: Limits, plan: Plan) -> Bool {
  plan.total_size == total_size(pieces, plan.choices, pieces.size)
    and plan.total_error.bits() == total_error(pieces, plan.choices, pieces.size).bits()
    and plan.constraints.size == pieces.size
    and every i in 0..pieces.size {
      is_true_of(pieces, limits, plan.choices, i, plan.constraints[i])
    }
}

// The errors of the first `count` pieces, added in order.
pub spec fn total_error(pieces: [Piece], choices: [Size], count: Int) -> F64 {
  if count <= 0 or not is_offered(pieces, choices, count - 1) { return 0.0 }
  total_error(pieces, choices, count - 1)
    + F64(pieces[count - 1].settings[choices[count - 1]].error)
}

pub spec fn is_true_of(
  pieces: [Piece],
  limits: Limits,
  choices: [Size],
  i: Int,
  constraint: Constraint,
) -> Bool {
  if not is_offered(pieces, choices, i) { return false }
  if pieces[i].pin is not none { return constraint == :pinned }
  settings = pieces[i].settings
  if constraint == :nothing_better {
    is_best(settings, settings[choices[i]])
  } else {
    any other in 0..settings.size { rules_out(pieces, limits, choices, i, other, constraint) }
  }
}

// No setting has less error, whatever the limits are.
pub spec fn is_best(settings: [Setting], current: Setting) -> Bool {
  every other in settings { not (other.error < current.error) }
}

// Piece i would prefer its setting `other`, but changing just that piece breaks the named limit.
// Only the floor is blamed for a setting that's under it.
pub spec fn rules_out(
  pieces: [Piece],
  limits: Limits,
  choices: [Size],
  i: Int,
  other: Int,
  constraint: Constraint,
) -> Bool {
  if not is_offered(pieces, choices, i)
      or not (0 <= other < pieces[i].settings.size)
      or other > 1 << 56 {
    return false
  }

  (current, wanted) = (pieces[i].settings[choices[i]], pieces[i].settings[other])
  changed = choices.with_item_at(i, other)
  is_better = wanted.error < current.error
  if not meets_floor(limits, wanted) {
    return (constraint == :floor and is_better)
      or (constraint == :raised_by_floor and wanted.size < current.size)
  }

  match constraint {
    :pinned | :nothing_better | :floor | :raised_by_floor => false
    :budget => is_better and total_size(pieces, changed, pieces.size) > limits.budget
    :buffer => is_better and starves(pieces, limits, changed)
    :jump => is_better and lurches(pieces, limits, changed)
    :raised_by_jump => wanted.size < current.size and lurches(pieces, limits, changed)
    :hold => is_better and flickers(pieces, limits, changed)
    :raised_by_hold => wanted.size < current.size and flickers(pieces, limits, changed)
  }
}

spec fn starves(pieces: [Piece], limits: Limits, choices: [Size]) -> Bool {
  any i in 0..pieces.size { not keeps_buffer(pieces, limits, choices, i) }
}

spec fn lurches(pieces: [Piece], limits: Limits, choices: [Size]) -> Bool {
  any i in 0..pieces.size { not keeps_jump(pieces, limits, choices, i) }
}

pub spec fn flickers(pieces: [Piece], limits: Limits, choices: [Size]) -> Bool {
  any i in 0..pieces.size { not keeps_hold(pieces, limits, choices, i) }
}

// The buffer has to hold more than this before piece i, for the rest of the recording to play.
pub spec fn needed(pieces: [Piece], buffer: Buffer, choices: [Size], i: Int) -> Int {
  claim result >= 0
  decreases max(pieces.size - i, 0)

  if i >= pieces.size { return 0 }
  size(pieces, choices, i)
    + max(needed(pieces, buffer, choices, i + 1) - arrived(pieces, buffer, i), 0)
}

// Whether a quality is too far from either of piece i's neighbors in its scene.
pub spec fn is_too_far(
  pieces: [Piece],
  limits: Limits,
  choices: [Size],
  i: Int,
  level: Int,
) -> Bool {
  limits.max_jump is some(max_jump)
    and ((continues_scene(pieces, i) and (level - quality(pieces, choices, i - 1)).abs() > max_jump)
      or (continues_scene(pieces, i + 1)
        and (level - quality(pieces, choices, i + 1)).abs() > max_jump))
}

// How to tell that a limit other than the hold rules a setting out, without replaying the
// recording.
pub spec fn is_in_the_way(
  pieces: [Piece],
  limits: Limits,
  choices: [Size],
  i: Int,
  wanted: Setting,
  constraint: Constraint,
) -> Bool {
  if not is_offered(pieces, choices, i) { return false }
  current = pieces[i].settings[choices[i]]
  (is_better, extra) = (wanted.error < current.error, wanted.size - current.size)
  if not meets_floor(limits, wanted) {
    return (constraint == :floor and is_better) or (constraint == :raised_by_floor and extra < 0)
  }

  match constraint {
    :pinned | :nothing_better | :hold | :raised_by_hold | :floor | :raised_by_floor => false
    :budget => is_better and total_size(pieces, choices, pieces.size) + extra > limits.budget
    :buffer => is_better
      and limits.buffer is some(buffer)
      and level_before(pieces, buffer, choices, i) - extra <= needed(pieces, buffer, choices, i)
    :jump => is_better and is_too_far(pieces, limits, choices, i, wanted.quality)
    :raised_by_jump => extra < 0 and is_too_far(pieces, limits, choices, i, wanted.quality)
  }
}

pub proof fn blame_is_fair(
  pieces: [Piece],
  limits: Limits,
  choices: [Size],
  i: Int,
  other: Size,
  constraint: Constraint,
) {
  require is_offered(pieces, choices, i), pieces[i].pin is none, other < pieces[i].settings.size
  require is_in_the_way(pieces, limits, choices, i, pieces[i].settings[other], constraint)
  claim is_true_of(pieces, limits, choices, i, constraint)

  changed = choices.with_item_at(i, other)

  // The budget and the jump limit need no help. The buffer may only run out much later.
  if constraint == :buffer and limits.buffer is some(buffer) {
    too_little_starves(pieces, limits, buffer, changed, i)
  }
}

proof fn too_little_starves(
  pieces: [Piece],
  limits: Limits,
  buffer: Buffer,
  choices: [Size],
  i: Int,
) {
  require limits.buffer == buffer, 0 <= i < pieces.size
  require level_before(pieces, buffer, choices, i) <= needed(pieces, buffer, choices, i)
  claim starves(pieces, limits, choices)
  decreases pieces.size - i

  if keeps_buffer(pieces, limits, choices, i) {
    too_little_starves(pieces, limits, buffer, choices, i + 1)
  }
}

// So neither the jump limit nor the hold is blamed for a neighbor across a cut: whatever setting
// piece i of a valid plan takes, it can't break them before itself, at a cut, or beyond one.
pub proof fn blame_stays_in_scene(
  pieces: [Piece],
  limits: Limits,
  choices: [Size],
  i: Int,
  other: Size,
  cut: Int,
  at: Int,
) {
  require rules.all_hold(pieces, limits, choices), 0 <= i < pieces.size, 0 <= at < pieces.size
  require at < i or pieces[at].cut or (i < cut <= at and pieces[cut].cut)

  spec changed = choices.with_item_at(i, other)
  claim keeps_jump(pieces, limits, changed, at) and keeps_hold(pieces, limits, changed, at)

  if not pieces[at].cut { lasted_stays(pieces, choices, i, other, cut, at) }
}

proof fn lasted_stays(pieces: [Piece], choices: [Size], i: Int, other: Size, cut: Int, at: Int) {
  require 0 <= i < choices.size, 0 <= at < pieces.size
  require at < i or (i < cut < at and pieces[cut].cut)
  claim rules.lasted(pieces, choices.with_item_at(i, other), at)
    == rules.lasted(pieces, choices, at)

  if continues_scene(pieces, at - 1) { lasted_stays(pieces, choices, i, other, cut, at - 1) }
}

// Checks all of a plan, on two cores. It passes none that blames the hold, as lanes/ never does.
pub fn is_sound(pieces: [Piece], limits: Limits, plan: Plan) -> Bool {
  claim if result {
    rules.all_hold(pieces, limits, plan.choices) and is_true(pieces, limits, plan)
  }

  (is_valid, is_honest) = parallel.both_complete(
    () => rules.first_violation(pieces, limits, plan.choices) is none,
    () => check(pieces, limits, plan),
  )

  is_valid and is_honest
}

// How far ahead a piece's settings are fetched, since each has a block of its own.
const lookahead = 16

// Checks the totals and constraints of a plan whose choices are valid, in one pass.
fn check(pieces: [Piece], limits: Limits, plan: Plan) -> Bool {
  claim if result { is_true(pieces, limits, plan) }
  claim never panics

  choices = plan.choices[..]
  if choices.size != pieces.size or plan.constraints.size != pieces.size { return false }

  // `rival` is the fullest that the buffer would be if any one piece that blames it had taken its
  // better setting. It's 0 once each of those changes would have emptied it.
  var spent = 0, error = 0.0, player = Player(limits), rival: Size = 0
  for i, piece in pieces {
    invariant identical(error, total_error(pieces, choices, i))
    invariant player.is_at(pieces, limits, choices, i)
    invariant if will_starve(pieces, limits, choices, i, rival) {
      is_true_up_to(pieces, limits, plan, i)
    }

    if pieces.get(i + lookahead) is some(later) {
      for k in 0..later.settings.size by 4 { later.settings.prefetch(k) }
    }

    current = piece.settings.get(choices[i]) else return false
    extra = check_piece(pieces, limits, plan, i) else return false
    if extra > 0 { rival = max(rival, player.level - extra) }

    spent += current.size
    error += F64(current.error)
    if spent > plan.total_size { return false }
    if limits.buffer is some(buffer) {
      if player.level <= current.size { return false }
      refill = player.play(pieces, buffer, i, current.size)
      next = if rival > current.size { rival - current.size + refill } else { 0 }

      // A rival that catches up would play on just as the plan does.
      if next >= player.level { return false }

      rival = next
    }
  }

  rival == 0 and spent == plan.total_size and error.bits() == plan.total_error.bits()
}

// The first `count` constraints are true, if the total size turns out to be.
spec fn is_true_up_to(pieces: [Piece], limits: Limits, plan: Plan, count: Int) -> Bool {
  if plan.total_size == total_size(pieces, plan.choices, pieces.size) {
    every i in 0..min(count, plan.constraints.size) {
      is_true_of(pieces, limits, plan.choices, i, plan.constraints[i])
    }
  }
}

spec fn will_starve(pieces: [Piece], limits: Limits, choices: [Size], i: Int, level: Int) -> Bool {
  level <= 0 or (limits.buffer is some(buffer) and level <= needed(pieces, buffer, choices, i))
}

// Returns none if piece i's constraint is false. If it blames the buffer, the result is the extra
// bytes that the buffer has to turn out to lack. Otherwise it's 0.
inline fn check_piece(pieces: [Piece], limits: Limits, plan: Plan, i: Size) -> Size? {
  require i < pieces.size, pieces.size == plan.choices.size == plan.constraints.size
  require plan.choices[i] < pieces[i].settings.size
  claim if result is some(extra) and extra > 0 { limits.buffer is not none }
  claim if result is some(extra)
      and plan.total_size == total_size(pieces, plan.choices, pieces.size)
      and (extra == 0
        or (limits.buffer is some(buffer)
          and level_before(pieces, buffer, plan.choices, i) - extra
            <= needed(pieces, buffer, plan.choices, i))) {
    is_true_of(pieces, limits, plan.choices, i, plan.constraints[i])
  }

  (settings, constraint) = (pieces[i].settings[..], plan.constraints[i])
  current = settings[plan.choices[i]]
  if pieces[i].pin is not none {
    return if constraint == :pinned { 0 } else { none }
  }

  if constraint == :nothing_better {
    return if settings.any(other => other.error < current.error) { none } else { 0 }
  }

  floor = limits.min_quality else i32.min_value()
  blocked = try match constraint {
    :pinned | :nothing_better | :hold | :raised_by_hold => none
    :budget => settings.find_last_where(other => {
      improves(other, current, floor)
        and other.size - current.size > limits.budget - plan.total_size
    })
    :buffer => if limits.buffer is none {
      none
    } else {
      largest_improvement(settings, current, floor)
    }
    :jump => settings.find_last_where(other => {
      improves(other, current, floor) and would_lurch(pieces, limits, plan.choices, i, other)
    })
    :raised_by_jump => settings.find_where(other => {
      other.size < current.size
        and other.quality >= floor
        and would_lurch(pieces, limits, plan.choices, i, other)
    })
    :floor => settings.find_where(other => other.error < current.error and other.quality < floor)
    :raised_by_floor =>
      settings.find_where(other => other.size < current.size and other.quality < floor)
  }

  prove if is_in_the_way(pieces, limits, plan.choices, i, settings[blocked], constraint) {
    is_true_of(pieces, limits, plan.choices, i, constraint)
  } by {
    blame_is_fair(pieces, limits, plan.choices, i, blocked, constraint)
  }

  if constraint == :buffer { settings[blocked].size - current.size } else { 0 }
}

fn improves(other: Setting, current: Setting, floor: i32) -> Bool {
  other.error < current.error and other.quality >= floor
}

fn largest_improvement(settings: [Setting], current: Setting, floor: i32) -> Size? {
  claim if result is some(other) {
    other < settings.size
      and improves(settings[other], current, floor)
      and settings[other].size > current.size
  }

  var largest: Size? = none, most = current.size
  for other, setting in settings {
    if improves(setting, current, floor) and setting.size > most {
      (largest, most) = (other, setting.size)
    }
  }

  largest
}

fn would_lurch(pieces: [Piece], limits: Limits, choices: [Size], i: Size, other: Setting) -> Bool {
  require i < pieces.size, pieces.size == choices.size
  claim if result { is_too_far(pieces, limits, choices, i, other.quality) }

  max_jump = limits.max_jump else return false
  for at in [i - 1, i + 1] {
    if pieces.get(at) is some(piece)
        and not pieces[max(at, i)].cut
        and piece.settings.get(choices[at]) is some(neighbor)
        and (Int(other.quality) - neighbor.quality).abs() > max_jump {
      return true
    }
  }

  false
}
