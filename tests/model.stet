// A slow, plain model of the spec, and small problems to compare the package with it on.

import random { Rng }
import rate_allocator { Buffer, Constraint, Limits, Piece, PlanError, Setting }
import ../planner/common/menu { Menu }

pub data Problem { pieces: List<Piece>, limits: Limits }

pub fn Problem.chosen(self, choices: [Size]) -> List<Setting> {
  List.filled_by(choices.size, i => @pieces[i].settings[choices[i]])
}

pub fn Problem.size(self, choices: [Size]) -> Int { @chosen(choices).sum(setting => setting.size) }

pub fn Problem.error(self, choices: [Size]) -> F64 {
  var total = 0.0
  for setting in @chosen(choices) { total += F64(setting.error) }
  total
}

pub fn Problem.is_under_floor(self, setting: Setting) -> Bool {
  setting.quality < (@limits.min_quality else setting.quality)
}

pub fn Problem.sinks(self, choices: [Size]) -> Bool {
  @chosen(choices).any(setting => @is_under_floor(setting))
}

pub fn Problem.lurches(self, choices: [Size]) -> Bool {
  max_jump = @limits.max_jump else return false
  chosen = @chosen(choices)
  for i in 1..chosen.size {
    if @pieces[i].cut { continue }
    if (Int(chosen[i].quality) - chosen[i - 1].quality).abs() > max_jump { return true }
  }

  false
}

// The first piece whose quality changes when the hold says that it may not.
pub fn Problem.first_flicker(self, choices: [Size]) -> Size? {
  min_hold = @limits.min_hold else return none
  chosen = @chosen(choices)
  var lasted = i128(0)
  for i, setting in chosen {
    if i == 0 or @pieces[i].cut {
      lasted = 0
    } else if setting.quality != chosen[i - 1].quality {
      if lasted < min_hold or not @remains(i, min_hold) { return i }
      lasted = 0
    }

    lasted += @pieces[i].duration
  }

  none
}

pub fn Problem.flickers(self, choices: [Size]) -> Bool { @first_flicker(choices) is not none }

// Whether this many ticks of a piece's scene remain, counting that piece.
fn Problem.remains(self, first: Size, ticks: Size) -> Bool {
  var total = i128(0)
  for i in first..@pieces.size {
    if total >= ticks or (i > first and @pieces[i].cut) { break }
    total += @pieces[i].duration
  }

  total >= ticks
}

pub fn Problem.starves(self, choices: [Size]) -> Bool {
  buffer = @limits.buffer else return false
  var level = i128(buffer.initial), now = i128(0), sent = i128(0)
  for i, setting in @chosen(choices) {
    level -= setting.size
    if level <= 0 { return true }
    now += @pieces[i].duration
    total = now * buffer.bytes_per_second / buffer.ticks_per_second
    level = min(level + total - sent, buffer.capacity)
    sent = total
  }

  false
}

pub fn Problem.is_valid(self, choices: [Size]) -> Bool {
  if choices.size != @pieces.size { return false }
  for i, piece in @pieces {
    if choices[i] >= piece.settings.size or (piece.pin else choices[i]) != choices[i] {
      return false
    }
  }

  @size(choices) <= @limits.budget
    and not @sinks(choices)
    and not @lurches(choices)
    and not @flickers(choices)
    and not @starves(choices)
}

// Every way to choose for the first `count` pieces that keeps their pins.
pub fn Problem.all_choices(self, count: Size) -> List<List<Size>> {
  var all: List<List<Size>> = [[]]
  for piece in @pieces[..count] {
    var longer = List<List<Size>>()
    for start in all {
      for choice in 0..piece.settings.size {
        if (piece.pin else choice) == choice { longer.push(start + [choice]) }
      }
    }

    all = longer
  }

  all
}

// The error of the best valid plan, if there is one.
pub fn Problem.least_error(self) -> F64? {
  @all_choices(@pieces.size).filter(c => @is_valid(c)).map(c => @error(c)).min_by(error => error)
}

// The choices that differ from these only in giving piece i a setting with less error.
pub fn Problem.improvements(self, choices: [Size], i: Size) -> List<List<Size>> {
  @alternatives(choices, i).filter(other => @chosen(other)[i].error < @chosen(choices)[i].error)
}

pub fn Problem.alternatives(self, choices: [Size], i: Size) -> List<List<Size>> {
  List.filled_by(@pieces[i].settings.size, choice => {
    var other = copy choices
    other[i] = choice
    other
  })
}

// The menu's picks for some choices that keep the pins.
pub fn Problem.picks(self, menu: Menu, choices: [Size]) -> List<Size> {
  chosen = @chosen(choices)
  List.filled_by(chosen.size, i => {
    Size(menu.starts[i] + (menu.offers(i).find(chosen[i]) else panic("it's offered")))
  })
}

// Whether a constraint is true of piece i.
pub fn Problem.bears_out(self, choices: [Size], i: Size, constraint: Constraint) -> Bool {
  if @pieces[i].pin is not none { return constraint == :pinned }
  better = @improvements(choices, i).filter(other => not @sinks(other))
  smaller = @alternatives(choices, i).filter(other => @size(other) < @size(choices))
  match constraint {
    :pinned => false
    :nothing_better => @improvements(choices, i).is_empty()
    :budget => better.any(other => @size(other) > @limits.budget)
    :buffer => better.any(other => @starves(other))
    :jump => better.any(other => @lurches(other))
    :raised_by_jump => smaller.any(other => @lurches(other) and not @sinks(other))
    :hold => better.any(other => @flickers(other))
    :raised_by_hold => smaller.any(other => @flickers(other) and not @sinks(other))
    :floor => @improvements(choices, i).any(other => @sinks(other))
    :raised_by_floor => smaller.any(other => @sinks(other))
  }
}

// All that matters about a way to start: its last quality, how much of a hold that has lasted, the
// buffer's level and the bytes spent.
data Start { quality: Int?, lasted: Int, level: i128, spent: Int }

// The refusal that a well-formed problem deserves. It suits one that's too long for `all_choices`.
pub fn Problem.refusal(self) -> PlanError? {
  for i, piece in @pieces {
    left = if piece.pin is some(pin) { piece.settings[pin..pin + 1] } else { piece.settings[..] }
    if left.all(setting => @is_under_floor(setting)) { return :floor_unavoidable(i) }
  }

  min_hold = @limits.min_hold else 0
  if @least_size(0, none) is :stuck_at(i) { return :jump_unavoidable(i) }
  if min_hold > 0 and @least_size(min_hold, none) is :stuck_at(i) { return :hold_unavoidable(i) }
  match @least_size(min_hold, @limits.buffer) {
    :stuck_at(i) => :starvation_unavoidable(i)
    :bytes(needed) => if needed > @limits.budget { :budget_too_small(needed) } else { none }
  }
}

type Outcome = bytes(Size) | stuck_at(Size)

// Extends every start by every setting, and only drops one if another is as good on all counts.
fn Problem.least_size(self, min_hold: Size, buffer: Buffer?) -> Outcome {
  var starts: List<Start> = [
    Start { quality: none, lasted: 0, level: buffer?.initial else 0, spent: 0 },
  ]
  var now = i128(0), sent = i128(0)
  for i, piece in @pieces {
    now += piece.duration
    total = buffer.map(link => now * link.bytes_per_second / link.ticks_per_second) else 0

    may_change = @remains(i, min_hold)
    var longer = List<Start>()
    for choice, setting in piece.settings {
      if (piece.pin else choice) != choice or @is_under_floor(setting) { continue }
      for start in starts {
        jump = if piece.cut {
          0
        } else {
          ((start.quality else setting.quality) - setting.quality).abs()
        }

        if jump > (@limits.max_jump else jump) { continue }
        if jump > 0 and (start.lasted < min_hold or not may_change) { continue }
        if buffer is not none and start.level <= setting.size { continue }

        level = buffer.map(link => min(start.level - setting.size + total - sent, link.capacity))
        next = Start {
          quality: setting.quality,
          lasted: min(
            (if piece.cut or jump > 0 { 0 } else { start.lasted }) + piece.duration,
            min_hold,
          ),
          level: level else 0,
          spent: start.spent + setting.size,
        }

        if longer.any(other => other.is_as_good_as(next)) { continue }
        longer.retain(other => not next.is_as_good_as(other))
        longer.push(next)
      }
    }

    if longer.is_empty() { return :stuck_at(i) }
    (starts, sent) = (longer, total)
  }

  :bytes(starts.map(start => start.spent).min() else panic("some start got through"))
}

fn Start.is_as_good_as(self, other: Start) -> Bool {
  @quality == other.quality
    and @lasted >= other.lasted
    and @level >= other.level
    and @spent <= other.spent
}

// Up to six pieces, whose settings are in no order, with ties, gaps, and sizes and errors that have
// nothing to do with quality.
pub fn small_problem(edit rng: Rng) -> Problem {
  var pieces = List<Piece>()
  for _ in 0..rng.below(7) {
    settings = List.filled_by(1 + rng.below(4), _ => Setting {
      quality: i32(rng.below(4) - 1),
      size: rng.below(12),
      error: F32(rng.below(12)),
    })

    pin: Size? = if rng.chance(0.15) { rng.below(settings.size) } else { none }
    pieces.push(Piece { duration: rng.below(4), settings, pin })
  }

  capacity = 6 + rng.below(14)
  buffer = Buffer {
    capacity,
    initial: capacity - rng.below(7),
    bytes_per_second: rng.below(20),
    ticks_per_second: 3,
  }

  limits = Limits {
    budget: rng.below(9 * pieces.size + 2),
    buffer: if rng.chance(0.8) { buffer } else { none },
    max_jump: if rng.chance(0.8) { rng.below(3) } else { none },
  }

  Problem { pieces, limits }
}

// The problem with a hold of up to `longest` ticks, or with cuts, or with both.
pub fn in_scenes(take problem: Problem, edit rng: Rng, longest: Size, cut_chance: F64) -> Problem {
  if rng.chance(0.8) { problem.limits.min_hold = rng.below(longest + 1) }
  if rng.chance(0.6) {
    for edit piece in problem.pieces { piece.cut = rng.chance(cut_chance) }
  }

  problem
}

// The problem with a floor, which is at one of its qualities or just beside it. Low ones are
// likelier, or there would seldom be a plan.
pub fn with_floor(take problem: Problem, edit rng: Rng) -> Problem {
  offered = problem.pieces.flat_map(piece => piece.settings.map(setting => setting.quality))
  qualities = Set.of(offered).keys().sorted()
  near = qualities.get(rng.below(1 + rng.below(qualities.size + 1))) else 0
  problem.limits.min_quality = i32.of(Int(near) + [-1, 0, 0, 1, 1][rng.below(5)]) else near
  problem
}

// What a caller had to do before there was a floor. Each piece has to have a setting left.
pub fn Problem.stripped(self) -> Problem {
  pieces = @pieces.map(piece => Piece {
    ..piece,
    settings: piece.settings.filter(setting => not @is_under_floor(setting)),
    pin: piece.pin.map(pin => piece.settings[..pin].count(setting => not @is_under_floor(setting))),
  })

  Problem { pieces, limits: Limits { ..@limits, min_quality: none } }
}

// A piece of one second. Each pair is a size and an error, and their qualities count up from 0.
pub fn piece(offers: [(Size, F32)], pin: Size? = none) -> Piece {
  settings = List.filled_by(offers.size, i => Setting {
    quality: i32(i),
    size: offers[i].0,
    error: offers[i].1,
  })

  Piece { duration: 1000, settings, pin }
}
