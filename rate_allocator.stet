// Picks one quality level for each piece of a recording, so that the whole fits a budget, playback
// never starves and quality doesn't lurch.

pub module

import ./lanes/lanes
import ./planner/planner
import ./refusal
import ./report
import ./rules

// One way to encode a piece, as you measured it. Its size is in bytes. Its error may be in any unit
// that can be added up over the pieces. Its quality level only matters to the jump limit, the hold
// and the floor.
pub data Setting { quality: i32, size: Size, error: F32 }

// A piece plays for `duration` ticks. Its settings may be in any order. To force one of them on it,
// set `pin` to that setting's index. A `cut` starts a new scene, as the first piece always does.
pub data Piece { duration: Size, settings: List<Setting>, pin: Size? = none, cut: Bool = false }

pub type TickRate = Size where it > 0

// A player's buffer, which holds `initial` bytes when playback starts. Each piece is taken out
// whole as it starts to play, and has to leave at least one byte behind. Bytes arrive at a steady
// rate, except that the link pauses while the buffer is full.
pub data Buffer {
  capacity: Size,
  initial: Size,
  bytes_per_second: Size,
  ticks_per_second: TickRate = 1000,
}

// The budget is in bytes. Within a scene, `max_jump` is the most that two neighbors' quality levels
// may differ by, and each stretch of one quality lasts `min_hold` ticks or fills the scene. No
// piece gets a quality under `min_quality`, which is the floor.
pub data Limits {
  budget: Size,
  buffer: Buffer? = none,
  max_jump: Size? = none,
  min_hold: Size? = none,
  min_quality: i32? = none,
}

// What decided a piece's setting. Where a limit is named, changing just this piece to a setting
// that it would prefer breaks that limit. Others may be in the way too. Only `floor` and
// `raised_by_floor` blame a limit for a setting that's under the floor.
pub table Constraint | description: Str {
  pinned             | "it's pinned"
  nothing_better     | "no setting has less error"
  budget             | "a better setting would go over the budget"
  buffer             | "a better setting would empty the buffer"
  jump               | "a better setting would be too far from a neighbor"
  raised_by_jump     | "a cheaper setting would be too far from a neighbor"
  hold               | "a better setting would break the hold"
  raised_by_hold     | "a cheaper setting would break the hold"
  raised_by_floor    | "a cheaper setting would be under the floor"
  floor              | "a better setting would be under the floor"
}

pub data Plan {
  // For each piece, the index of its setting, and what decided it.
  choices: List<Size>,
  constraints: List<Constraint>,

  total_size: Size,
  total_error: F64,

  // The common price of a byte: about how much error each byte added to the budget would save.
  price: F64,
}

// Why there's no plan. Each number is the index of a piece, except in `budget_too_small`.
pub type PlanError =
  | no_settings(Size)
  | error_not_finite(Size)
  | pin_not_offered(Size)
  | buffer_overfilled
  | too_large
  | floor_unavoidable(Size)
  | jump_unavoidable(Size)
  | hold_unavoidable(Size)
  | starvation_unavoidable(Size)
  | budget_too_small(Size)  // This is the least budget that has a plan.

PlanError is Shown {
  fn text(self) -> Text {
    match self {
      :no_settings(i) => "piece {i} has no settings"
      :error_not_finite(i) => "piece {i} has a setting whose error isn't finite"
      :pin_not_offered(i) => "piece {i} is pinned to a setting that it doesn't have"
      :buffer_overfilled => "the buffer starts with more than its capacity"
      :too_large => "the pieces' largest settings add up to 2^56 bytes or more"
      :floor_unavoidable(i) => "piece {i} can't be given a quality at the floor or above"
      :jump_unavoidable(i) => "no choice of settings gets to piece {i} within the jump limit"
      :hold_unavoidable(i) => "no choice of settings gets to piece {i} and keeps the hold"
      :starvation_unavoidable(i) => "every choice of settings empties the buffer by piece {i}"
      :budget_too_small(needed) => "the budget is too small: the smallest plan takes {needed} bytes"
    }
  }
}

// A shorter recording is planned sooner than it's laid out in lanes.
const fewest_for_lanes = 600

// A tile of this many rows and eight levels stays in a core's cache.
const tile_height = 128

// Chooses a setting for each piece. If the input is well formed, it only fails when no choices at
// all keep to the limits and the pins.
pub fn plan(pieces: [Piece], limits: Limits) -> Plan fails PlanError {
  claim if succeeds { rules.all_hold(pieces, limits, result.choices) }
  claim if succeeds { report.is_true(pieces, limits, result) }
  claim if fails reason { refusal.is_deserved(pieces, limits, reason) }

  // Whatever the rules mean, no piece is given up to pay for others beyond the floor.
  claim if succeeds and limits.min_quality is some(floor) {
    every i in 0..pieces.size { pieces[i].settings[result.choices[i]].quality >= floor }
  }

  // Whatever the constraints mean, nobody is told that a setting is the best when it isn't.
  claim if succeeds {
    every i in 0..pieces.size {
      if result.constraints[i] == :nothing_better {
        settings = pieces[i].settings
        every other in settings { not (other.error < settings[result.choices[i]].error) }
      }
    }
  }

  // Whatever the reasons mean, a recording that has a valid plan is never turned away.
  claim every choices: List<Size> {
    if refusal.is_well_formed(pieces, limits) and rules.all_hold(pieces, limits, choices) {
      succeeds
    }
  }

  plan_in_lanes(pieces, limits) else planner.plan(pieces, limits)
}

// lanes/ isn't proved, so its plan is checked. planner/ is proved, and makes the same plan, so a
// slip in lanes/ only has to cost time.
fn plan_in_lanes(pieces: [Piece], limits: Limits) -> Plan? {
  claim if result is some(found) {
    rules.all_hold(pieces, limits, found.choices) and report.is_true(pieces, limits, found)
  }

  if pieces.size < fewest_for_lanes { return none }
  fast = try (lanes.plan(pieces, limits, tile_height) catch _ { none })
  if report.is_sound(pieces, limits, fast) { fast } else { none }
}

// A rule that some choices break. The number is the index of the piece that breaks it.
pub type Violation =
  | wrong_count
  | not_offered(Size)
  | pin_ignored(Size)
  | over_budget(Size)
  | under_floor(Size)
  | jump_too_large(Size)
  | hold_too_short(Size)
  | buffer_empty(Size)

// Plays the recording with setting `choices[i]` for piece i, and returns the first rule that this
// breaks, if any. Use it on a plan that you've edited or made some other way.
pub fn replay(pieces: [Piece], limits: Limits, choices: [Size]) -> Violation? {
  claim (result is none) == rules.all_hold(pieces, limits, choices)
  claim if result is some(violation) { rules.is_first_broken(pieces, limits, choices, violation) }

  rules.first_violation(pieces, limits, choices)
}
