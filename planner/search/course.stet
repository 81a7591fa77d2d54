// A course is a plan that keeps every limit but perhaps the budget, laid out so that another start
// can join it at any piece.

import ../common/front { State }
import ../common/menu { Level, Menu }
import ../common/pick_rules

pub type Course {
  pub readonly picks: List<Size>,
  pub readonly size: Size,
  pub readonly error: F64,
  pub readonly rests: List<Rest>,
}
  claim @rests.size == @picks.size

// The course from one piece on.
pub data Rest {
  // That piece's quality, and whether it lasts a whole hold from there, or to the end of the scene.
  quality: i32,
  is_open: Bool,

  // What the course has in the buffer there, and what it needs.
  level: Level,
  needed: Size,

  size: Size,
  error: F64,
}

// Returns none if the picks can't play.
pub fn Course.of(menu: Menu, take picks: List<Size>) -> Course? {
  proved require pick_rules.are_picks(menu, picks)
  claim if result is some(course) { pick_rules.are_picks(menu, course.picks) }
  claim never panics

  var rest = Rest { quality: 0, is_open: true, level: 0, needed: 0, size: 0, error: 0.0 }
  var rests = List.filled(picks.size, rest), anchor: Int = picks.size
  for piece, pick in reverse picks {
    setting = menu.settings[pick]
    if piece + 1 < picks.size and rest.quality != setting.quality {
      anchor = menu.seam(piece + 1).anchor
    }

    rest = Rest {
      quality: setting.quality,
      is_open: piece <= anchor,
      level: 0,
      needed: try Size.of(menu.reserve_for(piece, rest.needed) + setting.size),
      size: try Size.of(rest.size + setting.size),
      error: rest.error + F64(setting.error),
    }

    rests[piece] = rest
  }

  var level = menu.initial
  for piece, pick in picks {
    if level < menu.settings[pick].size { return none }
    rests[piece].level = level
    level = menu.refilled(piece, level - menu.settings[pick].size)
  }

  Course { picks, size: rest.size, error: rest.error, rests }
}

// Whether a start that may take this piece's quality can go on this way, and fit the budget.
pub fn Rest.can_follow(self, state: State, budget: Size) -> Bool {
  @is_open and state.level >= @needed and state.spent + @size <= budget
}

// The plan of least error that starts as this course, goes on as the other, and fits the budget.
pub fn Course.spliced(self, menu: Menu, other: Course) -> List<Size>? {
  proved require pick_rules.are_picks(menu, @picks) and pick_rules.are_picks(menu, other.picks)
  claim if result is some(picks) { pick_rules.are_picks(menu, picks) }
  claim never panics

  var best: Size? = none, least = F64.infinity()
  for piece, own in @rests {
    rest = other.rests[piece]
    state = State { level: own.level, spent: try Size.of(@size - own.size) }
    error = @error - own.error + rest.error
    if error < least and own.quality == rest.quality and rest.can_follow(state, menu.budget) {
      (best, least) = (piece, error)
    }
  }

  at = try best
  @picks[..at] + other.picks[at..]
}
