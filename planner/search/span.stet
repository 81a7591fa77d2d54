// What some pieces in a row do to the buffer and the total, in four numbers however many they are.

import ../common/front { State }
import ../common/menu { Level }

// They take `size` bytes, and play if the buffer starts with at least `need`. From just that they
// leave it at `low`, and each further byte stays in it, up to `top`.
pub data Span { size: Size, need: Size, low: Level, top: Level } where low <= top

// One piece.
pub fn Span.of(size: Size, refill: Size, capacity: Level) -> Span {
  Span { size, need: size, low: min(refill, capacity), top: capacity }
}

// Returns none if the two can't play in a row, however the buffer starts.
pub inline fn Span.then(self, next: Span) -> Span? {
  if @top < next.need { return none }
  short = max(next.need - @low, 0)
  Span {
    size: try Size.of(@size + next.size),
    need: try Size.of(@need + short),
    low: min(@low + short - next.need + next.low, next.top),
    top: min(@top - next.need + next.low, next.top),
  }
}

// The state as the next piece starts. Returns none if the buffer runs out.
pub inline fn Span.after(self, state: State) -> State? {
  if state.level < @need { return none }
  State { level: min(state.level - @need + @low, @top), spent: try Size.of(state.spent + @size) }
}
