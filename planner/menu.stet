// The caller's problem, checked and laid out flat for the planner's passes.

import ../rate_allocator { Buffer, Limits, Piece, PlanError, Setting }

const most_bytes = 1 << 56

// The planner names a setting by its index in `settings`, which it calls a pick.
pub type Menu {
  // Each piece's settings, in order of quality. A pinned piece has only the pinned one.
  pub readonly settings: List<Setting>,

  // Piece i has the picks from starts[i] up to starts[i + 1].
  pub readonly starts: List<Size>,

  // The bytes that arrive while each piece plays.
  pub readonly refills: List<Size>,

  // These two leave out the byte that has to stay in the buffer, so a level of 0 is still safe.
  pub readonly capacity: Int,
  pub readonly initial: Int,

  pub readonly budget: Size,
  pub readonly max_jump: Size,
}

pub fn Menu.new(pieces: [Piece], limits: Limits) -> Menu fails PlanError {
  var settings = List<Setting>(), starts: List<Size> = [0], largest_total = 0
  settings.reserve(pieces.sum(piece => piece.settings.size))
  for i, piece in pieces {
    if piece.settings.is_empty() { fail :no_settings(i) }
    if not piece.settings.all(setting => setting.error.is_finite()) { fail :error_not_finite(i) }

    start = settings.size
    if piece.pin is some(pin) {
      settings.push(piece.settings.get(pin) else fail :pin_not_offered(i))
    } else {
      settings.extend(piece.settings)
      settings[start..].sort_with((a, b) => a.quality < b.quality)
    }

    starts.push(settings.size)

    var largest = 0
    for setting in settings[start..] { largest = max(largest, setting.size) }
    largest_total += largest
    if largest_total >= most_bytes { fail :too_large }
  }

  // Having no buffer is like having one that starts with more than any plan can use.
  buffer = limits.buffer
    else Buffer { capacity: most_bytes, initial: most_bytes, bytes_per_second: 0 }
  if buffer.initial > buffer.capacity { fail :buffer_overfilled }

  Menu {
    settings,
    starts,
    refills: refills_of(pieces, buffer),
    capacity: buffer.capacity - 1,
    initial: buffer.initial - 1,
    budget: limits.budget,
    max_jump: limits.max_jump else (1 << 32),  // No two i32s are that far apart.
  }
}

fn refills_of(pieces: [Piece], buffer: Buffer) -> List<Size> {
  var refills = List<Size>(), remainder = i128(0)
  for piece in pieces {
    due = remainder + i128(piece.duration) * buffer.bytes_per_second
    bytes = due / buffer.ticks_per_second
    remainder = due - bytes * buffer.ticks_per_second
    refills.push(Int(min(bytes, buffer.capacity)))
  }

  refills
}

pub fn Menu.piece_count(self) -> Size { @refills.size }

pub fn Menu.offers(self, piece: Size) -> [Setting] { @settings[@starts[piece]..@starts[piece + 1]] }

pub fn Menu.can_follow(self, a: Setting, b: Setting) -> Bool {
  (Int(a.quality) - b.quality).abs() <= @max_jump
}

// The level when the next piece starts, given what was left when this one was taken out.
pub fn Menu.refilled(self, piece: Size, left: Int) -> Int { min(left + @refills[piece], @capacity) }

// What has to be left when this piece is taken out, for the next one to find `level` bytes.
pub fn Menu.reserve_for(self, piece: Size, level: Int) -> Int { max(level - @refills[piece], 0) }

pub fn Menu.size_of(self, picks: [Size]) -> Size { picks.sum(pick => @settings[pick].size) }

pub fn Menu.error_of(self, picks: [Size]) -> F64 {
  var total = 0.0
  for pick in picks { total += F64(@settings[pick].error) }
  total
}

pub fn Menu.allows(self, picks: [Size]) -> Bool {
  var level = @initial
  for piece, pick in picks {
    setting = @settings[pick]
    if setting.size > level { return false }
    if piece > 0 and not @can_follow(@settings[picks[piece - 1]], setting) { return false }
    level = @refilled(piece, level - setting.size)
  }

  @size_of(picks) <= @budget
}

// The run of one piece's offers that are within the jump limit of some quality.
pub data Window { start: Size = 0, end: Size = 0 }

// A window only moves up, so give it qualities in rising order.
pub fn Window.slide(edit self, offers: [Setting], quality: i32, max_jump: Size) {
  while @start < offers.size and offers[@start].quality < quality - max_jump { @start += 1 }
  while @end < offers.size and offers[@end].quality <= quality + max_jump { @end += 1 }
}
