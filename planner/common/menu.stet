// The caller's problem, checked and laid out flat for the planner's passes.

import ../../rate_allocator { Buffer, Limits, Piece, PlanError, Setting }
import ../../refusal { allowed, can_meet_floor, largest_size, largest_total }
import ../../rules { meets_floor }
import ./pick_rules
import ./seams { Seam, any_jump, is_plain, is_seam, seams_of }

const most_bytes = 1 << 56

// The bytes in the buffer, leaving out the one that has to stay there. So 0 is still safe.
pub type Level = Int where -1 <= it < most_bytes

// The planner names a setting by its index in `settings`, which it calls a pick.
pub type Menu {
  // Each piece's settings from the floor up, in order of quality. A pinned piece has only the
  // pinned one.
  pub readonly settings: List<Setting>,

  // Piece i has the picks from starts[i] up to starts[i + 1].
  pub readonly starts: List<Size>,

  // The bytes that arrive while each piece plays.
  pub readonly refills: List<Size>,

  pub readonly capacity: Level,
  pub readonly initial: Level,

  pub readonly budget: Size,
  pub readonly max_jump: Size,
  pub readonly min_quality: i32,

  // There's a seam for each piece, unless the menu is plain, which means that they're all alike.
  seams: List<Seam>,

  // The most that the pieces before each one can take, which shows that no total overflows.
  pub readonly ceilings: ProofOnly<List<Size>>,
}
  claim @starts.size == @refills.size + 1
    and @starts[0] == 0
    and @starts[@refills.size] == @settings.size
  claim every j in 0..@starts.size {
    every i in 0..j { @starts[i] < @starts[j] }
  }
  claim every start in @starts { start <= @settings.size }
  claim @initial <= @capacity
  claim every i in 0..@seams.size { -1 <= @seams[i].anchor < i }
  claim @ceilings.size == @starts.size
  claim every i in 0..@refills.size { is_laid_out(@settings, @starts, @ceilings, i) }

// Piece i's settings are in order of quality, with finite errors, and sizes under its ceiling.
pub spec fn is_laid_out(settings: [Setting], starts: [Size], ceilings: [Size], i: Int) -> Bool {
  0 <= i < min(starts.size, ceilings.size) - 1
    and starts[i] < starts[i + 1] <= settings.size
    and every pick in starts[i]..starts[i + 1] {
      settings[pick].error.is_finite()
        and ceilings[i] + settings[pick].size <= ceilings[i + 1] < most_bytes
        and every lower in starts[i]..pick { settings[lower].quality <= settings[pick].quality }
    }
}

// The menu is this problem, in another form.
pub spec fn Menu.stands_for(self, pieces: [Piece], limits: Limits) -> Bool {
  buffer = buffer_of(limits)
  @refills.size == pieces.size
    and (@capacity, @initial) == (buffer.capacity - 1, buffer.initial - 1)
    and @budget == limits.budget
    and (every piece in pieces { (piece.pin else 0) < piece.settings.size })
    and @max_jump == (limits.max_jump else any_jump)
    and (every i in 0..pieces.size { is_seam(pieces, limits, i, @seam(i)) })
    and (every i in 0..pieces.size {
      @refills[i] == min(rules.arrived(pieces, buffer, i), buffer.capacity)
    })
    and every i in 0..pieces.size {
      are_offers_of(@settings[@starts[i]..@starts[i + 1]], pieces[i], limits)
    }
}

// They're the settings that the piece's pin and the floor leave it, in some order.
spec fn are_offers_of(offers: [Setting], piece: Piece, limits: Limits) -> Bool {
  opaque

  (every offer in offers { allowed(piece).has(offer) and meets_floor(limits, offer) })
    and every setting in allowed(piece) {
      if meets_floor(limits, setting) { offers.has(setting) }
    }
}

// Having no floor is like having one that no quality is under.
pub fn floor_of(limits: Limits) -> i32 { limits.min_quality else i32.min_value() }

// Having no buffer is like having one that starts with more than any plan can use.
pub fn buffer_of(limits: Limits) -> Buffer {
  limits.buffer else Buffer { capacity: most_bytes, initial: most_bytes, bytes_per_second: 0 }
}

pub fn Menu.new(pieces: [Piece], limits: Limits) -> Menu fails PlanError {
  claim if succeeds { result.stands_for(pieces, limits) }
  claim if fails reason { refusal.is_deserved(pieces, limits, reason) }
  claim never panics

  var settings = List<Setting>(), starts: List<Size> = [0], ceiling = 0
  var ceilings: ProofOnly<List<Size>> = proof_only([0])

  // The first piece that has no offers. It's refused last, since malformed input outranks it.
  var stranded: Size? = none
  settings.reserve(room_for(pieces))
  for i, piece in pieces {
    invariant starts.size == i + 1 and starts[0] == 0 and starts[i] == settings.size
    invariant if stranded is some(first) {
      refusal.is_deserved(pieces, limits, :floor_unavoidable(first))
    } else {
      (every b in 0..starts.size {
        every a in 0..b { starts[a] < starts[b] }
      })
        and every j in 0..i {
          is_laid_out(settings, starts, ceilings, j)
            and can_meet_floor(limits, pieces[j])
            and are_offers_of(settings[starts[j]..starts[j + 1]], pieces[j], limits)
        }
    }

    invariant ceilings.size == i + 1 and ceilings[i] == ceiling
    invariant ceiling == largest_total(pieces, i) and ceiling < most_bytes

    if piece.settings.is_empty() { fail :no_settings(i) }
    if not piece.settings.all(setting => setting.error.is_finite()) { fail :error_not_finite(i) }
    if piece.pin is some(pin) and pin >= piece.settings.size { fail :pin_not_offered(i) }

    ceiling += add_offers(edit settings, piece, limits)
    if ceiling >= most_bytes { fail :too_large }
    if settings.size == starts[i] and stranded is none { stranded = i }

    starts.push(settings.size)
    ceilings = proof_only(ceilings + [ceiling])
  }

  buffer = buffer_of(limits)
  if buffer.initial > buffer.capacity { fail :buffer_overfilled }
  if stranded is some(i) { fail :floor_unavoidable(i) }

  Menu {
    settings,
    starts,
    refills: refills_of(pieces, buffer),
    capacity: buffer.capacity - 1,
    initial: buffer.initial - 1,
    budget: limits.budget,
    max_jump: limits.max_jump else any_jump,
    min_quality: floor_of(limits),
    seams: if is_plain(pieces, limits) { [] } else { seams_of(pieces, limits) },
    ceilings,
  }
}

// How many settings to make room for. No list has room for more than 2^48.
fn room_for(pieces: [Piece]) -> Size {
  var count: Size = 0
  for piece in pieces { count = min(count + piece.settings.size, 1 << 48) }
  count
}

// Adds the settings that a piece's pin and the floor leave it, in order of quality. Returns the
// largest size that the pin alone leaves.
fn add_offers(edit settings: List<Setting>, piece: Piece, limits: Limits) -> Size {
  proved require (piece.pin else 0) < piece.settings.size
  proved require every setting in piece.settings { setting.error.is_finite() }
  spec first = old settings.size
  claim first <= settings.size
    and every pick in 0..first { identical(settings[pick], (old settings)[pick]) }
  claim (first < settings.size) == can_meet_floor(limits, piece)
  claim are_offers_of(settings[first..], piece, limits) and result == largest_size(allowed(piece))
  claim every pick in first..settings.size {
    settings[pick].error.is_finite()
      and settings[pick].size <= result
      and every lower in first..pick { settings[lower].quality <= settings[pick].quality }
  }

  start = settings.size
  offers = if piece.pin is some(pin) { piece.settings[pin..pin + 1] } else { piece.settings[..] }
  for setting in offers {
    if setting.quality >= floor_of(limits) { settings.push(setting) }
  }

  sort_by_quality(edit settings[start..])

  var largest: Size = 0
  for setting in offers { largest = max(largest, setting.size) }

  largest
}

fn sort_by_quality(edit offers: [Setting]) {
  proved require every setting in offers { setting.error.is_finite() }
  claim every setting in offers { (old offers).has(setting) }
  claim every setting in old offers { offers.has(setting) }
  claim every j in 0..offers.size {
    every i in 0..j { offers[i].quality <= offers[j].quality }
  }

  offers.sort_with((a, b) => a.quality < b.quality)
}

// The bytes that arrive while each piece plays, up to a bufferful.
pub fn refills_of(pieces: [Piece], buffer: Buffer) -> List<Size> {
  claim result.size == pieces.size
  claim every i in 0..pieces.size {
    result[i] == min(rules.arrived(pieces, buffer, i), buffer.capacity)
  }

  var refills = List<Size>(), remainder = i128(0)
  for i, piece in pieces {
    invariant refills.size == i and remainder == rules.in_transit(pieces, buffer, i)

    proof rules.link_carries_over(pieces, buffer, i)
    due = remainder + i128(piece.duration) * buffer.bytes_per_second
    bytes = due / buffer.ticks_per_second
    remainder = due - bytes * buffer.ticks_per_second
    refills.push(Int(min(bytes, buffer.capacity)))
  }

  refills
}

pub fn Menu.piece_count(self) -> Size { @refills.size }

pub fn Menu.offers(self, piece: Size) -> [Setting] { @settings[@starts[piece]..@starts[piece + 1]] }

// The qualities that a piece offers, each once, lowest first.
pub fn Menu.qualities(self, piece: Size) -> List<i32> {
  require piece < @piece_count()
  claim every pick in @starts[piece]..@starts[piece + 1] { result.has(@settings[pick].quality) }
  claim never panics

  var qualities = @offers(piece).map(offer => offer.quality)
  qualities.dedup()
  qualities
}

// Whether any piece has twins, which are settings of the same quality.
pub fn Menu.has_twins(self) -> Bool {
  for piece in 0..@piece_count() {
    offers = @offers(piece)
    for i in 1..offers.size {
      if offers[i].quality == offers[i - 1].quality { return true }
    }
  }

  false
}

pub fn Menu.is_plain(self) -> Bool { @seams.is_empty() }

// Where a piece meets the one before it.
pub fn Menu.seam(self, piece: Size) -> Seam {
  claim -1 <= result.anchor < piece

  @seams.get(piece) else Seam { max_jump: @max_jump, anchor: piece - 1 }
}

// This is for a plain menu.
pub fn Menu.can_follow(self, a: Setting, b: Setting) -> Bool {
  (Int(a.quality) - b.quality).abs() <= @max_jump
}

// The level when the next piece starts, given what was left when this one was taken out.
pub fn Menu.refilled(self, piece: Size, left: Int) -> Int { min(left + @refills[piece], @capacity) }

// What has to be left when this piece is taken out, for the next one to find `level` bytes.
pub fn Menu.reserve_for(self, piece: Size, level: Int) -> Int { max(level - @refills[piece], 0) }

// The picks that give each piece its setting, if they're all offered.
pub fn Menu.picks_of(self, settings: [Setting]) -> List<Size>? {
  claim if result is some(picks) { pick_rules.are_picks(self, picks) }
  claim never panics

  if settings.size != @piece_count() { return none }
  var picks = List<Size>()
  for piece, setting in settings {
    picks.push(@starts[piece] + (try @offers(piece).find(setting)))
  }

  picks
}

pub fn Menu.size_of(self, picks: [Size]) -> Size {
  proved require pick_rules.are_picks(self, picks)
  claim result == pick_rules.spent_on(self, picks, picks.size)
  claim never panics

  var total: Size = 0
  for piece, pick in picks {
    proof pick_rules.no_total_overflows(self, picks, piece + 1)
    total += @settings[pick].size
  }

  total
}

pub fn Menu.error_of(self, picks: [Size]) -> F64 {
  proved require pick_rules.are_picks(self, picks)
  claim never panics

  var total = 0.0
  for pick in picks { total += F64(@settings[pick].error) }
  total
}

pub fn Menu.allows(self, picks: [Size]) -> Bool {
  proved require pick_rules.are_picks(self, picks)
  claim result == pick_rules.is_valid(self, picks)

  var level = @initial, since = 0
  for piece, pick in picks {
    invariant pick_rules.plays(self, picks, piece)
      and level == pick_rules.level_at(self, picks, piece)
    invariant since == pick_rules.steady_since(self, picks, piece)

    setting = @settings[pick]
    if setting.size > level { return false }
    if piece > 0 and @settings[picks[piece - 1]].quality != setting.quality {
      seam = @seam(piece)
      if not seam.spans(@settings[picks[piece - 1]].quality, setting.quality) { return false }
      if since > seam.anchor { return false }
      since = piece
    }

    level = @refilled(piece, level - setting.size)
  }

  @size_of(picks) <= @budget
}

// The run of one piece's offers that are within the jump limit of some quality.
pub data Window { start: Size = 0, end: Size = 0 }

// The offers have to be in order of quality.
pub spec fn Window.around(offers: [Setting], quality: Int, max_jump: Int) -> (Int, Int) {
  claim 0 <= result.0 <= offers.size and 0 <= result.1 <= offers.size
  claim if max_jump >= 0 { result.0 <= result.1 }

  start = offers.find_where(offer => offer.quality >= quality - max_jump) else offers.size
  end = offers.find_where(offer => offer.quality > quality + max_jump) else offers.size
  (start, end)
}

// The window hasn't yet gone past the one around this quality.
pub spec fn Window.is_below(self, offers: [Setting], quality: Int, max_jump: Int) -> Bool {
  @start <= @end <= offers.size
    and (every i in 0..@start { offers[i].quality < quality - max_jump })
    and every i in 0..@end { offers[i].quality <= quality + max_jump }
}

// A window only moves up, so give it qualities in rising order.
pub fn Window.slide(edit self, offers: [Setting], quality: i32, max_jump: Size) {
  claim @start <= max(old @start, offers.size) and @end <= max(old @end, offers.size)
  claim if (old self).is_below(offers, quality, max_jump) {
    @is_below(offers, quality, max_jump)
      and (@start, @end) == Window.around(offers, quality, max_jump)
  }

  while @start < offers.size and offers[@start].quality < quality - max_jump { @start += 1 }
  while @end < offers.size and offers[@end].quality <= quality + max_jump { @end += 1 }
}
