// Plans parts of a recording again, where the stages for a plain menu have done badly.
//
// Those stages go by prices, and leave it to the walk to keep the buffer from running out. That's
// nearly always cheap. But the walk can't see what a pick will force on the pieces before it, which
// may be a setting that's terrible. A search does see that, and is far slower. So it tries a sample
// of short excerpts, and only goes on to those that are like one where it paid.
//
// lanes/ uses this code too.

import parallel
import ../../rate_allocator { Buffer, Limits, Piece, Setting }
import ../common/menu { Level, Menu, buffer_of, refills_of }
import ../common/pick_rules
import ../search/haggle
import ../search/legs { legs_of }

// The pieces in an excerpt.
const length = 256

// Shares of the error that a search could save. A group of excerpts is planned again if it has the
// first to gain, or the second in a recording that has the third.
const glaring = 0.08
const slight = 0.01
const tolerable = 0.025

// An excerpt is always tried if one of its pieces has this many times the recording's mean error.
// Its new plan is kept if that saves as much.
const outlying = 128.0

// How many of a group's excerpts stand for it.
const sample_size = 8

// Returns a setting for each piece in place of those `chosen`, or none if there's little to gain.
// They're meant to keep the plan valid, which isn't proved, so check the result. `price` is the
// plan's.
pub fn mended(
  pieces: [Piece],
  limits: Limits,
  take chosen: List<Setting>,
  price: F64,
) -> List<Setting>? {
  require chosen.size == pieces.size
  claim if result is some(settings) { settings.size == pieces.size }
  claim never panics
  claim terminates

  refills = refills_of(pieces, buffer_of(limits))
  var has_changed = false

  // An excerpt has to keep its ends, so those of a second pass are between the first's.
  for first_end in [length, length / 2] {
    (excerpts, bytes_left) = try excerpts_of(limits, chosen, refills, first_end)
    allowance = bytes_left / max(excerpts.size, 1)
    job = Job { pieces, limits, refills, chosen, price, allowance }
    limit = outlying * error_of(excerpts) / F64(chosen.size)
    var patches = job.patches_for(excerpts.filter(excerpt => F64(excerpt.worst) > limit))
    patches.retain(patch => patch.saved > limit)

    // The first pass has already shown whether the rest have much to gain.
    if first_end == length or has_changed {
      rest = excerpts.filter(excerpt => not (F64(excerpt.worst) > limit))
      patches.append(job.patches_by_group(rest))
    }

    for patch in patches {
      if patch.start + patch.settings.size > chosen.size { return none }
      for i, setting in patch.settings { chosen[patch.start + i] = setting }
      has_changed = true
    }

    if excerpts.size <= 1 { break }
  }

  if has_changed { chosen } else { none }
}

// The pieces from `start` up to `end`, the buffer's level at each of those, their error in the
// plan, and that of the worst one.
data Excerpt { start: Size, end: Size, entry: Level, exit: Level, error: F64, worst: F32 }
  where start < end

// Also returns the bytes that the plan leaves of the budget. Only a slip could make it return none.
fn excerpts_of(
  limits: Limits,
  chosen: [Setting],
  refills: [Size],
  first_end: Size,
) -> (List<Excerpt>, Size)? {
  proved require refills.size == chosen.size
  claim never panics

  buffer = buffer_of(limits)
  var excerpts = List<Excerpt>(), bytes_left = limits.budget, level: Level = buffer.initial - 1
  var start: Size = 0, entry = level, error = 0.0, worst = F32.min_value()
  for i, setting in chosen {
    if setting.size > min(level, bytes_left) { return none }
    bytes_left -= setting.size
    level = min(level - setting.size + refills[i], buffer.capacity - 1)
    error += F64(setting.error)
    if setting.error > worst { worst = setting.error }
    if (i + 1) % length == first_end % length or i + 1 == chosen.size {
      excerpts.push(Excerpt { start, end: i + 1, entry, exit: level, error, worst })
      (start, entry, error, worst) = (i + 1, level, 0.0, F32.min_value())
    }
  }

  (excerpts, bytes_left)
}

// Each excerpt may take `allowance` more bytes than it does.
data Job {
  pieces: [Piece],
  limits: Limits,
  refills: [Size],
  chosen: [Setting],
  price: F64,
  allowance: Size,
} where refills.size == pieces.size and chosen.size == pieces.size

// New settings for the pieces from `start` on, and the error that they save.
data Patch { start: Size, settings: List<Setting>, saved: F64 }

// Some excerpts, a few that stand for them all, and the share of their error that those could save.
data Group { sample: List<Excerpt>, others: List<Excerpt>, error: F64, promise: F64 }

fn Job.patches_by_group(self, excerpts: [Excerpt]) -> List<Patch> {
  groups = @groups_of(excerpts)
  is_poor = groups.sum(group => group.promise * group.error) > tolerable * error_of(excerpts)

  var patches = List<Patch>()
  for group in groups {
    wanted = if is_poor { slight } else { glaring }
    if not (group.promise > wanted) { continue }

    // A promise can be empty, where an excerpt's share of the budget is too coarse to use up.
    found = @patches_for(group.sample)
    if found.sum(patch => patch.saved) > wanted * error_of(group.sample) {
      patches.append(@patches_for(group.others))
    }

    patches.append(found)
  }

  patches
}

// The excerpts are grouped by their worst piece. Each group is four times the size of the last, so
// a few that are worse than the rest can't go unnoticed.
fn Job.groups_of(self, excerpts: [Excerpt]) -> List<Group> {
  ranked = excerpts.sorted_by(excerpt => -excerpt.worst)
  var groups = List<Group>(), rest = ranked[..]
  while not rest.is_empty() {
    decreases rest.size

    members = rest.first_items(max(3 * (ranked.size - rest.size), 0) + sample_size)
    rest = rest[members.size..]

    var sample = List<Excerpt>(), others = List<Excerpt>()
    for i, excerpt in members {
      if i % members.size.ceil_div(sample_size) == 0 {
        sample.push(excerpt)
      } else {
        others.push(excerpt)
      }
    }

    saved = parallel.map(sample, excerpt => @promise_of(excerpt) else 0.0).sum()
    promise = if saved > 0.0 { saved / max(error_of(sample), saved) } else { 0.0 }
    groups.push(Group { sample, others, error: error_of(members), promise })
  }

  groups
}

fn error_of(excerpts: [Excerpt]) -> F64 { excerpts.sum(excerpt => excerpt.error.abs()) }

fn Job.patches_for(self, excerpts: [Excerpt]) -> List<Patch> {
  parallel.map(excerpts, excerpt => @patch_for(excerpt)).filter_map(patch => patch)
}

// About the error that planning an excerpt again would save.
fn Job.promise_of(self, excerpt: Excerpt) -> F64? {
  (menu, picks) = try @problem_of(excerpt)
  excerpt.error - (try haggle.estimate(menu, legs_of(menu), picks, @price))
}

// Returns none unless it saves some error.
fn Job.patch_for(self, excerpt: Excerpt) -> Patch? {
  (menu, picks) = try @problem_of(excerpt)
  deal = haggle.improve(menu, legs_of(menu), picks, haggle.brisk)
  if not (deal.error < excerpt.error) { return none }
  Patch {
    start: excerpt.start,
    settings: deal.picks.first_items(excerpt.end - excerpt.start).map(pick => menu.settings[pick]),
    saved: excerpt.error - deal.error,
  }
}

// An excerpt as a menu of its own, and the plan's picks from that. Its first piece keeps its
// setting, so that its neighbor can rely on that, and a piece that's added at the end takes out
// what the next excerpt starts with.
fn Job.problem_of(self, excerpt: Excerpt) -> (Menu, List<Size>)? {
  claim if result is some((menu, picks)) { pick_rules.is_valid(menu, picks) }
  claim never panics

  if excerpt.end > @pieces.size { return none }

  // The link delivers a byte each tick.
  var pieces = List<Piece>(), settings = copy @chosen[excerpt.start..excerpt.end]
  for i in excerpt.start..excerpt.end {
    var piece = Piece { ..@pieces[i], duration: @refills[i], cut: false }
    if i == excerpt.start and i > 0 { piece.pin = try piece.settings.find(@chosen[i]) }
    pieces.push(piece)
  }

  if @chosen.get(excerpt.end) is some(next) {
    size = if @limits.buffer is none { 0 } else { try Size.of(excerpt.exit) }
    last = Setting { quality: next.quality, size, error: 0 }
    pieces.push(Piece { duration: 0, settings: [last] })
    settings.push(last)
  }

  var budget = @allowance
  for setting in settings { budget = try Size.of(budget + setting.size) }
  buffer = @limits.buffer.map(whole => {
    Buffer { ..whole, initial: excerpt.entry + 1, bytes_per_second: 1, ticks_per_second: 1 }
  })

  menu = Menu(pieces, Limits { ..@limits, budget, buffer }) catch _ { return none }
  picks = try menu.picks_of(settings)
  if menu.allows(picks) { (menu, picks) } else { none }
}
