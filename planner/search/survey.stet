// Finds out roughly what a menu would take at many prices, in less time than a search takes at one.
// It keeps to the jump limit and the hold, which can change a byte's worth many times over, but it
// lets the buffer cut a piece short.

import parallel
import ../common/bargains
import ../common/menu { Menu }
import ../common/price { Rung }
import ./demand { Demands, TrialPrices, demands_of, lanes }
import ./legs { Leg }

// What the recording comes to at one price, and how many pieces the buffer cuts short. For each
// piece, it has the level that the buffer needs for that price to last until it's next full.
data Trial { rung: Rung, size: F64, starved: Size, needs: List<F32> }

// The trials are in order of price.
pub type Survey { trials: List<Trial> }

pub spec fn Survey.fits(self, menu: Menu) -> Bool {
  every trial in @trials { trial.needs.size == menu.piece_count() }
}

// Each pass after the first looks more closely at the prices that matter, unless the trials there
// are already about this many rungs apart.
const most_passes = 3
const close_enough = 128.0

// `legs` are those of the smallest settings.
pub fn Survey.new(menu: Menu, legs: [List<Leg>]) -> Survey {
  proved require legs.size == menu.piece_count()
  claim result.fits(menu)
  claim never panics
  claim terminates

  (lowest, highest) = bargains.search_range(bargains.allocate(menu).range)
  var rungs = List.filled_by(lanes, lane => Rung(lowest + (highest - lowest) * lane / (lanes - 1)))
  var survey = Survey { trials: [] }
  for _ in 0..most_passes {
    var prices: TrialPrices = [0.0; lanes]
    for lane, rung in rungs { prices[lane] = price.at(rung) }
    survey.trials.append(trials_of(menu, rungs, demands_of(menu, legs, prices)))
    survey.trials.sort_by(trial => trial.rung)

    rungs = survey.closer_rungs(menu)
    if rungs.is_empty() { break }
  }

  survey
}

simd fn trials_of(menu: Menu, rungs: [Rung], take demands: Demands) -> List<Trial> {
  proved require rungs.size <= lanes and demands.size == menu.piece_count()
  claim every trial in result { trial.needs.size == menu.piece_count() }

  capacity = F64(menu.capacity)
  var sizes = [0.0; lanes], levels = [F64(menu.initial); lanes], starved = [0.0; lanes]
  for piece, demand in demands {
    refill = F64(menu.refills[piece])
    for lane in 0..lanes {
      starved[lane] += if F64(demand[lane]) > levels[lane] { 1.0 } else { 0.0 }
      taken = min(F64(demand[lane]), levels[lane])
      sizes[lane] += taken
      levels[lane] = min(levels[lane] - taken + refill, capacity)
    }
  }

  // From the end back, each piece's demands make way for its needs.
  var needed = [0.0; lanes]
  for piece in reverse 0..demands.size {
    refill = F64(menu.refills[piece])
    for lane in 0..lanes {
      needed[lane] = min(F64(demands[piece][lane]) + max(needed[lane] - refill, 0.0), capacity)
      demands[piece][lane] = F32(needed[lane])
    }
  }

  parallel.filled_by(rungs.size, lane => Trial {
    rung: rungs[lane],
    size: sizes[lane],
    starved: starved[lane].to_int_clamped(0, demands.size),
    needs: demands.map(row => row[lane]),
  })
}

// The rungs between two trials, how many pieces have one of them, and the parts to split them in.
data Gap { lower: Rung, higher: Rung, pieces: F64, parts: F64 = 1.0 }

// A price that's a little off loses in proportion to the square of that.
fn Gap.loss(self, parts: F64) -> F64 {
  width = max(F64(@higher - @lower) / parts, 1.0)
  @pieces * width * width
}

fn Survey.closer_rungs(self, menu: Menu) -> List<Rung> {
  claim result.size <= lanes

  // Every piece has a price above one that's over the budget. Beyond that, those that starve do.
  var gaps = List<Gap>(), dearer: Size = 0
  for i in reverse 1..@trials.size {
    lower = @trials[i - 1]
    is_over = lower.size > F64(menu.budget)
    above = max(if is_over { menu.piece_count() } else { lower.starved }, dearer)
    gaps.push(Gap { lower: lower.rung, higher: @trials[i].rung, pieces: F64(above - dearer) })
    dearer = above
  }

  var loss = 0.0
  for gap in gaps { loss += gap.loss(1.0) }
  if loss <= F64(menu.piece_count()) * close_enough * close_enough { return [] }

  // The gaps are first split by number, so that each one's new rungs can be spread evenly.
  var splits = List<(Size, F64)>()
  for _ in 0..lanes {
    best = gaps.find_max_by(gap => gap.loss(gap.parts) - gap.loss(gap.parts + 1.0)) else break
    splits.push((best, gaps[best].parts))
    gaps[best].parts += 1.0
  }

  splits.map(((i, part)) => price.between(gaps[i].lower, gaps[i].higher, part / gaps[i].parts))
}

// The rung of the price at which the recording would take about this many bytes.
pub fn Survey.rung_for(self, size: F64) -> Rung {
  last = @trials.find_last_where(trial => trial.size > size) else return 0
  over = @trials[last]
  under = @trials.get(last + 1) else return over.rung
  price.between(over.rung, under.rung, (over.size - size) / (over.size - under.size))
}

// About what the recording would take at a rung.
pub fn Survey.size_at(self, rung: Rung) -> F64 {
  last = @trials.find_last_where(trial => trial.rung <= rung) else 0
  lower = @trials.get(last) else return 0.0
  higher = @trials.get(last + 1) else return lower.size
  share = F64(max(rung - lower.rung, 0)) / F64(higher.rung - lower.rung)
  lower.size + share * (higher.size - lower.size)
}

// The buffer seldom runs out if it cuts short no more than one piece in this many. Asking for none
// would let a few bursts set the price for the whole recording.
const seldom = 12

// The lowest price at which the buffer seldom runs out.
pub fn Survey.playable_price(self) -> F64 {
  price.at(@trials.first_where(trial => trial.starved <= trial.needs.size / seldom)?.rung else 0)
}

// A trial's needs, and how far its price is above the common one.
pub data Premium { needs: [F32], per_byte: F64 }

// Trials that are closer than this would only slow a search down.
const premium_spacing = 48

// The trials that tell a search at this price what a fuller buffer is worth, cheapest first.
pub fn Survey.premiums_over(self, menu: Menu, common: F64) -> List<Premium> {
  proved require @fits(menu)
  claim every premium in result { premium.needs.size == menu.piece_count() }
  claim never panics

  var premiums = List<Premium>(), next = 0
  first = @trials.find_last_where(trial => price.at(trial.rung) <= common) else 0
  for trial in @trials[first..] {
    if trial.rung < next { continue }
    premiums.push(Premium { needs: trial.needs, per_byte: max(price.at(trial.rung) - common, 0.0) })
    next = trial.rung + premium_spacing
  }

  premiums
}
