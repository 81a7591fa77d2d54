// Keeps the nearest course on each side of the budget, and chooses the prices that haggle.stet
// tries next.

import ../common/menu { Menu }
import ../common/pick_rules
import ../common/price { Rung }
import ./course { Course }
import ./survey { Survey }

// The cheapest course that a search found at one rung. A stale bid's course can still be joined,
// but it wasn't found by this kind of search, so its rung says nothing.
pub data Bid { rung: Rung, course: Course, is_stale: Bool = false }

// The bid of the lowest price that fits the budget, and that of the highest that doesn't.
pub data Bids { under: Bid, over: Bid? = none }

pub spec fn Bids.fit(self, menu: Menu) -> Bool {
  pick_rules.are_picks(menu, @under.course.picks)
    and if @over is some(bid) { pick_rules.are_picks(menu, bid.course.picks) }
}

// Starts from any course that fits the budget.
pub fn Bids.new(take course: Course) -> Bids {
  Bids { under: Bid { rung: price.top_rung, course, is_stale: true } }
}

// Keeps the bid if it's now the nearest on its side of the budget.
pub fn Bids.note(edit self, menu: Menu, take bid: Bid) {
  proved require @fit(menu) and pick_rules.are_picks(menu, bid.course.picks)
  claim @fit(menu)
  claim never panics

  if bid.course.size <= menu.budget {
    if @under.is_stale or bid.rung < @under.rung { @under = bid }
  } else {
    if @over is some(kept) and not kept.is_stale and kept.rung >= bid.rung { return }
    @over = bid
  }
}

pub fn Bids.go_stale(edit self) {
  @under.is_stale = true
  if edit @over is some(bid) { bid.is_stale = true }
}

pub fn Bids.courses(self) -> List<read Course> {
  if @over is some(bid) { [@under.course, bid.course] } else { [@under.course] }
}

pub fn Bids.nearest(self, budget: Size) -> read Course {
  if @over is some(bid) and (bid.course.size - budget).abs() < (@under.course.size - budget).abs() {
    return bid.course
  }

  @under.course
}

// Only a search at no price can show that the budget is ample.
pub fn Bids.show_ample_budget(self) -> Bool { @under.rung == 0 and not @under.is_stale }

// The error that a mix of the two would have if it could use just the budget.
pub fn Bids.mixed_error(self, budget: Size) -> F64 {
  over = @over else return F64.infinity()
  if over.is_stale or @under.is_stale { return F64.infinity() }
  over.course.error + rate_between(over.course, @under.course) * F64(over.course.size - budget)
}

// The error that each of the larger course's extra bytes saves.
fn rate_between(over: Course, under: Course) -> F64 {
  rate = (under.error - over.error) / F64(over.size - under.size)
  if rate > 0.0 { rate } else { 0.0 }
}

// The rungs to try after a round, which is counted from 0. There are none once no rung is left
// between the two bids.
pub fn Bids.next_rungs(self, survey: Survey, budget: Size, round: Size) -> List<Rung> {
  if @over is some(over) and not over.is_stale {
    if @under.is_stale { return rungs_across(over, survey, budget, round) }
    return rungs_between(over, @under, budget)
  }

  if @under.is_stale { [] } else { rungs_across(@under, survey, budget, round) }
}

// Where the size falls in one step, that's at the price at which the two plans cost the same. Where
// it falls smoothly, it meets the budget about in proportion.
fn rungs_between(over: Bid, under: Bid, budget: Size) -> List<Rung> {
  even = price.rung_of(rate_between(over.course, under.course))
  share = F64(over.course.size - budget) / F64(over.course.size - under.course.size)
  smooth = price.between(over.rung, under.rung, share)
  other = if over.rung == 0 or smooth == even { even + 1 } else { smooth }
  [even, other].filter_map(rung => {
    if over.rung < rung < under.rung { Rung.of(rung) } else { none }
  })
}

// The rungs by which a search aims past the survey's guess, so as to land on a known side of the
// budget. That's about 3% of the price, which keeps the two sides' courses alike enough to splice.
pub const margin = 12

// An aim that makes up for a bid's miss this many `times`, and then goes some `rungs` further.
data Aim { times: Size, rungs: Size }

const near_aim = Aim { times: 1, rungs: margin }

// In case the survey is wrong, this one goes several times as far. There are only a few rounds in
// which to get across, so it's four times as far again after each that hasn't.
fn far_aim(round: Size) -> Aim {
  boost = 1 << (2 * min(round, most_boosts))
  Aim { times: 3 * boost, rungs: 4 * margin * boost }
}

// By then the far aim is beyond any bargain's price.
const most_boosts = 6

// Two tries for the other side of the budget from the bid.
fn rungs_across(bid: Bid, survey: Survey, budget: Size, round: Size) -> List<Rung> {
  var rungs = [near_aim, far_aim(round)].map(aim => {
    size = survey.size_at(bid.rung) + F64(aim.times) * F64(budget - bid.course.size)
    if bid.course.size > budget {
      shifted(max(survey.rung_for(size), bid.rung), aim.rungs)
    } else {
      shifted(min(survey.rung_for(size), bid.rung), -aim.rungs)
    }
  })

  rungs.dedup()
  rungs
}

// The rungs at these distances from one. A price of 0 has no neighbors that are worth trying.
pub fn around(rung: Rung, distances: [Int]) -> List<Rung> {
  if rung == 0 { [0] } else { distances.map(distance => shifted(rung, distance)) }
}

fn shifted(rung: Rung, distance: Int) -> Rung {
  Rung((i128(rung) + distance).clamp(0, price.top_rung))
}
