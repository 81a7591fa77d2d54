// Improves a valid plan for a menu with a hold or cuts, by searching at one price after another
// until it has courses on both sides of the budget. The best plan is then a mix of the two.

import ./course { Course }
import ./legs { Leg }
import ./menu { Menu }
import ./picks as model
import ./price
import ./search { Focus, Search, Width }

pub data Effort { width: Width, most_rounds: Size }

// The first keeps a million pieces of eight settings to several seconds. On a shorter recording
// there's time for more, and fewer stretches to average out a poor one.
const brisk = Effort { width: 8, most_rounds: 4 }
const thorough = Effort { width: 16, most_rounds: 12 }

// Without a buffer, a beam's other nodes only help to use up the last of the budget.
pub fn effort_for(setting_count: Size, has_buffer: Bool) -> Effort {
  if setting_count <= 1_000_000 { return thorough }
  if has_buffer { brisk } else { Effort { ..brisk, width: 2 } }
}

// The share of a plan's error that isn't worth another round.
const tolerance = 0.004

// The best valid plan so far, and the rung of the price that came nearest to the budget's worth.
pub data Deal { picks: List<Size>, error: F64, rung: Int }

// Takes picks that are valid, and have less error.
fn Deal.consider(edit self, menu: Menu, take found: List<Size>?) {
  proved require if found is some(offered) { model.are_picks(menu, offered) }
  claim if model.is_valid(menu, old @picks) { model.is_valid(menu, @picks) }
  claim @rung == old @rung
  claim never panics

  picks = found else return
  error = menu.error_of(picks)
  if error < @error and menu.allows(picks) { (@picks, @error) = (picks, error) }
}

// Where the latest course that fits the budget is kept, and the latest that doesn't.
const under = 0
const over = 1

// `guess` is the first rung to try, and `legs` are those of the smallest settings.
pub fn improve(
  menu: Menu,
  legs: [List<Leg>],
  take picks: List<Size>,
  guess: Int,
  effort: Effort,
) -> Deal {
  proved require model.is_valid(menu, picks)
    and legs.size == picks.size
    and 0 <= guess <= price.top_rung
  claim model.is_valid(menu, result.picks) and 0 <= result.rung <= price.top_rung
  claim never panics
  claim terminates

  var deal = Deal { picks: copy picks, error: menu.error_of(picks), rung: guess }
  if picks.is_empty() { return deal }
  var courses: List<Course> = [Course.of(menu, picks) else return deal]
  var search = Search(menu, effort.width), focus = Focus.nowhere, bids = Bids { rung: guess }

  // If the searches were exact, no plan could have less error than this.
  var floor = -F64.infinity()
  for round in 0..effort.most_rounds {
    per_byte = price.at(bids.rung)
    found = search.run(menu, legs, per_byte, courses, focus) else break
    before = deal.error
    deal.consider(menu, found.fitting)
    course = Course.of(menu, found.cheapest) else break

    // The first search is too rough to go by.
    bound = course.error + per_byte * F64(course.size - menu.budget)
    if round > 0 and bound > floor { (floor, deal.rung) = (bound, bids.rung) }

    bids.note(course.size, menu.budget)
    side = if course.size <= menu.budget { under } else { over }
    if side < courses.size { courses[side] = course } else { courses.push(course) }
    focus = :near(side)

    // Each search also refines the last, so they go on while that pays.
    slack = tolerance * deal.error.abs()
    is_refined = round > 0 and before - deal.error <= 2.0 * slack
    if courses.size == 1 {
      if bids.rung == 0 { deal.rung = 0 }
      if bids.rung == 0 and is_refined { break }
      bids.lower(round + 2 >= effort.most_rounds)
    } else {
      (rate, mixed) = mix(courses[under], courses[over], menu.budget)
      if is_refined and (deal.error - floor <= slack or mixed - floor <= slack / 4.0) { break }
      if not bids.head_for(price.rung_of(rate)) and is_refined { break }
    }
  }

  // Where the two courses differ throughout, as on a still picture, a ramp has to lead from one to
  // the other. At a price that's well off, a search follows one until it's time for that.
  if courses.size > over
      and deal.error - mix(courses[under], courses[over], menu.budget).1
        > tolerance * deal.error.abs() {
    for factor in [0.5, 2.0] {
      found = search.run(menu, legs, factor * price.at(deal.rung), courses, :between(under, over))
        else break
      deal.consider(menu, found.fitting)
    }
  }

  deal
}

// The error that each of the larger course's extra bytes saves, and the error that a mix of the two
// would have if it could use just the budget.
fn mix(smaller: Course, larger: Course, budget: Size) -> (F64, F64) {
  rate = (smaller.error - larger.error) / F64(larger.size - smaller.size)
  (if rate > 0.0 { rate } else { 0.0 }, larger.error + rate * F64(larger.size - budget))
}

// The rung to try, and the latest that turned out to be too low and too high.
data Bids {
  rung: Int,
  too_low: Int? = none,
  too_high: Int? = none,
  stride: Int = 0,
  boost: Int = 1,
}

// A stride that's this long is as good as having no price at all.
const longest_stride = 4 * price.rungs_per_doubling

// Sizes seldom change by less than the fourth root of the price, so a stride should cross the
// budget. In case it doesn't, each is bolder than the last.
fn Bids.note(edit self, size: Size, budget: Size) {
  if size <= budget { @too_high = @rung } else { @too_low = @rung }
  miss = (price.rung_of(F64(size + 1)) - price.rung_of(F64(budget + 1))).abs()
  @stride = (4 * miss + 16) * @boost
  @boost = min(4 * @boost, longest_stride)
}

// Only a search at no price can show that the budget is ample, so the last one has none.
fn Bids.lower(edit self, is_last: Bool) {
  @rung = if is_last or @stride >= longest_stride { 0 } else { max(@rung - @stride, 0) }
}

// Moves to the rung at which the two courses cost the same, and returns whether that's a new one.
// Until a search has fitted the budget, the smaller is the smallest plan, and that rung is too
// high.
fn Bids.head_for(edit self, even: Int) -> Bool {
  @rung = if @too_high is none and @rung > 0 { min(@rung + @stride, even) } else { even }
  @rung != @too_low and @rung != @too_high
}
