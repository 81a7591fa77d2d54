// Improves a valid plan for any menu, by searching at a few prices at a time until it has courses
// on both sides of the budget. The best plan is then a mix of the two.
//
// scenes/ gives it a whole recording, and plain/mend.stet gives it excerpts.

import parallel
import ../common/menu { Menu }
import ../common/pick_rules
import ../common/price { Rung }
import ./bids { Bid, Bids }
import ./course { Course }
import ./knapsack
import ./legs { Leg }
import ./search { Search, Width }
import ./survey { Survey }

// Rough rounds settle the price, and then close ones make the most of the buffer. If the price
// alone doesn't give a good plan, there's a search at each of these distances from it too.
pub data Effort { width: Width, rough_rounds: Size, close_rounds: Size, side_rungs: List<Int> }

// The first keeps a million pieces of eight settings to several seconds. On a shorter recording
// there's time for more, and fewer stretches to average out a poor one.
pub const brisk = Effort {
  width: 14,
  rough_rounds: 3,
  close_rounds: 1,
  side_rungs: [-512, -96, 96, 512],
}

const thorough = Effort {
  width: 40,
  rough_rounds: 6,
  close_rounds: 3,
  side_rungs: [-900, -600, -350, -96, 96, 350, 600, 900],
}

// Without a buffer, a rough search is already exact.
pub fn effort_for(setting_count: Size, has_buffer: Bool) -> Effort {
  if setting_count <= 1_000_000 { return thorough }
  if has_buffer { brisk } else { Effort { ..brisk, rough_rounds: 6, close_rounds: 0 } }
}

// The share of a plan's error that isn't worth another round.
const tolerance = 0.001

// The best valid plan so far, and the rung of the price that came nearest to the budget's worth.
pub data Deal { picks: List<Size>, error: F64, rung: Rung }

// Takes picks that are valid, and have less error.
fn Deal.consider(edit self, menu: Menu, take found: List<Size>?) {
  proved require if found is some(offered) { pick_rules.are_picks(menu, offered) }
  claim if pick_rules.is_valid(menu, old @picks) { pick_rules.is_valid(menu, @picks) }
  claim never panics

  picks = found else return
  error = menu.error_of(picks)
  if error < @error and menu.allows(picks) { (@picks, @error) = (picks, error) }
}

// Where the nearest course that fits the budget is kept, and the nearest that doesn't.
const under = 0
const over = 1

data Haggle {
  deal: Deal,
  courses: List<Course>,
  effort: Effort,

  // The picks of every course so far.
  plans: List<List<Size>> = [],

  // If the searches were exact, no plan could have less error than this.
  bound: F64 = -F64.infinity(),
}

spec fn Haggle.fits(self, menu: Menu) -> Bool {
  menu.piece_count() > 0
    and pick_rules.is_valid(menu, @deal.picks)
    and @courses.size > 0
    and (every course in @courses { pick_rules.are_picks(menu, course.picks) })
    and every plan in @plans { pick_rules.are_picks(menu, plan) }
}

// `legs` are those of the smallest settings.
pub fn improve(menu: Menu, legs: [List<Leg>], take picks: List<Size>, effort: Effort) -> Deal {
  proved require pick_rules.is_valid(menu, picks) and legs.size == picks.size
  claim pick_rules.is_valid(menu, result.picks)
  claim never panics
  claim terminates

  survey = Survey(menu, legs)
  guess = survey.rung_for(F64(menu.budget))
  deal = Deal { picks: copy picks, error: menu.error_of(picks), rung: guess }
  if picks.is_empty() { return deal }
  first = Course.of(menu, picks) else return deal

  var haggle = Haggle { deal, courses: [first], effort }
  haggle.bargain(menu, legs, survey, effort.rough_rounds, is_close: false)

  // Where the two courses differ throughout, as on a still picture, a ramp has to lead from one to
  // the other. At a price that's well off, a search follows one until it's time for that. Such
  // courses also let short scenes take up the bytes that a long one leaves, or give them up to it.
  if haggle.courses.size > over and haggle.deal.error - haggle.bound > 5.0 * haggle.slack() {
    rungs = bids.around(haggle.deal.rung, effort.side_rungs)
    for finding in take haggle.search(menu, legs, survey, rungs, none) {
      haggle.deal.consider(menu, take finding.fitting)
      haggle.plans.push(finding.course.picks)
    }
  }

  haggle.bargain(menu, legs, survey, effort.close_rounds, is_close: true)

  // If the plan is still well above the bound, some choices are too coarse for a price to make.
  if haggle.deal.error - haggle.bound > 2.0 * haggle.slack() {
    haggle.plans.insert(0, haggle.deal.picks)
    haggle.deal.consider(menu, knapsack.pack(menu, haggle.plans, price.at(haggle.deal.rung)))
  }

  take haggle.deal
}

// About the least error that a valid plan could have, by one search near these picks at their
// price.
pub fn estimate(menu: Menu, legs: [List<Leg>], picks: [Size], per_byte: F64) -> F64? {
  proved require pick_rules.are_picks(menu, picks) and legs.size == picks.size
  claim never panics
  claim terminates

  if picks.is_empty() { return none }
  survey = Survey(menu, legs)
  var search = Search(menu, brisk.width)
  found = try search.run(menu, legs, survey, per_byte, [try Course.of(menu, picks)], 0)
  menu.error_of(found.cheapest) + per_byte * F64(menu.size_of(found.cheapest) - menu.budget)
}

fn Haggle.slack(self) -> F64 { tolerance * @deal.error.abs() }

fn Haggle.nearest(self, budget: Size) -> Size {
  claim if @courses.size > 0 { result < @courses.size }

  @courses.find_min_by(course => (course.size - budget).abs()) else under
}

// What a search at one rung found.
data Finding { rung: Rung, course: Course, fitting: List<Size>? }

spec fn Finding.fits(self, menu: Menu) -> Bool {
  pick_rules.are_picks(menu, @course.picks)
    and if @fitting is some(picks) { pick_rules.are_picks(menu, picks) }
}

// Each search gets a core of its own.
fn Haggle.search(
  self,
  menu: Menu,
  legs: [List<Leg>],
  survey: Survey,
  rungs: [Rung],
  guide: Size?,
) -> List<Finding> {
  proved require @fits(menu) and survey.fits(menu) and legs.size == menu.piece_count()
  proved require (guide else -1) < @courses.size
  claim every finding in result { finding.fits(menu) }
  claim never panics

  findings: List<Finding?> = parallel.map(rungs, rung => {
    var search = Search(menu, @effort.width)
    found = try search.run(menu, legs, survey, price.at(rung), @courses, guide)
    Finding { rung, course: try Course.of(menu, take found.cheapest), fitting: take found.fitting }
  })

  var kept = List<Finding>()
  for finding in take findings { kept.push(finding else continue) }
  kept
}

// Searches at prices from the deal's on, until another round couldn't save much.
fn Haggle.bargain(
  edit self,
  menu: Menu,
  legs: [List<Leg>],
  survey: Survey,
  rounds: Size,
  is_close: Bool,
) {
  proved require @fits(menu) and survey.fits(menu) and legs.size == menu.piece_count()
  claim @fits(menu)
  claim never panics

  var bidding = Bids {}, rungs = bids.around(@deal.rung, [-12, 12])

  // A close search can find a use for a few percent more bytes than a rough one.
  if is_close {
    size = F64(@courses[@nearest(menu.budget)].size)
    dearer = survey.rung_for(survey.size_at(@deal.rung) - size + 0.96 * F64(menu.budget))
    if rungs.all(rung => rung < dearer) { rungs.push(dearer) }
  }

  for round in 0..rounds {
    // A rougher search's bound is too high.
    if round == 0 { @bound = -F64.infinity() }

    before = @deal.error
    guide: Size? = if is_close { @nearest(menu.budget) } else { none }
    for finding in take @search(menu, legs, survey, rungs, guide) {
      @take_in(menu, finding, edit bidding)
    }

    if @courses.size > over {
      @deal.consider(menu, @courses[under].spliced(menu, @courses[over]))
      @deal.consider(menu, @courses[over].spliced(menu, @courses[under]))
    }

    // Only a search at no price can show that the budget is ample. A close one also refines the
    // last, so they go on while that pays.
    if bidding.too_high?.rung == 0 {
      (@deal.rung, rungs) = (0, [0])
      if is_close and before - @deal.error > 2.0 * @slack() { continue }
      return
    }

    // Close rounds will make up for a price that's a little off.
    miss = (@courses[@nearest(menu.budget)].size - menu.budget).abs()
    if not is_close and @effort.close_rounds > 0 and miss <= menu.budget / 200 { return }
    if bidding.mixed_error(menu.budget) - @bound <= @slack() { return }
    rungs = bidding.next_rungs(survey, menu.budget)
    if rungs.is_empty() { return }
  }
}

fn Haggle.take_in(edit self, menu: Menu, take finding: Finding, edit bidding: Bids) {
  proved require @fits(menu) and finding.fits(menu)
  claim @fits(menu)
  claim never panics

  Finding { rung, course, fitting } = take finding
  @deal.consider(menu, fitting)
  @plans.push(course.picks)
  bound = course.error + price.at(rung) * F64(course.size - menu.budget)
  if bound > @bound { (@bound, @deal.rung) = (bound, rung) }

  side = if course.size <= menu.budget { under } else { over }
  if not bidding.note(Bid { rung, size: course.size, error: course.error }, menu.budget) { return }
  if side < @courses.size { @courses[side] = course } else { @courses.push(course) }
}
