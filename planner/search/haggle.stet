// Improves a valid plan for any menu, by searching at a few prices at a time until it has courses
// on both sides of the budget. The best plan is then a mix of the two.
//
// scenes/ gives it a whole recording, and plain/mend.stet gives it excerpts.

import parallel
import ../common/menu { Menu }
import ../common/pick_rules
import ../common/price { Rung }
import ./bids { Bid, Bids, margin }
import ./course { Course }
import ./knapsack
import ./legs { Leg }
import ./moves { Width }
import ./search { Request }
import ./survey { Survey }

// Rough rounds settle the price, and then close ones make the most of the buffer. If the price
// alone doesn't give a good plan, there's a search at each of these distances from it too.
pub data Effort { width: Width, rough_rounds: Size, close_rounds: Size, side_rungs: List<Int> }

// The first keeps a million pieces of eight settings to several seconds. On a shorter recording
// there's time for more, and fewer stretches to average out a poor one.
pub const brisk = Effort {
  width: 14,
  rough_rounds: 3,
  close_rounds: 1,
  side_rungs: [-512, -96, 96, 512],
}

const thorough = Effort {
  width: 40,
  rough_rounds: 6,
  close_rounds: 3,
  side_rungs: [-900, -600, -350, -96, 96, 350, 600, 900],
}

// Without a buffer, a rough search is already exact.
pub fn effort_for(setting_count: Size, has_buffer: Bool) -> Effort {
  if setting_count <= 1_000_000 { return thorough }
  if has_buffer { brisk } else { Effort { ..brisk, rough_rounds: 6, close_rounds: 0 } }
}

// The share of a plan's error that isn't worth another round.
const tolerance = 0.001

// The extra stages cost more than a round, so they wait for this many times that to be at stake:
// the searches at the side rungs, the knapsack, and another close round on an ample budget.
const worth_side_searches = 5.0
const worth_packing = 2.0
const worth_repeating = 2.0

// Close rounds will make up for a price that's a little off, so rough ones stop once a course is
// within one part in this many of the budget.
const rough_precision = 200

// A close search can find a use for a few percent more bytes than a rough one. So it's also tried
// at the price at which a rough one would take this share of the budget.
const rough_share = 0.96

// The best valid plan so far, and the rung of the price that came nearest to the budget's worth.
pub data Deal { picks: List<Size>, error: F64, rung: Rung }

// Takes picks that are valid, and have less error.
fn Deal.consider(edit self, menu: Menu, take found: List<Size>?) {
  proved require if found is some(offered) { pick_rules.are_picks(menu, offered) }
  claim if pick_rules.is_valid(menu, old @picks) { pick_rules.is_valid(menu, @picks) }
  claim never panics

  picks = found else return
  error = menu.error_of(picks)
  if error < @error and menu.allows(picks) { (@picks, @error) = (picks, error) }
}

data Haggle {
  deal: Deal,
  bids: Bids,
  effort: Effort,

  // The picks of every course so far.
  plans: List<List<Size>> = [],

  // If the searches were exact, no plan could have less error than this.
  bound: F64 = -F64.infinity(),
}

spec fn Haggle.fits(self, menu: Menu) -> Bool {
  menu.piece_count() > 0
    and pick_rules.is_valid(menu, @deal.picks)
    and @bids.fit(menu)
    and every plan in @plans { pick_rules.are_picks(menu, plan) }
}

// `legs` are those of the smallest settings.
pub fn improve(menu: Menu, legs: [List<Leg>], take picks: List<Size>, effort: Effort) -> Deal {
  proved require pick_rules.is_valid(menu, picks) and legs.size == picks.size
  claim pick_rules.is_valid(menu, result.picks)
  claim never panics
  claim terminates

  survey = Survey(menu, legs)
  guess = survey.rung_for(F64(menu.budget))
  deal = Deal { picks: copy picks, error: menu.error_of(picks), rung: guess }
  if picks.is_empty() { return deal }
  first = Course.of(menu, picks) else return deal

  var haggle = Haggle { deal, bids: Bids(first), effort }
  haggle.settle_price(menu, legs, survey)

  // Where the two courses differ throughout, as on a still picture, a ramp has to lead from one to
  // the other. At a price that's well off, a search follows one until it's time for that. Such
  // courses also let short scenes take up the bytes that a long one leaves, or give them up to it.
  if haggle.bids.over is not none and haggle.gap() > worth_side_searches * haggle.slack() {
    rungs = bids.around(haggle.deal.rung, effort.side_rungs)
    for finding in take haggle.search(menu, legs, survey, rungs, none) {
      haggle.deal.consider(menu, take finding.fitting)
      haggle.plans.push(finding.bid.course.picks)
    }
  }

  if effort.close_rounds > 0 { haggle.refine(menu, legs, survey) }

  // If the plan is still well above the bound, some choices are too coarse for a price to make.
  if haggle.gap() > worth_packing * haggle.slack() {
    haggle.plans.insert(0, haggle.deal.picks)
    haggle.deal.consider(menu, knapsack.pack(menu, haggle.plans, price.at(haggle.deal.rung)))
  }

  take haggle.deal
}

// About the least error that a valid plan could have, by one search near these picks at their
// price.
pub fn estimate(menu: Menu, legs: [List<Leg>], picks: [Size], per_byte: F64) -> F64? {
  proved require pick_rules.are_picks(menu, picks) and legs.size == picks.size
  claim never panics
  claim terminates

  if picks.is_empty() { return none }
  survey = Survey(menu, legs)
  course = try Course.of(menu, picks)
  courses: List<read Course> = [course]
  width = brisk.width
  found =
    try search.run(Request { menu, legs, survey, price: per_byte, width, courses, guide: picks })
  menu.error_of(found.cheapest) + per_byte * F64(menu.size_of(found.cheapest) - menu.budget)
}

fn Haggle.slack(self) -> F64 { tolerance * @deal.error.abs() }

fn Haggle.gap(self) -> F64 { @deal.error - @bound }

// What a search at one rung found.
data Finding { bid: Bid, fitting: List<Size>? }

spec fn Finding.fits(self, menu: Menu) -> Bool {
  pick_rules.are_picks(menu, @bid.course.picks)
    and if @fitting is some(picks) { pick_rules.are_picks(menu, picks) }
}

// Each search gets a core of its own.
fn Haggle.search(
  self,
  menu: Menu,
  legs: [List<Leg>],
  survey: Survey,
  rungs: [Rung],
  guide: [Size]?,
) -> List<Finding> {
  proved require @fits(menu) and survey.fits(menu) and legs.size == menu.piece_count()
  proved require if guide is some(picks) { pick_rules.are_picks(menu, picks) }
  claim every finding in result { finding.fits(menu) }
  claim never panics

  courses = @bids.courses()
  findings: List<Finding?> = parallel.map(rungs, rung => {
    request = Request {
      menu,
      legs,
      survey,
      price: price.at(rung),
      width: @effort.width,
      courses,
      guide,
    }

    found = try search.run(request)
    course = try Course.of(menu, take found.cheapest)
    Finding { bid: Bid { rung, course }, fitting: take found.fitting }
  })

  var kept = List<Finding>()
  for finding in take findings { kept.push(finding else continue) }
  kept
}

// The rough rounds, which search from the survey's guess on until the price is about right.
fn Haggle.settle_price(edit self, menu: Menu, legs: [List<Leg>], survey: Survey) {
  proved require @fits(menu) and survey.fits(menu) and legs.size == menu.piece_count()
  claim @fits(menu)
  claim never panics

  var rungs = bids.around(@deal.rung, [-margin, margin])
  for round in 0..@effort.rough_rounds {
    @take_in(menu, @search(menu, legs, survey, rungs, none))
    if @bids.show_ample_budget() { return }

    miss = (@bids.nearest(menu.budget).size - menu.budget).abs()
    if @effort.close_rounds > 0 and miss <= menu.budget / rough_precision { return }
    rungs = @next_rungs(survey, menu.budget, round)
    if rungs.is_empty() { return }
  }
}

// The close rounds, which search near the nearest course until another couldn't save much.
fn Haggle.refine(edit self, menu: Menu, legs: [List<Leg>], survey: Survey) {
  proved require @fits(menu) and survey.fits(menu) and legs.size == menu.piece_count()
  claim @fits(menu)
  claim never panics

  var rungs = bids.around(@deal.rung, [-margin, margin])
  size = F64(@bids.nearest(menu.budget).size)
  dearer = survey.rung_for(survey.size_at(@deal.rung) - size + rough_share * F64(menu.budget))
  if rungs.all(rung => rung < dearer) { rungs.push(dearer) }

  // A rough search's bound is too high, and its sizes are too low.
  @bound = -F64.infinity()
  @bids.go_stale()
  for round in 0..@effort.close_rounds {
    before = @deal.error
    @take_in(menu, @search(menu, legs, survey, rungs, @bids.nearest(menu.budget).picks))

    // With no price left to find, a search still refines the last one, for as long as that pays.
    rungs = if @bids.show_ample_budget() {
      if before - @deal.error > worth_repeating * @slack() { [0] } else { [] }
    } else {
      @next_rungs(survey, menu.budget, round)
    }

    if rungs.is_empty() { return }
  }
}

// There are none once a mix of the two courses is as good as the bound.
fn Haggle.next_rungs(self, survey: Survey, budget: Size, round: Size) -> List<Rung> {
  if @bids.mixed_error(budget) - @bound <= @slack() { return [] }
  @bids.next_rungs(survey, budget, round)
}

// Takes in a round's findings, and then tries splicing the two courses, each way round.
fn Haggle.take_in(edit self, menu: Menu, take findings: List<Finding>) {
  proved require @fits(menu) and every finding in findings { finding.fits(menu) }
  claim @fits(menu)
  claim never panics

  for finding in take findings {
    Finding { bid, fitting } = take finding
    @deal.consider(menu, fitting)
    @plans.push(bid.course.picks)
    bound = bid.course.error + price.at(bid.rung) * F64(bid.course.size - menu.budget)
    if bound > @bound { (@bound, @deal.rung) = (bound, bid.rung) }
    @bids.note(menu, bid)
  }

  if @bids.over is some(over) {
    @deal.consider(menu, @bids.under.course.spliced(menu, over.course))
    @deal.consider(menu, over.course.spliced(menu, @bids.under.course))
  }

  if @bids.show_ample_budget() { @deal.rung = 0 }
}
