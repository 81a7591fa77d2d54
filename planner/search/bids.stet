// Chooses the prices that haggle.stet tries next, from what those before came to.

import ../common/price { Rung }
import ./survey { Survey }

// The cheapest plan that a search found at one rung.
pub data Bid { rung: Rung, size: Size, error: F64 }

// The dearest bid that's over the budget, and the cheapest that isn't.
pub data Bids { too_low: Bid? = none, too_high: Bid? = none, boost: Int where 1 <= it <= 4096 = 1 }

// Returns whether the bid is now the nearest on its side of the budget.
pub fn Bids.note(edit self, bid: Bid, budget: Size) -> Bool {
  if bid.size > budget {
    if @too_low is some(other) and other.rung >= bid.rung { return false }
    @too_low = bid
  } else {
    if @too_high is some(other) and other.rung <= bid.rung { return false }
    @too_high = bid
  }

  true
}

// The error that a mix of the two would have if it could use just the budget.
pub fn Bids.mixed_error(self, budget: Size) -> F64 {
  (some(low), some(high)) = (@too_low, @too_high) else return F64.infinity()
  low.error + rate_between(low, high) * F64(low.size - budget)
}

// The error that each of the larger plan's extra bytes saves.
fn rate_between(low: Bid, high: Bid) -> F64 {
  rate = (high.error - low.error) / F64(low.size - high.size)
  if rate > 0.0 { rate } else { 0.0 }
}

// There are none once no rung is left between the two bids.
pub fn Bids.next_rungs(edit self, survey: Survey, budget: Size) -> List<Rung> {
  match (@too_low, @too_high) {
    (some(low), some(high)) => rungs_between(low, high, budget)
    (some(bid), none) | (none, some(bid)) => {
      boost = @boost
      @boost = min(4 * boost, 4096)
      rungs_across(bid, survey, budget, boost)
    }
    (none, none) => []
  }
}

// Where the size falls in one step, that's at the price at which the two plans cost the same. Where
// it falls smoothly, it meets the budget about in proportion.
fn rungs_between(low: Bid, high: Bid, budget: Size) -> List<Rung> {
  even = price.rung_of(rate_between(low, high))
  share = F64(low.size - budget) / F64(low.size - high.size)
  smooth = price.between(low.rung, high.rung, share)
  other = if low.rung == 0 or smooth == even { even + 1 } else { smooth }
  [even, other].filter_map(rung => if low.rung < rung < high.rung { Rung.of(rung) } else { none })
}

// The first rung should be just across the budget from the bid. In case the survey is wrong about
// that, the second goes further, and more so each time.
fn rungs_across(bid: Bid, survey: Survey, budget: Size, boost: Int) -> List<Rung> {
  var rungs = [(1, 12), (3 * boost, 48 * boost)].map(((times, margin)) => {
    wanted = survey.rung_for(survey.size_at(bid.rung) + F64(times) * F64(budget - bid.size))
    if bid.size > budget {
      shifted(max(wanted, bid.rung), margin)
    } else {
      shifted(min(wanted, bid.rung), -margin)
    }
  })

  rungs.dedup()
  rungs
}

// The rungs at these distances from one. A price of 0 has no neighbors that are worth trying.
pub fn around(rung: Rung, distances: [Int]) -> List<Rung> {
  if rung == 0 { [0] } else { distances.map(distance => shifted(rung, distance)) }
}

fn shifted(rung: Rung, distance: Int) -> Rung {
  Rung((i128(rung) + distance).clamp(0, price.top_rung))
}
