// Splits a recording into a few dozen blocks, and sums up some ways through each, so that
// knapsack.stet can weigh them up without looking at the pieces.

import parallel
import ../common/menu { Menu }
import ../common/pick_rules
import ./legs { Leg, pick_of }
import ./span { Span }

// Where a block's picks come from: one of some plans, or one quality. The price chooses among
// twins.
pub type Source = plan(Size) | quality(i32, F64?)

pub fn Source.pick(self, menu: Menu, plans: [List<Size>], piece: Size) -> Size? {
  proved require piece < menu.piece_count()
    and every plan in plans { pick_rules.are_picks(menu, plan) }
  claim if result is some(pick) { pick_rules.is_offer(menu, piece, pick) }
  claim never panics

  match self {
    :plan(index) => (try plans.get(index))[piece]
    :quality(quality, price) => pick_of(menu, piece, quality, price)
  }
}

// A way through a block, with its first and last qualities. If it changes quality, the first has to
// go back to piece `anchor`, and the last goes back to `since`.
pub data Passage {
  source: Source,
  first: i32,
  last: i32,
  anchor: Int = Int.max_value(),
  since: Size? = none,
  span: Span,
  error: F64,
}

// The pieces from `start` up to `end`.
pub data Block { start: Size, end: Size, passages: List<Passage> }

// The plans have to keep every limit but the budget. The blocks take about equal parts of the first
// one's bytes, and `price` is about what a byte is worth.
pub fn blocks_of(menu: Menu, plans: [List<Size>], price: F64) -> List<Block> {
  proved require plans.size > 0 and every plan in plans { pick_rules.are_picks(menu, plan) }
  claim every block in result { block.start < block.end <= menu.piece_count() }
  claim never panics
  claim terminates

  has_twins = menu.has_twins()
  twin_prices: List<F64?> = if has_twins {
    [none, 4.0 * price, price, price / 4.0, 0.0]
  } else {
    [none]
  }

  edges = edges_of(menu, plans[0], has_twins)
  blocks: List<Block?> = parallel.filled_by(edges.size, i => {
    (start, end) = (edges[i], edges.get(i + 1) else menu.piece_count())
    if start >= end or end > menu.piece_count() { return none }

    var sources = List.filled_by(plans.size, index => Source.plan(index))
    for quality in menu.qualities(start) {
      for twin_price in twin_prices { sources.push(:quality(quality, twin_price)) }
    }

    var passages = List<Passage>()
    for source in sources {
      found = passage_of(menu, plans, source, start, end) else continue
      if not passages.any(other => other == Passage { ..found, source: other.source }) {
        passages.push(found)
      }
    }

    Block { start, end, passages }
  })

  blocks.filter_map(block => block)
}

const usual_count = 48.0

// The pieces at which blocks start. That's where the quality may change, and on both sides of a
// long stretch in which it can't. Twins leave a choice within such a stretch too.
fn edges_of(menu: Menu, picks: [Size], has_twins: Bool) -> List<Size> {
  proved require pick_rules.are_picks(menu, picks)
  claim never panics

  share = (F64(menu.size_of(picks)) + F64(picks.size)) / usual_count
  var edges: List<Size> = [0], last_free: Size = 0, since_edge = 0.0, since_free = 0.0
  for piece, pick in picks {
    is_free = menu.seam(piece).anchor >= 0 and menu.seam(piece).max_jump > 0
    if since_edge >= share and (is_free or has_twins) {
      edges.push(piece)
      since_edge = 0.0
    }

    if is_free {
      if since_free >= share { edges.push(piece) }
      (last_free, since_free) = (piece, 0.0)
    }

    bytes = F64(menu.settings[pick].size) + 1.0
    if since_free < share <= since_free + bytes { edges.push(last_free) }
    (since_edge, since_free) = (since_edge + bytes, since_free + bytes)
  }

  edges.sort()
  edges.dedup()
  edges
}

// Returns none if a piece has no such pick, or they couldn't play however the buffer starts.
fn passage_of(menu: Menu, plans: [List<Size>], source: Source, start: Size, end: Size) -> Passage? {
  proved require start < end <= menu.piece_count()
  proved require every plan in plans { pick_rules.are_picks(menu, plan) }
  claim never panics

  first = Leg.of(menu, start, try source.pick(menu, plans, start))
  var passage = Passage {
    source,
    first: first.quality,
    last: first.quality,
    span: first.span,
    error: first.error,
  }

  for piece in start + 1..end {
    step = Leg.of(menu, piece, try source.pick(menu, plans, piece))
    if step.quality != passage.last {
      if passage.since is none { passage.anchor = menu.seam(piece).anchor }
      (passage.last, passage.since) = (step.quality, piece)
    }

    passage.span = try passage.span.then(step.span)
    passage.error += step.error
  }

  passage
}
