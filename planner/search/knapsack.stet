// Looks for the best plan that fits the budget, among those that take one passage through each
// block.
//
// A price only leads to that plan if each choice is a small part of the budget. In a recording of a
// few long scenes, the best may have a poor buy in one, to use bytes that are too few for another.
// So this keeps packings of many sizes. What it finds isn't proved to be valid, so check it.

import ../common/front { State }
import ../common/menu { Menu }
import ../common/pick_rules
import ./blocks { Block, Passage, blocks_of }

// A start of a plan that ends with some block. It has the indexes of its passage through that
// block, and of the packing that it had before.
data Packing { quality: i32, since: Size, state: State, error: F64, passage: Size, previous: Size }

// How many packings are kept over all the blocks. It goes by the recording's length, so that the
// knapsack takes a small part of the time, but even a short one gets a few hundred for each block.
const packings_per_piece = 32
const fewest_packings = 20_000
const most_packings = 200_000

// Only a narrow range of sizes has a chance, so at first the budget is split into this many grains
// for each packing that may be kept.
const grains_per_packing = 16

// Each thinning that isn't enough doubles the grain. After this many it's the whole budget, since
// 2^24 is more than the grains that there can be at first.
const most_thinnings = 24

// Returns none unless it finds a plan that's as good as the first of `plans`. Those have to keep
// every limit but the budget, and `price` is about what a byte is worth.
pub fn pack(menu: Menu, plans: [List<Size>], price: F64) -> List<Size>? {
  proved require plans.size > 0 and every plan in plans { pick_rules.are_picks(menu, plan) }
  claim if result is some(picks) { pick_rules.are_picks(menu, picks) }
  claim never panics
  claim terminates

  blocks = blocks_of(menu, plans, price)
  allowances = allowances_of(blocks, price, menu.budget, menu.error_of(plans[0]))

  // The fewer the blocks, the more exact it is.
  work = (packings_per_piece * menu.piece_count()).clamp(fewest_packings, most_packings)
  most = work / (blocks.size + 1)
  state = State { level: menu.initial, spent: 0 }
  var packings: List<Packing> = [
    Packing { quality: 0, since: 0, state, error: 0.0, passage: 0, previous: 0 },
  ]
  var history = List<List<Packing>>()
  var grain = F64(menu.budget) / F64(grains_per_packing * most) + 1.0
  for index, block in blocks {
    var longer = List<Packing>()
    for previous, packing in packings {
      for passage, way in block.passages {
        next = packing.after(menu, block, way) else continue
        if allowances[index].all(allowance => allowance.covers(next)) {
          longer.push(Packing { ..next, passage, previous })
        }
      }
    }

    for _ in 0..most_thinnings {
      if longer.size <= most { break }
      longer = thinned(longer, menu, block, grain, price)
      if longer.size > most { grain *= 2.0 }
    }

    history.push(copy longer)
    packings = longer
  }

  var picks = copy plans[0], at = try packings.find_min_by(packing => packing.error)
  for index, block in reverse blocks {
    packing = try (try history.get(index)).get(at)
    source = (try block.passages.get(packing.passage)).source
    for piece in block.start..block.end { picks[piece] = try source.pick(menu, plans, piece) }
    at = packing.previous
  }

  picks
}

// Returns none if the passage would break the jump limit or the hold, or empty the buffer.
inline fn Packing.after(self, menu: Menu, block: Block, passage: Passage) -> Packing? {
  var since = @since
  if block.start > 0 and passage.first != @quality {
    seam = menu.seam(block.start)
    if since > seam.anchor or not seam.spans(@quality, passage.first) { return none }
    since = block.start
  }

  if since > passage.anchor { return none }
  Packing {
    ..self,
    quality: passage.last,
    since: passage.since else since,
    state: try passage.span.after(@state),
    error: @error + passage.error,
  }
}

// The most that a packing's error and bytes may come to at these weights, for it to have a chance.
data Allowance { per_error: F64, per_byte: F64, most: F64 }

fn Allowance.weigh(self, error: F64, size: Size) -> F64 {
  @per_error * error + @per_byte * F64(size)
}

inline fn Allowance.covers(self, packing: Packing) -> Bool {
  @weigh(packing.error, packing.state.spent) <= @most
}

// For each block, those of a packing that ends with it, and has to fit the budget with less
// `error`. They leave each later block its cheapest passage.
fn allowances_of(blocks: [Block], price: F64, budget: Size, error: F64) -> List<List<Allowance>> {
  claim result.size == blocks.size

  weights = [(0.0, 1.0), (1.0, 0.0), (1.0, price / 2.0), (1.0, price), (1.0, 2.0 * price)]
  var allowances = weights.map(((per_error, per_byte)) => {
    Allowance { per_error, per_byte, most: per_error * error + per_byte * F64(budget) }
  })

  var all = List.filled(blocks.size, List<Allowance>())
  for index, block in reverse blocks {
    all[index] = copy allowances
    for edit allowance in allowances {
      var least = F64.infinity()
      for way in block.passages {
        least = min(least, allowance.weigh(way.error, way.span.size))
      }

      allowance.most -= least
    }
  }

  all
}

// Of the packings that are alike, and within `grain` bytes of each other, keeps the cheapest.
fn thinned(packings: [Packing], menu: Menu, block: Block, grain: F64, price: F64) -> List<Packing> {
  anchor = menu.seam(block.end).anchor
  var kept = Map<(i32, Size, Int, Int), Packing>()
  for packing in packings {
    since: Size = if packing.since <= anchor { 0 } else { packing.since }
    size = (F64(packing.state.spent) / grain).to_int_clamped(0, 1 << 56)
    level = (4.0 * F64(packing.state.level) / F64(menu.capacity + 1)).to_int_clamped(0, 3)
    edit best = kept.get_or_insert((packing.quality, since, size, level), packing)
    extra = F64(packing.state.spent - best.state.spent)
    if packing.error + price * extra < best.error { best = packing }
  }

  kept.values()
}
