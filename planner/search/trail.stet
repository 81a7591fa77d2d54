// Remembers how a search's nodes came about. A start usually goes on at the same quality, with its
// smallest setting, so only the hops that do anything else are kept.

import ../common/menu { Menu }
import ../common/pick_rules
import ./legs { pick_of }

// A start took this pick, after the hop numbered `previous`. If it's lavish, the pick ends a leg of
// the settings that are best at the trail's `lavish_price`.
pub data Hop { previous: Size, pick: Size, is_lavish: Bool }

// Hops are numbered from 1, which leaves 0 for a start that has made none.
pub type Trail { hops: List<Hop>, pub lavish_price: F64? = none }

pub fn Trail.new() -> Trail { Trail { hops: [] } }

pub inline fn Trail.add(edit self, hop: Hop) -> Size {
  @hops.push(hop)
  @hops.size
}

// What it takes to retrace a start of `count` pieces: its last hop, and its quality since then.
pub data Trace { count: Size, hop: Size, quality: i32 }

// Puts a start in place of a plan's own. Only a slip could make it return none.
pub fn Trail.retrace(self, menu: Menu, trace: Trace, take picks: List<Size>) -> List<Size>? {
  proved require pick_rules.are_picks(menu, picks)
  claim if result is some(found) { pick_rules.are_picks(menu, found) }
  claim never panics

  if trace.count > picks.size { return none }
  var next = @hops.get(trace.hop - 1), quality = trace.quality, lavish_from: Int = picks.size
  for piece in reverse 0..trace.count {
    if next is some(hop) and menu.starts[piece] <= hop.pick < menu.starts[piece + 1] {
      picks[piece] = hop.pick
      quality = menu.settings[hop.pick].quality
      lavish_from = if hop.is_lavish { menu.seam(piece + 1).anchor } else { picks.size }
      next = @hops.get(hop.previous - 1)
    } else {
      picks[piece] =
        try pick_of(menu, piece, quality, if piece >= lavish_from { @lavish_price } else { none })
    }
  }

  picks
}
