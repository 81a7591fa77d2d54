// Says what decided each piece's setting.

import ../rate_allocator { Constraint, Setting }
import ./bargains
import ./draft { Draft }
import ./menu { Menu }

// The draft has to be topped up, so that something blocks every setting with less error. The piece
// mustn't be pinned, and `price` is the one that it was planned at.
pub fn constraint_on(menu: Menu, draft: Draft, piece: Size, price: F64) -> Constraint {
  proved require draft.is_topped_up(menu) and piece < menu.piece_count()

  current = menu.settings[draft.picks[piece]]
  offers = menu.offers(piece)

  favorite = offers.min_by(offer => F64(offer.error) + price * F64(offer.size))
    else panic("every piece has a setting")
  if favorite.size < current.size and draft.obstacles(menu, piece, favorite).jump {
    return :raised_by_jump
  }

  wanted = best_bargain(offers, current) else return :nothing_better
  blocked = draft.obstacles(menu, piece, wanted)

  // Several limits may be in the way. Once the budget is spent it blocks everything, so it comes
  // late. The jump limit only comes first if the bytes would have been found for the change.
  if blocked.jump and bargains.saving_per_byte(current, wanted) > price { return :jump }
  if blocked.buffer { return :buffer }
  if blocked.budget { return :budget }
  if blocked.jump { return :jump }
  panic("the top-up missed a change")
}

// Of the settings with less error than this one, the one that saves the most for each extra byte.
fn best_bargain(offers: [Setting], current: Setting) -> Setting? {
  var best: Setting? = none, best_saving = 0.0
  for offer in offers {
    if offer.error >= current.error { continue }
    saving = bargains.saving_per_byte(current, offer)
    if saving > best_saving { (best, best_saving) = (offer, saving) }
  }

  best
}
