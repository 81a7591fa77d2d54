// Finds where the jump limit or the hold leaves no way on, whatever the sizes are.

import ../../rate_allocator { PlanError }
import ./menu { Menu }
import ./pick_rules { is_deserved, is_smooth, is_steady, quality_at, steady_since }

// The refusal that those two limits deserve, if they leave no plan.
pub fn refusal_of(menu: Menu) -> PlanError? {
  claim if result is some(reason) { is_deserved(menu, reason) }
  claim never panics

  if menu.piece_count() == 0 { return none }
  if first_unbridged_piece(menu) is some(piece) { return :jump_unavoidable(piece) }
  :hold_unavoidable(try first_unsteady_piece(menu))
}

// The first piece that the jump limit alone cuts off from the start.
fn first_unbridged_piece(menu: Menu) -> Size? {
  require menu.piece_count() > 0
  claim if result is some(piece) { is_deserved(menu, :jump_unavoidable(piece)) }

  var reached = copy menu.offers(0)
  for piece in 1..menu.piece_count() {
    invariant every picks: List<Size> {
      if is_smooth(menu, picks, piece) {
        any last in reached { last.quality == quality_at(menu, picks, piece - 1) }
      }
    }

    seam = menu.seam(piece)
    reached = menu.offers(piece)
      .filter(next => { reached.any(last => seam.spans(last.quality, next.quality)) })

    if reached.is_empty() { return piece }
  }

  none
}

// A quality that some start ends in, and the earliest piece that it can go back to.
data Stretch { quality: i32, since: Size }

// The first piece that the jump limit and the hold cut off together.
fn first_unsteady_piece(menu: Menu) -> Size? {
  require menu.piece_count() > 0
  claim if result is some(piece) { is_deserved(menu, :hold_unavoidable(piece)) }

  if menu.is_plain() { return none }
  var reached = menu.offers(0).map(offer => Stretch { quality: offer.quality, since: 0 })
  for piece in 1..menu.piece_count() {
    invariant every picks: List<Size> {
      if is_steady(menu, picks, piece) {
        any last in reached {
          last.quality == quality_at(menu, picks, piece - 1)
            and last.since <= steady_since(menu, picks, piece)
        }
      }
    }

    reached = menu.offers(piece).filter_map(next => longest(menu, reached, piece, next.quality))
    if reached.is_empty() { return piece }
  }

  none
}

// The longest stretch that a piece of this quality can end, after the last piece's.
fn longest(menu: Menu, reached: [Stretch], piece: Size, quality: i32) -> Stretch? {
  claim every last in reached {
    if last.quality == quality {
      result is some(found) and found.quality == quality and found.since <= last.since
    } else if last.since <= menu.seam(piece).anchor
        and menu.seam(piece).spans(last.quality, quality) {
      result is some(found) and found.quality == quality and found.since <= piece
    }
  }

  seam = menu.seam(piece)
  var since: Size? = none
  for last in reached {
    if last.quality == quality {
      since = min(last.since, since else last.since)
    } else if last.since <= seam.anchor and seam.spans(last.quality, quality) {
      since = min(piece, since else piece)
    }
  }

  Stretch { quality, since: try since }
}
