import random
import ../../tests/ladders { ladder_problem }
import ../../tests/model { in_scenes, small_problem }

// Plays pieces one at a time, each at its smallest setting of a quality.
fn one_at_a_time(menu: Menu, quality: i32, first: Size, end: Size, take state: State) -> State? {
  for piece in first..end {
    size = try menu.offers(piece).filter(offer => offer.quality == quality).map(o => o.size).min()
    if size > state.level { return none }
    state = State { level: menu.refilled(piece, state.level - size), spent: state.spent + size }
  }

  state
}

test "a leg does to any state what its pieces do one at a time" {
  var rng = random.new(24), survived = 0
  for round in 0..600 {
    problem = if round % 2 == 0 {
      in_scenes(small_problem(edit rng), edit rng, 4, 0.2)
    } else {
      in_scenes(ladder_problem(edit rng, 60), edit rng, 50, 0.05)
    }

    menu = Menu(problem.pieces, problem.limits)
    for piece, legs in legs_of(menu) {
      anchor = menu.seam(piece).anchor
      if anchor < 0 {
        expect legs.is_empty()
        continue
      }

      for offer in menu.offers(anchor) {
        state = State { level: rng.below(menu.capacity + 1), spent: 7 }
        leg = legs.first_where(found => found.quality == offer.quality)
        expected = one_at_a_time(menu, offer.quality, anchor, piece, state)
        expect leg?.span.after(state) == expected
        if expected is not none { survived += 1 }
      }
    }
  }

  expect survived > 5000
}
