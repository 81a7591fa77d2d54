import random
import ../planner/common/menu { Menu }
import ../tests/ladders { ladder_problem }
import ../tests/model { piece, with_floor }

test "a grid has the same settings and refills as a menu" {
  var rng = random.new(6)
  for round in 0..200 {
    var problem = ladder_problem(edit rng, 100)
    if round >= 100 { problem = with_floor(problem, edit rng) }
    if problem.refusal() is some(:floor_unavoidable(_)) {
      expect Grid.of(problem.pieces, problem.limits, 2) is none
      continue
    }

    grid = Grid.of(problem.pieces, problem.limits, 2) else panic("a ladder fits")
    menu = Menu(problem.pieces, problem.limits)
    for i in 0..problem.pieces.size {
      strip = (i + grid.blanks) / 2
      (tile, lane, row) = (strip % grid.tiles.size, strip / grid.tiles.size, (i + grid.blanks) % 2)
      settings = List.filled_by(grid.levels(), level => Setting {
        ..setting_at(grid.row(tile, row), level, lane),
        quality: grid.qualities[level],
      })

      expect settings.filter(setting => setting.error.is_finite()) == menu.offers(i)
      if problem.limits.buffer is not none {
        expect grid.tiles[tile].refills[row][lane] == menu.refills[i]
      }
    }
  }
}

test "a recording that doesn't fit the lanes has no grid" {
  good = piece([(1, 1)])
  odd = each(
    piece([]),
    piece([(1, 1)], pin: 1),
    piece([(1, F32.nan())]),
    piece([(1, 1), (1, F32.infinity())], pin: 0),
    piece([(largest, 1)]),
    piece(List.filled(most_levels + 1, (1, 1))),
    Piece { ..good, duration: largest },
    Piece { ..good, settings: good.settings + good.settings },
  )

  expect Grid.of(List.filled(each(1, surveyed), good) + [odd], Limits { budget: 9 }, 2) is none
}

test "a buffer that's empty, overfilled or too large for the lanes has no grid" {
  (capacity, initial) = each((5, 0), (5, 6), (largest + 1, 1))
  buffer = Buffer { capacity, initial, bytes_per_second: 1 }
  expect Grid.of([piece([(1, 1)])], Limits { budget: 9, buffer }, 2) is none
}

// A real recording takes 68 million pieces to get there, so this starts from its tiles' readings.
test "the refills are right after more ticks than a Size holds" {
  buffer = Buffer { capacity: 9, initial: 9, bytes_per_second: 2, ticks_per_second: 3 }
  tile = Tile { offers: [], refills: [[1; lanes]], pins: [] }
  var readings = [Reading { tile, ticks: [1 << 54; lanes], is_in_order: true }]
  turn_into_refills(edit readings, buffer)
  for lane, refill in readings[0].tile.refills[0] {
    start = lane << 54
    expect refill == (start + 1) * 2 / 3 - start * 2 / 3
  }
}
