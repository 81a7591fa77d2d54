// Problems whose pieces share a ladder of qualities, as the planner in lanes/ needs.

import random { Rng }
import rate_allocator { Buffer, Limits, Piece, Setting }
import ./helpers { one_of }
import ./model { Problem }

// Up to `most` pieces. Some problems are smooth, and others have noise that swamps the ladder, many
// ties, negative errors, levels that are missing or shuffled, or sizes that barely fit a lane.
pub fn ladder_problem(edit rng: Rng, most: Size) -> Problem {
  levels = one_of(edit rng, [1, 2, 3, 4, 4, 5, 6, 8, 8, 16])
  var qualities: List<i32> = [i32(rng.below(5) - 2)]
  spread = one_of(edit rng, [1, 1, 1, 2])
  for level in 1..levels {
    qualities.push(qualities[level - 1] + i32(1 + rng.below(spread)))
  }

  unit = one_of(edit rng, [1, 1, 37, 1000, (1 << 30) / (60 * levels + 200)])
  noise = one_of(edit rng, [1, 3, 3, 8, 30])
  scale = one_of(edit rng, [1.0, 1.0, 0.37, 1e-42, 1e30])
  (is_coarse, is_ragged, is_uneven) = (rng.chance(0.3), rng.chance(0.3), rng.chance(0.3))
  offset = if rng.chance(0.1) { -50.0 } else { 0.0 }

  // A long problem with many pins would seldom have a plan.
  pin_chance = min(0.02, 4.0 / F64(most))

  var pieces = List<Piece>(), weight = 1
  for _ in 0..1 + rng.below(most) {
    if rng.chance(0.2) { weight = 1 + rng.below(4) }
    var settings = List<Setting>()
    for level, quality in qualities {
      error = F64(weight * 120 / (level + 1) + rng.below(noise)) + offset
      settings.push(Setting {
        quality,
        size: unit * (3 * weight * level + rng.below(noise)) + rng.below(unit),
        error: F32(scale * (if is_coarse { error } else { error + rng.float() })),
      })
    }

    if is_ragged {
      rng.shuffle(edit settings)
      if levels > 2 and rng.chance(0.2) { settings.pop() }
    }

    pin: Size? = if rng.chance(pin_chance) { rng.below(settings.size) } else { none }
    pieces.push(Piece { duration: if is_uneven { 5 + rng.below(5) } else { 7 }, settings, pin })
  }

  typical = unit * (4 * levels + noise / 2)
  capacity = min(typical * one_of(edit rng, [3, 4, 6, 30]), 1 << 30)
  buffer = Buffer {
    capacity,
    initial: capacity - one_of(edit rng, [0, capacity / 3]),
    bytes_per_second: typical * (6 + rng.below(12)),
    ticks_per_second: 71,
  }

  limits = Limits {
    budget: pieces.size * typical * one_of(edit rng, [5, 7, 9, 11, 14, 40]) / 10,
    buffer: if rng.chance(0.7) { buffer } else { none },
    max_jump: if rng.chance(0.7) { one_of(edit rng, [0, 1, 1, 1, 2, 2, 5]) } else { none },
  }

  Problem { pieces, limits }
}

// The least size or duration that's too large for a lane.
const edge = 1 << 30

const extreme_qualities: List<i32> = [
  i32.min_value(),
  i32.min_value() + 1,
  -1,
  0,
  1,
  i32.max_value() - 1,
  i32.max_value(),
]

const extreme_errors: List<F32> = [
  F32.min_value(),
  -1e30,
  -1,
  -1e-45,
  -0.0,
  0,
  1e-45,
  1,
  2,
  1e30,
  F32.max_value(),
]

// A few of the items, so that each problem dwells on some extremes and lacks others.
fn some_of<T: Copy>(edit rng: Rng, items: [T]) -> List<T> {
  List.filled_by(2 + rng.below(items.size), _ => one_of(edit rng, items))
}

// Up to `most` pieces, whose numbers are at the ends of the ranges that lanes/ takes.
pub fn extreme_problem(edit rng: Rng, most: Size) -> Problem {
  qualities = Set.of(some_of(edit rng, extreme_qualities)).keys().sorted()
  sizes = some_of(edit rng, [0, 1, 2, edge / 3, edge / 2, edge - 2, edge - 1])
  durations = some_of(edit rng, [0, 1, 3, edge / 2, edge - 2, edge - 1])
  errors = some_of(edit rng, extreme_errors)

  // One quality is nearly free throughout, or there would seldom be a plan.
  frugal = one_of(edit rng, qualities)
  pieces = List.filled_by(1 + rng.below(most), _ => Piece {
    duration: one_of(edit rng, durations),
    settings: qualities.map(quality => Setting {
      quality,
      size: if quality == frugal { rng.below(2) } else { one_of(edit rng, sizes) },
      error: one_of(edit rng, errors),
    }),
  })

  rates = [1, 3, edge - 1, edge + 1, (1 << 56) - 1, 1 << 56]
  capacity = one_of(edit rng, [2, edge / 2, edge - 1, edge, edge])
  buffer = Buffer {
    capacity,
    initial: one_of(edit rng, [2, capacity / 2, capacity]),
    bytes_per_second: if rng.chance(0.05) { 0 } else { one_of(edit rng, rates) },
    ticks_per_second: one_of(edit rng, rates),
  }

  jumps = [0, 1, (1 << 31) - 1, 1 << 31, (1 << 32) - 2, (1 << 32) - 1, 1 << 56]
  limits = Limits {
    budget: one_of(edit rng, [
      pieces.size,
      edge,
      pieces.size * edge / 16,
      pieces.size * edge / 4,
      1 << 56,
    ]),
    buffer: if rng.chance(0.8) { buffer } else { none },
    max_jump: if rng.chance(0.8) { one_of(edit rng, jumps) } else { none },
  }

  Problem { pieces, limits }
}
