// Recordings that can only change quality a few times. No price gives a tight bound for those, so
// their plans are compared with the best that has one quality in each scene.

import random { Rng }
import rate_allocator { Buffer, Limits, Piece, plan }
import ../demo/footage { footage, with_twins }

// All that matters about the scenes so far.
data Start { size: Int, error: F64, level: Int }

fn Start.after(self, scene: [Piece], choice: Size, limits: Limits) -> Start? {
  var next = self
  for piece in scene {
    setting = piece.settings[choice]
    (next.size, next.error) = (next.size + setting.size, next.error + F64(setting.error))
    buffer = limits.buffer else continue
    if next.level <= setting.size { return none }
    next.level = min(next.level - setting.size + buffer.bytes_per_second, buffer.capacity)
  }

  if next.size <= limits.budget { next } else { none }
}

// It only drops a start if another is as good on all counts.
fn least_error(scenes: [List<Piece>], limits: Limits) -> F64? {
  var starts: List<Start> = [Start { size: 0, error: 0.0, level: limits.buffer?.initial else 0 }]
  for scene in scenes {
    longer = starts.flat_map(start => {
      List.filled_by(levels, choice => start.after(scene, choice, limits)).filter_map(next => next)
    })

    starts.clear()
    for next in longer.sorted_by(next => (next.size, next.error)) {
      if not starts.any(other => other.error <= next.error and other.level >= next.level) {
        starts.push(next)
      }
    }
  }

  starts.map(start => start.error).min_by(error => error)
}

const levels = 6

// Each scene lasts from 40 to 79 seconds.
fn drawn_scenes(edit rng: Rng, count: Size) -> List<List<Piece>> {
  List.filled_by(count, _ => footage(rng.below(1000), 40 + rng.below(40), levels, 800.0, 0.05))
}

test "a recording of a few scenes gets close to the least error" {
  set_time_limit(120s)
  (count, capacity) = (each(2, 3, 5, 12), each(0, 60_000))
  var rng = random.new(40 + count), compared = 0
  for round in 0..30 {
    var scenes = drawn_scenes(edit rng, count)
    buffer = Buffer { capacity, initial: capacity, bytes_per_second: 4000 }
    var limits = Limits {
      budget: scenes.sum(scene => scene.size) * (1300 + rng.below(3000)),
      buffer: if capacity > 0 { buffer } else { none },
    }

    // The jump limit keeps each scene to one quality, or the hold does. With no cuts, the hold also
    // allows changes elsewhere.
    if round % 3 == 0 { limits.max_jump = 0 } else { limits.min_hold = 40_000 }
    for edit scene in scenes { scene[0].cut = round % 3 < 2 }

    least = least_error(scenes, limits) else continue
    expect plan(scenes.flat_map(scene => scene), limits).total_error <= 1.01 * least
    compared += 1
  }

  expect compared > 20
}

test "short scenes make up for a long one, to get close to the least error" {
  set_time_limit(120s)
  var rng = random.new(41)
  for _ in 0..12 {
    var scenes = List.filled_by(10, _ => footage(rng.below(1000), 8, levels, 800.0, 0.05))
    scenes.insert(rng.below(10), footage(rng.below(1000), 300, levels, 800.0, 0.05))
    for edit scene in scenes { scene[0].cut = true }
    limits = Limits { budget: 380 * (1300 + rng.below(3000)), max_jump: 0 }
    least = least_error(scenes, limits) else panic("the smallest settings fit")
    expect plan(scenes.flat_map(scene => scene), limits).total_error <= 1.01 * least
  }
}

// A hold of one tick rules nothing out, but takes the recording to the stages for scenes.
test "a single scene with two settings of each quality is planned as well as under a hold" {
  set_time_limit(120s)
  pieces = with_twins(footage(each(0..3), 700, 8, 8000.0, 0.05))
  limits = Limits { budget: 700 * each(15_000, 21_000, 48_000), max_jump: 0 }
  held = plan(pieces, Limits { ..limits, min_hold: 1 })
  expect plan(pieces, limits).total_error <= 1.01 * held.total_error
}
