// Made-up measurements of a video, for the demo, the benchmark and the tests.

import random
import rate_allocator { Piece, Setting }

// Pieces of one second, in scenes that differ in how many bytes they take and how much errors show.
// Each quality level is about half as large again as the last, with about half the error. A typical
// piece takes `base_size` bytes at level 0. `noise` is how far measurements stray from that
// pattern, and from about 0.2 a higher level is sometimes smaller or worse.
pub fn footage(seed: Int, count: Size, levels: Size, base_size: F64, noise: F64) -> List<Piece> {
  var rng = random.new(seed), pieces = List<Piece>(), motion = 0.0, detail = 0.0
  for _ in 0..count {
    if rng.chance(0.06) { (motion, detail) = (0.5 * rng.normal(), 0.8 * rng.normal()) }
    difficulty = (motion + 0.3 * rng.normal()).clamp(-1.2, 1.2).exp()
    var size = base_size * difficulty, error = 1000.0 * difficulty * detail.exp()
    var settings = List<Setting>()
    for quality in 0..levels {
      measured_size = (size * (1.0 + noise * (2.0 * rng.float() - 1.0))).to_int(0, 1 << 56)
      settings.push(Setting {
        quality: i32(quality),
        size: measured_size else panic("the levels are too large"),
        error: F32(error * (1.0 + noise * (2.0 * rng.float() - 1.0))),
      })

      size *= 1.5
      error *= 0.55
    }

    pieces.push(Piece { duration: 1000, settings })
  }

  pieces
}

// Footage of eight levels, with a key frame of five times the size every few dozen pieces, and a
// pin on about one piece in a thousand.
pub fn video(seed: Int, count: Size, noise: F64) -> List<Piece> {
  var rng = random.new(seed + 1), pieces = footage(seed, count, 8, 8000.0, noise), next_key = 0
  for i, edit piece in pieces {
    is_key = i == next_key
    if is_key {
      for edit setting in piece.settings { setting.size *= 5 }
      next_key += 24 + rng.below(36)
    }

    // Pins that were higher or closer together could leave no plan.
    if i % 10 == 5 and rng.chance(0.01) {
      piece.pin = if is_key { 0 } else { rng.below(4) }
    }
  }

  pieces
}

// Makes a slide show of some pieces, by holding each picture for about `length` of them. The pins
// stay where they were.
pub fn slide_show(take pieces: List<Piece>, seed: Int, length: Size) -> List<Piece> {
  var rng = random.new(seed)
  for i in 1..pieces.size {
    if rng.below(length) > 0 and pieces[i].pin is none {
      pieces[i].settings = copy pieces[i - 1].settings
    }
  }

  pieces
}

// Has calm and busy runs of about `length` pieces take turns. Errors show a hundred times as much
// in the busy ones.
pub fn in_runs(take pieces: List<Piece>, seed: Int, length: Size) -> List<Piece> {
  var rng = random.new(seed + 2), is_busy = false
  for edit piece in pieces {
    if rng.below(length) == 0 { is_busy = not is_busy }
    for edit setting in piece.settings {
      setting.error *= if is_busy { 10 } else { 0.1 }
    }
  }

  pieces
}

// Plays some pieces over and over, until there are `count`.
pub fn looped(pieces: [Piece], count: Size) -> List<Piece> {
  List.filled_by(count, i => pieces[i % pieces.size])
}

// Cuts some pieces into scenes of about `length` of them.
pub fn with_cuts(take pieces: List<Piece>, seed: Int, length: Size) -> List<Piece> {
  var rng = random.new(seed)
  for edit piece in pieces { piece.cut = rng.below(length) == 0 }
  pieces
}

// Halves the qualities, so that a piece has two settings of each.
pub fn with_twins(take pieces: List<Piece>) -> List<Piece> {
  for edit piece in pieces {
    for edit setting in piece.settings { setting.quality /= 2 }
  }

  pieces
}
