// What the jump limit, the hold and the cuts come to, where each piece meets the one before it.

import ../../rate_allocator { Limits, Piece }
import ../../rules { continues_scene, remaining, start_time }

// No two i32s are this far apart.
pub const any_jump = 1 << 32

// A piece may differ in quality from the one before by `max_jump`, if the old quality goes back at
// least to piece `anchor`. So an anchor of -1 rules out any change.
pub data Seam { max_jump: Size, anchor: Int }

pub fn Seam.spans(self, a: i32, b: i32) -> Bool { (Int(a) - b).abs() <= @max_jump }

// Whether there's neither a hold nor a cut that lifts a limit.
pub fn is_plain(pieces: [Piece], limits: Limits) -> Bool {
  claim if result {
    every i in 0..pieces.size {
      is_seam(pieces, limits, i, Seam { max_jump: limits.max_jump else any_jump, anchor: i - 1 })
    }
  }

  (limits.min_hold else 0) == 0
    and (limits.max_jump is none or pieces.size < 2 or not pieces[1..].any(piece => piece.cut))
}

pub spec fn is_seam(pieces: [Piece], limits: Limits, i: Int, seam: Seam) -> Bool {
  if i == 0 { return seam.anchor == -1 }
  if not continues_scene(pieces, i) { return seam.max_jump == any_jump and seam.anchor == i - 1 }

  min_hold = limits.min_hold else 0
  first = scene_start(pieces, i)
  seam.max_jump == (limits.max_jump else any_jump)
    and if seam.anchor == -1 {
      remaining(pieces, i) < min_hold or ticks_between(pieces, first, i) < min_hold
    } else {
      first <= seam.anchor < i
        and remaining(pieces, i) >= min_hold
        and ticks_between(pieces, seam.anchor, i) >= min_hold
        and (seam.anchor == i - 1 or ticks_between(pieces, seam.anchor + 1, i) < min_hold)
    }
}

// The first piece of piece i's scene.
pub spec fn scene_start(pieces: [Piece], i: Int) -> Int {
  claim result <= i and (i < 0 or result >= 0)

  if continues_scene(pieces, i) { scene_start(pieces, i - 1) } else { i }
}

pub spec fn ticks_between(pieces: [Piece], first: Int, end: Int) -> Int {
  start_time(pieces, end) - start_time(pieces, first)
}

pub proof fn time_passes(pieces: [Piece], first: Int, end: Int) {
  require 0 <= first <= end <= pieces.size
  claim ticks_between(pieces, first, end) >= 0

  if first < end { time_passes(pieces, first, end - 1) }
}

pub fn seams_of(pieces: [Piece], limits: Limits) -> List<Seam> {
  claim result.size == pieces.size
  claim every i in 0..pieces.size { is_seam(pieces, limits, i, result[i]) }
  claim never panics

  (max_jump, min_hold) = (limits.max_jump else any_jump, limits.min_hold else 0)
  has_room = room_after(pieces, min_hold)

  // `recent` is the first piece that's too recent to be an anchor, and it started `ticks` ago.
  var seams = List<Seam>(), first = 0, recent = 0, ticks = 0
  for i, piece in pieces {
    invariant seams.size == i and every j in 0..i { is_seam(pieces, limits, j, seams[j]) }
    invariant if i > 0 {
      first == scene_start(pieces, i - 1)
        and first <= recent < i
        and ticks == ticks_between(pieces, recent, i - 1)
        and ticks <= min_hold
        and (recent == first or ticks_between(pieces, recent - 1, i - 1) >= min_hold)
    }

    if i == 0 or piece.cut {
      (first, recent, ticks) = (i, i, 0)
      seams.push(Seam { max_jump: any_jump, anchor: i - 1 })
      continue
    }

    ticks += pieces[i - 1].duration
    while recent < i and ticks >= min_hold {
      invariant first <= recent <= i and ticks == ticks_between(pieces, recent, i)
      invariant recent == first or ticks_between(pieces, recent - 1, i) >= min_hold

      ticks -= pieces[recent].duration
      recent += 1
    }

    anchor = if recent > first and has_room[i] { recent - 1 } else { -1 }
    seams.push(Seam { max_jump, anchor })
  }

  seams
}

// For each piece, whether a whole hold of its scene remains.
fn room_after(pieces: [Piece], min_hold: Size) -> List<Bool> {
  claim result.size == pieces.size
  claim every i in 0..pieces.size { result[i] == (remaining(pieces, i) >= min_hold) }

  var has_room = List.filled(pieces.size, false), ticks: Size = 0
  for i, piece in reverse pieces {
    invariant i == 0
      or ticks == if continues_scene(pieces, i) { min(remaining(pieces, i), min_hold) } else { 0 }

    ticks = min(ticks + piece.duration, min_hold)
    has_room[i] = ticks == min_hold
    if piece.cut { ticks = 0 }
  }

  has_room
}
