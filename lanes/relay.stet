// Runs a pass that carries a state from each piece to the next, on all lanes and cores at once.
//
// Only the start of the recording has a known state. Everywhere else, a run starts from a guess. A
// pass soon forgets how it started, so the guess only spoils a few tiles, and those are run again
// until each starts just as the one before it ended. The result never depends on the guess.

import parallel
import ./grid { Ints, lanes }

// A tile's run.
pub data Lap<S, T> { entry: S, exit: S, output: T }

const bands = 8

// `run` gets a tile's place in the order of the pass, and its entry state. `turn` makes the first
// tile's entry from the last one's exit, by moving each lane over and putting in the known state.
pub fn relay<S: Owned + Copy + Equal, T: Owned>(
  count: Size,
  guess: S,
  turn: pure fn(S) -> S,
  run: pure fn(Size, S) -> (S, T),
) -> List<Lap<S, T>> {
  length = count.ceil_div(bands)
  var parts = parallel.filled_by(count.ceil_div(length), band => {
    var part = List<Lap<S, T>>(), entry = copy guess
    for tile in band * length..min((band + 1) * length, count) {
      (exit, output) = run(tile, entry)
      part.push(Lap { entry: replace(edit entry, copy exit), exit, output })
    }

    part
  })

  var laps = List<Lap<S, T>>()
  for part in take parts { laps.append(part) }

  // At worst, each time around settles one more lane.
  loop {
    var has_changed = false
    for tile in 0..count {
      if tile % length != 0 and not has_changed { continue }
      entry = if tile == 0 { turn(laps[count - 1].exit) } else { copy laps[tile - 1].exit }
      has_changed = entry != laps[tile].entry
      if has_changed {
        (exit, output) = run(tile, entry)
        laps[tile] = Lap { entry, exit, output }
      }
    }

    if turn(laps[count - 1].exit) == laps[0].entry { return laps }
  }
}

// Gives each lane the value of the one before it.
pub fn from_earlier<T: Plain + Copy>(row: [T; lanes], first: T) -> [T; lanes] {
  claim every lane in 0..lanes {
    identical(result[lane], if lane == 0 { first } else { row[lane - 1] })
  }

  var turned = [first; lanes]
  for lane in 1..lanes { turned[lane] = row[lane - 1] }
  turned
}

// Gives each lane the value of the one after it.
pub fn from_later(row: Ints, last: i32) -> Ints {
  claim every lane in 0..lanes {
    result[lane] == if lane + 1 < lanes { row[lane + 1] } else { last }
  }

  var turned = [last; lanes]
  for lane in 1..lanes { turned[lane - 1] = row[lane] }
  turned
}
