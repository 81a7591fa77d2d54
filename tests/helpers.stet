// Small helpers that the tests, the scripts and the benchmarks share.

import random { Rng }

pub fn one_of<T: Copy>(edit rng: Rng, items: [T]) -> T { items[rng.below(items.size)] }

// What a script found wrong.
pub data Fault { what: Text }

// A script's `expect`.
pub fn insist(holds: Bool, otherwise: Str) {
  if not holds { fail Fault { what: otherwise } }
}
