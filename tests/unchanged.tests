// Callers' plans mustn't change by accident, so only change one of these fingerprints if a plan is
// meant to change.

import random { Rng }
import rate_allocator { plan }
import ./ladders { ladder_problem }
import ./model { Problem, in_scenes, small_problem }

// Stands for all of each problem's plan, or its refusal.
fn fingerprint(count: Size, draw: fn(edit Rng) -> Problem) -> u64 {
  var rng = random.new(30), hash = u64(0)
  for _ in 0..count {
    problem = draw(edit rng)
    for byte in answer(problem).bytes { hash = (hash ^ byte) *% 0x100_0000_01b3 }
  }

  hash
}

fn answer(problem: Problem) -> Text {
  found = plan(problem.pieces, problem.limits) catch refusal { return "{refusal}" }
  "{found.choices} {found.constraints.map(constraint => Int(constraint))} "
    + "{found.total_size} {found.total_error.bits()} {found.price.bits()}"
}

test "small problems get the answers that they did before" {
  expect fingerprint(2000, (edit rng) => small_problem(edit rng)) == 6172102993515555279
}

test "problems that are long enough for lanes get the answers that they did before" {
  set_time_limit(120s)
  expect fingerprint(40, (edit rng) => ladder_problem(edit rng, 1500)) == 2466902510980353190
}

test "problems with a hold or cuts get the answers that they did before" {
  set_time_limit(120s)
  found =
    fingerprint(100, (edit rng) => { in_scenes(ladder_problem(edit rng, 100), edit rng, 40, 0.05) })

  expect found == 16642575804803327100
}
