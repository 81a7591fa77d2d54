// Measures how much more error plans with a hold or cuts have than a bound that no plan can beat.
// It takes several minutes, nearly all for the bounds.

import parallel
import ../tests/bound { footage_problem, gaps }

fn summary(found: [F64]) -> Text {
  worst = found.max_by(gap => gap) else 0.0
  "{(100.0 * found.sum() / F64(found.size)).to_fixed(1)}% and {(100.0 * worst).to_fixed(1)}%"
}

fn main() {
  for hold in [0, 3, 30, 300] {
    // These hold 5, 12 and 60 seconds of what the link delivers.
    for capacity in [0, 125, 300, 1500] {
      count = if capacity == 0 { 30_000 } else { 3000 }
      seeds = if hold * capacity > 100_000 { 4 } else { 12 }
      found = parallel
        .filled_by(seeds, seed => gaps(footage_problem(seed, count, hold, capacity)))
        .filter_map(pair => pair)
      Console.print(
        "hold {hold}, buffer {capacity}: mean and worst of {found.size} are "
          + "{summary(found.map(pair => pair.0))}, or briskly {summary(found.map(pair => pair.1))}"
      )

      _ = Stdout.flush()
    }
  }
}
