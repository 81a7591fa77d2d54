// Times plans, for the benchmarks and for slow/.

import rate_allocator { Constraint, Limits, Piece, Plan, plan }

// Prints a line that starts with the seconds. The rest, after a tab, is the same from run to run.
pub fn time(name: Str, pieces: [Piece], limits: Limits) { _ = timed(name, pieces, limits) }

// The same, for a caller that wants the time too.
pub fn timed(name: Str, pieces: [Piece], limits: Limits) -> Duration {
  start = Clock.monotonic()
  found = plan(pieces, limits) catch refusal {
    return print_line(Clock.monotonic() - start, name, "{refusal}")
  }

  elapsed = Clock.monotonic() - start
  spent = 100.0 * F64(found.total_size) / F64(limits.budget)
  outcome = "{found.total_size} bytes, {spent.to_fixed(3)}% of the budget, "
    + "error {found.total_error.to_fixed(0)}, fingerprint {fingerprint(found)}"
  print_line(elapsed, name, outcome)
}

// Times a short hold and a long one, of pieces that last a second.
pub fn time_holds(name: Str, pieces: [Piece], limits: Limits) {
  for hold in [3, 300] {
    time("{name}, hold {hold}", pieces, Limits { ..limits, min_hold: 1000 * hold })
  }
}

fn print_line(elapsed: Duration, name: Str, outcome: Str) -> Duration {
  Console.print("{elapsed.float_seconds().to_fixed(2)} s\t{name.pad_end(32)} {outcome}")
  _ = Stdout.flush()
  elapsed
}

// Stands for the whole plan, so that two builds' answers can be compared.
fn fingerprint(found: Plan) -> u64 {
  var hash = found.total_error.bits() ^ found.price.bits() ^ u64(found.total_size)
  for i, choice in found.choices {
    code = Constraint.all.size * choice + Int(found.constraints[i])
    hash = (hash ^ u64(code)) *% 0x100_0000_01b3
  }

  hash
}
