// Plans half a minute of made-up video, and shows what decided each piece.

import rate_allocator { Buffer, Limits, plan }
import ./footage { footage }

fn main() {
  var pieces = footage(seed: 8, count: 30, levels: 6, base_size: 12_000.0, noise: 0.05)
  pieces[3].pin = 5  // The title has to look its best.

  limits = Limits {
    budget: 1_250_000,
    buffer: Buffer { capacity: 150_000, initial: 150_000, bytes_per_second: 42_000 },
    max_jump: 1,
  }

  found = plan(pieces, limits)
  Console.print("piece  quality    bytes  why")
  for i, piece in pieces {
    setting = piece.settings[found.choices[i]]
    bar = "#".repeat(Int(setting.quality) + 1).pad_end(7)
    bytes = setting.size.with_commas().pad_start(7)
    Console.print("{"{i}".pad_start(5)}  {bar}  {bytes}  {found.constraints[i].description}")
  }

  Console.print(
    "{found.total_size.with_commas()} of {limits.budget.with_commas()} bytes are spent."
  )
}
