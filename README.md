# rate_allocator

This package decides where a lossy encoder's bytes should go. You split a recording into pieces, and measure each piece's size and error at several settings. It picks one setting for each piece, so that the whole fits a budget with little error, playback never starves, and quality doesn't lurch or flicker. It also says what decided each piece.

## Planning a recording
Add the package to your project with `stet add PATH/TO/rate_allocator media/rate_allocator`. Then describe the pieces and the limits, and call `plan`. This program prints the lines below it.

```stet
import media/rate_allocator { Buffer, Limits, Piece, Setting, plan }

fn main() {
  calm: List<Setting> = [
    Setting { quality: 0, size: 100, error: 30 },
    Setting { quality: 1, size: 200, error: 20 },
    Setting { quality: 2, size: 400, error: 15 },
  ]
  busy: List<Setting> = [
    Setting { quality: 0, size: 300, error: 900 },
    Setting { quality: 1, size: 600, error: 400 },
    Setting { quality: 2, size: 1200, error: 100 },
  ]
  pieces = [
    Piece { duration: 1000, settings: calm, pin: 2 },
    Piece { duration: 1000, settings: busy },
    Piece { duration: 1000, settings: calm },
  ]

  buffer = Buffer { capacity: 1000, initial: 800, bytes_per_second: 500 }
  found = plan(pieces, Limits { budget: 1300, buffer, max_jump: 1 })
  for i, choice in found.choices {
    Console.print("piece {i} gets setting {choice}: {found.constraints[i].description}")
  }
}
```
```text
piece 0 gets setting 2: it's pinned
piece 1 gets setting 1: a better setting would empty the buffer
piece 2 gets setting 1: a better setting would go over the budget
```

Sizes are in bytes. Error can be in any unit that adds up, such as summed squared error. Settings may be in any order, and needn't grow with quality. Durations are in ticks, which are milliseconds unless you set the buffer's `ticks_per_second`.

Only the **budget** is required, and the other limits are these.
- The **buffer** holds `initial` bytes when playback starts. Each piece is taken out whole as it starts to play, and has to leave at least one byte. The link refills it at a steady rate, and pauses while it's full.
- The **jump limit**, `max_jump`, is the most that two neighbors' qualities may differ by, up or down.
- The **hold**, `min_hold`, is the fewest ticks that a quality has to last. Quality may only change at a piece if the old one has lasted that long in the scene, and that much of the scene remains, counting the piece. Moving between two settings of one quality isn't a change, and a hold of 0 is the same as none.
- The **floor**, `min_quality`, is the lowest quality that any piece may get. It may be 0 or negative.
- A piece's **pin** is the index of a setting that it must keep. Pinned pieces obey all the limits too.
- A **cut** on a piece starts a new **scene**, as the first piece always does. Neither the jump limit nor the hold applies between a cut and the piece before it. The buffer and the budget carry on.

A `Plan` has `choices`, which are indexes into the settings that you gave, and their `total_size` and `total_error`. Its `price` is about how much error one more byte of budget would save, with any floor in place. Its `constraints` say what decided each piece, and are [listed below](#constraints).

If the input is well formed but has no plan, `plan` fails with the first that applies of `floor_unavoidable(piece)`, `jump_unavoidable(piece)`, `hold_unavoidable(piece)`, `starvation_unavoidable(piece)` and `budget_too_small(needed)`. These name the earliest piece that no choices get through, or the least budget that would do. Input is well formed if every piece has a setting, every error is finite, every pin is offered, the buffer starts within its capacity, and the largest settings add up to under 2^56 bytes.

To check choices that you've edited or made yourself, call `replay(pieces, limits, choices)`. It returns the first rule that they break, such as `under_floor(piece)`, or none.

demo/main.stet is a longer example. To try it, run `stet build demo/main.stet -o tmp/demo && tmp/demo`.

## What's proved
These hold for any answer that you get. They're stated in rules.stet, report.stet and refusal.stet, and the proofs take Stet's own libraries on trust.
- A plan gives each piece one of its offered settings, keeps the pins, and has no quality under the floor.
- It fits the budget, and never empties the buffer. So no stretch plays more bytes than the buffer could have held and the link delivered.
- Within a scene, it keeps the jump limit, and each stretch of one quality lasts the hold or fills the scene.
- Its totals are the sums for its settings.
- `plan` never refuses well-formed input that has a valid plan.
- A refusal of malformed input names a fault that it has, and `floor_unavoidable` names the earliest piece that can't meet the floor. If another refusal names a piece, no choices get through that piece. If it gives `needed`, no plan takes fewer bytes.
- Each piece has one constraint. It's `pinned` for the pieces that you pinned, and no others. With `nothing_better`, none of the settings that you offered has less error.
- With `budget`, `buffer`, `jump`, `hold` or `floor`, the piece has a setting with less error that would break that limit. With a `raised_by` constraint, it has a smaller one that would. That doesn't show that lifting the limit would change the piece's setting.
- No limit but the floor is blamed for a setting under the floor. Neither the jump limit nor the hold is blamed for a neighbor across a cut.
- `replay` accepts exactly the valid choices. Unless their number is wrong, it names the first piece that breaks a rule, and a rule that it breaks.

There are two planners, and they keep these promises in different ways.
- The general one, in planner/, is proved to give such answers, to finish, and not to panic unless memory runs out. Its stages that only lower the error (blend, mend, search and knapsack) aren't proved to keep a plan valid. Their plans are checked on every call, and dropped if they aren't.
- The fast one, in lanes/, takes most long recordings that have no hold or cuts. Its plan is checked on every call, by code that's proved to pass no wrong one, and if it fails, planner/ starts again. Its vector arithmetic is proved not to wrap, given one check at run time on the range of the prices.

## What's only tested
Nothing is proved about how low the error is, the price or the speed. The tests check these things.
- The error is close to the least possible. No last resort, such as a skip, is taken for no need, and a tighter limit never gets a long recording a much better plan.
- The price is about what a byte is worth. It's a rate over many bytes, so it can be above 0 when the budget isn't quite used up.
- The fast planner finishes, and doesn't panic. It gives the general one's plan to the last bit, on recordings of up to 60,000 pieces. That includes its shortcut of skipping a plan that would lose, for which only the bound on what bytes are worth is proved, in exact numbers.
- A plan is the same on one core as on several, and the answers to about 2,000 problems don't change by accident.
- Malformed input is always refused. Any other refusal names the first limit that leaves no plan and the earliest piece, and a budget of `needed` is enough.
- A `raised_by` constraint's smaller setting is the better buy, `floor` is only given if no allowed setting has less error, and no one piece could have had less error.
- The right limit is blamed when several are in the way, and `replay` names the right rule when a piece breaks several.
- A floor gives the same settings and price as stripping out the settings under it would. A hold of 0, or a cut that lifts no limit, leaves the plan as it was.

## The worst gaps and times
These are measurements, and not limits. The gap is how much more error a plan has than the least possible. Most gaps are measured from a bound that no plan can beat, so the true ones are no larger.

| Recording | Worst gap seen |
|-|-|
| Thousands of pieces of footage, with a hold or cuts | 1.4%, or 2.1% if the buffer only holds two pieces |
| Long footage with no hold or cuts | 2.7% over the best plan found, or 3.3% if it needs many skips |
| A few long scenes | 1.7% |
| A few hundred pieces, with no hold or cuts | 5%, or 6% if long runs have to cross a poor bargain |
| Noisy or very short slide shows | 4.1%, or 6.5% for five slides that are each as long as the hold |
| Five pieces | 21% |

The times are for a million pieces of eight settings, on four cores with AVX-512. Fewer cores take longer.

| Recording | Time |
|-|-|
| Ordinary footage with no hold or cuts | Under a second |
| The same, with much noise, long still pictures or hundreds of skips | Over a second |
| The same, with a jump limit of 0, or if the fast planner can't take it | Up to about 5 s |
| With a hold or cuts | Usually 3 to 10 s, and at worst 16 s and 3.3 GB |
| With 52 settings a piece and no hold | 25 s and 3.4 GB |

A refusal's least budget is exact, so finding it has no time limit, and nor has finding a plan for a budget that's barely enough. The slowest such refusal of footage took 41 s and over 4 GB. With sizes that are contrived to fall and rise with quality, 24,000 pieces can take over a minute.

## Constraints
| Constraint | Meaning |
|-|-|
| `pinned` | You pinned it. |
| `nothing_better` | None of its settings has less error. |
| `floor` | The only settings with less error are under the floor. |
| `budget`, `buffer`, `jump`, `hold` | Its best buy among the settings with less error would break this limit, if the other pieces stayed as they are. Other limits may be in the way too. |
| `raised_by_jump` | A smaller setting is the better buy, but it's too far from a neighbor. |
| `raised_by_hold` | A smaller setting is the better buy, but it would break the hold. |
| `raised_by_floor` | A smaller setting is the better buy, but it's under the floor. It isn't given if a smaller one that the floor allows is a better buy too, unless the one under the floor has no more error than the chosen one. |

[DESIGN.md](DESIGN.md) describes the stages, and has the other measurements.
