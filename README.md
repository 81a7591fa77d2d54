# rate_allocator

Picks one quality level for each piece of a recording, so that the whole fits a budget, playback never starves and quality doesn't lurch or flicker. You measure each piece's size and error at several settings. It returns a setting for each piece, and says what decided it.

Add it to your project with `stet add PATH/TO/rate_allocator media/rate_allocator`, and then:

```stet
import media/rate_allocator { Buffer, Limits, Piece, Setting, plan }

fn main() {
  calm: List<Setting> = [
    Setting { quality: 0, size: 100, error: 30 },
    Setting { quality: 1, size: 200, error: 20 },
    Setting { quality: 2, size: 400, error: 15 },
  ]
  busy: List<Setting> = [
    Setting { quality: 0, size: 300, error: 900 },
    Setting { quality: 1, size: 600, error: 400 },
    Setting { quality: 2, size: 1200, error: 100 },
  ]
  pieces = [
    Piece { duration: 1000, settings: calm, pin: 2 },
    Piece { duration: 1000, settings: busy },
    Piece { duration: 1000, settings: calm },
  ]

  buffer = Buffer { capacity: 1000, initial: 800, bytes_per_second: 500 }
  found = plan(pieces, Limits { budget: 1300, buffer, max_jump: 1 })
  for i, choice in found.choices {
    Console.print("piece {i} gets setting {choice}: {found.constraints[i].description}")
  }
}
```
```text
piece 0 gets setting 2: it's pinned
piece 1 gets setting 1: a better setting would empty the buffer
piece 2 gets setting 1: a better setting would go over the budget
```

demo/main.stet is a longer example. To try it, run `stet build demo/main.stet -o tmp/demo && tmp/demo`.

## What you give it
- **Settings** may be in any order, and needn't grow with quality. Sizes are in bytes. Error can be in any unit that adds up, such as summed squared error, and the planner makes the total small. `quality` only matters to the jump limit, the hold and the floor.
- **A pin** is the index of the setting that a piece must keep.
- **Durations** are in ticks, which are milliseconds unless you set the buffer's `ticks_per_second`, say to 48,000 for audio.
- **The buffer** holds `initial` bytes when playback starts. Each piece is taken out whole as it starts to play, and has to leave at least one byte. The link refills it at a steady rate, and pauses while it's full.
- **`max_jump`** is the most that two neighbors' qualities may differ by.
- **`min_hold`** is the fewest ticks that a quality has to last, pinned or not. Quality may only change once the old one has lasted that long, and while that much of the scene remains. So a scene shorter than twice the hold has one quality throughout. Moving between two settings of the same quality isn't a change.
- **`min_quality`** is a floor, which keeps some stretches from being given up to pay for others. It's a quality level like any other, so it may be 0 or negative. Settings under it are passed over in every scene, and one exactly at it is allowed. Choices are still indexes into all the settings that you gave. A pin under the floor is refused.
- **A `cut`** on a piece starts a new scene, as the first piece always does. Neither the jump limit nor the hold applies between a cut and the piece before it. The buffer and the budget carry on.

Only the budget is required. A hold of 0 is the same as none.

## What you get back
A `Plan` has `choices`, which are indexes into each piece's settings, `total_size`, `total_error`, and `price`, which is about how much error one more byte of budget would save, with any floor in place. It also has one of these `constraints` for each piece:

| Constraint | Meaning |
|-|-|
| `pinned` | You pinned it. |
| `nothing_better` | None of its settings has less error. |
| `floor` | The only settings with less error are under the floor. |
| `budget`, `buffer`, `jump`, `hold` | Its best buy among the settings with less error would break this limit, if the other pieces stayed as they are. Other limits may be in the way too. |
| `raised_by_jump` | A smaller setting is the better buy, but it's too far from a neighbor. |
| `raised_by_hold` | A smaller setting is the better buy, but it would break the hold. |
| `raised_by_floor` | A smaller setting is the better buy, but it's under the floor. It isn't given if a smaller one that the floor allows is a better buy too, unless the one under the floor has no more error than the chosen one. No other limit is blamed for a setting under the floor. |

If the input is well formed, `plan` only fails when no plan exists. It fails with the first that applies of `floor_unavoidable(piece)`, `jump_unavoidable(piece)`, `hold_unavoidable(piece)`, `starvation_unavoidable(piece)` or `budget_too_small(needed)`, where `needed` is the least budget that would do.

`replay(pieces, limits, choices)` checks choices that you've edited or made yourself, and returns the first rule that they break, such as `under_floor(piece)`, or none.

## How it works
The stages are in planner/, and planner.stet runs them. Settings under the floor are dropped first, and only come back to explain the plan.
1. **reach** finds the buffer levels and totals that a valid plan can pass through, and so whether there is one.
2. **bargains** drops the settings that are off each piece's convex hull, and finds the common price at which the rest use up the budget.
3. If a buffer or a jump limit could be in the way, **repair** raises the price in the stretches that would starve, and lowers it elsewhere to use what they give up. At each set of prices, **trellis** finds the cheapest settings within the jump limit. A last walk through the states of stage 1 settles on a valid plan.
4. **blend** moves runs of pieces to the settings of the next lower price, where they fit. Equal pieces, as in a still picture, would otherwise all have to get the same, and a poor bargain could keep a whole run from the good one beyond it.
5. **draft** spends the bytes that are left.
6. **mend** plans short windows again with the search that's described below, where a sample of them shows that it pays. The walk can't see that a pick will force a terrible setting, such as a skip, on a piece before it.
7. **explain** names each piece's constraint.

lanes/ makes the very same plan faster, by working on 16 parts of the recording at once, on all cores. `plan` uses it for 600 pieces or more, if:
- the first 256 pieces offer at most 16 qualities between them, and no later piece offers another. A piece may leave some out, or list them in any order, but not repeat one.
- sizes and durations are under 2^30, and the buffer holds at most 2^30 bytes.
- there's no hold, and no cut that lifts a jump limit.

Any other recording goes through planner/, as does one that has no plan, or barely enough budget for one.

| A million pieces of eight settings, on four cores with AVX-512 | lanes/ | planner/ |
|-|-|-|
| With only a budget | 0.1 s | 1.4 s |
| With a buffer, a jump limit or both | 0.3 to 0.5 s | 5 s |
| The process's peak, of which the input is over 200 MB | 370 MB | 640 MB |

bench/load.stet measures that, and bench/main.stet some unusual recordings. Very noisy measurements, long still pictures or hundreds of skips can take over a second, as does a recording that needs mending throughout, and a jump limit of 0 gains little from lanes/, since each piece then depends on all the others. Time and memory also grow with the settings: a million pieces of 52 take 25 s and 3.4 GB.

A floor keeps a recording in lanes/, and adds little to these times or to those below. In bench/floors.stet, a million pieces with one take 0.1 s with no other limit, 0.3 s with a buffer and a jump limit, and 3 to 6 s with a hold or cuts too.

One case is slow. Sizes can be contrived to fall and rise with quality so that there are as many ways to trade bytes for buffer as there are pieces (`forks` in bench/shapes.stet). If such a recording's budget is also too small, or barely enough, memory can grow with the square of its length, and time faster still: 24,000 pieces take over a minute.

### With a hold or cuts
A hold, or a cut that lifts a jump limit, takes other stages in place of 1 to 4 and 6. So does a jump limit of 0, if a piece has two settings of one quality.
- **seams** works out how far back a quality has to go before each piece may change it, and **legs** sums up those pieces, so a long hold costs no more than a short one.
- **smallest** finds the valid plan of fewest bytes, or that there's none. **bridges** says whether the jump limit or the hold is the reason.
- **survey** finds roughly what the recording takes at many prices at once. That gives a first price, and an **outlook** of what a fuller buffer is worth at each piece.
- **search** looks for the cheapest plan at one price, and keeps a few buffer levels for each piece and quality. **haggle** runs it at several prices, each on a core of its own, and joins the start of one plan to the rest of another to use up the budget. It tries less hard if the pieces have over a million settings in all.
- Where choices are too coarse for a price to make, as with a few long scenes, **knapsack** packs a few dozen **blocks** of the recording into the budget.

| A million pieces of eight settings, on four cores, with a jump limit of 1 | Hold of 3 pieces | Hold of 300 |
|-|-|-|
| With pins and a 5-second buffer, with or without cuts | 7 s | 3 s |
| With no buffer | 4 s | 4 s |
| With a 100-second buffer | 8 s | 5 s |
| The same, with no jump limit | 10 s | 8 s |
| Very noisy, on a link that barely keeps up | 10 s | 6 s |
| With two settings of each quality | 16 s | 10 s |
| Refused | 1 to 3 s | 1 s |

bench/holds.stet measures that. Its process peaks at 3.3 GB, and most cases need under 2 GB. Cuts with no hold take 6 s. slow/twenty_seconds.stet draws short holds, wide jumps and budgets near or over what the link delivers, and its slowest takes 14 s. Fewer cores take longer.

A refusal's least budget is exact, so finding it has no time limit, and nor has finding a plan for a budget that's barely enough. The slowest refusal seen takes 41 s and over 4 GB, when pins under a hold of 300 keep draining a 50-minute buffer.

## How low the error is
It isn't always the least possible, and these figures are measurements, not limits. Most compare the error with a bound that no plan can beat, so the true gaps are no larger.

With no hold or cuts, on the tests' footage and slide shows it's within 1.5% of the least on average, and 5% at worst. Where the jump limit makes long runs of pieces cross a poor bargain, that's 2.5% and 6%. Those recordings have a few hundred pieces.

With a hold or cuts, bench/error.stet gives the mean and the worst gap, first for the usual effort and then for the one that the longest recordings get. The footage has 3,000 pieces, or 30,000 with no buffer, and varies in noise, budget, jump limit and cuts.

| Hold, in pieces | No buffer | 5-second buffer | 12-second buffer | 60-second buffer |
|-|-|-|-|-|
| None, with cuts | 0.0% and 0.0%; 0.0% and 0.1% | 0.1% and 0.3%; 0.2% and 0.5% | 0.1% and 0.2%; 0.1% and 0.4% | 0.1% and 0.2%; 0.1% and 0.3% |
| 3 | 0.0% and 0.0%; 0.0% and 0.1% | 0.0% and 0.2%; 0.1% and 0.3% | 0.1% and 0.1%; 0.2% and 0.5% | 0.1% and 0.3%; 0.1% and 0.5% |
| 30 | 0.0% and 0.0%; 0.1% and 0.1% | 0.0% and 0.1%; 0.1% and 0.5% | 0.0% and 0.1%; 0.1% and 0.2% | 0.1% and 0.2%; 0.2% and 0.8% |
| 300 | 0.0% and 0.1%; the same | 0.0% and 0.3%; the same | 0.2% and 1.3%; the same | 0.4% and 1.4%; 0.5% and 1.4% |

These are the worst gaps seen on other kinds of recording.

| Recording | Gap | Compared with |
|-|-|-|
| A few long scenes, or a hold of a third of the recording | 1.7% | The best plan |
| Two settings of each quality, under a long hold | 2% | The best plan found |
| 3,000 pieces, with a buffer that holds two | 2.1% | The bound |
| Footage or a short loop, with no hold or cuts | 2.7% | The best plan found |
| Footage that needs many skips, with a 100-second buffer | 3.3% | The best plan found |
| A noisy slide show of 3,000 pieces, or of 400 | 2.5%, or 4.1% | The bound |
| Five slides, each about as long as the hold | 6.5% | The bound, which may be loose there |
| Five pieces | 21% | The best plan |

## What's proved, checked and tested
rules.stet defines a valid plan, report.stet its true totals and constraints, and refusal.stet a deserved refusal. The proofs take Stet's own libraries on trust.

**Proved.** These hold for any answer that you get. That you get one, and not a panic, is proved for planner/ but only tested for lanes/.
- A plan gives each piece one of its offered settings, keeps the pins, and has no quality under the floor.
- It fits the budget, and never empties the buffer. So no stretch plays more bytes than the buffer could have held and the link delivered.
- Within a scene, it keeps the jump limit, and each stretch of one quality lasts the hold or fills the scene.
- Its totals are the sums for its settings.
- `plan` never refuses well-formed input that has a valid plan. Input is well formed if every piece has a setting, every error is finite, every pin is offered, the buffer starts within its capacity, and the largest settings add up to under 2^56 bytes.
- A refusal of malformed input names a fault that it has, and `floor_unavoidable` names the earliest piece that can't meet the floor.
- If another refusal names a piece, no choices get through that piece. If it gives `needed`, no plan takes fewer bytes.
- Each piece has one constraint. It's `pinned` for the pieces that you pinned, and no others. With `nothing_better`, none of the settings that you offered has less error.
- With `budget`, `buffer`, `jump`, `hold` or `floor`, the piece has a setting with less error that would break that limit. With a `raised_by` constraint, it has a smaller one that would. That doesn't show that lifting the limit would change the piece's setting.
- No limit but the floor is blamed for a setting under the floor. Neither the jump limit nor the hold is blamed for a neighbor across a cut.
- `replay` accepts exactly the valid choices. Unless their number is wrong, it names the first piece that breaks a rule, and a rule that it breaks.

Nothing is proved about how low the error is, the price or the speed.

The two planners keep these promises in different ways.

**planner/ is proved** to give such answers, and always to finish. It's proved not to panic too, though running out of memory isn't covered. The blend's changes aren't proved to keep a plan valid, and nor are the plans that **search**, **knapsack** and **mend** find, so they're checked on every call, and dropped if they aren't valid.

**lanes/ is checked on every call,** by code that's proved to pass no other plans. If its plan fails, or one of its stages finds a slip in another, `plan` starts again with planner/, which only costs time. Its vector arithmetic is proved not to wrap (lanes/exact.stet), given one check at run time on the range of the prices.

**Only tested.**
- That lanes/ finishes, and that none of its indexes, conversions or other guards fails. One that did would panic.
- That lanes/ and planner/ give the same plan, down to the last bit. They're compared on hundreds of generated problems of up to 40,000 pieces, with numbers up to the limits of a lane, and on videos of 60,000 pieces.
- That lanes/ only skips the greedy plan when that would lose. The bound on what a plan's bytes are worth is proved in exact numbers. The rest of the argument, and the code's floats, are tested against real plans' errors.
- That the plan is the same on one core and on several, up to as many as the testing machine has.
- That malformed input is always refused.
- That a refusal names the first limit that leaves no plan, that the piece is the earliest for the jump limit, the hold and the buffer, and that a budget of `needed` is enough. These are compared with trying every choice on small problems, and with a model on long ones.
- Which rule `replay` names, when a piece breaks several.
- That a hold of 0, or a cut that lifts no limit, leaves the plan as it was.
- That plans don't change by accident. They're compared with fingerprints, on about 2,000 generated problems.
- That a floor gives the same settings and price as stripping out the settings under it would, so that what's said here of the error and the price holds with a floor too.
- That a `raised_by` constraint's smaller setting is the better buy, that `floor` is only given if no allowed setting has less error, which limit is blamed when several are in the way, and that no one piece could have had less error.
- That `price` is about what a byte is worth. It's compared with the best bound that any price gives, on footage and on slide shows. It's a rate over many bytes, and can be above 0 when the budget is nearly but not quite used up.
- That the total error is low, as the figures above show. The tests also check that no last resort is taken for no need, and test/tighter_limits.stet that a tighter limit never gets a long recording a much better plan.
