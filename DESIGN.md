# Design and measurements

[README.md](README.md) says how to use the package, and what can be relied on. This page is for someone who's going to change it.

| Folder | What's there |
|-|-|
| planner/ | The general planner. planner.stet chooses between the next two. |
| planner/plain/ | The stages for a plain recording, which has no hold, and no cut that lifts a jump limit. |
| planner/scenes/ | The stages for any other recording. They also take a plain one with a jump limit of 0, if a piece has twins, which are two settings of one quality. |
| planner/search/ | What improves a valid plan. scenes/ uses it on the whole recording, and plain/ on excerpts. |
| planner/common/ | What they all use: the menu of each piece's settings, the rules, prices, and the last two stages. |
| lanes/ | A faster form of the plain stages. |

Settings under the floor are dropped first, and only come back to explain the plan.

## A plain recording
1. **reach** finds the buffer levels and totals that a valid plan can pass through, and so whether there is one.
2. **bargains** drops the settings that are off each piece's convex hull, and finds the common price at which the rest use up the budget.
3. If a buffer or a jump limit could be in the way, **repair** raises the price in the stretches that would starve, and lowers it elsewhere to use what they give up. At each set of prices, **trellis** finds the cheapest settings within the jump limit. A last walk through the states of stage 1 settles on a valid plan.
4. **blend** moves runs of pieces to the settings of the next lower price, where they fit. Equal pieces, as in a still picture, would otherwise all have to get the same, and a poor bargain could keep a whole run from the good one beyond it.
5. **draft** spends the bytes that are left.
6. **mend** plans short excerpts again with the search that's described below, where a sample of them shows that it pays. The walk can't see that a pick will force a terrible setting, such as a skip, on a piece before it.
7. **explain** names each piece's constraint.

## A recording in scenes
These take the place of stages 1 to 4 and 6.
- **seams** works out how far back a quality has to go before each piece may change it, and **legs** sums up those pieces, so a long hold costs no more than a short one.
- **smallest** finds the valid plan of fewest bytes, or that there's none. **bridges** says whether the jump limit or the hold is the reason.
- **survey** finds roughly what the recording takes at many prices at once. That gives a first price, and an **outlook** of what a fuller buffer is worth at each piece.
- **search** looks for the cheapest plan at one price, and keeps a few buffer levels for each piece and quality. **haggle** runs it at several prices, each on a core of its own, and joins the start of one plan to the rest of another to use up the budget. It tries less hard if the pieces have over a million settings in all.
- Where choices are too coarse for a price to make, as with a few long scenes, **knapsack** packs a few dozen **blocks** of the recording into the budget.

## Lanes
lanes/ makes the very same plan faster, by working on 16 parts of the recording at once, on all cores. `plan` uses it for 600 pieces or more, if:
- the first 256 pieces offer at most 16 qualities between them, and no later piece offers another. A piece may leave some out, or list them in any order, but not repeat one.
- sizes and durations are under 2^30, and the buffer holds at most 2^30 bytes.
- there's no hold, and no cut that lifts a jump limit.

Any other recording goes through planner/, as does one that has no plan, or barely enough budget for one.

## Time with no hold or cuts
| A million pieces of eight settings, on four cores with AVX-512 | lanes/ | planner/ |
|-|-|-|
| With only a budget | 0.1 s | 1.4 s |
| With a buffer, a jump limit or both | 0.3 to 0.5 s | 5 s |
| The process's peak, of which the input is over 200 MB | 370 MB | 640 MB |

bench/load.stet measures that, and bench/main.stet some unusual recordings. Very noisy measurements, long still pictures or hundreds of skips can take over a second, as does a recording that needs mending throughout, and a jump limit of 0 gains little from lanes/, since each piece then depends on all the others. Time and memory also grow with the settings: a million pieces of 52 take 25 s and 3.4 GB.

A floor keeps a recording in lanes/, and adds little to these times or to those below. In bench/floors.stet, a million pieces with one take 0.1 s with no other limit, 0.3 s with a buffer and a jump limit, and 3 to 6 s with a hold or cuts too.

One case is slow. Sizes can be contrived to fall and rise with quality so that there are as many ways to trade bytes for buffer as there are pieces (`forks` in bench/shapes.stet). If such a recording's budget is also too small, or barely enough, memory can grow with the square of its length, and time faster still: 24,000 pieces take over a minute.

## Time with a hold or cuts
| A million pieces of eight settings, on four cores, with a jump limit of 1 | Hold of 3 pieces | Hold of 300 |
|-|-|-|
| With pins and a 5-second buffer, with or without cuts | 7 s | 3 s |
| With no buffer | 4 s | 4 s |
| With a 100-second buffer | 8 s | 5 s |
| The same, with no jump limit | 10 s | 8 s |
| Very noisy, on a link that barely keeps up | 10 s | 6 s |
| With two settings of each quality | 16 s | 10 s |
| Refused | 1 to 3 s | 1 s |

bench/holds.stet measures that. Its process peaks at 3.3 GB, and most cases need under 2 GB. Cuts with no hold take 6 s. slow/twenty_seconds.stet draws short holds, wide jumps and budgets near or over what the link delivers, and its slowest takes 14 s. Fewer cores take longer.

The slowest refusal seen, of 41 s, is when pins under a hold of 300 keep draining a 50-minute buffer.

## Error
With no hold or cuts, the error on the tests' footage and slide shows is within 1.5% of the least on average, and 5% at worst. Where the jump limit makes long runs of pieces cross a poor bargain, that's 2.5% and 6%. Those recordings have a few hundred pieces.

With a hold or cuts, bench/error.stet measures the gap from a bound that no plan can beat. The footage has 3,000 pieces, or 30,000 with no buffer, and varies in noise, budget, jump limit and cuts. The mean gap is at most 0.4% with the usual effort, and 0.5% with the one that the longest recordings get. These are the worst gaps with either.

| Hold, in pieces | No buffer | 5-second buffer | 12-second buffer | 60-second buffer |
|-|-|-|-|-|
| None, with cuts | 0.1% | 0.5% | 0.4% | 0.3% |
| 3 | 0.1% | 0.3% | 0.5% | 0.5% |
| 30 | 0.1% | 0.5% | 0.2% | 0.8% |
| 300 | 0.1% | 0.3% | 1.3% | 1.4% |

These are the worst gaps seen on other kinds of recording.

| Recording | Gap | Compared with |
|-|-|-|
| A few long scenes, or a hold of a third of the recording | 1.7% | The best plan |
| Two settings of each quality, under a long hold | 2% | The best plan found |
| 3,000 pieces, with a buffer that holds two | 2.1% | The bound |
| Footage or a short loop, with no hold or cuts | 2.7% | The best plan found |
| Footage that needs many skips, with a 100-second buffer | 3.3% | The best plan found |
| A noisy slide show of 3,000 pieces, or of 400 | 2.5%, or 4.1% | The bound |
| Five slides, each about as long as the hold | 6.5% | The bound, which may be loose there |
| Five pieces | 21% | The best plan |
