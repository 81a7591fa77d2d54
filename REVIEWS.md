# Reviews

## 2027-01-07, of commit 02a6b55

### Bugs, worst first

**1. A long recording with a hold or a cut can get 2.7 times the error that it needs to, with no warning.**

```stet
fn piece(scale: Int) -> Piece {
  settings = List.filled_by(8, q => {
    Setting { quality: i32(q), size: 1000 * (q + 1), error: F32(scale * (128 >> q)) }
  })

  Piece { duration: 1000, settings }
}

// Four calm pieces, then four busy ones, over and over.
pieces = List.filled_by(count, i => piece(if i % 8 < 4 { 1 } else { 100 }))
found = plan(pieces, Limits { budget: 7000 * count, max_jump: 1, min_hold: 2000 })
```

*The right answer.* NOTES.md says that on long footage the error is within a few percent of the least. For a million pieces, that's at most 76,500,000: give the calm and busy pieces qualities 5 and 6 in the first half, and 6 and 7 in the second. `replay` accepts that. Even quality 6 throughout is valid, and has only 101,000,000.

*What it did.* The plan is valid, but some stretches get qualities 1 and 2 while others get 6 and 7. The price is a quarter of what a byte is worth, which is about 0.051.

| Pieces | Change | Total error | Price |
|-|-|-|-|
| 1,000,000 | None | **209,094,542** | 0.013 |
| 1,000,000 | A smaller budget, of 6,750 a piece | 89,249,808 | 0.051 |
| 1,000,000 | `min_quality: 5`, which only takes choices away | 76,500,000 | |
| 125,000 | None | 9,562,308 | 0.051 |
| 125,008 | None | **26,130,600** | 0.013 |

It needs no hold. With none, the million get 60,333,228. Marking piece 500,000 as a cut only lifts a limit, but makes that **75,180,938**.

Nor does it need equal pieces. On random footage of just over a million settings, in which calm and busy runs take turns, the error was up to 72% above that of a valid plan that a separate search found. No recording of up to 3,600 pieces was more than 8% above.

**2. Refusing a million pieces of eight settings can take 41 s and 4.5 GB.**

```stet
var pieces = held(footage(1, 1_000_000, 8, 8000.0, 0.1), 1, 100)  // From demo/footage.stet.
for i in 1500..1_000_000 by 3000 { pieces[i].pin = 4 }
buffer = Buffer { capacity: 81_000_000, initial: 81_000_000, bytes_per_second: 27_000 }
plan(pieces, Limits { budget: 20_000_000_000, buffer, max_jump: 1, min_hold: 300_000 })
```

*The right answer* is a refusal within 20 s. NOTES.md says that such a recording is "planned or refused in 20 seconds at most, whether the hold spans 3 pieces or 300", and README.md's slowest refusal is 12 s. The sizes aren't contrived, though the buffer is deep, at 50 minutes.

*What it did.* It gave `budget_too_small(20690813819)` after 41 s. A budget of 21,000,000,000 is planned in 9 s. The machine was otherwise idle, and ran bench/floors.stet in README.md's times.

NOTES.md also says that there's no limit on the work of finding the least budget. If the owner lets that rule win, it's the 20-second rule that has to change.

### For the owner to decide
Here a calm piece offers (size, error) of (100, 30), (300, 28) and (900, 27), at qualities 0 to 2. A busy one offers (300, 900), (600, 400) and (1200, 100). The floor is 1.

- **The floor can be blamed when it changed nothing.** Take a calm piece, and a busy one whose last size is 2,200, with a budget of 1,500. The choices are 2, 1, with or without the floor. The calm piece has its best setting, two levels up, but the floor turns its `nothing_better` into `raised_by_floor`. That fits the definition in NOTES.md, and is all that's proved, but it strains rule 7.
- **Any hold can hide the floor's part, if the buffer is what's short.** Take calm and busy in turn, four times, with a budget of 1,000,000 and a full buffer of 1,500 that gets 500 bytes a second. Three calm pieces are `raised_by_floor`. With a hold of 1 tick, which rules nothing out, the calm pieces at the floor say `buffer`. That's true too, but someone counting the pieces that the floor raised would find none.
- **`nothing_better` can read falsely,** as NOTES.md's open question says. A piece that offers (400, 1) at quality 0 and (300, 28) at quality 1 gets the second, with "no setting has less error".
- **Many settings and a hold take minutes.** A million pieces of 52 settings, with a hold of 3 pieces, a jump limit of 4 and a buffer, took 137 s and 7.5 GB. NOTES.md allows more settings to take longer, but its only figure is 25 s, which is without a hold.
- **`price` is rough with a hold or cuts.** Besides bug 1, it was off by up to 2 times on 600 to 3,000 pieces, and by 6 times on long footage whose error was close to the least.

### What was tried, and held
All of it went through `plan` and `replay`, from a caller that isn't committed.
- 100,000 problems of up to 6 pieces, against trying every choice. They mixed all the limits, and had ties, pieces of no duration, and numbers at the ends of their ranges. Every refusal had the right reason, piece and least budget. Every plan was valid, and no one piece could have done better.
- About 5,000 plans of 600 to 3,600 pieces, against a separate search: footage, slides, stills, missing and repeated qualities, pins and floors. One, with a 10-second buffer, had 8% more error than that search's plan, and the rest were within 5%.
- About 800 plans of over a million settings with a hold, against the same search. These found bug 1.
- On 150 recordings, some on each side of the length at which lanes/ takes over: reversing the settings, renumbering the qualities, scaling the errors, and stripping out the low settings by hand. The chosen settings didn't change.
- A million pieces of eight kinds, with a budget of 0, of exactly `needed` and of plenty, and shallow and deep buffers. Each `needed` was enough, and none took over 21 s with four running at once. A sweep of pins, holds and buffers then found bug 2.

Nothing panicked, and no plan broke a limit, a pin or the floor.

## 2027-01-07, second review, of commit 3beae73
The code is the same as in the review above, so its bugs still stand. These are new.

### Bugs, worst first

**1. With a buffer and a jump limit, a plan can take a last-resort setting that it doesn't need, and have any multiple of the least error.** It needs no hold, no cut and no great length.

```stet
// Quality 0 skips the piece, which is free but looks terrible.
fn piece(size: Size, weight: Int) -> Piece {
  settings: List<Setting> = [
    Setting { quality: 0, size: 0, error: 10_000 },
    Setting { quality: 1, size, error: F32(40 * weight) },
    Setting { quality: 2, size: 2 * size, error: F32(20 * weight) },
    Setting { quality: 3, size: 3 * size, error: F32(10 * weight) },
  ]

  Piece { duration: 1000, settings }
}

sizes: List<Size> = [300, 300, 600, 600, 400, 100, 300]
pieces = List.filled_by(7000, i => piece(sizes[i % 7], if i % 7 == 5 { 10 } else { 1 }))
buffer = Buffer { capacity: 1000, initial: 1000, bytes_per_second: 500 }
found = plan(pieces, Limits { budget: 7_000_000, buffer, max_jump: 1 })
```

*The right answer* skips nothing, and has an error of about 399,970 at most, since NOTES.md promises a few percent above the least, "with or without a buffer". `plan` itself finds 399,970 if it's also given `min_quality: 1` or `min_hold: 1`, and neither adds a choice. Even quality 1 throughout is valid, and has 640,000.

*What it did.* The plan is valid, but it **skips 999 pieces, and its error is 10,230,150**, or 26 times as much. It repeats the choices 2, 1, 0, 1, 2, 3, 2, and blames the skip on `buffer`. A worse penalty doesn't put it off:

| Pieces | A skip's error | Skips | Total error | With `min_quality: 1` |
|-|-|-|-|-|
| 7,000 | 1,000 | 999 | 1,239,150 | 399,970 |
| 7,000 | 1,000,000 | 999 | 999,240,150 | 399,970 |
| 70 | 10,000 | 9 | 92,550 | 3,970 |
| 700,000 | 10,000 | 99,999 | 1,023,990,150 | 39,999,970 |

It happens on irregular footage too, though seldom. Give each piece of `footage(1270, 3600, 8, 8000.0, 0.3)` a ninth setting, of quality -1, size 0 and error 1e9. Plan it with a budget of 720,000,000, a jump limit of 1, and a full buffer of 200,000 that gets 20,000 bytes a second. One piece is skipped, and the error is 1,001,905,554, against 1,908,502 with `min_quality: 0`. Of 3,060 such recordings that needed no skip, 7 got one.

**2. Planning a million ordinary pieces takes 26 to 33 s if the budget is more than the link can deliver.**

```stet
pieces = footage(1, 1_000_000, 8, 8000.0, 0.1)  // From demo/footage.stet.
buffer = Buffer { capacity: 6_000_000, initial: 6_000_000, bytes_per_second: 60_000 }
plan(pieces, Limits { budget: 1 << 50, buffer, min_hold: 3000 })
```

*The right answer* is a plan within NOTES.md's 20 s. This isn't a refusal, so the rule about finding the least budget doesn't excuse it. The buffer is README.md's 100-second one, for which it gives 14 s. A huge budget is the natural way to ask for the best that the link allows.

*What it did.* It gave a valid plan after **33 s**, and after 30 s on a second run.

| Budget for each piece | Other changes | Time |
|-|-|-|
| 59,000, as in bench/holds.stet | | 17 s |
| 62,000 | | 25 s |
| 66,000 | | 28 s |
| 66,000 | `max_jump: 4` | 27 s |
| 66,000 | `max_jump: 4`, no hold, and `with_cuts(pieces, 1, 100)` | 26 s |
| 66,000 | `max_jump: 1` | 15 s |

The machine was otherwise idle. It ran bench/holds.stet up to 30% slower than README.md says, with 18 s for the 14 s case. Allowing for that, the 30 s would still be 23.

**3. A long recording with a few scenes, each of one quality, can have 15 to 26% more error than the least.**

```stet
var pieces = footage(2, 7200, 8, 8000.0, 0.05)
(pieces[2400].cut, pieces[4800].cut) = (true, true)
plan(pieces, Limits { budget: 36_000 * 7200, max_jump: 0 })
```

*The right answer* gives the scenes qualities 4, 3 and 3, for an error of 1,740,074. That's the best of the 512 choices, and `replay` accepts it. It's two hours long, so NOTES.md's "few percent" applies.

*What it did.* It gave 3, 3 and 3, for **1,996,234**, and left 13% of the budget unspent. Over 2,000 such recordings, the worst gap was 26% for 3 scenes, 12% for 12, 6% for 20 and 3% for 40. If the owner would count three scenes as a short recording, it's the rule that has to say so.

### What was tried, and held
The last review compared plans with a separate search. This one mostly changed one argument: it tightened a limit, and replayed the new plan under the old limits. None of the callers is committed.
- About 3,500 recordings of 5,000 pieces, with failed encodes marked by a huge error, black frames, fixed sizes, a lossless level, uneven durations, errors that were squared, rounded or in decibels, and a sharp change of difficulty. Apart from those with a setting that skips the piece, which led to bug 1, no tighter limit saved more than 3%.
- About 4,400 recordings that loop a short pattern, many with poor bargains. The worst two were 7% and 6% above another valid plan, and the rest were within 4%.
- lanes/ against planner/, on 16,600 plans of up to 20,000 pieces. They had lengths at the edges of a tile, pieces of no duration, missing settings, nearly every piece pinned, and budgets at or just above `needed`. The plans were all the same, and lanes/ never slipped.
- `price` against moving the budget by 2%, on 3,700 plans with no hold or cuts. All but 5 were within a factor of 2, leaving aside a jump limit of 0, where the error moves in large steps.
- The time to plan and to refuse about 1,000 recordings of 130,000 pieces, some with repeated qualities or with measured scores as qualities. These led to bug 2. No refusal took a second.
- README.md's example, in a new project after `stet add`. It prints what README.md shows.

Nothing panicked or hung.
