# Reviews

## 2027-01-07, of commit 02a6b55

### Bugs, worst first

**1. A long recording with a hold or a cut can get 2.7 times the error that it needs to, with no warning.**

```stet
fn piece(scale: Int) -> Piece {
  settings = List.filled_by(8, q => {
    Setting { quality: i32(q), size: 1000 * (q + 1), error: F32(scale * (128 >> q)) }
  })

  Piece { duration: 1000, settings }
}

// Four calm pieces, then four busy ones, over and over.
pieces = List.filled_by(count, i => piece(if i % 8 < 4 { 1 } else { 100 }))
found = plan(pieces, Limits { budget: 7000 * count, max_jump: 1, min_hold: 2000 })
```

*The right answer.* NOTES.md says that on long footage the error is within a few percent of the least. For a million pieces, that's at most 76,500,000: give the calm and busy pieces qualities 5 and 6 in the first half, and 6 and 7 in the second. `replay` accepts that. Even quality 6 throughout is valid, and has only 101,000,000.

*What it did.* The plan is valid, but some stretches get qualities 1 and 2 while others get 6 and 7. The price is a quarter of what a byte is worth, which is about 0.051.

| Pieces | Change | Total error | Price |
|-|-|-|-|
| 1,000,000 | None | **209,094,542** | 0.013 |
| 1,000,000 | A smaller budget, of 6,750 a piece | 89,249,808 | 0.051 |
| 1,000,000 | `min_quality: 5`, which only takes choices away | 76,500,000 | |
| 125,000 | None | 9,562,308 | 0.051 |
| 125,008 | None | **26,130,600** | 0.013 |

It needs no hold. With none, the million get 60,333,228. Marking piece 500,000 as a cut only lifts a limit, but makes that **75,180,938**.

Nor does it need equal pieces. On random footage of just over a million settings, in which calm and busy runs take turns, the error was up to 72% above that of a valid plan that a separate search found. No recording of up to 3,600 pieces was more than 8% above.

**2. Refusing a million pieces of eight settings can take 41 s and 4.5 GB.**

```stet
var pieces = held(footage(1, 1_000_000, 8, 8000.0, 0.1), 1, 100)  // From demo/footage.stet.
for i in 1500..1_000_000 by 3000 { pieces[i].pin = 4 }
buffer = Buffer { capacity: 81_000_000, initial: 81_000_000, bytes_per_second: 27_000 }
plan(pieces, Limits { budget: 20_000_000_000, buffer, max_jump: 1, min_hold: 300_000 })
```

*The right answer* is a refusal within 20 s. NOTES.md says that such a recording is "planned or refused in 20 seconds at most, whether the hold spans 3 pieces or 300", and README.md's slowest refusal is 12 s. The sizes aren't contrived, though the buffer is deep, at 50 minutes.

*What it did.* It gave `budget_too_small(20690813819)` after 41 s. A budget of 21,000,000,000 is planned in 9 s. The machine was otherwise idle, and ran bench/floors.stet in README.md's times.

NOTES.md also says that there's no limit on the work of finding the least budget. If the owner lets that rule win, it's the 20-second rule that has to change.

### For the owner to decide
Here a calm piece offers (size, error) of (100, 30), (300, 28) and (900, 27), at qualities 0 to 2. A busy one offers (300, 900), (600, 400) and (1200, 100). The floor is 1.

- **The floor can be blamed when it changed nothing.** Take a calm piece, and a busy one whose last size is 2,200, with a budget of 1,500. The choices are 2, 1, with or without the floor. The calm piece has its best setting, two levels up, but the floor turns its `nothing_better` into `raised_by_floor`. That fits the definition in NOTES.md, and is all that's proved, but it strains rule 7.
- **Any hold can hide the floor's part, if the buffer is what's short.** Take calm and busy in turn, four times, with a budget of 1,000,000 and a full buffer of 1,500 that gets 500 bytes a second. Three calm pieces are `raised_by_floor`. With a hold of 1 tick, which rules nothing out, the calm pieces at the floor say `buffer`. That's true too, but someone counting the pieces that the floor raised would find none.
- **`nothing_better` can read falsely,** as NOTES.md's open question says. A piece that offers (400, 1) at quality 0 and (300, 28) at quality 1 gets the second, with "no setting has less error".
- **Many settings and a hold take minutes.** A million pieces of 52 settings, with a hold of 3 pieces, a jump limit of 4 and a buffer, took 137 s and 7.5 GB. NOTES.md allows more settings to take longer, but its only figure is 25 s, which is without a hold.
- **`price` is rough with a hold or cuts.** Besides bug 1, it was off by up to 2 times on 600 to 3,000 pieces, and by 6 times on long footage whose error was close to the least.

### What was tried, and held
All of it went through `plan` and `replay`, from a caller that isn't committed.
- 100,000 problems of up to 6 pieces, against trying every choice. They mixed all the limits, and had ties, pieces of no duration, and numbers at the ends of their ranges. Every refusal had the right reason, piece and least budget. Every plan was valid, and no one piece could have done better.
- About 5,000 plans of 600 to 3,600 pieces, against a separate search: footage, slides, stills, missing and repeated qualities, pins and floors. One, with a 10-second buffer, had 8% more error than that search's plan, and the rest were within 5%.
- About 800 plans of over a million settings with a hold, against the same search. These found bug 1.
- On 150 recordings, some on each side of the length at which lanes/ takes over: reversing the settings, renumbering the qualities, scaling the errors, and stripping out the low settings by hand. The chosen settings didn't change.
- A million pieces of eight kinds, with a budget of 0, of exactly `needed` and of plenty, and shallow and deep buffers. Each `needed` was enough, and none took over 21 s with four running at once. A sweep of pins, holds and buffers then found bug 2.

Nothing panicked, and no plan broke a limit, a pin or the floor.
