# Notes

## Rules that must always hold
1. Every piece gets exactly one setting, and it's one that I offered for that piece.
2. The plan's sizes never add up to more than my budget.
3. Playback never empties the buffer.
4. Within a scene, quality never changes between neighbors by more than my limit, even if they're pinned.
5. A piece that I pinned keeps its setting.
6. I'm only told that there's no plan when there really is none.
7. What I'm told about a piece is true. A limit that's blamed really does stand in its way, the jump limit and the hold are never blamed for a neighbor across a cut, and with `nothing_better`, none of the settings that I offered has less error.
8. Within a scene, every stretch of one quality lasts at least my hold, unless it fills the whole scene.
9. No piece in a plan has a quality under my floor.
10. On a long recording, the error is within a few percent of the least, so a tighter limit never gets me a much better plan. Two hours is long, however few its scenes.

## Other rules
- A million pieces of eight settings are planned or refused in 20 seconds at most, whatever the limits and the cuts, and ordinary footage with no hold or cuts in under a second. Finding a refusal's least budget is excused, and so is a budget that's barely enough. More settings may take longer.
- The same input always gives the same plan, on any number of cores.
- A short recording gets no exact search.
- No setting is ruled out for being a poor bargain or a last resort, such as a free but terrible skip. It's taken where it's the better buy, the only step between two neighbors, or the only one that fits.
- Of two settings with the same error, a piece gets the smaller if the limits allow it.
- Where several limits are in a piece's way, any of them may be named.
- A piece that would otherwise be `nothing_better` is `raised_by_floor` if a smaller setting under the floor has no more error. `floor` is only given where `raised_by_floor` isn't.
- If a piece breaks several rules, `replay` names the first of these: not offered, pin, budget, floor, jump, hold, buffer.
- Malformed input is refused before any limit is, even if a pin or the floor would avoid the fault, as with a NaN error on another of a piece's settings.
- A refusal for one limit takes into account the pins, the cuts and the limits that come before it in README.md's order.
- The link delivers whole bytes, and carries any part of one over to the next piece.
- `replay` treats a buffer that starts with more than its capacity as full, though `plan` refuses it.
- Toward the 2^56 bytes that make a recording `too_large`, a pinned piece counts only its pinned setting. Settings under the floor still count.
