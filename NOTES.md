# Notes

## Open questions about the spec
- May a plan for a budget that's barely enough take over 20 seconds? Finding the least budget for a refusal is excused. But a budget at or just over that least one can need the same exact search to find any plan. For now it's excused too, since giving up would break rule 6.

## Rules that must always hold
1. Every piece gets exactly one setting, and it's one that I offered for that piece.
2. The plan's sizes never add up to more than my budget.
3. Playback never empties the buffer.
4. Within a scene, quality never changes between neighbors by more than my limit.
5. A piece that I pinned keeps its setting.
6. I'm only told that there's no plan when there really is none, with a hold, cuts or a floor too.
7. A limit that's blamed for a piece's setting really does stand in its way, and the jump limit and the hold are never blamed for a neighbor across a cut.
8. Within a scene, every stretch of one quality lasts at least my hold, unless it fills the whole scene.
9. No piece in a plan has a quality under my floor.
10. With `nothing_better`, none of the settings that I offered has less error.
11. On a long recording, the error is within a few percent of the least, so a tighter limit never gets me a much better plan.

## Other rules
- A buffer that holds exactly 0 bytes is empty, so at least one byte has to be left after each piece is taken out.
- The buffer is the leaky bucket of video codecs: a link delivers bytes at a steady rate, it pauses while the buffer is full, and each piece is taken out whole when it starts to play.
- A jump is the difference between the quality levels of two neighboring pieces, up or down, where the caller numbers the levels. The limit applies to pinned pieces too.
- Poor bargains are left out of the allocation, but the repair may use them, since one can be the only step between two neighbors, or the only setting that fits.
- A cut starts a new scene, and so does the first piece, marked or not. Neither the jump limit nor the hold applies between a cut and the piece before it. The buffer and the budget carry on across cuts.
- Within a scene, a piece may differ in quality from the one before only if the old quality has lasted at least `min_hold` ticks, since the last change or the start of the scene, and at least `min_hold` ticks of the scene remain, counting this piece.
- The hold needs no buffer, and 0 is the same as none. Pinned pieces obey it. Moving between two settings of the same quality isn't a change.
- `hold` and `raised_by_hold` mean for the hold what `jump` and `raised_by_jump` mean for the jump limit. Where several limits are in the way, any of them may be named.
- The floor, `min_quality`, applies in every scene and to pinned pieces. A setting exactly at the floor is allowed. A pin under it is refused as `floor_unavoidable`, since neither may give way.
- Settings under the floor are passed over. The price is what a byte is worth without them, and no other limit is blamed for keeping a piece from one.
- `raised_by_floor` means that a smaller setting under the floor is a better buy than any that the floor allows, and that no smaller one that it allows is a better buy than the chosen one. It also replaces `nothing_better` where a smaller setting under the floor has no more error than the chosen one.
- `floor` replaces `nothing_better` where a setting under the floor has less error, and `raised_by_floor` doesn't apply.
- Two hours is a long recording, however few its scenes. A few percent is close enough, and short recordings get no exact search.
- A last resort, such as a free but terrible skip, is an ordinary setting. It's taken where there's no other way on, or where it's the better buy.
- A million pieces of eight settings under every limit, with or without cuts or a floor, are planned or refused in 20 seconds at most, whatever the budget, the jump limit and the hold. More settings may take longer, as 25 s for 52 with no hold does.
- A refusal gives the exact least budget. Finding it is excused from the 20 seconds.
- With no hold or cuts, a million pieces of ordinary footage take under a second. README.md names the unusual recordings that take longer.
- If a piece breaks several rules, `replay` names the first of these: not offered, pin, budget, floor, jump, hold, buffer.
- A malformed piece is refused even if its pin or the floor would avoid the fault, as with a NaN error on another of its settings.
- If there's no plan for several reasons, malformed input is reported first, then the floor, then the jump limit, then the hold, then the buffer, then the budget. Each limit takes the pins, the cuts and the limits before it into account, and all but the budget name the earliest piece that no choices get through.
- Of two settings with the same error, a piece gets the smaller if the limits allow it.
- The link delivers whole bytes, and carries any part of one over to the next piece.
- `plan` refuses a buffer that starts with more than its capacity. `replay` treats it as full.
- A recording whose largest settings add up to 2^56 bytes or more is refused, since its total wouldn't fit in a Size. A pinned piece counts only its pinned setting. Settings under the floor still count.
- The same input always gives the same plan, on any number of cores.
