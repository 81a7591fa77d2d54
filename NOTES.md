# Notes

## Open questions about the spec
- Is a buffer that holds exactly 0 bytes "empty"? We say yes, since that's the safe reading, so at least one byte has to be left after each piece is taken out.
- The spec doesn't say how the buffer fills. We use the leaky bucket of video codecs: a link delivers bytes at a steady rate, it pauses while the buffer is full, and each piece is taken out whole when it starts to play.
- The spec doesn't say what a quality jump is. We take the difference between the quality levels of two neighboring pieces, up or down, where the caller numbers the levels. It applies to pinned pieces too.
- The spec discards poor bargains, but one can be the only step between two neighbors, or the only setting that fits. We leave them out of the allocation, and let the repair use them.
- The spec doesn't say how close to the least possible error a plan has to be. We take a few percent as close enough, and accept rare plans that are worse (README.md has the figures). An exact search would suit a handful of pieces, and is far too slow for a million. Is one wanted for short recordings?
- The spec asks for a million pieces in seconds, but doesn't say with how many settings. We meet that for up to 16. With 52, as for each quantizer of H.264, it takes 25 s. Is that enough?
- A refusal gives the exact least budget, which can take minutes on a contrived recording (`forks` in README.md). We've kept it exact. If the measurements can come from strangers, it needs a limit on its work, and a refusal that says so.

## Rules that must always hold
1. Every piece gets exactly one setting, and it's one that I offered for that piece.
2. The plan's sizes never add up to more than my budget.
3. Playback never empties the buffer.
4. Quality never changes between neighbors by more than my limit.
5. A piece that I pinned keeps its setting.
6. I'm only told that there's no plan when there really is none.
7. A limit that's blamed for a piece's setting really does stand in its way.

## Other rules
- If a piece breaks several rules, `replay` names the first of these: not offered, pin, budget, jump, buffer.
- A malformed piece is refused even if its pin would avoid the fault, as with a NaN error on another of its settings.
- If there's no plan for several reasons, the jump limit is reported first, then the buffer, then the budget.
- Of two settings with the same error, a piece gets the smaller if the limits allow it.
- The link delivers whole bytes, and carries any part of one over to the next piece.
- `plan` refuses a buffer that starts with more than its capacity. `replay` treats it as full.
- A recording whose largest settings add up to 2^56 bytes or more is refused, since its total wouldn't fit in a Size. A pinned piece counts only its pinned setting.
- The same input always gives the same plan, on any number of cores.
