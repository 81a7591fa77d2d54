// What it will cost a plan later on that its buffer isn't fuller as some piece starts. Without
// that, a search would need far more nodes to tell when to fill a deep buffer and when to drain it.

import ./survey { Premium }

// At this level the cost is `cost`, and each byte less adds `premium` to it. The premium itself
// grows by `growth` for each byte, down to the next knot.
data Knot { level: F64, cost: F64, premium: F64, growth: F64 }

// The knots are in order of level, fullest first. Above them all, the cost is 0.
pub type Outlook { knots: List<Knot> = [] }

pub fn Outlook.new() -> Outlook { Outlook {} }

// Sets the outlook as a piece starts, for the levels from `top` down to `bottom`.
pub inline fn Outlook.set(edit self, premiums: [Premium], piece: Size, top: F64, bottom: F64) {
  proved require every premium in premiums { piece < premium.needs.size }

  @knots.clear()
  for i, premium in premiums {
    if premiums.get(i + 1) is some(next) and F64(next.needs[piece]) >= top { continue }
    level = F64(premium.needs[piece])
    @add(level, premium.per_byte)
    if level <= bottom { return }
  }
}

inline fn Outlook.add(edit self, level: F64, premium: F64) {
  if @knots.is_empty() {
    @knots.push(Knot { level, cost: 0.0, premium, growth: 0.0 })
    return
  }

  edit last = @knots[@knots.size - 1]
  drop = last.level - level
  if not (drop > 0.0) {
    last.premium = premium
    return
  }

  last.growth = (premium - last.premium) / drop
  cost = last.cost + 0.5 * (last.premium + premium) * drop
  @knots.push(Knot { level, cost, premium, growth: 0.0 })
}

// `passed` counts the knots above the last level that was asked about, which can't have been lower.
pub inline fn Outlook.cost_at(self, level: F64, edit passed: Size) -> F64 {
  while passed < @knots.size and @knots[passed].level > level { passed += 1 }
  knot = @knots.get(passed - 1) else return 0.0
  drop = knot.level - level
  knot.cost + drop * (knot.premium + 0.5 * knot.growth * drop)
}
