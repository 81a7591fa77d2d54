// A beam is the few best ways to get to one piece at one quality. They're in order of the buffer's
// level, fullest first, and each is cheaper than the last.

import ./front { State }
import ./legs { Leg }
import ./menu { Level }

// A start of a plan, whose last quality goes back to piece `since`. Its cost is its error plus the
// price of its bytes. search.stet says what its `hop` and `move` stand for.
pub data Node { state: State, cost: F64, since: Size, hop: Size, move: Size }

// Adds what a beam comes to after a leg, which is another beam.
pub inline fn advance(beam: [Node], leg: Leg, price: F64, move: Size, edit nodes: List<Node>) {
  claim nodes.size >= old nodes.size

  (first, cost) = (nodes.size, leg.error + price * F64(leg.span.size))
  for node in beam {
    state = leg.span.after(node.state) else return

    // Several may fill the buffer, and the last of those is the cheapest.
    if nodes.size > first and nodes[nodes.size - 1].state.level == state.level { nodes.pop() }
    nodes.push(Node { ..node, state, cost: node.cost + cost, move })
  }
}

pub type Beam {
  pub readonly nodes: List<Node> = [],

  // These are only kept for their memory.
  spare: List<Node> = [],
  worths: List<F64> = [],
}

pub fn Beam.new() -> Beam { Beam {} }

pub fn Beam.clear(edit self) { @nodes.clear() }

// Takes in another beam, and drops each node that some other beats on both counts.
pub inline fn Beam.merge(edit self, others: [Node]) {
  claim never panics
  claim terminates

  @spare.clear()
  var i = 0, j = 0, least = F64.infinity()
  while i < @nodes.size or j < others.size {
    decreases @nodes.size - i + others.size - j

    is_mine = j >= others.size or (i < @nodes.size and comes_first(@nodes[i], others[j]))
    node = if is_mine { @nodes[i] } else { others[j] }
    if is_mine { i += 1 } else { j += 1 }
    if node.cost < least {
      @spare.push(node)
      least = node.cost
    }
  }

  swap(edit @nodes, edit @spare)
}

// The same as merging and then thinning to two nodes, for a beam that has no more than that.
pub inline fn Beam.merge_ends(edit self, others: [Node]) {
  var fullest = others.first() else return
  var cheapest = others[others.size - 1]
  if @nodes.size > 0 {
    if comes_first(@nodes[0], fullest) { fullest = @nodes[0] }
    last = @nodes[@nodes.size - 1]
    if last.cost < cheapest.cost or (last.cost == cheapest.cost and comes_first(last, cheapest)) {
      cheapest = last
    }
  }

  @nodes.clear()
  @nodes.push(fullest)
  if cheapest.cost < fullest.cost { @nodes.push(cheapest) }
}

inline fn comes_first(a: Node, b: Node) -> Bool {
  a.state.level > b.state.level or (a.state.level == b.state.level and a.cost <= b.cost)
}

// Drops the nodes that would be missed least, but never the fullest or the cheapest. A few nodes
// can't cover a deep buffer finely, so it favors those near any level that's `expected`.
pub fn Beam.thin(edit self, width: Size, expected: Level?) {
  require width >= 2
  claim never panics
  claim terminates

  if @nodes.size <= width { return }
  margin = 0.03 * F64(@nodes[0].state.level - @nodes[@nodes.size - 1].state.level)

  // worths[i] is that of node i + 1.
  @worths.clear()
  for i in 0..@nodes.size - 2 { @worths.push(worth(@nodes[i..i + 3], expected, margin)) }

  var count = @nodes.size
  while count > width {
    var worst = 0, least = @worths[0]
    for i in 1..count - 2 {
      if @worths[i] < least { (worst, least) = (i, @worths[i]) }
    }

    count -= 1
    for i in worst + 1..count { @nodes[i] = @nodes[i + 1] }
    for i in worst..count - 2 { @worths[i] = @worths[i + 1] }
    for i in max(worst - 1, 0)..min(worst + 1, count - 2) {
      @worths[i] = worth(@nodes[i..i + 3], expected, margin)
    }
  }

  @nodes.truncate(count)
}

// The middle node's lead is how much fuller it is than a mix of the other two that costs the same.
inline fn worth(three: [Node], expected: Level?, margin: F64) -> F64 {
  require three.size == 3

  (fuller, node, cheaper) = (three[0], three[1], three[2])
  share = (node.cost - cheaper.cost) / (fuller.cost - cheaper.cost)
  lead = F64(node.state.level - cheaper.state.level)
    - share * F64(fuller.state.level - cheaper.state.level)
  level = expected else return lead
  distance = F64((node.state.level - level).abs()) + margin
  if lead > 0.0 { lead / (distance * distance) } else { lead * distance * distance }
}
