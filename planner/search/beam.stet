// A beam is the few best ways to get to one piece at one quality. They're in order of the buffer's
// level, fullest first, and each is cheaper than the last.

import ../common/front { State }
import ../common/menu { Level }
import ./legs { Leg }
import ./outlook { Outlook }

// A start of a plan, whose last quality goes back to piece `since`. Its cost is its error plus the
// price of its bytes. Its `hop` is its last in the trail, and its `move` the one that it came by.
pub data Node { state: State, cost: F64, since: Size, hop: Size, move: Size }

// Where the beam for one quality is, in a list of nodes.
pub data Run { quality: i32, start: Size, end: Size } where start <= end

// Adds what a beam comes to after a leg, which is another beam.
pub inline fn advance(beam: [Node], leg: Leg, price: F64, move: Size, edit nodes: List<Node>) {
  claim nodes.size >= old nodes.size

  (first, cost) = (nodes.size, leg.error + price * F64(leg.span.size))
  for node in beam {
    state = leg.span.after(node.state) else return

    // Several may fill the buffer, and the last of those is the cheapest.
    if nodes.size > first and nodes[nodes.size - 1].state.level == state.level { nodes.pop() }
    nodes.push(Node { ..node, state, cost: node.cost + cost, move })
  }
}

pub const most_bands = 64

// Splits the buffer's levels from `top` down into bands, of which there are `density` to a byte.
pub data Bands { top: Level = 0, density: F64 = 0.0 }

// A node's index in a list, the band that it's in, and its score, which is its cost and its
// outlook.
pub data Mark { score: F64, index: Size, band: u8 } where band < most_bands

// Marks a beam whose nodes are in a list from `start` on, and returns the mark of the best.
pub inline fn mark(
  beam: [Node],
  start: Size,
  bands: Bands,
  outlook: Outlook,
  edit marks: [Mark],
) -> Mark {
  require marks.size == beam.size, start + beam.size <= 1 << 56

  var passed: Size = 0, best = unmarked
  for i, node in beam {
    band = (F64(bands.top - node.state.level) * bands.density).to_int_clamped(0, most_bands - 1)
    score = node.cost + outlook.cost_at(F64(node.state.level), edit passed)
    marks[i] = Mark { score, index: start + i, band: u8(band) }
    if score < best.score { best = Mark { score, index: start + i, band: 0 } }
  }

  best
}

pub const unmarked = Mark { score: F64.infinity(), index: 0, band: 0 }

// Makes one beam out of many nodes. Each band keeps the one with the least score.
pub type Sieve {
  // The bands that have a node, as bits, and each one's index and score.
  taken: u64 = 0,
  indexes: [Int; most_bands] = [0; most_bands],
  scores: [F64; most_bands] = [F64.infinity(); most_bands],

  // The fullest node is kept too, so that a search can't run out of ways on.
  fullest: Node? = none,
}

pub fn Sieve.new() -> Sieve { Sieve {} }

// Takes in some marked nodes, and the fullest of them.
pub inline fn Sieve.take_in(edit self, marks: [Mark], fullest: Node) {
  if not (@fullest is some(other) and comes_first(other, fullest)) { @fullest = fullest }

  var taken = @taken
  for mark in marks {
    // Nothing could predict a branch here.
    (kept, least) = (@indexes[mark.band], @scores[mark.band])
    wins = Int(mark.score < least)
    @indexes[mark.band] = (kept & (wins - 1)) | (mark.index & -wins)
    @scores[mark.band] = if mark.score < least { mark.score } else { least }
    taken |= u64(1) << mark.band
  }

  @taken = taken
}

inline fn comes_first(a: Node, b: Node) -> Bool {
  a.state.level > b.state.level or (a.state.level == b.state.level and a.cost <= b.cost)
}

// Adds the beam that it has made of a list's nodes, and is then ready for another. Returns false
// after a slip.
pub inline fn Sieve.pour(edit self, nodes: [Node], edit beams: List<Node>) -> Bool {
  claim beams.size >= old beams.size
  claim never panics
  claim terminates

  fullest = @fullest.take() else return true
  var least = fullest.cost
  beams.push(fullest)
  while @taken != 0 {
    decreases @taken

    band = @taken.trailing_zeros()
    node = nodes.get(@indexes[band]) else return false
    (@scores[band], @taken) = (F64.infinity(), @taken & (@taken - 1))
    if node.cost < least {
      beams.push(node)
      least = node.cost
    }
  }

  true
}
