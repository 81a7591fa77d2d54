// The ways in which a search's beams get to its next piece, and the marks that it chooses among
// their nodes by.

import ../common/menu { Level, Menu }
import ./beam { Bands, Mark, Node, Run, most_bands, unmarked }
import ./legs { Leg }
import ./outlook { Outlook }
import ./survey { Premium }

// About the most nodes that a search may weigh up for each of a piece's settings.
pub type Width = u16

// A way to get to the next piece, and whether that may then have the same quality. A lean way takes
// the smallest settings, so its leg would only repeat its steps at the same quality. The other
// three are for pieces that have twins. A release has the ripe nodes of the other ways.
pub table Way | may_stay: Bool {
  lean_step   | true
  lean_leg    | false
  other_step  | true
  lavish_leg  | false
  release     | true
}

// The nodes that a beam comes to in one way, which ends with `pick`, and the mark of their best.
pub data Move { run: Run, pick: Size, way: Way, best: Mark = unmarked }

// Each node has its move's index, and gets a mark.
pub type Moves {
  pub readonly list: List<Move> = [],
  pub readonly nodes: List<Node> = [],
  pub readonly marks: List<Mark> = [],
  marker: Marker,
}
  claim every move in @list { move.run.start < move.run.end <= @nodes.size }

pub spec fn Moves.are_marked(self) -> Bool { @marks.size >= @nodes.size }

pub fn Moves.new(width: Width) -> Moves { Moves { marker: Marker { width } } }

pub inline fn Moves.clear(edit self) {
  @list.clear()
  @nodes.clear()
}

// Adds what a beam comes to after a leg, unless that starves all its nodes.
pub inline fn Moves.add(edit self, from: [Node], leg: Leg, price: F64, way: Way) {
  start = @nodes.size
  beam.advance(from, leg, price, @list.size, edit @nodes)
  if @nodes.size == start { return }
  run = Run { quality: leg.quality, start, end: @nodes.size }
  @list.push(Move { run, pick: leg.last, way })
}

// Adds a beam that was made from the marked moves, and marks it likewise. Its nodes keep the
// indexes of the moves that they came from.
pub fn Moves.add_release(edit self, ripe: [Node], quality: i32, pick: Size) {
  proved require @are_marked()
  claim @are_marked()
  claim never panics

  if ripe.is_empty() { return }
  start = @nodes.size
  @nodes.extend(ripe)
  @marks.grow_to(@nodes.size, unmarked)
  best = @marker.mark(@nodes[start..], start, edit @marks[start..@nodes.size])
  @list.push(Move { run: Run { quality, start, end: @nodes.size }, pick, way: :release, best })
}

// Marks the nodes, once they've all moved to a piece.
pub fn Moves.mark(edit self, menu: Menu, premiums: [Premium], piece: Size) {
  proved require piece < menu.piece_count()
  proved require every premium in premiums { piece < premium.needs.size }
  claim @are_marked()
  claim never panics

  var top: Level = -1, bottom: Level = menu.capacity
  for move in @list {
    top = max(top, @nodes[move.run.start].state.level)
    bottom = min(bottom, @nodes[move.run.end - 1].state.level)
  }

  @marker.set_bands(top, bottom, @nodes.size, menu.offers(piece).size)
  @marker.outlook.set(premiums, piece, F64(top), F64(bottom))
  @marks.grow_to(@nodes.size, unmarked)
  for edit move in @list {
    (start, end) = (move.run.start, move.run.end)
    move.best = @marker.mark(@nodes[start..end], start, edit @marks[start..end])
  }
}

// A beam keeps a node for each band, so there are as many bands as the width allows, on average.
// Their number changes by half a percent for each piece, so that it follows the footage and not one
// crowded piece, and the first count is soon forgotten. It takes two to tell any levels apart.
const first_bands = 16.0
const fewest_bands = 2.0
const fewer_bands = 0.995
const more_bands = 1.005

// What the nodes at one piece are marked by.
data Marker {
  width: Width,
  band_count: F64 = first_bands,
  bands: Bands = Bands {},
  outlook: Outlook = Outlook(),
}

// For a piece of this many `offers`, whose nodes have the levels from `top` down to `bottom`.
inline fn Marker.set_bands(edit self, top: Level, bottom: Level, nodes: Size, offers: Size) {
  change = if nodes > i128(@width) * offers { fewer_bands } else { more_bands }
  @band_count = (@band_count * change).clamp(fewest_bands, F64(most_bands))
  @bands = Bands { top, density: @band_count / F64(top - bottom + 1) }
}

inline fn Marker.mark(self, nodes: [Node], start: Size, edit marks: [Mark]) -> Mark {
  require marks.size == nodes.size, start + nodes.size <= 1 << 56

  beam.mark(nodes, start, @bands, @outlook, edit marks)
}
