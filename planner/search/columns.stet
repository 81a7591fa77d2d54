// A column has the beams from which one piece can start, one for each quality.

import ./beam { Node, Run, Sieve }
import ./moves { Move }
import ./trail { Hop, Trail }

pub type Column { nodes: List<Node> = [], runs: List<Run> = [] }
  claim every run in @runs { run.end <= @nodes.size }

pub fn Column.new() -> Column { Column {} }

pub inline fn Column.beam(self, quality: i32) -> [Node] {
  run = @runs.first_where(run => run.quality == quality) else return @nodes[..0]
  @nodes[run.start..run.end]
}

// Adds the beam that a sieve has made of some nodes. Returns false after a slip.
pub inline fn Column.pour(edit self, quality: i32, edit sieve: Sieve, from: [Node]) -> Bool {
  start = @nodes.size
  if not sieve.pour(from, edit @nodes) { return false }
  @runs.push(Run { quality, start, end: @nodes.size })
  true
}

// Notes how the nodes of the last beam to be added came to start the piece. Returns false after a
// slip.
pub inline fn Column.note_hops(edit self, piece: Size, moves: [Move], edit trail: Trail) -> Bool {
  run = @runs.last() else return false
  for edit node in @nodes[run.start..run.end] {
    move = moves.get(node.move) else return false
    if move.run.quality != run.quality { node.since = piece }
    if move.run.quality != run.quality or move.way is not :lean_step {
      hop = Hop { previous: node.hop, pick: move.pick, is_lavish: move.way is :lavish_leg }
      node.hop = trail.add(hop)
    }
  }

  true
}

pub inline fn Column.clear(edit self) {
  @runs.clear()
  @nodes.clear()
}

// There's a column for each piece so far. The first `emptied` have given their memory to `spares`.
pub type Columns { pub readonly list: List<Column>, emptied: Size = 0, spares: List<Column> = [] }

// At the first piece, each quality's beam is just the one node.
pub fn Columns.new(qualities: [i32], first: Node) -> Columns {
  claim result.list.size == 1

  runs = qualities.map(quality => Run { quality, start: 0, end: 1 })
  Columns { list: [Column { nodes: [first], runs }] }
}

// An empty column for the next piece. No later leg starts before that piece's `anchor`, so the
// columns before it can be used again.
pub inline fn Columns.blank(edit self, anchor: Int) -> Column {
  proved require anchor < @list.size
  claim @list.size == old @list.size
  claim never panics

  while @emptied < anchor {
    @spares.push(replace(edit @list[@emptied], Column {}))
    @emptied += 1
  }

  var column = @spares.pop() else Column {}
  column.clear()
  column
}

pub inline fn Columns.push(edit self, take column: Column) {
  claim @list.size == old @list.size + 1

  @list.push(column)
}
