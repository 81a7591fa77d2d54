// At one price, looks for the cheapest plan that keeps to the buffer, the jump limit and the hold.
// It makes the moves that smallest.stet does, but keeps a beam for each piece and quality.
//
// What it finds isn't proved to be valid, so check it. Where only a slip could lead, it gives up.

import ./beam { Beam, Node }
import ./course { Course }
import ./front { State }
import ./legs { Leg, legs_of, pick_of }
import ./menu { Level, Menu }
import ./picks as model
import ./trail { Hop, Start, Trail }

// The most nodes that a beam may have.
pub type Width = Size where it >= 2

// Where a search looks closely. Each number is that of a course that it's given.
pub type Focus =
  | nowhere  // All of its beams are half as wide.
  | near(Size)  // Only those near this course's quality are wide, and they favor its level.
  | between(Size, Size)  // It only tries the qualities from one of these to the other.

pub spec fn Focus.fits(self, course_count: Int) -> Bool {
  match self {
    :nowhere => true
    :near(guide) => guide < course_count
    :between(one, other) => one < course_count and other < course_count
  }
}

// The cheapest plan, whatever its size, and the plan of least error that fits the budget. That may
// be a start that goes on as one of the courses does, which is how a budget gets used up.
pub data Found { cheapest: List<Size>, fitting: List<Size>? }

// Where the beam for one quality is, in a list of nodes.
data Run { quality: i32, start: Size, end: Size } where start <= end

// The beams from which one piece can start.
type Column { nodes: List<Node> = [], runs: List<Run> = [] }
  claim every run in @runs { run.end <= @nodes.size }

inline fn Column.beam(self, quality: i32) -> [Node] {
  run = @runs.first_where(run => run.quality == quality) else return @nodes[..0]
  @nodes[run.start..run.end]
}

// A way to get to the next piece, and whether that may then have the same quality, or another. A
// lean way takes the smallest settings, so its leg would only repeat its steps at the same quality.
// The other three are for pieces that have twins.
table Way    | may_stay: Bool | may_change: Bool {
  lean_step  | true           | false
  lean_leg   | false          | true
  other_step | true           | false
  lavish_leg | true           | true
  release    | false          | true
}

// The nodes that a beam comes to in one way, which ends with `pick`.
data Move { run: Run, pick: Size, way: Way }

// A start, the course that it goes on to, and what the two come to.
data Join { start: Start, course: Size, total: F64 }

// Most of this is only kept from run to run for its memory.
pub type Search {
  width: Width,
  has_twins: Bool,
  price: F64 = 0.0,
  trail: Trail = Trail(),

  // There's a column for each piece so far, but those before the last anchor have been emptied.
  columns: List<Column> = [],
  emptied: Size = 0,
  spares: List<Column> = [],

  // The moves to the next piece, and their nodes, each of which has its move's index.
  moves: List<Move> = [],
  moved: List<Node> = [],
  beam: Beam = Beam(),
}
  claim every move in @moves { move.run.end <= @moved.size }

pub fn Search.new(menu: Menu, width: Width) -> Search {
  Search { width, has_twins: has_twins(menu) }
}

// Whether any piece has twins, which are settings of the same quality.
fn has_twins(menu: Menu) -> Bool {
  for piece in 0..menu.piece_count() {
    offers = menu.offers(piece)
    for i in 1..offers.size {
      if offers[i].quality == offers[i - 1].quality { return true }
    }
  }

  false
}

// `legs` are those of the smallest settings.
pub fn Search.run(
  edit self,
  menu: Menu,
  legs: [List<Leg>],
  price: F64,
  courses: [Course],
  focus: Focus,
) -> Found? {
  proved require legs.size == menu.piece_count() > 0 and focus.fits(courses.size)
  proved require every course in courses { model.are_picks(menu, course.picks) }
  claim if result is some(found) {
    model.are_picks(menu, found.cheapest)
      and if found.fitting is some(picks) { model.are_picks(menu, picks) }
  }

  claim never panics
  claim terminates

  // A leg can't weigh up its settings piece by piece, so one with a choice is tried in two ways.
  lavish_legs = if @has_twins { legs_of(menu, price) } else { [] }

  @begin(menu, price)
  var fitting: Join? = none
  for piece in 1..menu.piece_count() {
    @step(menu, piece - 1)
    if Size.of(menu.seam(piece).anchor) is some(anchor) {
      if @has_twins { @release(anchor) }
      @cross(anchor, legs[piece], :lean_leg)
      if lavish_legs.get(piece) is some(lavish) { @cross(anchor, lavish, :lavish_leg) }
      @forget_before(anchor)
    }

    if not @settle(menu, piece, courses, focus) { return none }
    for index, course in courses {
      rest = course.rests[piece]
      for node in @columns[piece].beam(rest.quality) {
        if not rest.can_follow(node.state, menu.budget) { continue }
        start = Start { count: piece, hop: node.hop, quality: rest.quality }
        keep_least(edit fitting, Join { start, course: index, total: @error_of(node) + rest.error })
      }
    }
  }

  var cheapest: Join? = none
  @step(menu, menu.piece_count() - 1)
  for node in @moved {
    move = try @moves.get(node.move)
    hop = @trail.add(Hop { previous: node.hop, pick: move.pick, is_lavish: false })
    start = Start { count: menu.piece_count(), hop, quality: move.run.quality }
    keep_least(edit cheapest, Join { start, course: 0, total: node.cost })
    if node.state.spent <= menu.budget {
      keep_least(edit fitting, Join { start, course: 0, total: @error_of(node) })
    }
  }

  Found {
    cheapest: try @picks_of(menu, courses, cheapest),
    fitting: @picks_of(menu, courses, fitting),
  }
}

inline fn keep_least(edit best: Join?, join: Join) {
  if join.total < (best?.total else F64.infinity()) { best = join }
}

fn Search.error_of(self, node: Node) -> F64 { node.cost - @price * F64(node.state.spent) }

fn Search.picks_of(self, menu: Menu, courses: [Course], found: Join?) -> List<Size>? {
  proved require every course in courses { model.are_picks(menu, course.picks) }
  claim if result is some(picks) { model.are_picks(menu, picks) }

  join = try found
  @trail.retrace(menu, @price, join.start, (try courses.get(join.course)).picks)
}

fn Search.begin(edit self, menu: Menu, price: F64) {
  proved require menu.piece_count() > 0
  claim @columns.size == 1
  claim never panics

  (@price, @emptied) = (price, 0)
  @trail.clear()
  @columns.clear()
  @columns.push(Column {
    nodes: [
      Node { state: State { level: menu.initial, spent: 0 }, cost: 0.0, since: 0, hop: 0, move: 0 },
    ],
    runs: menu.qualities(0).map(quality => Run { quality, start: 0, end: 1 }),
  })
}

// Starts the list of moves with a step through each of a piece's picks.
fn Search.step(edit self, menu: Menu, piece: Size) {
  proved require piece < menu.piece_count() and piece < @columns.size
  claim @columns.size == old @columns.size
  claim never panics

  @moves.clear()
  @moved.clear()
  for pick in menu.starts[piece]..menu.starts[piece + 1] {
    step = Leg.of(menu, piece, pick)
    is_lean = not @has_twins or pick_of(menu, piece, step.quality) == pick
    @add_move(piece, step, if is_lean { :lean_step } else { :other_step })
  }
}

// Lets each step's nodes change quality if they've held it long enough. A leg misses those that
// chose among twins as the buffer allowed.
fn Search.release(edit self, anchor: Size) {
  claim @columns.size == old @columns.size
  claim never panics
  claim terminates

  for step in copy @moves {
    start = @moved.size
    for i in step.run.start..step.run.end {
      if @moved[i].since <= anchor { @moved.push(Node { ..@moved[i], move: @moves.size }) }
    }

    if @moved.size == start { continue }
    @moves.push(Move { ..step, run: Run { ..step.run, start, end: @moved.size }, way: :release })
  }
}

fn Search.cross(edit self, anchor: Size, legs: [Leg], way: Way) {
  proved require anchor < @columns.size
  claim @columns.size == old @columns.size
  claim never panics

  for leg in legs { @add_move(anchor, leg, way) }
}

inline fn Search.add_move(edit self, from: Size, leg: Leg, way: Way) {
  start = @moved.size
  beam.advance(@columns[from].beam(leg.quality), leg, @price, @moves.size, edit @moved)
  if @moved.size == start { return }
  run = Run { quality: leg.quality, start, end: @moved.size }
  @moves.push(Move { run, pick: leg.last, way })
}

fn Search.forget_before(edit self, anchor: Size) {
  proved require anchor < @columns.size
  claim @columns.size == old @columns.size
  claim never panics

  while @emptied < anchor {
    @spares.push(replace(edit @columns[@emptied], Column {}))
    @emptied += 1
  }
}

// Adds a piece's column, from the best of the moves to it. Returns false after a slip.
fn Search.settle(edit self, menu: Menu, piece: Size, courses: [Course], focus: Focus) -> Bool {
  proved require piece < menu.piece_count() and focus.fits(courses.size)
  proved require every course in courses { course.picks.size == menu.piece_count() }
  claim if result { @columns.size == old @columns.size + 1 }
  claim never panics

  seam = menu.seam(piece)
  var column = @spares.pop() else Column {}
  column.runs.clear()
  column.nodes.clear()
  for pick in menu.starts[piece]..menu.starts[piece + 1] {
    quality = menu.settings[pick].quality
    if pick > menu.starts[piece] and menu.settings[pick - 1].quality == quality { continue }
    (share, expected) = focus.look_at(courses, piece, pick, quality) else continue
    width = max(@width / share, 2)

    @beam.clear()
    for move in @moves {
      leads_here = if move.run.quality == quality {
        move.way.may_stay
      } else {
        move.way.may_change and seam.spans(move.run.quality, quality)
      }

      if not leads_here { continue }
      nodes = @moved[move.run.start..move.run.end]
      if width == 2 { @beam.merge_ends(nodes) } else { @beam.merge(nodes) }
    }

    @beam.thin(width, expected)
    start = column.nodes.size
    for node in @beam.nodes {
      move = @moves.get(node.move) else return false
      hop = if move.way is :lean_step {
        node.hop
      } else {
        @trail.add(Hop { previous: node.hop, pick: move.pick, is_lavish: move.way is :lavish_leg })
      }

      since = if move.run.quality == quality { node.since } else { piece }
      column.nodes.push(Node { ..node, hop, since })
    }

    column.runs.push(Run { quality, start, end: column.nodes.size })
  }

  @columns.push(column)
  true
}

type Share = Int where it > 0

// If a pick's quality gets a beam, returns what to divide its width by, and any level to favor.
inline fn Focus.look_at(
  self,
  courses: [Course],
  piece: Size,
  pick: Size,
  quality: i32,
) -> (Share, Level?)? {
  match self {
    :nowhere => (2, none)
    :near(guide) => {
      rest = courses[guide].rests[piece]
      is_near = quality == rest.quality or (pick - courses[guide].picks[piece]).abs() <= 1
      (if is_near { 1 } else { 4 }, rest.level)
    }
    :between(one, other) => {
      (a, b) = (courses[one].rests[piece].quality, courses[other].rests[piece].quality)
      if min(a, b) <= quality <= max(a, b) { (1, none) } else { none }
    }
  }
}
