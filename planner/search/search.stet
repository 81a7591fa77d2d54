// At one price, looks for the cheapest plan that keeps to the buffer, the jump limit and the hold.
// It makes the moves that scenes/smallest.stet does, but with a beam for each piece and quality.
//
// What it finds isn't proved to be valid, so check it. Where only a slip could lead, it gives up.

import ../common/front { State }
import ../common/menu { Level, Menu }
import ../common/pick_rules
import ./beam { Bands, Mark, Node, Sieve, most_bands, unmarked }
import ./course { Course }
import ./legs { Leg, legs_of, pick_of }
import ./outlook { Outlook }
import ./survey { Premium, Survey }
import ./trail { Hop, Trace, Trail }

// About the most nodes that a search may weigh up for each of a piece's settings.
pub type Width = u16

// The cheapest plan, whatever its size, and the plan of least error that fits the budget. That may
// be a start that goes on as one of the courses does, which is how a budget gets used up.
pub data Found { cheapest: List<Size>, fitting: List<Size>? }

// Where the beam for one quality is, in a list of nodes.
data Run { quality: i32, start: Size, end: Size } where start <= end

// The beams from which one piece can start. If there are twins, each quality also has a `ripe` beam
// of nodes that have held it long enough to change, or newer ones could crowd those all out.
type Column { nodes: List<Node> = [], runs: List<Run> = [], ripe: List<Run> = [] }
  claim every run in @runs { run.end <= @nodes.size }
  claim every run in @ripe { run.end <= @nodes.size }

inline fn Column.beam(self, quality: i32, is_ripe: Bool = false) -> [Node] {
  runs = if is_ripe { @ripe[..] } else { @runs[..] }
  run = runs.first_where(run => run.quality == quality) else return @nodes[..0]
  @nodes[run.start..run.end]
}

// A way to get to the next piece, and whether that may then have the same quality. A lean way takes
// the smallest settings, so its leg would only repeat its steps at the same quality. The other
// three are for pieces that have twins. A release has the ripe nodes of the other ways.
table Way    | may_stay: Bool {
  lean_step  | true
  lean_leg   | false
  other_step | true
  lavish_leg | false
  release    | true
}

// The nodes that a beam comes to in one way, which ends with `pick`, and the mark of their best.
data Move { run: Run, pick: Size, way: Way, best: Mark = unmarked }

// A start, the course that it goes on to, and what the two come to.
data Join { trace: Trace, course: Size, total: F64 }

// Most of this is only kept from piece to piece for its memory.
pub type Search {
  width: Width,
  has_twins: Bool,
  price: F64 = 0.0,
  trail: Trail = Trail(),

  // A leg can't weigh up its settings piece by piece, so one with a choice is also tried with those
  // that are the best buys at this price.
  lavish_price: F64 = 0.0,

  // There's a column for each piece so far, but those before the last anchor have been emptied.
  columns: List<Column> = [],
  emptied: Size = 0,
  spares: List<Column> = [],

  // The moves to the next piece, and their nodes, each of which has a mark and its move's index.
  moves: List<Move> = [],
  moved: List<Node> = [],
  marks: List<Mark> = [],

  // There are as many bands as the width allows, on average.
  band_count: F64 = 16.0,
  bands: Bands = Bands {},
  outlook: Outlook = Outlook(),
  sieve: Sieve = Sieve(),
}
  claim every move in @moves { move.run.start < move.run.end <= @moved.size }

pub fn Search.new(menu: Menu, width: Width) -> Search {
  Search { width, has_twins: menu.has_twins() }
}

// `legs` are those of the smallest settings. Each beam only has its fullest node and its best,
// unless it's near the `guide`'s picks.
pub fn Search.run(
  edit self,
  menu: Menu,
  legs: [List<Leg>],
  survey: Survey,
  price: F64,
  courses: [read Course],
  guide: [Size]?,
) -> Found? {
  proved require legs.size == menu.piece_count() > 0
  proved require every course in courses { pick_rules.are_picks(menu, course.picks) }
  proved require survey.fits(menu) and if guide is some(picks) { pick_rules.are_picks(menu, picks) }
  claim if result is some(found) {
    pick_rules.are_picks(menu, found.cheapest)
      and if found.fitting is some(picks) { pick_rules.are_picks(menu, picks) }
  }

  claim never panics
  claim terminates

  @begin(menu, price, max(price, survey.playable_price()))
  lavish_legs = if @has_twins { legs_of(menu, @lavish_price) } else { [] }
  premiums = survey.premiums_over(menu, price)
  var fitting: Join? = none
  for piece in 1..menu.piece_count() {
    @step(menu, piece - 1)

    // A step is a whole leg, if that's only one piece long.
    anchor = menu.seam(piece).anchor
    first_leg = if anchor == piece - 1 { 0 } else { @moves.size }
    if 0 <= anchor < piece - 1 {
      @cross(anchor, legs[piece], :lean_leg)
      if lavish_legs.get(piece) is some(lavish) { @cross(anchor, lavish, :lavish_leg) }
    }

    if anchor >= 0 { @forget_before(anchor) }
    @mark(menu, premiums, piece)
    near = guide.map(picks => picks[piece])
    if not @settle(menu, piece, first_leg, near) { return none }
    for index, course in courses {
      rest = course.rests[piece]
      for node in @columns[piece].beam(rest.quality) {
        if not rest.can_follow(node.state, menu.budget) { continue }
        trace = Trace { count: piece, hop: node.hop, quality: rest.quality }
        keep_least(edit fitting, Join { trace, course: index, total: @error_of(node) + rest.error })
      }
    }
  }

  var cheapest: Join? = none
  @step(menu, menu.piece_count() - 1)
  for node in @moved {
    move = try @moves.get(node.move)
    hop = @trail.add(Hop { previous: node.hop, pick: move.pick, is_lavish: false })
    trace = Trace { count: menu.piece_count(), hop, quality: move.run.quality }
    keep_least(edit cheapest, Join { trace, course: 0, total: node.cost })
    if node.state.spent <= menu.budget {
      keep_least(edit fitting, Join { trace, course: 0, total: @error_of(node) })
    }
  }

  Found {
    cheapest: try @picks_of(menu, courses, cheapest),
    fitting: @picks_of(menu, courses, fitting),
  }
}

inline fn keep_least(edit best: Join?, join: Join) {
  if join.total < (best?.total else F64.infinity()) { best = join }
}

fn Search.error_of(self, node: Node) -> F64 { node.cost - @price * F64(node.state.spent) }

fn Search.picks_of(self, menu: Menu, courses: [read Course], found: Join?) -> List<Size>? {
  proved require every course in courses { pick_rules.are_picks(menu, course.picks) }
  claim if result is some(picks) { pick_rules.are_picks(menu, picks) }

  join = try found
  @trail.retrace(menu, @lavish_price, join.trace, (try courses.get(join.course)).picks)
}

fn Search.begin(edit self, menu: Menu, price: F64, lavish_price: F64) {
  proved require menu.piece_count() > 0
  claim @columns.size == 1
  claim never panics

  (@price, @lavish_price, @emptied) = (price, lavish_price, 0)
  @trail.clear()
  @columns.clear()
  @columns.push(Column {
    nodes: [
      Node { state: State { level: menu.initial, spent: 0 }, cost: 0.0, since: 0, hop: 0, move: 0 },
    ],
    runs: menu.qualities(0).map(quality => Run { quality, start: 0, end: 1 }),
  })
}

// Starts the list of moves with a step through each of a piece's picks.
fn Search.step(edit self, menu: Menu, piece: Size) {
  proved require piece < menu.piece_count() and piece < @columns.size
  claim @columns.size == old @columns.size
  claim never panics

  @moves.clear()
  @moved.clear()
  for pick in menu.starts[piece]..menu.starts[piece + 1] {
    step = Leg.of(menu, piece, pick)
    is_lean = not @has_twins or pick_of(menu, piece, step.quality) == pick
    way: Way = if is_lean { :lean_step } else { :other_step }
    @add_move(piece, step, way)
    if @has_twins { @add_move(piece, step, way, is_ripe: true) }
  }
}

fn Search.cross(edit self, anchor: Size, legs: [Leg], way: Way) {
  proved require anchor < @columns.size
  claim @columns.size == old @columns.size
  claim never panics

  for leg in legs { @add_move(anchor, leg, way) }
}

inline fn Search.add_move(edit self, from: Size, leg: Leg, way: Way, is_ripe: Bool = false) {
  start = @moved.size
  beam.advance(@columns[from].beam(leg.quality, is_ripe), leg, @price, @moves.size, edit @moved)
  if @moved.size == start { return }
  run = Run { quality: leg.quality, start, end: @moved.size }
  @moves.push(Move { run, pick: leg.last, way })
}

fn Search.forget_before(edit self, anchor: Size) {
  proved require anchor < @columns.size
  claim @columns.size == old @columns.size
  claim never panics

  while @emptied < anchor {
    @spares.push(replace(edit @columns[@emptied], Column {}))
    @emptied += 1
  }
}

// Marks the nodes that have moved to a piece.
fn Search.mark(edit self, menu: Menu, premiums: [Premium], piece: Size) {
  proved require piece < menu.piece_count()
  proved require every premium in premiums { piece < premium.needs.size }
  claim @columns.size == old @columns.size and @marks.size >= @moved.size
  claim never panics

  var top: Level = -1, bottom: Level = menu.capacity
  for move in @moves {
    top = max(top, @moved[move.run.start].state.level)
    bottom = min(bottom, @moved[move.run.end - 1].state.level)
  }

  is_crowded = @moved.size > i128(@width) * menu.offers(piece).size
  @band_count = (@band_count * if is_crowded { 0.995 } else { 1.005 }).clamp(2.0, F64(most_bands))
  @bands = Bands { top, density: @band_count / F64(top - bottom + 1) }
  @outlook.set(premiums, piece, F64(top), F64(bottom))

  @marks.grow_to(@moved.size, unmarked)
  for edit move in @moves {
    (start, end) = (move.run.start, move.run.end)
    move.best = beam.mark(@moved[start..end], start, @bands, @outlook, edit @marks[start..end])
  }
}

// Adds a piece's column, from the best of the moves to it. Those from `first_leg` on may change
// quality. Returns false after a slip.
fn Search.settle(edit self, menu: Menu, piece: Size, first_leg: Size, near: Size?) -> Bool {
  proved require 0 < piece < menu.piece_count() and @marks.size >= @moved.size
  claim if result { @columns.size == old @columns.size + 1 }
  claim never panics

  seam = menu.seam(piece)
  var column = @spares.pop() else Column {}
  column.runs.clear()
  column.ripe.clear()
  column.nodes.clear()

  var first_free = first_leg
  if @has_twins and 0 <= seam.anchor < piece - 1 {
    first_free = @moves.size
    if not @release(menu, piece, near is not none, edit column) { return false }
  }

  for pick in menu.starts[piece]..menu.starts[piece + 1] {
    quality = menu.settings[pick].quality
    if pick > menu.starts[piece] and menu.settings[pick - 1].quality == quality { continue }

    // Twins leave few qualities, so those are all near.
    is_near = near is some(other) and (@has_twins or (pick - other).abs() <= 1)
    for i, move in @moves {
      leads_here = if move.run.quality == quality {
        move.way.may_stay
      } else {
        i >= first_free and seam.spans(move.run.quality, quality)
      }

      if not leads_here { continue }
      if is_near {
        @sieve.take_in(@marks[move.run.start..move.run.end], @moved[move.run.start])
      } else {
        @sieve.take_in([move.best], @moved[move.run.start])
      }
    }

    start = column.nodes.size
    if not @sieve.pour(@moved, edit column.nodes) { return false }
    if not @note_hops(piece, quality, edit column.nodes[start..]) { return false }
    column.runs.push(Run { quality, start, end: column.nodes.size })
  }

  @columns.push(column)
  true
}

// Gathers each quality's ripe nodes into a move, and a beam of the piece's column. A leg alone
// would miss those that chose among twins as the buffer allowed. Returns false after a slip.
fn Search.release(edit self, menu: Menu, piece: Size, is_near: Bool, edit column: Column) -> Bool {
  proved require 0 < piece < menu.piece_count() and @marks.size >= @moved.size
  claim @columns.size == old @columns.size and @marks.size >= @moved.size
  claim never panics

  anchor = menu.seam(piece).anchor
  for pick in menu.starts[piece - 1]..menu.starts[piece] {
    quality = menu.settings[pick].quality
    if pick > menu.starts[piece - 1] and menu.settings[pick - 1].quality == quality { continue }
    for move in @moves {
      if move.run.quality != quality { continue }
      for i in move.run.start..move.run.end {
        if @moved[i].since > anchor { continue }
        @sieve.take_in([if is_near { @marks[i] } else { Mark { ..@marks[i], band: 0 } }], @moved[i])
      }
    }

    first = column.nodes.size
    if not @sieve.pour(@moved, edit column.nodes) { return false }
    if column.nodes.size == first { continue }

    // These keep the indexes of the moves that they came from.
    start = @moved.size
    @moved.extend(column.nodes[first..])
    @marks.grow_to(@moved.size, unmarked)
    best = beam.mark(@moved[start..], start, @bands, @outlook, edit @marks[start..@moved.size])
    @moves.push(Move { run: Run { quality, start, end: @moved.size }, pick, way: :release, best })

    if not @note_hops(piece, quality, edit column.nodes[first..]) { return false }
    column.ripe.push(Run { quality, start: first, end: column.nodes.size })
  }

  true
}

// Notes how a beam's nodes came to start a piece at this quality. Returns false after a slip.
inline fn Search.note_hops(edit self, piece: Size, quality: i32, edit nodes: [Node]) -> Bool {
  for edit node in nodes {
    move = @moves.get(node.move) else return false
    if move.run.quality != quality { node.since = piece }
    if move.run.quality != quality or move.way is not :lean_step {
      hop = Hop { previous: node.hop, pick: move.pick, is_lavish: move.way is :lavish_leg }
      node.hop = @trail.add(hop)
    }
  }

  true
}
