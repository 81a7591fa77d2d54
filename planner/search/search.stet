// At one price, looks for the cheapest plan that keeps to the buffer, the jump limit and the hold.
// It makes the moves that scenes/smallest.stet does, but with a beam for each piece and quality.
//
// What it finds isn't proved to be valid, so check it. Where only a slip could lead, it gives up.

part twins

import ../common/front { State }
import ../common/menu { Menu }
import ../common/pick_rules
import ../common/seams { Seam }
import ./beam { Mark, Node, Sieve }
import ./columns { Column, Columns }
import ./course { Course }
import ./legs { Leg, legs_of, pick_of }
import ./moves { Moves, Way, Width }
import ./survey { Premium, Survey }
import ./trail { Hop, Trace, Trail }

// A search for a menu at one price. `legs` are those of the smallest settings. Each beam only has
// its fullest node and its best, unless it's near the `guide`'s picks.
pub data Request {
  menu: read Menu,
  legs: [List<Leg>],
  survey: read Survey,
  price: F64,
  width: Width,
  courses: [read Course],
  guide: [Size]?,
}

pub spec fn Request.is_sound(self) -> Bool {
  @legs.size == @menu.piece_count() > 0
    and @survey.fits(@menu)
    and (every course in @courses { pick_rules.are_picks(@menu, course.picks) })
    and if @guide is some(picks) { pick_rules.are_picks(@menu, picks) }
}

// The cheapest plan, whatever its size, and the plan of least error that fits the budget. That may
// be a start that goes on as one of the courses does, which is how a budget gets used up.
pub data Found { cheapest: List<Size>, fitting: List<Size>? }

pub spec fn Found.fits(self, menu: Menu) -> Bool {
  pick_rules.are_picks(menu, @cheapest)
    and if @fitting is some(picks) { pick_rules.are_picks(menu, picks) }
}

pub fn run(request: Request) -> Found? {
  proved require request.is_sound()
  claim if result is some(found) { found.fits(request.menu) }
  claim never panics
  claim terminates

  var search = Search(request)
  has_swept = if request.menu.has_twins() {
    search.sweep_with_twins(request)
  } else {
    search.sweep(request)
  }

  if has_swept { search.finish(request) } else { none }
}

// A start, the course that it goes on to, and what the two come to.
data Join { trace: Trace, course: Size, total: F64 }

type Search {
  price: F64,
  columns: Columns,
  moves: Moves,
  sieve: Sieve = Sieve(),
  trail: Trail = Trail(),

  // The join of least error so far that fits the budget.
  fitting: Join? = none,
}

fn Search.new(request: Request) -> Search {
  proved require request.is_sound()
  claim result.columns.list.size == 1
  claim never panics

  state = State { level: request.menu.initial, spent: 0 }
  first = Node { state, cost: 0.0, since: 0, hop: 0, move: 0 }
  Search {
    price: request.price,
    columns: Columns(request.menu.qualities(0), first),
    moves: Moves(request.width),
  }
}

// Moves the beams through every piece of a menu that has no twins, and leaves the moves through the
// last. Returns false after a slip.
fn Search.sweep(edit self, request: Request) -> Bool {
  proved require request.is_sound() and @columns.list.size == 1
  claim never panics

  menu = request.menu
  premiums = request.survey.premiums_over(menu, @price)
  for piece in 1..menu.piece_count() {
    seam = menu.seam(piece)
    @step(menu, piece - 1)

    // A step is a whole leg, if that's only one piece long.
    first_free = if seam.anchor == piece - 1 { 0 } else { @moves.list.size }
    if 0 <= seam.anchor < piece - 1 { @cross(seam.anchor, request.legs[piece], :lean_leg) }
    @moves.mark(menu, premiums, piece)

    var column = @columns.blank(seam.anchor)
    near = request.guide.map(picks => picks[piece])
    for pick in menu.starts[piece]..menu.starts[piece + 1] {
      quality = menu.settings[pick].quality
      is_near = near is some(other) and (pick - other).abs() <= 1
      if not @settle(piece, seam, quality, first_free, is_near, edit column) { return false }
    }

    @join(request, piece, column)
    @columns.push(column)
  }

  @step(menu, menu.piece_count() - 1)
  true
}

// Starts the moves with a step through each of a piece's picks.
fn Search.step(edit self, menu: Menu, piece: Size) {
  proved require piece < menu.piece_count() and piece < @columns.list.size
  claim never panics

  @moves.clear()
  for pick in menu.starts[piece]..menu.starts[piece + 1] {
    step = Leg.of(menu, piece, pick)
    @moves.add(@columns.list[piece].beam(step.quality), step, @price, :lean_step)
  }
}

fn Search.cross(edit self, anchor: Size, legs: [Leg], way: Way) {
  proved require anchor < @columns.list.size
  claim never panics

  for leg in legs {
    @moves.add(@columns.list[anchor].beam(leg.quality), leg, @price, way)
  }
}

// Adds one quality's beam to a piece's column, from the best of the moves to it. Those from
// `first_free` on may change quality. Returns false after a slip.
inline fn Search.settle(
  edit self,
  piece: Size,
  seam: Seam,
  quality: i32,
  first_free: Size,
  is_near: Bool,
  edit column: Column,
) -> Bool {
  proved require @moves.are_marked()
  claim never panics

  for i, move in @moves.list {
    leads_here = if move.run.quality == quality {
      move.way.may_stay
    } else {
      i >= first_free and seam.spans(move.run.quality, quality)
    }

    if not leads_here { continue }
    if is_near {
      @sieve.take_in(@moves.marks[move.run.start..move.run.end], @moves.nodes[move.run.start])
    } else {
      @sieve.take_in([move.best], @moves.nodes[move.run.start])
    }
  }

  column.pour(quality, edit @sieve, @moves.nodes)
    and column.note_hops(piece, @moves.list, edit @trail)
}

// Tries going on as each course does, from the nodes of a piece's column.
fn Search.join(edit self, request: Request, piece: Size, column: Column) {
  proved require request.is_sound() and piece < request.menu.piece_count()
  claim never panics

  for index, course in request.courses {
    rest = course.rests[piece]
    for node in column.beam(rest.quality) {
      if not rest.can_follow(node.state, request.menu.budget) { continue }
      trace = Trace { count: piece, hop: node.hop, quality: rest.quality }
      keep_least(edit @fitting, Join { trace, course: index, total: @error_of(node) + rest.error })
    }
  }
}

// Chooses among the moves through the last piece, and retraces the plans.
fn Search.finish(edit self, request: Request) -> Found? {
  proved require request.is_sound()
  claim if result is some(found) { found.fits(request.menu) }
  claim never panics

  var cheapest: Join? = none
  for node in @moves.nodes {
    move = try @moves.list.get(node.move)
    hop = @trail.add(Hop { previous: node.hop, pick: move.pick, is_lavish: false })
    trace = Trace { count: request.menu.piece_count(), hop, quality: move.run.quality }
    keep_least(edit cheapest, Join { trace, course: 0, total: node.cost })
    if node.state.spent <= request.menu.budget {
      keep_least(edit @fitting, Join { trace, course: 0, total: @error_of(node) })
    }
  }

  Found { cheapest: try @picks_of(request, cheapest), fitting: @picks_of(request, @fitting) }
}

inline fn keep_least(edit best: Join?, join: Join) {
  if join.total < (best?.total else F64.infinity()) { best = join }
}

fn Search.error_of(self, node: Node) -> F64 { node.cost - @price * F64(node.state.spent) }

fn Search.picks_of(self, request: Request, found: Join?) -> List<Size>? {
  proved require request.is_sound()
  claim if result is some(picks) { pick_rules.are_picks(request.menu, picks) }

  join = try found
  @trail.retrace(request.menu, join.trace, (try request.courses.get(join.course)).picks)
}
