// The sweep for a menu that has twins, which are settings of the same quality. It differs from the
// usual one in three ways:
// - A leg can't weigh up its settings piece by piece, so it's also tried with the best buys.
// - A leg alone would miss the nodes that chose among twins as the buffer allowed. So a change of
//   quality comes from a release of all the nodes that are ripe, having held theirs long enough.
// - Each quality has a beam of its ripe nodes too, or newer ones could crowd those all out.

part of search

fn Search.sweep_with_twins(edit self, request: Request) -> Bool {
  proved require request.is_sound() and @columns.list.size == 1
  claim never panics

  menu = request.menu
  premiums = request.survey.premiums_over(menu, @price)
  lavish_price = max(@price, request.survey.playable_price())
  lavish_legs = legs_of(menu, lavish_price)
  @trail.lavish_price = lavish_price

  // Twins leave few qualities, so those are all near a guide.
  is_near = request.guide is not none
  var ripe = Column()
  for piece in 1..menu.piece_count() {
    seam = menu.seam(piece)
    has_legs = 0 <= seam.anchor < piece - 1
    @step_with_twins(menu, piece - 1, ripe)
    if has_legs {
      @cross(seam.anchor, request.legs[piece], :lean_leg)
      @cross(seam.anchor, lavish_legs[piece], :lavish_leg)
    }

    @moves.mark(menu, premiums, piece)
    first_free = if seam.anchor == piece - 1 { 0 } else { @moves.list.size }
    ripe.clear()
    if has_legs and not @release(menu, piece, is_near, edit ripe) { return false }

    var column = @columns.blank(seam.anchor)
    for pick in menu.starts[piece]..menu.starts[piece + 1] {
      if is_later_twin(menu, piece, pick) { continue }
      quality = menu.settings[pick].quality
      if not @settle(piece, seam, quality, first_free, is_near, edit column) { return false }
    }

    @join(request, piece, column)
    @columns.push(column)
  }

  @step_with_twins(menu, menu.piece_count() - 1, ripe)
  true
}

inline fn is_later_twin(menu: Menu, piece: Size, pick: Size) -> Bool {
  pick > menu.starts[piece] and menu.settings[pick - 1].quality == menu.settings[pick].quality
}

// Starts the moves with a step through each of a piece's picks, from its beam and its ripe one.
fn Search.step_with_twins(edit self, menu: Menu, piece: Size, ripe: Column) {
  proved require piece < menu.piece_count() and piece < @columns.list.size
  claim never panics

  @moves.clear()
  for pick in menu.starts[piece]..menu.starts[piece + 1] {
    step = Leg.of(menu, piece, pick)
    way: Way = if pick_of(menu, piece, step.quality) == pick { :lean_step } else { :other_step }
    @moves.add(@columns.list[piece].beam(step.quality), step, @price, way)
    @moves.add(ripe.beam(step.quality), step, @price, way)
  }
}

// Gathers each quality's ripe nodes into a move, and into a beam. Returns false after a slip.
fn Search.release(edit self, menu: Menu, piece: Size, is_near: Bool, edit ripe: Column) -> Bool {
  proved require 0 < piece < menu.piece_count() and @moves.are_marked()
  claim @moves.are_marked()
  claim never panics

  anchor = menu.seam(piece).anchor
  for pick in menu.starts[piece - 1]..menu.starts[piece] {
    if is_later_twin(menu, piece - 1, pick) { continue }
    quality = menu.settings[pick].quality
    for move in @moves.list {
      if move.run.quality != quality { continue }
      for i in move.run.start..move.run.end {
        if @moves.nodes[i].since > anchor { continue }
        mark = @moves.marks[i]
        @sieve.take_in([if is_near { mark } else { Mark { ..mark, band: 0 } }], @moves.nodes[i])
      }
    }

    if not ripe.pour(quality, edit @sieve, @moves.nodes) { return false }
    @moves.add_release(ripe.beam(quality), quality, pick)
    if not ripe.note_hops(piece, @moves.list, edit @trail) { return false }
  }

  true
}
